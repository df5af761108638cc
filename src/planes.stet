// Turns the next 16 bytes of each of a block's lines on their side, into planes. The first plane
// has every row's next byte, the second has the byte after that, and so on.
import ./blocks { block_rows }
import ./lines { Offset, reach }

// A vector holds a byte for each row in a batch of 64.
pub type Vector = [u8; 64]
pub const batch_count = block_rows / 64
pub type Plane = [Vector; batch_count]
pub const zeros: Plane = [[0; 64]; batch_count]

pub const depth = 16
pub type Depth = Int where 0 <= it <= depth

pub inline fn load(edit planes: [Plane; depth], text: [u8], origins: [Offset; block_rows]) {
  require text.size >= reach

  for batch in 0..batch_count {
    // Each quarter of these vectors is a 16 by 16 matrix, which four perfect shuffles transpose.
    var rows = [[u8(0); 64]; depth]
    for i in 0..depth {
      for quarter in 0..4 {
        at = Int(origins[64 * batch + 16 * quarter + i])
        for k in 0..16 { rows[i][16 * quarter + k] = text[at + k] }
      }
    }

    columns = shuffled(shuffled(shuffled(shuffled(rows))))
    for i in 0..depth {
      for k in 0..64 { planes[i][batch][k] = columns[i][k] }
    }
  }
}

inline fn shuffled(rows: [Vector; depth]) -> [Vector; depth] {
  var mixed = [[u8(0); 64]; depth]
  for i in 0..depth {
    for k in 0..64 {
      from = k / 16 * 16 + i % 2 * 8 + k % 16 / 2
      mixed[i][k] = if k % 2 == 0 { rows[i / 2][from] } else { rows[i / 2 + 8][from] }
    }
  }

  mixed
}

// Drops `count` bytes from the front of each row whose `steps` have any of the bits of `count`. The
// last `count` planes are then of no use.
pub inline fn move_up(edit planes: [Plane], steps: Plane, count: Depth) {
  for i in count..planes.size {
    later = planes[i]
    edit plane = planes[i - count]
    var moved = zeros
    for batch in 0..batch_count {
      for k in 0..64 {
        moves = steps[batch][k] & u8(count) != 0
        moved[batch][k] = if moves { later[batch][k] } else { plane[batch][k] }
      }
    }

    for batch in 0..batch_count {
      for k in 0..64 { plane[batch][k] = moved[batch][k] }
    }
  }
}
