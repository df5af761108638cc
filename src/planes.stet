// Turns the next 16 bytes of each of a block's lines on their side, into planes. The first plane
// has every row's next byte, the second has the byte after that, and so on.
import ./blocks { block_rows }
import ./lines { Offset, reach }

// A vector holds a byte for each row in a batch of 64.
pub type Vector = [u8; 64]
pub const batch_count = block_rows / 64
pub type Batch = Int where 0 <= it < batch_count
pub type Plane = [Vector; batch_count]
pub const zeros: Plane = [[0; 64]; batch_count]

pub const depth = 16
pub type Depth = Int where 0 <= it <= depth

pub inline fn store(edit place: Vector, vector: Vector) {
  claim place == vector

  for k in 0..64 { place[k] = vector[k] }
}

pub inline fn load(edit planes: [Plane; depth], text: [u8], origins: [Offset; block_rows]) {
  require text.size >= reach
  claim every batch in 0..batch_count { is_loaded(planes, text, origins, batch) }

  for batch in 0..batch_count {
    // Each quarter of these vectors is a 16 by 16 matrix, which four perfect shuffles transpose.
    var rows = [[u8(0); 64]; depth]
    for i in 0..depth {
      for quarter in 0..4 {
        at = Int(origins[64 * batch + 16 * quarter + i])
        for k in 0..16 { rows[i][16 * quarter + k] = text[at + k] }
      }
    }

    prove every i in 0..depth {
      every quarter in 0..4 {
        every k in 0..16 {
          rows[i][16 * quarter + k] == text[origins[64 * batch + 16 * quarter + i] + k]
        }
      }
    }

    columns = transposed(rows)
    prove every i in 0..depth {
      every k in 0..64 { columns[i][k] == text[origins[64 * batch + k] + i] }
    }

    for i in 0..depth { store(edit planes[i][batch], columns[i]) }
  }
}

pub spec fn is_loaded(
  planes: [Plane; depth],
  text: [u8],
  origins: [Offset; block_rows],
  batch: Int,
) -> Bool {
  require text.size >= reach, 0 <= batch < batch_count

  every i in 0..depth {
    every k in 0..64 { planes[i][batch][k] == text[origins[64 * batch + k] + i] }
  }
}

inline fn transposed(rows: [Vector; depth]) -> [Vector; depth] {
  claim every i in 0..depth {
    every k in 0..64 { result[i][k] == rows[k % 16][k / 16 * 16 + i] }
  }

  shuffled(shuffled(shuffled(shuffled(rows))))
}

inline fn shuffled(rows: [Vector; depth]) -> [Vector; depth] {
  claim every i in 0..depth {
    every k in 0..64 {
      result[i][k] == rows[i / 2 + k % 2 * 8][k / 16 * 16 + i % 2 * 8 + k % 16 / 2]
    }
  }

  var mixed = [[u8(0); 64]; depth]
  for i in 0..depth {
    for k in 0..64 {
      from = k / 16 * 16 + i % 2 * 8 + k % 16 / 2
      mixed[i][k] = if k % 2 == 0 { rows[i / 2][from] } else { rows[i / 2 + 8][from] }
    }
  }

  mixed
}

// Drops `count` bytes from the front of each row whose `steps` have any of the bits of `count`. The
// last `count` planes are then of no use.
pub inline fn move_up(edit planes: [Plane], steps: Plane, count: Depth) {
  claim every i in 0..planes.size - count {
    is_blend(planes[i], (old planes)[i], (old planes)[i + count], steps, count)
  }

  for i in count..planes.size {
    later = planes[i]
    blend(edit planes[i - count], later, steps, count)
  }
}

inline fn blend(edit plane: Plane, later: Plane, steps: Plane, count: Depth) {
  claim is_blend(plane, old plane, later, steps, count)

  var moved = zeros
  for batch in 0..batch_count {
    for k in 0..64 {
      moves = steps[batch][k] & u8(count) != 0
      moved[batch][k] = if moves { later[batch][k] } else { plane[batch][k] }
    }
  }

  for batch in 0..batch_count { store(edit plane[batch], moved[batch]) }
}

spec fn is_blend(plane: Plane, same: Plane, later: Plane, steps: Plane, count: Depth) -> Bool {
  every batch in 0..batch_count {
    every k in 0..64 {
      plane[batch][k]
        == if steps[batch][k] & u8(count) != 0 { later[batch][k] } else { same[batch][k] }
    }
  }
}
