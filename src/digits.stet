// Reads the number at the front of each row from planes, 64 rows at a time.
import masks
import ./blocks { Limb, Limbs, limb_base }
import ./planes { Plane, Vector, batch_count, zeros }

// Whether any row starts with more than `n` digits.
pub inline fn are_more_than<n>(planes: [Plane]) -> Bool {
  require planes.size > n

  var least = [u8(255); 64]
  for batch in 0..batch_count {
    var largest = [u8(0); 64]
    for i in 0..n + 1 {
      for k in 0..64 { largest[k] = max(largest[k], planes[i][batch][k] -% '0') }
    }

    for k in 0..64 { least[k] = min(least[k], largest[k]) }
  }

  masks.bitmask_x64(k => least[k] <= 9) != 0
}

// Reads up to `n` bytes of each row, and returns how many that was after the first. `n` is 2, 4 or
// 8, and only 8 sets the high limbs or allows a sign. A row that has no number is put in doubt.
pub inline fn read<n>(
  planes: [Plane],
  is_signed: Bool,
  edit lows: Limbs,
  edit highs: Limbs,
  edit doubts: Plane,
) -> Plane {
  require planes.size >= n

  var steps = zeros
  for batch in 0..batch_count {
    var digits = [[u8(0); 64]; n], minus = [u8(0); 64]
    for i in 0..n {
      for k in 0..64 { digits[i][k] = planes[i][batch][k] -% '0' }
    }

    // A minus sign is read as a leading 0, which a digit has to follow.
    if n == 8 and is_signed {
      for k in 0..64 {
        minus[k] = if planes[0][batch][k] == '-' { 255 } else { 0 }
      }

      for k in 0..64 { digits[0][k] &= ~minus[k] }
    }

    for k in 0..64 {
      doubts[batch][k] |= max(digits[0][k], digits[1][k] & minus[k]).saturating_sub(9)
    }

    more = count_after_first(digits)
    for k in 0..64 { steps[batch][k] = more[k] }
    pairs = pairs_of(aligned(digits, more), minus)
    for k in 0..64 {
      lows[64 * batch + k] = if n == 2 { Limb(pairs[0][k]) } else { limb(pairs[1][k], pairs[0][k]) }
    }

    if n == 8 {
      for k in 0..64 { highs[64 * batch + k] = limb(pairs[3][k], pairs[2][k]) }
    }
  }

  steps
}

// A byte that isn't a digit is above 9 here.
inline fn count_after_first<n>(digits: [Vector; n]) -> Vector {
  var count = [u8(0); 64], largest = [u8(0); 64]
  for i in 1..n {
    for k in 0..64 { largest[k] = max(largest[k], digits[i][k]) }
    for k in 0..64 {
      count[k] = if largest[k] <= 9 { count[k] + 1 } else { count[k] }
    }
  }

  count
}

// Moves each row's last digit to the last vector, with zeros in front. That's `n - 1 - more`
// places, which has just the bits that `more` lacks.
inline fn aligned<n>(digits: [Vector; n], more: Vector) -> [Vector; n] {
  var moved = digits
  for bit in 0..3 {
    step = 1 << bit
    if step >= n { continue }
    for i in reverse 0..n {
      for k in 0..64 {
        earlier = if i >= step { moved[max(i - step, 0)][k] } else { 0 }
        moved[i][k] = if more[k] & u8(step) == 0 { earlier } else { moved[i][k] }
      }
    }
  }

  moved
}

// Vectors can look a byte up faster than they can multiply it.
const tens: [u8; 16] = [0, 10, 20, 30, 40, 50, 60, 70, 80, 90, 0, 0, 0, 0, 0, 0]

// Each row's number in base 100, with its sign, from the lowest place up.
inline fn pairs_of<n>(digits: [Vector; n], minus: Vector) -> [[i8; 64]; 4] {
  var pairs = [[i8(0); 64]; 4]
  for i in 0..n / 2 {
    for k in 0..64 {
      pair = tens[digits[n - 2 - 2 * i][k] & 15] +% digits[n - 1 - 2 * i][k]
      pairs[i][k] = i8.wrap(if minus[k] != 0 { 0 -% pair } else { pair })
    }
  }

  pairs
}

// The limits, like the wrapping above, only affect a row that's in doubt.
inline fn limb(hundreds: i8, rest: i8) -> Limb {
  max(1 - limb_base, min(i16(hundreds) * 100 + i16(rest), limb_base - 1))
}
