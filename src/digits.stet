// Reads the number at the front of each row from planes, 64 rows at a time.
import masks
import ./blocks { Limb, Limbs, limb_base }
import ./planes { Batch, Plane, Vector, batch_count, store, zeros }

// Whether any row starts with more than `n` digits.
pub inline fn are_more_than<n>(planes: [Plane]) -> Bool {
  require planes.size > n

  var least = [u8(255); 64]
  for batch in 0..batch_count {
    var largest = [u8(0); 64]
    for i in 0..n + 1 {
      for k in 0..64 { largest[k] = max(largest[k], planes[i][batch][k] -% '0') }
    }

    for k in 0..64 { least[k] = min(least[k], largest[k]) }
  }

  masks.bitmask_x64(k => least[k] <= 9) != 0
}

// A row's first `size` bytes.
pub spec fn front(planes: [Plane], batch: Int, k: Int, size: Int) -> [u8] {
  require 0 <= batch < batch_count, 0 <= k < 64, 0 <= size <= planes.size

  planes[..size].map(plane => plane[batch][k])
}

// Whether the bytes spell the number that `read<n>` left in these limbs.
pub spec fn is_number<n>(bytes: [u8], is_signed: Bool, low: Int, high: Int) -> Bool {
  number = if n == 8 { low + limb_base * high } else { low }
  parsed_int(bytes) == number and (is_signed or number >= 0) and (n > 2 or -99 <= low <= 99)
}

// Reads up to `n` bytes of each row, and returns how many that was after the first. `n` is 2, 4 or
// 8, and only 8 sets the high limbs or allows a sign. A row that has no number is put in doubt.
pub inline fn read<n>(
  planes: [Plane],
  is_signed: Bool,
  edit lows: Limbs,
  edit highs: Limbs,
  edit doubts: Plane,
) -> Plane {
  require planes.size >= n
  claim every batch in 0..batch_count {
    every k in 0..64 {
      result[batch][k] < n
        and if doubts[batch][k] == 0 {
          (old doubts)[batch][k] == 0
            and is_number<n>(
              front(planes, batch, k, result[batch][k] + 1),
              is_signed,
              lows[64 * batch + k],
              highs[64 * batch + k],
            )
        }
    }
  }

  var steps = zeros
  for batch in 0..batch_count {
    more = read_batch<n>(planes, batch, is_signed, edit lows, edit highs, edit doubts[batch])
    store(edit steps[batch], more)
  }

  steps
}

inline fn read_batch<n>(
  planes: [Plane],
  batch: Batch,
  is_signed: Bool,
  edit lows: Limbs,
  edit highs: Limbs,
  edit doubts: Vector,
) -> Vector {
  require planes.size >= n
  claim every row in 0..64 * batch {
    lows[row] == (old lows)[row] and highs[row] == (old highs)[row]
  }

  claim every k in 0..64 {
    result[k] < n
      and if doubts[k] == 0 {
        (old doubts)[k] == 0
          and is_number<n>(
            front(planes, batch, k, result[k] + 1),
            is_signed,
            lows[64 * batch + k],
            highs[64 * batch + k],
          )
      }
  }

  (digits, minus) = digits_and_signs<n>(planes, batch, is_signed)
  doubt_all_but_numbers(edit doubts, digits[0], digits[1], minus)
  more = count_after_first(digits)
  moved = aligned(digits, more)
  pairs = pairs_of(moved, minus)

  prove every k in 0..64 {
    if doubts[k] == 0 { is_decimal(front(planes, batch, k, more[k] + 1)) }
  }

  prove every k in 0..64 {
    bytes = front(planes, batch, k, more[k] + 1)
    if doubts[k] == 0 {
      (minus[k] != 0) == (bytes[0] == '-') and every i in 0..n {
        moved[i][k] == digit_at(bytes, n - 1 - i) and moved[i][k] <= 9
      }
    }
  }

  prove every k in 0..64 {
    bytes = front(planes, batch, k, more[k] + 1)
    sign = if bytes[0] == '-' { -1 } else { 1 }
    if doubts[k] == 0 {
      every i in 0..n / 2 { pairs[i][k] == sign * pair_at(bytes, i) }
    }
  }

  for k in 0..64 {
    lows[64 * batch + k] = if n == 2 { Limb(pairs[0][k]) } else { limb(pairs[1][k], pairs[0][k]) }
  }

  if n == 8 {
    for k in 0..64 { highs[64 * batch + k] = limb(pairs[3][k], pairs[2][k]) }
  }

  prove every k in 0..64 {
    if doubts[k] == 0 {
      is_number<n>(
        front(planes, batch, k, more[k] + 1),
        is_signed,
        lows[64 * batch + k],
        highs[64 * batch + k],
      )
    }
  } by {
    pairs_give_the_number(front(planes, batch, k, more[k] + 1))
  }

  more
}

// A minus sign is read as a leading 0, which a digit has to follow.
inline fn digits_and_signs<n>(
  planes: [Plane],
  batch: Batch,
  is_signed: Bool,
) -> ([Vector; n], Vector) {
  require planes.size >= n
  claim every k in 0..64 {
    result.1[k] == if n == 8 and is_signed and planes[0][batch][k] == '-' { 255 } else { 0 }
  }

  claim every i in 0..n {
    every k in 0..64 {
      result.0[i][k] == if i == 0 and result.1[k] != 0 { 0 } else { planes[i][batch][k] -% '0' }
    }
  }

  var digits = [[u8(0); 64]; n], minus = [u8(0); 64]
  for i in 0..n {
    for k in 0..64 { digits[i][k] = planes[i][batch][k] -% '0' }
  }

  if n == 8 and is_signed {
    for k in 0..64 {
      minus[k] = if planes[0][batch][k] == '-' { 255 } else { 0 }
    }

    for k in 0..64 { digits[0][k] &= ~minus[k] }
  }

  (digits, minus)
}

inline fn doubt_all_but_numbers(edit doubts: Vector, first: Vector, second: Vector, minus: Vector) {
  claim every k in 0..64 {
    if doubts[k] == 0 {
      (old doubts)[k] == 0 and first[k] <= 9 and (minus[k] != 255 or second[k] <= 9)
    }
  }

  for k in 0..64 {
    doubts[k] |= max(first[k], second[k] & minus[k]).saturating_sub(9)
  }
}

// Up to eight bytes, which are digits with or without a minus sign.
spec fn is_decimal(bytes: [u8]) -> Bool {
  1 <= bytes.size <= 8
    and ('0' <= bytes[0] <= '9' or (bytes[0] == '-' and bytes.size > 1))
    and every i in 1..bytes.size { '0' <= bytes[i] <= '9' }
}

// The digit that has `place` others after it, or 0 if there's none.
spec fn digit_at(bytes: [u8], place: Int) -> Int {
  at = bytes.size - 1 - place
  if 0 <= at < bytes.size and bytes[at] != '-' { Int(bytes[at]) - 48 } else { 0 }
}

spec fn pair_at(bytes: [u8], place: Int) -> Int {
  10 * digit_at(bytes, 2 * place + 1) + digit_at(bytes, 2 * place)
}

proof fn pairs_give_the_number(bytes: [u8]) {
  spec size = pair_at(bytes, 0)
    + 100 * pair_at(bytes, 1)
    + 10_000 * pair_at(bytes, 2)
    + 1_000_000 * pair_at(bytes, 3)
  claim if is_decimal(bytes) {
    parsed_int(bytes) == if bytes[0] == '-' { -size } else { size }
  }
}

// A byte that isn't a digit is above 9 here.
inline fn count_after_first<n>(digits: [Vector; n]) -> Vector {
  claim every k in 0..64 {
    result[k] < n and every i in 1..=result[k] { digits[i][k] <= 9 }
  }

  claim every k in 0..64 { digits[1][k] > 9 or result[k] > 0 }

  var count = [u8(0); 64], largest = [u8(0); 64]
  for i in 1..n {
    for k in 0..64 { largest[k] = max(largest[k], digits[i][k]) }
    for k in 0..64 {
      count[k] = if largest[k] <= 9 { count[k] + 1 } else { count[k] }
    }
  }

  count
}

// Moves each row's last digit to the last vector, with zeros in front. That's `n - 1 - more`
// places, which has just the bits that `more` lacks.
inline fn aligned<n>(digits: [Vector; n], more: Vector) -> [Vector; n] {
  proved require every k in 0..64 { more[k] < n }
  claim every i in 0..n {
    every k in 0..64 {
      from = i - (n - 1 - more[k])
      result[i][k] == if from >= 0 { digits[from][k] } else { 0 }
    }
  }

  var moved = digits
  for bit in 0..3 {
    step = 1 << bit
    if step >= n { continue }
    for i in reverse 0..n {
      for k in 0..64 {
        earlier = if i >= step { moved[max(i - step, 0)][k] } else { 0 }
        moved[i][k] = if more[k] & u8(step) == 0 { earlier } else { moved[i][k] }
      }
    }
  }

  moved
}

// Vectors can look a byte up faster than they can multiply it.
const tens: [u8; 16] = [0, 10, 20, 30, 40, 50, 60, 70, 80, 90, 0, 0, 0, 0, 0, 0]

// Each row's number in base 100, with its sign, from the lowest place up.
inline fn pairs_of<n>(digits: [Vector; n], minus: Vector) -> [[i8; 64]; 4] {
  claim every i in 0..n / 2 {
    every k in 0..64 {
      (first, second) = (digits[n - 2 - 2 * i][k], digits[n - 1 - 2 * i][k])
      pair = 10 * first + second
      if first <= 9 and second <= 9 {
        result[i][k] == if minus[k] != 0 { -pair } else { pair }
      }
    }
  }

  var pairs = [[i8(0); 64]; 4]
  for i in 0..n / 2 {
    for k in 0..64 {
      pair = tens[digits[n - 2 - 2 * i][k] & 15] +% digits[n - 1 - 2 * i][k]
      pairs[i][k] = i8.wrap(if minus[k] != 0 { 0 -% pair } else { pair })
    }
  }

  pairs
}

// The limits, like the wrapping above, only affect a row that's in doubt.
inline fn limb(hundreds: i8, rest: i8) -> Limb {
  max(1 - limb_base, min(i16(hundreds) * 100 + i16(rest), limb_base - 1))
}
