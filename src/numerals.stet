// How numbers are written in the readout.
import big { Integer }
import ./measures { Lift, Percent }

pub fn grouped(number: Integer) -> Text {
  claim result == decimal_with_commas(number.value())

  number.decimal().with_commas()
}

// Enough decimal places to show five digits of a level, and at least two.
pub fn places_for(level: F64) -> Int {
  if level == 0.0 { 2 } else { (4.0 - level.log10().floor()).to_int_clamped(2, 100) }
}

pub fn lift_text(lift: Lift?) -> Text {
  Lift { low, high } = lift else return "unknown"
  "{signed(low.text())}% to {signed(high.text())}%"
}

pub fn signed(number: Str) -> Text {
  if number.starts_with("-") { number } else { "+{number}" }
}

// What the claims mean by a number with its sign. It's kept apart from `signed`, which it checks.
pub spec fn with_sign(number: [u8]) -> [u8] {
  if number.first() == '-' { number } else { ['+'] + number }
}

pub fn whole_percent(part: F64) -> Text {
  digits = (100.0 * part).to_fixed(0)
  if digits == "-0" { "0%" } else { "{digits}%" }
}

// With no trailing zeros, as someone would type it.
pub fn plain_percent(percent: Percent) -> Text { "{percent.text().without_trailing_zeros()}%" }
