// Student's t distribution, which says how many standard errors wide an interval has to be, and
// the normal distribution that it tends to.

// Returns the t for which a draw lies outside -t..t with the chance `tail`.
pub fn critical_value(tail: F64, degrees_of_freedom: F64) -> F64 {
  require 0.0 < tail < 1.0, degrees_of_freedom >= 1.0

  point_with_tail(tail, t => chance_beyond(t, degrees_of_freedom))
}

// The same for a standard normal.
pub fn normal_critical_value(tail: F64) -> F64 {
  require 0.0 < tail < 1.0

  point_with_tail(tail, normal_chance_beyond)
}

// The chance that a standard normal lies outside -z..z.
pub fn normal_chance_beyond(z: F64) -> F64 { (z / F64(2.0).sqrt()).erfc() }

fn point_with_tail(tail: F64, tail_at: fn(F64) -> F64) -> F64 {
  var low = 0.0, high = 1.0
  while tail_at(high) > tail { (low, high) = (high, 2.0 * high) }
  for _ in 0..50 {
    middle = (low + high) / 2.0
    if tail_at(middle) > tail { low = middle } else { high = middle }
  }

  high
}

// The chance of a draw outside -t..t, which is the incomplete beta function I(x; a, 1/2).
fn chance_beyond(t: F64, degrees_of_freedom: F64) -> F64 {
  a = degrees_of_freedom / 2.0
  odds = t * t / degrees_of_freedom
  (x, rest) = (1.0 / (1.0 + odds), odds / (1.0 + odds))
  ln_beta = a.ln_gamma() + F64(0.5).ln_gamma() - (a + 0.5).ln_gamma()
  scale = (0.5 * rest.ln() - a * odds.log1p() - ln_beta).exp()

  // Each form converges quickly on its own side of this point.
  if x < (a + 1.0) / (a + 2.5) {
    scale / (a * continued_fraction(x, a, 0.5))
  } else {
    1.0 - scale / (0.5 * continued_fraction(rest, 0.5, a))
  }
}

// The fraction 1 + d1 / (1 + d2 / (1 + …)) of DLMF 8.17.22, worked out from its far end.
fn continued_fraction(x: F64, a: F64, b: F64) -> F64 {
  var fraction = 1.0
  for step in reverse 0..100 {
    m = F64(step)
    odd = -(a + m) * (a + b + m) * x / ((a + 2.0 * m) * (a + 2.0 * m + 1.0))
    even = (m + 1.0) * (b - m - 1.0) * x / ((a + 2.0 * m + 1.0) * (a + 2.0 * m + 2.0))
    fraction = 1.0 + odd / (1.0 + even / fraction)
  }

  fraction
}
