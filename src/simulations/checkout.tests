// Draws a shopper's orders, in every simulated shop that has random ones.
import random
import ../shoppers { Activity }

// The size of an order, in cents.
// - `even`: anything from 500 to 1,500, times the scale.
// - `skewed`: its logarithm is normal, with a standard deviation of `skew`.
pub type OrderSize = even(scale: Int) | skewed(median: F64, skew: F64)

fn OrderSize.draw(self, edit rng: random.Rng) -> Int {
  match self {
    :even(scale) => rng.between(500, 1500) * scale
    :skewed(median, skew) =>
      (median * (skew * rng.normal()).exp()).to_int() else panic("it's finite")
  }
}

// `chance` is that of a visit ending in an order.
pub data Checkout { chance: F64, size: OrderSize }

pub fn Checkout.shop(self, edit rng: random.Rng, visits: Int) -> Activity {
  var purchases = 0, cents = 0
  for _ in 0..visits {
    if rng.chance(@chance) {
      purchases += 1
      cents += @size.draw(edit rng)
    }
  }

  Activity { visits, purchases, cents }
}
