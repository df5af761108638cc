// Means and variation as floats, and the regression on earlier behavior.
import big { Integer }
import ./measures { Measure }
import ./rows { Column, column_count }
import ./sums { Sums }

// A weighted sum of a user's columns, such as spending minus 0.4 times earlier spending.
pub type Mix { weights: [F64; column_count] = [0.0; column_count] }

pub fn Mix.zero() -> Mix { Mix {} }

pub fn Mix.of(column: Column) -> Mix {
  var mix = Mix {}
  mix.weights[Int(column)] = 1.0
  mix
}

// Returns this mix plus `factor` times the other.
pub fn Mix.plus(self, factor: F64, other: Mix) -> Mix {
  var mix = self
  for i in 0..column_count { mix.weights[i] += factor * other.weights[i] }
  mix
}

// One group's means, and its sums of products of the distances from those means.
pub type Moments {
  pub readonly users: F64,
  means: [F64; column_count],
  scatters: [[F64; column_count]; column_count],
  effective_sizes: [F64; column_count],
}

// Returns none for an empty group.
pub fn Moments.of(sums: Sums) -> Moments? {
  if sums.users == 0 { return none }

  var means = [0.0; column_count], scatters = [[0.0; column_count]; column_count]
  var effective_sizes = [0.0; column_count]
  for a in Column.all {
    means[Int(a)] = per_user(sums.total(a), sums)
    effective_sizes[Int(a)] = effective_size(sums, a)
    for b in Column.all {
      // In floats, this subtraction could cancel every digit.
      scaled = sums.product(a, b).mul_int(sums.users).sub(sums.total(a).mul(sums.total(b)))
      scatters[Int(a)][Int(b)] = per_user(scaled, sums)
    }
  }

  Moments { users: F64(sums.users), means, scatters, effective_sizes }
}

// Kish's effective sample size, with the column as the users' weights. A column of zeros has no
// users in effect.
pub fn effective_size(sums: Sums, column: Column) -> F64 {
  sums.total(column).pow(2).divide_to_float(sums.product(column, column)) else 0.0
}

fn per_user(amount: Integer, sums: Sums) -> F64 {
  amount.divide_to_float(Integer.from_int(sums.users))
    else panic("a group has users, and its sums are far below a float's limit")
}

pub fn Moments.mean(self, mix: Mix) -> F64 { dot(@means, mix) }

// The sum over the users of (a - its mean) times (b - its mean).
pub fn Moments.scatter(self, a: Mix, b: Mix) -> F64 {
  var scatter = 0.0
  for i in 0..column_count { scatter += a.weights[i] * dot(@scatters[i], b) }
  scatter
}

// The most that rounding can take from the mix's scatter, or add to it, plus the scatter that would
// make its mean as uncertain as rounding does. It matters where large terms cancel.
pub fn Moments.rounding(self, mix: Mix) -> F64 {
  var spread = 0.0, total = 0.0
  for i, weight in mix.weights {
    spread += weight.abs() * @scatters[i][i].sqrt()
    total += (weight * @means[i]).abs() * @users
  }

  // A term of `scatter` is rounded up to 13 times, each by at most half of epsilon.
  error = 8.0 * F64.epsilon()
  error * spread * spread + (error * total).powi(2)
}

// How many users a measure rests on. Spend per purchase rests on the buyers alone, and with one
// buyer among a million users it would otherwise seem to be known exactly.
pub fn Moments.effective_users(self, measure: Measure) -> F64 {
  if measure.denominator is some(column) { @effective_sizes[Int(column)] } else { @users }
}

fn dot(values: [F64; column_count], mix: Mix) -> F64 {
  var sum = 0.0
  for i in 0..column_count { sum += values[i] * mix.weights[i] }
  sum
}

// A least-squares fit within the groups, with the same slopes in both. The predictors are kept
// uncorrelated with each other, so that each slope can be found by itself.
pub type Regression {
  pub readonly control: Moments,
  pub readonly treatment: Moments,
  predictors: List<Mix>,
}

// A column is left out if the ones before it explain all but this part of its variation.
const least_new_variation = 1e-9

pub fn Regression.on(columns: [Column], control: Moments, treatment: Moments) -> Regression {
  var regression = Regression { control, treatment, predictors: [] }
  for column in columns {
    whole = Mix.of(column)
    rest = whole.plus(-1.0, regression.predicted(whole))
    if regression.scatter(rest, rest) > least_new_variation * regression.scatter(whole, whole) {
      regression.predictors.push(rest)
    }
  }

  regression
}

pub fn Regression.slope_count(self) -> Int { @predictors.size }

// What's left of a group's users once its mean and the slopes have been estimated.
pub fn Regression.degrees_of_freedom(self, users: F64) -> F64 { users - 1.0 - F64(@slope_count()) }

// The mix of the predictors that best predicts `outcome`.
pub fn Regression.predicted(self, outcome: Mix) -> Mix {
  var fit = Mix {}
  for predictor in @predictors {
    fit = fit.plus(@scatter(outcome, predictor) / @scatter(predictor, predictor), predictor)
  }

  fit
}

// The part of all the users that's in this group.
pub fn Regression.share(self, group: Moments) -> F64 {
  group.users / (@control.users + @treatment.users)
}

// What a group's mean would be if its predictors had the means of both groups together.
pub fn Regression.adjusted_mean(self, group: Moments, outcome: Mix) -> F64 {
  fit = @predicted(outcome)
  overall = @share(@control) * @control.mean(fit) + @share(@treatment) * @treatment.mean(fit)
  group.mean(outcome) - (group.mean(fit) - overall)
}

// The slopes are estimates too. Their error multiplies the variance of a change by this much, which
// is near 1 unless the groups' predictors are far apart.
pub fn Regression.slope_penalty(self) -> F64 {
  var distance = 0.0
  for predictor in @predictors {
    gap = @treatment.mean(predictor) - @control.mean(predictor)
    distance += gap * gap / @scatter(predictor, predictor)
  }

  1.0 + distance / (1.0 / @control.users + 1.0 / @treatment.users)
}

fn Regression.scatter(self, a: Mix, b: Mix) -> F64 {
  @control.scatter(a, b) + @treatment.scatter(a, b)
}
