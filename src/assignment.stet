// The assignment check: could random assignment, by the planned split, give these group sizes?

// The range keeps the check's arithmetic exact for any number of users.
pub type Share = Int where 1 <= it <= 1_000_000

// The planned ratio of control users to treatment users, as in 90:10.
pub data Split { control: Share = 50, treatment: Share = 50 }

pub Split is Shown {
  fn text(self) -> Text { "{@control}:{@treatment}" }
}

pub Split is FromText {
  misfit = "must be two whole numbers from 1 to 1,000,000, such as 90:10"

  fn read(text: Str) -> Split? {
    (control, some(treatment)) = text.cut(':') else return none
    Split {
      control: try Share.of(try control.parse_digits(10)),
      treatment: try Share.of(try treatment.parse_digits(10)),
    }
  }
}

pub data GroupSizes { control: Size, treatment: Size }

// Pearson's test as a textbook gives it, multiplied out so that nothing is divided. The sum of
// (observed - expected)² / expected has to be at most 10.828, which is p = 0.001.
pub spec fn passes_chi_squared(sizes: GroupSizes, split: Split) -> Bool {
  users = sizes.control + sizes.treatment
  shares = split.control + split.treatment
  control_excess = sizes.control * shares - users * split.control
  treatment_excess = sizes.treatment * shares - users * split.treatment
  weighted = control_excess * control_excess * split.treatment
    + treatment_excess * treatment_excess * split.control
  1000 * weighted <= 10_828 * users * shares * split.control * split.treatment
}

pub fn is_fair(sizes: GroupSizes, split: Split) -> Bool {
  claim result == passes_chi_squared(sizes, split)
  claim never panics

  // With two groups, the statistic comes down to gap² / variance.
  is_within_limit(gap_from_plan(sizes, split), gap_variance(sizes, split))
}

fn is_within_limit(gap: i128, variance: i128) -> Bool {
  require 0 <= variance <= 1 << 97
  claim result == (1000 * gap * gap <= 10_828 * variance)

  square = gap.checked_mul(gap) else return false  // It's far past the limit.
  square <= 10_828 * variance / 1000
}

// On an even split of 10,000 users or more, a group that's a tenth larger never goes unnoticed.
pub proof fn lopsided_groups_fail(sizes: GroupSizes) {
  require sizes.control + sizes.treatment >= 10_000
  require 10 * max(sizes.control, sizes.treatment) >= 11 * min(sizes.control, sizes.treatment)
  claim not is_fair(sizes, Split { control: 50, treatment: 50 })
}

// The chance that fair assignment strays at least this far from the plan. It's only for display.
pub fn p_value(sizes: GroupSizes, split: Split) -> F64 {
  gap = F64(gap_from_plan(sizes, split))
  if gap == 0.0 { return 1.0 }
  (gap.abs() / (2.0 * F64(gap_variance(sizes, split))).sqrt()).erfc()
}

fn gap_from_plan(sizes: GroupSizes, split: Split) -> i128 {
  i128(sizes.control) * split.treatment - i128(sizes.treatment) * split.control
}

fn gap_variance(sizes: GroupSizes, split: Split) -> i128 {
  i128(sizes.control + sizes.treatment) * split.control * split.treatment
}
