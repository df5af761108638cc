// What an experiment is judged by. More is better for each of them.
import ./rows { Column }

// A measure is one total divided by another, or by the number of users if there's no denominator.
pub table Measure     | label: Str            | numerator: Column | denominator: Column? {
  spend_per_user      | "spend-per-user"      | :spend_cents      | none
  purchases_per_user  | "purchases-per-user"  | :purchases        | none
  visits_per_user     | "visits-per-user"     | :visits           | none
  spend_per_visit     | "spend-per-visit"     | :spend_cents      | :visits
  purchases_per_visit | "purchases-per-visit" | :purchases        | :visits
  spend_per_purchase  | "spend-per-purchase"  | :spend_cents      | :purchases
}

pub const measure_count = Measure.all.size

pub type Percent = Decimal(2)

// The interval for a measure's change, as a percentage of the control group's level.
pub data Lift { low: Percent, high: Percent } where low <= high
