// A plan to look at an experiment on each of its days, and how sure each look has to be.
import ./estimates { Findings, MissChance }
import ./measures { Measure, Percent }
import ./student
import ./sums { Experiment }

pub type DayNumber = Int where 1 <= it <= 365

// The rows cover the first `number` days of an experiment that's planned to end on day `last`.
pub data Day { number: DayNumber, last: DayNumber } where 2 <= last, number <= last

pub Day is Shown {
  fn text(self) -> Text { "{@number}/{@last}" }
}

pub Day is FromText {
  misfit = "must be two whole numbers D/N, such as 3/14, with N from 2 to 365 and D from 1 to N"

  fn read(text: Str) -> Day? {
    (before, some(after)) = text.cut('/') else return none
    number = try DayNumber.of(try before.parse_digits(10))
    last = try DayNumber.of(try after.parse_digits(10))
    if last < 2 or number > last { return none }
    Day { number, last }
  }
}

pub fn Day.is_last(self) -> Bool { @number == @last }

// The part of the planned days that has passed.
fn Day.progress(self) -> F64 { F64(@number) / F64(@last) }

pub type Confidence = Percent where 50 <= it < 100

// The miss chance for a look on this day of a plan, or for the only look if there's no day.
pub fn miss_chance(confidence: Confidence, day: Day?) -> MissChance {
  overall = 1.0 - F64(confidence) / 100.0
  today = day else return overall

  // O'Brien and Fleming's boundary. A random walk touches a line at most twice as often as it ends
  // beyond it, so the last day gets half of the overall miss chance, and the earlier days less.
  z = student.normal_critical_value(overall / 2.0)
  max(student.normal_chance_beyond(z / today.progress().sqrt()), overall / 500.0)
}

// The goal is judged from day `min_days`.
pub data Plan { day: Day, min_days: DayNumber } where min_days <= day.last

// Weekend shoppers differ, so by default the goal waits for a full week.
const week = 7

pub fn Plan.new(day: Day, min_days: DayNumber? = none) -> Plan {
  require day.allows(min_days)

  Plan { day, min_days: min_days else min(week, day.last) }
}

// Whether the plan lasts until the goal is judged.
pub fn Day.allows(self, min_days: DayNumber?) -> Bool {
  if min_days is some(days) { days <= @last } else { true }
}

pub fn Plan.is_too_early(self) -> Bool { @day.number < @min_days }

// What today's rows suggest about the last day. It decides nothing.
// - `findings`: those of today's rows, at the last day's miss chance.
pub type Outlook { pub readonly day: Day, findings: Findings }

// Returns none unless the plan has days left.
pub fn Outlook.of(experiment: Experiment, confidence: Confidence, planned: Plan?) -> Outlook? {
  claim (result is not none) == (planned is some(known) and known.day.number < known.day.last)

  day = try planned?.day
  if day.is_last() { return none }

  last_day = Day { number: day.last, last: day.last }
  Outlook { day, findings: Findings.of(experiment, miss_chance(confidence, last_day)) }
}

pub type RoughPercent = Decimal(1)

// The lift that the last day would have to show to clear `bar`, for a measure whose lift is known.
pub fn Outlook.needed_lift(self, measure: Measure, bar: Percent) -> RoughPercent {
  estimate = @findings.estimates[Int(measure)]
    else panic("a measure with a lift has an estimate at any miss chance")
  reach = 100.0 * estimate.half_width / estimate.control * @day.progress().sqrt()
  RoughPercent.from_float(F64(bar) + reach, :ceiling)
    else panic("the bar and the lift's ends fit in a Percent, which has a tenth of this range")
}
