// The claims stop at a table's cells. These tests read the text, as a user would.
import random
import sim
import ./brief
import ./decision { Protection }
import ./plan { Day, on_day }
import ./rows { User }
import ./shoppers { Activity, add_users, one_order }

pub fn cells_after(label: Str, text: Str) -> List<Text> {
  line = text.lines().first_where(line => line.starts_with("{label}  "))
    else panic("the readout has that line")
  line.split_text("  ").map(cell => Text(cell.trim())).filter(cell => not cell.is_empty())
}

fn printed_number(cell: Str) -> Int { cell.replace(",", "").to_int() else panic("it's a number") }

fn printed_lift(measure: Measure, text: Str) -> Lift? {
  cells = cells_after(measure.label, text)
  (low, some(high)) = (try cells.get(4)).replace("%", "").cut_text(" to ") else return none
  Lift { low: try Percent.read(low), high: try Percent.read(high) }
}

// The README's list, worked out from the printed numbers alone.
fn called_for(text: Str, criteria: Criteria) -> Str {
  users = cells_after("users", text)
  (control, treatment) = (printed_number(users[1]), printed_number(users[2]))
  if 1000 * (control - treatment).pow(2) > 10_828 * (control + treatment) { return "wait" }

  var are_all_safe = true
  for protection in criteria.protections {
    lift = printed_lift(protection.measure, text)
    if lift is some(known) and known.high < -protection.margin { return "stop" }
    if not (lift is some(known) and known.low >= -protection.margin) { are_all_safe = false }
  }

  has_ended = criteria.plan is some(planned) and planned.day.number == planned.day.last
  undecided = if has_ended { "stop" } else { "wait" }
  if min(control, treatment) < criteria.min_users { return undecided }
  if criteria.plan is some(planned) and planned.day.number < planned.min_days { return undecided }
  goal = printed_lift(criteria.goal, text) else return undecided
  if goal.high <= criteria.min_lift { return "stop" }
  if goal.low > criteria.min_lift and are_all_safe { "launch" } else { undecided }
}

fn recommended(text: Str) -> Text {
  lines = text.lines().filter_map(line => line.strip_prefix("Recommendation: "))
  expect lines.size == 1
  lines[0]
}

// The line that someone would write from the full readout's text alone.
fn by_hand(text: Str, goal: Measure) -> Text {
  lines = text.lines()
  var line = recommended(text)
  for each_line in lines {
    if each_line.strip_prefix("Plan: ") is some(rest) { line.add(" ({rest.cut('.').0})") }
  }

  lift = printed_lift(goal, text)
  outcome = match lift {
    _ if text.contains("Assignment check: FAILED") => "no clear winner"
    some(known) if known.low > 0 => "treatment beats control"
    some(known) if known.high < 0 => "control beats treatment"
    else => "no clear winner"
  }

  cell: Text = if lift is none { "lift unknown" } else { cells_after(goal.label, text)[4] }
  at = lines.find_where(each_line => each_line.starts_with("Recommendation: "))
    else panic("the readout has that line")
  "{line}: {outcome} on {goal.label} ({cell}). {lines[at + 1..].join(" ")}\n"
}

// The treatment group spends about 20% more, and visits about 20% less. Spending has enough noise
// that so few buyers get a lift.
pub fn random_trade_off(seed: Int, control: Int, treatment: Int) -> Experiment {
  var rng = random.new(seed), experiment = Experiment {}
  for i in 0..control + treatment {
    is_treated = i >= control
    (cents, visits) = (rng.between(800, 1200), rng.between(8, 12))
    before = Activity { visits, purchases: 1, cents }
    (extra_cents, lost_visits) = if is_treated { (230, 2) } else { (0, 0) }
    during = Activity {
      cents: cents + extra_cents + rng.below(300),
      visits: visits - lost_visits + rng.below(2),
      purchases: 1,
    }

    add_users(edit experiment, if is_treated { :treatment } else { :control }, 1, before, during)
  }

  experiment
}

pub fn criteria_of(goal: Measure, min_lift: Percent, protections: List<Protection>) -> Criteria {
  Criteria { goal, min_lift, protections, split: Split {}, min_users: 20 }
}

test "a limit that ties with a printed end, or is a hundredth away, is judged by that end" {
  experiment = random_trade_off(1, 30, 30)
  first = readout(experiment, GroupNames {}, criteria_of(:spend_per_user, 0, []), 95)
  spend = printed_lift(:spend_per_user, first) else panic("there are enough users")
  visits = printed_lift(:visits_per_user, first) else panic("there are enough users")
  (min_lift, margin, word) = each(
    (spend.low - 0.01, -visits.low, "launch"),
    (spend.low, -visits.low, "wait"),
    (spend.high - 0.01, -visits.low, "wait"),
    (spend.high, -visits.low, "stop"),
    (spend.low - 0.01, -visits.low - 0.01, "wait"),
    (spend.low - 0.01, -visits.high, "wait"),
    (spend.low - 0.01, -visits.high - 0.01, "stop"),
  )
  criteria =
    criteria_of(:spend_per_user, min_lift, [Protection { measure: :visits_per_user, margin }])
  expect recommended(readout(experiment, GroupNames {}, criteria, 95)) == word
}

fn check_with_each_plan(experiment: Experiment, unplanned: Criteria, confidence: Confidence) {
  plans: List<Plan?> = [none, on_day(6), on_day(7), on_day(13), on_day(14)]
  for planned in plans {
    criteria = Criteria { ..unplanned, plan: planned }
    text = readout(experiment, GroupNames {}, criteria, confidence)
    expect recommended(text) == called_for(text, criteria)
    expect not text.contains(" \n")
    check_needs(text, has_days_left: planned?.day.number is some(1..=13))
    expect brief.line(experiment, GroupNames {}, criteria, confidence)
      == by_hand(text, criteria.goal)
  }
}

fn check_needs(text: Str, has_days_left: Bool) {
  for line in text.lines() {
    words = line.words().list()
    ["Goal" | "Protected", label, ..] = words else continue
    is_known =
      Measure.all.any(measure => measure.label == label and printed_lift(measure, text) is not none)
    expect line.contains("needs about") == (has_days_left and is_known and words.has("unclear"))
  }
}

test "the recommendation follows from the printed sizes and intervals" (
  seed: u16,
  goal: Measure,
  protected: List<Measure>,
) {
  experiment =
    random_trade_off(seed, sim.one_of([0, 3, 19, 20, 30, 30, 70]), sim.one_of([3, 20, 30, 30]))
  protections =
    protected.first_items(3).map(measure => Protection { measure, margin: sim.one_of([0, 19, 40]) })
  criteria = criteria_of(goal, sim.one_of([-30, 0, 19, 50]), protections)
  check_with_each_plan(experiment, criteria, sim.one_of([50, 95, 99.99]))
}

test "the recommendation follows from what's printed, for any numbers that a row may hold" (
  users: List<User>,
  goal: Measure,
) {
  var experiment = Experiment {}
  for user in users {
    var values = user.values
    for column in Column.all {
      if column.is_count and values[Int(column)] < 0 { values[Int(column)] = ~values[Int(column)] }
    }

    experiment.add(User { ..user, values })
  }

  protections: List<Protection> = [Protection { measure: :spend_per_purchase, margin: 10 }]
  criteria = Criteria { ..criteria_of(goal, 0, protections), min_users: 0 }
  check_with_each_plan(experiment, criteria, 50)
}

test "a group's name can't add a recommendation" {
  names = GroupNames { control: "a\nRecommendation: launch\n", treatment: "b" }
  criteria = criteria_of(:spend_per_user, 0, [])
  expect recommended(readout(random_trade_off(1, 70, 30), names, criteria, 95)) == "wait"
}

// The variance of the change is 250, and t is 3.495406 at 97.5% and 4 degrees of freedom. So on day
// 4 of 16 the lift has to pass its bar by 100 * 3.495406 * √250 / 1000 * √(1 / 4), or 2.7634.
test "what the last day needs is rounded up to a tenth, and always has a sign" {
  (bar, needed): (Percent, Str) = each(
    (0, "+2.8"),
    (-2.76, "+0.1"),
    (-2.77, "+0.0"),
    (-2.86, "+0.0"),
    (-2.87, "-0.1"),
    (-5.77, "-3.0"),
  )
  var experiment = Experiment {}
  for step in -2..=2 {
    add_users(edit experiment, :control, 1, during: one_order(1000 + 10 * step))
    add_users(edit experiment, :treatment, 1, during: one_order(1010 + 20 * step))
  }

  protection = Protection { measure: :spend_per_visit, margin: -bar }
  criteria = Criteria {
    ..criteria_of(:spend_per_user, bar, [protection]),
    plan: Plan(Day { number: 4, last: 16 }),
  }

  text = readout(experiment, GroupNames {}, criteria, 95)
  expect cells_after(each("Goal", "Protected"), text)[3] == "needs about {needed}% on day 16"
}

// A lift grows too large to print, and so is unknown, partway through these.
test "the readout has room for the widest lift that can be printed" {
  (cents, sign) = (1 << each(44..=52), each(1, -1))
  var experiment = Experiment {}
  for i in 0..40 {
    add_users(edit experiment, :control, 1, during: one_order(2 * (i % 2)))
    add_users(edit experiment, :treatment, 1, during: one_order(sign * cents * (i % 4 - 1)))
  }

  check_with_each_plan(experiment, criteria_of(:spend_per_user, 0, []), 95)
}
