import ./assignment { GroupSizes }
import ./estimates { Estimate }
import ./plan { on_day }

const criteria = Criteria {
  goal: :spend_per_user,
  min_lift: 1,
  protections: [Protection { measure: :visits_per_user, margin: 2 }],
  split: Split {},
  min_users: 1000,
}

fn lift(low: Percent, high: Percent) -> Lift { Lift { low, high } }

fn with_lift(interval: Lift?) -> Estimate {
  Estimate { control: 1.0, treatment: 1.0, half_width: 0.1, lift: interval, variance_cut: none }
}

fn findings_of(
  spend: Lift?,
  visits: Lift?,
  control: Size = 1000,
  treatment: Size = 1000,
) -> Findings {
  var estimates: [Estimate?; 6] = [none; 6]
  estimates[Int(Measure.spend_per_user)] = with_lift(spend)
  estimates[Int(Measure.visits_per_user)] = with_lift(visits)
  Findings { sizes: GroupSizes { control, treatment }, estimates }
}

fn verdict(
  spend: Lift?,
  visits: Lift?,
  control: Size = 1000,
  treatment: Size = 1000,
  planned: Plan? = none,
) -> Verdict {
  decide(findings_of(spend, visits, control, treatment), Criteria { ..criteria, plan: planned })
}

test "the goal has to clear the smallest lift" {
  safe = lift(-1, 1)
  expect verdict(lift(1.01, 9), safe) == :criteria_met
  expect verdict(lift(1, 9), safe) == :goal_unclear
  expect verdict(lift(-3, 1.01), safe) == :goal_unclear
  expect verdict(lift(0.5, 1), safe) == :goal_missed
  expect verdict(none, safe) == :goal_unclear
}

test "a protected measure has to be within its margin" {
  win = lift(5, 9)
  expect verdict(win, lift(-2, -1)) == :criteria_met
  expect verdict(win, lift(-2.01, 3)) == :protection_unclear
  expect verdict(win, lift(-5, -2)) == :protection_unclear
  expect verdict(win, lift(-5, -2.01)) == :protection_broken
  expect verdict(win, none) == :protection_unclear
}

test "before there are enough users, only harm ends the test" {
  expect verdict(each(lift(5, 9), lift(-9, -5)), lift(0, 1), treatment: 999) == :too_few_users
  expect verdict(lift(5, 9), lift(-9, -5), treatment: 999) == :protection_broken
}

test "before a full week, only harm ends the test" {
  (win, loss, safe) = (lift(5, 9), lift(-9, -5), lift(0, 1))
  early = on_day(each(1, 6))
  expect verdict(each(win, loss, lift(-9, 9)), safe, planned: early) == :too_few_days
  expect verdict(win, safe, treatment: 999, planned: early) == :too_few_users
  expect verdict(win, loss, planned: early) == :protection_broken
  expect verdict(win, safe, planned: on_day(7)) == :criteria_met
  expect verdict(loss, safe, planned: on_day(7)) == :goal_missed
}

test "lopsided groups have no winner" (spend: Lift?, visits: Lift?, planned: Plan?) {
  expect verdict(spend, visits, control: 1200, planned: planned) == :unfair_assignment
  expect winner(findings_of(spend, visits, control: 1200), criteria) is none
}

test "a group wins when the goal's whole lift is on its side of 0, whatever the minimum lift" {
  (spend, group): (Lift?, Group?) = each(
    (lift(0.01, 9), :treatment),
    (lift(0, 9), none),
    (lift(0, 0), none),
    (lift(-9, 9), none),
    (lift(-9, 0), none),
    (lift(-9, -0.01), :control),
    (none, none),
  )
  findings = findings_of(spend, visits: each(lift(5, 9), lift(-9, -5)))
  expect winner(findings, Criteria { ..criteria, min_lift: each(-20, 0, 20) }) == group
}

test "a protection reads back" (protection: Protection) {
  expect Protection.read("{protection}") == protection
}
