// That the line agrees with the full readout is checked in report.tests.
import ./measures { Measure }
import ./report { cells_after, criteria_of, random_trade_off, readout }
import ./shoppers { add_users, idle_visit, one_order }

test "a group's name can't break the brief line" {
  names = GroupNames { control: "a\rlaunch: b\n", treatment: "né\tw" }
  (goal, start): (Measure, Str) = each(
    (:spend_per_user, "launch: né\u{FFFD}w beats a\u{FFFD}launch: b\u{FFFD} on "),
    (:visits_per_user, "stop: a\u{FFFD}launch: b\u{FFFD} beats né\u{FFFD}w on "),
  )
  text = line(random_trade_off(1, 30, 30), names, criteria_of(goal, 0, []), 95)
  expect text.starts_with(start) and text.lines().size == 1
}

test "the brief line names no winner if the change is known, but the lift isn't" {
  var experiment = Experiment {}
  for i in 0..40 {
    add_users(edit experiment, :control, 1, during: idle_visit)
    add_users(edit experiment, :treatment, 1, during: one_order(1000 + i))
  }

  criteria = criteria_of(:spend_per_user, 0, [])
  text = readout(experiment, GroupNames {}, criteria, 95)
  expect cells_after("spend-per-user", text)[4] == "unknown"
  expect line(experiment, GroupNames {}, criteria, 95)
    == "wait: no clear winner on spend-per-user (lift unknown). "
      + "It isn't yet clear whether the goal is met.\n"
}
