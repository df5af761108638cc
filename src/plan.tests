// That day of a two-week plan.
pub fn on_day(number: Int) -> Plan { Plan(Day { number, last: 14 }) }

test "a day reads back" (day: Day) { expect Day.read("{day}") == day }

test "a plan has 2 to 365 days, and the day is one of them" {
  (number, last) = (each(0, 1, 2, 3, 365, 366), each(0, 1, 2, 365, 366))
  expect (Day.read("{number}/{last}") is not none) == (2 <= last <= 365 and 1 <= number <= last)
}

test "a day is two whole numbers" {
  text = each("", "3", "3/", "/14", "3/14/15", "3:14", "3.0/14", "-3/14", "3/ 14", "a/b")
  expect Day.read(text) is none
  expect Day.read("3/18446744073709551630") is none
}

test "at 95% over 14 days, the level falls from 99.99% to 97.5%" {
  (number, expected) = each((1, 0.0001), (4, 0.0001), (5, 0.000176), (7, 0.001525), (14, 0.025))
  expect (miss_chance(95, Day { number, last: 14 }) - expected).abs() < 1e-6
}

test "no day's interval is narrower than a later day's, or than a single look's" {
  confidence: Confidence = each(50, 95, 99.99)
  (last, overall) = (each(2, 14, 365), 1.0 - F64(confidence) / 100.0)
  var previous = overall / 500.0
  for number in 1..=last {
    today = miss_chance(confidence, Day { number, last })
    expect today >= previous
    previous = today
  }

  expect (previous / overall).is_near(0.5, 1e-9)
}

test "by default the goal waits for a week, or for the end of a shorter plan" {
  (last, expected) = each((2, 2), (6, 6), (7, 7), (8, 7), (365, 7))
  expect Plan(Day { number: 1, last }).min_days == expected
}
