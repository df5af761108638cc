import math { pi }

test "t matches the printed tables" {
  (tail, degrees_of_freedom, expected) = each(
    (0.05, 3.0, 3.182446),
    (0.05, 10.0, 2.228139),
    (0.05, 1000.0, 1.962339),
    (0.10, 30.0, 1.697261),
    (0.01, 5.0, 4.032143),
    (0.001, 120.0, 3.373454),
    (0.5, 20.0, 0.686954),
  )
  expect critical_value(tail, degrees_of_freedom).is_near(expected, 1e-6)
}

test "t matches the closed forms for one and two degrees of freedom" {
  tail = each(0.5, 0.2, 0.05, 0.0001)
  level = 1.0 - tail
  expect critical_value(tail, 1.0).is_near((pi * level / 2.0).tan(), 1e-6)
  expect critical_value(tail, 2.0).is_near(level * (2.0 / (1.0 - level * level)).sqrt(), 1e-6)
}

test "with many users t is the normal distribution's value" {
  (tail, expected) = each((0.5, 0.674490), (0.08, 1.750686), (0.05, 1.959964), (0.0001, 3.890592))
  expect critical_value(tail, each(1e7, 1e9)).is_near(expected, 1e-5)
}

test "the normal distribution matches the printed tables" {
  (tail, z) = each((0.25, 1.150349), (0.025, 2.241403), (0.0001, 3.890592), (2e-7, 5.199338))
  expect normal_critical_value(tail).is_near(z, 1e-6)
  expect (normal_chance_beyond(z) / tail).is_near(1.0, 1e-5)
}

test "the critical value holds up at the smallest tail that a plan asks for" {
  tail = 0.0001 / 500.0
  expect (critical_value(tail, 1.0) * (pi * tail / 2.0).tan()).is_near(1.0, 1e-9)
  expect critical_value(tail, each(1e7, 1e9)).is_near(5.199338, 1e-5)
}
