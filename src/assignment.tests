fn sizes(control: Size, treatment: Size) -> GroupSizes { GroupSizes { control, treatment } }

test "the check's edge is at p = 0.001" {
  expect is_fair(sizes(5164, 4836), Split {})
  expect not is_fair(sizes(5165, 4835), Split {})
  expect not is_fair(sizes(4835, 5165), Split {})
  expect p_value(sizes(5164, 4836), Split {}).is_near(0.001038, 1e-6)
  expect p_value(sizes(5165, 4835), Split {}).is_near(0.000967, 1e-6)
}

test "sizes are judged against the planned split" {
  ninety_ten = Split { control: 90, treatment: 10 }
  expect is_fair(sizes(9030, 970), ninety_ten)
  expect p_value(sizes(9030, 970), ninety_ten).is_near(0.317311, 1e-6)
  expect not is_fair(sizes(970, 9030), ninety_ten)
  expect not is_fair(sizes(5000, 5000), ninety_ten)
}

test "the assignment check copes with empty and huge groups" {
  expect is_fair(sizes(0, 0), Split {})
  expect p_value(sizes(0, 0), Split {}) == 1.0
  expect not is_fair(sizes(11, 0), Split {})
  expect not is_fair(sizes(1 << 56, 0), Split { control: 1, treatment: 1_000_000 })
}

test "a split reads back" (split: Split) { expect Split.read("{split}") == split }

test "a split needs two shares" {
  expect Split.read(each("50", "0:100", "1:2:3", "-1:1", "0.5:0.5", ":")) is none
}
