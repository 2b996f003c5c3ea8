import ./fixtures { sample, shirt, tops }

fn after_recheck(take order: Sample, grades: GradeTable) -> Status {
  order.recheck(shirt(), grades)
  order.status
}

// The shirt's chest is 570 mm in size L, give or take 10.
test "an approval holds on the limit, and lapses a millimeter past it" {
  expect after_recheck(sample(:approved, "L", each(560, 570, 580)), tops()) == :approved
  expect after_recheck(sample(:approved, "L", each(559, 581)), tops()) == :lapsed
}

test "only an approval lapses, and a lapsed one doesn't return by itself" {
  status: Status = each(:measured, :lapsed, :rejected, :canceled)
  expect after_recheck(sample(status, "L", each(570, 600)), tops()) == status
}

test "an approval outlasts its size" {
  expect after_recheck(sample(:approved, "L", 570), tops().without("L")) == :approved
}

expect sample(:measured, "L", 581).deviations(shirt(), tops())
  == [Deviation { point: "chest", measured_mm: 581, specified_mm: 570, tolerance_mm: 10 }]

fn after_approval(take order: Sample) -> Status {
  order.approve(shirt(), tops())
  order.status
}

test "only a sample that's measured, linked and within tolerance can be approved" {
  expect after_approval(sample(each(:measured, :lapsed), "L", 580)) == :approved
  expect after_approval(sample(:measured, "L", 581)) fails :outside_tolerance("chest")
  expect after_approval(sample(:lapsed, "XXL", 580)) fails :unknown_size("XXL")
  status: Status = each(:ordered, :approved, :rejected, :canceled)
  expect after_approval(sample(status, "L", 570)) fails :nothing_to_decide
}

test "a closed order can't be measured or canceled" {
  var order = sample(each(:approved, :lapsed, :rejected, :canceled), "L", 570)
  expect order.measure(shirt(), order.measured) fails :not_open
  expect order.cancel() fails :not_open
}
