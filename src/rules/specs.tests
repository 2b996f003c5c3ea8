import ./fixtures { shirt, tops }

fn chests(style: Spec) -> List<Int> {
  tops().sizes.map(size => style.measurements(tops(), size)["chest"])
}

expect chests(shirt()) == [480, 520, 570, 630]

test "a size that the table lacks has no measurement" {
  claim shirt().exact_measurement(tops(), "XXL", "chest") is none
}

test "a new base has other base measurements, and the same chart" {
  rebased = shirt().rebased(tops(), "XL")
  expect rebased.points["chest"] == Point { base_mm: 630, tolerance_mm: 10 }
  expect chests(rebased) == chests(shirt())
  expect rebased.rebased(tops(), "M") == shirt()
}

expect shirt().rebased(tops(), "XXL") fails :unknown_size("XXL")
expect Spec { ..shirt(), base_size: "XXL" }.check(tops()) fails :unknown_size("XXL")

test "no size may be graded down to nothing" {
  var style = shirt()
  style.points["chest"].base_mm = 41
  style.check(tops())
  style.points["chest"].base_mm = 40
  expect style.check(tops()) fails :impossible_measurement("S", "chest")
}

test "a style may leave out some of its table's points, but can't have others" {
  var style = shirt()
  style.points.swap_remove("sleeve")
  style.check(tops())
  style.points["hem"] = Point { base_mm: 500, tolerance_mm: 5 }
  expect style.check(tops()) fails :unknown_point("hem")
}

test "of two faults in one size, the first point's is named" {
  var style = shirt()
  for _, edit point in style.points { point.base_mm = 1 }
  expect style.check(tops(), each(FaultOrder.all)) fails :impossible_measurement("S", "chest")
}

test "a point that the table lacks counts as a fault in the smallest size" {
  var style = shirt()
  style.points["hem"] = Point { base_mm: 500, tolerance_mm: 5 }
  style.points["chest"].base_mm = 40
  expect style.check(tops()) fails :impossible_measurement("S", "chest")
  style.points["chest"].base_mm = 9900
  expect style.check(tops()) fails :unknown_point("hem")
}

fn revise(point: Str, base_mm: Length, base_size: Str = "M") -> Spec {
  changes = Map<Text, PointChange>.of_pairs([(point, PointChange { base_mm, tolerance_mm: 3 })])
  shirt().revised(tops(), base_size, changes)
}

test "a revision replaces the points that it names, and no other" {
  revised = revise("sleeve", 610)
  expect revised.points["sleeve"] == Point { base_mm: 610, tolerance_mm: 3 }
  expect revised.points["chest"] == shirt().points["chest"]
}

expect chests(revise("chest", 41)) == [1, 41, 91, 151]
expect revise("chest", 40) fails :impossible_measurement("S", "chest")
expect chests(revise("chest", 9890)) == [9850, 9890, 9940, 10_000]
expect revise("chest", 9891) fails :impossible_measurement("XL", "chest")
expect revise("hem", 500) fails :unknown_point("hem")
expect revise("chest", 570, "L") fails :not_the_base("L")
