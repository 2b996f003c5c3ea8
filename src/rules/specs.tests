import ./fixtures { shirt, tops }

fn chests(style: Spec) -> List<Int?> {
  tops().sizes.map(size => style.measurement(tops(), size, "chest"))
}

expect chests(shirt()) == [480, 520, 570, 630]
expect shirt().measurement(tops(), "XXL", "chest") is none

test "a new base has other base measurements, and the same chart" {
  rebased = shirt().rebased(tops(), "XL")
  expect rebased.points["chest"] == Point { base_mm: 630, tolerance_mm: 10 }
  expect chests(rebased) == chests(shirt())
  expect rebased.rebased(tops(), "M") == shirt()
}

expect shirt().rebased(tops(), "XXL") fails :unknown_size("XXL")
expect Spec { ..shirt(), base_size: "XXL" }.check(tops()) fails :unknown_size("XXL")

test "no size may be graded down to nothing" {
  var style = shirt()
  style.points["chest"].base_mm = 41
  style.check(tops())
  style.points["chest"].base_mm = 40
  expect style.check(tops()) fails :impossible_measurement("S", "chest")
}

test "a style may leave out some of its table's points, but can't have others" {
  var style = shirt()
  style.points.swap_remove("sleeve")
  style.check(tops())
  style.points["hem"] = Point { base_mm: 500, tolerance_mm: 5 }
  expect style.check(tops()) fails :unknown_point("hem")
}
