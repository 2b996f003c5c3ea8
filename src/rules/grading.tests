import ./fixtures { chest_step, new_size, tops }

expect GradeTable([], Map()) fails :no_sizes
expect GradeTable(["S", "M", "S"], Map()) fails :duplicate_size("S")
expect GradeTable(["S", "M"], Map.of_pairs([("hem", [1, 2])])) fails :wrong_step_count("hem")

test "the difference between two sizes is the steps between them, in either direction" {
  claim tops().exact_difference("chest", "M", "XL") == 110
  claim tops().exact_difference("sleeve", "XL", "S") == -4
  claim tops().exact_difference("chest", "M", "XXL") is none
  claim tops().exact_difference("hem", "M", "L") is none
}

test "dropping a middle size joins the steps on either side of it" {
  dropped = tops().without("L")
  expect dropped.sizes == ["S", "M", "XL"]
  expect dropped.steps["chest"] == [40, 110] and dropped.steps["sleeve"] == [7, -3]
}

expect tops().without("XS") fails :unknown_size("XS")
expect GradeTable(["One size"], Map()).without("One size") fails :no_sizes

test "a size between two others splits their step" {
  added = tops().with_size(new_size("M/L", :below, "L", -20))
  expect added.sizes == ["S", "M", "M/L", "L", "XL"]
  expect added.steps["chest"] == [40, 30, 20, 60] and added.steps["sleeve"] == [7, 1, -1, -3]
}

test "dropping a size undoes adding it" (side: Side, chest: i16) {
  new = new_size("new", side, each("S", "M", "L", "XL"), chest)
  expect tops().with_size(new).without("new") == tops()
}

expect tops().with_size(new_size("S", :above, "XL", 60)) fails :duplicate_size("S")
expect tops().with_size(new_size("3XL", :above, "XXL", 60)) fails :unknown_size("XXL")

test "a new size needs a step for each of the table's points, and no other" {
  var new = new_size("XXL", :above, "XL", 60)
  new.steps.swap_remove("sleeve")
  expect tops().with_size(new) fails :missing_point("sleeve")
  new.steps["hem"] = 5
  expect tops().with_size(new) fails :unknown_point("hem")
}

test "a regrade sets one step, at just the points that it names" {
  regraded = tops().regraded(chest_step("M", "L", 0))
  expect regraded.steps["chest"] == [40, 0, 60] and regraded.steps["sleeve"] == [7, 0, -3]
}

expect tops().regraded(chest_step("S", each("S", "L"), 50)) fails :not_neighbors(_)
expect tops().regraded(chest_step("XL", "L", 50)) fails :not_neighbors("L")
expect tops().regraded(chest_step("XS", "S", 50)) fails :unknown_size("XS")
expect tops().regraded(chest_step("XL", "XXL", 50)) fails :unknown_size("XXL")

test "a regrade can't name a point that the table lacks" {
  var regrade = chest_step("S", "M", 50)
  regrade.steps["hem"] = 5
  expect tops().regraded(regrade) fails :unknown_point("hem")
}

test "a renamed size keeps its place and its steps" {
  renamed = tops().renamed("M", "38")
  expect renamed.sizes == ["S", "38", "L", "XL"] and renamed.steps == tops().steps
}

expect tops().renamed("m", "38") fails :unknown_size("m")
expect tops().renamed("M", "L") fails :duplicate_size("L")
