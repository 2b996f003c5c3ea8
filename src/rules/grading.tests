pub fn tops() -> GradeTable {
  GradeTable(["S", "M", "L", "XL"], Map.of_pairs([("chest", [40, 50, 60]), ("sleeve", [7, 0, -3])]))
}

expect GradeTable([], Map()) fails :no_sizes
expect GradeTable(["S", "M", "S"], Map()) fails :duplicate_size("S")
expect GradeTable(["S", "M"], Map.of_pairs([("hem", [1, 2])])) fails :wrong_step_count("hem")

expect tops().difference("chest", "M", "XL") == 110
expect tops().difference("sleeve", "XL", "S") == -4
expect tops().difference("chest", "M", "XXL") is none
expect tops().difference("hem", "M", "L") is none

test "dropping a middle size joins the steps on either side of it" {
  dropped = tops().without("L")
  expect dropped.sizes == ["S", "M", "XL"]
  expect dropped.steps["chest"] == [40, 110] and dropped.steps["sleeve"] == [7, -3]
}

expect tops().without("XS") fails :unknown_size("XS")
expect GradeTable(["One size"], Map()).without("One size") fails :no_sizes
