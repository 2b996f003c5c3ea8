import ./fixtures { new_size, shirt, tops }

test "a style whose base is dropped takes the next size up, or else the next down" {
  for (base, next, chest) in [("S", "M", 520), ("M", "L", 570), ("XL", "L", 570)] {
    (_, styles) = drop_size(tops(), [shirt().rebased(tops(), base)], base)
    expect styles[0].base_size == next and styles[0].points["chest"].base_mm == chest
  }
}

expect drop_size(tops(), [shirt()], "L").1 == [shirt()]
expect drop_size(tops(), [], "L").0.sizes == ["S", "M", "XL"]

test "a size is refused if any one style couldn't be made in it" {
  var tiny = shirt()
  tiny.points["chest"].base_mm = 70
  new = new_size("XS", :below, "S", -30)
  expect add_size(tops(), [shirt()], new).sizes[0] == "XS"
  expect add_size(tops(), [shirt(), tiny], new) fails :impossible_measurement("XS", "chest")
}

test "a new size may measure 1 to 10,000 mm" {
  for step in [-519, 9480] {
    expect add_size(tops(), [shirt()], new_size("new", :above, "M", step)).sizes[2] == "new"
  }

  expect add_size(
    tops(),
    [shirt()],
    new_size("new", :above, "M", each(-520, 9481)),
  ) fails :impossible_measurement("new", "chest")
}
