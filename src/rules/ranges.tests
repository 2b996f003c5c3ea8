import ./fixtures { chest_step, new_size, shirt, tops }

test "a style whose base is dropped takes the next size up, or else the next down" {
  for (base, next, chest) in [("S", "M", 520), ("M", "L", 570), ("XL", "L", 570)] {
    (_, styles) = drop_size(tops(), [shirt().rebased(tops(), base)], base)
    expect styles[0].base_size == next and styles[0].points["chest"].base_mm == chest
  }
}

expect drop_size(tops(), [shirt()], "L").1 == [shirt()]
expect drop_size(tops(), [], "L").0.sizes == ["S", "M", "XL"]

test "a size is refused if any one style couldn't be made in it" {
  var tiny = shirt()
  tiny.points["chest"].base_mm = 70
  new = new_size("XS", :below, "S", -30)
  expect add_size(tops(), [shirt()], new).sizes[0] == "XS"
  expect add_size(tops(), [shirt(), tiny], new) fails :impossible_measurement("XS", "chest")
}

test "a new size may measure 1 to 10,000 mm" {
  for step in [-519, 9480] {
    expect add_size(tops(), [shirt()], new_size("new", :above, "M", step)).sizes[2] == "new"
  }

  expect add_size(
    tops(),
    [shirt()],
    new_size("new", :above, "M", each(-520, 9481)),
  ) fails :impossible_measurement("new", "chest")
}

test "a rename changes no measurement, and a style that's based on the size stays based on it" {
  (base, size) = (each("S", "M", "L", "XL"), each("S", "M", "L", "XL"))
  style = shirt().rebased(tops(), base)
  (grades, styles) = rename_size(tops(), [style], size, "38")
  expect styles[0].base_size == if base == size { "38" } else { base }
  expect styles[0].points == style.points
  expect styles[0].in_each_size(grades) == shirt().in_each_size(tops())
}

test "a regrade shifts the sizes beyond the step, seen from each style's own base" {
  regraded = regrade(tops(), [shirt()], chest_step("M", "L", 55))
  for base in ["S", "M"] {
    expect shirt().rebased(tops(), base).in_each_size(regraded)["chest"] == [480, 520, 575, 635]
  }

  for base in ["L", "XL"] {
    expect shirt().rebased(tops(), base).in_each_size(regraded)["chest"] == [475, 515, 570, 630]
  }
}

test "a regrade has to leave every size 1 to 10,000 mm, even one that's far from the step" {
  expect regrade(tops(), [shirt()], chest_step("S", "M", 519)).steps["chest"][0] == 519
  expect regrade(tops(), [shirt()], chest_step("M", "L", 9420)).steps["chest"][1] == 9420
  expect regrade(tops(), [shirt()], chest_step("S", "M", 520)) fails :impossible_measurement(
    "S",
    "chest",
  )
  expect regrade(tops(), [shirt()], chest_step("M", "L", 9421)) fails :impossible_measurement(
    "XL",
    "chest",
  )
}
