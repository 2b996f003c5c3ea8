import ./factory { changed_sizes }
import ./fixtures { chest_step, new_size, shirt, tops }

// The shirt's base and changed sizes after a rework, while it has an open order in XL.
fn outcome(changes: [Change]) -> (Text, List<Text>) {
  (grades, styles) = apply_all(changes, tops(), [shirt()], Set.of(["XL"]))
  (copy styles[0].base_size, changed_sizes(styles[0], grades, shirt(), tops()))
}

expect outcome([:regrade(chest_step("M", "L", 51))]) == ("M", ["L", "XL"])
expect outcome([:drop("S"), :add(new_size("XXL", :above, "XL", 60))]) == ("M", [])

test "a regrade is seen from the base that the earlier changes left" {
  expect outcome([:drop("M"), :regrade(chest_step("S", "L", 80))]) == ("L", ["S"])
  expect outcome([:regrade(chest_step("M", "L", 40)), :drop("M")]) == ("L", ["L", "XL"])
}

test "changes that cancel out change no size" {
  expect outcome([:regrade(chest_step("S", "M", 99)), :regrade(chest_step("S", "M", 40))]).1 == []

  // The sleeve's step becomes 1 when S is added again.
  again: List<Change> = [:drop("S"), :add(new_size("S", :below, "M", -40))]
  expect outcome(again).1 == ["S"]
  sleeve = Regrade { from: "S", to: "M", steps: Map.of_pairs([("sleeve", 7)]) }
  expect outcome(again + [:regrade(sleeve)]).1 == []
}

test "changed sizes go in the table's final order" {
  moved: List<Change> = [:drop("S"), :add(new_size("S", :above, "XL", 5))]
  expect outcome(moved + [:regrade(chest_step("L", "XL", 1))]).1 == ["XL", "S"]
}

test "the first change that's refused is named" {
  expect outcome([:drop("S"), :drop("S"), :drop("XL")]) fails Refused {
    at: 1,
    refusal: :unknown_size("S"),
  }

  expect outcome([:drop("XL"), :add(new_size("XL", :above, "L", 60))]) fails Refused {
    at: 0,
    refusal: :open_order("XL"),
  }
}

test "a table can't go over its quota of sizes, even midway" {
  adds = List.filled_by(max_sizes - 4, n => Change.add(new_size("{n}", :above, "XL", 0)))
  one_more = Change.add(new_size("one more", :above, "XL", 0))
  expect outcome(adds + [:drop("S"), one_more]) == ("M", [])
  expect outcome(adds + [one_more, :drop("S")]) fails Refused { at: 96, refusal: :too_many_sizes }
}
