import ./fixtures { sample, shirt, tops }
import ./samples { Status }

// It has no XL, and its L is 10 mm further from M than that of the tops.
fn roomy() -> GradeTable {
  GradeTable(["XS", "S", "M", "L"], Map.of_pairs([("chest", [40, 40, 60]), ("sleeve", [0, 0, 0])]))
}

fn move_shirt(orders: [Sample], size_map: Map<Text, Text?>? = none) -> Moved {
  Move { table_id: 2, size_map }.apply(shirt(), orders, tops(), roomy())
}

fn one_size_down() -> Map<Text, Text?> {
  Map<Text, Text?>.of_pairs([("S", none), ("M", "S"), ("L", "M"), ("XL", "L")])
}

fn outcomes(moved: Moved) -> Text {
  moved.samples.map(order => "{order.table_id}:{order.size}={order.status}").join(" ")
}

test "orders follow their size's name, and only those outside the new tolerance lapse" {
  orders = [sample(:approved, "L", 569), sample(:approved, "L", 570), sample(:approved, "XL", 630)]
  expect outcomes(move_shirt(orders)) == "2:L=lapsed 2:L=approved 2:XL=approved"
}

test "a map renames the orders, and one that's left out isn't judged by its namesake" {
  moved = move_shirt([sample(:approved, "S", 480), sample(:ordered, "XL", 0)], one_size_down())
  expect moved.spec.base_size == "S" and outcomes(moved) == "1:S=approved 2:L=ordered"

  // Back on its own table, where size S now measures 520 mm, it's judged again.
  back = Move { table_id: 1 }.apply(moved.spec, moved.samples, roomy(), tops())
  expect outcomes(back) == "1:S=lapsed 1:L=ordered"
}

test "the base measurements go to the base's counterpart, and not to its namesake" {
  moved = move_shirt([], one_size_down()).spec
  expect roomy().sizes.map(size => moved.measurements(roomy(), size)["chest"])
    == [480, 520, 560, 620]
}

expect move_shirt([sample(:measured, "XL", 630)]) fails :open_order("XL")
expect move_shirt([sample(:ordered, "S", 0)], one_size_down()) fails :open_order("S")
expect Move { table_id: 1 }.apply(shirt(), [], tops(), tops()) fails :same_table

fn with_pair(size: Str, counterpart: Text?) -> Moved {
  var pairs = one_size_down()
  pairs[size] = counterpart
  move_shirt([], pairs)
}

expect with_pair("M", none) fails :base_left_out("M")
expect with_pair("S", "M") fails :duplicate_size("M")
expect with_pair("S", "XL") fails :unknown_size("XL")
expect with_pair("XS", "XS") fails :unknown_size("XS")
expect move_shirt([], Map<Text, Text?>()) fails :unmapped_size("S")

test "a map lists a size that the table lacks if, and only if, a sample in it could still count" {
  status: Status = each(:approved, :lapsed, :rejected, :canceled)
  order = Sample { ..sample(status, "XXS", 480), table_id: each(1, 3) }
  var pairs = one_size_down()
  pairs["XXS"] = "XS"
  if order.table_id == 1 and status is :approved | :lapsed {
    expect move_shirt([order], one_size_down()) fails :unmapped_size("XXS")
    expect outcomes(move_shirt([order], pairs)) == "2:XS={status}"
  } else {
    expect move_shirt([order], one_size_down()).samples == [order]
    expect move_shirt([order], pairs) fails :unknown_size("XXS")
  }
}
