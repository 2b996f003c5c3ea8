// Long random runs of the real server, beside a plain model. The model has no steps. It keeps each
// style's chest in every size, which only a move or a revision may change.
import json
import random
import server/scenarios { Reply }
import ./room { People, with_room }

with scenarios

// The chest of each size, smallest first.
type Chart = List<(Text, Int)>

fn chest_in(chart: Chart, size: Str) -> Int? { chart.first_where(row => row.0 == size)?.1 }

// The same chart, larger or smaller throughout, so that `size` measures `chest`.
fn pinned(chart: Chart, size: Str, chest: Int) -> Chart? {
  shift = chest - try chest_in(chart, size)
  chart.map(row => (copy row.0, row.1 + shift))
}

fn insert_beside(edit chart: Chart, neighbor: Str, is_above: Bool, size: Str, step: Int) {
  at = chart.find_where(row => row.0 == neighbor) else panic("the chart has the neighbor")
  chart.insert(if is_above { at + 1 } else { at }, (size, chart[at].1 + step))
}

data Style { table_id: Int, base: Text, tolerance: Int, chart: Chart }
data Order { style_id: Int, size: Text, chest: Int, status: Text }
data Model { tables: Map<Int, Chart>, styles: Map<Int, Style>, orders: Map<Int, Order> = Map() }

fn Model.at_start() -> Model {
  shirt: Chart = [("S", 480), ("M", 520), ("L", 570), ("XL", 630)]
  vest: Chart = [("S", 560), ("M", 600), ("L", 650), ("XL", 710)]
  second: Chart = [("XS", 0), ("S", 35), ("M", 80), ("L", 125)]
  Model {
    tables: Map.of_pairs([(1, shirt), (2, second)]),
    styles: Map.of_pairs([
      (1, Style { table_id: 1, base: "M", tolerance: 10, chart: shirt }),
      (2, Style { table_id: 1, base: "L", tolerance: 15, chart: vest }),
    ]),
  }
}

const second_table: Str =
  `{"name":"Second","sizes":["XS","S","M","L"],"steps_mm":{"chest":[35,45,45],"sleeve":[0,0,0]}}`

fn Order.is_outside(self, style: Style) -> Bool {
  chest_in(style.chart, @size) is some(chest) and (chest - @chest).abs() > style.tolerance
}

// Expects the server to have done the request if the model allows it, and else to have refused.
fn agrees(reply: Reply, is_allowed: Bool) -> Bool {
  expect if is_allowed { reply.status() is 200 | 201 } else { reply.status() is 404 | 409 | 422 }
  is_allowed
}

fn Model.add_size(edit self, people: People, id: Int, size: Str, edit rng: random.Rng) {
  neighbor = copy @tables[id][rng.below(@tables[id].size)].0
  (is_above, step) = (rng.below(2) == 0, rng.below(41) - 20)
  body = json.object()
    .put("name", size)
    .put("neighbor", neighbor)
    .put("side", if is_above { "above" } else { "below" })
    .object("steps_mm", json.object().put("chest", step).put("sleeve", 0))
  reply = people.tess.post("/tables/{id}/sizes", body.finish())
  if not agrees(reply, chest_in(@tables[id], size) is none) { return }

  insert_beside(edit @tables[id], neighbor, is_above, size, step)
  for _, edit style in @styles {
    if style.table_id == id {
      insert_beside(edit style.chart, neighbor, is_above, size, step)
    }
  }
}

fn Model.drop_size(edit self, people: People, id: Int, size: Str) {
  is_held = @orders.any((_, order) => {
    order.status == "measured" and order.size == size and @styles[order.style_id].table_id == id
  })

  is_allowed = chest_in(@tables[id], size) is not none and @tables[id].size > 1 and not is_held
  if not agrees(people.tess.delete("/tables/{id}/sizes/{size}"), is_allowed) { return }

  @tables[id].retain(row => row.0 != size)
  for _, edit style in @styles {
    if style.table_id == id and style.chart.find_where(row => row.0 == size) is some(at) {
      _ = style.chart.remove(at)
      if style.base == size { style.base = style.chart[min(at, style.chart.size - 1)].0 }
    }
  }
}

fn Model.change_base(edit self, people: People, id: Int, size: Str) {
  reply = people.tess.put("/styles/{id}/base", json.object().put("size", size).finish())
  if agrees(reply, chest_in(@styles[id].chart, size) is not none) { @styles[id].base = size }
}

fn Style.base_chest(self) -> Int { chest_in(@chart, @base) else panic("the chart has the base") }

fn Model.move(edit self, people: People, id: Int) {
  edit style = @styles[id]
  table_id = 3 - style.table_id
  chart = pinned(@tables[table_id], style.base, style.base_chest())
  strands = @orders.any((_, order) => {
    order.style_id == id
      and order.status == "measured"
      and chest_in(@tables[table_id], order.size) is none
  })

  reply = people.tess.post("/styles/{id}/move", json.object().put("table_id", table_id).finish())
  if agrees(reply, chart is not none and not strands) and chart is some(moved) {
    style.table_id = table_id
    style.chart = moved
  }
}

fn Model.revise_shirt(edit self, people: People, shift: Int, tolerance: Int) {
  edit shirt = @styles[1]
  expect people.revise_shirt(shirt.base, shirt.base_chest() + shift, tolerance).status() == 200
  shirt.tolerance = tolerance
  for edit row in shirt.chart { row.1 += shift }
}

fn Model.order_shirt(edit self, people: People, size: Str, error: Int) {
  specified = chest_in(@styles[1].chart, size)
  reply = people.order(1, size)
  if agrees(reply, specified is not none) and specified is some(chest) {
    id = reply.int_at("id")
    expect people.measure_shirt(id, chest + error).status() == 200
    @orders[id] = Order { style_id: 1, size, chest: chest + error, status: "measured" }
  }
}

fn Model.decide_oldest(edit self, people: People) {
  for id, edit order in @orders {
    if order.status != "measured" { continue }
    fits = agrees(people.bo.post("/orders/{id}/approve", ""), not order.is_outside(@styles[1]))
    if not fits {
      expect people.bo.post("/orders/{id}/reject", "").status() == 200
    }

    order.status = if fits { "approved" } else { "rejected" }
    return
  }
}

fn Model.take_step(edit self, people: People, edit rng: random.Rng) {
  (id, size) = (1 + rng.below(2), ["XS", "S", "M", "L", "XL"][rng.below(5)])
  match rng.below(10) {
    0 | 1 => @add_size(people, id, size, edit rng)
    2 => @drop_size(people, id, size)
    3 => @change_base(people, id, size)
    4 => @move(people, id)
    5 => @revise_shirt(people, rng.below(5) - 2, 7 + rng.below(5))
    6 | 7 => @order_shirt(people, size, rng.below(21) - 10)
    else => @decide_oldest(people)
  }

  for _, edit order in @orders {
    if order.status == "approved" and order.is_outside(@styles[1]) { order.status = "lapsed" }
  }
}

fn Model.check(self, people: People) {
  for id, style in @styles {
    shown = people.tess.get("/styles/{id}")
    expect room.chests(shown) == style.chart.map(row => "{row.0}={row.1}").join(" ")
    expect shown.text_at("base_size") == style.base
  }

  expected = @orders.map((_, order) => {
    is_linked = chest_in(@styles[1].chart, order.size) is not none
    if is_linked { "{order.size}={order.status}" } else { "({order.size})={order.status}" }
  })

  expect people.shirt_orders() == expected.join(" ")
}

test "the server agrees with a model that keeps whole size charts" {
  set_time_limit(5m)

  // The model has only chests, so sleeves are the same in every size of both tables.
  with_room(room.tops.replace("[7,0,-3]", "[0,0,0]"), people => {
    var rng = random.new(each(1, 2, 3, 4)), model = Model.at_start()
    expect people.tess.post("/tables", second_table).status() == 201
    for _ in 0..200 {
      model.take_step(people, edit rng)
      model.check(people)
    }

    // A run shows little unless it reaches both outcomes.
    expect ["approved", "lapsed"].all(
      status => model.orders.any((_, order) => order.status == status)
    )
  })
}
