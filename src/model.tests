// Long random runs of the real server, beside a plain model. The model has no steps. It keeps each
// style's measurements in every size, which only a move or a revision may change.
import json { Json }
import random
import server/scenarios { Reply, TestClient }
import ./room { People, with_room }

with scenarios

// Millimeters, by point of measure.
type Lengths = Map<Text, Int>

fn lengths(chest: Int, sleeve: Int? = none) -> Lengths {
  var made = Map<Text, Int>.of_pairs([("chest", chest)])
  if sleeve is some(mm) { made["sleeve"] = mm }
  made
}

fn by_point(points: Lengths, length: fn(Str, Int) -> Int) -> Lengths {
  Map.of_pairs(points.map((point, mm) => (copy point, length(point, mm))))
}

// ## The model

data Row is Json { size: Text, measurements_mm: Lengths }
data Chart { rows: List<Row> }  // Smallest first.

fn Chart.new(rows: [(Str, Lengths)]) -> Chart {
  Chart { rows: rows.map(row => Row { size: row.0, measurements_mm: row.1 }) }
}

fn Chart.find(self, size: Str) -> Int? { @rows.find_where(row => row.size == size) }
fn Chart.has(self, size: Str) -> Bool { @find(size) is not none }
fn Chart.get(self, size: Str) -> Lengths? { @rows[try @find(size)].measurements_mm }
fn Chart.at(self, size: Str) -> Lengths { @get(size) else panic("the chart has the size") }

// The same chart, larger or smaller throughout, so that `size` measures `wanted`.
fn Chart.pinned(self, size: Str, wanted: Lengths) -> Chart {
  had = @at(size)
  rows = @rows.map(row => Row {
    size: row.size,
    measurements_mm: by_point(wanted, (point, mm) => mm + row.measurements_mm[point] - had[point]),
  })

  Chart { rows }
}

fn Chart.insert(edit self, size: Str, neighbor: Str, is_above: Bool, steps: Lengths) {
  at = @find(neighbor) else panic("the chart has the neighbor")
  measurements_mm = by_point(@at(neighbor), (point, mm) => mm + steps[point])
  @rows.insert(if is_above { at + 1 } else { at }, Row { size, measurements_mm })
}

data Style { table_id: Int, base: Text, tolerances: Lengths, chart: Chart }
data Order { style_id: Int, table_id: Int, size: Text, status: Text, measured: Lengths = Map() }

data Model {
  tables: Map<Int, Chart>,
  styles: Map<Int, Style>,
  orders: Map<Int, Order> = Map(),
  reached: Set<Text> = Set(),  // The rarer things that have happened in this run.
}

const second_table: Str =
  `{"name":"Second","sizes":["XS","S","M","L"],"steps_mm":{"sleeve":[4,3,-2],"chest":[35,45,45]}}`

fn Model.at_start() -> Model {
  first = Chart([
    ("S", lengths(0, 0)),
    ("M", lengths(40, 7)),
    ("L", lengths(90, 7)),
    ("XL", lengths(150, 4)),
  ])
  second = Chart([
    ("XS", lengths(0, 0)),
    ("S", lengths(35, 4)),
    ("M", lengths(80, 7)),
    ("L", lengths(125, 5)),
  ])
  shirt = Style {
    table_id: 1,
    base: "M",
    tolerances: lengths(10, 5),
    chart: first.pinned("M", lengths(520, 600)),
  }

  vest = Style {
    table_id: 1,
    base: "L",
    tolerances: lengths(15),
    chart: first.pinned("L", lengths(650)),
  }

  Model {
    tables: Map.of_pairs([(1, first), (2, second)]),
    styles: Map.of_pairs([(1, shirt), (2, vest)]),
  }
}

fn Order.is_open(self) -> Bool { @status is "ordered" | "measured" }

// It's none if the order is unlinked.
fn Model.specified(self, order: Order) -> Lengths? {
  style = @styles[order.style_id]
  if order.table_id == style.table_id { style.chart.get(order.size) } else { none }
}

fn Model.points_outside(self, order: Order) -> List<Text> {
  specified = @specified(order) else return []
  tolerances = @styles[order.style_id].tolerances
  order.measured.keys()
    .filter(point => (order.measured[point] - specified[point]).abs() > tolerances[point])
}

// Lapses the approvals that no longer fit, and expects the reply to have listed just those.
fn Model.lapse(edit self, reply: Reply, cause: Str) {
  ids = @orders.keys()
    .filter(id => @orders[id].status == "approved" and not @points_outside(@orders[id]).is_empty())
  expect json.parse(reply.body).at("lapsed_order_ids").decode<List<Int>>().sorted() == ids
  for id in ids {
    @orders[id].status = "lapsed"
    @reached.add("{cause} lapses style {@orders[id].style_id}")
    if @points_outside(@orders[id]) == ["sleeve"] { @reached.add("a sleeve alone lapses") }
  }
}

// ## Requests

// Expects the server to have refused the request with this code, or to have done it if there's
// none.
fn is_done(reply: Reply, refusal: Str?) -> Bool {
  match refusal {
    none => { expect reply.status() is 200 | 201 }
    some("not_found") => { expect reply.status() == 404 }
    some(code) => {
      expect reply.status() is 409 | 422 and reply.text_at("code") == code
    }
  }

  refusal is none
}

fn unless(is_allowed: Bool, code: Str) -> Str? {
  if is_allowed { none } else { code }
}

fn buyer(people: People, style_id: Int) -> TestClient {
  if style_id == 1 { people.bo } else { people.cy }
}

fn Model.add_size(edit self, people: People, id: Int, size: Str, edit rng: random.Rng) {
  neighbor = copy @tables[id].rows[rng.below(@tables[id].rows.size)].size
  (is_above, steps) = (rng.below(2) == 0, lengths(rng.below(41) - 20, rng.below(9) - 4))
  body = json.object()
    .put("name", size)
    .put("neighbor", neighbor)
    .put("side", if is_above { "above" } else { "below" })
    .put("steps_mm", steps)
  reply = people.tess.post("/tables/{id}/sizes", body.finish())
  if not is_done(reply, unless(not @tables[id].has(size), "duplicate_size")) { return }

  @tables[id].insert(size, neighbor, is_above, steps)
  for _, edit style in @styles {
    if style.table_id == id { style.chart.insert(size, neighbor, is_above, steps) }
  }

  @lapse(reply, "a size")
}

fn Model.drop_size(edit self, people: People, id: Int, size: Str) {
  is_held =
    @orders.any((_, order) => order.is_open() and order.size == size and order.table_id == id)
  refusal = unless(@tables[id].has(size), "not_found")
    else unless(not is_held, "open_order")
    else unless(@tables[id].rows.size > 1, "no_sizes")
  if not is_done(people.tess.delete("/tables/{id}/sizes/{size}"), refusal) { return }

  @tables[id].rows.retain(row => row.size != size)
  for _, edit style in @styles {
    if style.table_id == id and style.chart.find(size) is some(at) {
      _ = style.chart.rows.remove(at)
      if style.base == size {
        style.base = style.chart.rows[min(at, style.chart.rows.size - 1)].size
      }
    }
  }
}

fn Model.change_base(edit self, people: People, id: Int, size: Str) {
  reply = people.tess.put("/styles/{id}/base", json.object().put("size", size).finish())
  if is_done(reply, unless(@styles[id].chart.has(size), "unknown_size")) { @styles[id].base = size }
}

// Revises one point.
fn Model.revise(edit self, people: People, id: Int, edit rng: random.Rng) {
  edit style = @styles[id]
  point = copy style.tolerances.keys()[rng.below(style.tolerances.size)]
  shift = rng.below(5) - 2
  style.tolerances[point] = 4 + rng.below(8)
  for edit row in style.chart.rows { row.measurements_mm[point] += shift }

  given = json.object()
    .put("base_mm", style.chart.at(style.base)[point])
    .put("tolerance_mm", style.tolerances[point])
  body =
    json.object().put("base_size", style.base).object("points", json.object().object(point, given))
  @lapse(people.tess.patch("/styles/{id}/points", body.finish()), "a revision")
}

type SizeMap = Map<Text, Text?>

// Deals out the new sizes at random, and leaves some of the old ones without a counterpart.
fn random_size_map(sizes: [Text], to: Chart, edit rng: random.Rng) -> SizeMap {
  var free = to.rows.map(row => copy row.size), pairs = Map<Text, Text?>()
  rng.shuffle(edit free)
  for size in sizes {
    pairs[size] = if rng.below(5) == 0 { none } else { free.pop() }
  }

  pairs
}

// The sizes on a style's chart, and those that only its approved or lapsed samples still have.
fn Model.sizes_to_map(self, id: Int) -> List<Text> {
  var sizes = @styles[id].chart.rows.map(row => copy row.size)
  for _, order in @orders {
    is_here = order.style_id == id and order.table_id == @styles[id].table_id
    if is_here and order.status is "approved" | "lapsed" { sizes.push_unique(order.size) }
  }

  sizes
}

fn counterpart(size_map: SizeMap?, size: Str) -> Text? {
  pairs = size_map else return size
  try pairs.get(size)
}

fn Model.move(edit self, people: People, id: Int, edit rng: random.Rng) {
  style = copy @styles[id]
  table_id = 3 - style.table_id
  to = copy @tables[table_id]
  size_map: SizeMap? = if rng.below(2) == 0 {
    none
  } else {
    random_size_map(@sizes_to_map(id), to, edit rng)
  }

  var body = json.object().put("table_id", table_id)
  if size_map is some(pairs) { body = body.put("size_map", pairs) }
  reply = people.tess.post("/styles/{id}/move", body.finish())

  base = counterpart(size_map, style.base) else ""
  strands = @orders.any((_, order) => {
    order.style_id == id
      and order.is_open()
      and not to.has(counterpart(size_map, order.size) else "")
  })

  if not is_done(
    reply,
    unless(to.has(base), "base_left_out") else unless(not strands, "open_order"),
  ) {
    return
  }

  if base != style.base { @reached.add("a base is renamed") }
  @styles[id] = Style {
    ..style,
    table_id,
    base,
    chart: to.pinned(base, style.chart.at(style.base)),
  }

  for _, edit order in @orders {
    if order.style_id != id { continue }
    if order.table_id == table_id {
      @reached.add("a style returns to an order that it left")
    } else if counterpart(size_map, order.size) is some(size) {
      if order.is_open() and size != order.size { @reached.add("an open order is renamed") }
      if size_map is not none and not style.chart.has(order.size) {
        @reached.add("a map relinks an unlinked order")
      }

      order.table_id = table_id
      order.size = size
    }
  }

  @lapse(reply, "a move")
}

fn Model.order(edit self, people: People, style_id: Int, size: Str, edit rng: random.Rng) {
  reply = people.order(style_id, size)
  if not is_done(reply, unless(@styles[style_id].chart.has(size), "unknown_size")) { return }

  id = reply.int_at("id")
  @orders[id] = Order { style_id, table_id: @styles[style_id].table_id, size, status: "ordered" }
  if rng.below(8) > 0 { @measure(people, id, edit rng) }
  if rng.below(8) > 0 { @decide(people, id, "approve") }
}

// Each point is at most a millimeter outside tolerance.
fn Model.measure(edit self, people: People, id: Int, edit rng: random.Rng) {
  style = @styles[@orders[id].style_id]
  specified = @specified(@orders[id]) else style.chart.at(style.base)
  measured =
    by_point(style.tolerances, (point, mm) => specified[point] + rng.below(2 * mm + 3) - mm - 1)
  reply = people.tess.put(
    "/orders/{id}/measurements",
    json.object().put("measured_mm", measured).finish(),
  )
  if is_done(reply, unless(@orders[id].is_open(), "not_open")) {
    @orders[id].measured = measured
    @orders[id].status = "measured"
  }
}

fn Model.cancel(edit self, people: People, id: Int) {
  reply = people.tess.post("/orders/{id}/cancel", "")
  if is_done(reply, unless(@orders[id].is_open(), "not_open")) { @orders[id].status = "canceled" }
}

fn Model.decide(edit self, people: People, id: Int, action: Str) {
  order = copy @orders[id]
  var refusal = unless(order.status is "measured" | "lapsed", "nothing_to_decide")
  if action == "approve" {
    refusal = refusal
      else unless(@specified(order) is not none, "unknown_size")
      else unless(@points_outside(order).is_empty(), "outside_tolerance")
  }

  if is_done(buyer(people, order.style_id).post("/orders/{id}/{action}", ""), refusal) {
    @orders[id].status = if action == "approve" { "approved" } else { "rejected" }
  }
}

// It's usually the oldest open order, since too many of those would block every drop.
fn Model.work_on_order(edit self, people: People, edit rng: random.Rng) {
  if @orders.is_empty() { return }
  ids = @orders.keys()
  oldest_open = if rng.below(4) > 0 { ids.find_where(id => @orders[id].is_open()) } else { none }
  id = ids[oldest_open else rng.below(ids.size)]
  match rng.below(5) {
    0 => @measure(people, id, edit rng)
    1 => @cancel(people, id)
    2 => @decide(people, id, "reject")
    else => @decide(people, id, "approve")
  }
}

fn Model.take_step(edit self, people: People, edit rng: random.Rng) {
  (id, size) = (1 + rng.below(2), ["XS", "S", "M", "L", "XL"][rng.below(5)])
  match rng.below(23) {
    0..=2 => @add_size(people, id, size, edit rng)
    3 => @drop_size(people, id, size)
    4 | 5 => {  // A size comes back, which is rare by chance.
      table_id = @styles[id].table_id
      @drop_size(people, table_id, size)
      @add_size(people, table_id, size, edit rng)
    }
    6 => @change_base(people, id, size)
    7 | 8 => @move(people, id, edit rng)
    9 | 10 => @revise(people, id, edit rng)
    11..=16 => @order(people, id, size, edit rng)
    else => @work_on_order(people, edit rng)
  }
}

// ## Comparing

data ShownPoint { base_mm: Int, tolerance_mm: Int }

data ShownStyle is Json {
  table_id: Int,
  base_size: Text,
  points: Map<Text, ShownPoint>,
  sizes: List<Row>,
}

data ShownDeviation { point: Text, measured_mm: Int, specified_mm: Int, tolerance_mm: Int }

data ShownOrder is Json {
  id: Int,
  size: Text,
  is_linked: Bool,
  status: Text,
  measured_mm: Lengths,
  deviations: List<ShownDeviation>,
}

fn Style.shown(self) -> ShownStyle {
  base = @chart.at(@base)
  points = @tolerances.map(
    (point, tolerance_mm) => (copy point, ShownPoint { base_mm: base[point], tolerance_mm })
  )
  ShownStyle {
    table_id: @table_id,
    base_size: @base,
    points: Map.of_pairs(points),
    sizes: @chart.rows,
  }
}

fn Model.shown_order(self, id: Int) -> ShownOrder {
  order = @orders[id]
  style = @styles[order.style_id]
  deviations = @points_outside(order).map(point => ShownDeviation {
    point,
    measured_mm: order.measured[point],
    specified_mm: style.chart.at(order.size)[point],
    tolerance_mm: style.tolerances[point],
  })

  is_linked = @specified(order) is not none
  ShownOrder {
    id,
    size: order.size,
    is_linked,
    status: order.status,
    measured_mm: order.measured,
    deviations,
  }
}

// Compares all that each buyer sees.
fn Model.check(self, people: People) {
  for style_id, style in @styles {
    client = buyer(people, style_id)
    expect json.decode<ShownStyle>(client.get("/styles/{style_id}").body) == style.shown()

    shown = json.parse(client.get("/orders").body).at("items").decode<List<ShownOrder>>()
    ids = @orders.keys().filter(id => @orders[id].style_id == style_id)
    expect shown.size == ids.size
    for at, order in shown {
      expect order == @shown_order(ids[at])
      expect order.status != "approved" or order.deviations.is_empty()
    }
  }
}

// A run shows little unless it reaches these, so it goes on until it has.
const goals: List<Text> = [
  "a size lapses style 1",
  "a size lapses style 2",
  "a revision lapses style 1",
  "a revision lapses style 2",
  "a move lapses style 1",
  "a move lapses style 2",
  "a sleeve alone lapses",
  "a base is renamed",
  "an open order is renamed",
  "a map relinks an unlinked order",
  "a style returns to an order that it left",
]

test "the server agrees with a model that keeps whole size charts" {
  set_time_limit(5m)
  with_room(people => {
    var rng = random.new(each(1, 2, 3, 4)), model = Model.at_start()
    expect people.tess.post("/tables", second_table).status() == 201
    for step in 0..600 {
      if step >= 200 and goals.all(goal => model.reached.has(goal)) { break }
      model.take_step(people, edit rng)
      model.check(people)
    }

    expect goals.filter(goal => not model.reached.has(goal)) == []
    expect ["approved", "lapsed"].all(
      status => model.orders.any((_, order) => order.status == status)
    )
  })
}
