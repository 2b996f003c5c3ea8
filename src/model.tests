// Long random runs of the real server, beside a plain model. The model has no steps. It keeps each
// style's measurements in every size, which only a move, a revision or a regrade may change.
import json { Json }
import random
import server/scenarios { Reply, TestClient }
import ./room { People, with_room }

with scenarios

// Millimeters, by point of measure.
type Lengths = Map<Text, Int>

fn lengths(chest: Int, sleeve: Int? = none) -> Lengths {
  var made = Map<Text, Int>.of_pairs([("chest", chest)])
  if sleeve is some(mm) { made["sleeve"] = mm }
  made
}

fn by_point(points: Lengths, length: fn(Str, Int) -> Int) -> Lengths {
  Map.of_pairs(points.map((point, mm) => (copy point, length(point, mm))))
}

// ## The model

data Row is Json { size: Text, measurements_mm: Lengths }
data Chart { rows: List<Row> }  // Smallest first.

fn Chart.new(rows: [(Str, Lengths)]) -> Chart {
  Chart { rows: rows.map(row => Row { size: row.0, measurements_mm: row.1 }) }
}

fn Chart.find(self, size: Str) -> Int? { @rows.find_where(row => row.size == size) }
fn Chart.has(self, size: Str) -> Bool { @find(size) is not none }
fn Chart.get(self, size: Str) -> Lengths? { @rows[try @find(size)].measurements_mm }
fn Chart.at(self, size: Str) -> Lengths { @get(size) else panic("the chart has the size") }

// The same chart, larger or smaller throughout, so that `size` measures `wanted`.
fn Chart.pinned(self, size: Str, wanted: Lengths) -> Chart {
  had = @at(size)
  rows = @rows.map(row => Row {
    size: row.size,
    measurements_mm: by_point(wanted, (point, mm) => mm + row.measurements_mm[point] - had[point]),
  })

  Chart { rows }
}

fn Chart.insert(edit self, size: Str, neighbor: Str, is_above: Bool, steps: Lengths) {
  at = @find(neighbor) else panic("the chart has the neighbor")
  measurements_mm = by_point(@at(neighbor), (point, mm) => mm + steps[point])
  @rows.insert(if is_above { at + 1 } else { at }, Row { size, measurements_mm })
}

// Shifts the sizes beyond the step above `from`, seen from `base`, so that the step becomes
// `steps`.
fn Chart.regrade(edit self, from: Str, base: Str, steps: Lengths) {
  (lower, base_at) =
    (@find(from) else panic("it has the size"), @find(base) else panic("and the base"))
  for point, step in steps {
    below = @rows[lower].measurements_mm.get(point) else continue
    more = step - (@rows[lower + 1].measurements_mm[point] - below)
    for at, edit row in @rows {
      if base_at <= lower and at > lower { row.measurements_mm[point] += more }
      if base_at > lower and at <= lower { row.measurements_mm[point] -= more }
    }
  }
}

data Style { table_id: Int, base: Text, tolerances: Lengths, chart: Chart }
data Order { style_id: Int, table_id: Int, size: Text, status: Text, measured: Lengths = Map() }

data Model {
  tables: Map<Int, Chart>,
  styles: Map<Int, Style>,
  orders: Map<Int, Order> = Map(),
  told: Map<Int, Lengths> = Map(),  // What the factory was last told to make, by order.
  reached: Set<Text> = Set(),       // The rarer things that have happened in this run.
}

const second_table: Str =
  `{"name":"Second","sizes":["XS","S","M","L"],"steps_mm":{"sleeve":[4,3,-2],"chest":[35,45,45]}}`

fn Model.at_start() -> Model {
  first = Chart([
    ("S", lengths(0, 0)),
    ("M", lengths(40, 7)),
    ("L", lengths(90, 7)),
    ("XL", lengths(150, 4)),
  ])
  second = Chart([
    ("XS", lengths(0, 0)),
    ("S", lengths(35, 4)),
    ("M", lengths(80, 7)),
    ("L", lengths(125, 5)),
  ])
  shirt = Style {
    table_id: 1,
    base: "M",
    tolerances: lengths(10, 5),
    chart: first.pinned("M", lengths(520, 600)),
  }

  vest = Style {
    table_id: 1,
    base: "L",
    tolerances: lengths(15),
    chart: first.pinned("L", lengths(650)),
  }

  Model {
    tables: Map.of_pairs([(1, first), (2, second)]),
    styles: Map.of_pairs([(1, shirt), (2, vest)]),
  }
}

fn Order.is_open(self) -> Bool { @status is "ordered" | "measured" }

// It's none if the order is unlinked.
fn Model.specified(self, order: Order) -> Lengths? {
  style = @styles[order.style_id]
  if order.table_id == style.table_id { style.chart.get(order.size) } else { none }
}

fn Model.points_outside(self, order: Order) -> List<Text> {
  specified = @specified(order) else return []
  tolerances = @styles[order.style_id].tolerances
  order.measured.keys()
    .filter(point => (order.measured[point] - specified[point]).abs() > tolerances[point])
}

fn Model.misfits(self) -> List<Int> {
  @orders.keys()
    .filter(id => @orders[id].status == "approved" and not @points_outside(@orders[id]).is_empty())
}

// Lapses the approvals that no longer fit, and expects the reply to have listed just those.
fn Model.lapse(edit self, reply: Reply, cause: Str) {
  expect json.parse(reply.body).at("lapsed_order_ids").decode<List<Int>>().sorted() == @misfits()
  for id in @misfits() {
    @orders[id].status = "lapsed"
    @reached.add("{cause} lapses style {@orders[id].style_id}")
    if @points_outside(@orders[id]) == ["sleeve"] { @reached.add("a sleeve alone lapses") }
  }
}

// The open orders whose specification isn't what the factory was last told.
fn Model.out_of_date(self) -> List<Int> {
  @orders.keys().filter(id => @orders[id].is_open() and @specified(@orders[id]) != @told[id])
}

// The factory only hears of the orders that a reply lists, and none may be listed for nothing.
fn Model.tell_factory(edit self, reply: Reply, cause: Str) {
  for id in json.decode<Listed>(reply.body).changed_open_order_ids {
    expect @out_of_date().first() == id
    @told[id] = @specified(@orders[id]) else panic("an open order is linked")
    @reached.add("{cause} changes an open order")
  }
}

data Listed is Json { changed_open_order_ids: List<Int> = [] }

// ## Requests

// Expects the server to have refused the request with this code, or to have done it if there's
// none.
fn is_done(reply: Reply, refusal: Str?) -> Bool {
  match refusal {
    none => { expect reply.status() is 200 | 201 }
    some("not_found") => { expect reply.status() == 404 }
    some(code) => {
      expect reply.status() is 409 | 422 and reply.text_at("code") == code
    }
  }

  refusal is none
}

fn unless(is_allowed: Bool, code: Str) -> Str? {
  if is_allowed { none } else { code }
}

fn buyer(people: People, style_id: Int) -> TestClient {
  if style_id == 1 { people.bo } else { people.cy }
}

// Sends a request's preview, and then the request, which has to get the same reply.
fn after_preview(body: Str, send: fn(Str) -> Reply) -> Reply {
  preview = send(`{"preview":true,` + body[1..])
  reply = send(body)
  expect reply.status() == preview.status() and reply.body == preview.body
  reply
}

data NewSize is Json { name: Text, neighbor: Text, side: Text, steps_mm: Lengths }

fn Model.random_size(self, id: Int, name: Str, edit rng: random.Rng) -> NewSize {
  neighbor = copy @tables[id].rows[rng.below(@tables[id].rows.size)].size
  side = if rng.below(2) == 0 { "above" } else { "below" }
  NewSize { name, neighbor, side, steps_mm: lengths(rng.below(41) - 20, rng.below(9) - 4) }
}

fn Model.add_size(edit self, people: People, id: Int, size: Str, edit rng: random.Rng) {
  new = @random_size(id, size, edit rng)
  reply = people.tess.post("/tables/{id}/sizes", json.encode(new))
  if not is_done(reply, unless(not @tables[id].has(size), "duplicate_size")) { return }

  @insert_size(id, new)
  @lapse(reply, "a size")
}

fn Model.insert_size(edit self, id: Int, new: NewSize) {
  is_above = new.side == "above"
  @tables[id].insert(new.name, new.neighbor, is_above, new.steps_mm)
  for _, edit style in @styles {
    if style.table_id == id {
      style.chart.insert(new.name, new.neighbor, is_above, new.steps_mm)
    }
  }
}

fn Model.drop_size(edit self, people: People, id: Int, size: Str) {
  refusal = unless(@tables[id].has(size), "not_found") else @why_size_stays(id, size)
  if is_done(people.tess.delete("/tables/{id}/sizes/{size}"), refusal) { @remove_size(id, size) }
}

fn Model.why_size_stays(self, id: Int, size: Str) -> Str? {
  is_held =
    @orders.any((_, order) => order.is_open() and order.size == size and order.table_id == id)
  unless(not is_held, "open_order") else unless(@tables[id].rows.size > 1, "no_sizes")
}

fn Model.remove_size(edit self, id: Int, size: Str) {
  @tables[id].rows.retain(row => row.size != size)
  for _, edit style in @styles {
    if style.table_id == id and style.chart.find(size) is some(at) {
      _ = style.chart.rows.remove(at)
      if style.base == size {
        style.base = style.chart.rows[min(at, style.chart.rows.size - 1)].size
      }
    }
  }
}

fn Model.change_base(edit self, people: People, id: Int, size: Str) {
  reply = people.tess.put("/styles/{id}/base", json.object().put("size", size).finish())
  if is_done(reply, unless(@styles[id].chart.has(size), "unknown_size")) { @styles[id].base = size }
}

// Revises any of a style's figures, and sends only those.
fn Model.revise(edit self, people: People, id: Int, edit rng: random.Rng) {
  edit style = @styles[id]
  var given = Map<Text, Map<Text, Int>>()
  while given.is_empty() {
    for point in style.tolerances.keys() {
      if rng.below(2) == 0 {
        shift = rng.below(5) - 2
        for edit row in style.chart.rows { row.measurements_mm[point] += shift }
        given.get_or_insert(point, Map())["base_mm"] = style.chart.at(style.base)[point]
      }

      if rng.below(2) == 0 {
        style.tolerances[point] = 4 + rng.below(8)
        given.get_or_insert(point, Map())["tolerance_mm"] = style.tolerances[point]
      }
    }
  }

  for _, figures in given {
    @reached.add("a revision gives {figures.keys().join(" and ")}")
  }

  body = json.object().put("base_size", style.base).put("points", given)
  reply = after_preview(body.finish(), sent => people.tess.patch("/styles/{id}/points", sent))
  expect reply.status() == 200
  @lapse(reply, "a revision")
  @tell_factory(reply, "a revision")
}

type SizeMap = Map<Text, Text?>

// Deals out the new sizes at random, and leaves some of the old ones without a counterpart.
fn random_size_map(sizes: [Text], to: Chart, edit rng: random.Rng) -> SizeMap {
  var free = to.rows.map(row => copy row.size), pairs = Map<Text, Text?>()
  rng.shuffle(edit free)
  for size in sizes {
    pairs[size] = if rng.below(5) == 0 { none } else { free.pop() }
  }

  pairs
}

// The sizes on a style's chart, and those that only its approved or lapsed samples still have.
fn Model.sizes_to_map(self, id: Int) -> List<Text> {
  var sizes = @styles[id].chart.rows.map(row => copy row.size)
  for _, order in @orders {
    is_here = order.style_id == id and order.table_id == @styles[id].table_id
    if is_here and order.status is "approved" | "lapsed" { sizes.push_unique(order.size) }
  }

  sizes
}

fn counterpart(size_map: SizeMap?, size: Str) -> Text? {
  pairs = size_map else return size
  try pairs.get(size)
}

fn Model.move(edit self, people: People, id: Int, edit rng: random.Rng) {
  style = copy @styles[id]
  table_id = 3 - style.table_id
  to = copy @tables[table_id]
  size_map: SizeMap? = if rng.below(2) == 0 {
    none
  } else {
    random_size_map(@sizes_to_map(id), to, edit rng)
  }

  var body = json.object().put("table_id", table_id)
  if size_map is some(pairs) { body = body.put("size_map", pairs) }
  reply = after_preview(body.finish(), sent => people.tess.post("/styles/{id}/move", sent))

  base = counterpart(size_map, style.base) else ""
  strands = @orders.any((_, order) => {
    order.style_id == id
      and order.is_open()
      and not to.has(counterpart(size_map, order.size) else "")
  })

  if not is_done(
    reply,
    unless(to.has(base), "base_left_out") else unless(not strands, "open_order"),
  ) {
    return
  }

  if base != style.base { @reached.add("a move maps a base to another name") }
  @styles[id] = Style {
    ..style,
    table_id,
    base,
    chart: to.pinned(base, style.chart.at(style.base)),
  }

  for _, edit order in @orders {
    if order.style_id != id { continue }
    if order.table_id == table_id {
      @reached.add("a style returns to an order that it left")
    } else if counterpart(size_map, order.size) is some(size) {
      if order.is_open() and size != order.size {
        @reached.add("a move maps an open order to another name")
      }

      if size_map is not none and not style.chart.has(order.size) {
        @reached.add("a map relinks an unlinked order")
      }

      order.table_id = table_id
      order.size = size
    }
  }

  @lapse(reply, "a move")
  @tell_factory(reply, "a move")
}

fn Model.order(edit self, people: People, style_id: Int, size: Str, edit rng: random.Rng) {
  reply = people.order(style_id, size)
  if not is_done(reply, unless(@styles[style_id].chart.has(size), "unknown_size")) { return }

  id = reply.int_at("id")
  @orders[id] = Order { style_id, table_id: @styles[style_id].table_id, size, status: "ordered" }
  @told[id] = @styles[style_id].chart.at(size)
  if rng.below(8) > 0 { @measure(people, id, edit rng) }
  if rng.below(8) > 0 { @decide(people, id, "approve") }
}

// Each point is at most a millimeter outside tolerance.
fn Model.measure(edit self, people: People, id: Int, edit rng: random.Rng) {
  style = @styles[@orders[id].style_id]
  specified = @specified(@orders[id]) else style.chart.at(style.base)
  measured =
    by_point(style.tolerances, (point, mm) => specified[point] + rng.below(2 * mm + 3) - mm - 1)
  reply = people.tess.put(
    "/orders/{id}/measurements",
    json.object().put("measured_mm", measured).finish(),
  )
  if is_done(reply, unless(@orders[id].is_open(), "not_open")) {
    @orders[id].measured = measured
    @orders[id].status = "measured"
  }
}

fn Model.cancel(edit self, people: People, id: Int) {
  reply = people.tess.post("/orders/{id}/cancel", "")
  if is_done(reply, unless(@orders[id].is_open(), "not_open")) { @orders[id].status = "canceled" }
}

fn Model.decide(edit self, people: People, id: Int, action: Str) {
  order = copy @orders[id]
  var refusal = unless(order.status is "measured" | "lapsed", "nothing_to_decide")
  if action == "approve" {
    refusal = refusal
      else unless(@specified(order) is not none, "unknown_size")
      else unless(@points_outside(order).is_empty(), "outside_tolerance")
  }

  if is_done(buyer(people, order.style_id).post("/orders/{id}/{action}", ""), refusal) {
    @orders[id].status = if action == "approve" { "approved" } else { "rejected" }
  }
}

// It's usually the oldest open order, since too many of those would block every drop.
fn Model.work_on_order(edit self, people: People, edit rng: random.Rng) {
  if @orders.is_empty() { return }
  ids = @orders.keys()
  oldest_open = if rng.below(4) > 0 { ids.find_where(id => @orders[id].is_open()) } else { none }
  id = ids[oldest_open else rng.below(ids.size)]
  match rng.below(5) {
    0 => @measure(people, id, edit rng)
    1 => @cancel(people, id)
    2 => @decide(people, id, "reject")
    else => @decide(people, id, "approve")
  }
}

const size_names: List<Text> = ["XS", "S", "M", "L", "XL"]

fn Model.take_step(edit self, people: People, edit rng: random.Rng) {
  (id, size) = (1 + rng.below(2), size_names[rng.below(5)])
  match rng.below(23) {
    0..=2 => @add_size(people, id, size, edit rng)
    3 => @drop_size(people, id, size)
    4 | 5 => {  // A size comes back, which is rare by chance.
      table_id = @styles[id].table_id
      @drop_size(people, table_id, size)
      @add_size(people, table_id, size, edit rng)
    }
    6 => @change_base(people, id, size)
    7 | 8 => {  // A move with an unlinked approval is rare by chance too.
      if rng.below(4) == 0 { @drop_size(people, @styles[id].table_id, size) }
      @move(people, id, edit rng)
    }
    9 | 10 => @revise(people, id, edit rng)
    11..=16 => @order(people, id, size, edit rng)
    else => @work_on_order(people, edit rng)
  }
}

// ## Reworks

data Dropped { size: Text }
data Regrade { from: Text, to: Text, steps_mm: Lengths }
type Change = add(NewSize) | drop(Dropped) | regrade(Regrade)
data Rework is Json { changes: List<Change>, may_lapse: List<Int>, preview: Bool }

// Most are valid, or few reworks would be. A regrade moves a step by about a tolerance.
fn Model.random_change(self, id: Int, edit rng: random.Rng) -> Change {
  rows = @tables[id].rows
  (at, any_name) = (rng.below(rows.size), size_names[rng.below(5)])
  size = if rng.below(12) == 0 { any_name } else { rows[at].size }
  free = size_names.filter(name => not @tables[id].has(name))
  if rng.below(5) < free.size {
    return :add(
      @random_size(
        id,
        if rng.below(12) == 0 { any_name } else { free[rng.below(free.size)] },
        edit rng,
      )
    )
  }

  if at + 1 == rows.size or rng.below(5) == 0 { return :drop(Dropped { size }) }
  var steps_mm = by_point(rows[at].measurements_mm, (point, mm) => {
    rows[at + 1].measurements_mm[point] - mm + rng.below(13) - 6
  })

  _ = steps_mm.swap_remove(["chest", "sleeve", "neither"][rng.below(3)])
  :regrade(Regrade { from: size, to: rows[at + 1].size, steps_mm })
}

fn Model.why_refused(self, id: Int, change: Change) -> Str? {
  table = @tables[id]
  match change {
    :add(new) => unless(not table.has(new.name), "duplicate_size")
    :drop(dropped) =>
      unless(table.has(dropped.size), "unknown_size") else @why_size_stays(id, dropped.size)
    :regrade(regrade) => {
      from = table.find(regrade.from) else return "unknown_size"
      unless(table.find(regrade.to) == from + 1, "not_neighbors")
    }
  }
}

fn Model.apply(edit self, id: Int, change: Change) {
  match change {
    :add(new) => @insert_size(id, new)
    :drop(dropped) => @remove_size(id, dropped.size)
    :regrade(regrade) => {
      @tables[id].regrade(regrade.from, regrade.from, regrade.steps_mm)
      for _, edit style in @styles {
        if style.table_id == id {
          style.chart.regrade(regrade.from, style.base, regrade.steps_mm)
        }
      }
    }
  }
}

data ChangedStyle { id: Int, base_size: Text, changed_sizes: List<Text> }

data Outcome is Json {
  sizes: List<Text>,
  changed_styles: List<ChangedStyle>,
  lapsed_order_ids: List<Int>,
  unlinked_order_ids: List<Int>,
  changed_open_order_ids: List<Int>,
}

fn outcome(before: Model, after: Model, table_id: Int) -> Outcome {
  var changed_styles = List<ChangedStyle>()
  for id, style in after.styles {
    was = before.styles[id]
    changed_sizes = style.chart.rows
      .filter(row => was.chart.get(row.size) is some(had) and had != row.measurements_mm)
      .map(row => copy row.size)
    if style.base != was.base or not changed_sizes.is_empty() {
      changed_styles.push(ChangedStyle { id, base_size: style.base, changed_sizes })
    }
  }

  var unlinked_order_ids = List<Int>(), changed_open_order_ids = List<Int>()
  for id, order in before.orders {
    had = before.specified(order) else continue
    has = after.specified(order)
    if order.status == "approved" and has is none { unlinked_order_ids.push(id) }
    if order.is_open() and has != had { changed_open_order_ids.push(id) }
  }

  Outcome {
    sizes: after.tables[table_id].rows.map(row => copy row.size),
    changed_styles,
    lapsed_order_ids: after.misfits(),
    unlinked_order_ids,
    changed_open_order_ids,
  }
}

// Previews a few changes, and then sends them with most of the orders in `may_lapse`.
fn Model.rework(edit self, people: People, edit rng: random.Rng) {
  id = @styles[1 + rng.below(2)].table_id
  var after = copy self, changes = List<Change>()
  var refusal: Text? = none
  for _ in 0..1 + rng.below(4) {
    changes.push(after.random_change(id, edit rng))
    refusal = after.why_refused(id, changes[changes.size - 1]).map(code => copy code)
    if refusal is not none { break }
    after.apply(id, changes[changes.size - 1])
  }

  may_lapse = @orders.keys().filter(_ => rng.below(4) > 0)
  path = "/tables/{id}/rework"
  preview = people.tess.post(path, json.encode(Rework { changes, may_lapse, preview: true }))
  @check(people)
  reply = people.tess.post(path, json.encode(Rework { changes, may_lapse, preview: false }))
  if not is_done(preview, refusal) {
    expect reply.body == preview.body
    expect reply.text_at("field").starts_with("changes[{changes.size - 1}]")
    if changes.size > 1 { @reached.add("a later change is refused") }
    return
  }

  expected = outcome(self, after, id)
  expect json.decode<Outcome>(preview.body) == expected
  if expected.lapsed_order_ids.filter(each => not may_lapse.has(each)).min() is some(lowest) {
    expect room.refusal(reply) == "409 would_lapse {lowest}"
    @reached.add("a rework would lapse too much")
    return
  }

  expect reply.body == preview.body
  (@tables, @styles) = (after.tables, after.styles)
  @lapse(reply, "a rework")
  if not expected.unlinked_order_ids.is_empty() { @reached.add("a rework unlinks") }
  @tell_factory(reply, "a rework")
}

// ## Renames

fn Chart.rename(edit self, from: Str, to: Str) {
  for edit row in @rows {
    if row.size == from { row.size = to }
  }
}

fn send_rename(people: People, id: Int, from: Str, to: Str) -> Reply {
  people.tess.patch("/tables/{id}/sizes/{from}", json.object().put("name", to).finish())
}

// The new name is usually a free one, which a dropped size has often had.
fn Model.rename(edit self, people: People, edit rng: random.Rng) {
  id = 1 + rng.below(2)
  free = size_names.filter(name => not @tables[id].has(name))
  names = if free.is_empty() or rng.below(6) == 0 { copy size_names } else { free }
  (from, to) = (size_names[rng.below(5)], names[rng.below(names.size)])
  reply = send_rename(people, id, from, to)
  is_in_use = @orders.any((_, order) => order.table_id == id and order.size == to)
  refusal = unless(@tables[id].has(from), "not_found")
    else unless(to == from or not @tables[id].has(to), "duplicate_size")
    else unless(to == from or not is_in_use, "name_in_use")
  if refusal == "name_in_use" { @reached.add("a rename's name is in use") }
  if not is_done(reply, refusal) or to == from { return }

  @tables[id].rename(from, to)
  for _, edit style in @styles {
    if style.table_id != id { continue }
    style.chart.rename(from, to)
    if style.base == from { style.base = to }
  }

  for _, edit order in @orders {
    if order.table_id != id or order.size != from { continue }
    order.size = to
    if order.is_open() { @reached.add("a rename takes an open order") }
    if @styles[order.style_id].table_id != id { @reached.add("a rename takes a left order") }
  }

  expect @misfits() == []
}

fn statuses(people: People) -> List<Text> {
  listed = json.parse(people.tess.get("/orders").body)
  listed.at("items").items().map(order => "{order.at("status").text()}")
}

// Tries each free name on one size. This doesn't say which of them should be refused, only that
// one which is accepted does no harm.
fn Model.rename_and_undo(self, people: People, edit rng: random.Rng) {
  id = 1 + rng.below(2)
  from = @tables[id].rows[rng.below(@tables[id].rows.size)].size
  before = statuses(people)
  for to in size_names.filter(name => not @tables[id].has(name)) {
    if send_rename(people, id, from, to).status() == 200 {
      expect statuses(people) == before
      expect send_rename(people, id, to, from).status() == 200
    }

    @check(people)
  }
}

// ## Comparing

data ShownPoint { base_mm: Int, tolerance_mm: Int }

data ShownStyle is Json {
  table_id: Int,
  base_size: Text,
  points: Map<Text, ShownPoint>,
  sizes: List<Row>,
}

data ShownDeviation { point: Text, measured_mm: Int, specified_mm: Int, tolerance_mm: Int }

data ShownOrder is Json {
  id: Int,
  size: Text,
  is_linked: Bool,
  status: Text,
  measured_mm: Lengths,
  deviations: List<ShownDeviation>,
}

fn Style.shown(self) -> ShownStyle {
  base = @chart.at(@base)
  points = @tolerances.map(
    (point, tolerance_mm) => (copy point, ShownPoint { base_mm: base[point], tolerance_mm })
  )
  ShownStyle {
    table_id: @table_id,
    base_size: @base,
    points: Map.of_pairs(points),
    sizes: @chart.rows,
  }
}

fn Model.shown_order(self, id: Int) -> ShownOrder {
  order = @orders[id]
  style = @styles[order.style_id]
  deviations = @points_outside(order).map(point => ShownDeviation {
    point,
    measured_mm: order.measured[point],
    specified_mm: style.chart.at(order.size)[point],
    tolerance_mm: style.tolerances[point],
  })

  is_linked = @specified(order) is not none
  ShownOrder {
    id,
    size: order.size,
    is_linked,
    status: order.status,
    measured_mm: order.measured,
    deviations,
  }
}

// Compares all that each buyer sees. Whatever the last step was, the factory has to be up to date.
fn Model.check(self, people: People) {
  expect @out_of_date() == []
  for style_id, style in @styles {
    client = buyer(people, style_id)
    expect json.decode<ShownStyle>(client.get("/styles/{style_id}").body) == style.shown()

    shown = json.parse(client.get("/orders").body).at("items").decode<List<ShownOrder>>()
    ids = @orders.keys().filter(id => @orders[id].style_id == style_id)
    expect shown.size == ids.size
    for at, order in shown {
      expect order == @shown_order(ids[at])
      expect order.status != "approved" or order.deviations.is_empty()
    }
  }
}

// ## Runs

// Plays rounds from one of four seeds, compares after each, and returns the model. A run shows
// little unless it reaches its goals, so past `min_rounds` it goes on until it has.
fn run(
  min_rounds: Int,
  max_rounds: Int,
  goals: [Text],
  play_round: fn(edit Model, People, edit random.Rng),
) -> Model {
  var model = Model.at_start()
  with_room(people => {
    var rng = random.new(each(1, 2, 3, 4))
    people.add_table(second_table)
    for round in 0..max_rounds {
      if round >= min_rounds and goals.all(goal => model.reached.has(goal)) { break }
      play_round(edit model, people, edit rng)
      model.check(people)
    }

    expect goals.filter(goal => not model.reached.has(goal)) == []
  })

  model
}

const step_goals: List<Text> = [
  "a size lapses style 1",
  "a size lapses style 2",
  "a revision lapses style 1",
  "a revision lapses style 2",
  "a revision gives base_mm",
  "a revision gives tolerance_mm",
  "a revision gives base_mm and tolerance_mm",
  "a move lapses style 1",
  "a move lapses style 2",
  "a revision changes an open order",
  "a move changes an open order",
  "a sleeve alone lapses",
  "a move maps a base to another name",
  "a move maps an open order to another name",
  "a map relinks an unlinked order",
  "a style returns to an order that it left",
]

test "the server agrees with a model that keeps whole size charts" {
  set_time_limit(5m)
  ended = run(min_rounds: 200, max_rounds: 600, step_goals, (model, people, rng) => {
    model.take_step(people, edit rng)
  })

  for status in ["approved", "lapsed"] {
    expect ended.orders.any((_, order) => order.status == status)
  }
}

const rework_goals: List<Text> = [
  "a rework lapses style 1",
  "a rework lapses style 2",
  "a rework would lapse too much",
  "a rework unlinks",
  "a rework changes an open order",
  "a later change is refused",
]

test "reworks and their previews agree with the model too" {
  set_time_limit(5m)
  _ = run(min_rounds: 80, max_rounds: 300, rework_goals, (model, people, rng) => {
    for _ in 0..2 { model.take_step(people, edit rng) }
    model.rework(people, edit rng)
  })
}

const rename_goals: List<Text> = [
  "a rename takes an open order",
  "a rename takes a left order",
  "a rename's name is in use",
]

test "renames agree with the model too, among all the other changes" {
  set_time_limit(5m)
  _ = run(min_rounds: 60, max_rounds: 300, rename_goals, (model, people, rng) => {
    for _ in 0..3 { model.take_step(people, edit rng) }
    if rng.below(4) == 0 { model.rework(people, edit rng) }
    model.rename(people, edit rng)
  })
}

test "a rename changes no order's status, and renaming straight back leaves all as it was" {
  set_time_limit(5m)
  _ = run(min_rounds: 40, max_rounds: 40, goals: [], (model, people, rng) => {
    for _ in 0..4 { model.take_step(people, edit rng) }
    model.rename_and_undo(people, edit rng)
  })
}
