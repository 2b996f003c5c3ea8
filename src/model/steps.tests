// The everyday requests, which every run mixes. Each is sent to the server and made in the model.
import json
import random
import ../room { People }
import ./charts { Chart, by_point }
import ./comparing { after_preview, buyer, is_done }
import ./state { Model, Order, Style, size_names, unless }

// ## Tables and styles

fn Model.add_size(edit self, people: People, id: Int, size: Str, edit rng: random.Rng) {
  new = @random_size(id, size, edit rng)
  reply = people.tess.post("/tables/{id}/sizes", json.encode(new))
  if not is_done(reply, unless(not @tables[id].has(size), "duplicate_size")) { return }

  @insert_size(id, new)
  @lapse(reply, "a size")
}

fn Model.drop_size(edit self, people: People, id: Int, size: Str) {
  refusal = unless(@tables[id].has(size), "not_found") else @why_size_stays(id, size)
  if is_done(people.tess.delete("/tables/{id}/sizes/{size}"), refusal) { @remove_size(id, size) }
}

fn Model.change_base(edit self, people: People, id: Int, size: Str) {
  reply = people.tess.put("/styles/{id}/base", json.object().put("size", size).finish())
  if is_done(reply, unless(@styles[id].chart.has(size), "unknown_size")) { @styles[id].base = size }
}

// Revises any of a style's figures, and sends only those.
fn Model.revise(edit self, people: People, id: Int, edit rng: random.Rng) {
  edit style = @styles[id]
  var given = Map<Text, Map<Text, Int>>()
  while given.is_empty() {
    for point in style.tolerances.keys() {
      if rng.below(2) == 0 {
        shift = rng.below(5) - 2
        for edit row in style.chart.rows { row.measurements_mm[point] += shift }
        given.get_or_insert(point, Map())["base_mm"] = style.chart.at(style.base)[point]
      }

      if rng.below(2) == 0 {
        style.tolerances[point] = 4 + rng.below(8)
        given.get_or_insert(point, Map())["tolerance_mm"] = style.tolerances[point]
      }
    }
  }

  for _, figures in given {
    @reached.add("a revision gives {figures.keys().join(" and ")}")
  }

  body = json.object().put("base_size", style.base).put("points", given)
  reply = after_preview(body.finish(), sent => people.tess.patch("/styles/{id}/points", sent))
  expect reply.status() == 200
  @lapse(reply, "a revision")
  @tell_factory(reply, "a revision")
}

type SizeMap = Map<Text, Text?>

// Deals out the new sizes at random, and leaves some of the old ones without a counterpart.
fn random_size_map(sizes: [Text], to: Chart, edit rng: random.Rng) -> SizeMap {
  var free = to.rows.map(row => copy row.size), pairs = Map<Text, Text?>()
  rng.shuffle(edit free)
  for size in sizes {
    pairs[size] = if rng.below(5) == 0 { none } else { free.pop() }
  }

  pairs
}

// The sizes on a style's chart, and those that only its approved or lapsed samples still have.
fn Model.sizes_to_map(self, id: Int) -> List<Text> {
  var sizes = @styles[id].chart.rows.map(row => copy row.size)
  for _, order in @orders {
    is_here = order.style_id == id and order.table_id == @styles[id].table_id
    if is_here and order.status is "approved" | "lapsed" { sizes.push_unique(order.size) }
  }

  sizes
}

fn counterpart(size_map: SizeMap?, size: Str) -> Text? {
  pairs = size_map else return size
  try pairs.get(size)
}

fn Model.move(edit self, people: People, id: Int, edit rng: random.Rng) {
  style = copy @styles[id]
  table_id = 3 - style.table_id
  to = copy @tables[table_id]
  size_map: SizeMap? = if rng.below(2) == 0 {
    none
  } else {
    random_size_map(@sizes_to_map(id), to, edit rng)
  }

  var body = json.object().put("table_id", table_id)
  if size_map is some(pairs) { body = body.put("size_map", pairs) }
  reply = after_preview(body.finish(), sent => people.tess.post("/styles/{id}/move", sent))

  base = counterpart(size_map, style.base) else ""
  strands = @orders.any((_, order) => {
    order.style_id == id
      and order.is_open()
      and not to.has(counterpart(size_map, order.size) else "")
  })

  if not is_done(
    reply,
    unless(to.has(base), "base_left_out") else unless(not strands, "open_order"),
  ) {
    return
  }

  if base != style.base { @reached.add("a move maps a base to another name") }
  @styles[id] = Style {
    ..style,
    table_id,
    base,
    chart: to.pinned(base, style.chart.at(style.base)),
  }

  for _, edit order in @orders {
    if order.style_id != id { continue }
    if order.table_id == table_id {
      @reached.add("a style returns to an order that it left")
    } else if counterpart(size_map, order.size) is some(size) {
      if order.is_open() and size != order.size {
        @reached.add("a move maps an open order to another name")
      }

      if size_map is not none and not style.chart.has(order.size) {
        @reached.add("a map relinks an unlinked order")
      }

      order.table_id = table_id
      order.size = size
    }
  }

  @lapse(reply, "a move")
  @tell_factory(reply, "a move")
}

// ## Orders

fn Model.order(edit self, people: People, style_id: Int, size: Str, edit rng: random.Rng) {
  reply = people.order(style_id, size)
  if not is_done(reply, unless(@styles[style_id].chart.has(size), "unknown_size")) { return }

  id = reply.int_at("id")
  @orders[id] = Order { style_id, table_id: @styles[style_id].table_id, size, status: "ordered" }
  @told[id] = @styles[style_id].chart.at(size)
  if rng.below(8) > 0 { @measure(people, id, edit rng) }
  if rng.below(8) > 0 { @decide(people, id, "approve") }
}

// Each point is at most a millimeter outside tolerance.
fn Model.measure(edit self, people: People, id: Int, edit rng: random.Rng) {
  style = @styles[@orders[id].style_id]
  specified = @specified(@orders[id]) else style.chart.at(style.base)
  measured =
    by_point(style.tolerances, (point, mm) => specified[point] + rng.below(2 * mm + 3) - mm - 1)
  reply = people.tess.put(
    "/orders/{id}/measurements",
    json.object().put("measured_mm", measured).finish(),
  )
  if is_done(reply, unless(@orders[id].is_open(), "not_open")) {
    @orders[id].measured = measured
    @orders[id].status = "measured"
  }
}

fn Model.cancel(edit self, people: People, id: Int) {
  reply = people.tess.post("/orders/{id}/cancel", "")
  if is_done(reply, unless(@orders[id].is_open(), "not_open")) { @orders[id].status = "canceled" }
}

fn Model.decide(edit self, people: People, id: Int, action: Str) {
  order = copy @orders[id]
  var refusal = unless(order.status is "measured" | "lapsed", "nothing_to_decide")
  if action == "approve" {
    refusal = refusal
      else unless(@specified(order) is not none, "unknown_size")
      else unless(@points_outside(order).is_empty(), "outside_tolerance")
  }

  if is_done(buyer(people, order.style_id).post("/orders/{id}/{action}", ""), refusal) {
    @orders[id].status = if action == "approve" { "approved" } else { "rejected" }
  }
}

// It's usually the oldest open order, since too many of those would block every drop.
fn Model.work_on_order(edit self, people: People, edit rng: random.Rng) {
  if @orders.is_empty() { return }
  ids = @orders.keys()
  oldest_open = if rng.below(4) > 0 { ids.find_where(id => @orders[id].is_open()) } else { none }
  id = ids[oldest_open else rng.below(ids.size)]
  match rng.below(5) {
    0 => @measure(people, id, edit rng)
    1 => @cancel(people, id)
    2 => @decide(people, id, "reject")
    else => @decide(people, id, "approve")
  }
}

// ## Choosing one

pub fn take_step(edit model: Model, people: People, edit rng: random.Rng) {
  (id, size) = (1 + rng.below(2), size_names[rng.below(5)])
  match rng.below(23) {
    0..=2 => model.add_size(people, id, size, edit rng)
    3 => model.drop_size(people, id, size)
    4 | 5 => {  // A size comes back, which is rare by chance.
      table_id = model.styles[id].table_id
      model.drop_size(people, table_id, size)
      model.add_size(people, table_id, size, edit rng)
    }
    6 => model.change_base(people, id, size)
    7 | 8 => {  // A move with an unlinked approval is rare by chance too.
      if rng.below(4) == 0 { model.drop_size(people, model.styles[id].table_id, size) }
      model.move(people, id, edit rng)
    }
    9 | 10 => model.revise(people, id, edit rng)
    11..=16 => model.order(people, id, size, edit rng)
    else => model.work_on_order(people, edit rng)
  }
}
