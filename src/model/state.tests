// What the model knows of the room, and the changes that more than one kind of request makes.
import json { Json }
import random
import server/scenarios { Reply }
import ./charts { Chart, Lengths, lengths }

pub data Style { table_id: Int, base: Text, tolerances: Lengths, chart: Chart }
pub data Order { style_id: Int, table_id: Int, size: Text, status: Text, measured: Lengths = Map() }

pub data Model {
  tables: Map<Int, Chart>,
  styles: Map<Int, Style>,
  orders: Map<Int, Order> = Map(),
  told: Map<Int, Lengths> = Map(),  // What the factory was last told to make, by order.
  reached: Set<Text> = Set(),       // The rarer things that have happened in this run.
}

pub const second_table: Str =
  `{"name":"Second","sizes":["XS","S","M","L"],"steps_mm":{"sleeve":[4,3,-2],"chest":[35,45,45]}}`

pub fn Model.at_start() -> Model {
  first = Chart([
    ("S", lengths(0, 0)),
    ("M", lengths(40, 7)),
    ("L", lengths(90, 7)),
    ("XL", lengths(150, 4)),
  ])
  second = Chart([
    ("XS", lengths(0, 0)),
    ("S", lengths(35, 4)),
    ("M", lengths(80, 7)),
    ("L", lengths(125, 5)),
  ])
  shirt = Style {
    table_id: 1,
    base: "M",
    tolerances: lengths(10, 5),
    chart: first.pinned("M", lengths(520, 600)),
  }

  vest = Style {
    table_id: 1,
    base: "L",
    tolerances: lengths(15),
    chart: first.pinned("L", lengths(650)),
  }

  Model {
    tables: Map.of_pairs([(1, first), (2, second)]),
    styles: Map.of_pairs([(1, shirt), (2, vest)]),
  }
}

pub fn Order.is_open(self) -> Bool { @status is "ordered" | "measured" }

// It's none if the order is unlinked.
pub fn Model.specified(self, order: Order) -> Lengths? {
  style = @styles[order.style_id]
  if order.table_id == style.table_id { style.chart.get(order.size) } else { none }
}

pub fn Model.points_outside(self, order: Order) -> List<Text> {
  specified = @specified(order) else return []
  tolerances = @styles[order.style_id].tolerances
  order.measured.keys()
    .filter(point => (order.measured[point] - specified[point]).abs() > tolerances[point])
}

pub fn Model.misfits(self) -> List<Int> {
  @orders.keys()
    .filter(id => @orders[id].status == "approved" and not @points_outside(@orders[id]).is_empty())
}

// Lapses the approvals that no longer fit, and expects the reply to have listed just those.
pub fn Model.lapse(edit self, reply: Reply, cause: Str) {
  expect json.parse(reply.body).at("lapsed_order_ids").decode<List<Int>>().sorted() == @misfits()
  for id in @misfits() {
    @orders[id].status = "lapsed"
    @reached.add("{cause} lapses style {@orders[id].style_id}")
    if @points_outside(@orders[id]) == ["sleeve"] { @reached.add("a sleeve alone lapses") }
  }
}

// The open orders whose specification isn't what the factory was last told.
pub fn Model.out_of_date(self) -> List<Int> {
  @orders.keys().filter(id => @orders[id].is_open() and @specified(@orders[id]) != @told[id])
}

// The factory only hears of the orders that a reply lists, and none may be listed for nothing.
pub fn Model.tell_factory(edit self, reply: Reply, cause: Str) {
  for id in json.decode<Listed>(reply.body).changed_open_order_ids {
    expect @out_of_date().first() == id
    @told[id] = @specified(@orders[id]) else panic("an open order is linked")
    @reached.add("{cause} changes an open order")
  }
}

data Listed is Json { changed_open_order_ids: List<Int> = [] }

// ## Sizes

pub const size_names: List<Text> = ["XS", "S", "M", "L", "XL"]

pub data NewSize is Json { name: Text, neighbor: Text, side: Text, steps_mm: Lengths }

pub fn Model.random_size(self, id: Int, name: Str, edit rng: random.Rng) -> NewSize {
  neighbor = copy @tables[id].rows[rng.below(@tables[id].rows.size)].size
  side = if rng.below(2) == 0 { "above" } else { "below" }
  NewSize { name, neighbor, side, steps_mm: lengths(rng.below(41) - 20, rng.below(9) - 4) }
}

pub fn Model.insert_size(edit self, id: Int, new: NewSize) {
  is_above = new.side == "above"
  @tables[id].insert(new.name, new.neighbor, is_above, new.steps_mm)
  for _, edit style in @styles {
    if style.table_id == id {
      style.chart.insert(new.name, new.neighbor, is_above, new.steps_mm)
    }
  }
}

pub fn Model.why_size_stays(self, id: Int, size: Str) -> Str? {
  is_held =
    @orders.any((_, order) => order.is_open() and order.size == size and order.table_id == id)
  unless(not is_held, "open_order") else unless(@tables[id].rows.size > 1, "no_sizes")
}

pub fn Model.remove_size(edit self, id: Int, size: Str) {
  @tables[id].rows.retain(row => row.size != size)
  for _, edit style in @styles {
    if style.table_id == id and style.chart.find(size) is some(at) {
      _ = style.chart.rows.remove(at)
      if style.base == size {
        style.base = style.chart.rows[min(at, style.chart.rows.size - 1)].size
      }
    }
  }
}

// The code of a refusal, or none if the request is allowed.
pub fn unless(is_allowed: Bool, code: Str) -> Str? {
  if is_allowed { none } else { code }
}
