// Random renames, on the server and in the model.
import json
import random
import server/scenarios { Reply }
import ../room { People }
import ./comparing { compare_all, is_done }
import ./state { Model, size_names, unless }

fn send_rename(people: People, id: Int, from: Str, to: Str) -> Reply {
  people.tess.patch("/tables/{id}/sizes/{from}", json.object().put("name", to).finish())
}

// The new name is usually a free one, which a dropped size has often had.
pub fn rename(edit model: Model, people: People, edit rng: random.Rng) {
  id = 1 + rng.below(2)
  free = size_names.filter(name => not model.tables[id].has(name))
  names = if free.is_empty() or rng.below(6) == 0 { copy size_names } else { free }
  (from, to) = (size_names[rng.below(5)], names[rng.below(names.size)])
  reply = send_rename(people, id, from, to)
  is_in_use = model.orders.any((_, order) => order.table_id == id and order.size == to)
  refusal = unless(model.tables[id].has(from), "not_found")
    else unless(to == from or not model.tables[id].has(to), "duplicate_size")
    else unless(to == from or not is_in_use, "name_in_use")
  if refusal == "name_in_use" { model.reached.add("a rename's name is in use") }
  if not is_done(reply, refusal) or to == from { return }

  model.tables[id].rename(from, to)
  for _, edit style in model.styles {
    if style.table_id != id { continue }
    style.chart.rename(from, to)
    if style.base == from { style.base = to }
  }

  for _, edit order in model.orders {
    if order.table_id != id or order.size != from { continue }
    order.size = to
    if order.is_open() { model.reached.add("a rename takes an open order") }
    if model.styles[order.style_id].table_id != id {
      model.reached.add("a rename takes a left order")
    }
  }

  expect model.misfits() == []
}

fn statuses(people: People) -> List<Text> {
  listed = json.parse(people.tess.get("/orders").body)
  listed.at("items").items().map(order => "{order.at("status").text()}")
}

// Tries each free name on one size. This doesn't say which of them should be refused, only that
// one which is accepted does no harm.
pub fn rename_and_undo(model: Model, people: People, edit rng: random.Rng) {
  id = 1 + rng.below(2)
  from = model.tables[id].rows[rng.below(model.tables[id].rows.size)].size
  before = statuses(people)
  for to in size_names.filter(name => not model.tables[id].has(name)) {
    if send_rename(people, id, from, to).status() == 200 {
      expect statuses(people) == before
      expect send_rename(people, id, to, from).status() == 200
    }

    compare_all(model, people)
  }
}
