// Random reworks and their previews, on the server and in the model.
import json { Json }
import random
import ../room { People }
import ./charts { Lengths, by_point }
import ./comparing { compare_all, is_done }
import ./state { Model, NewSize, size_names, unless }

data Dropped { size: Text }
data Regrade { from: Text, to: Text, steps_mm: Lengths }
type Change = add(NewSize) | drop(Dropped) | regrade(Regrade)
data Rework is Json { changes: List<Change>, may_lapse: List<Int>, preview: Bool }

// Most are valid, or few reworks would be. A regrade moves a step by about a tolerance.
fn Model.random_change(self, id: Int, edit rng: random.Rng) -> Change {
  rows = @tables[id].rows
  (at, any_name) = (rng.below(rows.size), size_names[rng.below(5)])
  size = if rng.below(12) == 0 { any_name } else { rows[at].size }
  free = size_names.filter(name => not @tables[id].has(name))
  if rng.below(5) < free.size {
    return :add(
      @random_size(
        id,
        if rng.below(12) == 0 { any_name } else { free[rng.below(free.size)] },
        edit rng,
      )
    )
  }

  if at + 1 == rows.size or rng.below(5) == 0 { return :drop(Dropped { size }) }
  var steps_mm = by_point(rows[at].measurements_mm, (point, mm) => {
    rows[at + 1].measurements_mm[point] - mm + rng.below(13) - 6
  })

  _ = steps_mm.swap_remove(["chest", "sleeve", "neither"][rng.below(3)])
  :regrade(Regrade { from: size, to: rows[at + 1].size, steps_mm })
}

fn Model.why_refused(self, id: Int, change: Change) -> Str? {
  table = @tables[id]
  match change {
    :add(new) => unless(not table.has(new.name), "duplicate_size")
    :drop(dropped) =>
      unless(table.has(dropped.size), "unknown_size") else @why_size_stays(id, dropped.size)
    :regrade(regrade) => {
      from = table.find(regrade.from) else return "unknown_size"
      unless(table.find(regrade.to) == from + 1, "not_neighbors")
    }
  }
}

fn Model.apply(edit self, id: Int, change: Change) {
  match change {
    :add(new) => @insert_size(id, new)
    :drop(dropped) => @remove_size(id, dropped.size)
    :regrade(regrade) => {
      @tables[id].regrade(regrade.from, regrade.from, regrade.steps_mm)
      for _, edit style in @styles {
        if style.table_id == id {
          style.chart.regrade(regrade.from, style.base, regrade.steps_mm)
        }
      }
    }
  }
}

data ChangedStyle { id: Int, base_size: Text, changed_sizes: List<Text> }

data Outcome is Json {
  sizes: List<Text>,
  changed_styles: List<ChangedStyle>,
  lapsed_order_ids: List<Int>,
  unlinked_order_ids: List<Int>,
  changed_open_order_ids: List<Int>,
}

fn outcome(before: Model, after: Model, table_id: Int) -> Outcome {
  var changed_styles = List<ChangedStyle>()
  for id, style in after.styles {
    was = before.styles[id]
    changed_sizes = style.chart.rows
      .filter(row => was.chart.get(row.size) is some(had) and had != row.measurements_mm)
      .map(row => copy row.size)
    if style.base != was.base or not changed_sizes.is_empty() {
      changed_styles.push(ChangedStyle { id, base_size: style.base, changed_sizes })
    }
  }

  var unlinked_order_ids = List<Int>(), changed_open_order_ids = List<Int>()
  for id, order in before.orders {
    had = before.specified(order) else continue
    has = after.specified(order)
    if order.status == "approved" and has is none { unlinked_order_ids.push(id) }
    if order.is_open() and has != had { changed_open_order_ids.push(id) }
  }

  Outcome {
    sizes: after.tables[table_id].rows.map(row => copy row.size),
    changed_styles,
    lapsed_order_ids: after.misfits(),
    unlinked_order_ids,
    changed_open_order_ids,
  }
}

// Previews a few changes, and then sends them with most of the orders in `may_lapse`.
pub fn rework(edit model: Model, people: People, edit rng: random.Rng) {
  id = model.styles[1 + rng.below(2)].table_id
  var after = copy model, changes = List<Change>()
  var refusal: Text? = none
  for _ in 0..1 + rng.below(4) {
    changes.push(after.random_change(id, edit rng))
    refusal = after.why_refused(id, changes[changes.size - 1]).map(code => copy code)
    if refusal is not none { break }
    after.apply(id, changes[changes.size - 1])
  }

  may_lapse = model.orders.keys().filter(_ => rng.below(4) > 0)
  path = "/tables/{id}/rework"
  preview = people.tess.post(path, json.encode(Rework { changes, may_lapse, preview: true }))
  compare_all(model, people)
  reply = people.tess.post(path, json.encode(Rework { changes, may_lapse, preview: false }))
  if not is_done(preview, refusal) {
    expect reply.body == preview.body
    expect reply.text_at("field").starts_with("changes[{changes.size - 1}]")
    if changes.size > 1 { model.reached.add("a later change is refused") }
    return
  }

  expected = outcome(model, after, id)
  expect json.decode<Outcome>(preview.body) == expected
  if expected.lapsed_order_ids.filter(each => not may_lapse.has(each)).min() is some(lowest) {
    expect room.refusal(reply) == "409 would_lapse {lowest}"
    model.reached.add("a rework would lapse too much")
    return
  }

  expect reply.body == preview.body
  (model.tables, model.styles) = (after.tables, after.styles)
  model.lapse(reply, "a rework")
  if not expected.unlinked_order_ids.is_empty() { model.reached.add("a rework unlinks") }
  model.tell_factory(reply, "a rework")
}
