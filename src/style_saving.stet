// The ways to change one saved style. Each loads it, applies a rule, saves the result and rechecks
// the approvals that it could affect, so a route has nothing to remember.
import server/db { Tx }
import ./access { Technician, Viewer }
import ./errors
import ./grade_tables
import ./limits
import ./orders { Order }
import ./rules/factory
import ./rules/grading { GradeTable }
import ./rules/moves { Move }
import ./rules/ranges { measures_alike }
import ./rules/refusals { Refusal }
import ./rules/samples { Sample }
import ./rules/specs { Spec }
import ./styles { Style }

// A style as it's now saved, with its table and the orders that the change has affected.
pub data SavedStyle {
  style: Style,
  grades: GradeTable,
  lapsed: List<Int> = [],
  changed_open: List<Int> = [],  // The open orders whose size now measures differently.
}

// Changes a style's specification within its table, and rechecks all of its approvals.
pub fn change_spec(
  edit tx: Tx,
  technician: Technician,
  id: Int,
  rule: pure fn(Spec, GradeTable) -> Spec fails Refusal,
) -> SavedStyle {
  claim styles.save.calls.size <= 1
  claim before orders.recheck(_, _, style_id, checked, grades, only_size) {
    last styles.load(id: id) returned (was, its_grades)
      and last styles.save(id: id, spec: saved) returned _
      and saved.table_id == was.spec.table_id
      and style_id == id
      and identical(checked, saved)
      and identical(grades, its_grades)
      and only_size is none
  }

  claim if succeeds { orders.recheck returned _ }

  var (style, grades) = styles.load(edit tx, Viewer(technician), id)
  spec = rule(style.spec, grades) catch e { fail errors.of(e) }
  changed = factory.changed_sizes(style.spec, grades, spec, grades)
  open = if changed.is_empty() { [] } else { orders.open_of_style(edit tx, technician, id) }
  changed_open = factory.changed_open_ids(open, Map.of_pairs([(id, changed)]))
  style.spec = spec
  styles.save(edit tx, technician, id, style.spec)
  lapsed = orders.recheck(edit tx, technician, id, style.spec, grades)
  SavedStyle { style, grades, lapsed, changed_open }
}

// A new base changes no measurement, so it needs no recheck.
pub fn change_base(edit tx: Tx, technician: Technician, id: Int, size: Str) -> SavedStyle {
  claim before styles.save(_, _, saved_id, saved) {
    last styles.load(id: id) returned (was, grades)
      and saved_id == id
      and saved.base_size == size
      and measures_alike(was.spec, grades, saved, grades)
  }

  claim if succeeds { styles.save returned _ }

  var (style, grades) = styles.load(edit tx, Viewer(technician), id)
  style.spec = style.spec.rebased(grades, size) catch e { fail errors.of(e) }
  styles.save(edit tx, technician, id, style.spec)
  SavedStyle { style, grades }
}

// Moves a style to another table, and takes its orders with it.
pub fn move_style(edit tx: Tx, technician: Technician, id: Int, move: Move) -> SavedStyle {
  claim styles.save.calls.size <= 1
  claim if succeeds {
    last styles.save(id: id, spec: saved) returned _
      and last grade_tables.load(id: saved.table_id) returned to
      and last orders.of_style(style_id: id) returned found
      and last follow_move(was: followed, spec: spec, grades: grades) returned _
      and identical(followed, found)
      and identical(spec, saved)
      and identical(grades, to.grades)
  }

  // What's saved is just what the rule returned, so its claims hold of the saved rows.
  claim if succeeds {
    last Move.apply returned moved
      and last styles.save(id: id, spec: saved) returned _
      and last follow_move(now: now) returned _
      and identical(saved, moved.spec)
      and identical(now, moved.samples[..])
  }

  var (style, from) = styles.load(edit tx, Viewer(technician), id)
  to = grade_tables.load(edit tx, Viewer(technician), move.table_id).grades
  before = orders.of_style(edit tx, technician, id)
  moved = move.apply(style.spec, before.map(order => order.sample), from, to) catch e {
    fail errors.of(e)
  }

  styles.check_room_in_table(edit tx, technician, move.table_id)
  check_room_for_approvals(moved.samples, move.table_id)
  changed = factory.changed_sizes(style.spec, from, moved.spec, to, move)
  changed_open = factory.changed_open_ids(before.map(Order.summary), Map.of_pairs([(id, changed)]))
  style.spec = moved.spec
  styles.save(edit tx, technician, id, style.spec)
  lapsed = follow_move(edit tx, technician, before, moved.samples, style.spec, to)
  SavedStyle { style, grades: to, lapsed, changed_open }
}

// A style that moves back can bring approvals to a size in which it left others behind.
fn check_room_for_approvals(moved: [Sample], table_id: Int) {
  var counts = Map<Text, Int>()
  for sample in moved {
    if sample.status != :approved or sample.table_id != table_id { continue }
    edit count = counts.get_or_insert(sample.size, 0)
    limits.check_room(count, limits.max_approvals_per_size)
    count += 1
  }
}

// Saves each order that the move has changed. `spec` and `grades` are only for the claims.
fn follow_move(
  edit tx: Tx,
  technician: Technician,
  was: [Order],
  now: [Sample],
  spec: Spec,
  grades: GradeTable,
) -> List<Int> {
  proved require now.size == was.size
  proved require every at, order in was {
    samples.keeps_approvals(order.sample, now[at], spec, grades)
  }

  claim before orders.save(_, _, id, saved) {
    any at, order in was { order.id == id and identical(saved, now[at]) }
  }

  claim if succeeds {
    every at, order in was {
      now[at] == order.sample or orders.save(id: order.id) returned _
    }
  }

  var lapsed = List<Int>()
  for at, order in was {
    if now[at] == order.sample { continue }
    orders.save(edit tx, access.orders(technician), order.id, now[at])
    if now[at].status != order.sample.status { lapsed.push(order.id) }
  }

  lapsed
}
