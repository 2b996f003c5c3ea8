// The ways to change a saved table, with its styles. Each loads them, applies a rule, saves the
// result and rechecks the approvals that it could affect, so a route has nothing to remember.
import error
import server/db { Tx }
import ./access { Technician, Viewer }
import ./errors
import ./grade_tables { StoredTable }
import ./orders { ActiveOrder }
import ./rules/changes { Change }
import ./rules/grading { GradeTable }
import ./rules/ranges { measures_alike }
import ./rules/specs { Spec }
import ./styles { Style }

// ## Tables

// Changes a table and the styles that share it, by a rule that disturbs no measurement. Returns the
// table, and the orders that have lapsed.
pub fn change_table(
  edit tx: Tx,
  technician: Technician,
  id: Int,
  rule: pure fn(GradeTable, [Spec]) -> (GradeTable, List<Spec>) fails error.Error,
) -> (StoredTable, List<Int>) {
  // The table is saved once, and each of its styles is brought up to date with it.
  claim grade_tables.save.calls.size <= 1
  claim if succeeds {
    last grade_tables.load(id: id) returned was
      and last grade_tables.save(stored: saved) returned _
      and saved.id == id
      and last styles.sharing_table(table_id: id) returned sharing
      and every style in sharing { has_followed(style, was.grades, saved.grades) }
  }

  was = grade_tables.load(edit tx, Viewer(technician), id)
  sharing = styles.sharing_table(edit tx, technician, id)
  (grades, specs) = keep_measurements(was.grades, sharing.map(style => style.spec), rule)
  stored = StoredTable { id, name: copy was.name, grades }
  grade_tables.save(edit tx, technician, stored)

  var lapsed = List<Int>()
  for at, style in sharing {
    invariant every done in sharing[..at] { has_followed(done, was.grades, stored.grades) }

    lapsed += follow_table(edit tx, technician, style, specs[at], was.grades, stored.grades)
  }

  (stored, lapsed)
}

spec fn has_followed(style: Style, before: GradeTable, after: GradeTable) -> Bool {
  any follow_table(_, _, followed, _, from, to) returned _ {
    identical(followed, style) and identical(from, before) and identical(to, after)
  }
}

// This is proved for each rule that a route passes, so one that disturbs a size can't be released.
fn keep_measurements(
  grades: GradeTable,
  specs: [Spec],
  rule: pure fn(GradeTable, [Spec]) -> (GradeTable, List<Spec>) fails error.Error,
) -> (GradeTable, List<Spec>) {
  claim if succeeds {
    result.1.size == specs.size
      and every at in 0..specs.size { measures_alike(specs[at], grades, result.1[at], result.0) }
  }

  rule(grades, specs)
}

// Only a new size needs a recheck. If the table once had it, its old orders are linked to it again.
fn follow_table(
  edit tx: Tx,
  technician: Technician,
  style: Style,
  spec: Spec,
  before: GradeTable,
  after: GradeTable,
) -> List<Int> {
  proved require measures_alike(style.spec, before, spec, after)
  claim before styles.save(_, _, id, saved) { id == style.id and identical(saved, spec) }
  claim if succeeds { spec == style.spec or styles.save returned _ }
  claim before orders.recheck(_, _, id, checked, grades, _) {
    id == style.id and identical(checked, spec) and identical(grades, after)
  }

  claim if succeeds {
    every size in after.sizes {
      before.sizes.has(size) or orders.recheck(only_size: size) returned _
    }
  }

  if spec != style.spec { styles.save(edit tx, technician, style.id, spec) }

  var lapsed = List<Int>()
  for size in after.sizes {
    if not before.sizes.has(size) {
      lapsed += orders.recheck(edit tx, technician, style.id, spec, after, size)
    }
  }

  lapsed
}

// Renames a size in a table, its styles and its orders. No order may have the new name already, so
// none is linked that wasn't before, and no approval needs a recheck.
pub fn rename_size(
  edit tx: Tx,
  technician: Technician,
  id: Int,
  from: Text,
  to: Text,
) -> StoredTable {
  // No order's status changes.
  claim orders.mark_lapsed never called and orders.save never called

  // The orders take the name that the table was saved with, and no other order had it.
  claim orders.rename_size.calls.size <= 1
  claim before orders.rename_size(_, _, table_id, old_name, new_name) {
    table_id == id
      and old_name == from
      and new_name == to
      and orders.has_any(table_id: id, size: to) returned false
      and save_with_styles returned _
  }

  claim if succeeds { orders.rename_size returned _ }

  // The table and all of its styles are saved as the rule left them.
  claim save_with_styles.calls.size <= 1
  claim before save_with_styles(_, _, saved, old_styles, specs) {
    last grade_tables.load(id: id) returned was
      and last styles.sharing_table(table_id: id) returned sharing
      and saved.id == id
      and identical(saved.grades, was.grades.renamed(from, to))
      and identical(old_styles, sharing[..])
      and specs.size == sharing.size
      and every at, style in sharing {
        ranges.is_only_renamed(style.spec, was.grades, specs[at], saved.grades, from, to)
      }
  }

  was = grade_tables.load(edit tx, Viewer(technician), id)
  sharing = styles.sharing_table(edit tx, technician, id)
  old_specs = sharing.map(style => style.spec)
  (grades, specs) = ranges.rename_size(was.grades, old_specs, from, to) catch e {
    fail errors.of(e)
  }

  if orders.has_any(edit tx, technician, id, to) { fail errors.name_in_use(to) }

  stored = StoredTable { id, name: copy was.name, grades }
  save_with_styles(edit tx, technician, stored, sharing, specs)
  orders.rename_size(edit tx, technician, id, from, to)
  stored
}

// ## Reworks

// A table before and after a rework. `specs` has what each of `old_styles` becomes.
pub data Rework {
  old_grades: GradeTable,
  old_styles: List<Style>,
  active: List<ActiveOrder>,  // As they were before it.
  table: StoredTable,
  specs: List<Spec>,
  lapsed: List<Int>,  // By rising id.
}

// Makes several changes to a table, and then judges all of its styles' approvals, once. A preview
// only reads, since at the quotas its writes would hold up the room for seconds.
pub fn rework_table(
  edit tx: Tx,
  technician: Technician,
  id: Int,
  wanted: [Change],
  may_lapse: Set<Int>,
  is_preview: Bool,
) -> Rework {
  claim if is_preview {
    save_with_styles never called and orders.mark_lapsed never called
  }

  claim before orders.mark_lapsed(_, _, ids) {
    every lapsed in ids { may_lapse.has(lapsed) }
  }

  // No size is dropped that has an open order.
  claim if succeeds {
    last orders.active(table_id: id) returned found
      and every order in found { not (order.is_open and changes.drops(wanted, order.size)) }
  }

  // The result is just what the rule returned, judged in the same way whether or not it's a
  // preview.
  claim if succeeds {
    last changes.apply_all(changes: applied) returned (grades, new_specs)
      and identical(applied, wanted)
      and identical(grades, result.table.grades)
      and identical(new_specs, result.specs)
  }

  claim if succeeds {
    last grade_tables.load(id: id) returned was
      and last styles.sharing_table(table_id: id) returned sharing
      and result.table.id == id
      and result.specs.size == sharing.size
      and every at, style in sharing {
        changes.moves_only_by(wanted, style.spec, was.grades, result.specs[at], result.table.grades)
      }
      and last all_misfits(_, _, judged, new_specs, grades) returned ids
      and identical(judged, sharing[..])
      and identical(new_specs, result.specs[..])
      and identical(grades, result.table.grades)
      and ids == result.lapsed
  }

  // The real one saves just what it returns.
  claim save_with_styles.calls.size <= 1
  claim before orders.mark_lapsed(_, _, ids) { last all_misfits returned found and ids == found }
  claim if succeeds and not is_preview {
    last styles.sharing_table(table_id: id) returned sharing
      and last save_with_styles(_, _, table, old_styles, new_specs) returned _
      and identical(table, result.table)
      and identical(old_styles, sharing[..])
      and identical(new_specs, result.specs[..])
      and last orders.mark_lapsed(_, _, ids) returned _
      and ids == result.lapsed
  }

  was = grade_tables.load(edit tx, Viewer(technician), id)
  active = orders.active(edit tx, technician, id)
  open_sizes = Set.of(active.filter(order => order.is_open).map(order => copy order.size))
  sharing = styles.sharing_table(edit tx, technician, id)
  old_specs = sharing.map(style => style.spec)
  (grades, specs) = changes.apply_all(wanted, was.grades, old_specs, open_sizes) catch e {
    fail errors.of_change(e)
  }

  // Saving before the slow part finds a conflict early. A refusal rolls it back.
  table = StoredTable { id, name: copy was.name, grades }
  if not is_preview { save_with_styles(edit tx, technician, table, sharing, specs) }

  lapsed = all_misfits(edit tx, technician, sharing, specs, table.grades)
  if not is_preview {
    for order_id in lapsed {
      if not may_lapse.has(order_id) { fail errors.would_lapse(order_id) }
    }

    orders.mark_lapsed(edit tx, technician, lapsed)
  }

  Rework { old_grades: was.grades, old_styles: sharing, active, table, specs, lapsed }
}

// `specs` has what each of `old_styles` becomes. No approval is rechecked.
fn save_with_styles(
  edit tx: Tx,
  technician: Technician,
  table: StoredTable,
  old_styles: [Style],
  specs: [Spec],
) {
  proved require specs.size == old_styles.size
  claim before grade_tables.save(_, _, saved) { identical(saved, table) }
  claim before styles.save(_, _, id, saved) {
    any at, style in old_styles { style.id == id and identical(saved, specs[at]) }
  }

  claim if succeeds {
    grade_tables.save returned _ and every at, style in old_styles {
      specs[at] == style.spec or styles.save(id: style.id) returned _
    }
  }

  grade_tables.save(edit tx, technician, table)
  for at, style in old_styles {
    if specs[at] != style.spec { styles.save(edit tx, technician, style.id, specs[at]) }
  }
}

// The approvals that are outside their styles' new specifications, by rising id.
fn all_misfits(
  edit tx: Tx,
  technician: Technician,
  old_styles: [Style],
  specs: [Spec],
  grades: GradeTable,
) -> List<Int> {
  proved require specs.size == old_styles.size
  claim before orders.misfits(_, _, id, spec, by, only_size) {
    identical(by, grades)
      and only_size is none
      and any at, style in old_styles { style.id == id and identical(spec, specs[at]) }
  }

  claim if succeeds {
    every style in old_styles { orders.misfits(style_id: style.id) returned _ }
  }

  claim every order_id: Int {
    if succeeds {
      result.has(order_id) == any orders.misfits returned ids { ids.has(order_id) }
    }
  }

  claim if succeeds { result.is_sorted() }

  // One style's samples at a time, since all of them might not fit in memory.
  var found = List<Int>()
  for at, style in old_styles {
    found += orders.misfits(edit tx, technician, style.id, specs[at], grades)
  }

  found.sorted()
}
