// The four ways to change a saved table. Each starts a `Draft` of it and its styles, applies a rule
// to that, passes it to `save`, and then brings the orders up to date.
import error
import server/db { Tx }
import ./access { Technician, Viewer }
import ./errors
import ./grade_tables { StoredTable }
import ./orders
import ./rules/changes { Change }
import ./rules/grading { GradeTable, NewSize }
import ./rules/ranges
import ./rules/samples { OrderSummary }
import ./rules/specs { Spec }
import ./styles { Style }

// Returns the table, and the orders that have lapsed, style by style. Only the new size needs a
// recheck: if the table once had it, its old orders are linked to it again.
pub fn add_size(
  edit tx: Tx,
  technician: Technician,
  id: Int,
  new: NewSize,
) -> (StoredTable, List<Int>) {
  claim save.calls.size <= 1
  claim before save(_, _, saved) {
    is_draft_of(saved, id) and saved.disturbs_nothing() and every size in saved.table.grades.sizes {
      saved.old_grades.sizes.has(size) or size == new.name
    }
  }

  // Each style's approvals in the new size are rechecked, against just what was saved.
  claim before orders.recheck(_, _, style_id, spec, grades, _) {
    last save(_, _, saved) returned _
      and identical(grades, saved.table.grades)
      and saved.gives(style_id, spec)
  }

  claim if succeeds {
    last save(_, _, saved) returned _ and every style in saved.old_styles {
      orders.recheck(style_id: style.id, only_size: new.name) returned _
    }
  }

  table = grade_tables.load(edit tx, Viewer(technician), id)
  draft = draft_change(edit tx, technician, table, :add(new), Set())
  save(edit tx, technician, draft)

  var lapsed = List<Int>()
  for at, style in draft.old_styles {
    lapsed += orders.recheck(
      edit tx,
      technician,
      style.id,
      draft.specs[at],
      draft.table.grades,
      new.name,
    )
  }

  (draft.table, lapsed)
}

// No size is new and no other is disturbed, so no approval needs a recheck.
pub fn drop_size(edit tx: Tx, technician: Technician, id: Int, size: Text) -> StoredTable {
  claim save.calls.size <= 1
  claim before save(_, _, saved) {
    is_draft_of(saved, id)
      and saved.disturbs_nothing()
      and every kept in saved.table.grades.sizes { saved.old_grades.sizes.has(kept) }
      and orders.has_open(table_id: id, size: size) returned false
  }

  claim if succeeds { save returned _ }

  table = load_with_size(edit tx, technician, id, size)
  var open_sizes = Set<Text>()
  if orders.has_open(edit tx, technician, id, size) { open_sizes.add(size) }
  draft = draft_change(edit tx, technician, table, :drop(size), open_sizes)
  save(edit tx, technician, draft)
  draft.table
}

// Renames a size in a table, its styles and its orders. No order may have the new name already, so
// none is linked that wasn't before, and no approval needs a recheck.
pub fn rename_size(
  edit tx: Tx,
  technician: Technician,
  id: Int,
  from: Text,
  to: Text,
) -> StoredTable {
  // No order's status changes.
  claim orders.mark_lapsed never called and orders.save never called

  // The orders take the name that the table was saved with, and no other order had it.
  claim orders.rename_size.calls.size <= 1
  claim before orders.rename_size(_, _, table_id, old_name, new_name) {
    table_id == id
      and old_name == from
      and new_name == to
      and orders.has_any(table_id: id, size: to) returned false
      and save returned _
  }

  claim if succeeds and to != from { orders.rename_size returned _ }

  // The table and all of its styles are saved as the rule left them.
  claim save.calls.size <= 1
  claim before save(_, _, saved) {
    is_draft_of(saved, id)
      and identical(saved.table.grades, saved.old_grades.renamed(from, to))
      and every at, style in saved.old_styles {
        ranges.is_only_renamed(
          style.spec,
          saved.old_grades,
          saved.specs[at],
          saved.table.grades,
          from,
          to,
        )
      }
  }

  table = load_with_size(edit tx, technician, id, from)
  if to == from { return table }

  var draft = start_draft(edit tx, technician, table)
  (draft.table.grades, draft.specs) = ranges.rename_size(
    draft.old_grades, draft.specs, from, to,
  ) catch e {
    fail errors.of(e)
  }

  if orders.has_any(edit tx, technician, id, to) { fail errors.name_in_use(to) }
  save(edit tx, technician, draft)
  orders.rename_size(edit tx, technician, id, from, to)
  draft.table
}

pub data Rework {
  draft: Draft,
  active: List<OrderSummary>,  // As they were before it.
  lapsed: List<Int>,           // By rising id.
}

// Makes several changes to a table, and then judges all of its styles' approvals, once. A preview
// only reads, since at the quotas its writes would hold up the room for seconds.
pub fn rework(
  edit tx: Tx,
  technician: Technician,
  id: Int,
  wanted: [Change],
  may_lapse: Set<Int>,
  is_preview: Bool,
) -> Rework {
  claim if is_preview { save never called and orders.mark_lapsed never called }
  claim before orders.mark_lapsed(_, _, ids) {
    every lapsed in ids { may_lapse.has(lapsed) }
  }

  // No size is dropped that has an open order.
  claim if succeeds {
    last orders.active(table_id: id) returned found and every order in found {
      not (order.status.is_open() and changes.drops(wanted, order.size))
    }
  }

  // The result is just what the rule returned, judged in the same way whether or not it's a
  // preview.
  claim if succeeds {
    last changes.apply_all(changes: applied) returned (grades, new_specs)
      and identical(applied, wanted)
      and identical(grades, result.draft.table.grades)
      and identical(new_specs, result.draft.specs)
  }

  claim if succeeds {
    made = result.draft
    is_draft_of(made, id)
      and every at, style in made.old_styles {
        changes.moves_only_by(
          wanted,
          style.spec,
          made.old_grades,
          made.specs[at],
          made.table.grades,
        )
      }
      and last all_misfits(_, _, judged) returned ids
      and identical(judged, made)
      and ids == result.lapsed
  }

  // The real one saves just what it returns.
  claim save.calls.size <= 1
  claim before orders.mark_lapsed(_, _, ids) { last all_misfits returned found and ids == found }
  claim if succeeds and not is_preview {
    last save(_, _, saved) returned _
      and identical(saved, result.draft)
      and last orders.mark_lapsed(_, _, ids) returned _
      and ids == result.lapsed
  }

  table = grade_tables.load(edit tx, Viewer(technician), id)
  active = orders.active(edit tx, technician, id)
  open_sizes = Set.of(active.filter(order => order.status.is_open()).map(order => copy order.size))
  var draft = start_draft(edit tx, technician, table)
  (draft.table.grades, draft.specs) = changes.apply_all(
    wanted, draft.old_grades, draft.specs, open_sizes,
  ) catch e {
    fail errors.of_change(e)
  }

  // Saving before the slow part finds a conflict early. A refusal rolls it back.
  if not is_preview { save(edit tx, technician, draft) }

  lapsed = all_misfits(edit tx, technician, draft)
  if not is_preview {
    for order_id in lapsed {
      if not may_lapse.has(order_id) { fail errors.would_lapse(order_id) }
    }

    orders.mark_lapsed(edit tx, technician, lapsed)
  }

  Rework { draft, active, lapsed }
}

// The approvals that are outside their styles' new specifications, by rising id.
fn all_misfits(edit tx: Tx, technician: Technician, draft: Draft) -> List<Int> {
  proved require draft.specs.size == draft.old_styles.size
  claim before orders.misfits(_, _, id, spec, grades, only_size) {
    identical(grades, draft.table.grades) and only_size is none and draft.gives(id, spec)
  }

  claim if succeeds {
    every style in draft.old_styles { orders.misfits(style_id: style.id) returned _ }
  }

  claim every order_id: Int {
    if succeeds {
      result.has(order_id) == any orders.misfits returned ids { ids.has(order_id) }
    }
  }

  claim if succeeds { result.is_sorted() }

  // One style's samples at a time, since all of them might not fit in memory.
  var found = List<Int>()
  for at, style in draft.old_styles {
    found += orders.misfits(edit tx, technician, style.id, draft.specs[at], draft.table.grades)
  }

  found.sorted()
}

// ## Drafts

// A table and the styles that share it, as they were loaded and as they're to be saved.
pub data Draft {
  old_grades: GradeTable,
  old_styles: List<Style>,
  table: StoredTable,
  specs: List<Spec>,  // What each of `old_styles` becomes.
}

// The draft began from this table and all of its styles, as they were last loaded.
spec fn is_draft_of(draft: Draft, id: Int) -> Bool {
  last grade_tables.load(id: id) returned was
    and last styles.sharing_table(table_id: id) returned sharing
    and draft.table.id == id
    and identical(draft.old_grades, was.grades)
    and identical(draft.old_styles, sharing)
    and draft.specs.size == sharing.size
}

// `spec` is what the style with this id becomes.
spec fn Draft.gives(self, id: Int, spec: Spec) -> Bool {
  @specs.size == @old_styles.size
    and any at, style in @old_styles { style.id == id and identical(spec, @specs[at]) }
}

spec fn Draft.disturbs_nothing(self) -> Bool {
  @specs.size == @old_styles.size and every at, style in @old_styles {
    ranges.measures_alike(style.spec, @old_grades, @specs[at], @table.grades)
  }
}

// For a size that's named in a request's path, and so gets 404 if it isn't there.
fn load_with_size(edit tx: Tx, technician: Technician, id: Int, size: Str) -> StoredTable {
  table = grade_tables.load(edit tx, Viewer(technician), id)
  if not table.grades.sizes.has(size) { fail error.not_found("there's no such size") }
  table
}

// A draft with nothing changed yet. The styles can take far longer to load than the table, so make
// any check that doesn't need them first.
fn start_draft(edit tx: Tx, technician: Technician, take table: StoredTable) -> Draft {
  old_styles = styles.sharing_table(edit tx, technician, table.id)
  specs = old_styles.map(style => style.spec)
  Draft { old_grades: copy table.grades, old_styles, table, specs }
}

// A draft with one change, under the same rules as in a rework.
fn draft_change(
  edit tx: Tx,
  technician: Technician,
  take table: StoredTable,
  change: Change,
  open_sizes: Set<Text>,
) -> Draft {
  change.check(table.grades, open_sizes) catch e { fail errors.of(e) }
  var draft = start_draft(edit tx, technician, table)
  (draft.table.grades, draft.specs) = change.apply(draft.old_grades, draft.specs) catch e {
    fail errors.of(e)
  }

  draft
}

// Saves the table, and each style that has changed. No approval is rechecked.
fn save(edit tx: Tx, technician: Technician, draft: Draft) {
  proved require draft.specs.size == draft.old_styles.size
  claim grade_tables.save.calls.size <= 1
  claim before grade_tables.save(_, _, saved) { identical(saved, draft.table) }
  claim before styles.save(_, _, id, saved) { draft.gives(id, saved) }
  claim if succeeds {
    grade_tables.save returned _ and every at, style in draft.old_styles {
      draft.specs[at] == style.spec or styles.save(id: style.id) returned _
    }
  }

  grade_tables.save(edit tx, technician, draft.table)
  for at, style in draft.old_styles {
    if draft.specs[at] != style.spec { styles.save(edit tx, technician, style.id, draft.specs[at]) }
  }
}
