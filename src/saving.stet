// The ways to change a saved table or style. Each loads what it changes, applies a rule, saves the
// result and rechecks the approvals that it could affect, so a route has nothing to remember.
import error
import server/db { Tx }
import ./access { Technician, Viewer }
import ./grade_tables { StoredTable }
import ./orders
import ./rules/grading { GradeTable }
import ./rules/ranges { measures_alike }
import ./rules/specs { Spec }
import ./styles { Style }

// Reworks a table and the styles that share it. Returns the table, and the orders that have lapsed.
pub fn change_table(
  edit tx: Tx,
  technician: Technician,
  id: Int,
  rule: pure fn(GradeTable, [Spec]) -> (GradeTable, List<Spec>) fails error.Error,
) -> (StoredTable, List<Int>) {
  // The table is saved once, and each of its styles is brought up to date with it.
  claim grade_tables.save.calls.size <= 1
  claim if succeeds {
    last grade_tables.load(id: id) returned was
      and last grade_tables.save(stored: saved) returned _
      and saved.id == id
      and last styles.sharing_table(table_id: id) returned sharing
      and every style in sharing { has_followed(style, was.grades, saved.grades) }
  }

  was = grade_tables.load(edit tx, Viewer(technician), id)
  sharing = styles.sharing_table(edit tx, technician, id)
  (grades, specs) = keep_measurements(was.grades, sharing.map(style => style.spec), rule)
  stored = StoredTable { id, name: copy was.name, grades }
  grade_tables.save(edit tx, technician, stored)

  var lapsed = List<Int>()
  for at, style in sharing {
    invariant every done in sharing[..at] { has_followed(done, was.grades, stored.grades) }

    lapsed += follow_table(edit tx, technician, style, specs[at], was.grades, stored.grades)
  }

  (stored, lapsed)
}

spec fn has_followed(style: Style, before: GradeTable, after: GradeTable) -> Bool {
  any follow_table(_, _, followed, _, from, to) returned _ {
    identical(followed, style) and identical(from, before) and identical(to, after)
  }
}

// This is proved for each rule that a route passes, so one that disturbs a size can't be released.
fn keep_measurements(
  grades: GradeTable,
  specs: [Spec],
  rule: pure fn(GradeTable, [Spec]) -> (GradeTable, List<Spec>) fails error.Error,
) -> (GradeTable, List<Spec>) {
  claim if succeeds {
    result.1.size == specs.size
      and every at in 0..specs.size { measures_alike(specs[at], grades, result.1[at], result.0) }
  }

  rule(grades, specs)
}

// Only a new size needs a recheck. If the table once had it, its old orders are linked to it again.
fn follow_table(
  edit tx: Tx,
  technician: Technician,
  style: Style,
  spec: Spec,
  before: GradeTable,
  after: GradeTable,
) -> List<Int> {
  proved require measures_alike(style.spec, before, spec, after)
  claim before styles.save(_, _, id, saved) { id == style.id and identical(saved, spec) }
  claim if succeeds { spec == style.spec or styles.save returned _ }
  claim before orders.recheck(_, _, id, checked, grades, _) {
    id == style.id and identical(checked, spec) and identical(grades, after)
  }

  claim if succeeds {
    every size in after.sizes {
      before.sizes.has(size) or orders.recheck(only_size: size) returned _
    }
  }

  if spec != style.spec { styles.save(edit tx, technician, style.id, spec) }

  var lapsed = List<Int>()
  for size in after.sizes {
    if not before.sizes.has(size) {
      lapsed += orders.recheck(edit tx, technician, style.id, spec, after, size)
    }
  }

  lapsed
}
