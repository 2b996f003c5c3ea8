// The routes that rework a size range. Each is one transaction, so nobody sees it half done.
import error
import format { Flat }
import json { Json }
import server/db { Tx }
import server/http { Created }
import server/verbs { Verbs }
import ./access { Technician, Viewer }
import ./errors
import ./grade_tables { Step, TableView }
import ./limits
import ./names { ByPoint, Name }
import ./orders
import ./outcomes { Outcome }
import ./rules/changes { Change }
import ./rules/grading { NewSize, Regrade, Side }
import ./rules/moves { Move }
import ./rules/ranges
import ./rules/specs { PointChange }
import ./saving
import ./styles { StyleView }
import ./writes { NoBody }

pub fn add_routes(edit router: http.Router<Text>) {
  // At the quotas, a rework checks thousands of samples, which can take over the usual 250 ms. In a
  // busy room it's also tried several times before it gets to run alone.
  router.with(http.Options { cpu: 20s, time_limit: 2m }, group => {
    group.change("POST /tables/:id/sizes", add_size)
    group.change("DELETE /tables/:id/sizes/:size*", drop_size)
    group.change("PATCH /tables/:id/sizes/:size*", rename_size)
    group.change("POST /tables/:id/rework", rework)
    group.change("PUT /styles/:id/base", change_base)
    group.change("PATCH /styles/:id/points", revise_points)
    group.change("POST /styles/:id/move", move_style)
  })
}

// A preview runs the real request's code, but its transaction ends in a rollback. That undoes what
// it has written, and leaves its idempotency key unused.
fn undo_if_preview(edit tx: Tx, is_preview: Bool) {
  if is_preview { tx.rollback() }
}

data SizeToAdd is Json { name: Name, side: Side, neighbor: Name, steps_mm: ByPoint<Step> }

fn SizeToAdd.new_size(self) -> NewSize {
  NewSize { name: @name, side: @side, neighbor: @neighbor, steps: steps_of(@steps_mm) }
}

fn steps_of(given: ByPoint<Step>) -> Map<Text, Int> { names.map_values(given, step => Int(step)) }

data WiderTable is Json { table: Flat<TableView>, lapsed_order_ids: List<Int> }

fn add_size(technician: Technician, edit tx: Tx, id: Int, given: SizeToAdd) -> Created<WiderTable> {
  new = given.new_size()
  (stored, lapsed_order_ids) = saving.change_table(edit tx, technician, id, (grades, specs) => {
    limits.check_room(grades.sizes.size, limits.max_sizes)
    wider = ranges.add_size(grades, specs, new) catch e { fail errors.of(e) }
    (wider, copy specs)
  })

  Created(WiderTable { table: Flat(stored.view()), lapsed_order_ids })
}

fn drop_size(
  technician: Technician,
  edit tx: Tx,
  id: Int,
  size: http.WithSlashes,
  _: NoBody,
) -> TableView {
  sizes = grade_tables.load(edit tx, Viewer(technician), id).grades.sizes
  if not sizes.has(size.text) { fail error.not_found("there's no such size") }
  if orders.has_open(edit tx, technician, id, size.text) { fail errors.of(:open_order(size.text)) }

  (stored, _) = saving.change_table(edit tx, technician, id, (grades, specs) => {
    ranges.drop_size(grades, specs, size.text) catch e { fail errors.of(e) }
  })

  stored.view()
}

data NewName is Json { name: Name }

fn rename_size(
  technician: Technician,
  edit tx: Tx,
  id: Int,
  size: http.WithSlashes,
  new: NewName,
) -> TableView {
  stored = grade_tables.load(edit tx, Viewer(technician), id)
  if not stored.grades.sizes.has(size.text) { fail error.not_found("there's no such size") }
  if new.name == size.text { return stored.view() }

  saving.rename_size(edit tx, technician, id, size.text, new.name).view()
}

data SizeToDrop { size: Name }
data StepToSet { from: Name, to: Name, steps_mm: ByPoint<Step> }
type GivenChange = add(SizeToAdd) | drop(SizeToDrop) | regrade(StepToSet)

fn GivenChange.change(self) -> Change {
  match self {
    :add(given) => :add(given.new_size())
    :drop(given) => :drop(given.size)
    :regrade(given) =>
      :regrade(Regrade { from: given.from, to: given.to, steps: steps_of(given.steps_mm) })
  }
}

type GivenChanges = List<GivenChange> where 1 <= it.size <= limits.max_changes
data GivenRework is Json { changes: GivenChanges, preview: Bool = false, may_lapse: List<Int> = [] }
data ReworkView is Json { table: Flat<TableView>, outcome: Flat<Outcome> }

fn rework(technician: Technician, edit tx: Tx, id: Int, given: GivenRework) -> ReworkView {
  claim if given.preview { Tx.rollback called }
  claim before saving.rework_table(_, _, _, _, may_lapse, is_preview) {
    is_preview == given.preview and every order_id in may_lapse { given.may_lapse.has(order_id) }
  }

  undo_if_preview(edit tx, given.preview)
  wanted = given.changes.map(each => each.change())
  done =
    saving.rework_table(edit tx, technician, id, wanted, Set.of(given.may_lapse), given.preview)
  ReworkView { table: Flat(done.table.view()), outcome: Flat(outcomes.of(done)) }
}

data NewBase is Json { size: Name }

fn change_base(technician: Technician, edit tx: Tx, id: Int, new: NewBase) -> StyleView {
  changed = saving.change_base(edit tx, technician, id, new.size)
  changed.style.view(changed.grades)
}

data Revision is Json { base_size: Name, points: ByPoint<PointChange>, preview: Bool = false }

fn revise_points(
  technician: Technician,
  edit tx: Tx,
  id: Int,
  revision: Revision,
) -> ChangedStyleView {
  claim if revision.preview { Tx.rollback called }
  claim before styles.save(_, _, _, saved) {
    last styles.load(id: id) returned (was, _)
      and specs.is_revised(was.spec.points, saved.points, revision.points)
  }

  undo_if_preview(edit tx, revision.preview)
  reply_to(saving.change_spec(edit tx, technician, id, (spec, grades) => {
    spec.revised(grades, revision.base_size, revision.points)
  }))
}

data GivenMove is Json { table_id: Int, size_map: Map<Text, Text?>? = none, preview: Bool = false }

fn move_style(technician: Technician, edit tx: Tx, id: Int, given: GivenMove) -> ChangedStyleView {
  claim if given.preview { Tx.rollback called }

  undo_if_preview(edit tx, given.preview)
  move = Move { table_id: given.table_id, size_map: given.size_map }
  reply_to(saving.move_style(edit tx, technician, id, move))
}

// The reply to a revision or a move.
data ChangedStyleView is Json {
  style: Flat<StyleView>,
  lapsed_order_ids: List<Int>,
  changed_open_order_ids: List<Int>,
}

fn reply_to(changed: saving.Changed) -> ChangedStyleView {
  ChangedStyleView {
    style: Flat(changed.style.view(changed.grades)),
    lapsed_order_ids: changed.lapsed,
    changed_open_order_ids: changed.changed_open,
  }
}
