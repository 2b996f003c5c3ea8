// The route for a rework, which adds, drops and regrades a table's sizes in one request.
import format { Flat }
import json { Json }
import server/db { Tx }
import server/http
import server/verbs { Verbs }
import ./access { Technician }
import ./grade_tables { Step, TableView }
import ./limits
import ./names { ByPoint, Name }
import ./outcomes { Outcome }
import ./rules/changes { Change }
import ./rules/grading { Regrade }
import ./table_saving
import ./sizes { SizeToAdd, steps_of }
import ./writes { undo_if_preview }

pub fn add_routes(edit router: http.Router<Text>) {
  router.change("POST /tables/:id/rework", rework)
}

data SizeToDrop { size: Name }
data StepToSet { from: Name, to: Name, steps_mm: ByPoint<Step> }
type GivenChange = add(SizeToAdd) | drop(SizeToDrop) | regrade(StepToSet)

fn GivenChange.change(self) -> Change {
  match self {
    :add(given) => :add(given.new_size())
    :drop(given) => :drop(given.size)
    :regrade(given) =>
      :regrade(Regrade { from: given.from, to: given.to, steps: steps_of(given.steps_mm) })
  }
}

type GivenChanges = List<GivenChange> where 1 <= it.size <= limits.max_changes
data GivenRework is Json { changes: GivenChanges, preview: Bool = false, may_lapse: List<Int> = [] }
data ReworkView is Json { table: Flat<TableView>, outcome: Flat<Outcome> }

fn rework(technician: Technician, edit tx: Tx, id: Int, given: GivenRework) -> ReworkView {
  claim if given.preview { Tx.rollback called }
  claim before table_saving.rework(_, _, _, _, may_lapse, is_preview) {
    is_preview == given.preview and every order_id in may_lapse { given.may_lapse.has(order_id) }
  }

  undo_if_preview(edit tx, given.preview)
  wanted = given.changes.map(each => each.change())
  done =
    table_saving.rework(edit tx, technician, id, wanted, Set.of(given.may_lapse), given.preview)
  ReworkView { table: Flat(done.draft.table.view()), outcome: Flat(outcomes.of(done)) }
}
