// The routes that add, drop or rename one of a table's sizes.
import format { Flat }
import json { Json }
import server/db { Tx }
import server/http { Created }
import server/verbs { Verbs }
import ./access { Technician }
import ./grade_tables { Step, TableView }
import ./names { ByPoint, Name }
import ./rules/grading { NewSize, Side }
import ./table_saving
import ./writes { NoBody }

pub fn add_routes(edit router: http.Router<Text>) {
  router.change("POST /tables/:id/sizes", add_size)
  router.change("DELETE /tables/:id/sizes/:size*", drop_size)
  router.change("PATCH /tables/:id/sizes/:size*", rename_size)
}

pub data SizeToAdd is Json { name: Name, side: Side, neighbor: Name, steps_mm: ByPoint<Step> }

pub fn SizeToAdd.new_size(self) -> NewSize {
  NewSize { name: @name, side: @side, neighbor: @neighbor, steps: steps_of(@steps_mm) }
}

pub fn steps_of(given: ByPoint<Step>) -> Map<Text, Int> {
  names.map_values(given, step => Int(step))
}

data WiderTable is Json { table: Flat<TableView>, lapsed_order_ids: List<Int> }

fn add_size(technician: Technician, edit tx: Tx, id: Int, given: SizeToAdd) -> Created<WiderTable> {
  (stored, lapsed_order_ids) = table_saving.add_size(edit tx, technician, id, given.new_size())
  Created(WiderTable { table: Flat(stored.view()), lapsed_order_ids })
}

fn drop_size(
  technician: Technician,
  edit tx: Tx,
  id: Int,
  size: http.WithSlashes,
  _: NoBody,
) -> TableView {
  table_saving.drop_size(edit tx, technician, id, size.text).view()
}

data NewName is Json { name: Name }

fn rename_size(
  technician: Technician,
  edit tx: Tx,
  id: Int,
  size: http.WithSlashes,
  new: NewName,
) -> TableView {
  table_saving.rename_size(edit tx, technician, id, size.text, new.name).view()
}
