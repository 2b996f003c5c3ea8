// The routes that add, drop or rename one of a table's sizes.
import error
import format { Flat }
import json { Json }
import server/db { Tx }
import server/http { Created }
import server/verbs { Verbs }
import ./access { Technician, Viewer }
import ./errors
import ./grade_tables { Step, TableView }
import ./limits
import ./names { ByPoint, Name }
import ./orders
import ./rules/grading { NewSize, Side }
import ./rules/ranges
import ./table_saving
import ./writes { NoBody }

pub fn add_routes(edit router: http.Router<Text>) {
  router.change("POST /tables/:id/sizes", add_size)
  router.change("DELETE /tables/:id/sizes/:size*", drop_size)
  router.change("PATCH /tables/:id/sizes/:size*", rename_size)
}

pub data SizeToAdd is Json { name: Name, side: Side, neighbor: Name, steps_mm: ByPoint<Step> }

pub fn SizeToAdd.new_size(self) -> NewSize {
  NewSize { name: @name, side: @side, neighbor: @neighbor, steps: steps_of(@steps_mm) }
}

pub fn steps_of(given: ByPoint<Step>) -> Map<Text, Int> {
  names.map_values(given, step => Int(step))
}

data WiderTable is Json { table: Flat<TableView>, lapsed_order_ids: List<Int> }

fn add_size(technician: Technician, edit tx: Tx, id: Int, given: SizeToAdd) -> Created<WiderTable> {
  new = given.new_size()
  (stored, lapsed_order_ids) = table_saving.change_table(
    edit tx,
    technician,
    id,
    (grades, specs) => {
      limits.check_room(grades.sizes.size, limits.max_sizes)
      wider = ranges.add_size(grades, specs, new) catch e { fail errors.of(e) }
      (wider, copy specs)
    },
  )

  Created(WiderTable { table: Flat(stored.view()), lapsed_order_ids })
}

fn drop_size(
  technician: Technician,
  edit tx: Tx,
  id: Int,
  size: http.WithSlashes,
  _: NoBody,
) -> TableView {
  sizes = grade_tables.load(edit tx, Viewer(technician), id).grades.sizes
  if not sizes.has(size.text) { fail error.not_found("there's no such size") }
  if orders.has_open(edit tx, technician, id, size.text) { fail errors.of(:open_order(size.text)) }

  (stored, _) = table_saving.change_table(edit tx, technician, id, (grades, specs) => {
    ranges.drop_size(grades, specs, size.text) catch e { fail errors.of(e) }
  })

  stored.view()
}

data NewName is Json { name: Name }

fn rename_size(
  technician: Technician,
  edit tx: Tx,
  id: Int,
  size: http.WithSlashes,
  new: NewName,
) -> TableView {
  stored = grade_tables.load(edit tx, Viewer(technician), id)
  if not stored.grades.sizes.has(size.text) { fail error.not_found("there's no such size") }
  if new.name == size.text { return stored.view() }

  table_saving.rename_size(edit tx, technician, id, size.text, new.name).view()
}
