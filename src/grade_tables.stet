// The routes that add and show tables of steps, and how a table is loaded and saved.
import error
import json { Json }
import sql { Row }
import server/db { Page, Tx }
import server/http { Created }
import server/owned
import server/row
import server/row_ids { Id }
import server/verbs { Verbs }
import ./access { GradeTables, Technician, Viewer }
import ./errors
import ./limits { max_sizes }
import ./names { ByPoint, Name }
import ./rules/grading { GradeTable }
import ./rules/specs { max_mm }

pub fn add_routes(edit router: http.Router<Text>) {
  router.change("POST /tables", add_table)
  router.read("GET /tables", list_tables)
  router.query("GET /tables/:id", show_table)
}

pub type Step = Int where -max_mm <= it <= max_mm
type Sizes = List<Name> where 1 <= it.size <= max_sizes

data NewTable is Json { name: Name, sizes: Sizes, steps_mm: ByPoint<List<Step>> }
data ListedTable is Json, Row { id: Int, name: Text }

pub data TableView is Json {
  id: Id<GradeTables>,
  name: Text,
  sizes: List<Text>,
  steps_mm: Map<Text, List<Int>>,
}

fn add_table(technician: Technician, edit tx: Tx, new: NewTable) -> Created<TableView> {
  steps = names.map_values(new.steps_mm, given => given.map(step => Int(step)))
  grades = GradeTable(new.sizes, steps) catch e { fail errors.of(e) }
  id = row.required(tx.execute_one<Int>("""
    insert into {access.grade_tables(technician)} (name, steps)
    values ({new.name}, {json.AsText(grades.steps)}) returning id
    """))
  insert_sizes(edit tx, technician, id, grades.sizes)
  Created(StoredTable { id, name: new.name, grades }.view())
}

fn list_tables(technician: Technician, paging: owned.Wanted<100>) -> Page<ListedTable> {
  db.page<ListedTable>(access.grade_tables(technician), "id", paging.page())
}

fn show_table(technician: Technician, edit tx: Tx, id: Int) -> TableView {
  load(edit tx, Viewer(technician), id).view()
}

// ## Rows

pub data StoredTable { id: Int, name: Text, grades: GradeTable }

data TableRow is Row { name: Text, sizes: List<Text>, steps: json.AsText<Map<Text, List<Int>>> }
data SizeRow is Row { table_id: Int, position: Int, name: Text }

pub fn StoredTable.view(self) -> TableView {
  TableView { id: Id(@id), name: @name, sizes: @grades.sizes, steps_mm: @grades.steps }
}

// Fails with 404 if there's no such table.
pub fn load(edit tx: Tx, viewer: Viewer, id: Int) -> StoredTable {
  found = tx.one<TableRow>("""
    select name, steps, array(
      select name from {viewer.table_sizes()} where table_id = {id} order by position
    ) as sizes
    from {viewer.grade_tables()} where id = {id}
    """)
    else fail error.not_found("there's no such table")
  grades = GradeTable(found.sizes, found.steps.value) catch _ { panic("a saved table is valid") }
  StoredTable { id, name: found.name, grades }
}

pub fn save(edit tx: Tx, technician: Technician, stored: StoredTable) {
  tx.must_change("""
    update {access.grade_tables(technician)} set steps = {json.AsText(stored.grades.steps)}
    where id = {stored.id}
    """)
  tx.execute("delete from {access.table_sizes(technician)} where table_id = {stored.id}")
  insert_sizes(edit tx, technician, stored.id, stored.grades.sizes)
}

fn insert_sizes(edit tx: Tx, technician: Technician, table_id: Int, sizes: [Text]) {
  rows = List.filled_by(sizes.size, at => SizeRow { table_id, position: at, name: sizes[at] })
  _ = tx.insert_all(access.table_sizes(technician), rows)
}
