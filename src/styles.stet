// The routes that add and show styles, and how a style is loaded and saved.
import error
import json { Json }
import sql { Row }
import server/db { Page, Tx }
import server/http { Created }
import server/owned
import server/row
import server/row_ids { Id }
import server/verbs { Verbs }
import ./access { Styles, Technician, Viewer }
import ./errors
import ./grade_tables
import ./limits
import ./names { ByPoint, Name }
import ./rules/grading { GradeTable }
import ./rules/specs { ChartRow, Length, Point, Spec, Tolerance }

pub fn add_routes(edit router: http.Router<Text>) {
  router.change("POST /styles", add_style)
  router.read("GET /styles", list_styles)
  router.query("GET /styles/:id", show_style)
}

data GivenPoint { base_mm: Length, tolerance_mm: Tolerance }

fn points_of(given: ByPoint<GivenPoint>) -> Map<Text, Point> {
  names.map_values(given, point => Point {
    base_mm: point.base_mm,
    tolerance_mm: point.tolerance_mm,
  })
}

data NewStyle is Json {
  name: Name,
  buyer_id: Int,
  table_id: Int,
  base_size: Name,
  points: ByPoint<GivenPoint>,
}

fn add_style(technician: Technician, edit tx: Tx, new: NewStyle) -> Created<StyleView> {
  if tx.one<Int>("select id from {access.buyers(technician)} where id = {new.buyer_id}") is none {
    fail error.not_found("there's no such buyer")
  }

  grades = grade_tables.load(edit tx, Viewer(technician), new.table_id).grades
  spec = Spec { table_id: new.table_id, base_size: new.base_size, points: points_of(new.points) }
  spec.check(grades) catch e { fail errors.of(e) }
  check_room_in_table(edit tx, technician, new.table_id)

  added = row.required(tx.execute_one<StyleRow>("""
    insert into {access.styles(technician)} (name, buyer_id, table_id, base_size, points)
    values ({new.name}, {new.buyer_id}, {spec.table_id}, {spec.base_size}, {json.AsText(spec.points)})
    returning *
    """))
  Created(added.style().view(grades))
}

pub fn check_room_in_table(edit tx: Tx, technician: Technician, table_id: Int) {
  count =
    tx.one<Int>("select count(*) from {access.styles(technician)} where table_id = {table_id}")
  limits.check_room(row.required(count), limits.max_styles_per_table)
}

data ListedStyle is Json, Row { id: Int, name: Text, buyer_id: Int, table_id: Int, base_size: Text }
data Filter is http.Query { table_id: Int? = none }

fn list_styles(viewer: Viewer, filter: Filter, paging: owned.Wanted<100>) -> Page<ListedStyle> {
  var rows = viewer.styles()
  if filter.table_id is some(table_id) { rows = rows.where("table_id = {table_id}") }
  db.page<ListedStyle>(rows, "id", paging.page())
}

fn show_style(viewer: Viewer, edit tx: Tx, id: Int) -> StyleView {
  claim if succeeds {
    last load(id: id) returned (style, grades) and style.spec.is_charted_by(grades, result.sizes)
  }

  (style, grades) = load(edit tx, viewer, id)
  style.view(grades)
}

pub data StyleView is Json {
  id: Id<Styles>,
  name: Text,
  buyer_id: Int,
  table_id: Int,
  base_size: Text,
  points: Map<Text, Point>,
  sizes: List<ChartRow>,
}

pub StyleView is row_ids.Searchable { skip sizes }

pub fn Style.view(self, grades: GradeTable) -> StyleView {
  claim @spec.is_charted_by(grades, result.sizes)
  claim result.table_id == @spec.table_id
    and result.base_size == @spec.base_size
    and result.points == @spec.points

  StyleView {
    id: Id(@id),
    name: @name,
    buyer_id: @buyer_id,
    table_id: @spec.table_id,
    base_size: @spec.base_size,
    points: @spec.points,
    sizes: @spec.chart(grades),
  }
}

// ## Rows

pub data Style { id: Int, name: Text, buyer_id: Int, spec: Spec }

data StyleRow is Row { listed: ListedStyle, points: json.AsText<Map<Text, Point>> }

fn StyleRow.style(self) -> Style {
  ListedStyle { id, name, buyer_id, table_id, base_size } = @listed
  Style { id, name, buyer_id, spec: Spec { table_id, base_size, points: @points.value } }
}

// Returns a style and its table, or fails with 404 if the viewer can't see it.
pub fn load(edit tx: Tx, viewer: Viewer, id: Int) -> (Style, GradeTable) {
  claim if succeeds {
    last grade_tables.load(id: result.0.spec.table_id) returned stored
      and identical(stored.grades, result.1)
  }

  found = tx.find<StyleRow>(viewer.styles(), id) else fail error.not_found("there's no such style")
  grades = grade_tables.load(edit tx, viewer, found.listed.table_id).grades
  (found.style(), grades)
}

pub fn sharing_table(edit tx: Tx, technician: Technician, table_id: Int) -> List<Style> {
  rows = tx.all<StyleRow>(
    "select * from {access.styles(technician)} where table_id = {table_id} order by id"
  )
  rows.map(found => found.style())
}

pub fn save(edit tx: Tx, technician: Technician, id: Int, spec: Spec) {
  tx.must_change("""
    update {access.styles(technician)}
    set table_id = {spec.table_id}, base_size = {spec.base_size}, points = {json.AsText(spec.points)}
    where id = {id}
    """)
}
