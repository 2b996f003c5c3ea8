// The routes for sample orders, and how an order is loaded and saved.
import error
import json { Json }
import sql { Row }
import server/db { Page, Tx }
import server/http { Created }
import server/owned
import server/row
import server/row_ids { Id }
import server/verbs { Verbs }
import ./access { Buyer, Orders, Technician, Viewer }
import ./errors
import ./limits
import ./names { ByPoint, Name }
import ./rules/grading { GradeTable }
import ./rules/refusals { Refusal }
import ./rules/samples { Deviation, OrderSummary, Sample, Status }
import ./rules/specs { Length, Spec }
import ./styles { Style }
import ./writes { NoBody }

pub fn add_routes(edit router: http.Router<Text>) {
  router.change("POST /orders", add_order)
  router.query("GET /orders", list_orders)
  router.query("GET /orders/:id", show_order)
  router.change("PUT /orders/:id/measurements", measure)
  router.change("POST /orders/:id/cancel", cancel)
  router.change("POST /orders/:id/reject", reject)

  // A repeat isn't sent the first reply, since the approval may have lapsed by then.
  router.change_then("POST /orders/:id/approve", approve, show_approval)
}

data NewOrder is Json { style_id: Int, size: Name }

fn add_order(technician: Technician, edit tx: Tx, new: NewOrder) -> Created<OrderView> {
  (style, grades) = styles.load(edit tx, Viewer(technician), new.style_id)
  if not grades.sizes.has(new.size) { fail errors.of(:unknown_size(new.size)) }

  orders = access.orders(technician)
  count = row.required(tx.one<Int>("select count(*) from {orders} where style_id = {style.id}"))
  limits.check_room(count, limits.max_orders_per_style)

  added = row.required(tx.execute_one<OrderRow>("""
    insert into {orders} (style_id, table_id, size)
    values ({style.id}, {style.spec.table_id}, {new.size}) returning *
    """))
  Created(added.order().view(style.spec, grades))
}

data Measurements is Json { measured_mm: ByPoint<Length> }

fn measure(technician: Technician, edit tx: Tx, id: Int, given: Measurements) -> OrderView {
  viewer = Viewer(technician)
  updated = update(edit tx, viewer, access.orders(technician), id, (sample, spec, _) => {
    sample.measure(spec, names.map_values(given.measured_mm, mm => Int(mm)))
  })

  updated.view()
}

fn cancel(technician: Technician, edit tx: Tx, id: Int, _: NoBody) -> OrderView {
  updated = update(edit tx, Viewer(technician), access.orders(technician), id, (sample, _, _) => {
    sample.cancel()
  })

  updated.view()
}

fn approve(buyer: Buyer, edit tx: Tx, id: Int, _: NoBody) -> http.Noted<db.NoNote, Int> {
  order = update(edit tx, buyer.viewer(), buyer.orders(), id, Sample.approve).order
  alike = approved_rows(buyer.orders(), order.style_id, order.sample.table_id, order.sample.size)
  others = tx.one<Int>("select count(*) from {alike} where id <> {id}")
  limits.check_room(row.required(others), limits.max_approvals_per_size)
  http.Noted { note: (), reply: id }
}

fn show_approval(buyer: Buyer, edit tx: Tx, id: Int) -> OrderView? {
  show_order(buyer.viewer(), edit tx, id)
}

fn reject(buyer: Buyer, edit tx: Tx, id: Int, _: NoBody) -> OrderView {
  update(edit tx, buyer.viewer(), buyer.orders(), id, (sample, _, _) => sample.reject()).view()
}

// An order as it's now saved, with its style's specification and table.
data SavedOrder { order: Order, spec: Spec, grades: GradeTable }

fn SavedOrder.view(self) -> OrderView { @order.view(@spec, @grades) }

// Applies a rule to one order's sample, under its style's present specification.
fn update(
  edit tx: Tx,
  viewer: Viewer,
  orders: WritableOrders,
  id: Int,
  rule: fn(edit Sample, Spec, GradeTable) fails Refusal,
) -> SavedOrder {
  claim before save(_, _, saved_id, sample) {
    saved_id == id
      and last load(id: id) returned was
      and last styles.load(id: was.style_id) returned (style, grades)
      and samples.keeps_approvals(was.sample, sample, style.spec, grades)
  }

  // These rules mustn't relink a sample, since one that's unlinked is outside no tolerance.
  claim before save(_, _, _, sample) {
    last load(id: id) returned was
      and sample.table_id == was.sample.table_id
      and sample.size == was.sample.size
  }

  var order = load(edit tx, viewer, id)
  (style, grades) = styles.load(edit tx, viewer, order.style_id)
  rule(edit order.sample, style.spec, grades) catch e { fail errors.of(e) }
  save(edit tx, orders, id, order.sample)
  SavedOrder { order, spec: style.spec, grades }
}

fn show_order(viewer: Viewer, edit tx: Tx, id: Int) -> OrderView {
  order = load(edit tx, viewer, id)
  (style, grades) = styles.load(edit tx, viewer, order.style_id)
  order.view(style.spec, grades)
}

data Filter is http.Query { style_id: Int? = none, status: Status? = none }

fn list_orders(
  viewer: Viewer,
  edit tx: Tx,
  filter: Filter,
  paging: owned.Wanted<100>,
) -> Page<OrderView> {
  var rows = viewer.orders()
  if filter.style_id is some(style_id) { rows = rows.where("style_id = {style_id}") }
  if filter.status is some(status) { rows = rows.where("status = {status}") }
  page = tx.page<OrderRow>(rows, "id", paging.page())

  var loaded = Map<Int, (Style, GradeTable)>(), items = List<OrderView>()
  for found in page.items {
    (style, grades) =
      loaded.get_or_insert_by(found.style_id, () => styles.load(edit tx, viewer, found.style_id))
    items.push(found.order().view(style.spec, grades))
  }

  Page { items, next: page.next }
}

data OrderView is Json {
  id: Id<Orders>,
  style_id: Int,
  size: Text,
  is_linked: Bool,
  status: Status,
  measured_mm: Map<Text, Int>,
  deviations: List<Deviation>,
}

OrderView is row_ids.Searchable { skip deviations }

fn Order.view(self, spec: Spec, grades: GradeTable) -> OrderView {
  claim result.size == @sample.size
    and result.status == @sample.status
    and result.measured_mm == @sample.measured
  claim @sample.deviates_by(spec, grades, result.deviations)

  OrderView {
    id: Id(@id),
    style_id: @style_id,
    size: @sample.size,
    is_linked: @sample.is_linked(spec, grades),
    status: @sample.status,
    measured_mm: @sample.measured,
    deviations: @sample.deviations(spec, grades),
  }
}

// Checks a style's approvals against its new specification, and returns the ids of those that
// lapse. If the change only affects one size, pass that.
pub fn recheck(
  edit tx: Tx,
  technician: Technician,
  style_id: Int,
  spec: Spec,
  grades: GradeTable,
  only_size: Str? = none,
) -> List<Int> {
  claim before mark_lapsed(_, _, ids) {
    last approvals(style_id: style_id, table_id: spec.table_id, only_size: only_size) returned found
      and ids == lapsing(found, spec, grades)
  }

  claim if succeeds {
    last approvals(style_id: style_id, table_id: spec.table_id, only_size: only_size) returned found
      and result == lapsing(found, spec, grades)
      and (result.is_empty() or mark_lapsed returned _)
  }

  lapsed = misfits(edit tx, technician, style_id, spec, grades, only_size)
  if not lapsed.is_empty() { mark_lapsed(edit tx, technician, lapsed) }
  lapsed
}

// The ids of the approvals that `recheck` would lapse.
pub fn misfits(
  edit tx: Tx,
  technician: Technician,
  style_id: Int,
  spec: Spec,
  grades: GradeTable,
  only_size: Str? = none,
) -> List<Int> {
  claim if succeeds {
    last approvals(style_id: style_id, table_id: spec.table_id, only_size: only_size) returned found
      and result == lapsing(found, spec, grades)
  }

  var ids = List<Int>()
  for order in approvals(edit tx, technician, style_id, spec.table_id, only_size) {
    var sample = copy order.sample
    sample.recheck(spec, grades)
    if sample.status != order.sample.status { ids.push(order.id) }
  }

  ids
}

// The ids of the approved orders that are outside tolerance.
spec fn lapsing(orders: [Order], spec: Spec, grades: GradeTable) -> [Int] {
  orders
    .filter(order => order.sample.status == :approved and order.sample.is_outside(spec, grades))
    .map(order => order.id)
}

// ## Rows

type WritableOrders = sql.Writable<Orders, sql.Everyone>

pub data Order { id: Int, style_id: Int, sample: Sample }

pub fn Order.summary(self) -> OrderSummary {
  Sample { table_id, size, status, .. } = @sample
  OrderSummary { id: @id, style_id: @style_id, table_id, size, status }
}

data OrderRow is Row {
  id: Int,
  style_id: Int,
  table_id: Int,
  size: Text,
  status: Status,
  measured: json.AsText<Map<Text, Int>>,
}

fn OrderRow.order(self) -> Order {
  sample = Sample { table_id: @table_id, size: @size, status: @status, measured: @measured.value }
  Order { id: @id, style_id: @style_id, sample }
}

fn load(edit tx: Tx, viewer: Viewer, id: Int) -> Order {
  error.found(tx.find<OrderRow>(viewer.orders(), id)).order()
}

pub fn of_style(edit tx: Tx, technician: Technician, style_id: Int) -> List<Order> {
  rows = tx.all<OrderRow>(
    "select * from {access.orders(technician)} where style_id = {style_id} order by id"
  )
  rows.map(found => found.order())
}

// A size's name only means something in one table, and a style may have left approvals in others.
fn approved_rows(
  orders: WritableOrders,
  style_id: Int,
  table_id: Int,
  only_size: Str?,
) -> WritableOrders {
  rows = orders.where("style_id = {style_id} and table_id = {table_id} and status = 'approved'")
  size = only_size else return rows
  rows.where("size = {size}")
}

fn approvals(
  edit tx: Tx,
  technician: Technician,
  style_id: Int,
  table_id: Int,
  only_size: Str?,
) -> List<Order> {
  rows = approved_rows(access.orders(technician), style_id, table_id, only_size)
  tx.all<OrderRow>("select * from {rows} order by id").map(found => found.order())
}

pub fn mark_lapsed(edit tx: Tx, technician: Technician, ids: [Int]) {
  tx.execute("update {access.orders(technician)} set status = 'lapsed' where id = any({ids})")
}

pub fn save(edit tx: Tx, orders: WritableOrders, id: Int, sample: Sample) {
  Sample { table_id, size, status, measured } = sample
  tx.must_change("""
    update {orders}
    set table_id = {table_id}, size = {size}, status = {status}, measured = {json.AsText(measured)}
    where id = {id}
    """)
}

// This goes by the order's table and not by its style's, so it finds those that were left behind.
pub fn rename_size(edit tx: Tx, technician: Technician, table_id: Int, from: Str, to: Str) {
  tx.execute("""
    update {access.orders(technician)} set size = {to} where table_id = {table_id} and size = {from}
    """)
}

// Whether `rename_size` would find an order in this size, whatever its status.
pub fn has_any(edit tx: Tx, technician: Technician, table_id: Int, size: Str) -> Bool {
  found = tx.one<Int>("""
    select id from {access.orders(technician)} where table_id = {table_id} and size = {size} limit 1
    """)
  found is not none
}

// Whether any of the styles that share the table has an open order in this size.
pub fn has_open(edit tx: Tx, technician: Technician, table_id: Int, size: Str) -> Bool {
  found = tx.one<Int>("""
    select id from {access.orders(technician)}
    where open_table_id = {table_id} and size = {size} limit 1
    """)
  found is not none
}

// A style's open orders, by rising id.
pub fn open_of_style(edit tx: Tx, technician: Technician, style_id: Int) -> List<OrderSummary> {
  tx.all<OrderSummary>("""
    select id, style_id, table_id, size, status from {access.orders(technician)}
    where style_id = {style_id} and open_table_id is not null order by id
    """)
}

// The open or approved orders of all the styles that share the table, by rising id. Fails with 409
// if there are too many.
pub fn active(edit tx: Tx, technician: Technician, table_id: Int) -> List<OrderSummary> {
  found = tx.all<OrderSummary>("""
    select id, style_id, table_id, size, status from {access.orders(technician)}
    where (open_table_id is not null or status = 'approved')
      and style_id in (select style.id from {access.styles(technician)} where style.table_id = {table_id})
    order by id limit {limits.max_active_orders + 1}
    """)
  if found.size > limits.max_active_orders { fail limits.reached(limits.max_active_orders) }
  found
}
