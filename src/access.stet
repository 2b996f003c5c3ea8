// Who is calling, and which rows they may reach. A statement takes each table from one of these
// functions, so a handler can't forget whose rows they are.

import error
import json { Json }
import keys
import sql { Row }
import server/auth
import server/http
import server/row_ids
import server/tables
import server/verbs

// ## Callers

// In order of rank, since the library knows a role by its number.
pub type Role = buyer | technician | admin
pub Role is Json
pub Role is Row

const admin_rank = 2
claim admin_rank == Int(Role.admin)

pub type Technician = http.Staff<Text>  // An admin counts as one.
pub type Admin = verbs.HasRole<Text, admin_rank>

// Only a buyer: those of higher rank can't decide on a sample in a buyer's place.
pub check Buyer { id: Int }

pub Buyer is verbs.Caller<Text> {
  checks = ["buyer"]
  fn admit(take by: http.SignedIn<Text>, _: (), edit _: verbs.NoDatabase) -> Buyer {
    if by.role != Int(Role.buyer) { fail error.forbidden("only a buyer decides on a sample") }
    Buyer { id: account_id(by) }
  }
}

pub fn Buyer.viewer(self) -> Viewer { Viewer { only_buyer_id: @id } }

// Anyone who's signed in. Technicians see everything, and a buyer only their own styles.
pub check Viewer { only_buyer_id: Int? }

pub Viewer is verbs.Caller<Text> {
  checks = []
  fn admit(take by: http.SignedIn<Text>, _: (), edit _: verbs.NoDatabase) -> Viewer {
    Viewer { only_buyer_id: if by.role >= Int(Role.technician) { none } else { account_id(by) } }
  }
}

pub fn Viewer.new(_: Technician) -> Viewer { Viewer { only_buyer_id: none } }

fn account_id(caller: http.SignedIn<Text>) -> Int {
  caller.id.to_int() else panic("sign_in names a caller by their account's id")
}

// The first migration adds this account.
pub const first_admin_id = 1

data TokenOwner is Row { id: Int, role: Role }

// The first admin's token is a setting. Every other is stored, as its hash.
pub fn sign_in(request: http.SignInRequest, admin_token: keys.Key) -> auth.SignIn<Text> {
  proof = auth.verify_key("ADMIN_TOKEN", request.bearer(), admin_token) catch e {
    return auth.key_unavailable(e)
  }

  if proof is not none {
    return auth.by_proof_lookup(proof, _ => :found("{first_admin_id}", admin_rank))
  }

  auth.by_hash(request.bearer(), hash => {
    owner = Accounts.whole().find_by_token<TokenOwner>("token_hash", hash) else return :unknown
    :found("{owner.id}", Int(owner.role))
  })
}

// ## Tables

pub type Accounts {}

Accounts is tables.Shared {
  name = "account"
  fixed = ["role"]
}

pub fn accounts(_: Admin) -> sql.Writable<Accounts, sql.Everyone> { Accounts.rows() }

pub fn buyers(_: Technician) -> sql.Rows<Accounts> {
  Accounts.rows().where("role = 'buyer'").read_only()
}

pub type GradeTables {}
GradeTables is tables.Shared { name = "grade_table" }

pub GradeTables is row_ids.Table {
  Key = Int
  fn column() -> row_ids.Column { GradeTables.whole().ids_in("id") }
}

pub fn grade_tables(_: Technician) -> sql.Writable<GradeTables, sql.Everyone> { GradeTables.rows() }

pub type TableSizes {}
TableSizes is tables.Shared { name = "table_size" }

pub fn table_sizes(_: Technician) -> sql.Writable<TableSizes, sql.Everyone> { TableSizes.rows() }

pub type Styles {}

Styles is tables.Shared {
  name = "style"
  fixed = ["buyer_id"]
}

pub Styles is row_ids.Table {
  Key = Int
  fn column() -> row_ids.Column { Styles.whole().ids_in("id") }
}

pub fn styles(_: Technician) -> sql.Writable<Styles, sql.Everyone> { Styles.rows() }

pub type Orders {}

Orders is tables.Shared {
  name = "sample_order"
  fixed = ["style_id"]
}

pub Orders is row_ids.Table {
  Key = Int
  fn column() -> row_ids.Column { Orders.whole().ids_in("id") }
}

pub fn orders(_: Technician) -> sql.Writable<Orders, sql.Everyone> { Orders.rows() }

pub fn Buyer.orders(self) -> sql.Writable<Orders, sql.Everyone> { orders_of(@id) }

fn orders_of(buyer_id: Int) -> sql.Writable<Orders, sql.Everyone> {
  Orders.rows()
    .where("style_id in (select style.id from {Styles.rows()} where style.buyer_id = {buyer_id})")
}

// ## What a viewer may read

pub fn Viewer.styles(self) -> sql.Rows<Styles> {
  buyer_id = @only_buyer_id else return Styles.rows().read_only()
  Styles.rows().where("buyer_id = {buyer_id}").read_only()
}

// A buyer's styles are graded from these, though no route shows a buyer a whole table.
pub fn Viewer.grade_tables(self) -> sql.Rows<GradeTables> {
  if @only_buyer_id is none { return GradeTables.rows().read_only() }
  GradeTables.rows().where("id in (select style.table_id from {@styles()})").read_only()
}

pub fn Viewer.table_sizes(self) -> sql.Rows<TableSizes> {
  if @only_buyer_id is none { return TableSizes.rows().read_only() }
  TableSizes.rows().where("table_id in (select style.table_id from {@styles()})").read_only()
}

pub fn Viewer.orders(self) -> sql.Rows<Orders> {
  buyer_id = @only_buyer_id else return Orders.rows().read_only()
  orders_of(buyer_id).read_only()
}
