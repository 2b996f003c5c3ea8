// Who is calling, and which rows they may reach. A statement takes each table from one of these
// functions, so a handler can't forget whose rows they are.

import json { Json }
import keys
import sql { Row }
import server/auth
import server/http
import server/row_ids
import server/tables
import server/verbs

// ## Callers

// In order of rank, since the library knows a role by its number.
pub type Role = buyer | technician | admin
pub Role is Json
pub Role is Row

const admin_rank = 2
claim admin_rank == Int(Role.admin)

pub type Technician = http.Staff<Text>  // An admin counts as one.
pub type Admin = verbs.HasRole<Text, admin_rank>

// The first migration adds this account.
const admin_id: Str = "1"

data TokenOwner is Row { id: Int, role: Role }

// The first admin's token is a setting. Every other is stored, as its hash.
pub fn sign_in(request: http.SignInRequest, admin_token: keys.Key) -> auth.SignIn<Text> {
  proof = auth.verify_key("ADMIN_TOKEN", request.bearer(), admin_token) catch e {
    return auth.key_unavailable(e)
  }

  if proof is not none {
    return auth.by_proof_lookup(proof, _ => :found(copy admin_id, admin_rank))
  }

  auth.by_hash(request.bearer(), hash => {
    owner = Accounts.whole().find_by_token<TokenOwner>("token_hash", hash) else return :unknown
    :found("{owner.id}", Int(owner.role))
  })
}

// ## Tables

pub type Accounts {}

Accounts is tables.Shared {
  name = "account"
  fixed = ["role"]
}

pub fn accounts(_: Admin) -> sql.Writable<Accounts, sql.Everyone> { Accounts.rows() }

pub fn buyers(_: Technician) -> sql.Rows<Accounts> {
  Accounts.rows().where("role = 'buyer'").read_only()
}

pub type GradeTables {}
GradeTables is tables.Shared { name = "grade_table" }

pub GradeTables is row_ids.Table {
  Key = Int
  fn column() -> row_ids.Column { GradeTables.whole().ids_in("id") }
}

pub fn grade_tables(_: Technician) -> sql.Writable<GradeTables, sql.Everyone> { GradeTables.rows() }

pub type TableSizes {}
TableSizes is tables.Shared { name = "table_size" }

pub fn table_sizes(_: Technician) -> sql.Writable<TableSizes, sql.Everyone> { TableSizes.rows() }
