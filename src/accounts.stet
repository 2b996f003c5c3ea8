// Admins add and list accounts, and hand out their tokens.
import error
import json { Json }
import sql { Row }
import server/auth
import server/db { Page, Tx }
import server/http
import server/owned
import server/row
import server/verbs { Verbs }
import ./access { Admin, Role, Technician }
import ./names { Name }
import ./writes { NoBody }

pub fn add_routes(edit router: http.Router<Text>) {
  router.change("POST /accounts", add_account)
  router.read("GET /accounts", list_accounts)
  router.read("GET /buyers", list_buyers)

  // A token is never stored, so a retry can't be sent the same one. It gets a new one.
  router.change("POST /accounts/:id/token", replace_token, key: :ignored)
}

data NewAccount is Json { name: Name, role: Role }

fn add_account(admin: Admin, edit tx: Tx, new: NewAccount) -> http.Response {
  token = auth.new_token()
  id = row.required(tx.execute_one<Int>("""
    insert into {access.accounts(admin)} (name, role, token_hash)
    values ({new.name}, {new.role}, {token.hash}) returning id
    """))
  http.json(201, json.object().put("id", id).finish()).with_token("token", token)
}

// The account's last token stops working.
fn replace_token(admin: Admin, edit tx: Tx, id: Int, _: NoBody) -> http.Response {
  if id == access.first_admin_id {
    fail error.conflict("change the ADMIN_TOKEN setting instead", code: "token_is_a_setting")
  }

  token = auth.new_token()
  tx.must_change("update {access.accounts(admin)} set token_hash = {token.hash} where id = {id}")
  http.json_with_token(201, "token", token)
}

data ListedAccount is Json, Row { id: Int, name: Text, role: Role }

fn list_accounts(admin: Admin, paging: owned.Wanted<100>) -> Page<ListedAccount> {
  db.page<ListedAccount>(access.accounts(admin), "id", paging.page())
}

data ListedBuyer is Json, Row { id: Int, name: Text }

fn list_buyers(technician: Technician, paging: owned.Wanted<100>) -> Page<ListedBuyer> {
  db.page<ListedBuyer>(access.buyers(technician), "id", paging.page())
}
