// What the scenes share: a server beside an empty database, and the people of a sampling room.
import json
import server/db { Schema }
import server/scenarios { Reply, TestClient, as_user }
import server/test_db
import ./database
import ./main

const admin_token: Str = "the admin's token for tests"

pub fn with_server(scene: fn()) {
  test_db.run(main.main, database.Migrations.steps, settings: ["ADMIN_TOKEN={admin_token}"], scene)
}

pub fn with_token(name: Str, token: Str) -> TestClient {
  as_user(name).with_header("authorization", "Bearer {token}")
}

pub fn admin() -> TestClient { with_token("admin", admin_token) }

// Returns the account's id, and a client that's signed in to it.
pub fn add_account(name: Str, role: Str) -> (Int, TestClient) {
  added = admin().post("/accounts", json.object().put("name", name).put("role", role).finish())
  (added.int_at("id"), with_token(name, added.text_at("token")))
}

pub const tops: Str =
  `{"name":"Tops","sizes":["S","M","L","XL"],"steps_mm":{"chest":[40,50,60],"sleeve":[7,0,-3]}}`

// A refusal's status and code, and the size or the point that it names.
pub fn refusal(reply: Reply) -> Text {
  "{reply.status()} {reply.text_at("code")} {reply.text_at("field")}"
}
