// What the scenes share: a server beside an empty database, and the people of a sampling room.
import json
import server/db { Schema }
import server/scenarios { Reply, TestClient, as_user }
import server/test_db
import ./database
import ./main

const admin_token: Str = "the admin's token for tests"

pub fn with_server(scene: fn()) {
  test_db.run(main.main, database.Migrations.steps, settings: ["ADMIN_TOKEN={admin_token}"], scene)
}

pub fn with_token(name: Str, token: Str) -> TestClient {
  as_user(name).with_header("authorization", "Bearer {token}")
}

pub fn admin() -> TestClient { with_token("admin", admin_token) }

// Returns the account's id, and a client that's signed in to it.
pub fn add_account(name: Str, role: Str) -> (Int, TestClient) {
  added = admin().post("/accounts", json.object().put("name", name).put("role", role).finish())
  (added.int_at("id"), with_token(name, added.text_at("token")))
}

pub const tops: Str =
  `{"name":"Tops","sizes":["S","M","L","XL"],"steps_mm":{"chest":[40,50,60],"sleeve":[7,0,-3]}}`

// A refusal's status and code, and the size or the point that it names.
pub fn refusal(reply: Reply) -> Text {
  "{reply.status()} {reply.text_at("code")} {reply.text_at("field")}"
}

pub const shirt: Str = `{"name":"Shirt","buyer_id":3,"table_id":1,"base_size":"M","points":`
  + `{"chest":{"base_mm":520,"tolerance_mm":10},"sleeve":{"base_mm":600,"tolerance_mm":5}}}`

const vest: Str = `{"name":"Vest","buyer_id":4,"table_id":1,"base_size":"L","points":`
  + `{"chest":{"base_mm":650,"tolerance_mm":15}}}`

// Tess is a technician. Bo buys the shirt, which is style 1, and Cy buys the vest, style 2.
pub data People { tess: TestClient, bo: TestClient, cy: TestClient }

// Adds the people, and the shirt and the vest, which share table 1, the tops.
pub fn furnish() -> People {
  tess = add_account("tess", "technician").1
  people = People { tess, bo: add_account("bo", "buyer").1, cy: add_account("cy", "buyer").1 }
  expect people.tess.post("/tables", tops).status() == 201
  for style in [shirt, vest] { expect people.tess.post("/styles", style).status() == 201 }
  people
}

pub fn with_room(scene: fn(People)) { with_server(() => scene(furnish())) }

// The chest of each size in a reply that shows a style, as in "S=480 M=520".
pub fn chests(style: Reply) -> Text {
  List
    .filled_by(style.int_at("sizes.size"), at => {
      "{style.text_at("sizes.{at}.size")}={style.int_at("sizes.{at}.measurements_mm.chest")}"
    })
    .join(" ")
}

pub fn People.order(self, style_id: Int, size: Str) -> Reply {
  @tess.post("/orders", json.object().put("style_id", style_id).put("size", size).finish())
}

// The sleeve is within tolerance in each of the tops' sizes.
pub fn People.measure_shirt(self, order_id: Int, chest: Int) -> Reply {
  measured = json.object().put("chest", chest).put("sleeve", 597)
  @tess.put(
    "/orders/{order_id}/measurements",
    json.object().object("measured_mm", measured).finish(),
  )
}

pub fn People.approve_shirt(self, size: Str, chest: Int) {
  id = @order(1, size).int_at("id")
  _ = @measure_shirt(id, chest)
  expect @bo.post("/orders/{id}/approve", "").text_at("status") == "approved"
}

pub fn People.approve_vest(self, size: Str, chest: Int) {
  id = @order(2, size).int_at("id")
  measured = json.object().object("measured_mm", json.object().put("chest", chest))
  _ = @tess.put("/orders/{id}/measurements", measured.finish())
  expect @cy.post("/orders/{id}/approve", "").text_at("status") == "approved"
}

// The shirt's orders as its buyer sees them, as in "M=approved (XL)=lapsed", where XL is unlinked.
pub fn People.shirt_orders(self) -> Text {
  listed = json.parse(@bo.get("/orders").body)
  listed.at("items")
    .items()
    .map(order => {
      size = order.at("size").text()
      shown = if order.at("is_linked").bool() { "{size}" } else { "({size})" }
      "{shown}={order.at("status").text()}"
    })
    .join(" ")
}

pub fn People.revise_shirt(self, base_size: Str, chest: Int, tolerance: Int) -> Reply {
  point = json.object().put("base_mm", chest).put("tolerance_mm", tolerance)
  points = json.object().object("chest", point)
  revision = json.object().put("base_size", base_size).object("points", points)
  @tess.patch("/styles/1/points", revision.finish())
}

// A second table. Its 42 is 10 mm further from 40 than the tops' L is from M.
pub const numbered: Str =
  `{"name":"Numbered","sizes":["38","40","42"],"steps_mm":{"chest":[40,60],"sleeve":[5,0]}}`

pub const to_numbered: Str = `{"table_id":2,"size_map":{"S":"38","M":"40","L":"42","XL":null}}`
