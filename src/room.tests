// What the scenes share: a server beside an empty database, a sampling room to start from, and what
// its people do. A scene goes in the file of its subject, with that subject's previews and races.
import json
import server/db { Schema }
import server/scenarios { Reply, TestClient, as_user }
import server/test_db
import ./database
import ./main

// ## The server

const admin_token: Str = "the admin's token for tests"

pub fn with_server(scene: fn()) {
  test_db.run(main.main, database.Migrations.steps, settings: ["ADMIN_TOKEN={admin_token}"], scene)
}

pub fn with_token(name: Str, token: Str) -> TestClient {
  as_user(name).with_header("authorization", "Bearer {token}")
}

pub fn admin() -> TestClient { with_token("admin", admin_token) }

// Returns the account's id, and a client that's signed in to it.
pub fn add_account(name: Str, role: Str) -> (Int, TestClient) {
  added = admin().post("/accounts", json.object().put("name", name).put("role", role).finish())
  (added.int_at("id"), with_token(name, added.text_at("token")))
}

// ## The room

pub const tops: Str =
  `{"name":"Tops","sizes":["S","M","L","XL"],"steps_mm":{"chest":[40,50,60],"sleeve":[7,0,-3]}}`

// In the tops, its chest measures 480, 520, 570 and 630, and its sleeve 593, 600, 600 and 597.
pub const shirt: Str = `{"name":"Shirt","buyer_id":3,"table_id":1,"base_size":"M","points":`
  + `{"chest":{"base_mm":520,"tolerance_mm":10},"sleeve":{"base_mm":600,"tolerance_mm":5}}}`

// In the tops, its chest measures 560, 600, 650 and 710. It has no sleeve.
const vest: Str = `{"name":"Vest","buyer_id":4,"table_id":1,"base_size":"L","points":`
  + `{"chest":{"base_mm":650,"tolerance_mm":15}}}`

const vest_id = 2

// Tess is a technician. Bo buys the shirt, which is style 1, and Cy buys the vest, style 2. Any
// style that a scene adds is another of Bo's shirts.
pub data People { tess: TestClient, bo: TestClient, cy: TestClient }

// The JSON for table 1, and for the two styles that share it.
pub data Figures { table: Text = tops, shirt: Text = shirt, vest: Text = vest }

// For a scene in which the sleeve has to differ in every size. It grows by 10 mm a size, and is
// allowed 10 either way. The vest is based on XL, so its chest measures 550, 590, 640 and 700.
pub const even_sleeves = Figures {
  table: tops.replace("[7,0,-3]", "[10,10,10]"),
  shirt: shirt.replace(`"tolerance_mm":5`, `"tolerance_mm":10`),
  vest: `{"name":"Vest","buyer_id":4,"table_id":1,"base_size":"XL","points":`
    + `{"chest":{"base_mm":700,"tolerance_mm":10}}}`,
}

// Adds the people, the tops, the shirt and the vest.
pub fn furnish(figures: Figures = Figures {}) -> People {
  tess = add_account("tess", "technician").1
  people = People { tess, bo: add_account("bo", "buyer").1, cy: add_account("cy", "buyer").1 }
  people.add_table(figures.table)
  people.add_style(figures.shirt)
  people.add_style(figures.vest)
  people
}

pub fn with_room(figures: Figures = Figures {}, scene: fn(People)) {
  with_server(() => scene(furnish(figures)))
}

// ## More tables

// The tops with other chest steps, such as "[40,90,60]".
pub fn tops_with(chest_steps: Str) -> Text { tops.replace("[40,50,60]", chest_steps) }

// Its L and XL are 40 mm further from M than those of the tops.
pub const roomy: Text = tops_with("[40,90,60]")

// Its 42 is 10 mm further from 40 than the tops' L is from M.
pub const numbered: Str =
  `{"name":"Numbered","sizes":["38","40","42"],"steps_mm":{"chest":[40,60],"sleeve":[5,0]}}`

pub const to_numbered: Str = `{"table_id":2,"size_map":{"S":"38","M":"40","L":"42","XL":null}}`

// ## What people do

pub fn People.add_table(self, table: Str) { expect @tess.post("/tables", table).status() == 201 }
pub fn People.add_style(self, style: Str) { expect @tess.post("/styles", style).status() == 201 }

pub fn People.order(self, style_id: Int, size: Str) -> Reply {
  @tess.post("/orders", json.object().put("style_id", style_id).put("size", size).finish())
}

// This is within the shirt's tolerance in each of the tops' sizes.
const usual_sleeve = 597

// Pass none as a vest's sleeve.
pub fn People.measure(self, order_id: Int, chest: Int, sleeve: Int? = usual_sleeve) -> Reply {
  var measured = json.object().put("chest", chest)
  if sleeve is some(mm) { measured = measured.put("sleeve", mm) }
  body = json.object().object("measured_mm", measured).finish()
  @tess.put("/orders/{order_id}/measurements", body)
}

// Orders a sample and measures it, and returns its id.
pub fn People.add_measured(self, style_id: Int, size: Str, chest: Int) -> Int {
  id = @order(style_id, size).int_at("id")
  expect @measure(id, chest, if style_id == vest_id { none } else { usual_sleeve }).status() == 200
  id
}

// The same, and then the style's buyer approves it.
pub fn People.add_approved(self, style_id: Int, size: Str, chest: Int) {
  id = @add_measured(style_id, size, chest)
  buyer = if style_id == vest_id { @cy } else { @bo }
  expect buyer.post("/orders/{id}/approve", "").text_at("status") == "approved"
}

// Adds an order in each of the shirt's sizes. Order 1 is an approved S, 2 is an L that's only
// ordered, 3 is an approved XL, and 4 is a measured M.
pub fn People.order_each_size(self) {
  @add_approved(1, "S", 480)
  expect @order(1, "L").status() == 201
  @add_approved(1, "XL", 630)
  _ = @add_measured(1, "M", 522)
}

pub fn People.revise_chest(self, style_id: Int, base_size: Str, mm: Int, tolerance: Int) -> Reply {
  point = json.object().put("base_mm", mm).put("tolerance_mm", tolerance)
  points = json.object().object("chest", point)
  revision = json.object().put("base_size", base_size).object("points", points)
  @tess.patch("/styles/{style_id}/points", revision.finish())
}

// ## What came of it

// A refusal's status and code, and the size or the point that it names, if any.
pub fn refusal(reply: Reply) -> Text {
  field = json.parse(reply.body).at("field").opt_text().map(name => " {name}") else ""
  "{reply.status()} {reply.text_at("code")}{field}"
}

// The chest of each size in a reply that shows a style, as in "S=480 M=520".
pub fn chests(style: Reply) -> Text {
  List
    .filled_by(style.int_at("sizes.size"), at => {
      "{style.text_at("sizes.{at}.size")}={style.int_at("sizes.{at}.measurements_mm.chest")}"
    })
    .join(" ")
}

// The orders that a reply lists as lapsed, as unlinked if it's a rework's, and as changed but open.
pub fn order_lists(reply: Reply) -> Text {
  ["lapsed_order_ids", "unlinked_order_ids", "changed_open_order_ids"]
    .filter(list => reply.contains(list))
    .map(list => reply.json_at(list))
    .join(" ")
}

// The orders that someone is shown, as in "M=approved (XL)=lapsed", where XL is unlinked.
pub fn orders_seen(viewer: TestClient) -> Text {
  listed = json.parse(viewer.get("/orders").body)
  listed.at("items")
    .items()
    .map(order => {
      size = order.at("size").text()
      shown = if order.at("is_linked").bool() { "{size}" } else { "({size})" }
      "{shown}={order.at("status").text()}"
    })
    .join(" ")
}

// All that's saved of the room, to compare before and after a request.
pub fn saved_rows() -> List<List<Text?>> {
  test_db.rows("""
    select account::text from account
    union all select grade_table::text from grade_table
    union all select table_size::text from table_size
    union all select style::text from style
    union all select sample_order::text from sample_order
    order by 1
    """)
}
