// Reworks of several changes, and previews. Most scenes start from the same two styles and three
// orders.
import server/scenarios { Reply }
import ./room { People, chests, refusal }

with scenarios

const tops: Str =
  `{"name":"Tops","sizes":["S","M","L","XL"],"steps_mm":{"chest":[40,50,60],"sleeve":[10,10,10]}}`

// Its chest measures 480, 520, 570 and 630.
const vest: Str = `{"name":"Vest","buyer_id":3,"table_id":1,"base_size":"M","points":`
  + `{"chest":{"base_mm":520,"tolerance_mm":10}}}`

// Its chest measures 550, 590, 640 and 700, and its sleeve 600, 610, 620 and 630.
const coat: Str = `{"name":"Coat","buyer_id":3,"table_id":1,"base_size":"XL","points":`
  + `{"chest":{"base_mm":700,"tolerance_mm":10},"sleeve":{"base_mm":630,"tolerance_mm":5}}}`

fn measure(people: People, style_id: Int, size: Str, measured: Str) -> Int {
  id = people.order(style_id, size).int_at("id")
  _ = people.tess.put("/orders/{id}/measurements", `{"measured_mm":` + measured + "}")
  id
}

fn approve(people: People, style_id: Int, size: Str, measured: Str) {
  id = measure(people, style_id, size, measured)
  expect people.bo.post("/orders/{id}/approve", "").text_at("status") == "approved"
}

// Bo buys both styles, and has approved orders 1 and 2. Order 3 is open.
fn with_orders(scene: fn(People)) {
  room.with_server(() => {
    tess = room.add_account("tess", "technician").1
    bo = room.add_account("bo", "buyer").1
    people = People { tess, bo, cy: bo }
    expect people.tess.post("/tables", tops).status() == 201
    for style in [vest, coat] { expect people.tess.post("/styles", style).status() == 201 }
    approve(people, 1, "XL", `{"chest":638}`)
    approve(people, 2, "M", `{"chest":590,"sleeve":610}`)
    expect people.order(2, "L").status() == 201
    scene(people)
  })
}

// All that can be read of the table, its styles and their orders.
fn everything(people: People) -> List<Text> {
  var bodies = List<Text>()
  for path in ["/tables/1", "/styles/1", "/styles/2", "/orders"] {
    bodies.push(people.tess.get(path).body)
  }

  bodies
}

fn as_preview(body: Str) -> Text { `{"preview":true,` + body[1..] }

// ## Revisions and moves

const tighter: Str = `{"base_size":"M","points":{"chest":{"base_mm":520,"tolerance_mm":5}}}`

test "a revision's preview shows what it would lapse, and changes nothing" {
  with_orders(people => {
    before = everything(people)
    preview = people.tess.patch("/styles/1/points", as_preview(tighter))
    expect preview.int_at("points.chest.tolerance_mm") == 5
    expect preview.json_at("lapsed_order_ids") == "[1]"
    expect everything(people) == before
    expect people.tess.patch("/styles/1/points", tighter).body == preview.body
  })
}

test "a move's preview shows what it would lapse, and changes nothing" {
  with_orders(people => {
    _ = people.tess.post("/tables", tops.replace("[40,50,60]", "[40,50,40]"))
    before = everything(people)
    preview = people.tess.post("/styles/1/move", `{"table_id":2,"preview":true}`)
    expect preview.int_at("table_id") == 2 and chests(preview) == "S=480 M=520 L=570 XL=610"
    expect preview.json_at("lapsed_order_ids") == "[1]"
    expect everything(people) == before
    expect people.tess.post("/styles/1/move", `{"table_id":2,"preview":false}`).body == preview.body
    expect people.bo.get("/orders/1").text_at("status") == "lapsed"
  })
}

test "the preview of a revision or a move is refused as the real one is, and takes no may_lapse" {
  with_orders(people => {
    revision = people.tess.patch("/styles/2/points", as_preview(tighter))
    expect refusal(revision) == "409 not_the_base M"
    move = people.tess.post("/styles/1/move", `{"table_id":1,"preview":true}`)
    expect move.status() == 409 and move.text_at("code") == "same_table"

    expect people.tess.patch("/styles/1/points", `{"may_lapse":[1],` + tighter[1..]).status() == 400
    expect people.tess.post("/styles/1/move", `{"table_id":1,"may_lapse":[1]}`).status() == 400
  })
}

test "a preview leaves its idempotency key unused" {
  with_orders(people => {
    tess = people.tess.with_header("idempotency-key", "tighter")
    expect tess.patch("/styles/1/points", as_preview(tighter)).json_at("lapsed_order_ids") == "[1]"
    approve(people, 1, "S", `{"chest":488}`)
    for body in [as_preview(tighter), tighter, tighter] {
      expect tess.patch("/styles/1/points", body).json_at("lapsed_order_ids") == "[1,4]"
    }

    expect tess.patch("/styles/1/points", as_preview(tighter)).text_at("code") == "key_reused"
  })
}
