// A small room that several files' scenes start from: three tables, one style and four orders.
import json
import server/scenarios { Reply }
import ./room { People }

const tables: List<Text> = [
  `{"name":"Tops","sizes":["S","M","L","XL"],"steps_mm":{"chest":[40,50,60]}}`,
  `{"name":"Roomy","sizes":["S","M","L","XL"],"steps_mm":{"chest":[40,90,60]}}`,
  `{"name":"Numbered","sizes":["36","38","40","42"],"steps_mm":{"chest":[40,50,60]}}`,
]

// Its chest measures 480, 520, 570 and 630.
pub const style: Str = `{"name":"Vest","buyer_id":3,"table_id":1,"base_size":"M","points":`
  + `{"chest":{"base_mm":520,"tolerance_mm":10}}}`

pub fn measure(people: People, order_id: Int, chest: Int) -> Reply {
  measured = json.object().object("measured_mm", json.object().put("chest", chest))
  people.tess.put("/orders/{order_id}/measurements", measured.finish())
}

// Order 1 is an S that's approved at 480, unless it's canceled. Order 2 is an L that's only
// ordered, 3 is an XL that's approved at 630, and 4 is an M that's measured at 522.
pub fn with_orders(is_first_canceled: Bool = false, scene: fn(People)) {
  room.with_server(() => {
    tess = room.add_account("Tess", "technician").1
    bo = room.add_account("Bo", "buyer").1
    people = People { tess, bo, cy: bo }
    for table in tables { expect people.tess.post("/tables", table).status() == 201 }
    expect people.tess.post("/styles", style).status() == 201

    for size in ["S", "L", "XL", "M"] { expect people.order(1, size).status() == 201 }
    for (id, chest) in [(1, 480), (3, 630), (4, 522)] {
      expect measure(people, id, chest).status() == 200
    }

    expect people.bo.post("/orders/3/approve", "").status() == 200
    if is_first_canceled {
      expect people.tess.post("/orders/1/cancel", "").status() == 200
    } else {
      expect people.bo.post("/orders/1/approve", "").status() == 200
    }

    scene(people)
  })
}

// All that Tess and Bo can read.
pub fn everything(people: People) -> List<Text> {
  var bodies: List<Text> = [people.bo.get("/orders").body]
  for path in [
    "/buyers", "/tables", "/tables/1", "/tables/2", "/tables/3", "/styles", "/styles/1",
  ] {
    bodies.push(people.tess.get(path).body)
  }

  bodies
}
