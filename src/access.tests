import json
import server/access_test { Customer }
import server/scenarios
import server/two_worlds
import ./room

with scenarios

// Each buyer has a style, and orders in several states. The set-up sends the requests that the test
// couldn't make up.
fn set_up_buyer(name: Str) -> Customer {
  (buyer_id, buyer) = room.add_account(name, "buyer")
  (_, tess) = room.add_account("tess", "technician")

  // A size is named after the buyer, since that's how a leaked order is recognized.
  bodies = [copy room.tops, room.tops.replace("M", name)]
  table_ids = bodies.map(body => tess.post("/tables", body).int_at("id"))
  style = room.shirt
    .replace("Shirt", name)
    .replace(`"buyer_id":3`, "\"buyer_id\":{buyer_id}")
    .replace(`"table_id":1`, "\"table_id\":{table_ids[0]}")
  style_id = tess.post("/styles", style).int_at("id")

  revision = `{"base_size"` + (room.shirt.cut_text(`"base_size"`).1 else panic("it has a base"))
  for start in [`{`, `{"preview":true,`, `{"preview":false,`] {
    expect tess.patch("/styles/{style_id}/points", "{start}{revision[1..]}").status() == 200
  }

  size_map = json.object().put("S", "S").put("M", name).put("L", "L").put("XL", "XL")
  move = json.object().put("table_id", table_ids[1]).object("size_map", size_map)
  expect tess.post("/styles/{style_id}/move", move.finish()).status() == 200

  rework = `{"preview":true,"may_lapse":[1,2],"changes":[{"drop":{"size":"S"}},`
    + `{"add":{"name":"S","side":"above","neighbor":"XL","steps_mm":{"chest":5,"sleeve":0}}},`
    + `{"regrade":{"from":"L","to":"XL","steps_mm":{"chest":50,"sleeve":0}}}]}`
  for body in [copy rework, rework.replace("true", "false")] {
    expect tess.post("/tables/{table_ids[0]}/rework", body).status() == 200
  }

  expect tess.patch("/tables/{table_ids[1]}/sizes/XL", `{"name":"XXL"}`).status() == 200

  order = json.object().put("style_id", style_id).put("size", name).finish()
  ids = [1, 2, 3, 4].map(_ => tess.post("/orders", order).int_at("id"))
  for id in ids {
    _ = tess.put("/orders/{id}/measurements", `{"measured_mm":{"chest":520,"sleeve":597}}`)
  }

  _ = buyer.get("/orders?after={buyer.get("/orders?limit=1").text_at("next")}")
  expect buyer.post("/orders/{ids[0]}/approve", "").status() == 200
  expect buyer.post("/orders/{ids[1]}/reject", "").status() == 200

  Customer {
    people: [buyer],
    staff: [room.admin(), tess],
    staff_only: [
      "/accounts/*",
      "/buyers",
      "/tables/*",
      "POST PUT PATCH /styles/*",
      "POST /orders",
      "/orders/:id/measurements",
      "/orders/:id/cancel",
    ],
    refused: [(tess, "/accounts/*")],
  }
}

// This finds each route by itself, including any that's added later.
test "each route keeps buyers apart, and out of the technicians' work" {
  set_time_limit(5m)
  access_test.run(room.with_server, set_up_buyer)
}

// The two buyers' styles share a table, and each has samples in L. Ids count up across buyers, so
// both worlds have the same rows, and differ in what those hold.
test "a buyer can't tell what another's specification says, or what became of their sample" {
  set_time_limit(5m)
  is_decision = each(true, false)
  two_worlds.run(room.with_server, worlds => {
    people = room.furnish()
    _ = people.add_measured(1, "L", 578)
    for _ in 0..2 { _ = people.add_measured(2, "L", 650) }

    _ = worlds.secretly_either(
      owner: people.bo,
      outsiders: [people.cy],
      () => if is_decision {
        people.bo.post("/orders/1/approve", "")
      } else {
        people.revise_chest(1, "M", 525, 5)
      },
      () => if is_decision {
        people.bo.post("/orders/1/reject", "")
      } else {
        people.revise_chest(1, "M", 515, 9)
      },
    )

    for (action, own_id) in [("approve", 2), ("reject", 3)] {
      expect people.cy.post("/orders/1/{action}", "").status() == 404
      expect people.cy.post("/orders/{own_id}/{action}", "").status() == 200
    }

    worlds.also_get([
      "/orders?status=approved", "/orders?status=rejected", "/orders?limit=1", "/orders?style_id=1",
      "/styles?table_id=1",
    ])
  })
}
