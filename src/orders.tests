import server/db
import server/scenarios
import server/test_db
import ./room { orders_seen, refusal, with_room }

with scenarios

test "a sample is ordered in one of its style's sizes, and measured at each of its points" {
  with_room(people => {
    expect refusal(people.order(1, "XS")) == "422 unknown_size XS"
    expect people.order(1, "L").text_at("status") == "ordered"

    partly = people.tess.put("/orders/1/measurements", `{"measured_mm":{"chest":570}}`)
    expect refusal(partly) == "422 missing_point sleeve"
    expect people.measure(1, 581).json_at("deviations")
      == `[{"point":"chest","measured_mm":581,"specified_mm":570,"tolerance_mm":10}]`
    expect people.measure(1, 580).int_at("deviations.size") == 0
    expect people.bo.get("/orders/1").int_at("measured_mm.chest") == 580
  })
}

test "orders are listed by style and status, and a buyer sees only their own" {
  with_room(people => {
    for style_id in [1, 1, 2] { _ = people.order(style_id, "S") }
    _ = people.tess.post("/orders/1/cancel", "")
    expect people.tess.get("/orders?style_id=1").int_at("items.size") == 2
    expect people.tess.get("/orders?status=ordered").int_at("items.size") == 2
    expect people.bo.get("/orders?status=ordered").int_at("items.size") == 1
    expect people.cy.get("/orders?style_id=1").int_at("items.size") == 0
    expect people.cy.get("/orders/1").status() == 404
  })
}

test "the factory is told of an open order only if its own style changes in its own size" {
  with_room(room.even_sleeves, people => {
    for (style_id, size) in [(1, "S"), (2, "S"), (1, "L"), (2, "L")] {
      expect people.order(style_id, size).status() == 201
    }

    regrade =
      `{"preview":true,"changes":[{"regrade":{"from":"M","to":"L","steps_mm":{"sleeve":11}}}]}`
    revision = `{"preview":true,"base_size":"M","points":{"sleeve":{"base_mm":601}}}`
    people.add_table(
      `{"name":"Longer","sizes":["S","M","L","XL"],"steps_mm":{"sleeve":[10,11,10],"chest":[40,50,60]}}`
    )
    replies = [
      people.tess.post("/tables/1/rework", regrade),
      people.tess.patch("/styles/1/points", revision),
      people.tess.post("/styles/1/move", `{"table_id":2}`),
      people.tess.post("/styles/2/move", `{"table_id":2}`),
    ]
    expect replies.map(reply => reply.json_at("changed_open_order_ids"))
      == ["[3]", "[1,3]", "[3]", "[]"]
  })
}

test "the database itself refuses to part an open order from its size" {
  with_room(people => {
    _ = people.order(1, "XL")
    people.add_table(room.tops)
    with db.Pool = db.new_pool(), db.Db = test_db.of_scene() {
      expect db.execute("delete from table_size where name = 'XL'") fails e
        and e.cause is :foreign_key("open_order_has_size")
      expect db.execute("update style set table_id = 2") fails e
        and e.cause is :foreign_key("open_order_follows_style")
    }
  })
}

test "only the style's own buyer decides on a sample" {
  with_room(people => {
    (action, status) = each(("approve", "approved"), ("reject", "rejected"))
    path = "/orders/1/{action}"
    _ = people.order(1, "L")
    expect people.bo.post(path, "").text_at("code") == "nothing_to_decide"

    _ = people.measure(1, 570)
    expect people.tess.post(path, "").status() == 403
    expect room.admin().post(path, "").status() == 403
    expect people.cy.post(path, "").status() == 404
    expect people.bo.post(path, "").text_at("status") == status
    expect people.measure(1, 600).text_at("code") == "not_open"
    expect people.bo.post("/orders/1/reject", "").text_at("code") == "nothing_to_decide"
  })
}

test "a sample outside tolerance can't be approved" {
  with_room(people => {
    _ = people.add_measured(1, "L", 559)
    expect refusal(people.bo.post("/orders/1/approve", "")) == "409 outside_tolerance chest"
    expect orders_seen(people.bo) == "L=measured"
  })
}

test "a repeated approval doesn't show as approved a sample that has lapsed since" {
  with_room(people => {
    _ = people.add_measured(1, "L", 580)
    bo = people.bo.with_header("idempotency-key", "approve")
    for _ in 0..2 {
      expect bo.post("/orders/1/approve", "").text_at("status") == "approved"
    }

    _ = people.revise_chest(1, "M", 520, 5)
    expect bo.post("/orders/1/approve", "").text_at("status") == "lapsed"

    // It's still a repeat, and not a new decision, once the sample fits again.
    _ = people.revise_chest(1, "M", 520, 10)
    expect bo.post("/orders/1/approve", "").text_at("status") == "lapsed"
    expect orders_seen(people.bo) == "L=lapsed"
  })
}
