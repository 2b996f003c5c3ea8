// Renaming a size.
import json
import tasks
import server/scenarios { Reply }
import ./room { People, chests, orders_seen, refusal, saved_rows, with_room }

with scenarios

// M has an approved shirt, and an open and a canceled vest, which are orders 1 to 3. Order 4 is an
// approved shirt in L. Order 5 is an open M of style 3, a shirt on a second table like the first.
fn with_m_in_use(scene: fn(People)) {
  with_room(people => {
    people.add_table(room.tops)
    people.add_style(room.shirt.replace(`"table_id":1`, `"table_id":2`))
    people.add_approved(1, "M", 528)
    for _ in 0..2 { expect people.order(2, "M").status() == 201 }
    expect people.tess.post("/orders/3/cancel", "").status() == 200
    people.add_approved(1, "L", 570)
    expect people.order(3, "M").status() == 201
    scene(people)
  })
}

fn rename(people: People, size: Str, name: Str) -> Reply {
  people.tess.patch("/tables/1/sizes/{size}", json.object().put("name", name).finish())
}

fn read(people: People, paths: [Str]) -> List<Text> {
  var bodies = List<Text>()
  for path in paths { bodies.push(people.tess.get(path).body) }
  bodies
}

const m_renamed: Str = "38=approved 38=ordered 38=canceled L=approved M=ordered"

test "a renamed size keeps its place and its steps, and its styles and orders follow it" {
  with_m_in_use(people => {
    (same, following) = (
      ["/orders/4", "/orders/5", "/styles/3", "/tables/2"],
      ["/orders/1", "/orders/2", "/orders/3", "/styles/1", "/styles/2"],
    )
    (same_before, following_before) = (read(people, same), read(people, following))

    reply = rename(people, "M", "38")
    expect reply.status() == 200
    expect reply.body
      == `{"id":1,"name":"Tops","sizes":["S","38","L","XL"],`
        + `"steps_mm":{"chest":[40,50,60],"sleeve":[7,0,-3]}}`
    expect people.tess.get("/tables/1").body == reply.body

    (first, second) = (people.bo.get("/styles/1"), people.cy.get("/styles/2"))
    expect chests(first) == "S=480 38=520 L=570 XL=630" and first.text_at("base_size") == "38"
    expect first.text_at("sizes.0.neighbor") == "38" and first.text_at("sizes.2.neighbor") == "38"
    expect chests(second) == "S=560 38=600 L=650 XL=710" and second.text_at("base_size") == "L"
    expect orders_seen(people.tess) == m_renamed
    expect read(people, following) == following_before.map(body => body.replace(`"M"`, `"38"`))
    expect read(people, same) == same_before
  })
}

test "an open order stays open, and holds its size under the new name" {
  with_m_in_use(people => {
    _ = rename(people, "M", "38")
    expect refusal(people.tess.delete("/tables/1/sizes/38")) == "409 open_order 38"
    expect refusal(people.order(1, "M")) == "422 unknown_size M"
    expect people.measure(2, 595, sleeve: none).status() == 200
    expect people.cy.post("/orders/2/approve", "").text_at("status") == "approved"
  })
}

test "two sizes can swap names by way of a third" {
  with_m_in_use(people => {
    for (size, name) in [("M", "X"), ("L", "M"), ("X", "L")] {
      expect rename(people, size, name).status() == 200
    }

    table = people.tess.get("/tables/1")
    expect table.json_at("sizes") == `["S","L","M","XL"]`
    expect table.json_at("steps_mm.chest") == "[40,50,60]"
    style = people.bo.get("/styles/1")
    expect style.text_at("base_size") == "L" and chests(style) == "S=480 L=520 M=570 XL=630"
    expect orders_seen(people.tess) == "L=approved L=ordered L=canceled M=approved M=ordered"
    for id in [1, 4] {
      expect people.bo.get("/orders/{id}").json_at("deviations") == "[]"
    }
  })
}

test "a size that takes the old name gets none of the renamed orders" {
  with_m_in_use(people => {
    _ = rename(people, "M", "38")
    new_m = `{"name":"M","side":"above","neighbor":"38","steps_mm":{"chest":25,"sleeve":0}}`
    added = people.tess.post("/tables/1/sizes", new_m)
    expect added.json_at("sizes") == `["S","38","M","L","XL"]`
    expect added.json_at("steps_mm.chest") == "[40,25,25,60]"
    expect added.json_at("lapsed_order_ids") == "[]"
    expect orders_seen(people.tess) == m_renamed
    expect people.tess.delete("/tables/1/sizes/M").status() == 200
  })
}

const leaving_l: Str = `{"table_id":2,"size_map":{"S":"S","M":"M","L":null,"XL":"XL"}}`

test "an order that its style has left with the table is renamed too" {
  with_m_in_use(people => {
    expect people.tess.post("/styles/1/move", leaving_l).status() == 200
    expect rename(people, "L", "40").status() == 200
    expect orders_seen(people.tess) == "M=approved M=ordered M=canceled (40)=approved M=ordered"
    expect people.tess.post("/styles/1/move", `{"table_id":1}`).status() == 200
    expect orders_seen(people.tess) == "M=approved M=ordered M=canceled 40=approved M=ordered"
  })
}

test "an order that a style has left with another table keeps its name" {
  with_m_in_use(people => {
    expect people.tess.post("/styles/1/move", leaving_l).status() == 200
    expect people.tess.patch("/tables/2/sizes/L", `{"name":"40"}`).status() == 200
    expect orders_seen(people.tess) == "M=approved M=ordered M=canceled (L)=approved M=ordered"
  })
}

test "measured, rejected and lapsed orders follow too, and stay as they were" {
  with_m_in_use(people => {
    expect people.measure(2, 700, sleeve: none).status() == 200
    _ = people.add_measured(1, "M", 520)
    _ = people.bo.post("/orders/6/reject", "")
    for tolerance in [5, 10] { _ = people.revise_chest(1, "M", 520, tolerance) }
    paths = ["/orders/1", "/orders/2", "/orders/6"]
    before = read(people, paths)

    _ = rename(people, "M", "38")
    expect orders_seen(people.tess)
      == "38=lapsed 38=measured 38=canceled L=approved M=ordered 38=rejected"
    expect read(people, paths) == before.map(body => body.replace(`"M"`, `"38"`))
  })
}

test "renaming a size back, or to its own name, leaves everything as it was" {
  with_m_in_use(people => {
    before = saved_rows()
    expect rename(people, "M", "S/M").text_at("sizes.1") == "S/M"
    expect rename(people, "S%2FM", "M").status() == 200
    expect saved_rows() == before

    reply = rename(people, "M", "M")
    expect reply.status() == 200 and reply.body == people.tess.get("/tables/1").body
    expect saved_rows() == before
  })
}

test "a rename that's refused changes nothing" {
  with_m_in_use(people => {
    before = saved_rows()
    expect refusal(rename(people, "M", "L")) == "409 duplicate_size L"
    for name in ["38", "m", "L"] { expect rename(people, "m", name).status() == 404 }
    expect people.tess.patch("/tables/99/sizes/M", `{"name":"38"}`).status() == 404
    for name in ["", " 38", "..", "x".repeat(81)] {
      expect rename(people, "M", name).status() == 400
    }

    expect people.tess.patch("/tables/1/sizes/M", `{"name":"38","preview":true}`).status() == 400
    expect people.bo.patch("/tables/1/sizes/M", `{"name":"38"}`).status() == 403

    rework = `{"changes":[{"rename":{"size":"M","name":"38"}}]}`
    expect people.tess.post("/tables/1/rework", rework).status() == 400
    expect saved_rows() == before
  })
}

test "a repeated rename gets its first reply, even once another size has the old name" {
  with_m_in_use(people => {
    keyed = People { ..people, tess: people.tess.with_header("idempotency-key", "rename") }
    first = rename(keyed, "M", "38")
    expect rename(people, "L", "M").status() == 200

    before = saved_rows()
    expect rename(keyed, "M", "38").body == first.body
    expect rename(keyed, "M", "40").text_at("code") == "key_reused"
    expect saved_rows() == before
  })
}

// ## The name of a dropped size

test "a size can't take a name that a dropped size's order still has" {
  status = each("approved", "canceled")
  with_room(people => {
    people.add_table(room.roomy)
    if status == "approved" {
      people.add_approved(1, "S", 480)
    } else {
      _ = people.tess.post("/orders/{people.add_measured(1, "S", 480)}/cancel", "")
    }

    expect people.order(1, "L").status() == 201
    people.add_approved(1, "XL", 630)
    _ = people.add_measured(1, "M", 522)

    expect people.tess.delete("/tables/1/sizes/S").status() == 200
    before = saved_rows()
    expect refusal(rename(people, "M", "S")) == "409 name_in_use S"
    expect refusal(rename(people, "M", "L")) == "409 duplicate_size L"
    expect rename(people, "M", "M").status() == 200
    expect saved_rows() == before
    expect orders_seen(people.tess) == "(S)={status} L=ordered XL=approved M=measured"

    expect people.tess.delete("/tables/2/sizes/S").status() == 200
    expect people.tess.patch("/tables/2/sizes/M", `{"name":"S"}`).status() == 200
  })
}

test "a name is freed by adding its size, renaming that and dropping it" {
  with_room(people => {
    people.order_each_size()
    expect people.tess.delete("/tables/1/sizes/S").status() == 200
    small = `{"name":"S","side":"below","neighbor":"M","steps_mm":{"chest":-40,"sleeve":-7}}`
    expect people.tess.post("/tables/1/sizes", small).status() == 201
    expect rename(people, "S", "old S").status() == 200
    expect people.tess.delete("/tables/1/sizes/old%20S").status() == 200

    expect rename(people, "M", "S").status() == 200
    expect orders_seen(people.tess) == "(old S)=approved L=ordered XL=approved S=measured"
  })
}

test "an order that a style left behind holds its name in that table, and in no other" {
  with_room(people => {
    people.order_each_size()
    people.add_table(room.roomy)
    leaving_s = `{"table_id":2,"size_map":{"S":null,"M":"M","L":"L","XL":"XL"}}`
    expect people.tess.post("/styles/1/move", leaving_s).status() == 200
    for id in [1, 2] {
      expect people.tess.delete("/tables/{id}/sizes/S").status() == 200
    }

    expect refusal(rename(people, "M", "S")) == "409 name_in_use S"
    expect rename(people, "M", "38").status() == 200
    expect people.tess.patch("/tables/2/sizes/M", `{"name":"S"}`).status() == 200
    expect orders_seen(people.tess) == "(S)=approved L=ordered XL=lapsed S=measured"
  })
}

test "an order that came with its style holds a name that the new table lacks" {
  with_room(people => {
    people.order_each_size()
    people.add_table(room.roomy)
    expect people.tess.delete("/tables/2/sizes/S").status() == 200
    expect people.tess.post("/styles/1/move", `{"table_id":2}`).status() == 200
    expect refusal(people.tess.patch("/tables/2/sizes/M", `{"name":"S"}`)) == "409 name_in_use S"
  })
}

test "any style's order holds a name, whatever became of it" {
  with_m_in_use(people => {
    _ = people.add_measured(2, "S", 570)
    status = each("approved", "lapsed", "rejected")
    _ = people.cy.post("/orders/6/{if status == "rejected" { "reject" } else { "approve" }}", "")
    if status == "lapsed" { _ = people.revise_chest(2, "L", 650, 5) }

    expect people.tess.delete("/tables/1/sizes/S").status() == 200
    expect refusal(rename(people, "M", "S")) == "409 name_in_use S"
    expect orders_seen(people.tess).ends_with(" (S)={status}")
  })
}

test "a dropped size's approval that was left behind is only judged when its style returns" {
  with_m_in_use(people => {
    expect people.tess.post("/styles/1/move", leaving_l).status() == 200
    expect people.tess.delete("/tables/1/sizes/L").status() == 200
    expect rename(people, "L", "40").status() == 404
    expect refusal(rename(people, "XL", "L")) == "409 name_in_use L"
    larger_l = `{"name":"L","side":"above","neighbor":"XL","steps_mm":{"chest":0,"sleeve":0}}`
    expect people.tess.post("/tables/1/sizes", larger_l).json_at("lapsed_order_ids") == "[]"
    expect orders_seen(people.tess) == "M=approved M=ordered M=canceled (L)=approved M=ordered"

    back = people.tess.post("/styles/1/move", `{"table_id":1}`)
    expect back.json_at("lapsed_order_ids") == "[4]"
  })
}

test "a size with its whole quota of approvals can be renamed, but can't take on any more" {
  with_m_in_use(people => {
    for _ in 0..49 { people.add_approved(1, "L", 570) }
    people.add_approved(1, "XL", 630)
    expect people.tess.delete("/tables/1/sizes/XL").status() == 200

    before = saved_rows()
    expect refusal(rename(people, "L", "XL")) == "409 name_in_use XL"
    expect saved_rows() == before
    expect rename(people, "L", "40").status() == 200
  })
}

// ## Races and failures

test "an order that races a rename follows it, or is refused" {
  with_m_in_use(people => {
    (order, reply) = simulate(only: [], () => {
      tasks.all(() => people.order(1, "M"), () => rename(people, "M", "38"))
    })

    expect reply.status() == 200
    if order.status() == 201 {
      expect orders_seen(people.tess) == "{m_renamed} 38=ordered"
    } else {
      expect refusal(order) == "422 unknown_size M" and orders_seen(people.tess) == m_renamed
    }
  })
}

// An approval saves the whole order, and the database has no key on a closed one's size.
test "an approval that races a rename doesn't bring the old name back" {
  with_m_in_use(people => {
    expect people.measure(2, 595, sleeve: none).status() == 200
    statuses = simulate(only: [], () => {
      tasks.all(
        () => people.cy.post("/orders/2/approve", "").status(),
        () => rename(people, "M", "38").status(),
      )
    })

    expect statuses == (200, 200)
    expect orders_seen(people.tess) == "38=approved 38=approved 38=canceled L=approved M=ordered"
  })
}

test "a style that moves in during a rename has its approval renamed, or else unlinked" {
  with_m_in_use(people => {
    people.add_approved(3, "L", 570)
    (move, reply) = simulate(only: [], () => {
      tasks.all(
        () => people.tess.post("/styles/3/move", `{"table_id":1}`),
        () => rename(people, "L", "40"),
      )
    })

    expect move.status() == 200 and reply.status() == 200
    last = if move.text_at("sizes.2.size") == "L" { "40" } else { "(L)" }
    expect orders_seen(people.tess)
      == "M=approved M=ordered M=canceled 40=approved M=ordered {last}=approved"
  })
}

test "a rename that races a move which brings its name is refused, or else comes first" {
  with_m_in_use(people => {
    people.add_approved(3, "S", 480)
    expect people.tess.delete("/tables/1/sizes/S").status() == 200
    (move, reply) = simulate(only: [], () => {
      tasks.all(
        () => people.tess.post("/styles/3/move", `{"table_id":1}`),
        () => rename(people, "L", "S"),
      )
    })

    if reply.status() == 200 {
      expect move.json_at("lapsed_order_ids") == "[6]"
      expect orders_seen(people.tess)
        == "M=approved M=ordered M=canceled S=approved M=ordered S=lapsed"
    } else {
      expect refusal(reply) == "409 name_in_use S" and move.json_at("lapsed_order_ids") == "[]"
      expect orders_seen(people.tess)
        == "M=approved M=ordered M=canceled L=approved M=ordered (S)=approved"
    }
  })
}

test "when two sizes are given one name at once, exactly one gets it" {
  with_m_in_use(people => {
    statuses = simulate(only: [], () => {
      tasks.all(() => rename(people, "M", "38").status(), () => rename(people, "L", "38").status())
    })

    if statuses == (200, 409) {
      expect orders_seen(people.tess) == m_renamed
    } else {
      expect statuses == (409, 200)
      expect orders_seen(people.tess) == "M=approved M=ordered M=canceled 38=approved M=ordered"
    }
  })
}

test "whatever fails, a rename is done whole or not at all, and can be retried" {
  set_time_limit(5m)
  with_m_in_use(people => {
    before = saved_rows()
    keyed = People { ..people, tess: people.tess.with_header("idempotency-key", "rename") }
    _ = simulate(() => rename(keyed, "M", "38"))
    seen = saved_rows()

    expect rename(keyed, "M", "38").status() == 200
    expect orders_seen(people.tess) == m_renamed
    expect seen == before or seen == saved_rows()
  })
}
