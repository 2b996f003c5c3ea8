// Moving a style to another table.
import tasks
import server/scenarios
import ./room { chests, order_lists, orders_seen, refusal, saved_rows, with_room }

with scenarios

test "a move relinks a style's orders, and lapses only the approvals that no longer fit" {
  with_room(people => {
    people.add_table(room.numbered)
    for (size, chest) in [("L", 569), ("L", 570), ("XL", 630)] {
      people.add_approved(1, size, chest)
    }

    _ = people.order(1, "S")

    moved = people.tess.post("/styles/1/move", room.to_numbered)
    expect moved.json_at("lapsed_order_ids") == "[1]"
    expect chests(people.bo.get("/styles/1")) == "38=480 40=520 42=580"
    expect orders_seen(people.bo) == "42=lapsed 42=approved (XL)=approved 38=ordered"
    expect chests(people.cy.get("/styles/2")) == "S=560 M=600 L=650 XL=710"

    // The open order now holds its new size, and not its old one.
    expect refusal(people.tess.delete("/tables/2/sizes/38")) == "409 open_order 38"
    expect people.tess.delete("/tables/1/sizes/S").status() == 200
  })
}

test "a size map has to say what becomes of an approval whose size the table lacks" {
  with_room(people => {
    people.add_table(room.tops)
    people.add_approved(1, "XL", 640)

    // The second table may lose XL before the shirt moves there, or after.
    is_dropped_first = each(true, false)
    if is_dropped_first { _ = people.tess.delete("/tables/2/sizes/XL") }
    _ = people.tess.post("/styles/1/move", `{"table_id":2}`)
    if not is_dropped_first { _ = people.tess.delete("/tables/2/sizes/XL") }
    _ = people.revise_chest(1, "M", 520, 5)
    expect orders_seen(people.bo) == "(XL)=approved"

    back = `{"table_id":1,"size_map":{"S":"S","M":"M","L":"L"}}`
    refused = people.tess.post("/styles/1/move", back)
    expect refused.status() == 422 and refusal(refused) == "422 unmapped_size XL"

    (counterpart, orders) = each((`"XL"`, "XL=lapsed"), ("null", "(XL)=approved"))
    whole = back.replace(`"L":"L"`, `"L":"L","XL":` + counterpart)
    expect people.tess.post("/styles/1/move", whole).status() == 200
    expect orders_seen(people.bo) == orders
  })
}

test "a move that would strand an open order changes nothing" {
  with_room(people => {
    people.add_table(room.numbered)
    people.add_approved(1, "L", 569)
    _ = people.order(1, "XL")
    expect refusal(people.tess.post("/styles/1/move", room.to_numbered)) == "409 open_order XL"
    expect orders_seen(people.bo) == "L=approved XL=ordered"
    expect people.bo.get("/styles/1").int_at("table_id") == 1
  })
}

// ## Previews, and the orders that are listed

test "a move's preview shows what it would lapse, and changes nothing" {
  with_room(people => {
    people.add_approved(1, "XL", 638)
    people.add_table(room.tops_with("[40,50,40]"))
    before = saved_rows()
    shown = people.tess.post("/styles/1/move", `{"table_id":2,"preview":true}`)
    expect shown.int_at("table_id") == 2 and chests(shown) == "S=480 M=520 L=570 XL=610"
    expect shown.json_at("lapsed_order_ids") == "[1]"
    expect saved_rows() == before
    expect people.tess.post("/styles/1/move", `{"table_id":2,"preview":false}`).body == shown.body
    expect people.bo.get("/orders/1").text_at("status") == "lapsed"
  })
}

test "a move's preview is refused as the real one is, and takes no may_lapse" {
  with_room(people => {
    move = people.tess.post("/styles/1/move", `{"table_id":1,"preview":true}`)
    expect move.status() == 409 and move.text_at("code") == "same_table"
    expect people.tess.post("/styles/1/move", `{"table_id":1,"may_lapse":[1]}`).status() == 400
  })
}

test "a move and its preview list the open orders whose size measures differently" {
  with_room(people => {
    people.order_each_size()
    people.add_table(room.roomy)
    for body in [`{"table_id":2,"preview":true}`, `{"table_id":2}`] {
      reply = people.tess.post("/styles/1/move", body)
      expect chests(reply) == "S=480 M=520 L=610 XL=670" and order_lists(reply) == "[3] [2]"
    }
  })
}

// The tops, with other names.
const relabeled: Text = room.tops.replace(`"S","M","L","XL"`, `"36","38","40","42"`)

test "a move compares each size with its counterpart, so a new name alone isn't a change" {
  with_room(people => {
    people.order_each_size()
    people.add_table(relabeled)
    away = `{"table_id":2,"size_map":{"S":"36","M":"38","L":"40","XL":"42"}}`
    expect order_lists(people.tess.post("/styles/1/move", away)) == "[] []"

    back = `{"table_id":1,"size_map":{"36":"S","38":"M","40":"XL","42":"L"}}`
    expect order_lists(people.tess.post("/styles/1/move", back)) == "[3] [2]"
    expect orders_seen(people.bo) == "S=approved XL=ordered L=lapsed M=measured"
    expect people.bo.get("/orders/3").int_at("deviations.0.specified_mm") == 570
  })
}

// ## The quota of approvals

test "a move can't bring a size more approvals than its quota" {
  with_room(people => {
    already = each(49, 50)
    for _ in 0..already { people.add_approved(1, "XL", 630) }

    // Those stay with the tops, while one more is approved in another table's L, of the same chest.
    people.add_table(room.tops_with("[40,110,0]"))
    away = `{"table_id":2,"size_map":{"S":"S","M":"M","L":"L","XL":null}}`
    expect people.tess.post("/styles/1/move", away).status() == 200
    people.add_approved(1, "L", 630)

    back = people.tess.post(
      "/styles/1/move",
      `{"table_id":1,"size_map":{"S":"S","M":"M","L":"XL","XL":null}}`,
    )
    expect back.status() == if already < 50 { 200 } else { 409 }
    if already == 50 { expect back.text_at("code") == "limit_reached" }
  })
}

test "approvals that another table has kept don't use up their namesake's quota" {
  with_room(people => {
    for _ in 0..50 { people.add_approved(1, "XL", 630) }
    people.add_table(room.tops)
    away = `{"table_id":2,"size_map":{"S":"S","M":"M","L":"L","XL":null}}`
    expect people.tess.post("/styles/1/move", away).status() == 200

    _ = people.add_measured(1, "XL", 630)
    expect people.bo.post("/orders/51/approve", "").status() == 200
  })
}

// How many approved samples a buyer is shown in one of the shirt's present sizes.
fn approvals_shown(people: room.People, size: Str) -> Int {
  orders_seen(people.bo).split(' ').list().count(order => order == "{size}=approved")
}

test "whatever became of a size's approvals, there's room for another unless 50 are shown" {
  set_time_limit(5m)
  with_room(people => {
    // Every size has the same chest, so nothing lapses.
    flat = room.tops_with("[0,0,0]")
    for _ in 0..2 { people.add_table(flat) }
    _ = people.tess.post("/styles/1/move", `{"table_id":2}`)
    for _ in 0..50 { people.add_approved(1, "XL", 520) }

    maps = [
      "null",
      `{"S":"S","M":"M","L":"L","XL":null}`,
      `{"S":"S","M":"M","L":"XL","XL":null}`,
      `{"S":"S","M":"M","L":"XL","XL":"L"}`,
    ]
    for table_id in each([3], [3, 2]) {
      move = "\{\"table_id\":{table_id},\"size_map\":{each(maps)}\}"
      expect people.tess.post("/styles/1/move", move).status() == 200
    }

    for size in ["L", "XL"] {
      has_room = approvals_shown(people, size) < 50
      id = people.add_measured(1, size, 520)
      expect people.bo.post("/orders/{id}/approve", "").status() == if has_room { 200 } else { 409 }
    }
  })
}

// ## Races and failures

test "an approval that races a move is refused or lapses" {
  with_room(people => {
    people.add_table(room.numbered)
    _ = people.add_measured(1, "L", 569)
    (approval, move) = simulate(only: [], () => {
      tasks.all(
        () => people.bo.post("/orders/1/approve", ""),
        () => people.tess.post("/styles/1/move", room.to_numbered),
      )
    })

    expect move.status() == 200
    expect (approval.status(), orders_seen(people.bo)) is (200, "42=lapsed") | (409, "42=measured")
  })
}

test "an order that races a move is listed, or else refused" {
  with_room(people => {
    people.order_each_size()
    people.add_table(relabeled)
    crossed = `{"table_id":2,"size_map":{"S":"36","M":"38","L":"42","XL":"40"}}`
    (order, move) = simulate(only: [], () => {
      tasks.all(() => people.order(1, "L"), () => people.tess.post("/styles/1/move", crossed))
    })

    expect (order.status(), order_lists(move)) is (201, "[3] [2,5]") | (422, "[3] [2]")
  })
}

test "whatever fails, a move is done whole or not at all, and can be retried" {
  set_time_limit(5m)
  with_room(people => {
    people.add_table(room.numbered)
    people.add_approved(1, "L", 569)
    tess = people.tess.with_header("idempotency-key", "move")
    _ = simulate(() => tess.post("/styles/1/move", room.to_numbered))

    seen = (people.bo.get("/styles/1").int_at("table_id"), orders_seen(people.bo))
    expect seen is (1, "L=approved") | (2, "42=lapsed")
    expect tess.post("/styles/1/move", room.to_numbered).json_at("lapsed_order_ids") == "[1]"
  })
}
