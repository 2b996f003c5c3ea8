import tasks
import server/scenarios
import ./room { chests, orders_seen, refusal, with_room }

with scenarios

test "a new base turns the steps around, and changes no measurement" {
  with_room(people => {
    vest = people.tess.get("/styles/2").body
    shirt = people.tess.put("/styles/1/base", `{"size":"XL"}`)
    expect shirt.body == people.bo.get("/styles/1").body
    expect chests(shirt) == "S=480 M=520 L=570 XL=630"
    expect shirt.json_at("points.chest") == `{"base_mm":630,"tolerance_mm":10}`
    expect shirt.text_at("sizes.2.neighbor") == "XL"
    expect shirt.json_at("sizes.2.steps_mm") == `{"chest":-60,"sleeve":3}`
    expect people.tess.get("/styles/2").body == vest
    expect refusal(people.tess.put("/styles/1/base", `{"size":"XS"}`)) == "422 unknown_size XS"
  })
}

const between: Str =
  `{"name":"M/L","side":"above","neighbor":"M","steps_mm":{"chest":21,"sleeve":0}}`

test "a size is added to every style that shares the table, and can be dropped again" {
  with_room(people => {
    before = people.tess.get("/tables/1").body
    expect people.tess.post("/tables/1/sizes", between).json_at("steps_mm.chest") == "[40,21,29,60]"
    expect chests(people.bo.get("/styles/1")) == "S=480 M=520 M/L=541 L=570 XL=630"
    expect chests(people.cy.get("/styles/2")) == "S=560 M=600 M/L=621 L=650 XL=710"
    expect refusal(people.tess.post("/tables/1/sizes", between)) == "409 duplicate_size M/L"
    expect people.tess.delete("/tables/1/sizes/M%2FL").body == before
  })
}

test "a size that one style couldn't be made in is added to none" {
  with_room(people => {
    refused = people.tess.post("/tables/1/sizes", between.replace("21", "-520"))
    expect refusal(refused) == "422 impossible_measurement M/L.chest"
    expect people.tess.get("/tables/1").int_at("sizes.size") == 4
  })
}

test "any size but the last can be dropped, even a base" {
  with_room(people => {
    for (size, shirt, vest, base) in [
      ("M", "S=480 L=570 XL=630", "S=560 L=650 XL=710", "L"),
      ("L", "S=480 XL=630", "S=560 XL=710", "XL"),
      ("XL", "S=480", "S=560", "S"),
    ] {
      expect people.tess.delete("/tables/1/sizes/{size}").status() == 200
      expect chests(people.bo.get("/styles/1")) == shirt
      expect chests(people.cy.get("/styles/2")) == vest
      expect people.bo.get("/styles/1").text_at("base_size") == base
    }

    expect people.tess.delete("/tables/1/sizes/M").status() == 404
    expect people.tess.delete("/tables/1/sizes/S").text_at("code") == "no_sizes"
  })
}

test "no approval lapses for a new base, a new size or a dropped one" {
  with_room(people => {
    people.add_approved(1, "M", 510)
    people.add_approved(1, "XL", 640)
    expect people.tess.put("/styles/1/base", `{"size":"S"}`).status() == 200
    expect people.tess.post("/tables/1/sizes", between).json_at("lapsed_order_ids") == "[]"
    expect people.tess.delete("/tables/1/sizes/M").status() == 200
    expect orders_seen(people.bo) == "(M)=approved XL=approved"
  })
}

test "a size that comes back is relinked, and its approvals are checked again" {
  with_room(people => {
    _ = people.tess.post("/tables/1/sizes", between)
    for chest in [535, 536] { people.add_approved(1, "M/L", chest) }
    _ = people.tess.delete("/tables/1/sizes/M%2FL")

    added = people.tess.post("/tables/1/sizes", between.replace("21", "26"))
    expect added.json_at("lapsed_order_ids") == "[1]"
    expect orders_seen(people.bo) == "M/L=lapsed M/L=approved"
  })
}

// XL is 60 mm above L in the tops, and this is 72.
const larger_xl: Str =
  `{"name":"XL","side":"above","neighbor":"L","steps_mm":{"chest":72,"sleeve":-3}}`

test "when a size comes back, each style's approvals are checked by its own specification" {
  with_room(people => {
    // It will be 642, give or take 10.
    for chest in [631, 632] { people.add_approved(1, "XL", chest) }

    // It will be 722, give or take 15.
    for chest in [706, 707] { people.add_approved(2, "XL", chest) }
    _ = people.tess.delete("/tables/1/sizes/XL")

    expect people.tess.post("/tables/1/sizes", larger_xl).json_at("lapsed_order_ids") == "[1,3]"
    expect orders_seen(people.bo) == "XL=lapsed XL=approved"
    expect [3, 4].map(id => people.cy.get("/orders/{id}").text_at("status"))
      == ["lapsed", "approved"]
  })
}

test "a size that comes back doesn't judge an order that another table has kept" {
  with_room(people => {
    people.add_table(room.tops)
    people.add_approved(1, "XL", 630)
    _ = people.tess.delete("/tables/2/sizes/XL")
    move = `{"table_id":2,"size_map":{"S":"S","M":"M","L":"L","XL":null}}`
    expect people.tess.post("/styles/1/move", move).status() == 200

    expect people.tess.post("/tables/2/sizes", larger_xl).json_at("lapsed_order_ids") == "[]"
    expect orders_seen(people.bo) == "(XL)=approved"
  })
}

test "a buyer sees which approvals a tighter tolerance has lapsed, and why" {
  with_room(people => {
    for chest in [575, 576] { people.add_approved(1, "L", chest) }
    expect people.revise_chest(1, "M", 520, 5).json_at("lapsed_order_ids") == "[2]"

    lapsed = people.bo.get("/orders?status=lapsed")
    expect lapsed.int_at("items.size") == 1
    expect lapsed.json_at("items.0.deviations")
      == `[{"point":"chest","measured_mm":576,"specified_mm":570,"tolerance_mm":5}]`
    expect people.cy.get("/orders?status=lapsed").int_at("items.size") == 0
  })
}

test "a lapsed sample that fits again waits for its buyer" {
  with_room(people => {
    people.add_approved(1, "L", 570)
    expect chests(people.revise_chest(1, "M", 540, 10)) == "S=500 M=540 L=590 XL=650"
    expect people.bo.post("/orders/1/approve", "").status() == 409
    _ = people.revise_chest(1, "M", 520, 10)
    expect orders_seen(people.bo) == "L=lapsed"
    expect people.bo.post("/orders/1/approve", "").text_at("status") == "approved"
  })
}

test "a revision that was measured in an earlier base is refused" {
  with_room(people => {
    _ = people.tess.delete("/tables/1/sizes/M")
    expect refusal(people.revise_chest(1, "M", 520, 5)) == "409 not_the_base M"
  })
}

test "an approval that races a revision is refused or lapses" {
  with_room(people => {
    _ = people.add_measured(1, "L", 580)
    (approval, revision) = simulate(only: [], () => {
      tasks.all(
        () => people.bo.post("/orders/1/approve", ""),
        () => people.revise_chest(1, "M", 520, 5),
      )
    })

    expect revision.status() == 200
    expect (approval.status(), orders_seen(people.bo)) is (200, "L=lapsed") | (409, "L=measured")
  })
}

test "an approval that races a move is refused or lapses" {
  with_room(people => {
    people.add_table(room.numbered)
    _ = people.add_measured(1, "L", 569)
    (approval, move) = simulate(only: [], () => {
      tasks.all(
        () => people.bo.post("/orders/1/approve", ""),
        () => people.tess.post("/styles/1/move", room.to_numbered),
      )
    })

    expect move.status() == 200
    expect (approval.status(), orders_seen(people.bo)) is (200, "42=lapsed") | (409, "42=measured")
  })
}

// Neither lapses it alone, and they write no row in common.
test "when a size comes back during a revision, the later of the two lapses the approval" {
  with_room(people => {
    people.add_approved(1, "XL", 635)
    _ = people.tess.delete("/tables/1/sizes/XL")
    replies = simulate(only: [], () => {
      tasks.all(
        () => people.tess.post("/tables/1/sizes", larger_xl).json_at("lapsed_order_ids"),
        () => people.revise_chest(1, "M", 520, 5).json_at("lapsed_order_ids"),
      )
    })

    expect replies is ("[1]", "[]") | ("[]", "[1]")
    expect orders_seen(people.bo) == "XL=lapsed"
  })
}

test "a move relinks a style's orders, and lapses only the approvals that no longer fit" {
  with_room(people => {
    people.add_table(room.numbered)
    for (size, chest) in [("L", 569), ("L", 570), ("XL", 630)] {
      people.add_approved(1, size, chest)
    }

    _ = people.order(1, "S")

    moved = people.tess.post("/styles/1/move", room.to_numbered)
    expect moved.json_at("lapsed_order_ids") == "[1]"
    expect chests(people.bo.get("/styles/1")) == "38=480 40=520 42=580"
    expect orders_seen(people.bo) == "42=lapsed 42=approved (XL)=approved 38=ordered"
    expect chests(people.cy.get("/styles/2")) == "S=560 M=600 L=650 XL=710"

    // The open order now holds its new size, and not its old one.
    expect refusal(people.tess.delete("/tables/2/sizes/38")) == "409 open_order 38"
    expect people.tess.delete("/tables/1/sizes/S").status() == 200
  })
}

test "a size map has to say what becomes of an approval whose size the table lacks" {
  with_room(people => {
    people.add_table(room.tops)
    people.add_approved(1, "XL", 640)

    // The second table may lose XL before the shirt moves there, or after.
    is_dropped_first = each(true, false)
    if is_dropped_first { _ = people.tess.delete("/tables/2/sizes/XL") }
    _ = people.tess.post("/styles/1/move", `{"table_id":2}`)
    if not is_dropped_first { _ = people.tess.delete("/tables/2/sizes/XL") }
    _ = people.revise_chest(1, "M", 520, 5)
    expect orders_seen(people.bo) == "(XL)=approved"

    back = `{"table_id":1,"size_map":{"S":"S","M":"M","L":"L"}}`
    refused = people.tess.post("/styles/1/move", back)
    expect refused.status() == 422 and refusal(refused) == "422 unmapped_size XL"

    (counterpart, orders) = each((`"XL"`, "XL=lapsed"), ("null", "(XL)=approved"))
    whole = back.replace(`"L":"L"`, `"L":"L","XL":` + counterpart)
    expect people.tess.post("/styles/1/move", whole).status() == 200
    expect orders_seen(people.bo) == orders
  })
}

test "a move that would strand an open order changes nothing" {
  with_room(people => {
    people.add_table(room.numbered)
    people.add_approved(1, "L", 569)
    _ = people.order(1, "XL")
    expect refusal(people.tess.post("/styles/1/move", room.to_numbered)) == "409 open_order XL"
    expect orders_seen(people.bo) == "L=approved XL=ordered"
    expect people.bo.get("/styles/1").int_at("table_id") == 1
  })
}

test "a move can't bring a size more approvals than its quota" {
  with_room(people => {
    already = each(49, 50)
    for _ in 0..already { people.add_approved(1, "XL", 630) }

    // Those stay with the tops, while one more is approved in another table's L, of the same chest.
    people.add_table(room.tops_with("[40,110,0]"))
    away = `{"table_id":2,"size_map":{"S":"S","M":"M","L":"L","XL":null}}`
    expect people.tess.post("/styles/1/move", away).status() == 200
    people.add_approved(1, "L", 630)

    back = people.tess.post(
      "/styles/1/move",
      `{"table_id":1,"size_map":{"S":"S","M":"M","L":"XL","XL":null}}`,
    )
    expect back.status() == if already < 50 { 200 } else { 409 }
    if already == 50 { expect back.text_at("code") == "limit_reached" }
  })
}

test "approvals that another table has kept don't use up their namesake's quota" {
  with_room(people => {
    for _ in 0..50 { people.add_approved(1, "XL", 630) }
    people.add_table(room.tops)
    away = `{"table_id":2,"size_map":{"S":"S","M":"M","L":"L","XL":null}}`
    expect people.tess.post("/styles/1/move", away).status() == 200

    _ = people.add_measured(1, "XL", 630)
    expect people.bo.post("/orders/51/approve", "").status() == 200
  })
}

// How many approved samples a buyer is shown in one of the shirt's present sizes.
fn approvals_shown(people: room.People, size: Str) -> Int {
  orders_seen(people.bo).split(' ').list().count(order => order == "{size}=approved")
}

test "whatever became of a size's approvals, there's room for another unless 50 are shown" {
  set_time_limit(5m)
  with_room(people => {
    // Every size has the same chest, so nothing lapses.
    flat = room.tops_with("[0,0,0]")
    for _ in 0..2 { people.add_table(flat) }
    _ = people.tess.post("/styles/1/move", `{"table_id":2}`)
    for _ in 0..50 { people.add_approved(1, "XL", 520) }

    maps = [
      "null",
      `{"S":"S","M":"M","L":"L","XL":null}`,
      `{"S":"S","M":"M","L":"XL","XL":null}`,
      `{"S":"S","M":"M","L":"XL","XL":"L"}`,
    ]
    for table_id in each([3], [3, 2]) {
      move = "\{\"table_id\":{table_id},\"size_map\":{each(maps)}\}"
      expect people.tess.post("/styles/1/move", move).status() == 200
    }

    for size in ["L", "XL"] {
      has_room = approvals_shown(people, size) < 50
      id = people.add_measured(1, size, 520)
      expect people.bo.post("/orders/{id}/approve", "").status() == if has_room { 200 } else { 409 }
    }
  })
}

test "whatever fails, a move is done whole or not at all, and can be retried" {
  set_time_limit(5m)
  with_room(people => {
    people.add_table(room.numbered)
    people.add_approved(1, "L", 569)
    tess = people.tess.with_header("idempotency-key", "move")
    _ = simulate(() => tess.post("/styles/1/move", room.to_numbered))

    seen = (people.bo.get("/styles/1").int_at("table_id"), orders_seen(people.bo))
    expect seen is (1, "L=approved") | (2, "42=lapsed")
    expect tess.post("/styles/1/move", room.to_numbered).json_at("lapsed_order_ids") == "[1]"
  })
}
