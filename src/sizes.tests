// Adding a size to a table, and dropping one.
import json
import tasks
import server/scenarios
import ./room { chests, orders_seen, refusal, with_room }

with scenarios

const between: Str =
  `{"name":"M/L","side":"above","neighbor":"M","steps_mm":{"chest":21,"sleeve":0}}`

test "a size is added to every style that shares the table, and can be dropped again" {
  with_room(people => {
    before = people.tess.get("/tables/1").body
    expect people.tess.post("/tables/1/sizes", between).json_at("steps_mm.chest") == "[40,21,29,60]"
    expect chests(people.bo.get("/styles/1")) == "S=480 M=520 M/L=541 L=570 XL=630"
    expect chests(people.cy.get("/styles/2")) == "S=560 M=600 M/L=621 L=650 XL=710"
    expect refusal(people.tess.post("/tables/1/sizes", between)) == "409 duplicate_size M/L"
    expect people.tess.delete("/tables/1/sizes/M%2FL").body == before
  })
}

test "a size that one style couldn't be made in is added to none" {
  with_room(people => {
    refused = people.tess.post("/tables/1/sizes", between.replace("21", "-520"))
    expect refusal(refused) == "422 impossible_measurement M/L.chest"
    expect people.tess.get("/tables/1").int_at("sizes.size") == 4
  })
}

test "any size but the last can be dropped, even a base" {
  with_room(people => {
    for (size, shirt, vest, base) in [
      ("M", "S=480 L=570 XL=630", "S=560 L=650 XL=710", "L"),
      ("L", "S=480 XL=630", "S=560 XL=710", "XL"),
      ("XL", "S=480", "S=560", "S"),
    ] {
      expect people.tess.delete("/tables/1/sizes/{size}").status() == 200
      expect chests(people.bo.get("/styles/1")) == shirt
      expect chests(people.cy.get("/styles/2")) == vest
      expect people.bo.get("/styles/1").text_at("base_size") == base
    }

    expect people.tess.delete("/tables/1/sizes/M").status() == 404
    expect people.tess.delete("/tables/1/sizes/S").text_at("code") == "no_sizes"
  })
}

test "no approval lapses for a new base, a new size or a dropped one" {
  with_room(people => {
    people.add_approved(1, "M", 510)
    people.add_approved(1, "XL", 640)
    expect people.tess.put("/styles/1/base", `{"size":"S"}`).status() == 200
    expect people.tess.post("/tables/1/sizes", between).json_at("lapsed_order_ids") == "[]"
    expect people.tess.delete("/tables/1/sizes/M").status() == 200
    expect orders_seen(people.bo) == "(M)=approved XL=approved"
  })
}

test "a size that comes back is relinked, and its approvals are checked again" {
  with_room(people => {
    _ = people.tess.post("/tables/1/sizes", between)
    for chest in [535, 536] { people.add_approved(1, "M/L", chest) }
    _ = people.tess.delete("/tables/1/sizes/M%2FL")

    added = people.tess.post("/tables/1/sizes", between.replace("21", "26"))
    expect added.json_at("lapsed_order_ids") == "[1]"
    expect orders_seen(people.bo) == "M/L=lapsed M/L=approved"
  })
}

// XL is 60 mm above L in the tops, and this is 72.
const larger_xl: Str =
  `{"name":"XL","side":"above","neighbor":"L","steps_mm":{"chest":72,"sleeve":-3}}`

test "when a size comes back, each style's approvals are checked by its own specification" {
  with_room(people => {
    // It will be 642, give or take 10.
    for chest in [631, 632] { people.add_approved(1, "XL", chest) }

    // It will be 722, give or take 15.
    for chest in [706, 707] { people.add_approved(2, "XL", chest) }
    _ = people.tess.delete("/tables/1/sizes/XL")

    expect people.tess.post("/tables/1/sizes", larger_xl).json_at("lapsed_order_ids") == "[1,3]"
    expect orders_seen(people.bo) == "XL=lapsed XL=approved"
    expect [3, 4].map(id => people.cy.get("/orders/{id}").text_at("status"))
      == ["lapsed", "approved"]
  })
}

test "a size that comes back doesn't judge an order that another table has kept" {
  with_room(people => {
    people.add_table(room.tops)
    people.add_approved(1, "XL", 630)
    _ = people.tess.delete("/tables/2/sizes/XL")
    move = `{"table_id":2,"size_map":{"S":"S","M":"M","L":"L","XL":null}}`
    expect people.tess.post("/styles/1/move", move).status() == 200

    expect people.tess.post("/tables/2/sizes", larger_xl).json_at("lapsed_order_ids") == "[]"
    expect orders_seen(people.bo) == "(XL)=approved"
  })
}

test "a size can't be dropped until every style's orders in it are closed" {
  with_room(people => {
    for style_id in [1, 2] { _ = people.order(style_id, "XL") }
    _ = people.measure(1, 630)
    expect people.tess.delete("/tables/1/sizes/S").status() == 200

    for id in each([1, 2], [2, 1]) {
      expect refusal(people.tess.delete("/tables/1/sizes/XL")) == "409 open_order XL"
      expect people.tess.post("/orders/{id}/cancel", "").text_at("status") == "canceled"
    }

    expect people.tess.delete("/tables/1/sizes/XL").status() == 200
    expect people.bo.get("/orders/1").json_at("is_linked") == "false"
  })
}

test "a size or a table that the path names, and that isn't there, gets a plain 404" {
  with_room(room.even_sleeves, people => {
    for (reply, missing) in [
      (people.tess.delete("/tables/1/sizes/XS"), "size"),
      (people.tess.patch("/tables/1/sizes/XS", `{"name":"XS"}`), "size"),
      (people.tess.patch("/tables/1/sizes/XS", `{"name":"M"}`), "size"),
      (people.tess.delete("/tables/999/sizes/XS"), "table"),
    ] {
      expect reply.status() == 404
      expect reply.body == json.object().put("error", "there's no such {missing}").finish()
    }
  })
}

// ## Beside a rework of the same change

// The body of a rework with just this change, whose JSON is `given`.
fn as_rework(kind: Str, given: Str) -> Text { "\{\"changes\":[\{\"{kind}\":{given}\}]\}" }

test "adding a size lists the lapsed orders style by style, and a rework lists them by id" {
  with_room(room.even_sleeves, people => {
    people.add_approved(2, "S", 550)
    _ = people.measure(people.order(1, "S").int_at("id"), 480, 590)
    expect people.bo.post("/orders/2/approve", "").status() == 200
    expect people.tess.delete("/tables/1/sizes/S").status() == 200

    smaller_s = `{"name":"S","side":"below","neighbor":"M","steps_mm":{"chest":-60,"sleeve":-10}}`
    rework = as_rework("add", smaller_s)
    preview = people.tess.post("/tables/1/rework", `{"preview":true,` + rework[1..])
    expect preview.json_at("lapsed_order_ids") == "[1,2]"
    expect refusal(people.tess.post("/tables/1/rework", rework)) == "409 would_lapse 1"

    added = people.tess.post("/tables/1/sizes", smaller_s)
    expect added.status() == 201 and added.json_at("lapsed_order_ids") == "[2,1]"
  })
}

test "a table's last size is refused for its open order first" {
  with_room(room.even_sleeves, people => {
    people.add_table(`{"name":"One","sizes":["M"],"steps_mm":{"chest":[],"sleeve":[]}}`)
    people.add_style(room.shirt.replace(`"table_id":1`, `"table_id":2`))
    expect people.order(3, "M").status() == 201

    rework = as_rework("drop", `{"size":"M"}`)
    expect refusal(people.tess.delete("/tables/2/sizes/M")) == "409 open_order M"
    expect refusal(people.tess.post("/tables/2/rework", rework)) == "409 open_order changes[0].M"

    expect people.tess.post("/orders/1/cancel", "").status() == 200
    expect refusal(people.tess.delete("/tables/2/sizes/M")) == "409 no_sizes"
    expect refusal(people.tess.post("/tables/2/rework", rework)) == "409 no_sizes changes[0]"
  })
}

test "a new size is refused for the quota first, then for its neighbor, and then for its name" {
  with_room(room.even_sleeves, people => {
    full = json.object()
      .put("name", "Full")
      .put("sizes", List.filled_by(100, at => "{at + 1}"))
      .object("steps_mm", json.object().put("chest", List.filled(99, 1)))
    people.add_table(full.finish())

    size = `{"name":"1","side":"above","neighbor":"none","steps_mm":{"chest":1}}`
    expect refusal(people.tess.post("/tables/2/sizes", size)) == "409 limit_reached"
    expect refusal(people.tess.post("/tables/2/rework", as_rework("add", size)))
      == "409 limit_reached changes[0]"

    expect people.tess.delete("/tables/2/sizes/100").status() == 200
    expect refusal(people.tess.post("/tables/2/sizes", size)) == "422 unknown_size none"
  })
}

// ## Races

test "when a size is ordered and dropped at once, exactly one succeeds" {
  with_room(people => {
    statuses = simulate(
      only: [],
      () => tasks.all(
        () => people.order(1, "XL").status(),
        () => people.tess.delete("/tables/1/sizes/XL").status(),
      ),
    )
    expect statuses == (201, 409) or statuses == (422, 200)
  })
}

// Neither lapses it alone, and they write no row in common.
test "when a size comes back during a revision, the later of the two lapses the approval" {
  with_room(people => {
    people.add_approved(1, "XL", 635)
    _ = people.tess.delete("/tables/1/sizes/XL")
    replies = simulate(only: [], () => {
      tasks.all(
        () => people.tess.post("/tables/1/sizes", larger_xl).json_at("lapsed_order_ids"),
        () => people.revise_chest(1, "M", 520, 5).json_at("lapsed_order_ids"),
      )
    })

    expect replies is ("[1]", "[]") | ("[]", "[1]")
    expect orders_seen(people.bo) == "XL=lapsed"
  })
}
