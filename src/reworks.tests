// Reworking a table: several changes in one request.
import json
import tasks
import server/scenarios { Reply }
import ./room { People, chests, order_lists, orders_seen, refusal, saved_rows, with_room }

with scenarios

// The vest is based on XL, so that a regrade shifts other sizes for it than for the shirt. Order 1
// is an approved shirt in XL, 2 is an approved vest in M, and 3 is an open vest in L.
fn with_two_approvals(scene: fn(People)) {
  with_room(people => {
    expect people.tess.put("/styles/2/base", `{"size":"XL"}`).status() == 200
    people.add_approved(1, "XL", 638)
    people.add_approved(2, "M", 595)
    expect people.order(2, "L").status() == 201
    scene(people)
  })
}

fn add(name: Str, side: Str, neighbor: Str, chest: Int, sleeve: Int) -> Text {
  size = json.object()
    .put("name", name)
    .put("side", side)
    .put("neighbor", neighbor)
    .object("steps_mm", json.object().put("chest", chest).put("sleeve", sleeve))
  json.object().object("add", size).finish()
}

fn drop(size: Str) -> Text {
  json.object().object("drop", json.object().put("size", size)).finish()
}

fn regrade(from: Str, to: Str, point: Str, mm: Int) -> Text {
  step =
    json.object().put("from", from).put("to", to).object("steps_mm", json.object().put(point, mm))
  json.object().object("regrade", step).finish()
}

// `more` is any other fields, each after a comma.
fn request(changes: [Text], more: Str = "") -> Text {
  `{"changes":[` + changes.join(",") + "]{more}}"
}

fn People.rework(self, changes: [Text], more: Str = "") -> Reply {
  @tess.post("/tables/1/rework", request(changes, more))
}

const preview: Str = `,"preview":true`

// The changed styles, as in `1 M ["XL"]`.
fn changed_styles(reply: Reply) -> List<Text> {
  List.filled_by(reply.int_at("changed_styles.size"), at => {
    ["id", "base_size", "changed_sizes"]
      .map(field => reply.json_at("changed_styles.{at}.{field}"))
      .join(" ")
      .replace(`"`, "")
  })
}

const smaller_xl_reply: Str = `{"id":1,"name":"Tops","sizes":["S","M","L","XL"],"steps_mm":{"chest":[40,50,50],"sleeve":[7,0,-3]},`
  + `"changed_styles":[{"id":1,"base_size":"M","changed_sizes":["XL"]},`
  + `{"id":2,"base_size":"XL","changed_sizes":["S","M","L"]}],`
  + `"lapsed_order_ids":[1],"unlinked_order_ids":[],"changed_open_order_ids":[3]}`

fn smaller_xl() -> List<Text> { [regrade("L", "XL", "chest", 50)] }

test "a rework's preview shows its outcome, and changes nothing" {
  with_two_approvals(people => {
    before = saved_rows()
    expect people.rework(smaller_xl(), preview).body == smaller_xl_reply
    expect saved_rows() == before
  })
}

test "a rework may only lapse the approvals that it lists" {
  with_two_approvals(people => {
    before = saved_rows()
    expect refusal(people.rework(smaller_xl())) == "409 would_lapse 1"
    expect saved_rows() == before

    expect people.rework(smaller_xl(), `,"may_lapse":[1,2,999]`).body == smaller_xl_reply
    expect chests(people.bo.get("/styles/1")) == "S=480 M=520 L=570 XL=620"
    expect chests(people.cy.get("/styles/2")) == "S=570 M=610 L=660 XL=710"
    expect orders_seen(people.tess) == "XL=lapsed M=approved L=ordered"
  })
}

test "being outside tolerance midway lapses nothing" {
  with_two_approvals(people => {
    reply = people.rework([regrade("L", "XL", "chest", 100), regrade("L", "XL", "chest", 62)])
    expect changed_styles(reply) == ["1 M [XL]", "2 XL [S,M,L]"]
    expect order_lists(reply) == "[] [] [3]"
    expect orders_seen(people.tess) == "XL=approved M=approved L=ordered"
  })
}

test "each change starts from the sizes and the bases that the earlier ones left" {
  with_two_approvals(people => {
    reply =
      people.rework([drop("M"), regrade("S", "L", "chest", 80), add("XXL", "above", "XL", 60, 10)])
    expect reply.json_at("sizes") == `["S","L","XL","XXL"]`
    expect reply.json_at("steps_mm") == `{"chest":[80,60,60],"sleeve":[7,-3,10]}`
    expect changed_styles(reply) == ["1 L [S]", "2 XL [S]"]
    expect order_lists(reply) == "[] [2] []"
    expect orders_seen(people.tess) == "XL=approved (M)=approved L=ordered"
    expect chests(people.bo.get("/styles/1")) == "S=490 L=570 XL=630 XXL=690"
    expect chests(people.cy.get("/styles/2")) == "S=570 L=650 XL=710 XXL=770"
  })
}

test "a size that's dropped and added again is judged by its new measurements" {
  with_two_approvals(people => {
    reply = people.rework([drop("M"), add("M", "above", "S", 55, 10)], `,"may_lapse":[2]`)
    expect reply.json_at("steps_mm.chest") == "[55,35,60]"
    expect changed_styles(reply) == ["1 L [M]", "2 XL [M]"]
    expect order_lists(reply) == "[2] [] []"
    expect people.cy.get("/orders/2").int_at("deviations.0.specified_mm") == 615
  })
}

test "a regrade leaves alone a style that lacks its point" {
  with_two_approvals(people => {
    reply = people.rework([regrade("M", "L", "sleeve", 20)], preview)
    expect changed_styles(reply) == ["1 M [L,XL]"] and order_lists(reply) == "[1] [] []"
  })
}

test "the first change that's refused refuses them all, with or without a preview" {
  with_two_approvals(people => {
    before = saved_rows()
    more = each("", preview)
    for (changes, expected) in [
      (
        [add("XS", "below", "S", -40, -10), drop("L"), add("L", "above", "M", 50, 10)].join(","),
        "409 open_order changes[1].L",
      ),
      (regrade("S", "L", "chest", 50), "422 not_neighbors changes[0].L"),
      (regrade("XL", "L", "chest", 50), "422 not_neighbors changes[0].L"),
      (
        regrade("S", "M", "chest", 520) + "," + regrade("S", "M", "chest", 40),
        "422 impossible_measurement changes[0].S.chest",
      ),
      (drop("S") + "," + drop("S"), "422 unknown_size changes[1].S"),
      (regrade("S", "M", "hip", 10), "422 unknown_point changes[0].hip"),
      (add("M", "above", "S", 1, 1), "409 duplicate_size changes[0].M"),

      // The first of these would lapse an approval.
      (regrade("L", "XL", "chest", 50) + "," + drop("XXL"), "422 unknown_size changes[1].XXL"),
    ] {
      expect refusal(people.rework([changes], more)) == expected
    }

    expect people.bo.post("/tables/1/rework", request(smaller_xl(), more)).status() == 403
    expect people.tess.post("/tables/2/rework", request(smaller_xl(), more)).status() == 404
    expect saved_rows() == before

    _ = people.tess.post("/orders/3/cancel", "")
    expect refusal(people.rework([drop("S"), drop("M"), drop("L"), drop("XL")], more))
      == "409 no_sizes changes[3]"
  })
}

test "a rework has 1 to 20 changes, each of exactly one kind" {
  with_two_approvals(people => {
    before = saved_rows()
    more = each("", preview)
    same = regrade("S", "M", "chest", 40)
    for changes in [
      "",
      List.filled(21, same).join(","),
      "\{}",
      `{"drop":{"size":"S"},` + add("XS", "below", "S", -40, -10)[1..],
      add("XS", "below", "S", -40, -10).replace("}}}", `}},"drop":{"size":"S"}}`),
      `{"regrade":{"from":"S","to":"M","steps_mm":{}}}`,
      regrade("S", "M", "chest", 10_001),
    ] {
      expect people.rework([changes], more).status() == 400
    }

    expect changed_styles(people.rework(List.filled(20, same), more)) == []
    expect saved_rows() == before
  })
}

test "lapsed orders go by id across styles, and would_lapse names the lowest that isn't listed" {
  with_two_approvals(people => {
    people.add_approved(1, "XL", 630)
    changes = [regrade("L", "XL", "chest", 40)]
    expect order_lists(people.rework(changes, preview)) == "[1,2,4] [] [3]"
    expect refusal(people.rework(changes, `,"may_lapse":[1]`)) == "409 would_lapse 2"
    expect refusal(people.rework(changes, `,"may_lapse":[2,1,2,-4]`)) == "409 would_lapse 4"
  })
}

test "an unlinked approval is judged when a rework ends with its size, and not for one midway" {
  with_two_approvals(people => {
    expect order_lists(people.rework([drop("M")])) == "[] [2] []"
    back = add("M", "above", "S", 55, 10)
    expect order_lists(people.rework([back, drop("M")])) == "[] [] []"
    expect refusal(people.rework([back])) == "409 would_lapse 2"

    reply = people.rework([back], `,"may_lapse":[2]`)
    expect changed_styles(reply) == [] and order_lists(reply) == "[2] [] []"
  })
}

test "a rework neither judges nor lists an approval that another table has kept" {
  with_two_approvals(people => {
    people.add_table(room.tops)
    away = `{"table_id":2,"size_map":{"S":"S","M":"M","L":"L","XL":null}}`
    expect people.tess.post("/styles/1/move", away).status() == 200

    for table_id in [1, 2] {
      for change in [regrade("L", "XL", "chest", 50), drop("XL")] {
        reply = people.tess.post("/tables/{table_id}/rework", request([change]))
        expect reply.json_at("lapsed_order_ids") == "[]"
          and reply.json_at("unlinked_order_ids") == "[]"
      }
    }
  })
}

// ## Races and failures

test "an approval that races a rework is refused, or else stops the rework" {
  with_two_approvals(people => {
    _ = people.add_measured(1, "XL", 635)
    (approval, reply) = simulate(only: [], () => {
      tasks.all(
        () => people.bo.post("/orders/4/approve", ""),
        () => people.rework(smaller_xl(), `,"may_lapse":[1]`),
      )
    })

    if approval.status() == 200 {
      expect refusal(reply) == "409 would_lapse 4"
      expect orders_seen(people.tess) == "XL=approved M=approved L=ordered XL=approved"
    } else {
      expect refusal(approval) == "409 outside_tolerance chest"
      expect order_lists(reply) == "[1] [] [3,4]"
      expect orders_seen(people.tess) == "XL=lapsed M=approved L=ordered XL=measured"
    }
  })
}

// The drop and the add leave the size in the table, so the database's keys wouldn't notice.
test "an order that races a size's replacement stops it, or comes after it" {
  with_two_approvals(people => {
    (order, reply) = simulate(only: [], () => {
      tasks.all(
        () => people.order(1, "S"),
        () => people.rework([drop("S"), add("S", "below", "M", -45, -10)]),
      )
    })

    expect order.status() == 201
    if reply.status() == 200 {
      expect order_lists(reply) == "[] [] []"
    } else {
      expect refusal(reply) == "409 open_order changes[0].S"
    }
  })
}

test "a preview that races an approval never gets in its way" {
  with_two_approvals(people => {
    _ = people.add_measured(1, "XL", 635)
    (approval, reply) = simulate(only: [], () => {
      tasks.all(
        () => people.bo.post("/orders/4/approve", ""),
        () => people.rework(smaller_xl(), preview),
      )
    })

    expect approval.status() == 200
    expect order_lists(reply) is "[1] [] [3,4]" | "[1,4] [] [3]"
    expect orders_seen(people.tess) == "XL=approved M=approved L=ordered XL=approved"
  })
}

test "whatever fails, a rework is done whole or not at all, and can be retried" {
  set_time_limit(5m)
  with_two_approvals(people => {
    before = saved_rows()
    tess = people.tess.with_header("idempotency-key", "rework")
    body = request([drop("M"), regrade("L", "XL", "chest", 50)], `,"may_lapse":[1]`)
    _ = simulate(() => tess.post("/tables/1/rework", body))
    seen = saved_rows()

    expect order_lists(tess.post("/tables/1/rework", body)) == "[1] [2] [3]"
    expect chests(people.bo.get("/styles/1")) == "S=480 L=570 XL=620"
    expect seen == before or seen == saved_rows()
  })
}

test "whatever fails, a preview changes nothing" {
  set_time_limit(5m)
  with_two_approvals(people => {
    before = saved_rows()
    tess = people.tess.with_header("idempotency-key", "rework")
    _ = simulate(() => tess.post("/tables/1/rework", request(smaller_xl(), preview)))

    expect saved_rows() == before
    expect tess.post("/tables/1/rework", request(smaller_xl(), `,"may_lapse":[1]`)).body
      == smaller_xl_reply
  })
}
