// Revising a style's base measurements and tolerances.
import tasks
import server/scenarios { Reply }
import ./room { People, chests, order_lists, orders_seen, refusal, saved_rows, with_room }

with scenarios

test "a buyer sees which approvals a tighter tolerance has lapsed, and why" {
  with_room(people => {
    for chest in [575, 576] { people.add_approved(1, "L", chest) }
    expect people.revise_chest(1, "M", 520, 5).json_at("lapsed_order_ids") == "[2]"

    lapsed = people.bo.get("/orders?status=lapsed")
    expect lapsed.int_at("items.size") == 1
    expect lapsed.json_at("items.0.deviations")
      == `[{"point":"chest","measured_mm":576,"specified_mm":570,"tolerance_mm":5}]`
    expect people.cy.get("/orders?status=lapsed").int_at("items.size") == 0
  })
}

test "a lapsed sample that fits again waits for its buyer" {
  with_room(people => {
    people.add_approved(1, "L", 570)
    expect chests(people.revise_chest(1, "M", 540, 10)) == "S=500 M=540 L=590 XL=650"
    expect people.bo.post("/orders/1/approve", "").status() == 409
    _ = people.revise_chest(1, "M", 520, 10)
    expect orders_seen(people.bo) == "L=lapsed"
    expect people.bo.post("/orders/1/approve", "").text_at("status") == "approved"
  })
}

test "a revision that was measured in an earlier base is refused" {
  with_room(people => {
    _ = people.tess.delete("/tables/1/sizes/M")
    expect refusal(people.revise_chest(1, "M", 520, 5)) == "409 not_the_base M"
  })
}

// ## Single figures, and the orders that are listed

// `chest` is the JSON for the shirt's chest, which may leave a figure out.
fn send_figures(people: People, chest: Str, base_size: Str = "M") -> Reply {
  people.tess.patch(
    "/styles/1/points",
    "\{\"base_size\":\"{base_size}\",\"points\":\{\"chest\":{chest}\}\}",
  )
}

test "a tolerance is widened without undoing a revision of the base measurement" {
  with_room(people => {
    people.order_each_size()
    larger = send_figures(people, `{"base_mm":540}`)
    expect larger.status() == 200
    expect larger.json_at("points.chest") == `{"base_mm":540,"tolerance_mm":10}`
    expect order_lists(larger) == "[1,3] [2,4]"

    _ = people.measure(4, 540)
    expect people.bo.post("/orders/4/approve", "").status() == 200
    wider = send_figures(people, `{"tolerance_mm":12}`)
    expect wider.json_at("points.chest") == `{"base_mm":540,"tolerance_mm":12}`
    expect order_lists(wider) == "[] []"
    expect people.bo.get("/orders/4").text_at("status") == "approved"
  })
}

test "a revision needs a real figure for each point that it names, and the present base" {
  with_room(people => {
    people.order_each_size()
    before = saved_rows()
    for chest in [
      `{}`,
      `{"base_mm":null}`,
      `{"base_mm":null,"tolerance_mm":12}`,
      `{"base_mm":540,"tolerance_mm":null}`,
      `{"base_mm":0}`,
      `{"base_mm":10001}`,
      `{"tolerance_mm":-1}`,
      `{"tolerance_mm":10001}`,
      `{"base_mm":540,"tolerance":12}`,
    ] {
      expect send_figures(people, chest).status() == 400
    }

    expect refusal(send_figures(people, `{"tolerance_mm":12}`, "L")) == "409 not_the_base L"
    expect refusal(send_figures(people, `{"base_mm":40}`)) == "422 impossible_measurement S.chest"
    hem = `{"base_size":"M","points":{"hem":{"tolerance_mm":12}}}`
    expect refusal(people.tess.patch("/styles/1/points", hem)) == "422 unknown_point hem"
    expect saved_rows() == before
  })
}

test "a revision lists no other style's orders, and none if it repeats the present figures" {
  with_room(people => {
    people.order_each_size()
    expect people.order(2, "L").status() == 201
    expect order_lists(send_figures(people, `{"base_mm":520,"tolerance_mm":9}`)) == "[] []"
    expect order_lists(send_figures(people, `{"base_mm":521}`)) == "[] [2,4]"
  })
}

// ## Previews

fn as_preview(body: Str) -> Text { `{"preview":true,` + body[1..] }

const tighter: Str = `{"base_size":"M","points":{"chest":{"base_mm":520,"tolerance_mm":5}}}`

test "a revision's preview shows what it would lapse, and changes nothing" {
  with_room(people => {
    people.add_approved(1, "XL", 638)
    before = saved_rows()
    shown = people.tess.patch("/styles/1/points", as_preview(tighter))
    expect shown.int_at("points.chest.tolerance_mm") == 5
    expect shown.json_at("lapsed_order_ids") == "[1]"
    expect saved_rows() == before
    expect people.tess.patch("/styles/1/points", tighter).body == shown.body
  })
}

test "a revision's preview is refused as the real one is, and takes no may_lapse" {
  with_room(people => {
    revision = people.tess.patch("/styles/2/points", as_preview(tighter))
    expect refusal(revision) == "409 not_the_base M"
    expect people.tess.patch("/styles/1/points", `{"may_lapse":[1],` + tighter[1..]).status() == 400
  })
}

test "a preview leaves its idempotency key unused" {
  with_room(people => {
    people.add_approved(1, "XL", 638)
    tess = people.tess.with_header("idempotency-key", "tighter")
    expect tess.patch("/styles/1/points", as_preview(tighter)).json_at("lapsed_order_ids") == "[1]"
    people.add_approved(1, "S", 488)
    for body in [as_preview(tighter), tighter, tighter] {
      expect tess.patch("/styles/1/points", body).json_at("lapsed_order_ids") == "[1,2]"
    }

    expect tess.patch("/styles/1/points", as_preview(tighter)).text_at("code") == "key_reused"
  })
}

// ## Races

test "an approval that races a revision is refused or lapses" {
  with_room(people => {
    _ = people.add_measured(1, "L", 580)
    (approval, revision) = simulate(only: [], () => {
      tasks.all(
        () => people.bo.post("/orders/1/approve", ""),
        () => people.revise_chest(1, "M", 520, 5),
      )
    })

    expect revision.status() == 200
    expect (approval.status(), orders_seen(people.bo)) is (200, "L=lapsed") | (409, "L=measured")
  })
}
