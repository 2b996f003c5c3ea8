// Revising one figure of a point, and the orders that a revision or a move lists.
import tasks
import server/scenarios { Reply }
import ./room { People, chests, orders_seen, refusal, with_room }

with scenarios

fn revise_chest(people: People, chest: Str, base_size: Str = "M") -> Reply {
  people.tess.patch(
    "/styles/1/points",
    "\{\"base_size\":\"{base_size}\",\"points\":\{\"chest\":{chest}\}\}",
  )
}

// The lapsed and the changed open orders.
fn order_lists(reply: Reply) -> Text {
  "{reply.json_at("lapsed_order_ids")} {reply.json_at("changed_open_order_ids")}"
}

test "a tolerance is widened without undoing a revision of the base measurement" {
  with_room(people => {
    people.order_each_size()
    larger = revise_chest(people, `{"base_mm":540}`)
    expect larger.status() == 200
    expect larger.json_at("points.chest") == `{"base_mm":540,"tolerance_mm":10}`
    expect order_lists(larger) == "[1,3] [2,4]"

    _ = people.measure(4, 540)
    expect people.bo.post("/orders/4/approve", "").status() == 200
    wider = revise_chest(people, `{"tolerance_mm":12}`)
    expect wider.json_at("points.chest") == `{"base_mm":540,"tolerance_mm":12}`
    expect order_lists(wider) == "[] []"
    expect people.bo.get("/orders/4").text_at("status") == "approved"
  })
}

test "a revision needs a real figure for each point that it names, and the present base" {
  with_room(people => {
    people.order_each_size()
    before = people.everything()
    for chest in [
      `{}`,
      `{"base_mm":null}`,
      `{"base_mm":null,"tolerance_mm":12}`,
      `{"base_mm":540,"tolerance_mm":null}`,
      `{"base_mm":0}`,
      `{"base_mm":10001}`,
      `{"tolerance_mm":-1}`,
      `{"tolerance_mm":10001}`,
      `{"base_mm":540,"tolerance":12}`,
    ] {
      expect revise_chest(people, chest).status() == 400
    }

    expect refusal(revise_chest(people, `{"tolerance_mm":12}`, "L")) == "409 not_the_base L"
    expect refusal(revise_chest(people, `{"base_mm":40}`)) == "422 impossible_measurement S.chest"
    hem = `{"base_size":"M","points":{"hem":{"tolerance_mm":12}}}`
    expect refusal(people.tess.patch("/styles/1/points", hem)) == "422 unknown_point hem"
    expect people.everything() == before
  })
}

test "a new style still needs both figures" {
  with_room(people => {
    for figure in [`"base_mm":520,`, `,"tolerance_mm":10`] {
      expect people.tess.post("/styles", room.shirt.replace(figure, "")).status() == 400
    }
  })
}

test "a move and its preview list the open orders whose size measures differently" {
  with_room(people => {
    people.order_each_size()
    people.add_table(room.roomy)
    for body in [`{"table_id":2,"preview":true}`, `{"table_id":2}`] {
      reply = people.tess.post("/styles/1/move", body)
      expect chests(reply) == "S=480 M=520 L=610 XL=670" and order_lists(reply) == "[3] [2]"
    }
  })
}

// The tops, with other names.
const relabeled: Text = room.tops.replace(`"S","M","L","XL"`, `"36","38","40","42"`)

test "a move compares each size with its counterpart, so a new name alone isn't a change" {
  with_room(people => {
    people.order_each_size()
    people.add_table(relabeled)
    away = `{"table_id":2,"size_map":{"S":"36","M":"38","L":"40","XL":"42"}}`
    expect order_lists(people.tess.post("/styles/1/move", away)) == "[] []"

    back = `{"table_id":1,"size_map":{"36":"S","38":"M","40":"XL","42":"L"}}`
    expect order_lists(people.tess.post("/styles/1/move", back)) == "[3] [2]"
    expect orders_seen(people.bo) == "S=approved XL=ordered L=lapsed M=measured"
    expect people.bo.get("/orders/3").int_at("deviations.0.specified_mm") == 570
  })
}

test "a revision lists no other style's orders, and none if it repeats the present figures" {
  with_room(people => {
    people.order_each_size()
    expect people.order(2, "L").status() == 201
    expect order_lists(revise_chest(people, `{"base_mm":520,"tolerance_mm":9}`)) == "[] []"
    expect order_lists(revise_chest(people, `{"base_mm":521}`)) == "[] [2,4]"
  })
}

test "an order that races a move is listed, or else refused" {
  with_room(people => {
    people.order_each_size()
    people.add_table(relabeled)
    crossed = `{"table_id":2,"size_map":{"S":"36","M":"38","L":"42","XL":"40"}}`
    (order, move) = simulate(only: [], () => {
      tasks.all(() => people.order(1, "L"), () => people.tess.post("/styles/1/move", crossed))
    })

    expect (order.status(), order_lists(move)) is (201, "[3] [2,5]") | (422, "[3] [2]")
  })
}
