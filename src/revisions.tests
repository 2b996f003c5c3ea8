// Revising one figure of a point.
import server/scenarios { Reply }
import ./room { People, refusal }
import ./vest

with scenarios

fn revise_chest(people: People, chest: Str, base_size: Str = "M") -> Reply {
  people.tess.patch(
    "/styles/1/points",
    "\{\"base_size\":\"{base_size}\",\"points\":\{\"chest\":{chest}\}\}",
  )
}

test "a tolerance is widened without undoing a revision of the base measurement" {
  vest.with_orders(people => {
    larger = revise_chest(people, `{"base_mm":540}`)
    expect larger.status() == 200
    expect larger.json_at("points.chest") == `{"base_mm":540,"tolerance_mm":10}`
    expect larger.json_at("lapsed_order_ids") == "[1,3]"

    _ = vest.measure(people, 4, 540)
    expect people.bo.post("/orders/4/approve", "").status() == 200
    wider = revise_chest(people, `{"tolerance_mm":12}`)
    expect wider.json_at("points.chest") == `{"base_mm":540,"tolerance_mm":12}`
    expect wider.json_at("lapsed_order_ids") == "[]"
    expect people.bo.get("/orders/4").text_at("status") == "approved"
  })
}

test "a revision needs a real figure for each point that it names, and the present base" {
  vest.with_orders(people => {
    before = vest.everything(people)
    for chest in [
      `{}`,
      `{"base_mm":null}`,
      `{"base_mm":null,"tolerance_mm":12}`,
      `{"base_mm":540,"tolerance_mm":null}`,
      `{"base_mm":0}`,
      `{"base_mm":10001}`,
      `{"tolerance_mm":-1}`,
      `{"tolerance_mm":10001}`,
      `{"base_mm":540,"tolerance":12}`,
    ] {
      expect revise_chest(people, chest).status() == 400
    }

    expect refusal(revise_chest(people, `{"tolerance_mm":12}`, "L")) == "409 not_the_base L"
    expect refusal(revise_chest(people, `{"base_mm":40}`)) == "422 impossible_measurement S.chest"
    hem = `{"base_size":"M","points":{"hem":{"tolerance_mm":12}}}`
    expect refusal(people.tess.patch("/styles/1/points", hem)) == "422 unknown_point hem"
    expect vest.everything(people) == before
  })
}

test "a new style still needs both figures" {
  vest.with_orders(people => {
    for figure in [`"base_mm":520,`, `,"tolerance_mm":10`] {
      expect people.tess.post("/styles", vest.style.replace(figure, "")).status() == 400
    }
  })
}
