import server/scenarios
import ./room { refusal, with_room }

with scenarios

test "a style shows each size's step from its neighbor, and its measurements" {
  with_room(people => {
    shirt = people.tess.get("/styles/1")
    expect room.chests(shirt) == "S=480 M=520 L=570 XL=630"
    expect shirt.json_at("sizes.0.steps_mm") == `{"chest":-40,"sleeve":-7}`
    expect shirt.json_at("sizes.1") == `{"size":"M","measurements_mm":{"chest":520,"sleeve":600}}`
    expect shirt.text_at("sizes.0.neighbor") == "M" and shirt.text_at("sizes.3.neighbor") == "L"
    expect room.chests(people.tess.get("/styles/2")) == "S=560 M=600 L=650 XL=710"
  })
}

test "a style has to fit its table, and have a buyer" {
  with_room(people => {
    for (good, bad, expected) in [
      (`"M"`, `"XS"`, "422 unknown_size XS"),
      ("sleeve", "hem", "422 unknown_point hem"),
      ("520", "40", "422 impossible_measurement S.chest"),
      ("520", "9900", "422 impossible_measurement XL.chest"),
    ] {
      expect refusal(people.tess.post("/styles", room.shirt.replace(good, bad))) == expected
    }

    for (good, bad) in [(`"buyer_id":3`, `"buyer_id":2`), (`"table_id":1`, `"table_id":9`)] {
      expect people.tess.post("/styles", room.shirt.replace(good, bad)).status() == 404
    }
  })
}

// Each request leaves XL's chest impossible, and the sleeve of a smaller size too.
test "a new style and a revision name the smallest impossible size, and a regrade the first point" {
  with_room(room.even_sleeves, people => {
    revision = `{"base_size":"M","points":{"chest":{"base_mm":9900},"sleeve":{"base_mm":10}}}`
    style = room.even_sleeves.shirt.replace("520", "9900").replace("600", "10")
    for reply in [
      people.tess.patch("/styles/1/points", revision),
      people.tess.post("/styles", style),
    ] {
      expect refusal(reply) == "422 impossible_measurement S.sleeve"
    }

    regrade =
      `{"changes":[{"regrade":{"from":"M","to":"L","steps_mm":{"chest":9450,"sleeve":-600}}}]}`
    expect refusal(people.tess.post("/tables/1/rework", regrade))
      == "422 impossible_measurement changes[0].XL.chest"
  })
}

test "a buyer sees only their own styles" {
  with_room(people => {
    expect people.tess.get("/styles?table_id=1").int_at("items.size") == 2
    expect people.tess.get("/styles?table_id=2").int_at("items.size") == 0
    expect people.bo.get("/styles").int_at("items.size") == 1
    expect people.bo.get("/styles/1").body == people.tess.get("/styles/1").body
    expect people.bo.get("/styles/2").status() == 404
  })
}

test "a new style needs both figures" {
  with_room(people => {
    for figure in [`"base_mm":520,`, `,"tolerance_mm":10`] {
      expect people.tess.post("/styles", room.shirt.replace(figure, "")).status() == 400
    }
  })
}

test "a new base turns the steps around, and changes no measurement" {
  with_room(people => {
    vest = people.tess.get("/styles/2").body
    shirt = people.tess.put("/styles/1/base", `{"size":"XL"}`)
    expect shirt.body == people.bo.get("/styles/1").body
    expect room.chests(shirt) == "S=480 M=520 L=570 XL=630"
    expect shirt.json_at("points.chest") == `{"base_mm":630,"tolerance_mm":10}`
    expect shirt.text_at("sizes.2.neighbor") == "XL"
    expect shirt.json_at("sizes.2.steps_mm") == `{"chest":-60,"sleeve":3}`
    expect people.tess.get("/styles/2").body == vest
    expect refusal(people.tess.put("/styles/1/base", `{"size":"XS"}`)) == "422 unknown_size XS"
  })
}
