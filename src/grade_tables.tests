import server/scenarios { kill, start }
import ./room { refusal, with_server }

with scenarios

test "a table is shown as it was given, even after a crash" {
  with_server(() => {
    (_, tess) = room.add_account("tess", "technician")
    added = tess.post("/tables", room.tops)
    expect added.status() == 201 and added.body == `{"id":1,` + room.tops[1..]

    kill()
    start([])
    expect tess.get("/tables/1").body == added.body
    expect tess.get("/tables").json_at("items") == `[{"id":1,"name":"Tops"}]`
    expect tess.get("/tables/2").status() == 404
  })
}

test "a table that doesn't add up is refused" {
  with_server(() => {
    (_, tess) = room.add_account("tess", "technician")
    expect refusal(tess.post("/tables", room.tops.replace("XL", "S"))) == "409 duplicate_size S"
    expect refusal(tess.post("/tables", room.tops.replace("40,", "")))
      == "422 wrong_step_count chest"
    for (good, bad) in [("40", "10001"), ("40", "4.5"), ("XL", "XL "), ("chest", "")] {
      expect tess.post("/tables", room.tops.replace(good, bad)).status() == 400
    }

    expect tess.get("/tables").int_at("items.size") == 0
  })
}
