// A write refuses whatever it wouldn't read, since that may be a request for a preview.
import server/scenarios
import ./vest
import ./room

with scenarios

const preview: Str = `{"preview":true}`

test "a write that takes no body refuses a preview, and still accepts no body or an empty object" {
  vest.with_orders(people => {
    before = vest.everything(people)
    expect people.tess.call("DELETE", "/tables/1/sizes/S", preview).status() == 400
    expect people.tess.post("/orders/2/cancel", preview).status() == 400
    expect people.bo.post("/orders/4/approve", preview).status() == 400
    expect people.bo.post("/orders/4/reject", preview).status() == 400
    expect room.admin().post("/accounts/3/token", preview).status() == 400
    expect vest.everything(people) == before

    expect people.tess.post("/orders/2/cancel", `{}`).status() == 200
    expect people.tess.delete("/tables/1/sizes/S").status() == 200
  })
}

const drop_s: Str = `{"changes":[{"drop":{"size":"S"}}]}`
const revision: Str = `{"base_size":"M","points":{"chest":{"base_mm":540,"tolerance_mm":10}}}`

test "a write refuses a preview that's asked for in the query" {
  vest.with_orders(people => {
    before = vest.everything(people)
    expect people.tess.delete("/tables/1/sizes/S?preview=true").status() == 400
    expect people.tess.post("/tables/1/rework?preview=true", drop_s).status() == 400
    expect people.tess.post("/styles/1/move?preview=true", `{"table_id":2}`).status() == 400
    expect people.tess.patch("/styles/1/points?preview=true", revision).status() == 400
    expect vest.everything(people) == before
  })
}

test "a read still ignores a query parameter that it doesn't know" {
  vest.with_orders(people => {
    for path in ["/tables/1", "/styles", "/orders", "/healthz"] {
      reply = people.tess.get("{path}?preview=true")
      expect reply.status() == 200 and reply.body == people.tess.get(path).body
    }
  })
}
