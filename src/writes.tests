// A write refuses whatever it wouldn't read, since that may be a request for a preview.
import server/scenarios { anonymous, served_routes }
import ./room { saved_rows, with_room }

with scenarios

const preview: Str = `{"preview":true}`

test "a write that takes no body refuses a preview, and still accepts no body or an empty object" {
  with_room(people => {
    people.order_each_size()
    before = saved_rows()
    expect people.tess.call("DELETE", "/tables/1/sizes/S", preview).status() == 400
    expect people.tess.post("/orders/2/cancel", preview).status() == 400
    expect people.bo.post("/orders/4/approve", preview).status() == 400
    expect people.bo.post("/orders/4/reject", preview).status() == 400
    expect room.admin().post("/accounts/3/token", preview).status() == 400
    expect saved_rows() == before

    expect people.tess.post("/orders/2/cancel", `{}`).status() == 200
    expect people.tess.delete("/tables/1/sizes/S").status() == 200
  })
}

const drop_s: Str = `{"changes":[{"drop":{"size":"S"}}]}`
const revision: Str = `{"base_size":"M","points":{"chest":{"base_mm":540,"tolerance_mm":10}}}`

test "a write refuses a preview that's asked for in the query" {
  with_room(people => {
    people.order_each_size()
    people.add_table(room.roomy)
    before = saved_rows()
    expect people.tess.delete("/tables/1/sizes/S?preview=true").status() == 400
    expect people.tess.post("/tables/1/rework?preview=true", drop_s).status() == 400
    expect people.tess.post("/styles/1/move?preview=true", `{"table_id":2}`).status() == 400
    expect people.tess.patch("/styles/1/points?preview=true", revision).status() == 400
    expect saved_rows() == before
  })
}

test "a read still ignores a query parameter that it doesn't know" {
  with_room(people => {
    people.order_each_size()
    for path in ["/tables/1", "/styles", "/orders", "/healthz"] {
      reply = people.tess.get("{path}?preview=true")
      expect reply.status() == 200 and reply.body == people.tess.get(path).body
    }
  })
}

test "a write's route, token and rank are still checked before its query and its body" {
  with_room(people => {
    people.order_each_size()
    expect anonymous().delete("/tables/1/sizes/S?preview=true").status() == 401
    expect people.tess.post("/nowhere?preview=true", "").status() == 404
    expect people.tess.delete("/tables/1?preview=true").status() == 405
    expect people.bo.delete("/tables/1/sizes/S?preview=true").status() == 403
    expect people.bo.call("DELETE", "/tables/1/sizes/S", preview).status() == 403
  })
}

// ## Every write

// Each route that writes, with a path and a body that work if they are sent in this order.
const requests: List<(Text, Text, Text)> = [
  ("POST /accounts", "/accounts", `{"name":"Di","role":"buyer"}`),
  ("POST /accounts/:id/token", "/accounts/5/token", ""),
  ("POST /tables", "/tables", `{"name":"One","sizes":["M"],"steps_mm":{"chest":[]}}`),
  ("POST /styles", "/styles", room.shirt),
  ("POST /orders", "/orders", `{"style_id":1,"size":"M"}`),
  ("PUT /orders/:id/measurements", "/orders/5/measurements", measurements),
  ("POST /orders/:id/cancel", "/orders/2/cancel", ""),
  ("POST /orders/:id/approve", "/orders/4/approve", ""),
  ("POST /orders/:id/reject", "/orders/5/reject", ""),
  ("POST /tables/:id/rework", "/tables/1/rework", drop_s),
  ("POST /tables/:id/sizes", "/tables/1/sizes", add_xs),
  ("PATCH /tables/:id/sizes/:size*", "/tables/1/sizes/XS", `{"name":"XXS"}`),
  ("DELETE /tables/:id/sizes/:size*", "/tables/1/sizes/XXS", ""),
  ("PATCH /styles/:id/points", "/styles/1/points", revision),
  ("PUT /styles/:id/base", "/styles/1/base", `{"size":"L"}`),
  ("POST /styles/:id/move", "/styles/1/move", `{"table_id":2}`),
]

const measurements: Str = `{"measured_mm":{"chest":520,"sleeve":600}}`

const add_xs: Str =
  `{"name":"XS","side":"below","neighbor":"M","steps_mm":{"chest":-80,"sleeve":0}}`

const has_preview: List<Text> = [
  "POST /tables/:id/rework",
  "PATCH /styles/:id/points",
  "POST /styles/:id/move",
]

fn with_field(body: Str, field: Str) -> Text {
  if body.is_empty() { "\{{field}\}" } else { "\{{field},{body[1..]}" }
}

// A route that's added later fails this until it has a line in `requests`.
test "however a preview is asked for, and of whichever write, nothing changes" {
  empty_body: Text = each("", `{}`)
  with_room(people => {
    people.order_each_size()
    people.add_table(room.roomy)
    writes = served_routes().filter(route => route.0 != "GET").map(route => "{route.0} {route.1}")
    expect writes.sorted() == requests.map(request => copy request.0).sorted()

    for (route, path, body) in requests {
      method = route.cut(' ').0
      is_decision = path.ends_with("/approve") or path.ends_with("/reject")
      client = if is_decision { people.bo } else { room.admin() }
      before = saved_rows()

      var refused = List<(Text, Text)>()
      for query in [
        "preview=true", "preview=false", "preview", "dry_run=1", "limit=1", "=1", "&a",
      ] {
        refused.push(("{path}?{query}", body))
      }

      refused.push(("{path}?preview=true", with_field(body, `"preview":true`)))
      for field in [`"Preview":true`, `"preview":"true"`, `"preview":null`, `"dry_run":true`] {
        refused.push((path, with_field(body, field)))
      }

      for other in ["preview=true", `"preview"`, `[{"preview":true}]`, `{}{"preview":true}`] {
        refused.push((path, other))
      }

      for (target, sent) in refused {
        expect (target, sent, client.call(method, target, sent).status()) == (target, sent, 400)
      }

      preview_reply = client.call(method, path, with_field(body, `"preview":true`))
      expect preview_reply.status() == if has_preview.has(route) { 200 } else { 400 }
      expect saved_rows() == before

      plain = if body.is_empty() { empty_body } else { body }
      expect client.call(method, path, plain).status() is 200 | 201
      expect saved_rows() != before
    }
  })
}
