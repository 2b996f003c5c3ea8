// Comparing the server's replies with what the model expects.
import json { Json }
import server/scenarios { Reply, TestClient }
import ../room { People }
import ./charts { Lengths, Row }
import ./state { Model, Style }

// ## Replies

// Expects the server to have refused the request with this code, or to have done it if there's
// none.
pub fn is_done(reply: Reply, refusal: Str?) -> Bool {
  match refusal {
    none => { expect reply.status() is 200 | 201 }
    some("not_found") => { expect reply.status() == 404 }
    some(code) => {
      expect reply.status() is 409 | 422 and reply.text_at("code") == code
    }
  }

  refusal is none
}

pub fn buyer(people: People, style_id: Int) -> TestClient {
  if style_id == 1 { people.bo } else { people.cy }
}

// Sends a request's preview, and then the request, which has to get the same reply.
pub fn after_preview(body: Str, send: fn(Str) -> Reply) -> Reply {
  preview = send(`{"preview":true,` + body[1..])
  reply = send(body)
  expect reply.status() == preview.status() and reply.body == preview.body
  reply
}

// ## The whole room

data ShownPoint { base_mm: Int, tolerance_mm: Int }

data ShownStyle is Json {
  table_id: Int,
  base_size: Text,
  points: Map<Text, ShownPoint>,
  sizes: List<Row>,
}

data ShownDeviation { point: Text, measured_mm: Int, specified_mm: Int, tolerance_mm: Int }

data ShownOrder is Json {
  id: Int,
  size: Text,
  is_linked: Bool,
  status: Text,
  measured_mm: Lengths,
  deviations: List<ShownDeviation>,
}

fn Style.shown(self) -> ShownStyle {
  base = @chart.at(@base)
  points = @tolerances.map(
    (point, tolerance_mm) => (copy point, ShownPoint { base_mm: base[point], tolerance_mm })
  )
  ShownStyle {
    table_id: @table_id,
    base_size: @base,
    points: Map.of_pairs(points),
    sizes: @chart.rows,
  }
}

fn Model.shown_order(self, id: Int) -> ShownOrder {
  order = @orders[id]
  style = @styles[order.style_id]
  deviations = @points_outside(order).map(point => ShownDeviation {
    point,
    measured_mm: order.measured[point],
    specified_mm: style.chart.at(order.size)[point],
    tolerance_mm: style.tolerances[point],
  })

  is_linked = @specified(order) is not none
  ShownOrder {
    id,
    size: order.size,
    is_linked,
    status: order.status,
    measured_mm: order.measured,
    deviations,
  }
}

// Compares all that each buyer sees. Whatever the last step was, the factory has to be up to date.
pub fn compare_all(model: Model, people: People) {
  expect model.out_of_date() == []
  for style_id, style in model.styles {
    client = buyer(people, style_id)
    expect json.decode<ShownStyle>(client.get("/styles/{style_id}").body) == style.shown()

    shown = json.parse(client.get("/orders").body).at("items").decode<List<ShownOrder>>()
    ids = model.orders.keys().filter(id => model.orders[id].style_id == style_id)
    expect shown.size == ids.size
    for at, order in shown {
      expect order == model.shown_order(ids[at])
      expect order.status != "approved" or order.deviations.is_empty()
    }
  }
}
