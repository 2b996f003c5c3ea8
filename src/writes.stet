// How a request for a preview is kept from changing anything. A write that offers one undoes its
// work, and every write refuses whatever it wouldn't read, since that may ask for one. The library
// only does so for the fields of a body that a handler takes.
import error
import json { Json }
import server/db { Tx }
import server/http

// A preview runs the real request's code, but its transaction ends in a rollback. That undoes what
// it has written, and leaves its idempotency key unused.
pub fn undo_if_preview(edit tx: Tx, is_preview: Bool) {
  if is_preview { tx.rollback() }
}

// The usual order of refusals, with one more. No write has any use for a query.
pub data RefusingQueries {}

pub RefusingQueries is http.Order<Text> {
  fn answer(self, edit arrived: http.Arrived<Text>, steps: http.OrderSteps<Text>) -> http.Response {
    arrived.require_path()
    route = arrived.require_route()
    if route.writes and has_query(arrived.request().target()) {
      arrived.require_caller()
      fail error.bad_request("a write takes no query parameters")
    }

    arrived.run(steps, route)
  }
}

fn has_query(target: Str) -> Bool { target.cut('?').1 is some(query) and not query.is_empty() }

expect has_query("/orders?preview") and not has_query("/orders?") and not has_query("/sizes/M%3Fa")

// A write that needs no body takes one of these. The body may be left out, or be `{}`.
pub type NoBody = http.Body where has_no_fields(it.bytes)

data NoFields is Json {}

fn has_no_fields(body: [u8]) -> Bool {
  if body.is_empty() { return true }
  _ = json.decode_strict<NoFields>(body) catch _ { return false }
  true
}

expect ["", `{}`, " \{ }\n"].all(body => has_no_fields(body))
expect [`{"a":null}`, "null", "[]", " ", "a=1"].all(body => not has_no_fields(body))
