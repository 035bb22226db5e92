// The library ignores whatever a handler doesn't read, so a caller could get something other than
// what they asked for. This refuses such a request, before its route runs.
import error
import json { Json }
import server/http

// These handlers read a record, and the library refuses any name that isn't one of its fields.
fn takes_body(route: Str) -> Bool {
  route is "POST /accounts" | "POST /plugins" | "PATCH /plugins/:id" | "POST /bundles"
    | "PATCH /bundles/:id" | "POST /purchases" | "POST /customers/:id/completions"
}

data NoFields is Json {}

fn refuse_body(body: [u8]) {
  if body.is_empty() { return }
  _ = json.decode_strict<NoFields>(body) catch _ {
    fail error.bad_request("this route takes no body")
  }
}

// The usual order of refusals, with ours after those for who is calling.
pub data Strict { max_body: Size }

pub Strict is http.Order<Text> {
  fn answer(self, edit arrived: http.Arrived<Text>, steps: http.OrderSteps<Text>) -> http.Response {
    arrived.require_path()
    found = arrived.require_route()
    arrived.require_caller()

    route = "{found.method} {arrived.pattern(found)}"
    if found.writes and not takes_body(route) {
      arrived.read_body(steps, @max_body)
      refuse_body(arrived.body())
    }

    arrived.run(steps, found)
  }
}
