// The library ignores whatever a handler doesn't read, so a caller could get something other than
// what they asked for. This refuses such a request, before its route runs.
import error
import json { Json }
import url
import server/http

// A route that isn't listed takes none. Each of these has to be a field of its handler's inputs.
table parameters_of(route: Str) -> List<Text> {
  "GET /accounts"  => ["after", "limit", "email"]
  "GET /plugins"   => ["after", "limit", "status"]
  "GET /bundles"   => ["after", "limit"]
  "GET /purchases" => ["after", "limit", "customer_id", "customer_email", "reference"]
  "GET /refunds"   => ["after", "limit", "is_paid", "purchase_id", "customer_email"]
  else             => []
}

fn check_query(route: Str, query: Str) {
  taken = parameters_of(route)
  for sent in url.parse_query(query) {
    if not taken.has(sent.name) {
      fail error.with_field(error.bad_request("isn't a parameter of this route"), sent.name)
    }

    if sent.value.is_empty() {
      fail error.with_field(error.bad_request("can't be empty"), sent.name)
    }
  }
}

// These handlers read a record, and the library refuses any name that isn't one of its fields.
fn takes_body(route: Str) -> Bool {
  route is "POST /accounts" | "POST /plugins" | "PATCH /plugins/:id" | "POST /bundles"
    | "PATCH /bundles/:id" | "POST /purchases" | "POST /customers/:id/completions"
}

data NoFields is Json {}

fn refuse_body(body: [u8]) {
  if body.is_empty() { return }
  _ = json.decode_strict<NoFields>(body) catch _ {
    fail error.bad_request("this route takes no body")
  }
}

// The usual order of refusals, with ours after those for who is calling.
pub data Strict { max_body: Size }

pub Strict is http.Order<Text> {
  fn answer(self, edit arrived: http.Arrived<Text>, steps: http.OrderSteps<Text>) -> http.Response {
    arrived.require_path()
    found = arrived.require_route()
    arrived.require_caller()

    method = if found.method == "HEAD" { "GET" } else { found.method }
    route = "{method} {arrived.pattern(found)}"
    if arrived.request().target().cut('?').1 is some(query) { check_query(route, query) }
    if found.writes and not takes_body(route) {
      arrived.read_body(steps, @max_body)
      refuse_body(arrived.body())
    }

    arrived.run(steps, found)
  }
}
