// Refuses the parts of a request that its route doesn't read, which the library would ignore. A
// misspelled `until` would then hide a restriction, and a lift "tomorrow" would be made at once.
import error
import format
import json
import url
import server/http
import ./access { Bearer }
import ./defects
import ./restrictions
import ./speeds
import ./temporary_repairs

// The library's usual order of steps, with those refusals just after the caller is known.
pub data Strict {}

pub Strict is http.Order<Bearer> {
  fn answer(
    self,
    edit arrived: http.Arrived<Bearer>,
    steps: http.OrderSteps<Bearer>,
  ) -> http.Response {
    arrived.require_path()
    route = arrived.require_route()
    arrived.require_caller()

    path = copy arrived.pattern(route)
    check_query(arrived.request(), if route.writes { [] } else { query_names(path) })
    if not reads_body(route, path) {
      arrived.read_body(steps, max_body)
      check_no_fields(arrived.body())
    }

    arrived.run(steps, route)
  }
}

pub const max_body = 65_536

const trip_names = names_in<speeds.Trip>()
const paging_names: List<Text> = ["after", "limit"]
const defect_names = names_in<defects.Filter>() + paging_names
const restriction_names = names_in<restrictions.Filter>() + paging_names
const temporary_repair_names = names_in<temporary_repairs.Filter>() + paging_names

fn names_in<T: http.Query>() -> List<Text> {
  format.names_of<T, http.InQuery>().map(name => copy name)
}

table query_names(path: Str) -> [Text] {
  "/tracks/:track_id/speeds" => trip_names
  "/defects"                 => defect_names
  "/restrictions"            => restriction_names
  "/temporary-repairs"       => temporary_repair_names
  "/accounts" or "/tracks"   => paging_names
  else                       => []
}

// The library refuses an unknown field in a body that a handler reads.
fn reads_body(route: http.Match, path: Str) -> Bool {
  route.writes
    and path is not ("/restrictions/:id/lift" | "/temporary-repairs/:id/approve"
      | "/temporary-repairs/:id/withdraw" | "/accounts/:id/token")
}

fn check_query(request: http.Request, known: [Text]) {
  (_, query) = request.target().cut('?')
  for param in url.parse_query(query else "") {
    if not known.has(param.name) { fail unknown_name(param.name) }
  }
}

// Many clients can't POST without a body, so `{}` counts as none.
fn check_no_fields(body: [u8]) {
  if body.is_empty() { return }

  fields = json.decode_strict<Map<Text, json.RawJson>>(body) catch _ {
    fail error.bad_request("this takes no body")
  }

  for name, _ in fields { fail unknown_name(name) }
}

fn unknown_name(name: Str) -> error.Error {
  error.with_field(error.bad_request("isn't a known field", code: "unknown_name"), name)
}
