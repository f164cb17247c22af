// Refuses the parts of a request that its route doesn't read, which the library would ignore. A
// misspelled `until` would then hide a restriction, and a lift "tomorrow" would be made at once.
import error
import json
import url
import server/http
import ./access { Bearer }
import ./routes { Catalog }

// The library's usual order of steps, with those refusals just after the caller is known.
pub data Strict { catalog: Catalog }

pub Strict is http.Order<Bearer> {
  fn answer(
    self,
    edit arrived: http.Arrived<Bearer>,
    steps: http.OrderSteps<Bearer>,
  ) -> http.Response {
    arrived.require_path()
    route = arrived.require_route()
    arrived.require_caller()

    inputs = @catalog.inputs(route.method, arrived.pattern(route))
    check_query(arrived.request(), inputs.query_names)

    // The library refuses an unknown field in a body that a handler reads.
    if not inputs.has_body {
      arrived.read_body(steps, max_body)
      check_no_fields(arrived.body())
    }

    arrived.run(steps, route)
  }
}

pub const max_body = 65_536

fn check_query(request: http.Request, known: [Text]) {
  (_, query) = request.target().cut('?')
  for param in url.parse_query(query else "") {
    if not known.has(param.name) { fail unknown_name(param.name) }
  }
}

// Many clients can't POST without a body, so `{}` counts as none.
fn check_no_fields(body: [u8]) {
  if body.is_empty() { return }

  fields = json.decode_strict<Map<Text, json.RawJson>>(body) catch _ {
    fail error.bad_request("this takes no body")
  }

  for name, _ in fields { fail unknown_name(name) }
}

fn unknown_name(name: Str) -> error.Error {
  error.with_field(error.bad_request("isn't a known field", code: "unknown_name"), name)
}
