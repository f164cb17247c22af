import server/scenarios { TestClient }
import ./samples { every_row, reads, writes }
import ./scenes { is_refused, with_crew }

with scenarios

// Each name with a valid value, and the routes that README.md says have it in their query.
const params: List<(Text, Text, List<Text>)> = [
  ("from_milepost", "5", ["/tracks/1/speeds"]),
  ("to_milepost", "20", ["/tracks/1/speeds"]),
  ("until", "2031-01-01T00:00:00Z", ["/tracks/1/speeds"]),
  ("track_id", "1", ["/defects", "/restrictions", "/temporary-repairs"]),
  ("repaired", "true", ["/defects"]),
  ("defect_id", "1", ["/restrictions", "/temporary-repairs"]),
  ("lifted", "true", ["/restrictions"]),
  ("status", "pending", ["/temporary-repairs"]),
  ("limit", "1", ["/accounts", "/tracks", "/defects", "/restrictions", "/temporary-repairs"]),
  ("after", "", ["/accounts", "/tracks", "/defects", "/restrictions", "/temporary-repairs"]),
  ("dry_run", "true", []),
]

// Takes a request that would work, and adds to it what the route has no use for.
fn check_extras(client: TestClient, method: Str, path: Str, body: Str) {
  for (name, value, routes) in params {
    reply = client.call(method, "{path}?{name}={value}", body)
    if method == "GET" and routes.has(path) {
      expect reply.status() == 200
      if value != "" { expect client.get("{path}?{name}=").status() == 400 }
    } else {
      expect is_refused(reply, 400, "unknown_name") and reply.text_at("field") == name
    }
  }

  with_extra = if body == "" { `{"extra":1}` } else { `{"extra":1,` + body[1..] }
  reply = client.call(method, path, with_extra)
  expect is_refused(reply, 400, "unknown_name") and reply.text_at("field") == "extra"
  expect client.call(method, path, "[1]").status() == 400
  expect client.call(method, path, "extra=1", :form).status() == 400
}

test "a route either reads each part of a request, or refuses all of it" {
  set_time_limit(120s)
  no_fields = each("", "\{}")
  with_crew(crew => {
    for (role, method, path, body) in writes {
      before = every_row()
      check_extras(crew.member(role), method, path, body)
      expect every_row() == before

      reply = crew.member(role).call(method, path, if body == "" { no_fields } else { body })
      expect 200 <= reply.status() <= 204
    }

    for path in reads {
      check_extras(crew.dispatcher, "GET", path, "")
      expect crew.dispatcher.call("GET", path, no_fields).status() == 200
    }
  })
}
