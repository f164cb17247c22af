import server/scenarios { TestClient, anonymous, move_clock }
import ./samples { every_row, reads, send_write, writes }
import ./scenes {
  admin, hire, ida_id, is_refused, listed, outcome, patch_normal, post_defect, post_lift,
  post_repair, post_restriction, post_stretch, profile, slow, token_path, with_crew, with_defect_at,
  with_key, with_token,
}

with scenarios

// ## What a route doesn't read

// Each name with a valid value, and the routes that README.md says have it in their query.
const params: List<(Text, Text, List<Text>)> = [
  ("from_milepost", "5", ["/tracks/1/speeds"]),
  ("to_milepost", "20", ["/tracks/1/speeds"]),
  ("until", "2031-01-01T00:00:00Z", ["/tracks/1/speeds"]),
  ("track_id", "1", ["/defects", "/restrictions", "/temporary-repairs"]),
  ("repaired", "true", ["/defects"]),
  ("defect_id", "1", ["/restrictions", "/temporary-repairs"]),
  ("lifted", "true", ["/restrictions"]),
  ("status", "pending", ["/temporary-repairs"]),
  ("limit", "1", ["/accounts", "/tracks", "/defects", "/restrictions", "/temporary-repairs"]),
  ("after", "", ["/accounts", "/tracks", "/defects", "/restrictions", "/temporary-repairs"]),
  ("dry_run", "true", []),
]

// Takes a request that would work, and adds to it what the route has no use for.
fn check_extras(client: TestClient, method: Str, path: Str, body: Str) {
  for (name, value, routes) in params {
    reply = client.call(method, "{path}?{name}={value}", body)
    if method == "GET" and routes.has(path) {
      expect reply.status() == 200
      if value != "" { expect client.get("{path}?{name}=").status() == 400 }
    } else {
      expect is_refused(reply, 400, "unknown_name") and reply.text_at("field") == name
    }
  }

  with_extra = if body == "" { `{"extra":1}` } else { `{"extra":1,` + body[1..] }
  reply = client.call(method, path, with_extra)
  expect is_refused(reply, 400, "unknown_name") and reply.text_at("field") == "extra"
  expect client.call(method, path, "[1]").status() == 400
  expect client.call(method, path, "extra=1", :form).status() == 400
}

test "a route either reads each part of a request, or refuses all of it" {
  set_time_limit(120s)
  no_fields = each("", "\{}")
  with_crew(crew => {
    for (role, method, path, body) in writes {
      before = every_row()
      check_extras(crew.member(role), method, path, body)
      expect every_row() == before

      reply = crew.member(role).call(method, path, if body == "" { no_fields } else { body })
      expect 200 <= reply.status() <= 204
    }

    for path in reads {
      check_extras(crew.dispatcher, "GET", path, "")
      expect crew.dispatcher.call("GET", path, no_fields).status() == 200
    }
  })
}

test "an unknown name in a trip's query is refused, as one in a body is" {
  with_crew(crew => {
    slow(crew, 0, 50, 10, "2027-05-01T00:00:00Z")
    mistakes = [
      ("untill=2031-01-01T00:00:00Z", "untill"),
      ("from=5&to=20", "from"),
      ("from_milepost=5&to=20", "to"),
      ("Until=2031-01-01T00:00:00Z", "Until"),
      ("until[]=2031-01-01T00:00:00Z", "until[]"),
      ("until%3D2031-01-01T00:00:00Z", "until=2031-01-01T00:00:00Z"),
      ("?until=2031-01-01T00:00:00Z", "?until"),
      ("track_id=2", "track_id"),
    ]
    for (query, name) in mistakes {
      reply = crew.dispatcher.get("/tracks/1/speeds?{query}")
      expect is_refused(reply, 400, "unknown_name") and reply.text_at("field") == name
    }

    expect crew.dispatcher.get("/tracks/1/speeds?=2031-01-01T00:00:00Z").status() == 400
    expect crew.dispatcher.get("/tracks/1/speeds?untill").body
      == admin().patch("/tracks/1", `{"normal_mph":60,"untill":0}`).body
  })
}

test "an `until` that's sent in a body is refused, and doesn't hide a restriction" {
  with_crew(crew => {
    slow(crew, 0, 50, 10, "2027-05-01T00:00:00Z")
    reply = crew.dispatcher.call("GET", "/tracks/1/speeds", `{"until":"2031-01-01T00:00:00Z"}`)
    expect is_refused(reply, 400, "unknown_name") and reply.text_at("field") == "until"
  })
}

test "a trip's query may escape its names and have empty parts, but not repeat a name" {
  with_crew(crew => {
    slow(crew, 0, 50, 10, "2027-05-01T00:00:00Z")
    expect profile(crew, "?") == "0-100 at 60"
    expect profile(crew, "?&%75ntil=2031-01-01T00:00:00Z&&from_milepost=5&to_milepost=20&")
      == "5-20 at 10 #1"

    twice = "/tracks/1/speeds?until=2031-01-01T00:00:00Z&until=2027-04-01T00:00:00Z"
    expect crew.dispatcher.get(twice).text_at("field") == "until"
  })
}

test "a HEAD request is held to the same query names as its GET" {
  with_crew(crew => {
    expect crew.dispatcher.call("HEAD", "/defects?repaired=true&limit=1", "").status() == 200
    expect crew.dispatcher.call("HEAD", "/defects?lifted=true", "").status() == 400
  })
}

test "an unknown name is refused after a missing token, and before a bad id or a large body" {
  with_crew(crew => {
    for (role, method, path, body) in writes {
      expect anonymous().call(method, "{path}?extra=1", body).status() == 401

      // The library tests for the admin as it finds the caller, and the other roles come later.
      by_dispatcher = crew.dispatcher.call(method, "{path}?extra=1", body)
      expect by_dispatcher.status() == if role == :admin { 403 } else { 400 }

      (client, bad_path) = (crew.member(role), path.replace("/1", "/x").replace("/5", "/x"))
      too_large = client.call(method, "{bad_path}?extra=1", body.pad_end(65_537))
      expect is_refused(too_large, 400, "unknown_name")
      if body == "" {
        expect is_refused(client.call(method, bad_path, `{"extra":1}`), 400, "unknown_name")
      }
    }
  })
}

test "only the health check needs no token, and it ignores its query" {
  with_defect_at(11, _ => {
    stranger = with_token("stranger", "a token that was never issued")
    replies = [
      anonymous().get("/healthz"),
      stranger.get("/healthz"),
      anonymous().get("/healthz?probe=1"),
    ]
    for reply in replies { expect reply.status() == 200 and reply.body == "ok" }
    expect anonymous().get("/tracks").status() == 401
  })
}

test "a body may have 65,536 bytes and no more, even where the route takes none" {
  with_defect_at(11, crew => {
    (ida, finding) = (crew.inspector, `{"milepost":11,"description":"cracked rail"}`)
    expect ida.post("/tracks/1/defects", finding.pad_end(65_536)).status() == 201
    expect ida.post("/tracks/1/defects", finding.pad_end(65_537)).status() == 413

    _ = (post_restriction(ida, 1, 10, 12, 10), post_repair(ida, 1))
    expect crew.supervisor.post("/restrictions/1/lift", `{}`.pad_end(65_537)).status() == 413
    expect listed("/restrictions?lifted=true") == []
  })
}

// ## Retries

// Every route has a sample, so this covers those that are added later.
test "while its key lasts, no write is done twice, whichever other has been sent since" {
  set_time_limit(120s)
  since = each(0..writes.size)
  with_crew(crew => {
    firsts = List.filled_by(writes.size, at => send_write(crew, at, "key {at}"))
    _ = (send_write(crew, since), patch_normal(40))
    move_clock(24h - 1m)

    before = every_row()
    for at, first in firsts {
      expect 200 <= first.status() <= 204
      retry = send_write(crew, at, "key {at}")
      expect every_row() == before
      if first.contains(`"token"`) {
        expect is_refused(retry, 409, "already_done")
      } else {
        expect retry.status() == first.status() and retry.body == first.body
      }
    }
  })
}

// This runs many times, and loses a different reply inside `simulate` each time.
test "a retry doesn't place a restriction twice, even if a reply is lost" {
  with_crew(crew => {
    _ = post_defect(crew.inspector, 12)
    ida = with_key(crew.inspector, "k")
    _ = simulate(only: [:lost_reply], () => post_restriction(ida, 1, 11, 13, 10))
    expect post_restriction(ida, 1, 11, 13, 10).status() == 201
    expect listed("/restrictions").size == 1
  })
}

test "a retry doesn't place a restriction twice, even with a new token" {
  with_crew(crew => {
    _ = post_defect(crew.inspector, 12)
    first = post_restriction(with_key(crew.inspector, "k"), 1, 11, 13, 10)
    ida = with_token("Ida", admin().post(token_path(ida_id), "").text_at("token"))
    expect post_restriction(with_key(ida, "k"), 1, 11, 13, 10).body == first.body
    expect listed("/restrictions") == [1]
  })
}

test "a key that was used before never stands in for a different restriction" {
  with_crew(crew => {
    _ = post_defect(crew.inspector, 12)
    ida = with_key(crew.inspector, "k")
    ian = with_key(hire("Ian", :inspector), "k")
    expect post_restriction(ida, 1, 11, 13, 10).int_at("placed_by") == 2
    expect post_restriction(ian, 1, 11, 13, 10).int_at("placed_by") == 5
    expect is_refused(post_restriction(ida, 1, 11, 13, 5), 409, "key_reused")
    expect listed("/restrictions") == [1, 2]
  })
}

test "a write that had nothing to do the first time isn't done by its retry" {
  with_crew(crew => {
    (ida, sam) = (crew.inspector, with_key(crew.supervisor, "k"))
    _ = (post_defect(ida, 12), post_restriction(ida, 1, 11, 13, 10))
    expect outcome(post_stretch(sam, 10, 20)) == ([], [1])
    _ = post_repair(ida, 1)
    before = every_row()
    expect outcome(post_stretch(sam, 10, 20)) == ([], [1]) and every_row() == before
  })
}

test "a refused write uses up no key, and a retry of the one that worked gets its reply" {
  with_defect_at(11, crew => {
    retrying = with_key(crew.supervisor, "k")
    _ = post_restriction(crew.inspector, 1, 10, 12, 10)
    expect is_refused(post_lift(retrying, 1), 409, "not_repaired")

    _ = post_repair(crew.inspector, 1)
    (lifted, retry) = (post_lift(retrying, 1), post_lift(retrying, 1))
    expect lifted.status() == 200 and retry.status() == 200 and retry.body == lifted.body
    expect is_refused(post_lift(crew.supervisor, 1), 409, "already_lifted")
  })
}

test "a key lasts 24 hours, however often it's retried" {
  with_crew(_ => {
    retrying = with_key(admin(), "k")
    _ = (retrying.patch("/tracks/1", `{"normal_mph":79}`), patch_normal(30))
    for (pause, mph) in [(24h - 1m, 30), (2m, 79)] {
      move_clock(pause)
      expect retrying.patch("/tracks/1", `{"normal_mph":79}`).status() == 200
      expect admin().get("/tracks/1").int_at("normal_mph") == mph
    }
  })
}
