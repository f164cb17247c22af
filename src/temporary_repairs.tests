import server/scenarios { move_clock }
import ./scenes {
  admin, from_now, is_refused, listed, patch_normal, post_defect, post_repair, post_temporary,
  post_track, with_defect,
}

with scenarios

test "a temporary repair is recorded as pending, in the inspector's name" {
  with_defect(crew => {
    recorded = post_temporary(crew.inspector, 1, 10, "2027-03-02T06:00:00.000001-05:00")
    expect recorded.status() == 201
    expect recorded.body
      == `{"id":1,"defect_id":1,"description":"joint bars","mph":10,`
        + `"expires_at":"2027-03-02T11:00:00.000001Z","recorded_by":2,"recorded_at":`
        + recorded.json_at("recorded_at")
        + `,"status":"pending"}`
    expect recorded.text_at("recorded_at").starts_with("2027-03-01T09:00")
    expect crew.dispatcher.get("/temporary-repairs/1").body == recorded.body
    expect crew.dispatcher.get("/temporary-repairs/2").status() == 404
    expect post_temporary(crew.inspector, 2, 60).status() == 404
  })
}

test "a temporary repair is refused for its speed, then its expiry, and then a repaired defect" {
  is_repaired = each(false, true)
  with_defect(crew => {
    ida = crew.inspector
    if is_repaired { _ = post_repair(ida, 1) }
    expect post_temporary(ida, 1, 0).text_at("field") == "mph"
    endless = ida.post("/defects/1/temporary-repairs", `{"description":"joint bars","mph":10}`)
    expect endless.status() == 400 and endless.text_at("field") == "expires_at"

    bad_expiries: List<Text> = [
      from_now(-1h, 9),
      from_now(721h, -8),
      "0000-01-01T00:00:00+23:59",
      "9999-12-31T23:59:59-23:59",
    ]
    for expires_at in bad_expiries {
      expect is_refused(post_temporary(ida, 1, 10, expires_at), 400, "bad_expiry")
      expect is_refused(post_temporary(ida, 1, 60, expires_at), 400, "not_slower")
    }

    expect listed("/temporary-repairs") == []

    _ = patch_normal(25)  // The track's highest is still 60.
    reply = post_temporary(ida, 1, 59, from_now(719h, 9))
    expect if is_repaired {
      is_refused(reply, 409, "already_repaired")
    } else {
      reply.status() == 201
    }
  })
}

test "temporary repairs are listed by track, defect and status, a page at a time" {
  with_defect(crew => {
    ida = crew.inspector
    _ = post_track("Branch")
    for track_id in [1, 2] { _ = post_defect(ida, 12, track_id) }
    for (defect_id, lifetime) in [(1, 3h), (3, 1h), (2, 1h), (1, 1h)] {
      _ = post_temporary(ida, defect_id, 10, from_now(lifetime))
    }

    move_clock(2h)
    expect listed("/temporary-repairs?track_id=1") == [1, 3, 4]
    expect listed("/temporary-repairs?defect_id=1") == [1, 4]
    expect listed("/temporary-repairs?status=pending") == [1]
    expect admin().get("/temporary-repairs?status=open").status() == 400

    path = "/temporary-repairs?track_id=1&status=expired&limit=1"
    expect listed(path) == [3]
    expect listed("{path}&after={admin().get(path).text_at("next")}") == [4]
  })
}
