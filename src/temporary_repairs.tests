import server/scenarios { move_clock }
import ./scenes {
  admin, from_now, hire, is_refused, listed, patch_normal, post_approval, post_defect, post_repair,
  post_temporary, post_track, post_withdrawal, statuses, with_broken_rail, with_defect_at,
  post_restriction, raised_ids,
}

with scenarios

test "a temporary repair is recorded as pending, in the inspector's name" {
  with_broken_rail(crew => {
    recorded = post_temporary(crew.inspector, 1, 10, "2027-03-02T06:00:00.000001-05:00")
    expect recorded.status() == 201
    expect recorded.body
      == `{"id":1,"defect_id":1,"description":"joint bars","mph":10,"raises_restriction_ids":[1],`
        + `"expires_at":"2027-03-02T11:00:00.000001Z","recorded_by":2,"recorded_at":`
        + recorded.json_at("recorded_at")
        + `,"approved_by":null,"approved_at":null,"withdrawn_by":null,"withdrawn_at":null,`
        + `"status":"pending"}`
    expect recorded.text_at("recorded_at").starts_with("2027-03-01T09:00")
    expect crew.dispatcher.get("/temporary-repairs/1").body == recorded.body
    expect crew.dispatcher.get("/temporary-repairs/2").status() == 404
    expect post_temporary(crew.inspector, 2, 60).status() == 404
  })
}

test "a temporary repair is refused for its speed, then its expiry, and then a repaired defect" {
  is_repaired = each(false, true)
  with_broken_rail(crew => {
    ida = crew.inspector
    if is_repaired { _ = post_repair(ida, 1) }
    expect post_temporary(ida, 1, 0).text_at("field") == "mph"
    endless = ida.post("/defects/1/temporary-repairs", `{"description":"joint bars","mph":10}`)
    expect endless.status() == 400 and endless.text_at("field") == "expires_at"

    bad_expiries: List<Text> = [
      from_now(-1h, 9),
      from_now(721h, -8),
      "0000-01-01T00:00:00+23:59",
      "9999-12-31T23:59:59-23:59",
    ]
    for expires_at in bad_expiries {
      expect is_refused(post_temporary(ida, 1, 10, expires_at), 400, "bad_expiry")
      expect is_refused(post_temporary(ida, 1, 60, expires_at), 400, "not_slower")
    }

    expect listed("/temporary-repairs") == []

    _ = patch_normal(25)  // The track's highest is still 60.
    reply = post_temporary(ida, 1, 59, from_now(719h, 9))
    expect if is_repaired {
      is_refused(reply, 409, "already_repaired")
    } else {
      reply.status() == 201
    }
  })
}

test "a temporary repair needs a restriction of its own defect that has started and is no faster" {
  with_defect_at(11, crew => {
    ida = crew.inspector
    unrestricted = post_temporary(ida, 1, 10)
    expect is_refused(unrestricted, 409, "not_restricted")
    expect unrestricted.text_at("error").starts_with("first place a restriction")

    _ = (post_restriction(ida, 1, 10, 12, 11), post_restriction(ida, 1, 10, 12, 0, from_now(2h)))
    _ = (post_defect(ida, 11.5), post_restriction(ida, 2, 10, 12, 5))
    expect is_refused(post_temporary(ida, 1, 10), 409, "not_restricted")
    expect listed("/temporary-repairs") == []

    _ = post_restriction(ida, 1, 10, 12, 10)
    recorded = post_temporary(ida, 1, 10)
    expect recorded.status() == 201 and raised_ids(recorded) == [2]
  })
}

test "a scheduled restriction allows a temporary repair from its start, even while it's eased" {
  with_defect_at(11, crew => {
    ida = crew.inspector
    _ = post_restriction(ida, 1, 10, 12, 10, from_now(2h))
    move_clock(119m)
    expect is_refused(post_temporary(ida, 1, 25), 409, "not_restricted")
    move_clock(1m)
    expect post_temporary(ida, 1, 25).status() == 201

    expect post_approval(crew.supervisor, 1).status() == 200
    expect is_refused(post_temporary(ida, 1, 9), 409, "not_restricted")
    expect post_temporary(ida, 1, 10).status() == 201
  })
}

test "a missing restriction is the last reason to refuse a temporary repair" {
  with_defect_at(11, crew => {
    ida = crew.inspector
    expect is_refused(post_temporary(ida, 1, 60), 400, "not_slower")
    expect is_refused(post_temporary(ida, 1, 10, from_now(-1h)), 400, "bad_expiry")
    _ = post_repair(ida, 1)
    expect is_refused(post_temporary(ida, 1, 10), 409, "already_repaired")
  })
}

test "temporary repairs are listed by track, defect and status, a page at a time" {
  with_broken_rail(crew => {
    ida = crew.inspector
    _ = post_track("Branch")
    for track_id in [1, 2] { _ = post_defect(ida, 12, track_id) }
    for defect_id in [2, 3] { _ = post_restriction(ida, defect_id, 11, 13, 0) }
    for (defect_id, lifetime) in [(1, 3h), (3, 1h), (2, 1h), (1, 1h)] {
      _ = post_temporary(ida, defect_id, 10, from_now(lifetime))
    }

    move_clock(2h)
    expect listed("/temporary-repairs?track_id=1") == [1, 3, 4]
    expect listed("/temporary-repairs?defect_id=1") == [1, 4]
    expect listed("/temporary-repairs?status=pending") == [1]
    expect admin().get("/temporary-repairs?status=open").status() == 400

    path = "/temporary-repairs?track_id=1&status=expired&limit=1"
    expect listed(path) == [3]
    expect listed("{path}&after={admin().get(path).text_at("next")}") == [4]
  })
}

test "the record shows who approved a temporary repair, and then who withdrew it" {
  with_broken_rail(crew => {
    _ = post_temporary(crew.inspector, 1, 10)
    approved = post_approval(crew.supervisor, 1)
    expect approved.status() == 200 and approved.text_at("status") == "holding"
    expect approved.int_at("approved_by") == 3 and approved.json_at("withdrawn_by") == "null"
    expect approved.text_at("approved_at") > approved.text_at("recorded_at")

    withdrawn = post_withdrawal(hire("Ian", :inspector), 1)
    expect withdrawn.status() == 200 and withdrawn.text_at("status") == "withdrawn"
    expect withdrawn.int_at("approved_by") == 3 and withdrawn.int_at("withdrawn_by") == 5
    expect withdrawn.text_at("withdrawn_at") > approved.text_at("approved_at")
    expect crew.dispatcher.get("/temporary-repairs/1").body == withdrawn.body

    expect post_approval(crew.supervisor, 2).status() == 404
    expect post_withdrawal(crew.inspector, 2).status() == 404
  })
}

test "an approval supersedes its defect's earlier temporary repairs, for good" {
  with_broken_rail(crew => {
    (ida, sam) = (crew.inspector, crew.supervisor)
    for mph in [25, 10] { _ = post_temporary(ida, 1, mph) }
    _ = post_approval(sam, 2)
    expect is_refused(post_approval(sam, 1), 409, "superseded")
    expect is_refused(post_approval(sam, 2), 409, "already_approved")

    _ = post_temporary(ida, 1, 40)
    expect post_withdrawal(ida, 3).status() == 200
    expect is_refused(post_approval(sam, 3), 409, "withdrawn")
    expect is_refused(post_withdrawal(ida, 3), 409, "withdrawn")
    expect listed("/temporary-repairs") == [1, 2, 3]
    expect listed("/temporary-repairs?status=holding") == [2]

    _ = (post_defect(ida, 30), post_restriction(ida, 2, 29, 31, 0))
    _ = (post_temporary(ida, 2, 10), post_approval(sam, 4))
    expect statuses() == ["superseded", "holding", "withdrawn", "holding"]
    _ = post_withdrawal(ida, 2)
    expect statuses() == ["superseded", "withdrawn", "withdrawn", "holding"]
  })
}

test "one that has ended can't be approved or withdrawn, and the first reason that applies is given" {
  with_broken_rail(crew => {
    (ida, sam) = (crew.inspector, crew.supervisor)
    for _ in 0..4 { _ = post_temporary(ida, 1, 10) }
    _ = (post_withdrawal(ida, 1), post_approval(sam, 2), post_approval(sam, 3))
    move_clock(24h)
    reasons: List<Text> = ["withdrawn", "superseded", "expired", "expired"]
    for i, reason in reasons {
      expect is_refused(post_approval(sam, i + 1), 409, reason)
      expect is_refused(post_withdrawal(ida, i + 1), 409, reason)
    }

    expect statuses() == reasons
  })
}
