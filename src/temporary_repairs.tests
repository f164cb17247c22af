import tasks
import server/scenarios { kill, move_clock, start }
import ./scenes {
  Crew, admin, from_now, hire, is_refused, listed, overtaken, patch_normal, post_approval,
  post_defect, post_lift, post_repair, post_restriction, post_temporary, post_track,
  post_withdrawal, profile, race, raised_ids, statuses, with_broken_rail, with_defect_at,
}

with scenarios

const short_trip: Str = "?from_milepost=29&to_milepost=31"
const long_trip: Str = "?from_milepost=28&to_milepost=32"

fn record_and_approve(crew: Crew, mph: Int, expires_at: Str? = none) {
  id = post_temporary(crew.inspector, 1, mph, expires_at).int_at("id")
  expect post_approval(crew.supervisor, id).status() == 200
}

// ## Recording

test "a temporary repair is recorded as pending, in the inspector's name" {
  with_broken_rail(crew => {
    recorded = post_temporary(crew.inspector, 1, 10, "2027-03-02T06:00:00.000001-05:00")
    expect recorded.status() == 201
    expect recorded.body
      == `{"id":1,"defect_id":1,"description":"joint bars","mph":10,"raises_restriction_ids":[1],`
        + `"expires_at":"2027-03-02T11:00:00.000001Z","recorded_by":2,"recorded_at":`
        + recorded.json_at("recorded_at")
        + `,"approved_by":null,"approved_at":null,"withdrawn_by":null,"withdrawn_at":null,`
        + `"status":"pending"}`
    expect recorded.text_at("recorded_at").starts_with("2027-03-01T09:00")
    expect crew.dispatcher.get("/temporary-repairs/1").body == recorded.body
    expect crew.dispatcher.get("/temporary-repairs/2").status() == 404
    expect post_temporary(crew.inspector, 2, 60).status() == 404
  })
}

test "a temporary repair is refused for its speed, then its expiry, and then a repaired defect" {
  is_repaired = each(false, true)
  with_broken_rail(crew => {
    ida = crew.inspector
    if is_repaired { _ = post_repair(ida, 1) }
    expect post_temporary(ida, 1, 0).text_at("field") == "mph"
    endless = ida.post("/defects/1/temporary-repairs", `{"description":"joint bars","mph":10}`)
    expect endless.status() == 400 and endless.text_at("field") == "expires_at"

    bad_expiries: List<Text> = [
      from_now(-1h, 9),
      from_now(721h, -8),
      "0000-01-01T00:00:00+23:59",
      "9999-12-31T23:59:59-23:59",
    ]
    for expires_at in bad_expiries {
      expect is_refused(post_temporary(ida, 1, 10, expires_at), 400, "bad_expiry")
      expect is_refused(post_temporary(ida, 1, 60, expires_at), 400, "not_slower")
    }

    expect listed("/temporary-repairs") == []

    _ = patch_normal(25)  // The track's highest is still 60.
    reply = post_temporary(ida, 1, 59, from_now(719h, 9))
    expect if is_repaired {
      is_refused(reply, 409, "already_repaired")
    } else {
      reply.status() == 201
    }
  })
}

test "a temporary repair needs a restriction of its own defect that has started and is no faster" {
  with_defect_at(11, crew => {
    ida = crew.inspector
    unrestricted = post_temporary(ida, 1, 10)
    expect is_refused(unrestricted, 409, "not_restricted")
    expect unrestricted.text_at("error").starts_with("first place a restriction")

    _ = (post_restriction(ida, 1, 10, 12, 11), post_restriction(ida, 1, 10, 12, 0, from_now(2h)))
    _ = (post_defect(ida, 11.5), post_restriction(ida, 2, 10, 12, 5))
    expect is_refused(post_temporary(ida, 1, 10), 409, "not_restricted")
    expect listed("/temporary-repairs") == []

    _ = post_restriction(ida, 1, 10, 12, 10)
    recorded = post_temporary(ida, 1, 10)
    expect recorded.status() == 201 and raised_ids(recorded) == [2]
  })
}

test "a scheduled restriction allows a temporary repair from its start, even while it's eased" {
  with_defect_at(11, crew => {
    ida = crew.inspector
    _ = post_restriction(ida, 1, 10, 12, 10, from_now(2h))
    move_clock(119m)
    expect is_refused(post_temporary(ida, 1, 25), 409, "not_restricted")
    move_clock(1m)
    expect post_temporary(ida, 1, 25).status() == 201

    expect post_approval(crew.supervisor, 1).status() == 200
    expect is_refused(post_temporary(ida, 1, 9), 409, "not_restricted")
    expect post_temporary(ida, 1, 10).status() == 201
  })
}

test "a missing restriction is the last reason to refuse a temporary repair" {
  with_defect_at(11, crew => {
    ida = crew.inspector
    expect is_refused(post_temporary(ida, 1, 60), 400, "not_slower")
    expect is_refused(post_temporary(ida, 1, 10, from_now(-1h)), 400, "bad_expiry")
    _ = post_repair(ida, 1)
    expect is_refused(post_temporary(ida, 1, 10), 409, "already_repaired")
  })
}

test "a temporary repair that's overtaken by its defect's repair is refused" {
  with_broken_rail(crew => {
    ian = hire("Ian", :inspector)
    recording =
      overtaken(() => post_temporary(crew.inspector, 1, 10), () => { _ = post_repair(ian, 1) })
    expect is_refused(recording, 409, "already_repaired") and statuses() == []
  })
}

// ## Statuses and approval

test "temporary repairs are listed by track, defect and status, a page at a time" {
  with_broken_rail(crew => {
    ida = crew.inspector
    _ = post_track("Branch")
    for track_id in [1, 2] { _ = post_defect(ida, 12, track_id) }
    for defect_id in [2, 3] { _ = post_restriction(ida, defect_id, 11, 13, 0) }
    for (defect_id, lifetime) in [(1, 3h), (3, 1h), (2, 1h), (1, 1h)] {
      _ = post_temporary(ida, defect_id, 10, from_now(lifetime))
    }

    move_clock(2h)
    expect listed("/temporary-repairs?track_id=1") == [1, 3, 4]
    expect listed("/temporary-repairs?defect_id=1") == [1, 4]
    expect listed("/temporary-repairs?status=pending") == [1]
    expect admin().get("/temporary-repairs?status=open").status() == 400

    path = "/temporary-repairs?track_id=1&status=expired&limit=1"
    expect listed(path) == [3]
    expect listed("{path}&after={admin().get(path).text_at("next")}") == [4]
  })
}

test "the record shows who approved a temporary repair, and then who withdrew it" {
  with_broken_rail(crew => {
    _ = post_temporary(crew.inspector, 1, 10)
    approved = post_approval(crew.supervisor, 1)
    expect approved.status() == 200 and approved.text_at("status") == "holding"
    expect approved.int_at("approved_by") == 3 and approved.json_at("withdrawn_by") == "null"
    expect approved.text_at("approved_at") > approved.text_at("recorded_at")

    withdrawn = post_withdrawal(hire("Ian", :inspector), 1)
    expect withdrawn.status() == 200 and withdrawn.text_at("status") == "withdrawn"
    expect withdrawn.int_at("approved_by") == 3 and withdrawn.int_at("withdrawn_by") == 5
    expect withdrawn.text_at("withdrawn_at") > approved.text_at("approved_at")
    expect crew.dispatcher.get("/temporary-repairs/1").body == withdrawn.body

    expect post_approval(crew.supervisor, 2).status() == 404
    expect post_withdrawal(crew.inspector, 2).status() == 404
  })
}

test "an approval supersedes its defect's earlier temporary repairs, for good" {
  with_broken_rail(crew => {
    (ida, sam) = (crew.inspector, crew.supervisor)
    for mph in [25, 10] { _ = post_temporary(ida, 1, mph) }
    _ = post_approval(sam, 2)
    expect is_refused(post_approval(sam, 1), 409, "superseded")
    expect is_refused(post_approval(sam, 2), 409, "already_approved")

    _ = post_temporary(ida, 1, 40)
    expect post_withdrawal(ida, 3).status() == 200
    expect is_refused(post_approval(sam, 3), 409, "withdrawn")
    expect is_refused(post_withdrawal(ida, 3), 409, "withdrawn")
    expect listed("/temporary-repairs") == [1, 2, 3]
    expect listed("/temporary-repairs?status=holding") == [2]

    _ = (post_defect(ida, 30), post_restriction(ida, 2, 29, 31, 0))
    _ = (post_temporary(ida, 2, 10), post_approval(sam, 4))
    expect statuses() == ["superseded", "holding", "withdrawn", "holding"]
    _ = post_withdrawal(ida, 2)
    expect statuses() == ["superseded", "withdrawn", "withdrawn", "holding"]
  })
}

test "one that has ended can't be approved or withdrawn, and the first reason that applies is given" {
  with_broken_rail(crew => {
    (ida, sam) = (crew.inspector, crew.supervisor)
    for _ in 0..4 { _ = post_temporary(ida, 1, 10) }
    _ = (post_withdrawal(ida, 1), post_approval(sam, 2), post_approval(sam, 3))
    move_clock(24h)
    reasons: List<Text> = ["withdrawn", "superseded", "expired", "expired"]
    for i, reason in reasons {
      expect is_refused(post_approval(sam, i + 1), 409, reason)
      expect is_refused(post_withdrawal(ida, i + 1), 409, reason)
    }

    expect statuses() == reasons
  })
}

test "when two temporary repairs are approved at once, the later one holds" {
  set_time_limit(120s)
  with_broken_rail(crew => {
    for mph in [25, 10] { _ = post_temporary(crew.inspector, 1, mph) }
    (earlier, later) = simulate(only: [], () => {
      tasks.all(() => post_approval(crew.supervisor, 1), () => post_approval(crew.supervisor, 2))
    })

    expect earlier.status() == 200 or is_refused(earlier, 409, "superseded")
    expect later.status() == 200
    expect statuses() == ["superseded", "holding"]
    expect profile(crew, short_trip) == "29-31 at 10 #1+2"
  })
}

test "a temporary repair isn't superseded by an approval that came before it was saved" {
  with_broken_rail(crew => {
    other_crew = Crew { ..crew, inspector: hire("Ian", :inspector) }
    recording = overtaken(
      () => post_temporary(crew.inspector, 1, 10),
      () => record_and_approve(other_crew, 25),
    )
    expect statuses() == ["holding", "pending"]

    id = recording.int_at("id")
    _ = post_approval(crew.supervisor, id)
    expect profile(crew, short_trip) == "29-31 at 10 #1+{id}"
  })
}

test "a pending temporary repair can be approved and withdrawn after its defect's repair" {
  with_defect_at(11, crew => {
    (ida, trip) = (crew.inspector, "?from_milepost=10&to_milepost=12")
    _ = (post_restriction(ida, 1, 10, 12, 0), post_temporary(ida, 1, 25), post_repair(ida, 1))
    expect profile(crew, trip) == "10-12 at 0 #1"

    approved = post_approval(crew.supervisor, 1)
    expect approved.status() == 200 and approved.text_at("status") == "holding"
    expect profile(crew, trip) == "10-12 at 25 #1+1"

    expect post_withdrawal(ida, 1).status() == 200
    expect profile(crew, trip) == "10-12 at 0 #1"
  })
}

// ## Easing

test "an approved temporary repair lets trains move, and the defect still needs its repair" {
  with_broken_rail(crew => {
    (ida, sam, dee) = (crew.inspector, crew.supervisor, crew.dispatcher)
    recorded = post_temporary(ida, 1, 10)
    expect profile(crew, short_trip) == "29-31 at 0 #1"
    _ = post_approval(sam, 1)
    kill()
    start([])
    expect profile(crew, short_trip) == "29-31 at 10 #1+1"
    expect dee.get("/tracks/1/speeds{short_trip}").text_at("segments.0.causes.0.eased_until")
      == recorded.text_at("expires_at")
    expect dee.get("/restrictions/1").int_at("mph") == 0
    expect is_refused(post_lift(sam, 1), 409, "not_repaired")
    expect listed("/defects?repaired=false") == [1]

    expect post_repair(ida, 1).status() == 201
    expect profile(crew, short_trip) == "29-31 at 10 #1+1"
    expect is_refused(post_temporary(ida, 1, 10), 409, "already_repaired")
    expect post_lift(sam, 1).status() == 200
    expect profile(crew, short_trip) == "29-31 at 60"
  })
}

test "a temporary repair raises only its own defect's lower limits, and ties go by the new limit" {
  with_broken_rail(crew => {
    ida = crew.inspector
    _ = (post_restriction(ida, 1, 28, 32, 40), post_defect(ida, 30.5))
    _ = (post_restriction(ida, 2, 30, 31.5, 25), post_restriction(ida, 2, 30.4, 30.6, 10))
    record_and_approve(crew, 25)
    expect profile(crew, long_trip)
      == "28-29 at 40 #2, 29-30.4 at 25 #1+1, 30.4-30.6 at 10 #4, 30.6-31.5 at 25 #1+1 #3, "
        + "31.5-32 at 40 #2"
    reply = crew.dispatcher.get("/tracks/1/speeds{long_trip}")
    expect reply.json_at("segments.3.causes.0.to_milepost") == "31.000"

    _ = patch_normal(25)
    expect profile(crew, long_trip) == "28-30.4 at 25, 30.4-30.6 at 10 #4, 30.6-32 at 25"
  })
}

test "an easing covers scheduled restrictions, and counts only for a trip that ends before it" {
  with_broken_rail(crew => {
    _ = post_restriction(crew.inspector, 1, 28, 32, 5, from_now(2h))
    record_and_approve(crew, 10, "2027-03-02T09:00:00Z")
    expect profile(crew, long_trip) == "28-29 at 60, 29-31 at 10 #1+1, 31-32 at 60"
    for until in ["2027-03-02T08:59:59Z", "2027-03-02T08:59:59.999999Z"] {
      expect profile(crew, "{long_trip}&until={until}") == "28-32 at 10 #2+1 #1+1 #2+1"
    }

    not_eased = "28-29 at 5 #2, 29-31 at 0 #1, 31-32 at 5 #2"
    expect profile(crew, "{long_trip}&until=2027-03-02T09:00:00Z") == not_eased
    move_clock(24h)
    expect profile(crew, long_trip) == not_eased
    expect profile(crew, "{long_trip}&until=2027-03-01T12:00:00Z") == not_eased
    expect statuses() == ["expired"]
    expect is_refused(post_withdrawal(crew.inspector, 1), 409, "expired")
  })
}

test "a restriction that's placed after a temporary repair isn't eased, whatever the clock says" {
  clock_change = each(0h, -1h)
  with_broken_rail(crew => {
    (ida, sam) = (crew.inspector, crew.supervisor)
    _ = post_temporary(ida, 1, 25)
    move_clock(clock_change)
    _ = (post_restriction(ida, 1, 29.5, 30.5, 5), post_approval(sam, 1))
    partly_eased = "29-29.5 at 25 #1+1, 29.5-30.5 at 5 #2, 30.5-31 at 25 #1+1"
    expect profile(crew, short_trip) == partly_eased

    move_clock(clock_change)
    _ = post_temporary(ida, 1, 10)
    expect profile(crew, short_trip) == partly_eased
    _ = post_approval(sam, 2)
    expect profile(crew, short_trip) == "29-31 at 10 #1+2"
    expect statuses() == ["superseded", "holding"]

    _ = post_withdrawal(ida, 2)
    expect profile(crew, short_trip) == "29-31 at 0 #1"
    expect is_refused(post_withdrawal(ida, 1), 409, "superseded")
  })
}

test "a restriction that's still being saved when a temporary repair is recorded isn't eased" {
  with_broken_rail(crew => {
    ian = hire("Ian", :inspector)
    placing = overtaken(
      () => post_restriction(crew.inspector, 1, 29, 31, 5),
      () => {
        expect post_restriction(ian, 1, 29, 31, 1).int_at("id") == 3
        _ = post_temporary(ian, 1, 25)
      },
    )

    expect raised_ids(post_approval(crew.supervisor, 1)) == [1, 3]
    expect profile(crew, short_trip) == "29-31 at 5 #{placing.int_at("id")}"
  })
}

test "a temporary repair's record names the restrictions that it raises, and that never changes" {
  with_defect_at(11, crew => {
    (ida, sam, trip) = (crew.inspector, crew.supervisor, "?from_milepost=10&to_milepost=12")
    _ = (post_restriction(ida, 1, 10, 12, 10), post_restriction(ida, 1, 10, 12, 0, from_now(2h)))
    for mph in [25, 40] { _ = post_restriction(ida, 1, 10, 12, mph) }
    expect raised_ids(post_temporary(ida, 1, 25)) == [1, 2]

    _ = post_restriction(ida, 1, 10, 12, 0)
    expect raised_ids(post_approval(sam, 1)) == [1, 2]
    expect profile(crew, trip) == "10-12 at 0 #5"

    expect raised_ids(post_temporary(ida, 1, 25)) == [1, 2, 5]
    _ = post_approval(sam, 2)
    expect profile(crew, "{trip}&until={from_now(3h).percent_encode()}") == "10-12 at 25 #1+2"

    _ = post_repair(ida, 1)
    expect post_lift(sam, 1).status() == 200
    expect raised_ids(sam.get("/temporary-repairs/1")) == [1, 2]
    expect raised_ids(sam.get("/temporary-repairs/2")) == [1, 2, 5]
    list = sam.get("/temporary-repairs")
    expect list.json_at("items.0.raises_restriction_ids") == "[1,2]"
    expect list.json_at("items.1.raises_restriction_ids") == "[1,2,5]"
  })
}

test "recording a slower temporary repair slows no train, but a withdrawal or a placing does" {
  with_broken_rail(crew => {
    record_and_approve(crew, 25)
    expect post_temporary(crew.inspector, 1, 10).status() == 201
    expect profile(crew, short_trip) == "29-31 at 25 #1+1"

    _ = post_restriction(crew.inspector, 1, 29, 31, 10)
    expect profile(crew, short_trip) == "29-31 at 10 #2"
    _ = post_withdrawal(crew.inspector, 1)
    expect profile(crew, short_trip) == "29-31 at 0 #1"
  })
}

// ## Withdrawing

test "withdrawing a pending temporary repair leaves the one that's holding" {
  with_broken_rail(crew => {
    record_and_approve(crew, 10)
    _ = (post_temporary(crew.inspector, 1, 40), post_withdrawal(crew.inspector, 2))
    expect profile(crew, short_trip) == "29-31 at 10 #1+1"
  })
}

test "withdrawing a holding temporary repair withdraws its defect's pending ones, and no others" {
  with_defect_at(11, crew => {
    (ida, sam, trip) = (crew.inspector, crew.supervisor, "?from_milepost=10&to_milepost=12")
    _ = post_restriction(ida, 1, 10, 12, 0)
    record_and_approve(crew, 25)
    for mph in [40, 10] { _ = post_temporary(ida, 1, mph) }
    _ = (post_defect(ida, 30), post_restriction(ida, 2, 29, 31, 0), post_temporary(ida, 2, 10))

    withdrawal = post_withdrawal(hire("Ian", :inspector), 1)
    expect withdrawal.status() == 200 and withdrawal.body == ida.get("/temporary-repairs/1").body
    expect is_refused(post_approval(sam, 2), 409, "withdrawn")
    expect statuses() == ["withdrawn", "withdrawn", "withdrawn", "pending"]
    for id in [1, 2, 3] {
      record = ida.get("/temporary-repairs/{id}")
      expect record.int_at("withdrawn_by") == 5
      expect record.text_at("withdrawn_at") == withdrawal.text_at("withdrawn_at")
      expect record.json_at("approved_by") == if id == 1 { "3" } else { "null" }
    }

    expect profile(crew, trip) == "10-12 at 0 #1"

    record_and_approve(crew, 10)
    _ = (post_temporary(ida, 1, 25), post_temporary(ida, 1, 25), post_withdrawal(ida, 6))
    expect statuses()[4..] == ["holding", "withdrawn", "pending"]
    expect profile(crew, trip) == "10-12 at 10 #1+5"
  })
}

test "a withdrawal leaves the records of temporary repairs that had already ended" {
  with_broken_rail(crew => {
    ida = crew.inspector
    _ = post_temporary(ida, 1, 10)
    record_and_approve(crew, 25)
    _ = (post_temporary(ida, 1, 40, from_now(1h)), post_temporary(ida, 1, 40))
    earlier = post_withdrawal(ida, 4)
    move_clock(1h)
    expect post_withdrawal(hire("Ian", :inspector), 2).status() == 200
    expect statuses() == ["superseded", "withdrawn", "expired", "withdrawn"]
    expect ida.get("/temporary-repairs/4").body == earlier.body
  })
}

test "a withdrawal that races the approval always ends the temporary repair" {
  set_time_limit(120s)
  head_start = 10ms * each(-1..=1)
  with_broken_rail(crew => {
    _ = post_temporary(crew.inspector, 1, 10)
    (approval, withdrawal) = simulate(
      only: [],
      () => race(
        head_start,
        () => post_approval(crew.supervisor, 1),
        () => post_withdrawal(crew.inspector, 1),
      ),
    )

    expect withdrawal.status() == 200
    was_approved = withdrawal.json_at("approved_by") == "3"
    expect if was_approved {
      approval.status() == 200
    } else {
      is_refused(approval, 409, "withdrawn")
    }

    expect statuses() == ["withdrawn"] and profile(crew, short_trip) == "29-31 at 0 #1"
  })
}

test "when a withdrawal races its renewal's approval, just one of them succeeds" {
  set_time_limit(120s)
  head_start = 10ms * each(-1..=1)
  with_defect_at(11, crew => {
    _ = post_restriction(crew.inspector, 1, 10, 12, 0)
    record_and_approve(crew, 25)
    _ = post_temporary(crew.inspector, 1, 40)
    (approval, withdrawal) = simulate(
      only: [],
      () => race(
        head_start,
        () => post_approval(crew.supervisor, 2),
        () => post_withdrawal(crew.inspector, 1),
      ),
    )

    speeds = profile(crew, "?from_milepost=10&to_milepost=12")
    if withdrawal.status() == 200 {
      expect is_refused(approval, 409, "withdrawn") and speeds == "10-12 at 0 #1"
    } else {
      expect is_refused(withdrawal, 409, "superseded")
      expect approval.status() == 200 and speeds == "10-12 at 40 #1+2"
    }
  })
}

test "a renewal that's saved while a withdrawal is held up may count as coming after it" {
  with_broken_rail(crew => {
    ian = hire("Ian", :inspector)
    record_and_approve(crew, 25)
    _ = post_temporary(ian, 1, 40)
    withdrawal =
      overtaken(() => post_withdrawal(crew.inspector, 1), () => { _ = post_temporary(ian, 1, 10) })

    expect withdrawal.status() == 200 and profile(crew, short_trip) == "29-31 at 0 #1"
    expect statuses() == ["withdrawn", "withdrawn", "withdrawn"]
      or statuses() == ["withdrawn", "withdrawn", "pending"]
  })
}

test "whatever fails, a withdrawal that's acknowledged has ended the easing and its renewal" {
  set_time_limit(5m)
  with_broken_rail(crew => {
    record_and_approve(crew, 10)
    _ = post_temporary(crew.inspector, 1, 40)
    withdrawal = simulate(() => post_withdrawal(crew.inspector, 1))

    is_withdrawn = statuses() == ["withdrawn", "withdrawn"]
    expect is_withdrawn or statuses() == ["holding", "pending"]
    expect profile(crew, short_trip)
      == if is_withdrawn { "29-31 at 0 #1" } else { "29-31 at 10 #1+1" }
    if withdrawal.end is :status(200) { expect is_withdrawn }
  })
}
