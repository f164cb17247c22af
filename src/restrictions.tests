import sql
import tasks
import server/scenarios { kill, move_clock, start }
import ./scenes {
  Crew, admin, from_now, held_up, hire, is_refused, listed, outcome, patch_normal, post_approval,
  post_defect, post_lift, post_repair, post_restriction, post_stretch, post_temporary, post_track,
  profile, slow, statuses, with_crew, with_defect, with_defect_at, with_key, with_work_done,
}
import ./values { Miles }

with scenarios

// ## Placing

test "a restriction records who placed it, and for which defect" {
  with_crew(crew => {
    _ = post_defect(crew.inspector, 12)
    placed = post_restriction(crew.inspector, 1, 11.5, 12.5, 10)
    expect placed.status() == 201
    expect placed.int_at("defect_id") == 1 and placed.int_at("placed_by") == 2
    expect placed.text_at("placed_at").starts_with("2027-03-01T09:00")
    expect crew.dispatcher.get("/restrictions/1").body == placed.body
    expect crew.dispatcher.get("/restrictions/2").status() == 404
    expect post_restriction(crew.inspector, 2, 11.5, 12.5, 10).status() == 404
  })
}

test "a restriction has to slow trains at its defect" {
  with_crew(crew => {
    ida = crew.inspector
    _ = post_defect(ida, 12, post_track("Branch", 10, 20, 40).int_at("id"))
    expect is_refused(post_restriction(ida, 1, 12, 12, 10), 400, "empty_range")
    expect is_refused(post_restriction(ida, 1, 13, 11, 10), 400, "empty_range")
    expect is_refused(post_restriction(ida, 1, 9.999, 13, 10), 400, "off_track")
    expect is_refused(post_restriction(ida, 1, 11, 20.001, 10), 400, "off_track")
    expect is_refused(post_restriction(ida, 1, 12.001, 13, 10), 400, "misses_defect")
    expect is_refused(post_restriction(ida, 1, 11, 11.999, 10), 400, "misses_defect")
    expect is_refused(post_restriction(ida, 1, 11, 13, 40), 400, "not_slower")
    expect post_restriction(ida, 1, 11, 13, -1).text_at("field") == "mph"
    expect listed("/restrictions") == []

    expect post_restriction(ida, 1, 10, 12, 39).status() == 201
    expect post_restriction(ida, 1, 12, 20, 0).status() == 201
  })
}

test "a restriction has to be below the highest normal speed that its track has had" {
  with_defect(crew => {
    ida = crew.inspector
    _ = patch_normal(25)
    expect is_refused(post_restriction(ida, 1, 29, 31, 60), 400, "not_slower")
    expect post_restriction(ida, 1, 29, 31, 59).status() == 201

    _ = (patch_normal(79), patch_normal(40))
    expect post_restriction(ida, 1, 29, 31, 78).status() == 201
    expect is_refused(post_restriction(ida, 1, 29, 31, 79), 400, "not_slower")
  })
}

test "a start time is kept only if it's still to come" {
  with_crew(crew => {
    ida = crew.inspector
    _ = post_defect(ida, 12)
    later = post_restriction(ida, 1, 11, 13, 10, "2027-03-01T06:00:00-05:00")
    expect later.text_at("starts_at") == "2027-03-01T11:00:00.000Z"
    expect post_restriction(ida, 1, 11, 13, 10, "2027-03-01T08:59:00Z").json_at("starts_at")
      == "null"
    expect post_restriction(ida, 1, 11, 13, 10).json_at("starts_at") == "null"
    expect post_restriction(ida, 1, 11, 13, 10, "2027-03-01T11:00:00").text_at("field")
      == "starts_at"
  })
}

test "a start time at either end of the calendar leaves the list readable" {
  with_crew(crew => {
    _ = post_defect(crew.inspector, 12)
    for starts_at in ["0000-01-01T00:00:00+23:59", "0000-01-01T00:00:00Z"] {
      expect post_restriction(crew.inspector, 1, 11, 13, 10, starts_at).status() == 201
    }

    for starts_at in ["9999-12-31T23:59:59Z", "9999-12-31T23:59:59-23:59"] {
      placing = post_restriction(crew.inspector, 1, 11, 13, 10, starts_at)
      expect is_refused(placing, 400, "starts_too_late")
    }

    expect listed("/restrictions") == [1, 2]
  })
}

test "a restriction can be scheduled up to 90 days ahead, so a mistyped year is refused" {
  with_defect(crew => {
    ida = crew.inspector
    too_late: List<Text> = [
      "2072-01-07T08:00:00Z",
      "9999-12-31T23:59:59-23:00",
      from_now(2161h, -8),
    ]
    for starts_at in too_late {
      expect is_refused(post_restriction(ida, 1, 29, 31, 10, starts_at), 400, "starts_too_late")
    }

    expect listed("/restrictions") == []

    expect post_restriction(ida, 1, 29, 31, 10, from_now(2159h, 9)).status() == 201
    trip = "?from_milepost=29&to_milepost=31"
    expect profile(crew, trip) == "29-31 at 60"
    expect profile(crew, "{trip}&until=2028-03-01T09:00:00Z") == "29-31 at 10 #1"
  })
}

// From before today to about a century ahead.
type HoursPast90Days = Int where -3_000 <= it <= 900_000
type Zone = Int where -23 <= it <= 23

test "a restriction slows trains within 90 days, or its inspector is told that it's too late" (
  late: HoursPast90Days,
  zone: Zone,
) {
  set_time_limit(120s)
  with_defect(crew => {
    placing = post_restriction(crew.inspector, 1, 0, 50, 10, from_now(24h * 90 + 1h * late, zone))
    if late > 0 {
      expect is_refused(placing, 400, "starts_too_late") and listed("/restrictions") == []
    } else {
      move_clock(24h * 90)
      expect placing.status() == 201 and profile(crew) == "0-50 at 10 #1"
    }
  })
}

test "a start may be exactly 90 days after the placing, and no later" {
  placed_at = Clock.now()
  check_start(placed_at + 2160h, placed_at)
  expect check_start(placed_at + 2160h + 1us, placed_at) fails error.Error { status: 400, .. }
}

test "a late start is refused after the other 400s, and before a repaired defect" {
  with_defect(crew => {
    (ida, late) = (crew.inspector, from_now(24h * 365))
    expect post_restriction(ida, 1, 29, 31, -1, late).text_at("field") == "mph"
    expect is_refused(post_restriction(ida, 1, 31, 29, 10, late), 400, "empty_range")
    expect is_refused(post_restriction(ida, 1, 29, 51, 10, late), 400, "off_track")
    expect is_refused(post_restriction(ida, 1, 28, 29, 10, late), 400, "misses_defect")
    expect is_refused(post_restriction(ida, 1, 29, 31, 60, late), 400, "not_slower")

    _ = post_repair(ida, 1)
    expect is_refused(post_restriction(ida, 1, 29, 31, 10, late), 400, "starts_too_late")
    expect is_refused(post_restriction(ida, 1, 29, 31, 10), 409, "already_repaired")
  })
}

test "restrictions are listed by track and by defect" {
  with_crew(crew => {
    ida = crew.inspector
    _ = post_track("Branch")
    for track_id in [1, 2, 1] { _ = post_defect(ida, 12, track_id) }
    for defect_id in [1, 2, 3, 1] { _ = post_restriction(ida, defect_id, 11, 13, 10) }
    expect listed("/restrictions?track_id=1") == [1, 3, 4]
    expect listed("/restrictions?defect_id=1") == [1, 4]
  })
}

// ## Lifting by id

test "a restriction is lifted only after the repair of its own defect" {
  with_crew(crew => {
    for milepost in [12, 13] { _ = post_defect(crew.inspector, Miles(milepost)) }
    for defect_id in [2, 2, 1] { _ = post_restriction(crew.inspector, defect_id, 11, 14, 10) }
    _ = post_repair(crew.inspector, 1)
    expect is_refused(post_lift(crew.supervisor, 1), 409, "not_repaired")

    _ = post_repair(crew.inspector, 2)
    expect listed("/restrictions?lifted=true") == []
    expect post_lift(crew.inspector, 1).status() == 403
    expect post_lift(crew.supervisor, 1).status() == 200
    expect listed("/restrictions?lifted=true") == [1]
    expect listed("/restrictions?lifted=false") == [2, 3]
    expect post_lift(crew.supervisor, 4).status() == 404
  })
}

test "the record of a lift outlasts a second try and a restart" {
  with_crew(crew => {
    _ = post_defect(crew.inspector, 12)
    placed = post_restriction(crew.inspector, 1, 11, 13, 10)
    _ = post_repair(crew.inspector, 1)
    lifted = post_lift(crew.supervisor, 1)
    expect lifted.int_at("placed_by") == 2 and lifted.int_at("lifted_by") == 3
    expect lifted.text_at("placed_at") == placed.text_at("placed_at")
    expect lifted.text_at("lifted_at") > placed.text_at("placed_at")

    expect is_refused(post_lift(hire("Sue", :supervisor), 1), 409, "already_lifted")
    kill()
    start([])
    expect crew.dispatcher.get("/restrictions/1").body == lifted.body
  })
}

test "when two supervisors lift at once, the record names the one who succeeded" {
  with_crew(crew => {
    supervisors = [(3, crew.supervisor), (5, hire("Sue", :supervisor))]
    _ = post_defect(crew.inspector, 12)
    _ = post_restriction(crew.inspector, 1, 11, 13, 10)
    _ = post_repair(crew.inspector, 1)
    statuses = simulate(only: [], () => {
      tasks.map_index(2, i => post_lift(supervisors[i].1, 1).status())
    })

    expect statuses.sorted() == [200, 409]
    winner = if statuses[0] == 200 { supervisors[0].0 } else { supervisors[1].0 }
    expect crew.dispatcher.get("/restrictions/1").int_at("lifted_by") == winner
  })
}

// A lift can't be undone, and its defect takes no new restriction.
test "a request to lift a restriction later, or in part, doesn't lift all of it now" {
  with_crew(crew => {
    _ = post_defect(crew.inspector, 12)
    _ = post_restriction(crew.inspector, 1, 11, 13, 10)
    _ = post_repair(crew.inspector, 1)
    (query, body, field) = each(
      ("", `{"lifted_at":"2027-03-02T06:00:00Z"}`, "lifted_at"),
      ("", `{"to_milepost":12}`, "to_milepost"),
      ("?dry_run=true", "", "dry_run"),
    )
    reply = crew.supervisor.post("/restrictions/1/lift{query}", body)
    expect is_refused(reply, 400, "unknown_name") and reply.text_at("field") == field
    expect listed("/restrictions?lifted=false") == [1]
  })
}

test "whatever fails, an acknowledged restriction stays, and so does the record of a lift" {
  set_time_limit(5m)
  with_crew(crew => {
    slow(crew, 0, 50, 10)
    _ = post_repair(crew.inspector, 1)
    _ = post_defect(crew.inspector, 75)
    (placing, lifting) = simulate(() => {
      (post_restriction(crew.inspector, 2, 50, 100, 20), post_lift(crew.supervisor, 1))
    })

    speeds = profile(crew)
    is_lifted = crew.dispatcher.get("/restrictions/1").json_at("lifted_by") == "3"
    expect speeds.starts_with("0-50 at 10 #1") == not is_lifted
    if placing.end is :status(201) {
      expect speeds.ends_with("50-100 at 20 #{placing.int_at("id")}")
    }

    if lifting.end is :status(200) { expect is_lifted }
  })
}

// ## Lifting a stretch

test "a stretch's lifts are recorded under the caller at one time, and outlast a restart" {
  with_work_done(crew => {
    reply = post_stretch(crew.supervisor, 10, 20)
    expect outcome(reply) == ([1, 2], [3])
    for at in ["lifted.0", "lifted.1"] {
      expect reply.int_at("{at}.lifted_by") == 3 and reply.int_at("{at}.placed_by") == 2
    }

    expect reply.text_at("lifted.0.lifted_at") == reply.text_at("lifted.1.lifted_at")

    kill()
    start([])
    for (id, at) in [(1, "lifted.0"), (2, "lifted.1"), (3, "remaining.0")] {
      expect crew.dispatcher.get("/restrictions/{id}").body == reply.json_at(at)
    }

    expect is_refused(post_lift(crew.supervisor, 1), 409, "already_lifted")
  })
}

test "lifting a stretch keeps the record of an earlier lift, and may have nothing to lift" {
  with_work_done(crew => {
    sue = hire("Sue", :supervisor)
    earlier = post_lift(crew.supervisor, 1)
    reply = post_stretch(sue, 10, 20)
    expect outcome(reply) == ([2], [3]) and reply.int_at("lifted.0.lifted_by") == 5
    expect crew.dispatcher.get("/restrictions/1").body == earlier.body
    expect outcome(post_stretch(sue, 10, 20)) == ([], [3])
  })
}

test "only a supervisor lifts a stretch, which has to have a length and lie on its track" {
  with_work_done(crew => {
    for other in [crew.inspector, crew.dispatcher, admin()] {
      expect post_stretch(other, 10, 20).status() == 403
    }

    sam = crew.supervisor
    expect post_stretch(sam, 10, 20, 999).status() == 404
    expect post_stretch(sam, 20, 10, 999).status() == 404
    mistakes = [
      (`{"from_milepost":10}`, "to_milepost"),
      (`{"to_milepost":20}`, "from_milepost"),
      (`{"from_milepost":10,"to_milepost":20,"dry_run":true}`, "dry_run"),
    ]
    for (body, field) in mistakes {
      reply = sam.post("/tracks/1/lift", body)
      expect reply.status() == 400 and reply.text_at("field") == field
    }

    expect is_refused(post_stretch(sam, 20, 10), 400, "empty_range")
    expect is_refused(post_stretch(sam, 10, 10), 400, "empty_range")
    expect is_refused(post_stretch(sam, 60, 10), 400, "empty_range")
    expect is_refused(post_stretch(sam, 10, 50.001), 400, "off_track")
    branch_id = post_track("Branch", 10, 20).int_at("id")
    expect is_refused(post_stretch(sam, 9.999, 20, branch_id), 400, "off_track")
    expect listed("/restrictions?lifted=false") == [1, 2, 3]
  })
}

test "a restriction that reaches outside a lifted stretch goes on slowing trains over all of it" {
  with_work_done(crew => {
    _ = post_stretch(crew.supervisor, 10, 20)
    kill()
    start([])
    expect profile(crew, "?from_milepost=5&to_milepost=25")
      == "5-14 at 60, 14-22 at 40 #3, 22-25 at 60"
  })
}

test "a stretch includes its ends, and nothing beyond them or on another track" {
  with_work_done(crew => {
    (ida, sam) = (crew.inspector, crew.supervisor)
    _ = post_track("Main 2", 0, 50)
    _ = (post_defect(ida, 11, 2), post_restriction(ida, 4, 10, 12, 25), post_repair(ida, 4))
    expect outcome(post_stretch(sam, 10.001, 15)) == ([2], [1, 3])
    expect outcome(post_stretch(sam, 12, 14)) == ([], [])
    expect outcome(post_stretch(sam, 14, 21.999)) == ([], [3])
    expect outcome(post_stretch(sam, 0, 50)) == ([1, 3], [])
    expect profile(crew) == "0-50 at 60"
    expect crew.dispatcher.get("/tracks/2/speeds").int_at("segments.1.causes.0.restriction_id") == 4
  })
}

test "a stretch's scheduled and eased restrictions are lifted, and its temporary repair holds" {
  with_work_done(crew => {
    (ida, sam) = (crew.inspector, crew.supervisor)
    _ = (post_defect(ida, 30), post_restriction(ida, 4, 29, 31, 0))
    _ = post_restriction(ida, 4, 28, 32, 5, from_now(2h))
    _ = post_restriction(ida, 4, 29.5, 35, 5, from_now(2h))
    _ = (post_temporary(ida, 4, 10), post_approval(sam, 1), post_repair(ida, 4))

    reply = post_stretch(sam, 28, 32)
    expect outcome(reply) == ([4, 5], [6]) and reply.int_at("remaining.0.mph") == 5
    expect statuses() == ["holding"]
    expect profile(crew, "?from_milepost=28&to_milepost=36&until={from_now(3h).percent_encode()}")
      == "28-29.5 at 60, 29.5-35 at 10 #6+1, 35-36 at 60"
  })
}

test "an unrepaired defect within a lifted stretch still slows trains, and is reported" {
  has_temporary_repair = each(false, true)
  with_work_done(crew => {
    (ida, sam) = (crew.inspector, crew.supervisor)
    slow(crew, 11, 12, 0)
    if has_temporary_repair { _ = (post_temporary(ida, 4, 10), post_approval(sam, 1)) }

    trip = "?from_milepost=11&to_milepost=12"
    expect outcome(post_stretch(sam, 10, 20)) == ([1, 2], [3, 4])
    expect profile(crew, trip)
      == if has_temporary_repair { "11-12 at 10 #4+1" } else { "11-12 at 0 #4" }

    _ = post_repair(ida, 4)
    expect outcome(post_stretch(sam, 10, 20)) == ([4], [3])
    expect profile(crew, trip) == "11-12 at 60"
  })
}

test "while a stretch's lift is held up, a dispatcher sees none of it, and a new finding stays" {
  lock: Sql = each(
    "select 1 from restriction where id = 1 for update",
    "select 1 from restriction where id = 2 for update",
  )
  with_work_done(crew => {
    before = profile(crew)
    lifting = held_up(
      lock,
      () => post_stretch(crew.supervisor, 10, 20),
      () => {
        expect profile(crew) == before and listed("/restrictions?lifted=true") == []
        slow(crew, 11, 12, 0)
      },
    )

    expect outcome(lifting).0 == [1, 2]
    expect profile(crew) == "0-11 at 60, 11-12 at 0 #4, 12-14 at 60, 14-22 at 40 #3, 22-50 at 60"
  })
}

test "of two supervisors who lift a crowded stretch at once, one lifts all of it" {
  set_time_limit(120s)
  with_work_done(crew => {
    (ida, sue) = (crew.inspector, hire("Sue", :supervisor))
    ids = List.filled_by(150, i => i + 4)
    for id in ids {
      _ = (post_defect(ida, 42), post_restriction(ida, id, 41, 43, 10), post_repair(ida, id))
    }

    path = "/restrictions?track_id=1&lifted=true"
    (by_sam, by_sue, page_sizes) = tasks.all(
      () => outcome(post_stretch(crew.supervisor, 40, 45)),
      () => outcome(post_stretch(sue, 40, 45)),
      () => List.filled_by(30, _ => crew.dispatcher.get(path).int_at("items.size")),
    )

    expect (by_sam, by_sue) == ((ids, []), ([], [])) or (by_sam, by_sue) == (([], []), (ids, []))
    expect Set.of(page_sizes) == Set.of([0, 100])
  })
}

test "when lifts race, each restriction is in the reply of just the supervisor on its record" {
  set_time_limit(120s)
  with_work_done(crew => {
    (sue, sid) = (hire("Sue", :supervisor), hire("Sid", :supervisor))
    (by_sam, by_sue, by_sid) = simulate(
      only: [],
      () => tasks.all(
        () => post_stretch(crew.supervisor, 10, 20),
        () => post_stretch(sue, 13, 22),
        () => post_lift(sid, 2),
      ),
    )

    expect by_sid.status() == 200 or is_refused(by_sid, 409, "already_lifted")
    lifters = [1, 2, 3].map(id => crew.dispatcher.get("/restrictions/{id}").int_at("lifted_by"))
    expect outcome(by_sam).0 == [1, 2, 3].filter(id => lifters[id - 1] == 3)
    expect outcome(by_sue) == ([1, 2, 3].filter(id => lifters[id - 1] == 5), [])
    expect (by_sid.status() == 200) == (lifters[1] == 6)
  })
}

test "whatever fails, a stretch's lifts are saved together or not at all, and a retry names them" {
  set_time_limit(5m)
  with_work_done(crew => {
    sam = with_key(crew.supervisor, "k")
    lifting = simulate(() => post_stretch(sam, 10, 20))

    lifted = listed("/restrictions?lifted=true")
    expect lifted == [1, 2] or (lifted == [] and lifting.end is not :status(200))
    expect outcome(post_stretch(sam, 10, 20)) == ([1, 2], [3])
  })
}

// ## Undoing a mistaken restriction

// Restriction 1 is right, at 10 mph over defect 1 at milepost 11. Restriction 2 is mistyped.
fn with_mistake(scene: fn(Crew)) {
  with_defect_at(11, crew => {
    _ = post_restriction(crew.inspector, 1, 10, 12, 10)
    _ = post_restriction(crew.inspector, 1, 1, 40, 10)
    expect is_refused(post_lift(crew.supervisor, 2), 409, "not_repaired")
    scene(crew)
  })
}

test "README.md's order for undoing a mistake keeps the defect listed, and trains slow over it" {
  with_mistake(crew => {
    (ida, sam, trip) = (crew.inspector, crew.supervisor, "?from_milepost=5&to_milepost=20")
    _ = (post_defect(ida, 11), post_restriction(ida, 2, 10, 12, 10), post_repair(ida, 1))
    expect post_lift(sam, 2).status() == 200
    expect profile(crew, trip) == "5-10 at 60, 10-12 at 10 #1, 12-20 at 60"

    expect outcome(post_stretch(sam, 5, 20)) == ([1], [3])
    expect profile(crew, trip) == "5-10 at 60, 10-12 at 10 #3, 12-20 at 60"
    expect listed("/defects?repaired=false") == [2]
  })
}

test "a repair that's recorded only to lift a mistake counts as real, as README.md warns" {
  with_mistake(crew => {
    _ = crew.inspector.post("/defects/1/repair", `{"description":"not mended, only mistyped"}`)
    expect post_lift(crew.supervisor, 2).status() == 200
    expect listed("/defects?repaired=false") == []
    expect outcome(post_stretch(crew.supervisor, 5, 20)) == ([1], [])
    expect profile(crew) == "0-50 at 60"
  })
}
