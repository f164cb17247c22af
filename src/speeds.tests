import sql
import tasks
import server/scenarios { kill, move_clock, set_peer, start, wait }
import ./scenes {
  Crew, admin, from_now, is_refused, listed, lock_until, outcome, patch_normal, post_approval,
  post_defect, post_lift, post_repair, post_restriction, post_stretch, post_temporary, post_track,
  profile, statuses, with_crew, with_defect, with_defect_at, with_work_done,
}
import ./values { Miles, NormalMph }

with scenarios

// Logs a defect and places a restriction for it, so the two have the same id.
fn slow(crew: Crew, from: Miles, to: Miles, mph: Int, starts_at: Str? = none) {
  defect_id = post_defect(crew.inspector, from).int_at("id")
  expect post_restriction(crew.inspector, defect_id, from, to, mph, starts_at).status() == 201
}

fn clear(crew: Crew, id: Int) {
  _ = post_repair(crew.inspector, id)
  expect post_lift(crew.supervisor, id).status() == 200
}

test "a segment names the restriction and the defect responsible" {
  with_crew(crew => {
    _ = post_defect(crew.inspector, 50)
    _ = post_defect(crew.inspector, 12.25)
    _ = post_restriction(crew.inspector, 2, 12, 13, 10)
    reply = crew.dispatcher.get("/tracks/1/speeds?from_milepost=12.5&to_milepost=11")
    expect reply.json_at("segments.0")
      == `{"from_milepost":12.500,"to_milepost":12.000,"mph":10,"causes":[`
        + `{"from_milepost":12.500,"to_milepost":12.000,"restriction_id":1,"defect_id":2,`
        + `"defect_milepost":12.250,"defect_description":"cracked rail",`
        + `"temporary_repair_id":null,"eased_until":null}]}`
    expect reply.json_at("segments.1")
      == `{"from_milepost":12.000,"to_milepost":11.000,"mph":60,"causes":[]}`
  })
}

test "a lift reveals the restrictions beneath, and then the normal speed" {
  with_crew(crew => {
    slow(crew, 10, 30, 40)
    slow(crew, 20, 40, 10)
    expect profile(crew) == "0-10 at 60, 10-20 at 40 #1, 20-40 at 10 #2, 40-100 at 60"
    clear(crew, 2)
    expect profile(crew) == "0-10 at 60, 10-30 at 40 #1, 30-100 at 60"
    clear(crew, 1)
    expect profile(crew) == "0-100 at 60"
  })
}

test "equal restrictions make one segment, in either direction" {
  with_crew(crew => {
    slow(crew, 20, 40, 25)
    slow(crew, 10, 30, 25)
    expect profile(crew) == "0-10 at 60, 10-40 at 25 #2 #1, 40-100 at 60"
    expect profile(crew, "?from_milepost=35&to_milepost=5") == "35-10 at 25 #1 #2, 10-5 at 60"
    expect profile(crew, "?from_milepost=40") == "40-100 at 60"
    expect profile(crew, "?to_milepost=10") == "0-10 at 60"
  })
}

test "a scheduled restriction counts from its start, or for a trip that lasts until then" {
  with_crew(crew => {
    slow(crew, 0, 50, 10, "2027-03-01T12:00:00Z")
    expect profile(crew) == "0-100 at 60"
    expect profile(crew, "?until=2027-03-01T11:59:59.999Z") == "0-100 at 60"
    expect profile(crew, "?until=2027-03-01T12:00:00Z") == "0-50 at 10 #1, 50-100 at 60"

    move_clock(3h)
    expect profile(crew) == "0-50 at 10 #1, 50-100 at 60"
    expect profile(crew, "?until=2027-03-01T10:00:00Z") == "0-50 at 10 #1, 50-100 at 60"
  })
}

test "a restriction can be scheduled up to 90 days ahead, so a mistyped year is refused" {
  with_defect(crew => {
    ida = crew.inspector
    too_late: List<Text> = [
      "2072-01-07T08:00:00Z",
      "9999-12-31T23:59:59-23:00",
      from_now(2161h, -8),
    ]
    for starts_at in too_late {
      expect is_refused(post_restriction(ida, 1, 29, 31, 10, starts_at), 400, "starts_too_late")
    }

    expect listed("/restrictions") == []

    expect post_restriction(ida, 1, 29, 31, 10, from_now(2159h, 9)).status() == 201
    trip = "?from_milepost=29&to_milepost=31"
    expect profile(crew, trip) == "29-31 at 60"
    expect profile(crew, "{trip}&until=2028-03-01T09:00:00Z") == "29-31 at 10 #1"
  })
}

// From before today to about a century ahead.
type HoursPast90Days = Int where -3_000 <= it <= 900_000
type Zone = Int where -23 <= it <= 23

test "a restriction slows trains within 90 days, or its inspector is told that it's too late" (
  late: HoursPast90Days,
  zone: Zone,
) {
  set_time_limit(120s)
  with_defect(crew => {
    placing = post_restriction(crew.inspector, 1, 0, 50, 10, from_now(24h * 90 + 1h * late, zone))
    if late > 0 {
      expect is_refused(placing, 400, "starts_too_late") and listed("/restrictions") == []
    } else {
      move_clock(24h * 90)
      expect placing.status() == 201 and profile(crew) == "0-50 at 10 #1"
    }
  })
}

test "a clock that's set back neither hides a restriction nor undoes a lift" {
  with_crew(crew => {
    slow(crew, 0, 50, 10)
    slow(crew, 50, 100, 20)
    clear(crew, 2)
    move_clock(-1h)
    expect profile(crew) == "0-50 at 10 #1, 50-100 at 60"
  })
}

test "a normal speed that drops below a restriction governs, and the restriction stays" {
  with_crew(crew => {
    slow(crew, 0, 50, 40)
    _ = admin().patch("/tracks/1", `{"normal_mph":30}`)
    expect profile(crew) == "0-100 at 30"
    _ = admin().patch("/tracks/1", `{"normal_mph":70}`)
    expect profile(crew) == "0-50 at 40 #1, 50-100 at 70"
  })
}

test "a restriction that's placed under a lowered normal speed governs once that's raised" {
  with_defect(crew => {
    lowered = patch_normal(25)
    kill()
    start([])
    expect post_restriction(crew.inspector, 1, 29, 31, 30).status() == 201
    expect lowered.int_at("normal_mph") == 25 and lowered.int_at("highest_normal_mph") == 60

    trip = "?from_milepost=28&to_milepost=32"
    expect profile(crew, trip) == "28-32 at 25"
    _ = patch_normal(60)
    expect profile(crew, trip) == "28-29 at 60, 29-31 at 30 #1, 31-32 at 60"
    reply = crew.dispatcher.get("/tracks/1/speeds{trip}")
    expect reply.int_at("segments.1.causes.0.defect_id") == 1
  })
}

test "a restriction at the old normal speed can be placed only once that's been raised" {
  with_defect_at(11, crew => {
    (ida, trip) = (crew.inspector, "?from_milepost=10&to_milepost=12")
    expect is_refused(post_restriction(ida, 1, 10, 12, 60), 400, "not_slower")
    _ = patch_normal(79)
    expect profile(crew, trip) == "10-12 at 79"
    expect post_restriction(ida, 1, 10, 12, 60).status() == 201
    expect profile(crew, trip) == "10-12 at 60 #1"
  })
}

type SpeedChanges = List<NormalMph> where it.size <= 4

test "at no speed that a track has had is a train given more than an inspector asked for" (
  first: NormalMph,
  changes: SpeedChanges,
  asked: Mph,
) {
  set_time_limit(120s)
  with_crew(crew => {
    _ = post_defect(crew.inspector, 12, post_track("Branch", mph: first).int_at("id"))
    for mph in changes { _ = patch_normal(mph, 2) }
    placing = post_restriction(crew.inspector, 1, 0, 100, asked)

    history = changes + [first]
    for mph in history {
      _ = patch_normal(mph, 2)
      expect crew.dispatcher.get("/tracks/2/speeds").int_at("segments.0.mph") == min(mph, asked)
    }

    expect is_refused(placing, 400, "not_slower") == history.all(mph => mph <= asked)
  })
}

test "a trip has to be on its track" {
  with_crew(crew => {
    _ = post_track("Branch", 10, 20)
    dee = crew.dispatcher
    expect is_refused(dee.get("/tracks/2/speeds?from_milepost=9.999"), 400, "off_track")
    expect is_refused(dee.get("/tracks/2/speeds?to_milepost=20.001"), 400, "off_track")
    expect is_refused(dee.get("/tracks/2/speeds?from_milepost=20"), 400, "empty_range")
    expect dee.get("/tracks/2/speeds?until=").text_at("field") == "until"
    expect dee.get("/tracks/3/speeds").status() == 404
  })
}

test "an unknown name in a trip's query is refused, as one in a body is" {
  with_crew(crew => {
    slow(crew, 0, 50, 10, "2027-05-01T00:00:00Z")
    mistakes = [
      ("untill=2031-01-01T00:00:00Z", "untill"),
      ("from=5&to=20", "from"),
      ("from_milepost=5&to=20", "to"),
      ("Until=2031-01-01T00:00:00Z", "Until"),
      ("until[]=2031-01-01T00:00:00Z", "until[]"),
      ("until%3D2031-01-01T00:00:00Z", "until=2031-01-01T00:00:00Z"),
      ("?until=2031-01-01T00:00:00Z", "?until"),
      ("track_id=2", "track_id"),
    ]
    for (query, name) in mistakes {
      reply = crew.dispatcher.get("/tracks/1/speeds?{query}")
      expect is_refused(reply, 400, "unknown_name") and reply.text_at("field") == name
    }

    expect crew.dispatcher.get("/tracks/1/speeds?=2031-01-01T00:00:00Z").status() == 400
    expect crew.dispatcher.get("/tracks/1/speeds?untill").body
      == admin().patch("/tracks/1", `{"normal_mph":60,"untill":0}`).body
  })
}

test "an `until` that's sent in a body is refused, and doesn't hide a restriction" {
  with_crew(crew => {
    slow(crew, 0, 50, 10, "2027-05-01T00:00:00Z")
    reply = crew.dispatcher.call("GET", "/tracks/1/speeds", `{"until":"2031-01-01T00:00:00Z"}`)
    expect is_refused(reply, 400, "unknown_name") and reply.text_at("field") == "until"
  })
}

test "a trip's query may escape its names and have empty parts, but not repeat a name" {
  with_crew(crew => {
    slow(crew, 0, 50, 10, "2027-05-01T00:00:00Z")
    expect profile(crew, "?") == "0-100 at 60"
    expect profile(crew, "?&%75ntil=2031-01-01T00:00:00Z&&from_milepost=5&to_milepost=20&")
      == "5-20 at 10 #1"

    twice = "/tracks/1/speeds?until=2031-01-01T00:00:00Z&until=2027-04-01T00:00:00Z"
    expect crew.dispatcher.get(twice).text_at("field") == "until"
  })
}

test "a dispatcher never sees a gap while restrictions come and go at once" {
  with_crew(crew => {
    slow(crew, 0, 100, 40)
    slow(crew, 0, 50, 10)
    (_, placing, seen) = simulate(
      only: [],
      () => tasks.all(
        () => clear(crew, 2),
        () => {
          defect_id = post_defect(crew.inspector, 50).int_at("id")
          post_restriction(crew.inspector, defect_id, 50, 100, 20)
        },
        () => List.filled_by(4, _ => profile(crew)),
      ),
    )

    // A transaction that's run again skips an id, so this may not be 3.
    expect placing.status() == 201
    id = placing.int_at("id")
    possible: List<Text> = [
      "0-50 at 10 #2, 50-100 at 40 #1",
      "0-50 at 10 #2, 50-100 at 20 #{id}",
      "0-100 at 40 #1",
      "0-50 at 40 #1, 50-100 at 20 #{id}",
    ]
    for speeds in seen { expect possible.has(speeds) }
    expect profile(crew) == "0-50 at 40 #1, 50-100 at 20 #{id}"
  })
}

test "whatever fails, an acknowledged restriction stays, and so does the record of a lift" {
  set_time_limit(5m)
  with_crew(crew => {
    slow(crew, 0, 50, 10)
    _ = post_repair(crew.inspector, 1)
    _ = post_defect(crew.inspector, 75)
    (placing, lifting) = simulate(() => {
      (post_restriction(crew.inspector, 2, 50, 100, 20), post_lift(crew.supervisor, 1))
    })

    speeds = profile(crew)
    is_lifted = crew.dispatcher.get("/restrictions/1").json_at("lifted_by") == "3"
    expect speeds.starts_with("0-50 at 10 #1") == not is_lifted
    if placing.end is :status(201) {
      expect speeds.ends_with("50-100 at 20 #{placing.int_at("id")}")
    }

    if lifting.end is :status(200) { expect is_lifted }
  })
}

test "with the database down, a dispatcher gets an error and not the normal speed" {
  with_crew(crew => {
    slow(crew, 0, 100, 10)
    set_peer("sql", :down)
    expect crew.dispatcher.get("/tracks/1/speeds").status() == 503
    set_peer("sql", :ok)
    expect profile(crew) == "0-100 at 10 #1"
  })
}

// ## Lifting a stretch

test "a restriction that reaches outside a lifted stretch goes on slowing trains over all of it" {
  with_work_done(crew => {
    _ = post_stretch(crew.supervisor, 10, 20)
    kill()
    start([])
    expect profile(crew, "?from_milepost=5&to_milepost=25")
      == "5-14 at 60, 14-22 at 40 #3, 22-25 at 60"
  })
}

test "a stretch includes its ends, and nothing beyond them or on another track" {
  with_work_done(crew => {
    (ida, sam) = (crew.inspector, crew.supervisor)
    _ = post_track("Main 2", 0, 50)
    _ = (post_defect(ida, 11, 2), post_restriction(ida, 4, 10, 12, 25), post_repair(ida, 4))
    expect outcome(post_stretch(sam, 10.001, 15)) == ([2], [1, 3])
    expect outcome(post_stretch(sam, 12, 14)) == ([], [])
    expect outcome(post_stretch(sam, 14, 21.999)) == ([], [3])
    expect outcome(post_stretch(sam, 0, 50)) == ([1, 3], [])
    expect profile(crew) == "0-50 at 60"
    expect crew.dispatcher.get("/tracks/2/speeds").int_at("segments.1.causes.0.restriction_id") == 4
  })
}

test "a stretch's scheduled and eased restrictions are lifted, and its temporary repair holds" {
  with_work_done(crew => {
    (ida, sam) = (crew.inspector, crew.supervisor)
    _ = (post_defect(ida, 30), post_restriction(ida, 4, 29, 31, 0))
    _ = post_restriction(ida, 4, 28, 32, 5, from_now(2h))
    _ = post_restriction(ida, 4, 29.5, 35, 5, from_now(2h))
    _ = (post_temporary(ida, 4, 10), post_approval(sam, 1), post_repair(ida, 4))

    reply = post_stretch(sam, 28, 32)
    expect outcome(reply) == ([4, 5], [6]) and reply.int_at("remaining.0.mph") == 5
    expect statuses() == ["holding"]
    expect profile(crew, "?from_milepost=28&to_milepost=36&until={from_now(3h).percent_encode()}")
      == "28-29.5 at 60, 29.5-35 at 10 #6+1, 35-36 at 60"
  })
}

test "an unrepaired defect within a lifted stretch still slows trains, and is reported" {
  has_temporary_repair = each(false, true)
  with_work_done(crew => {
    (ida, sam) = (crew.inspector, crew.supervisor)
    slow(crew, 11, 12, 0)
    if has_temporary_repair { _ = (post_temporary(ida, 4, 10), post_approval(sam, 1)) }

    trip = "?from_milepost=11&to_milepost=12"
    expect outcome(post_stretch(sam, 10, 20)) == ([1, 2], [3, 4])
    expect profile(crew, trip)
      == if has_temporary_repair { "11-12 at 10 #4+1" } else { "11-12 at 0 #4" }

    _ = post_repair(ida, 4)
    expect outcome(post_stretch(sam, 10, 20)) == ([4], [3])
    expect profile(crew, trip) == "11-12 at 60"
  })
}

test "while a stretch's lift is held up, a dispatcher sees none of it, and a new finding stays" {
  lock: Sql = each(
    "select 1 from restriction where id = 1 for update",
    "select 1 from restriction where id = 2 for update",
  )
  with_work_done(crew => {
    (before, release) = (profile(crew), Clock.now() + 1s)
    (was_held, lifting, _) = tasks.all(
      () => lock_until(lock, release),
      () => {
        wait(100ms)
        post_stretch(crew.supervisor, 10, 20)
      },
      () => {
        wait(300ms)
        expect profile(crew) == before and listed("/restrictions?lifted=true") == []
        slow(crew, 11, 12, 0)
        expect Clock.now() < release
      },
    )

    expect was_held and outcome(lifting).0 == [1, 2]
    expect profile(crew) == "0-11 at 60, 11-12 at 0 #4, 12-14 at 60, 14-22 at 40 #3, 22-50 at 60"
  })
}

// ## Undoing a mistaken restriction

// Restriction 1 is right, at 10 mph over defect 1 at milepost 11. Restriction 2 is mistyped.
fn with_mistake(scene: fn(Crew)) {
  with_defect_at(11, crew => {
    _ = post_restriction(crew.inspector, 1, 10, 12, 10)
    _ = post_restriction(crew.inspector, 1, 1, 40, 10)
    expect is_refused(post_lift(crew.supervisor, 2), 409, "not_repaired")
    scene(crew)
  })
}

test "README.md's order for undoing a mistake keeps the defect listed, and trains slow over it" {
  with_mistake(crew => {
    (ida, sam, trip) = (crew.inspector, crew.supervisor, "?from_milepost=5&to_milepost=20")
    _ = (post_defect(ida, 11), post_restriction(ida, 2, 10, 12, 10), post_repair(ida, 1))
    expect post_lift(sam, 2).status() == 200
    expect profile(crew, trip) == "5-10 at 60, 10-12 at 10 #1, 12-20 at 60"

    expect outcome(post_stretch(sam, 5, 20)) == ([1], [3])
    expect profile(crew, trip) == "5-10 at 60, 10-12 at 10 #3, 12-20 at 60"
    expect listed("/defects?repaired=false") == [2]
  })
}

test "a repair that's recorded only to lift a mistake counts as real, as README.md warns" {
  with_mistake(crew => {
    _ = crew.inspector.post("/defects/1/repair", `{"description":"not mended, only mistyped"}`)
    expect post_lift(crew.supervisor, 2).status() == 200
    expect listed("/defects?repaired=false") == []
    expect outcome(post_stretch(crew.supervisor, 5, 20)) == ([1], [])
    expect profile(crew) == "0-50 at 60"
  })
}
