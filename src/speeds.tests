import tasks
import server/scenarios { kill, move_clock, set_peer, start }
import ./scenes {
  Crew, admin, is_refused, patch_normal, post_defect, post_lift, post_repair, post_restriction,
  post_track, profile, slow, with_crew, with_defect, with_defect_at,
}
import ./values { MovingMph }

with scenarios

fn clear(crew: Crew, id: Int) {
  _ = post_repair(crew.inspector, id)
  expect post_lift(crew.supervisor, id).status() == 200
}

test "a segment names the restriction and the defect responsible" {
  with_crew(crew => {
    _ = post_defect(crew.inspector, 50)
    _ = post_defect(crew.inspector, 12.25)
    _ = post_restriction(crew.inspector, 2, 12, 13, 10)
    reply = crew.dispatcher.get("/tracks/1/speeds?from_milepost=12.5&to_milepost=11")
    expect reply.json_at("segments.0")
      == `{"from_milepost":12.500,"to_milepost":12.000,"mph":10,"causes":[`
        + `{"from_milepost":12.500,"to_milepost":12.000,"restriction_id":1,"defect_id":2,`
        + `"defect_milepost":12.250,"defect_description":"cracked rail",`
        + `"temporary_repair_id":null,"eased_until":null}]}`
    expect reply.json_at("segments.1")
      == `{"from_milepost":12.000,"to_milepost":11.000,"mph":60,"causes":[]}`
  })
}

test "a lift reveals the restrictions beneath, and then the normal speed" {
  with_crew(crew => {
    slow(crew, 10, 30, 40)
    slow(crew, 20, 40, 10)
    expect profile(crew) == "0-10 at 60, 10-20 at 40 #1, 20-40 at 10 #2, 40-100 at 60"
    clear(crew, 2)
    expect profile(crew) == "0-10 at 60, 10-30 at 40 #1, 30-100 at 60"
    clear(crew, 1)
    expect profile(crew) == "0-100 at 60"
  })
}

test "equal restrictions make one segment, in either direction" {
  with_crew(crew => {
    slow(crew, 20, 40, 25)
    slow(crew, 10, 30, 25)
    expect profile(crew) == "0-10 at 60, 10-40 at 25 #2 #1, 40-100 at 60"
    expect profile(crew, "?from_milepost=35&to_milepost=5") == "35-10 at 25 #1 #2, 10-5 at 60"
    expect profile(crew, "?from_milepost=40") == "40-100 at 60"
    expect profile(crew, "?to_milepost=10") == "0-10 at 60"
  })
}

test "a scheduled restriction counts from its start, or for a trip that lasts until then" {
  with_crew(crew => {
    slow(crew, 0, 50, 10, "2027-03-01T12:00:00Z")
    expect profile(crew) == "0-100 at 60"
    expect profile(crew, "?until=2027-03-01T11:59:59.999Z") == "0-100 at 60"
    expect profile(crew, "?until=2027-03-01T12:00:00Z") == "0-50 at 10 #1, 50-100 at 60"

    move_clock(3h)
    expect profile(crew) == "0-50 at 10 #1, 50-100 at 60"
    expect profile(crew, "?until=2027-03-01T10:00:00Z") == "0-50 at 10 #1, 50-100 at 60"
  })
}

test "a clock that's set back neither hides a restriction nor undoes a lift" {
  with_crew(crew => {
    slow(crew, 0, 50, 10)
    slow(crew, 50, 100, 20)
    clear(crew, 2)
    move_clock(-1h)
    expect profile(crew) == "0-50 at 10 #1, 50-100 at 60"
  })
}

test "a normal speed that drops below a restriction governs, and the restriction stays" {
  with_crew(crew => {
    slow(crew, 0, 50, 40)
    _ = admin().patch("/tracks/1", `{"normal_mph":30}`)
    expect profile(crew) == "0-100 at 30"
    _ = admin().patch("/tracks/1", `{"normal_mph":70}`)
    expect profile(crew) == "0-50 at 40 #1, 50-100 at 70"
  })
}

test "a restriction that's placed under a lowered normal speed governs once that's raised" {
  with_defect(crew => {
    lowered = patch_normal(25)
    kill()
    start([])
    expect post_restriction(crew.inspector, 1, 29, 31, 30).status() == 201
    expect lowered.int_at("normal_mph") == 25 and lowered.int_at("highest_normal_mph") == 60

    trip = "?from_milepost=28&to_milepost=32"
    expect profile(crew, trip) == "28-32 at 25"
    _ = patch_normal(60)
    expect profile(crew, trip) == "28-29 at 60, 29-31 at 30 #1, 31-32 at 60"
    reply = crew.dispatcher.get("/tracks/1/speeds{trip}")
    expect reply.int_at("segments.1.causes.0.defect_id") == 1
  })
}

test "a restriction at the old normal speed can be placed only once that's been raised" {
  with_defect_at(11, crew => {
    (ida, trip) = (crew.inspector, "?from_milepost=10&to_milepost=12")
    expect is_refused(post_restriction(ida, 1, 10, 12, 60), 400, "not_slower")
    _ = patch_normal(79)
    expect profile(crew, trip) == "10-12 at 79"
    expect post_restriction(ida, 1, 10, 12, 60).status() == 201
    expect profile(crew, trip) == "10-12 at 60 #1"
  })
}

type SpeedChanges = List<MovingMph> where it.size <= 4

test "at no speed that a track has had is a train given more than an inspector asked for" (
  first: MovingMph,
  changes: SpeedChanges,
  asked: Mph,
) {
  set_time_limit(120s)
  with_crew(crew => {
    _ = post_defect(crew.inspector, 12, post_track("Branch", mph: first).int_at("id"))
    for mph in changes { _ = patch_normal(mph, 2) }
    placing = post_restriction(crew.inspector, 1, 0, 100, asked)

    history = changes + [first]
    for mph in history {
      _ = patch_normal(mph, 2)
      expect crew.dispatcher.get("/tracks/2/speeds").int_at("segments.0.mph") == min(mph, asked)
    }

    expect is_refused(placing, 400, "not_slower") == history.all(mph => mph <= asked)
  })
}

test "a trip has to be on its track" {
  with_crew(crew => {
    _ = post_track("Branch", 10, 20)
    dee = crew.dispatcher
    expect is_refused(dee.get("/tracks/2/speeds?from_milepost=9.999"), 400, "off_track")
    expect is_refused(dee.get("/tracks/2/speeds?to_milepost=20.001"), 400, "off_track")
    expect is_refused(dee.get("/tracks/2/speeds?from_milepost=20"), 400, "empty_range")
    expect dee.get("/tracks/2/speeds?until=").text_at("field") == "until"
    expect dee.get("/tracks/3/speeds").status() == 404
  })
}

test "a dispatcher never sees a gap while restrictions come and go at once" {
  with_crew(crew => {
    slow(crew, 0, 100, 40)
    slow(crew, 0, 50, 10)
    (_, placing, seen) = simulate(
      only: [],
      () => tasks.all(
        () => clear(crew, 2),
        () => {
          defect_id = post_defect(crew.inspector, 50).int_at("id")
          post_restriction(crew.inspector, defect_id, 50, 100, 20)
        },
        () => List.filled_by(4, _ => profile(crew)),
      ),
    )

    // A transaction that's run again skips an id, so this may not be 3.
    expect placing.status() == 201
    id = placing.int_at("id")
    possible: List<Text> = [
      "0-50 at 10 #2, 50-100 at 40 #1",
      "0-50 at 10 #2, 50-100 at 20 #{id}",
      "0-100 at 40 #1",
      "0-50 at 40 #1, 50-100 at 20 #{id}",
    ]
    for speeds in seen { expect possible.has(speeds) }
    expect profile(crew) == "0-50 at 40 #1, 50-100 at 20 #{id}"
  })
}

test "with the database down, a dispatcher gets an error and not the normal speed" {
  with_crew(crew => {
    slow(crew, 0, 100, 10)
    set_peer("sql", :down)
    expect crew.dispatcher.get("/tracks/1/speeds").status() == 503
    set_peer("sql", :ok)
    expect profile(crew) == "0-100 at 10 #1"
  })
}
