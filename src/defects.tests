import json
import server/scenarios
import ./scenes { is_refused, listed, post_defect, post_track, with_crew, with_defect_at }

with scenarios

test "a defect records where it is, and who logged it when" {
  with_crew(crew => {
    logged = post_defect(crew.inspector, 12.345)
    expect logged.status() == 201
    expect logged.json_at("milepost") == "12.345" and logged.int_at("logged_by") == 2
    expect logged.text_at("logged_at").starts_with("2027-03-01T09:00")
    expect crew.dispatcher.get("/defects/1").body == logged.body
    expect crew.dispatcher.get("/defects/2").status() == 404
    expect post_defect(crew.supervisor, 12).status() == 403
  })
}

test "a defect has to be on its track" {
  with_crew(crew => {
    branch = post_track("Branch", 10, 20).int_at("id")
    expect is_refused(post_defect(crew.inspector, 9.999, branch), 400, "off_track")
    expect is_refused(post_defect(crew.inspector, 20.001, branch), 400, "off_track")
    expect post_defect(crew.inspector, 15, track_id: 3).status() == 404

    expect post_defect(crew.inspector, 10, branch).status() == 201
    expect post_defect(crew.inspector, 15).status() == 201
    expect post_defect(crew.inspector, 20, branch).status() == 201
    expect listed("/defects") == [1, 2, 3] and listed("/defects?track_id={branch}") == [1, 3]
  })
}

test "defects are listed up to 100 at a time" {
  with_defect_at(11, crew => {
    dee = crew.dispatcher
    for _ in 0..100 { _ = post_defect(crew.inspector, 11) }
    first = dee.get("/defects")
    expect first.int_at("items.size") == 100

    last = dee.get("/defects?after={first.text_at("next")}")
    expect last.int_at("items.size") == 1 and json.parse(last.body).at("next").opt_text() is none

    expect dee.get("/defects?limit=100").int_at("items.size") == 100
    for limit in [0, 101] {
      reply = dee.get("/defects?limit={limit}")
      expect reply.status() == 400 and reply.text_at("field") == "limit"
    }
  })
}
