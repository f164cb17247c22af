import server/scenarios
import ./scenes { is_refused, listed, post_defect, post_track, with_crew }

with scenarios

test "a defect records where it is, and who logged it when" {
  with_crew(crew => {
    logged = post_defect(crew.inspector, 12.345)
    expect logged.status() == 201
    expect logged.json_at("milepost") == "12.345" and logged.int_at("logged_by") == 2
    expect logged.text_at("logged_at").starts_with("2027-03-01T09:00")
    expect crew.dispatcher.get("/defects/1").body == logged.body
    expect crew.dispatcher.get("/defects/2").status() == 404
    expect post_defect(crew.supervisor, 12).status() == 403
  })
}

test "a defect has to be on its track" {
  with_crew(crew => {
    branch = post_track("Branch", 10, 20).int_at("id")
    expect is_refused(post_defect(crew.inspector, 9.999, branch), 400, "off_track")
    expect is_refused(post_defect(crew.inspector, 20.001, branch), 400, "off_track")
    expect post_defect(crew.inspector, 15, track_id: 3).status() == 404

    expect post_defect(crew.inspector, 10, branch).status() == 201
    expect post_defect(crew.inspector, 15).status() == 201
    expect post_defect(crew.inspector, 20, branch).status() == 201
    expect listed("/defects") == [1, 2, 3] and listed("/defects?track_id={branch}") == [1, 3]
  })
}
