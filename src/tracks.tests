import server/scenarios { anonymous }
import ./scenes { post_track, admin, is_refused, with_server }

with scenarios

test "the admin adds a track, under a name of its own" {
  with_server(() => {
    added = post_track("Main", 0.5, 99_999.999, 79)
    expect added.status() == 201
    expect added.body
      == `{"id":1,"name":"Main","from_milepost":0.500,"to_milepost":99999.999,"normal_mph":79}`
    expect is_refused(post_track("Main"), 409, "name_taken")
    expect anonymous().post("/tracks", `{}`).status() == 401
  })
}

test "a track needs a name, a length and a speed" {
  with_server(() => {
    expect is_refused(post_track("Main", 5, 5), 400, "empty_range")
    expect is_refused(post_track("Main", 6, 5), 400, "empty_range")
    expect post_track(" ").text_at("field") == "name"
    expect post_track("Main", -1, 5).text_at("field") == "from_milepost"
    expect post_track("Main", 0, 100_000).text_at("field") == "to_milepost"
    expect post_track("Main", mph: 0).text_at("field") == "normal_mph"
    expect post_track("Main", mph: 501).text_at("field") == "normal_mph"
  })
}

test "a milepost is never rounded" {
  with_server(() => {
    body = `{"name":"Main","from_milepost":0.0005,"to_milepost":5,"normal_mph":60}`
    expect admin().post("/tracks", body).text_at("field") == "from_milepost"
  })
}
