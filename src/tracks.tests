import tasks
import server/scenarios { anonymous }
import ./scenes {
  admin, hire, listed, names_match, patch_normal, post_track, range, is_refused, with_server,
}

with scenarios

test "the admin adds a track, under a name of its own" {
  with_server(() => {
    added = post_track("Main", 0.5, 99_999.999, 79)
    expect added.status() == 201
    expect added.body
      == `{"id":1,"name":"Main","from_milepost":0.500,"to_milepost":99999.999,"normal_mph":79,`
        + `"highest_normal_mph":79}`
    expect is_refused(post_track("Main"), 409, "name_taken")
    expect anonymous().post("/tracks", `{}`).status() == 401
  })
}

test "a track can't be entered again with other capitals or spaces" {
  with_server(() => {
    _ = post_track("Main 1")
    for name in ["main 1", "Main 1 ", "MAIN1", "Main\t1", "Main\u{a0}1", "Ma\r\nin 1"] {
      expect is_refused(post_track(name), 409, "name_taken")
    }

    for name in ["Main-1", "Main 11", " Main 2", "Évry", "évry"] {
      added = post_track(name)
      expect added.status() == 201 and added.text_at("name") == name
      expect admin().get("/tracks/{added.int_at("id")}").body == added.body
    }

    expect is_refused(post_track("main2"), 409, "name_taken")
  })
}

fn check_names(names: [Text]) {
  with_server(() => {
    for i, name in names {
      reply = post_track(name)
      if names[..i].any(earlier => names_match(earlier, name)) {
        expect is_refused(reply, 409, "name_taken")
      } else {
        expect reply.status() == 201 and reply.text_at("name") == name
      }
    }
  })
}

// There are few of these, so that names often match.
const pieces: List<Text> = ["", "a", "A", " ", "\u{a0}\t", "\r\n", "é", "É"]

type Piece = Int where 0 <= it <= 7
type Spellings = List<(Piece, Piece, Piece)> where 2 <= it.size <= 12

test "a new track is refused exactly when its name matches another's" (spellings: Spellings) {
  set_time_limit(120s)
  check_names(spellings.map(((a, b, c)) => "{pieces[a]}1{pieces[b]}{pieces[c]}"))
}

test "names match only by the case of A to Z, and by five kinds of space" {
  set_time_limit(120s)
  latin_1 = List.filled_by(255, i => Char(u8(i + 1)))

  // Unicode would take these for letters from A to Z, or for spaces.
  others = "\u{130}\u{131}\u{17f}\u{212a}\u{ff21}\u{2003}\u{200b}\u{202f}\u{feff}".char_list()
  check_names((latin_1 + others).map(c => "1{c}2"))
}

test "of two matching names that are sent at once, exactly one is saved" {
  set_time_limit(120s)
  names = ["Yard Lead", each("yard lead", "Yard Lead")]
  with_server(() => {
    _ = post_track("Main 1")
    replies = simulate(only: [], () => tasks.map_index(2, i => post_track(names[i])))
    expect replies.count(reply => reply.status() == 201) == 1
    expect replies.count(reply => is_refused(reply, 409, "name_taken")) == 1
    expect listed("/tracks").size == 2
  })
}

test "a track needs a name, a length and a speed" {
  with_server(() => {
    expect is_refused(post_track("Main", 5, 5), 400, "empty_range")
    expect is_refused(post_track("Main", 6, 5), 400, "empty_range")
    expect post_track(" ").text_at("field") == "name"
    expect post_track("Main", -1, 5).text_at("field") == "from_milepost"
    expect post_track("Main", 0, 100_000).text_at("field") == "to_milepost"
    expect post_track("Main", mph: 0).text_at("field") == "normal_mph"
    expect post_track("Main", mph: 501).text_at("field") == "normal_mph"
  })
}

test "a milepost is never rounded" {
  with_server(() => {
    body = `{"name":"Main","from_milepost":0.0005,"to_milepost":5,"normal_mph":60}`
    expect admin().post("/tracks", body).text_at("field") == "from_milepost"
  })
}

test "tracks are listed a page at a time" {
  with_server(() => {
    dee = hire("Dee", :dispatcher)
    for name in ["Main", "Branch", "Yard"] { _ = post_track(name) }
    first = dee.get("/tracks?limit=2")
    expect first.int_at("items.size") == 2
    expect dee.get("/tracks?after={first.text_at("next")}").text_at("items.0.name") == "Yard"
    expect dee.get("/tracks/2").text_at("name") == "Branch"
    expect dee.get("/tracks/4").status() == 404
  })
}

test "the admin can change a track's normal speed, but not its extent" {
  with_server(() => {
    _ = (post_track("Main"), post_track("Branch"))
    expect admin().patch("/tracks/1", `{"normal_mph":40}`).int_at("normal_mph") == 40
    expect admin().get("/tracks/2").int_at("normal_mph") == 60
    expect admin().patch("/tracks/1", `{"normal_mph":40,"to_milepost":5}`).status() == 400
    expect admin().patch("/tracks/3", `{"normal_mph":40}`).status() == 404
  })
}

test "every record of a track shows its highest normal speed, which no caller can set" {
  with_server(() => {
    _ = (post_track("Main"), post_track("Branch"))
    expect patch_normal(79).int_at("highest_normal_mph") == 79
    lowered = patch_normal(40)
    expect lowered.int_at("normal_mph") == 40 and lowered.int_at("highest_normal_mph") == 79

    new = range(0, 9).put("name", "Yard").put("normal_mph", 40).put("highest_normal_mph", 90)
    adding = admin().post("/tracks", new.finish())
    changing = admin().patch("/tracks/1", `{"normal_mph":40,"highest_normal_mph":40}`)
    for reply in [adding, changing] {
      expect reply.status() == 400 and reply.text_at("field") == "highest_normal_mph"
    }

    expect admin().get("/tracks/1").body == lowered.body
    page = admin().get("/tracks")
    expect page.int_at("items.size") == 2 and page.json_at("items.0") == lowered.body
    expect page.int_at("items.1.highest_normal_mph") == 60
  })
}

test "a NUL in a name is refused as that field's fault" {
  with_server(() => {
    reply = post_track("Ma\u{0}in")
    expect reply.status() == 400 and reply.text_at("field") == "name"
  })
}
