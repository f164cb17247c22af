import json
import server/scenarios { TestClient }
import ./scenes { admin, from_now, names_match, post_defect, post_restriction, range, with_crew }

with scenarios

fn check_text(by: TestClient, path: Str, take rest: json.Writer, field: Str, text: Str, most: Int) {
  reply = by.post(path, rest.put(field, text).finish())
  if text.is_blank() or text.char_count() > most or text.has('\u{0}') {
    expect reply.status() == 400 and reply.text_at("field") == field
  } else {
    expect reply.status() == 201 and reply.text_at(field) == text
  }
}

fn check_every_text_field(text: Str) {
  with_crew(crew => {
    ida = crew.inspector
    _ = (post_defect(ida, 12), post_restriction(ida, 1, 11, 13, 0))
    check_text(admin(), "/accounts", json.object().put("role", "inspector"), "name", text, 100)
    if not names_match(text, "Main") {  // That's taken.
      check_text(admin(), "/tracks", range(0, 9).put("normal_mph", 30), "name", text, 100)
    }

    check_text(
      ida,
      "/tracks/1/defects",
      json.object().put("milepost", 5),
      "description",
      text,
      1_000,
    )
    temporary = json.object().put("mph", 10).put("expires_at", from_now(24h))
    check_text(ida, "/defects/1/temporary-repairs", temporary, "description", text, 1_000)
    check_text(ida, "/defects/1/repair", json.object(), "description", text, 1_000)
  })
}

test "any text is saved exactly, or refused as its field's fault" (text: Text) {
  set_time_limit(120s)
  check_every_text_field(text)
}

test "odd characters and the longest texts are saved exactly, or refused in the same way" {
  set_time_limit(120s)
  check_every_text_field(
    each(
      "a\u{0}",
      "a\u{1}\u{7f}\r\n",
      "'\"\\%_",
      "\u{ffff}\u{10ffff}",
      "\u{a0}",
      "🛤".repeat(100),
      "🛤".repeat(101),
      "🛤".repeat(1_000),
      "🛤".repeat(1_001),
    )
  )
}
