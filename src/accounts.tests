import tasks
import server/scenarios { TestClient, anonymous, becomes_true, checkpoint, kill, start, wait }
import server/test_db
import server/two_worlds
import ./database
import ./main
import ./scenes {
  admin, hire, ida_id, is_refused, listed, post_defect, post_repair, post_restriction, post_track,
  sam_id, token_path, with_crew, with_key, with_server, with_token,
}

with scenarios

test "anyone who is signed in can look up who an account is" {
  with_server(() => {
    dee = hire("Dee", :dispatcher)
    expect dee.get("/accounts/2").body == `{"id":2,"name":"Dee","role":"dispatcher"}`
    expect dee.get("/accounts").json_at("items.0") == `{"id":1,"name":"admin","role":"admin"}`
    expect dee.get("/accounts/3").status() == 404
    expect anonymous().get("/accounts").status() == 401
    expect with_token("stranger", "a token that was never issued").get("/accounts").status() == 401
  })
}

test "accounts may have matching names" {
  with_server(() => {
    for name in ["Ida", "Ida", "i da"] { _ = hire(name, :inspector) }
    expect listed("/accounts") == [1, 2, 3, 4]
  })
}

test "a token ends when it's replaced or revoked" {
  with_server(() => {
    first = hire("Ida", :inspector)
    second = with_token("Ida", admin().post(token_path(ida_id), "").text_at("token"))
    expect first.get("/accounts").status() == 401 and second.get("/accounts").status() == 200
    expect admin().delete(token_path(ida_id)).status() == 204
    expect second.get("/accounts").status() == 401
    expect admin().get("/accounts/2").text_at("name") == "Ida"
    expect admin().delete("/accounts/3/token").status() == 404
  })
}

test "no stored token has the admin's rights" {
  with_server(() => {
    expect is_refused(
      admin().post("/accounts", `{"name":"Al","role":"admin"}`),
      400,
      "reserved_role",
    )
    expect admin().post("/accounts/1/token", "").status() == 404
    expect hire("Sam", :supervisor).post("/accounts/2/token", "").status() == 403
  })
}

fn check_start_is_refused(settings: [Text]) {
  since = checkpoint()
  start(settings)
  expect since.exit_codes() == [2] and since.was_logged("ADMIN_TOKEN")
}

test "the server starts only with an ADMIN_TOKEN of at least 16 bytes" {
  test_db.run(main.main, database.Migrations.steps, autostart: false, () => {
    check_start_is_refused([])
    check_start_is_refused(["ADMIN_TOKEN={"x".repeat(15)}"])

    token = "x".repeat(16)
    start(["ADMIN_TOKEN={token}"])
    expect becomes_true(10s, () => with_token("admin", token).get("/accounts").end is :status(200))
  })
}

// Whoever learned another's token could sign records in their name.
test "no reply depends on what's stored of someone else's token" {
  set_time_limit(5m)
  two_worlds.run(with_server, worlds => {
    (sue, ida) = (hire("Sue", :supervisor), hire("Ida", :inspector))
    _ = (post_track("Main"), post_defect(ida, 12), post_restriction(ida, 1, 11, 13, 10))
    _ = worlds.secretly(
      owner: sue,
      outsiders: [ida, hire("Sam", :supervisor), admin(), anonymous()],
      () => admin().delete("/accounts/2/token"),
    )
  })
}

fn admin_under(key: Str) -> TestClient { with_key(admin(), key) }
fn status_with(token: Str) -> Int { with_token("Ida", token).get("/accounts").status() }

test "a retried revocation or issue changes nothing, and no token is kept to answer it" {
  had_token = each(false, true)
  with_server(() => {
    _ = admin().post("/accounts", `{"name":"Ida","role":"inspector"}`)
    if had_token { _ = admin().post(token_path(ida_id), "") }
    expect admin_under("k1").delete(token_path(ida_id)).status() == 204
    token = admin_under("k2").post(token_path(ida_id), "").text_at("token")
    kill()
    start([])

    expect admin_under("k1").delete(token_path(ida_id)).status() == 204
      and status_with(token) == 200
    retry = admin_under("k2").post(token_path(ida_id), "")
    expect is_refused(retry, 409, "already_done") and not retry.contains(token)
    expect status_with(token) == 200

    expect admin().delete(token_path(ida_id)).status() == 204
    expect is_refused(admin_under("k2").post(token_path(ida_id), ""), 409, "already_done")
    expect status_with(token) == 401
  })
}

test "of two issues at once under one key, one gets the working token, which a new key ends" {
  with_server(() => {
    _ = hire("Ida", :inspector)
    replies = simulate(only: [], () => {
      tasks.map_index(2, _ => admin_under("k3").post(token_path(ida_id), ""))
    })

    first = if replies[0].status() == 201 { 0 } else { 1 }
    expect is_refused(replies[1 - first], 409, "already_done")
    token = replies[first].text_at("token")
    expect status_with(token) == 200

    again = admin_under("k4").post(token_path(ida_id), "")
    expect again.status() == 201
    expect status_with(token) == 401 and status_with(again.text_at("token")) == 200
  })
}

test "whatever fails, a retried issue gets a token only if the first try saved none" {
  set_time_limit(5m)
  with_server(() => {
    ida = hire("Ida", :inspector)
    issuing = simulate(() => admin_under("k").post(token_path(ida_id), ""))

    was_saved = ida.get("/accounts").status() == 401
    retry = admin_under("k").post(token_path(ida_id), "")
    expect if was_saved { is_refused(retry, 409, "already_done") } else { retry.status() == 201 }
    if issuing.end is :status(201) {
      expect was_saved and status_with(issuing.text_at("token")) == 200
    }
  })
}

test "a lift that was still arriving when its token was revoked is refused" {
  with_crew(crew => {
    _ = post_defect(crew.inspector, 12)
    _ = post_restriction(crew.inspector, 1, 11, 13, 10)
    _ = post_repair(crew.inspector, 1)
    (lifting, _) = tasks.all(
      () => crew.supervisor.with_slow_body(1s).post("/restrictions/1/lift", "\{        }"),
      () => {
        wait(300ms)
        expect admin().delete(token_path(sam_id)).status() == 204
        expect listed("/restrictions?lifted=true") == []
      },
    )

    expect lifting.status() == 401
    expect listed("/restrictions?lifted=true") == []
  })
}
