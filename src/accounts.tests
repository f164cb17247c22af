import tasks
import server/scenarios { anonymous, wait }
import server/two_worlds
import ./scenes {
  admin, hire, is_refused, listed, post_defect, post_repair, post_restriction, post_track,
  with_crew, with_server, with_token,
}

with scenarios

test "anyone who is signed in can look up who an account is" {
  with_server(() => {
    dee = hire("Dee", :dispatcher)
    expect dee.get("/accounts/2").body == `{"id":2,"name":"Dee","role":"dispatcher"}`
    expect dee.get("/accounts").json_at("items.0") == `{"id":1,"name":"admin","role":"admin"}`
    expect dee.get("/accounts/3").status() == 404
    expect anonymous().get("/accounts").status() == 401
    expect with_token("stranger", "a token that was never issued").get("/accounts").status() == 401
  })
}

test "accounts may have matching names" {
  with_server(() => {
    for name in ["Ida", "Ida", "i da"] { _ = hire(name, :inspector) }
    expect listed("/accounts") == [1, 2, 3, 4]
  })
}

test "a token ends when it's replaced or revoked" {
  with_server(() => {
    first = hire("Ida", :inspector)
    second = with_token("Ida", admin().post("/accounts/2/token", "").text_at("token"))
    expect first.get("/accounts").status() == 401 and second.get("/accounts").status() == 200
    expect admin().delete("/accounts/2/token").status() == 204
    expect second.get("/accounts").status() == 401
    expect admin().get("/accounts/2").text_at("name") == "Ida"
    expect admin().delete("/accounts/3/token").status() == 404
  })
}

test "no stored token has the admin's rights" {
  with_server(() => {
    expect is_refused(
      admin().post("/accounts", `{"name":"Al","role":"admin"}`),
      400,
      "reserved_role",
    )
    expect admin().post("/accounts/1/token", "").status() == 404
    expect hire("Sam", :supervisor).post("/accounts/2/token", "").status() == 403
  })
}

// Whoever learned another's token could sign records in their name.
test "no reply depends on what's stored of someone else's token" {
  set_time_limit(5m)
  two_worlds.run(with_server, worlds => {
    (sue, ida) = (hire("Sue", :supervisor), hire("Ida", :inspector))
    _ = (post_track("Main"), post_defect(ida, 12), post_restriction(ida, 1, 11, 13, 10))
    _ = worlds.secretly(
      owner: sue,
      outsiders: [ida, hire("Sam", :supervisor), admin(), anonymous()],
      () => admin().delete("/accounts/2/token"),
    )
  })
}

test "a token isn't kept to answer a retry" {
  with_server(() => {
    _ = hire("Ida", :inspector)
    retrying = admin().with_header("idempotency-key", "k")
    tokens = List.filled_by(2, _ => retrying.post("/accounts/2/token", "").text_at("token"))
    expect tokens[0] != tokens[1]
  })
}

test "a lift that was still arriving when its token was revoked is refused" {
  with_crew(crew => {
    _ = post_defect(crew.inspector, 12)
    _ = post_restriction(crew.inspector, 1, 11, 13, 10)
    _ = post_repair(crew.inspector, 1)
    (lifting, _) = tasks.all(
      () => crew.supervisor.with_slow_body(1s).post("/restrictions/1/lift", "\{        }"),
      () => {
        wait(300ms)
        expect admin().delete("/accounts/3/token").status() == 204
        expect listed("/restrictions?lifted=true") == []
      },
    )

    expect lifting.status() == 401
    expect listed("/restrictions?lifted=true") == []
  })
}
