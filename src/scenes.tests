// What the scenes share. They run the real server beside an empty database, on a simulated network
// and a clock that starts on 2027-03-01 just after 09:00 UTC.
import json
import sql
import tasks
import time
import server/db
import server/scenarios { Reply, TestClient, as_user, wait }
import server/test_db
import ./access { Role }
import ./briefing { CauseView, SegmentView }
import ./database
import ./main
import ./values { Miles }

const admin_token: Str = "the admin's token for tests"

pub fn with_server(scene: fn()) { with_server_on(database.Migrations.steps, [], scene) }

// The database starts with these steps and rows, and the server runs the rest of the steps.
pub fn with_server_on(steps: [db.Step], inserts: [Sql], scene: fn()) {
  test_db.run(main.main, steps, settings: ["ADMIN_TOKEN={admin_token}"], inserts: inserts, scene)
}

pub fn with_token(name: Str, token: Str) -> TestClient {
  as_user(name).with_header("authorization", "Bearer {token}")
}

pub fn admin() -> TestClient { with_token("admin", admin_token) }

pub fn with_key(client: TestClient, key: Str) -> TestClient {
  client.with_header("idempotency-key", key)
}

pub fn token_path(account_id: Int) -> Text { "/accounts/{account_id}/token" }

pub fn is_refused(reply: Reply, status: Int, code: Str) -> Bool {
  reply.status() == status and reply.text_at("code") == code
}

pub fn range(from: Miles, to: Miles) -> json.Writer {
  json.object().put("from_milepost", from).put("to_milepost", to)
}

pub fn post_track(name: Str, from: Miles = 0, to: Miles = 100, mph: Int = 60) -> Reply {
  admin().post("/tracks", range(from, to).put("name", name).put("normal_mph", mph).finish())
}

// README.md's rule for tracks' names.
pub fn names_match(a: Str, b: Str) -> Bool { compared_part(a) == compared_part(b) }

fn compared_part(name: Str) -> List<Char> {
  name.lower_ascii().char_list().filter(c => c is not (' ' | '\t' | '\r' | '\n' | '\u{a0}'))
}

pub fn patch_normal(mph: Int, track_id: Int = 1) -> Reply {
  admin().patch("/tracks/{track_id}", json.object().put("normal_mph", mph).finish())
}

pub fn hire(name: Str, role: Role) -> TestClient {
  body = json.object().put("name", name).put("role", role).finish()
  id = admin().post("/accounts", body).int_at("id")
  with_token(name, admin().post(token_path(id), "").text_at("token"))
}

pub data Crew { inspector: TestClient, supervisor: TestClient, dispatcher: TestClient }

// The crew's account ids, if they're the first to be hired.
pub const ida_id = 2
pub const sam_id = 3
pub const dee_id = 4

pub fn Crew.member(self, role: Role) -> TestClient {
  match role {
    :dispatcher => @dispatcher
    :inspector => @inspector
    :supervisor => @supervisor
    :admin => admin()
  }
}

pub fn hire_crew() -> Crew {
  Crew {
    inspector: hire("Ida", :inspector),
    supervisor: hire("Sam", :supervisor),
    dispatcher: hire("Dee", :dispatcher),
  }
}

// Starts with track 1, which runs from milepost 0 to 100 at 60 mph, and accounts 2 to 4.
pub fn with_crew(scene: fn(Crew)) {
  with_server(() => {
    _ = post_track("Main")
    scene(hire_crew())
  })
}

// Here track 1 is "Main 1", from milepost 0 to 50 at 60 mph, and has defect 1 at milepost 30.
pub fn with_defect(scene: fn(Crew)) { with_defect_at(30, scene) }

pub fn with_defect_at(milepost: Miles, scene: fn(Crew)) {
  with_server(() => {
    _ = post_track("Main 1", 0, 50)
    crew = hire_crew()
    _ = post_defect(crew.inspector, milepost)
    scene(crew)
  })
}

// Restriction 1 stops trains from milepost 29 to 31, for defect 1.
pub fn with_broken_rail(scene: fn(Crew)) {
  with_defect(crew => {
    _ = post_restriction(crew.inspector, 1, 29, 31, 0)
    scene(crew)
  })
}

// Here track 1 runs from milepost 0 to 50 at 60 mph, and has three repaired defects. Restriction 1
// is from 10 to 12, restriction 2 from 13 to 15, and restriction 3 from 14 to 22.
pub fn with_work_done(scene: fn(Crew)) {
  with_server(() => {
    _ = post_track("Main 1", 0, 50)
    crew = hire_crew()
    ida = crew.inspector
    _ = (post_defect(ida, 11), post_restriction(ida, 1, 10, 12, 25), post_repair(ida, 1))
    _ = (post_defect(ida, 14), post_restriction(ida, 2, 13, 15, 10), post_repair(ida, 2))
    _ = (post_defect(ida, 19), post_restriction(ida, 3, 14, 22, 40), post_repair(ida, 3))
    scene(crew)
  })
}

pub fn post_defect(by: TestClient, milepost: Miles, track_id: Int = 1) -> Reply {
  body = json.object().put("milepost", milepost).put("description", "cracked rail").finish()
  by.post("/tracks/{track_id}/defects", body)
}

// The ids on a list's first page.
pub fn listed(path: Str) -> List<Int> { ids_at(admin().get(path), "items") }

data Record is json.Json { id: Int }

fn ids_at(reply: Reply, list: Str) -> List<Int> {
  json.decode<List<Record>>(reply.json_at(list)).map(record => record.id)
}

// A time that's this far ahead, as it's written in a zone that's so many hours east of UTC.
pub fn from_now(ahead: Duration, zone: Int = 0) -> Text {
  offset = "{if zone < 0 { "-" } else { "+" }}{zone.abs().zero_pad(2)}:00"
  time.format(Clock.now() + ahead + 1h * zone).replace("Z", offset)
}

pub fn post_restriction(
  by: TestClient,
  defect_id: Int,
  from: Miles,
  to: Miles,
  mph: Int,
  starts_at: Str? = none,
) -> Reply {
  body = range(from, to).put("mph", mph).put("starts_at", starts_at).finish()
  by.post("/defects/{defect_id}/restrictions", body)
}

// Logs a defect and places a restriction for it, so the two have the same id.
pub fn slow(crew: Crew, from: Miles, to: Miles, mph: Int, starts_at: Str? = none) {
  defect_id = post_defect(crew.inspector, from).int_at("id")
  expect post_restriction(crew.inspector, defect_id, from, to, mph, starts_at).status() == 201
}

pub fn post_repair(by: TestClient, defect_id: Int) -> Reply {
  by.post("/defects/{defect_id}/repair", `{"description":"rail replaced"}`)
}

pub fn post_lift(by: TestClient, id: Int) -> Reply { by.post("/restrictions/{id}/lift", "") }

pub fn post_stretch(by: TestClient, from: Miles, to: Miles, track_id: Int = 1) -> Reply {
  by.post("/tracks/{track_id}/lift", range(from, to).finish())
}

// The ids in a reply's `lifted`, and those in its `remaining`.
pub fn outcome(reply: Reply) -> (List<Int>, List<Int>) {
  expect reply.status() == 200
  (ids_at(reply, "lifted"), ids_at(reply, "remaining"))
}

// By default it expires in 24 hours.
pub fn post_temporary(by: TestClient, defect_id: Int, mph: Int, expires_at: Str? = none) -> Reply {
  tomorrow = from_now(24h)
  body = json.object()
    .put("description", "joint bars")
    .put("mph", mph)
    .put("expires_at", expires_at else tomorrow)
  by.post("/defects/{defect_id}/temporary-repairs", body.finish())
}

pub fn raised_ids(record: Reply) -> List<Int> {
  json.decode<List<Int>>(record.json_at("raises_restriction_ids"))
}

pub fn post_approval(by: TestClient, id: Int) -> Reply {
  by.post("/temporary-repairs/{id}/approve", "")
}

pub fn post_withdrawal(by: TestClient, id: Int) -> Reply {
  by.post("/temporary-repairs/{id}/withdraw", "")
}

// Each temporary repair's status, in the order that they were recorded.
pub fn statuses() -> List<Text> {
  listed("/temporary-repairs").map(id => admin().get("/temporary-repairs/{id}").text_at("status"))
}

data Speeds is json.Json { segments: List<SegmentView> }

// Describes a trip on track 1, with the ids of each segment's restrictions. "#1+2" is restriction
// 1, as eased by temporary repair 2.
pub fn profile(crew: Crew, query: Str = "") -> Text {
  speeds = json.decode<Speeds>(crew.dispatcher.get("/tracks/1/speeds{query}").body)
  speeds.segments
    .map(segment => {
      from = segment.from_milepost.text().without_trailing_zeros()
      to = segment.to_milepost.text().without_trailing_zeros()
      ids = segment.causes.map(label).join("")
      "{from}-{to} at {segment.mph}{ids}"
    })
    .join(", ")
}

fn label(cause: CauseView) -> Text {
  expect (cause.temporary_repair_id is none) == (cause.eased_until is none)
  id = cause.temporary_repair_id else return " #{cause.restriction_id}"
  " #{cause.restriction_id}+{id}"
}

// ## Requests at the same time

// Runs both at once, with `first` beginning that much earlier. A negative head start makes it
// later.
pub fn race<A: Owned, B: Owned>(
  head_start: Duration,
  first: concurrent fn() -> A,
  second: concurrent fn() -> B,
) -> (A, B) {
  tasks.all(
    () => {
      wait(max(-head_start, 0s))
      first()
    },
    () => {
      wait(max(head_start, 0s))
      second()
    },
  )
}

// Sends a write that has to wait for `lock`, and runs all of `meanwhile` before letting it go on.
pub fn held_up(lock: Sql, write: fn() -> Reply, meanwhile: fn()) -> Reply {
  release = Clock.now() + 500ms
  (was_held, reply, _) = tasks.all(
    () => lock_until(lock, release),
    () => {
      wait(100ms)
      write()
    },
    () => {
      wait(300ms)
      meanwhile()
      expect Clock.now() < release
    },
  )

  expect was_held
  reply
}

// Holds up one of Ida's writes once it has passed its checks, and has its id and its time, since a
// foreign key needs her account's row.
pub fn overtaken(write: fn() -> Reply, overtake: fn()) -> Reply {
  held_up("select 1 from account where id = {ida_id} for update", write, overtake)
}

// Holds a lock in the database, and returns whether a request was waiting for it when it let go. A
// transaction can't sleep, so it keeps asking.
fn lock_until(lock: Sql, release: Moment) -> Bool {
  with db.Pool = db.new_pool(), db.Db = test_db.of_scene() {
    db.transaction(tx => {
      tx.execute(db.unchecked(lock))
      while Clock.now() < release { _ = tx.one<Int>("select 1") }
      tx.one<Int>(db.unchecked("""
        select 1 from pg_locks where not granted and pg_backend_pid() = any(pg_blocking_pids(pid))
        """))
        is not none
    })
  }
}
