// A request to each route that works in `with_crew`, for the tests that cover every route.
import server/scenarios { Reply, fill_in_path, served_routes }
import server/test_db
import ./access { Role }
import ./scenes { Crew, admin, with_key, with_server }

// Each of these works once, in this order, for the role beside it.
pub const writes: List<(Role, Text, Text, Text)> = [
  (:admin, "POST", "/accounts", `{"name":"Al","role":"inspector"}`),
  (:admin, "POST", "/accounts/5/token", ""),
  (:admin, "DELETE", "/accounts/5/token", ""),
  (:admin, "POST", "/tracks", `{"name":"B","from_milepost":0,"to_milepost":9,"normal_mph":30}`),
  (:admin, "PATCH", "/tracks/1", `{"normal_mph":50}`),
  (:inspector, "POST", "/tracks/1/defects", `{"milepost":5,"description":"cracked rail"}`),
  (:inspector, "POST", "/defects/1/restrictions", `{"from_milepost":4,"to_milepost":6,"mph":10}`),
  (:inspector, "POST", "/defects/1/restrictions", `{"from_milepost":3,"to_milepost":7,"mph":30}`),
  (
    :inspector,
    "POST",
    "/defects/1/temporary-repairs",
    `{"description":"joint bars","mph":25,"expires_at":"2027-03-02T09:00:00Z"}`,
  ),
  (:supervisor, "POST", "/temporary-repairs/1/approve", ""),
  (:inspector, "POST", "/temporary-repairs/1/withdraw", ""),
  (:inspector, "POST", "/defects/1/repair", `{"description":"rail replaced"}`),
  (:supervisor, "POST", "/restrictions/1/lift", ""),
  (:supervisor, "POST", "/tracks/1/lift", `{"from_milepost":0,"to_milepost":9}`),
]

// These work after the writes.
pub const reads: List<Text> = [
  "/accounts", "/accounts/1", "/tracks", "/tracks/1", "/tracks/1/speeds", "/defects", "/defects/1",
  "/defects/1/repair", "/restrictions", "/restrictions/1", "/temporary-repairs",
  "/temporary-repairs/1",
]

// Sends the write at that position, as the role that may.
pub fn send_write(crew: Crew, at: Size, key: Str? = none) -> Reply {
  (role, method, path, body) = writes[at]
  client = if key is some(text) { with_key(crew.member(role), text) } else { crew.member(role) }
  client.call(method, path, body)
}

pub fn every_row() -> List<List<Text?>> {
  test_db.rows("select account::text from account order by 1") + railroad_rows()
}

// This leaves out the accounts, whose rows change when a token ends.
pub fn railroad_rows() -> List<List<Text?>> {
  test_db.rows("""
    select track::text from track union all select defect::text from defect
      union all select repair::text from repair
      union all select restriction::text from restriction
      union all select temporary_repair::text from temporary_repair
    order by 1
    """)
}

test "every route but the health check has a sample" with scenarios {
  samples =
    writes.map(((_, method, path, _)) => "{method} {path}") + reads.map(path => "GET {path}")
  with_server(() => {
    unsampled = served_routes().filter(((method, pattern)) => {
      not fill_in_path(pattern, ["1", "5"]).any(path => samples.has("{method} {path}"))
    })

    expect unsampled == [("GET", "/healthz")]
  })
}
