// No route should break these rules, so the tests write to the database directly.
import sql
import server/scenarios
import server/test_db
import ./scenes {
  admin, dee_id, hire, hire_crew, ida_id, is_refused, listed, patch_normal, post_approval,
  post_defect, post_lift, post_repair, post_restriction, post_temporary, post_track,
  post_withdrawal, raised_ids, sam_id, statuses, with_crew, with_server_on,
}

with scenarios

// The defects in `with_records`. Each restriction there is of 10 mph.
const repaired_defect = 1       // It has restrictions 1 and 2, and the first is lifted.
const restricted_defect = 2     // It has restriction 3, and no repair.
const only_repaired_defect = 3  // It has a repair, and no restriction.
const unrestricted_defect = 4   // It has neither.

// Temporary repairs 1 to 3 are for the restricted defect, and are withdrawn, holding and pending.
// Accounts 5 and 6 are an inspector and a supervisor whom no record names.
fn with_records(scene: fn()) {
  with_crew(crew => {
    _ = (hire("Ian", :inspector), hire("Sue", :supervisor))
    for _ in 0..4 { _ = post_defect(crew.inspector, 12) }
    for defect_id in [repaired_defect, repaired_defect, restricted_defect] {
      _ = post_restriction(crew.inspector, defect_id, 11, 13, 10)
    }

    for id in [repaired_defect, only_repaired_defect] { _ = post_repair(crew.inspector, id) }
    expect post_lift(crew.supervisor, 1).status() == 200
    for _ in 0..3 { _ = post_temporary(crew.inspector, restricted_defect, 25) }
    _ = (post_withdrawal(crew.inspector, 1), post_approval(crew.supervisor, 2))
    scene()
  })
}

// Returns why the database refused the statement, or "done".
fn attempt(statement: Sql) -> Text {
  with db.Pool = db.new_pool(), db.Db = test_db.of_scene() {
    _ = db.execute(db.unchecked(statement)) catch e {
      return if e.cause is :foreign_key(name) | :duplicate(name) | :constraint(name) {
        name
      } else {
        "{e}"
      }
    }
  }

  "done"
}

// By default these two insert a row that's allowed in `with_records`, so a test passes only the
// values that it's about.
fn insert_restriction(
  defect_id: Int = unrestricted_defect,
  mph: Int = 10,
  starts_in: Duration? = none,
  placed_by: Int = ida_id,
) -> Sql {
  """
    insert into restriction
      (track_id, defect_id, from_milepost, to_milepost, mph, starts_at, placed_by)
    values (1, {defect_id}, 11, 13, {mph}, now() + {starts_in}::interval, {placed_by})
    """
}

fn insert_temporary(
  defect_id: Int = restricted_defect,
  restriction_ids: [Int] = [3],
  mph: Int = 25,
  expires_in: Duration = 1h,
  recorded_by: Int = ida_id,
) -> Sql {
  """
    insert into temporary_repair
      (track_id, defect_id, restriction_ids, description, mph, expires_at, recorded_by)
    values (
      1, {defect_id}, {restriction_ids}::bigint[], 'joint bars', {mph}, now() + {expires_in},
      {recorded_by})
    """
}

test "the database refuses a lift with no repair" {
  with_records(() => {
    expect attempt("update restriction set lifted_by = 3, lifted_at = now() where id = 3")
      .contains("lift_needs_repair")
    expect attempt("update restriction set lifted_by = 3, lifted_at = now() where id = 2") == "done"
  })
}

test "the database refuses a new restriction for a repaired defect" {
  with_records(() => {
    expect attempt(insert_restriction(defect_id: only_repaired_defect))
      .contains("restriction_precedes_repair")
    expect attempt(insert_restriction(defect_id: unrestricted_defect)) == "done"
  })
}

test "the database refuses a new restriction that starts over 90 days after it's placed" {
  with_records(() => {
    expect attempt(insert_restriction(starts_in: 24h * 90 + 1us))
      .contains("restriction_starts_in_time")
    expect attempt(insert_restriction(starts_in: 24h * 90)) == "done"
  })
}

test "the database refuses a record whose author has the wrong role" {
  with_records(() => {
    writes: List<(Sql, Text)> = [
      (
        """
          insert into defect (track_id, milepost, description, logged_by)
          values (1, 12, 'cracked rail', {sam_id})
          """,
        "logged_by_inspector",
      ),
      (insert_restriction(placed_by: dee_id), "placed_by_inspector"),
      (
        """
          insert into repair (defect_id, description, recorded_by)
          values ({restricted_defect}, 'welded', {sam_id})
          """,
        "recorded_by_inspector",
      ),
      (
        "update restriction set lifted_by = {ida_id}, lifted_at = now() where id = 2",
        "lifted_by_supervisor",
      ),
      (
        """
          update restriction set lifted_by = {ida_id}, lifted_as = 'inspector', lifted_at = now()
          where id = 2
          """,
        "restriction_lifted_as_check",
      ),
      (insert_temporary(recorded_by: sam_id), "recorded_by_inspector"),
      (
        "update temporary_repair set approved_by = {ida_id}, approved_at = now() where id = 3",
        "approved_by_supervisor",
      ),
      (
        "update temporary_repair set withdrawn_by = {sam_id}, withdrawn_at = now() where id = 3",
        "withdrawn_by_inspector",
      ),
    ]
    for (write, constraint) in writes { expect attempt(write).contains(constraint) }
  })
}

test "the database refuses to rewrite or delete a record" {
  with_records(() => {
    rewrites: List<Sql> = [
      "update restriction set lifted_by = 6 where id = 1",
      "update restriction set lifted_by = null, lifted_at = null where id = 1",
      "update restriction set id = 9 where id = 3",
      "update restriction set defect_id = 1 where id = 3",
      "update restriction set from_milepost = 12 where id = 3",
      "update restriction set to_milepost = 12 where id = 3",
      "update restriction set mph = 50 where id = 3",
      "update restriction set starts_at = now() where id = 3",
      "update restriction set placed_by = 5 where id = 3",
      "update restriction set placed_at = now() where id = 3",
    ]
    for rewrite in rewrites {
      expect attempt(rewrite).contains("restriction_is_only_lifted")
    }

    expect attempt("delete from restriction where id = 1").contains("restriction_is_kept")
    expect attempt("update repair set recorded_by = 5").contains("repair_is_final")
    expect attempt("delete from repair where defect_id = {only_repaired_defect}")
      .contains("repair_is_kept")
    expect attempt("update defect set milepost = 1").contains("defect_is_final")
    expect attempt("delete from defect where id = {unrestricted_defect}").contains("defect_is_kept")
  })
}

test "the database refuses to rewrite or delete a temporary repair" {
  with_records(() => {
    rewrites: List<Sql> = [
      "update temporary_repair set withdrawn_by = 5 where id = 1",
      "update temporary_repair set withdrawn_by = null, withdrawn_at = null where id = 1",
      "update temporary_repair set approved_by = 3, approved_at = now() where id = 1",
      "update temporary_repair set approved_by = 6 where id = 2",
      "update temporary_repair set approved_at = now() where id = 2",
      "update temporary_repair set approved_by = null, approved_at = null where id = 2",
      "update temporary_repair set id = 9 where id = 3",
      "update temporary_repair set defect_id = 4 where id = 3",
      "update temporary_repair set restriction_ids = array[2, 3] where id = 3",
      "update temporary_repair set description = 'tape' where id = 3",
      "update temporary_repair set mph = 50 where id = 3",
      "update temporary_repair set expires_at = expires_at + '1 hour' where id = 3",
      "update temporary_repair set recorded_by = 5 where id = 3",
      "update temporary_repair set recorded_at = now() where id = 3",
      """
        update temporary_repair
        set approved_by = 3, approved_at = now(), withdrawn_by = 2, withdrawn_at = now() where id = 3
        """,
    ]
    for rewrite in rewrites {
      expect attempt(rewrite).contains("temporary_repair_is_never_rewritten")
    }

    expect attempt("delete from temporary_repair where id = 1").contains("temporary_repair_is_kept")
  })
}

test "the database refuses a temporary repair of a repaired defect, or with a bad expiry" {
  with_records(() => {
    writes: List<(Sql, Text)> = [
      (
        insert_temporary(defect_id: repaired_defect, restriction_ids: [2]),
        "temporary_repair_precedes_repair",
      ),
      (insert_temporary(expires_in: 0s), "expires_in_time"),
      (insert_temporary(expires_in: 720h + 1s), "expires_in_time"),
      (insert_temporary(expires_in: 720h), "done"),
    ]
    for (write, outcome) in writes { expect attempt(write).contains(outcome) }
  })
}

test "the database refuses a temporary repair that no restriction keeps trains to" {
  with_records(() => {
    // This is restriction 4. It's slow enough for any temporary repair, but hasn't started.
    expect attempt(insert_restriction(defect_id: restricted_defect, mph: 0, starts_in: 1h))
      == "done"
    unrestricted = [
      insert_temporary(defect_id: unrestricted_defect),
      insert_temporary(restriction_ids: [3, 4], mph: 9),
    ]
    for write in unrestricted {
      expect attempt(write).contains("temporary_repair_is_restricted")
    }

    expect attempt(insert_temporary(restriction_ids: [3, 4], mph: 10)) == "done"
  })
}

test "the database refuses to change who an account is" {
  with_records(() => {
    rewrites: List<Sql> = [
      "update account set name = 'Mal' where id = 2",
      "update account set role = 'supervisor' where id = 4",
      "update account set id = 9 where id = 4",
    ]
    for rewrite in rewrites {
      expect attempt(rewrite).contains("account_is_the_same_person")
    }

    expect attempt("""
      with gone as (delete from account where id = 3 returning id)
      insert into account (id, name, role) select id, 'Mal', 'supervisor' from gone
      """)
      .contains("account_is_kept")
    expect attempt("update account set token_hash = null where id = 3") == "done"
  })
}

test "the database refuses to change which ground a track is" {
  with_records(() => {
    rewrites: List<Sql> = [
      "update track set name = 'Branch' where id = 1",
      "update track set from_milepost = 20",
      "update track set to_milepost = 10",
      "update track set id = 9 where id = 2",
    ]
    _ = post_track("Yard")
    for rewrite in rewrites { expect attempt(rewrite).contains("track_is_the_same_ground") }

    expect attempt("""
      with gone as (delete from track where id = 1 returning id)
      insert into track (id, name, from_milepost, to_milepost, normal_mph)
      select id, 'Branch', 20, 30, 60 from gone
      """)
      .contains("track_is_kept")
    expect attempt("update track set normal_mph = 50") == "done"
  })
}

// It's track 2, and its normal speed is 15.
fn insert_track(name: Str, highest_normal_mph: Int = 15, is_old_twin: Bool = false) -> Sql {
  """
    insert into track
      (id, name, from_milepost, to_milepost, normal_mph, highest_normal_mph, is_old_twin)
    values (2, {name}, 0, 9, 15, {highest_normal_mph}, {is_old_twin})
    """
}

test "the database keeps a track's highest normal speed, whatever a statement sets it to" {
  with_records(() => {
    writes: List<(Sql, Int, Int)> = [
      ("update track set normal_mph = 70", 1, 70),
      ("update track set normal_mph = 20, highest_normal_mph = 20", 1, 70),
      ("update track set highest_normal_mph = 90", 1, 70),
      (insert_track("Yard", highest_normal_mph: 90), 2, 15),
    ]
    for (write, id, highest) in writes {
      expect attempt(write) == "done"
      expect admin().get("/tracks/{id}").int_at("highest_normal_mph") == highest
    }
  })
}

test "the database refuses a track whose name matches another's" {
  with_records(() => {
    writes: List<(Sql, Text)> = [
      (
        """
          insert into track (name, from_milepost, to_milepost, normal_mph)
          values ('MA IN', 0, 9, 15)
          """,
        "track_by_name_key",
      ),
      (insert_track("MA IN", is_old_twin: true), "new_track_is_no_twin"),
      ("update track set is_old_twin = true", "old_twins_are_fixed"),
    ]
    for (write, rule) in writes { expect attempt(write).contains(rule) }
  })
}

test "the database refuses to empty a table" {
  with_records(() => {
    wipes: List<Sql> = [
      "truncate restriction",
      "truncate repair",
      "truncate temporary_repair",
      "truncate defect cascade",
      "truncate track cascade",
      "truncate account cascade",
    ]
    for wipe in wipes { expect attempt(wipe) != "done" }

    expect test_db.rows("select 1 from restriction").size == 3
    expect test_db.rows("select 1 from repair").size == 2
  })
}

// ## Upgrades

// How many of the migrations each old release had, with the last of them beside it. A step doesn't
// show its name, so they have to be counted. New ones go at the end, so these counts stay true.
table Release                     | step_count: Size {
  first                           | 15  // restriction_is_only_lifted
  before_highest_speeds           | 25  // add_lifted_as
  before_temporary_repairs        | 30  // old_twins_are_fixed
  before_they_needed_restrictions | 35  // temporary_repair_is_never_rewritten
}

fn with_upgrade_from(release: Release, records: [Sql], scene: fn()) {
  with_server_on(Migrations.steps[..release.step_count], records, scene)
}

test "a database from the first release is upgraded with its records" {
  records: List<Sql> = [
    """
      insert into track (id, name, from_milepost, to_milepost, normal_mph)
      values (1, 'Main', 0, 100, 60)
      """,
    "insert into account (id, name, role) values (2, 'Ida', 'inspector'), (3, 'Sam', 'supervisor')",
    """
      insert into defect (id, track_id, milepost, description, logged_by)
      values (1, 1, 12, 'cracked rail', 2), (2, 1, 12, 'fouled ballast', 2)
      """,
    """
      insert into restriction (id, track_id, defect_id, from_milepost, to_milepost, mph, placed_by)
      values (1, 1, 1, 11, 13, 10, 2), (2, 1, 2, 11, 13, 30, 2)
      """,
    "insert into repair (defect_id, description, recorded_by) values (1, 'rail replaced', 2)",
    "update restriction set lifted_by = 3, lifted_at = now() where id = 1",
    "update account set role = 'dispatcher' where id = 3",  // Nothing stopped this then.
  ]
  with_upgrade_from(:first, records, () => {
    expect admin().get("/restrictions/1").int_at("lifted_by") == 3
    expect admin().get("/tracks/1/speeds").int_at("segments.1.mph") == 30
    expect attempt("update account set name = 'Mal'").contains("account_is_the_same_person")
  })
}

test "a database with twins, a lowered speed and a distant start is upgraded, and still works" {
  records: List<Sql> = [
    """
      insert into track (name, from_milepost, to_milepost, normal_mph)
      values ('Main 1', 0, 50, 60), ('main 1', 0, 50, 60)
      """,
    "insert into account (name, role) values ('Ian', 'inspector')",
    """
      insert into defect (track_id, milepost, description, logged_by)
      values (1, 30, 'worn frog', 2)
      """,
    """
      insert into restriction
        (track_id, defect_id, from_milepost, to_milepost, mph, starts_at, placed_by)
      values (1, 1, 29, 31, 10, '2072-01-07T08:00:00Z', 2)
      """,
    "update track set normal_mph = 25 where id = 1",
  ]
  with_upgrade_from(:before_highest_speeds, records, () => {
    crew = hire_crew()
    expect admin().get("/tracks/1").int_at("highest_normal_mph") == 25
    expect admin().get("/tracks/2").int_at("highest_normal_mph") == 60
    for name in ["MAIN 1", "Main 1", "main 1"] {
      expect is_refused(post_track(name), 409, "name_taken")
    }

    expect listed("/tracks") == [1, 2]
    for id in [1, 2] {
      expect patch_normal(40, id).status() == 200
      expect crew.dispatcher.get("/tracks/{id}/speeds").int_at("segments.0.mph") == 40
      defect_id = post_defect(crew.inspector, 5, id).int_at("id")
      _ = post_restriction(crew.inspector, defect_id, 0, 10, 20)
      expect crew.dispatcher.get("/tracks/{id}/speeds").int_at("segments.0.mph") == 20
    }

    expect admin().get("/restrictions/1").text_at("starts_at") == "2072-01-07T08:00:00.000Z"
    _ = post_repair(crew.inspector, 1)
    expect post_lift(crew.supervisor, 1).status() == 200
  })
}

test "a restriction from before temporary repairs can be eased after the upgrade" {
  records: List<Sql> = [
    "insert into track (name, from_milepost, to_milepost, normal_mph) values ('Main 1', 0, 50, 60)",
    "insert into account (name, role) values ('Ian', 'inspector')",
    """
      insert into defect (track_id, milepost, description, logged_by)
      values (1, 30, 'broken rail', 2)
      """,
    """
      insert into restriction
        (track_id, defect_id, from_milepost, to_milepost, mph, starts_at, placed_by)
      values (1, 1, 29, 31, 0, null, 2)
      """,
  ]
  with_upgrade_from(:before_temporary_repairs, records, () => {
    crew = hire_crew()
    trip = "/tracks/1/speeds?from_milepost=29&to_milepost=31"
    expect crew.dispatcher.get(trip).int_at("segments.0.mph") == 0
    expect listed("/temporary-repairs") == []

    _ = (post_temporary(crew.inspector, 1, 10), post_approval(crew.supervisor, 1))
    eased = crew.dispatcher.get(trip)
    expect eased.int_at("segments.0.mph") == 10
    expect eased.int_at("segments.0.causes.0.restriction_id") == 1
    expect eased.int_at("segments.0.causes.0.temporary_repair_id") == 1
  })
}

test "older temporary repairs keep their statuses, and show which restrictions they raise" {
  records: List<Sql> = [
    "insert into track (name, from_milepost, to_milepost, normal_mph) values ('Main 1', 0, 50, 60)",
    "insert into account (name, role) values ('Ian', 'inspector'), ('Sue', 'supervisor')",
    """
      insert into defect (track_id, milepost, description, logged_by)
      values (1, 11, 'crack', 2), (1, 30, 'broken rail', 2)
      """,
    """
      insert into restriction
        (track_id, defect_id, from_milepost, to_milepost, mph, starts_at, placed_by)
      values (1, 1, 10, 12, 40, null, 2), (1, 2, 29, 31, 0, null, 2)
      """,
    """
      insert into temporary_repair
        (track_id, defect_id, restriction_ids, description, mph, expires_at, recorded_by)
      values
        (1, 1, array[1], 'joint bars', 10, now() + '24 hours', 2),
        (1, 2, array[2], 'joint bars', 25, now() + '24 hours', 2),
        (1, 2, array[2], 'joint bars', 40, now() + '24 hours', 2)
      """,
    "update temporary_repair set approved_by = 3, approved_at = now() where id in (1, 2)",
    "update temporary_repair set withdrawn_by = 2, withdrawn_at = now() where id = 2",
  ]
  with_upgrade_from(:before_they_needed_restrictions, records, () => {
    expect statuses() == ["holding", "withdrawn", "pending"]
    expect [1, 2, 3].map(id => raised_ids(admin().get("/temporary-repairs/{id}"))) == [[], [2], [2]]
    trip = admin().get("/tracks/1/speeds?from_milepost=10&to_milepost=12")
    expect trip.int_at("segments.size") == 1 and trip.int_at("segments.0.mph") == 40

    // It has no restriction at or below its speed, which doesn't stand in the way of ending it.
    expect post_withdrawal(hire("Ida", :inspector), 1).status() == 200
  })
}
