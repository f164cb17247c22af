// No route should break these rules, so the tests write to the database directly.
import sql
import server/scenarios
import server/test_db
import ./scenes { post_defect, post_lift, post_repair, post_restriction, post_track, with_crew }

with scenarios

// Restrictions 1 and 2 are for the repaired defect 1, and the first is lifted. Restriction 3 is for
// defect 2, which has no repair. Defect 3 has a repair and no restriction, and defect 4 has
// neither.
fn with_records(scene: fn()) {
  with_crew(crew => {
    for _ in 0..4 { _ = post_defect(crew.inspector, 12) }
    for defect_id in [1, 1, 2] { _ = post_restriction(crew.inspector, defect_id, 11, 13, 10) }
    for defect_id in [1, 3] { _ = post_repair(crew.inspector, defect_id) }
    expect post_lift(crew.supervisor, 1).status() == 200
    scene()
  })
}

// Returns why the database refused the statement, or "done".
fn attempt(statement: Sql) -> Text {
  with db.Pool = db.new_pool(), db.Db = test_db.of_scene() {
    _ = db.execute(db.unchecked(statement)) catch e { return "{e}" }
  }

  "done"
}

test "the database refuses a lift with no repair" {
  with_records(() => {
    expect attempt("update restriction set lifted_by = 3, lifted_at = now() where id = 3")
      .contains("lift_needs_repair")
    expect attempt("update restriction set lifted_by = 3, lifted_at = now() where id = 2") == "done"
  })
}

test "the database refuses a new restriction for a repaired defect" {
  with_records(() => {
    expect attempt("""
      insert into restriction (track_id, defect_id, from_milepost, to_milepost, mph, placed_by)
      values (1, 3, 11, 13, 10, 2)
      """)
      .contains("restriction_precedes_repair")
    expect attempt("""
      insert into restriction (track_id, defect_id, from_milepost, to_milepost, mph, placed_by)
      values (1, 4, 11, 13, 10, 2)
      """)
      == "done"
  })
}

test "the database refuses to rewrite or delete a record" {
  with_records(() => {
    rewrites: List<Sql> = [
      "update restriction set lifted_by = 4 where id = 1",
      "update restriction set lifted_by = null, lifted_at = null where id = 1",
      "update restriction set id = 9 where id = 3",
      "update restriction set defect_id = 1 where id = 3",
      "update restriction set from_milepost = 12 where id = 3",
      "update restriction set to_milepost = 12 where id = 3",
      "update restriction set mph = 50 where id = 3",
      "update restriction set starts_at = now() where id = 3",
      "update restriction set placed_by = 4 where id = 3",
      "update restriction set placed_at = now() where id = 3",
    ]
    for rewrite in rewrites {
      expect attempt(rewrite).contains("restriction_is_only_lifted")
    }

    expect attempt("delete from restriction where id = 1").contains("restriction_is_kept")
    expect attempt("update repair set recorded_by = 4").contains("repair_is_final")
    expect attempt("delete from repair where defect_id = 3").contains("repair_is_kept")
    expect attempt("update defect set milepost = 1").contains("defect_is_final")
    expect attempt("delete from defect where id = 4").contains("defect_is_kept")
  })
}

test "the database refuses to change who an account is" {
  with_records(() => {
    rewrites: List<Sql> = [
      "update account set name = 'Mal' where id = 2",
      "update account set role = 'dispatcher' where id = 3",
      "update account set id = 9 where id = 4",
    ]
    for rewrite in rewrites {
      expect attempt(rewrite).contains("account_is_the_same_person")
    }

    expect attempt("""
      with gone as (delete from account where id = 3 returning id)
      insert into account (id, name, role) select id, 'Mal', 'supervisor' from gone
      """)
      .contains("account_is_kept")
    expect attempt("update account set token_hash = null where id = 3") == "done"
  })
}

test "the database refuses to change which ground a track is" {
  with_records(() => {
    rewrites: List<Sql> = [
      "update track set name = 'Branch' where id = 1",
      "update track set from_milepost = 20",
      "update track set to_milepost = 10",
      "update track set id = 9 where id = 2",
    ]
    _ = post_track("Yard")
    for rewrite in rewrites { expect attempt(rewrite).contains("track_is_the_same_ground") }

    expect attempt("""
      with gone as (delete from track where id = 1 returning id)
      insert into track select id, 'Branch', 20, 30, 60 from gone
      """)
      .contains("track_is_kept")
    expect attempt("update track set normal_mph = 50") == "done"
  })
}

test "the database refuses to empty a table" {
  with_records(() => {
    wipes: List<Sql> = [
      "truncate restriction",
      "truncate repair",
      "truncate defect cascade",
      "truncate track cascade",
      "truncate account cascade",
    ]
    for wipe in wipes { expect attempt(wipe) != "done" }

    expect test_db.rows("select 1 from restriction").size == 3
    expect test_db.rows("select 1 from repair").size == 2
  })
}
