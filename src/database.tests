// No route should break these rules, so the tests write to the database directly.
import sql
import server/scenarios
import server/test_db
import ./scenes { post_defect, post_lift, post_repair, post_restriction, with_crew }

with scenarios

// Restrictions 1 and 2 are for the repaired defect 1, and the first is lifted. Restriction 3 is for
// defect 2, which has no repair. Defect 3 has a repair and no restriction, and defect 4 has
// neither.
fn with_records(scene: fn()) {
  with_crew(crew => {
    for _ in 0..4 { _ = post_defect(crew.inspector, 12) }
    for defect_id in [1, 1, 2] { _ = post_restriction(crew.inspector, defect_id, 11, 13, 10) }
    for defect_id in [1, 3] { _ = post_repair(crew.inspector, defect_id) }
    expect post_lift(crew.supervisor, 1).status() == 200
    scene()
  })
}

// Returns why the database refused the statement, or "done".
fn attempt(statement: Sql) -> Text {
  with db.Pool = db.new_pool(), db.Db = test_db.of_scene() {
    _ = db.execute(db.unchecked(statement)) catch e { return "{e}" }
  }

  "done"
}

test "the database refuses a lift with no repair" {
  with_records(() => {
    expect attempt("update restriction set lifted_by = 3, lifted_at = now() where id = 3")
      .contains("lift_needs_repair")
    expect attempt("update restriction set lifted_by = 3, lifted_at = now() where id = 2") == "done"
  })
}

test "the database refuses to rewrite or delete a record" {
  with_records(() => {
    rewrites: List<Sql> = [
      "update restriction set lifted_by = 4 where id = 1",
      "update restriction set lifted_by = null, lifted_at = null where id = 1",
      "update restriction set id = 9 where id = 3",
      "update restriction set defect_id = 1 where id = 3",
      "update restriction set from_milepost = 12 where id = 3",
      "update restriction set to_milepost = 12 where id = 3",
      "update restriction set mph = 50 where id = 3",
      "update restriction set starts_at = now() where id = 3",
      "update restriction set placed_by = 4 where id = 3",
      "update restriction set placed_at = now() where id = 3",
    ]
    for rewrite in rewrites {
      expect attempt(rewrite).contains("restriction_is_only_lifted")
    }

    expect attempt("delete from restriction where id = 1").contains("restriction_is_kept")
    expect attempt("update repair set recorded_by = 4").contains("repair_is_final")
    expect attempt("delete from repair where defect_id = 3").contains("repair_is_kept")
    expect attempt("update defect set milepost = 1").contains("defect_is_final")
    expect attempt("delete from defect where id = 4").contains("defect_is_kept")
  })
}
