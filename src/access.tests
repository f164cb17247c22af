import tasks
import server/access_test { Customer }
import server/db
import server/request_search
import server/scenarios { anonymous }
import server/test_db
import ./samples { every_row, railroad_rows, reads, send_write, writes }
import ./scenes {
  admin, dee_id, held_up, hire, ida_id, is_refused, post_approval, post_defect, post_lift,
  post_repair, post_restriction, post_temporary, post_track, post_withdrawal, race, sam_id,
  token_path, with_crew, with_server,
}

with scenarios

test "each write is for one role, and every role can read" {
  with_crew(crew => {
    for (allowed, method, path, body) in writes {
      before = every_row()
      expect anonymous().call(method, path, body).status() == 401
      for role in Role.all {
        if role != allowed {
          expect crew.member(role).call(method, path, body).status() == 403
        }
      }

      expect every_row() == before

      expect 200 <= crew.member(allowed).call(method, path, body).status() <= 204
      expect every_row() != before
    }

    for path in reads {
      expect anonymous().get(path).status() == 401
      for role in Role.all { expect crew.member(role).get(path).status() == 200 }
    }
  })
}

// The account that sends that write. The admin is left out, since that token is a setting.
fn writer_of(at: Size) -> Int? {
  match writes[at].0 {
    :inspector => ida_id
    :supervisor => sam_id
    :dispatcher => dee_id
    :admin => none
  }
}

test "nothing is saved with a token once the admin has been told that it has ended" {
  set_time_limit(5m)
  at = each(0..writes.size)
  writer_id = writer_of(at) else return

  ending = each("DELETE", "POST")
  head_start = 10ms * each(-3..=3)
  with_crew(crew => {
    for earlier in 0..at { _ = send_write(crew, earlier) }
    before = railroad_rows()
    (writing, at_ending) = race(
      head_start,
      () => send_write(crew, at),
      () => {
        expect 200 <= admin().call(ending, token_path(writer_id), "").status() <= 204
        railroad_rows()
      },
    )

    expect railroad_rows() == at_ending
    if at_ending == before {
      expect writing.status() == 401
    } else {
      expect writing.status() <= 201
    }
  })
}

test "a write that has passed its checks is refused if its token ends before it's saved" {
  set_time_limit(120s)
  at = each(0..writes.size)
  writer_id = writer_of(at) else return

  with_crew(crew => {
    for earlier in 0..at { _ = send_write(crew, earlier) }
    before = railroad_rows()
    writing = held_up(
      "lock table defect, restriction, repair, temporary_repair in share mode",
      () => send_write(crew, at),
      () => { expect admin().delete(token_path(writer_id)).status() == 204 },
    )

    expect is_refused(writing, 401, "token_ended") and railroad_rows() == before
  })
}

// Sends a statement as a handler would, and returns the status that its failure would have, or 200.
fn status_of(statement: sql.Statement) -> Int {
  with db.Pool = db.new_pool(), db.Db = test_db.of_scene() {
    _ = db.execute(statement) catch e { return e.status }
  }

  200
}

// No handler tries this, so these statements stand for one that's added later, or has a slip.
test "a record can only be written in the caller's own name" {
  with_crew(crew => {
    _ = (hire("Ian", :inspector), hire("Sue", :supervisor))
    (ida, ian, sam, sue) = (Inspector { id: ida_id }, 5, Supervisor { id: sam_id }, 6)
    _ = post_defect(crew.inspector, 12)
    for (id, status) in [(ian, 403), (ida.id, 200)] {
      expect status == status_of("""
        insert into {defects_to_log(ida)} (track_id, milepost, description, logged_by)
        values (1, 12, 'cracked rail', {id})
        """)
      expect status == status_of("""
        insert into {restrictions_to_place(ida)}
          (track_id, defect_id, from_milepost, to_milepost, mph, placed_by)
        values (1, 1, 11, 13, 10, {id})
        """)
      expect status == status_of("""
        insert into {temporary_repairs_to_record(ida)}
          (track_id, defect_id, restriction_ids, description, mph, expires_at, recorded_by)
        values (1, 1, array[1], 'joint bars', 25, now() + {24h}, {id})
        """)
      expect status == status_of("""
        insert into {repairs_to_record(ida)} (defect_id, description, recorded_by)
        values (1, 'rail replaced', {id})
        """)
    }

    for (id, status) in [(sue, 403), (sam.id, 200)] {
      expect status
        == status_of("update {restrictions_to_lift(sam)} set lifted_by = {id}, lifted_at = now()")
      expect status == status_of("""
        update {temporary_repairs_to_approve(sam)} set approved_by = {id}, approved_at = now()
        """)
    }

    for (id, status) in [(ian, 403), (ida.id, 200)] {
      expect status == status_of("""
        update {temporary_repairs_to_withdraw(ida)} set withdrawn_by = {id}, withdrawn_at = now()
        """)
    }

    expect test_db.rows("select placed_by, lifted_by from restriction") == [["2", "3"]]
  })
}

fn set_up_crew(name: Str) -> Customer {
  inspector = hire("{name} inspector", :inspector)
  supervisor = hire("{name} supervisor", :supervisor)
  dispatcher = hire("{name} dispatcher", :dispatcher)
  track_id = post_track(name).int_at("id")
  for step in 0..3 {
    defect_id = post_defect(inspector, 12, track_id).int_at("id")
    id = post_restriction(inspector, defect_id, 11, 13, 10).int_at("id")
    temporary_id = post_temporary(inspector, defect_id, 25).int_at("id")
    if step >= 1 { _ = post_approval(supervisor, temporary_id) }
    if step >= 2 { _ = post_withdrawal(inspector, temporary_id) }
    if step >= 1 { _ = post_repair(inspector, defect_id) }
    if step >= 2 { _ = post_lift(supervisor, id) }
  }

  Customer {
    people: [admin(), supervisor, inspector, dispatcher],
    refused: [(dispatcher, "POST PUT PATCH DELETE /*")],
    never_changes: [
      (
        [inspector, dispatcher],
        "select id, lifted_by from restriction where lifted_at is not null",
      ),
      (
        [inspector, dispatcher],
        "select id, approved_by from temporary_repair where approved_at is not null",
      ),
      ([supervisor, dispatcher], "select id, withdrawn_by from temporary_repair"),
      ([supervisor, dispatcher], "select * from repair"),
      ([supervisor, dispatcher], "select * from defect"),
      ([supervisor, inspector, dispatcher], "select * from track"),
      ([supervisor, inspector, dispatcher], "select id, name, role, token_hash::text from account"),
    ],
  }
}

// This finds each route by itself, so it covers those that are added later.
test "no route lets a role change what isn't its own" {
  set_time_limit(5m)
  access_test.run(with_server, set_up_crew, [:shared("/*")], read_rows: test_db.rows)
}

// A rule of the database's gives a 500, so this finds a handler that leaves a refusal to one.
test "no sequence of requests breaks a rule or gets a 500" (seed: request_search.Seed) {
  set_time_limit(5m)
  request_search.run(with_server, seed, set_up_crew, requests: 250)
}
