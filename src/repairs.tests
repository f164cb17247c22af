import tasks
import server/scenarios
import ./scenes {
  hire, is_refused, listed, overtaken, post_defect, post_repair, post_restriction, race, with_crew,
}

with scenarios

test "a defect has one repair, and the first record of it stands" {
  with_crew(crew => {
    _ = post_defect(crew.inspector, 12)
    expect crew.dispatcher.get("/defects/1/repair").status() == 404
    expect post_repair(crew.inspector, 2).status() == 404

    recorded = post_repair(crew.inspector, 1)
    expect recorded.status() == 201 and recorded.int_at("recorded_by") == 2
    expect is_refused(post_repair(hire("Ian", :inspector), 1), 409, "already_repaired")
    expect crew.dispatcher.get("/defects/1/repair").body == recorded.body
  })
}

test "defects are listed by whether they're repaired" {
  with_crew(crew => {
    for _ in 0..3 { _ = post_defect(crew.inspector, 12) }
    _ = post_repair(crew.inspector, 2)
    expect listed("/defects?repaired=true") == [2] and listed("/defects?repaired=false") == [1, 3]
    expect listed("/defects") == [1, 2, 3]
  })
}

// A defect's record doesn't say whether it's repaired, so the reader couldn't tell.
test "a misspelled or blank filter doesn't list an unrepaired defect as repaired" {
  with_crew(crew => {
    _ = post_defect(crew.inspector, 12)
    (query, field) = each(("repair=true", "repair"), ("repaired=", "repaired"))
    reply = crew.supervisor.get("/defects?{query}")
    expect reply.status() == 400 and reply.text_at("field") == field
  })
}

test "a repaired defect takes no new restriction" {
  with_crew(crew => {
    _ = post_defect(crew.inspector, 12)
    _ = post_repair(crew.inspector, 1)
    expect is_refused(post_restriction(crew.inspector, 1, 11, 13, 10), 409, "already_repaired")
  })
}

// If it were saved, a supervisor could lift it on the strength of a repair that came before it.
test "a restriction that's overtaken by its defect's repair is refused" {
  with_crew(crew => {
    ian = hire("Ian", :inspector)
    _ = post_defect(crew.inspector, 12)
    placing = overtaken(
      () => post_restriction(crew.inspector, 1, 11, 13, 10),
      () => { expect post_repair(ian, 1).status() == 201 },
    )

    expect is_refused(placing, 409, "already_repaired")
    expect listed("/restrictions") == []
  })
}

test "a restriction that races its defect's repair is saved before it, or not at all" {
  with_crew(crew => {
    ian = hire("Ian", :inspector)
    _ = post_defect(crew.inspector, 12)
    head_start = 10ms * each(-3..=3)
    (placing, at_repair) = simulate(
      only: [],
      () => race(
        head_start,
        () => post_restriction(crew.inspector, 1, 11, 13, 10),
        () => {
          expect post_repair(ian, 1).status() == 201
          listed("/restrictions")
        },
      ),
    )

    expect listed("/restrictions") == at_repair
    if placing.status() == 201 {
      expect at_repair == [placing.int_at("id")]
    } else {
      expect is_refused(placing, 409, "already_repaired") and at_repair == []
    }
  })
}
