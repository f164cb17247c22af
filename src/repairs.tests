import server/scenarios
import ./scenes { hire, is_refused, listed, post_defect, post_repair, post_restriction, with_crew }

with scenarios

test "a defect has one repair, and the first record of it stands" {
  with_crew(crew => {
    _ = post_defect(crew.inspector, 12)
    expect crew.dispatcher.get("/defects/1/repair").status() == 404
    expect post_repair(crew.inspector, 2).status() == 404

    recorded = post_repair(crew.inspector, 1)
    expect recorded.status() == 201 and recorded.int_at("recorded_by") == 2
    expect is_refused(post_repair(hire("Ian", :inspector), 1), 409, "already_repaired")
    expect crew.dispatcher.get("/defects/1/repair").body == recorded.body
  })
}

test "defects are listed by whether they're repaired" {
  with_crew(crew => {
    for _ in 0..3 { _ = post_defect(crew.inspector, 12) }
    _ = post_repair(crew.inspector, 2)
    expect listed("/defects?repaired=true") == [2] and listed("/defects?repaired=false") == [1, 3]
    expect listed("/defects") == [1, 2, 3]
  })
}

test "a repaired defect takes no new restriction" {
  with_crew(crew => {
    _ = post_defect(crew.inspector, 12)
    _ = post_repair(crew.inspector, 1)
    expect is_refused(post_restriction(crew.inspector, 1, 11, 13, 10), 409, "already_repaired")
  })
}
