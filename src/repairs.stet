// Inspectors record that a defect has been repaired. That changes no speed by itself.
import error
import json { Json }
import sql { Row }
import server/db { Tx }
import server/http { Created, SignedIn }
import server/row_ids { Id }
import ./access { Bearer, Defects, Inspector }
import ./defects { Defect }
import ./routes { Routes }
import ./values { Description }

pub fn add_routes(edit router: any Routes of Bearer) {
  router.change("POST /defects/:defect_id/repair", record_repair)
  router.read("GET /defects/:defect_id/repair", show_repair)
}

data Repair is Json {
  defect_id: Id<Defects>,
  description: Text,
  recorded_by: Int,
  recorded_at: Moment,
}

Repair is Row { keyed_by = ["defect_id"] }

pub fn is_repaired(edit tx: Tx, defect_id: Int) -> Bool {
  tx.find<Repair>(access.repairs(), defect_id) is not none
}

// A repaired defect gets no new restriction or temporary repair.
pub fn check_unrepaired(edit tx: Tx, defect_id: Int, take message: error.Sentence) {
  if is_repaired(edit tx, defect_id) { fail error.conflict(message, code: "already_repaired") }
}

data NewRepair is Json { description: Description }

fn record_repair(
  inspector: Inspector,
  edit tx: Tx,
  defect_id: Int,
  new: NewRepair,
) -> Created<Repair> {
  defect = error.found(tx.find<Defect>(access.defects(), defect_id))
  recorded = tx.execute_one<Repair>("""
    insert into {access.repairs_to_record(inspector)} (defect_id, description, recorded_by)
    values ({defect.id}, {new.description}, {inspector.id})
    on conflict (defect_id) do nothing returning *
    """)
  Created(recorded else fail error.conflict("its repair is on record", code: "already_repaired"))
}

fn show_repair(_: SignedIn<Bearer>, defect_id: Int) -> Repair {
  error.found(db.find<Repair>(access.repairs(), defect_id))
}
