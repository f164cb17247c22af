// Inspectors log defects by milepost.
import error
import json { Json }
import sql { Row }
import server/db { Page, Tx }
import server/http { Created, SignedIn }
import server/row
import server/row_ids { Id }
import ./access { Bearer, Defects, Inspector }
import ./routes { Routes }
import ./tracks { Track }
import ./values { Description, Milepost, Paging }

pub fn add_routes(edit router: any Routes of Bearer) {
  router.change("POST /tracks/:track_id/defects", log_defect)
  router.read("GET /defects", list_defects)
  router.read("GET /defects/:id", show_defect)
}

pub data Defect is Json, Row {
  id: Id<Defects>,
  track_id: Int,
  milepost: Milepost,
  description: Text,
  logged_by: Int,
  logged_at: Moment,
}

pub fn find_with_track(edit tx: Tx, id: Int) -> (Defect, Track) {
  defect = error.found(tx.find<Defect>(access.defects(), id))
  track = row.required(tx.find<Track>(access.tracks(), defect.track_id))
  (defect, track)
}

data NewDefect is Json { milepost: Milepost, description: Description }

fn log_defect(inspector: Inspector, edit tx: Tx, track_id: Int, new: NewDefect) -> Created<Defect> {
  track = error.found(tx.find<Track>(access.tracks(), track_id))
  track.check_has(new.milepost)
  Created(row.required(tx.execute_one<Defect>("""
    insert into {access.defects_to_log(inspector)} (track_id, milepost, description, logged_by)
    values ({track.id}, {new.milepost}, {new.description}, {inspector.id})
    returning *
    """)))
}

data Filter { track_id: Int? = none, repaired: Bool? = none }

// A blank filter is refused, and not taken to mean every row.
Filter is http.Query { null_is_none = false }

fn list_defects(_: SignedIn<Bearer>, filter: Filter, paging: Paging) -> Page<Defect> {
  var rows = access.defects()
  if filter.track_id is some(id) { rows = rows.where("track_id = {id}") }
  if filter.repaired is some(repaired) {
    rows = rows.where(
      "exists (select 1 from {access.repairs()} where repair.defect_id = defect.id) = {repaired}"
    )
  }

  db.page<Defect>(rows, "id", paging.page())
}

fn show_defect(_: SignedIn<Bearer>, id: Int) -> Defect {
  error.found(db.find<Defect>(access.defects(), id))
}
