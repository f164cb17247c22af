// Inspectors place speed restrictions over defects, and supervisors lift them.
import error
import json { Json }
import sql { Row }
import server/db { Page, Tx }
import server/http { Created, SignedIn }
import server/row
import ./access { Bearer, Inspector, Supervisor }
import ./database
import ./defects { Defect }
import ./repairs
import ./routes { Routes }
import ./tracks { Track }
import ./values { Milepost, Mph, Paging }

pub fn add_routes(edit router: any Routes of Bearer) {
  router.change("POST /defects/:defect_id/restrictions", place)
  router.change("POST /restrictions/:id/lift", lift)
  router.change("POST /tracks/:track_id/lift", lift_stretch)
  router.read("GET /restrictions", list_restrictions)
  router.read("GET /restrictions/:id", show_restriction)
}

data Restriction is Row {
  id: Int,
  track_id: Int,
  defect_id: Int,
  from_milepost: Milepost,
  to_milepost: Milepost,
  mph: Mph,
  // This is none if it was in force from the start, so that no clock can then put it off.
  starts_at: Moment?,
  placed_by: Int,
  placed_at: Moment,
  lifted_by: Int?,
  lifted_at: Moment?,
}

Restriction is Json { writes_null = true }

data NewRestriction is Json {
  from_milepost: Milepost,
  to_milepost: Milepost,
  mph: Mph,
  starts_at: Moment? = none,
}

// Refuses a restriction that wouldn't slow trains at its defect, which is likely a typing mistake.
fn NewRestriction.check_protects(self, defect: Defect, track: Track) {
  claim succeeds
    == (track.from_milepost <= @from_milepost < @to_milepost <= track.to_milepost
      and @from_milepost <= defect.milepost <= @to_milepost
      and @mph < track.highest_normal_mph)

  track.check_has_range(@from_milepost, @to_milepost)
  if defect.milepost < @from_milepost or defect.milepost > @to_milepost {
    fail error.bad_request("the range must reach the defect's milepost", code: "misses_defect")
  }

  track.check_is_slower(@mph)
}

const max_lead_time = 24h * 90

// A more distant start is likely a mistyped year. The database refuses it too, but with a 500.
fn check_start(starts_at: Moment, placed_at: Moment) {
  if starts_at - placed_at > max_lead_time {
    fail error.bad_request("starts_at must be within 90 days", code: "starts_too_late")
  }
}

fn place(
  inspector: Inspector,
  edit tx: Tx,
  defect_id: Int,
  new: NewRestriction,
) -> Created<Restriction> {
  (defect, track) = defects.find_with_track(edit tx, defect_id)
  new.check_protects(defect, track)
  if new.starts_at is some(starts_at) { check_start(starts_at, database.now(edit tx)) }

  // Otherwise the old repair would let the new restriction be lifted with no work done.
  repairs.check_unrepaired(edit tx, defect_id, "that defect has been repaired, so log a new one")

  Created(row.required(tx.execute_one<Restriction>("""
    insert into {access.restrictions_to_place(inspector)}
      (track_id, defect_id, from_milepost, to_milepost, mph, starts_at, placed_by)
    values (
      {track.id}, {defect.id}, {new.from_milepost}, {new.to_milepost}, {new.mph},
      case when {new.starts_at}::timestamptz > now() then {new.starts_at}::timestamptz end,
      {inspector.id})
    returning *
    """)))
}

// The database refuses both of these lifts too. They're tested here to tell the caller why.
fn lift(supervisor: Supervisor, edit tx: Tx, id: Int) -> Restriction {
  rows = access.restrictions_to_lift(supervisor)
  restriction = error.found(tx.find_for_update<Restriction>(rows, id))
  if restriction.lifted_at is not none {
    fail error.conflict("it has already been lifted", code: "already_lifted")
  }

  if not repairs.is_repaired(edit tx, restriction.defect_id) {
    fail error.conflict("its defect has no recorded repair", code: "not_repaired")
  }

  row.required(
    tx.execute_one<Restriction>(
      "update {rows} set lifted_by = {supervisor.id}, lifted_at = now() where id = {id} returning *"
    )
  )
}

// The ground over which a supervisor lifts restrictions in one call.
data Stretch is Json { from_milepost: Milepost, to_milepost: Milepost }

data LiftReport is Json { lifted: List<Restriction>, remaining: List<Restriction> }

// A restriction whose defect has no recorded repair remains, even if it lies within the stretch.
fn lift_stretch(
  supervisor: Supervisor,
  edit tx: Tx,
  track_id: Int,
  stretch: Stretch,
) -> LiftReport {
  track = error.found(tx.find<Track>(access.tracks(), track_id))
  track.check_has_range(stretch.from_milepost, stretch.to_milepost)
  var lifted = tx.execute_all<Restriction>("""
    update {access.restrictions_to_lift(supervisor)}
    set lifted_by = {supervisor.id}, lifted_at = now()
    where track_id = {track_id} and lifted_at is null
      and {stretch.from_milepost} <= from_milepost and to_milepost <= {stretch.to_milepost}
      and exists (select 1 from {access.repairs()} where repair.defect_id = restriction.defect_id)
    returning *
    """)
  lifted.sort_by_int(restriction => restriction.id)

  remaining = tx.all<Restriction>("""
    select * from {access.restrictions()}
    where track_id = {track_id} and lifted_at is null
      and from_milepost < {stretch.to_milepost} and {stretch.from_milepost} < to_milepost
    order by id
    """)
  LiftReport { lifted, remaining }
}

data Filter { track_id: Int? = none, defect_id: Int? = none, lifted: Bool? = none }

// A blank filter is refused, and not taken to mean every row.
Filter is http.Query { null_is_none = false }

fn list_restrictions(_: SignedIn<Bearer>, filter: Filter, paging: Paging) -> Page<Restriction> {
  var rows = access.restrictions()
  if filter.track_id is some(id) { rows = rows.where("track_id = {id}") }
  if filter.defect_id is some(id) { rows = rows.where("defect_id = {id}") }
  if filter.lifted is some(lifted) {
    rows = rows.where(if lifted { "lifted_at is not null" } else { "lifted_at is null" })
  }

  db.page<Restriction>(rows, "id", paging.page())
}

fn show_restriction(_: SignedIn<Bearer>, id: Int) -> Restriction {
  error.found(db.find<Restriction>(access.restrictions(), id))
}
