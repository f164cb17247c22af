// A temporary repair, such as joint bars on a broken rail, lets trains move over a defect until it
// expires. It isn't the defect's repair.
import error
import json { Json }
import sql { Row }
import server/db { Page, Tx }
import server/http { Created, SignedIn }
import server/row
import server/row_ids { Id }
import ./access { Bearer, Inspector, Supervisor, TemporaryRepairs }
import ./briefing { Easing }
import ./database
import ./defects
import ./repairs
import ./routes { Routes }
import ./tracks { Track }
import ./values { Description, MovingMph, Mph, Paging }

pub fn add_routes(edit router: any Routes of Bearer) {
  router.change("POST /defects/:defect_id/temporary-repairs", record)
  router.change("POST /temporary-repairs/:id/approve", approve)
  router.change("POST /temporary-repairs/:id/withdraw", withdraw)
  router.read("GET /temporary-repairs", list_temporary_repairs)
  router.read("GET /temporary-repairs/:id", show_temporary_repair)
}

pub type Status = withdrawn | superseded | expired | holding | pending
pub Status is Json
pub Status is Row

// A temporary repair as it's saved, and its status now. `restriction_ids` are those that it eases
// while it's holding.
data WithStatus is Row {
  id: Int,
  defect_id: Int,
  description: Text,
  mph: Mph,
  restriction_ids: List<Int>,
  expires_at: Moment,
  recorded_by: Int,
  recorded_at: Moment,
  approved_by: Int?,
  approved_at: Moment?,
  withdrawn_by: Int?,
  withdrawn_at: Moment?,
  status: Status,
}

// A status is worked out each time that it's read, so nobody has to act for it to change.
fn with_status(rows: sql.Rows<TemporaryRepairs>) -> sql.Rows<WithStatus> {
  """
    select *,
      case
        when withdrawn_at is not null then 'withdrawn'
        when exists (
          select 1 from {access.temporary_repairs()} later
          where later.defect_id = temporary_repair.defect_id
            and later.id > temporary_repair.id and later.approved_at is not null
        ) then 'superseded'
        when expires_at <= now() then 'expired'
        when approved_at is not null then 'holding'
        else 'pending'
      end as status
    from {rows}
    """
}

fn find_with_status(edit tx: Tx, id: Int) -> WithStatus {
  error.found(tx.find<WithStatus>(with_status(access.temporary_repairs()), id))
}

fn of_defects(defect_ids: [Int], status: Status) -> sql.Rows<WithStatus> {
  with_status(access.temporary_repairs().where("defect_id = any({defect_ids})"))
    .where("status = {status}")
}

// A defect has at most one temporary repair that's holding, so a restriction has at most one
// easing.
pub fn find_easings(edit tx: Tx, defect_ids: [Int]) -> List<Easing> {
  if defect_ids.is_empty() { return [] }

  tx.all<Easing>("""
    select unnest(restriction_ids) as restriction_id, id as temporary_repair_id, mph, expires_at
    from {of_defects(defect_ids, :holding)}
    """)
}

// The record that callers are shown.
data TemporaryRepair is Row {
  id: Id<TemporaryRepairs>,
  defect_id: Int,
  description: Text,
  mph: Mph,
  raises_restriction_ids: List<Int>,
  expires_at: Moment,
  recorded_by: Int,
  recorded_at: Moment,
  approved_by: Int?,
  approved_at: Moment?,
  withdrawn_by: Int?,
  withdrawn_at: Moment?,
  status: Status,
}

TemporaryRepair is Json { writes_null = true }

// `raises_restriction_ids` comes only from columns that are never rewritten, so it never changes.
// Each restriction is looked up by its id, which keeps Postgres from reading that whole table for
// each record.
fn as_records(rows: sql.Rows<TemporaryRepairs>) -> sql.Rows<TemporaryRepair> {
  """
    select *,
      array(
        select eased.id from unnest(saved.restriction_ids) eased (id)
        where (select mph from {access.restrictions()} where id = eased.id) < saved.mph
        order by eased.id
      ) as raises_restriction_ids
    from {with_status(rows)} saved
    """
}

fn read_record(edit tx: Tx, id: Int) -> TemporaryRepair {
  row.required(tx.find<TemporaryRepair>(as_records(access.temporary_repairs()), id))
}

data NewTemporaryRepair is Json { description: Description, mph: MovingMph, expires_at: Moment }

const max_lifetime = 24h * 30

fn NewTemporaryRepair.check_limits(self, track: Track, now: Moment) {
  claim succeeds == (@mph < track.highest_normal_mph and 0s < @expires_at - now <= 720h)

  track.check_is_slower(@mph)
  if @expires_at <= now or @expires_at - now > max_lifetime {
    fail error.bad_request("expires_at must be within the next 720 hours", code: "bad_expiry")
  }
}

// A temporary repair only raises limits, so it takes a restriction to keep trains to its speed.
// This stays true, since none of a defect's restrictions is lifted before its repair.
fn check_is_restricted(edit tx: Tx, defect_id: Int, mph: Mph) {
  restriction = tx.one<Int>("""
    select id from {access.restrictions()}
    where defect_id = {defect_id} and mph <= {mph} and (starts_at is null or starts_at <= now())
    limit 1
    """)
  if restriction is none {
    fail error.conflict(
      "first place a restriction for this defect that starts at once, at this mph or below",
      code: "not_restricted",
    )
  }
}

fn record(
  inspector: Inspector,
  edit tx: Tx,
  defect_id: Int,
  new: NewTemporaryRepair,
) -> Created<TemporaryRepair> {
  (defect, track) = defects.find_with_track(edit tx, defect_id)
  new.check_limits(track, database.now(edit tx))
  repairs.check_unrepaired(edit tx, defect_id, "that defect has been repaired")
  check_is_restricted(edit tx, defect_id, new.mph)

  id = row.required(tx.execute_one<Int>("""
    insert into {access.temporary_repairs_to_record(inspector)}
      (track_id, defect_id, description, mph, expires_at, recorded_by, restriction_ids)
    values (
      {track.id}, {defect.id}, {new.description}, {new.mph}, {new.expires_at}, {inspector.id},
      array(select id from {access.restrictions()} where defect_id = {defect.id}))
    returning id
    """))
  Created(read_record(edit tx, id))
}

fn approve(supervisor: Supervisor, edit tx: Tx, id: Int) -> TemporaryRepair {
  status = find_with_status(edit tx, id).status
  status.check_not_ended()
  if status == :holding {
    fail error.conflict("it has already been approved", code: "already_approved")
  }

  tx.must_change("""
    update {access.temporary_repairs_to_approve(supervisor)}
    set approved_by = {supervisor.id}, approved_at = now() where id = {id}
    """)
  read_record(edit tx, id)
}

fn withdraw(inspector: Inspector, edit tx: Tx, id: Int) -> TemporaryRepair {
  target = find_with_status(edit tx, id)
  target.status.check_not_ended()

  // The work may have failed, so approving a renewal mustn't let trains over it again.
  var ids: List<Int> = [id]
  if target.status == :holding {
    ids += tx.all<Int>("select id from {of_defects([target.defect_id], :pending)}")
  }

  tx.must_change("""
    update {access.temporary_repairs_to_withdraw(inspector)}
    set withdrawn_by = {inspector.id}, withdrawn_at = now() where id = any({ids})
    """)
  read_record(edit tx, id)
}

fn Status.check_not_ended(self) {
  match self {
    :withdrawn => fail error.conflict("it has been withdrawn", code: "withdrawn")
    :superseded => fail error.conflict("a later one has been approved", code: "superseded")
    :expired => fail error.conflict("it has expired", code: "expired")
    :holding | :pending => {}
  }
}

data Filter { track_id: Int? = none, defect_id: Int? = none, status: Status? = none }

// A blank filter is refused, and not taken to mean every row.
Filter is http.Query { null_is_none = false }

fn list_temporary_repairs(
  _: SignedIn<Bearer>,
  filter: Filter,
  paging: Paging,
) -> Page<TemporaryRepair> {
  var saved = access.temporary_repairs()
  if filter.track_id is some(id) { saved = saved.where("track_id = {id}") }
  if filter.defect_id is some(id) { saved = saved.where("defect_id = {id}") }
  var rows = as_records(saved)
  if filter.status is some(status) { rows = rows.where("status = {status}") }
  db.page<TemporaryRepair>(rows, "id", paging.page())
}

fn show_temporary_repair(_: SignedIn<Bearer>, id: Int) -> TemporaryRepair {
  error.found(db.find<TemporaryRepair>(as_records(access.temporary_repairs()), id))
}
