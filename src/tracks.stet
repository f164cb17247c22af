// Tracks and their normal speeds, which the admin keeps.
import error
import json { Json }
import sql { Row }
import server/db { Page, Tx }
import server/http { Created, SignedIn }
import server/row_ids { Id }
import ./access { Admin, Bearer, Tracks }
import ./routes { Routes }
import ./values { Milepost, MovingMph, Mph, Name, Paging }

pub fn add_routes(edit router: any Routes of Bearer) {
  router.change("POST /tracks", add_track)
  router.read("GET /tracks", list_tracks)
  router.read("GET /tracks/:id", show_track)
  router.change("PATCH /tracks/:id", set_normal_speed)
}

pub data Track is Json, Row {
  id: Id<Tracks>,
  name: Text,
  from_milepost: Milepost,
  to_milepost: Milepost,
  normal_mph: MovingMph,
  // The highest that `normal_mph` has ever been, which the database keeps.
  highest_normal_mph: MovingMph,
}

// Refuses a milepost that isn't on the track. Both of its ends are.
pub fn Track.check_has(self, milepost: Milepost) {
  claim succeeds == (@from_milepost <= milepost <= @to_milepost)

  if milepost < @from_milepost or milepost > @to_milepost {
    fail error.bad_request("that milepost isn't on the track", code: "off_track")
  }
}

// Refuses a range that doesn't run up the mileposts, and then one that leaves the track.
pub fn Track.check_has_range(self, from: Milepost, to: Milepost) {
  claim succeeds == (@from_milepost <= from < to <= @to_milepost)

  values.check_range(from, to)
  @check_has(from)
  @check_has(to)
}

// A lowered normal speed may be raised again, so this goes by the track's highest.
pub fn Track.check_is_slower(self, mph: Mph) {
  if mph >= @highest_normal_mph {
    fail error.bad_request("mph must be below the track's highest normal speed", code: "not_slower")
  }
}

data NewTrack is Json {
  name: Name,
  from_milepost: Milepost,
  to_milepost: Milepost,
  normal_mph: MovingMph,
}

// The database says which names match, by `name_key` in database.stet.
fn add_track(admin: Admin, edit tx: Tx, new: NewTrack) -> Created<Track> {
  values.check_range(new.from_milepost, new.to_milepost)
  added = tx.execute_one<Track>("""
    insert into {access.tracks_to_manage(admin)} (name, from_milepost, to_milepost, normal_mph)
    values ({new.name}, {new.from_milepost}, {new.to_milepost}, {new.normal_mph})
    on conflict do nothing returning *
    """)
  Created(added else fail error.conflict("another track has that name", code: "name_taken"))
}

fn list_tracks(_: SignedIn<Bearer>, paging: Paging) -> Page<Track> {
  db.page<Track>(access.tracks(), "id", paging.page())
}

fn show_track(_: SignedIn<Bearer>, id: Int) -> Track {
  error.found(db.find<Track>(access.tracks(), id))
}

data NewSpeed is Json { normal_mph: MovingMph }

fn set_normal_speed(admin: Admin, edit tx: Tx, id: Int, new: NewSpeed) -> Track {
  error.found(tx.execute_one<Track>("""
    update {access.tracks_to_manage(admin)} set normal_mph = {new.normal_mph} where id = {id}
    returning *
    """))
}
