// Tracks and their normal speeds, which the admin keeps.
import error
import json { Json }
import sql { Row }
import server/db { Tx }
import server/http { Created }
import server/row_ids { Id }
import server/verbs { Verbs }
import ./access { Admin, Tracks }
import ./values { Milepost, Name, NormalMph }

pub fn add_routes(edit router: http.Router<Text>) { router.change("POST /tracks", add_track) }

data Track is Json, Row {
  id: Id<Tracks>,
  name: Text,
  from_milepost: Milepost,
  to_milepost: Milepost,
  normal_mph: NormalMph,
}

data NewTrack is Json {
  name: Name,
  from_milepost: Milepost,
  to_milepost: Milepost,
  normal_mph: NormalMph,
}

fn add_track(admin: Admin, edit tx: Tx, new: NewTrack) -> Created<Track> {
  if new.from_milepost >= new.to_milepost {
    fail error.bad_request("from_milepost must be below to_milepost", code: "empty_range")
  }

  added = tx.execute_one<Track>("""
    insert into {access.tracks_to_manage(admin)} (name, from_milepost, to_milepost, normal_mph)
    values ({new.name}, {new.from_milepost}, {new.to_milepost}, {new.normal_mph})
    on conflict (name) do nothing returning *
    """)
  Created(added else fail error.conflict("another track has that name", code: "name_taken"))
}
