// Who is calling, and what they may do. A statement can only take a table from one of these
// functions, and each that allows a write asks for the caller who may make it.

import keys
import sql
import server/auth
import server/http { Staff }
import server/row_ids
import server/tables

// ## Callers

// The library knows a role by its position here.
pub type Role = dispatcher | inspector | supervisor | admin

pub type Admin = Staff<Text>

const admin_id = 1

// The admin's token is a setting.
pub fn sign_in(request: http.SignInRequest, admin_token: keys.Key) -> auth.SignIn<Text> {
  proof = auth.verify_key("ADMIN_TOKEN", request.bearer(), admin_token) catch e {
    return auth.key_unavailable(e)
  }

  auth.by_proof_lookup(proof, _ => :found("{admin_id}", Int(Role.admin)))
}

// ## Tracks

pub type Tracks {}

Tracks is tables.Shared {
  name = "track"
  fixed = ["from_milepost", "to_milepost"]
}

pub Tracks is row_ids.Table {
  Key = Int
  fn column() -> row_ids.Column { Tracks.whole().ids_in("id") }
}

pub fn tracks_to_manage(_admin: Admin) -> sql.Writable<Tracks, sql.Everyone> { Tracks.rows() }
