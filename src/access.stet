// Who is calling, and what they may do. A statement can only take a table from one of these
// functions, and each that allows a write asks for the caller who may make it.

import error
import json { Json }
import keys
import sql { Row }
import server/auth
import server/db { Tx }
import server/http { SignedIn, Staff }
import server/row_ids { Id }
import server/tables
import server/verbs

// ## Callers

// The library knows a role by its position here. No role has the rights of another.
pub type Role = dispatcher | inspector | supervisor | admin
pub Role is Json
pub Role is Row

// Whose token a request came with. The admin's is a setting, so it has no stored hash.
pub type Bearer { account_id: Int, token_hash: [u8; 32]? }

pub type Admin = Staff<Bearer>

pub check Inspector { pub id: Int }

pub Inspector is verbs.Caller<Bearer> {
  checks = roles_other_than(:inspector)
  fn admit(take by: SignedIn<Bearer>, _given: (), edit tx: Tx) -> Inspector {
    claim succeeds == (by.role == Int(Role.inspector) and check_token(_, by.id) returned _)
    claim if by.role == Int(Role.inspector) { check_token(_, by.id) called }
    claim if succeeds { result.id == by.id.account_id }

    check_role(by, :inspector)
    check_token(edit tx, by.id)
    Inspector { id: by.id.account_id }
  }
}

pub check Supervisor { pub id: Int }

pub Supervisor is verbs.Caller<Bearer> {
  checks = roles_other_than(:supervisor)
  fn admit(take by: SignedIn<Bearer>, _given: (), edit tx: Tx) -> Supervisor {
    claim succeeds == (by.role == Int(Role.supervisor) and check_token(_, by.id) returned _)
    claim if by.role == Int(Role.supervisor) { check_token(_, by.id) called }
    claim if succeeds { result.id == by.id.account_id }

    check_role(by, :supervisor)
    check_token(edit tx, by.id)
    Supervisor { id: by.id.account_id }
  }
}

fn roles_other_than(allowed: Role) -> List<Str> {
  Role.all.filter(role => role != allowed).map(role => role.name)
}

fn check_role(caller: SignedIn<Bearer>, role: Role) {
  claim succeeds == (caller.role == Int(role))

  if caller.role != Int(role) { fail error.forbidden("your role doesn't allow this") }
}

// Refuses a token that has ended since the request arrived. If it ends after this, the record's
// foreign key to its author finds that row changed, and the transaction is run again. Don't lock
// the row here, or a flood of writes with a stolen token would hold off its revocation.
fn check_token(edit tx: Tx, bearer: Bearer) {
  account = tx.one<Int>("""
    select id from {Accounts.rows()}
    where id = {bearer.account_id} and token_hash = {bearer.token_hash}
    """)
  if account is none {
    fail error.new(401, "that token has ended", code: "token_ended")
  }
}

// A migration adds this account.
const admin_id = 1

data TokenOwner is Row { id: Int, role: Role }

// The admin's token is a setting. Every other is stored, as its hash.
pub fn sign_in(request: http.SignInRequest, admin_token: keys.Key) -> auth.SignIn<Bearer> {
  proof = auth.verify_key("ADMIN_TOKEN", request.bearer(), admin_token) catch e {
    return auth.key_unavailable(e)
  }

  if proof is not none {
    admin = Bearer { account_id: admin_id, token_hash: none }
    return auth.by_proof_lookup_with_id(proof, _ => :found(admin, Int(Role.admin)), Bearer.id)
  }

  auth.by_hash_with_id(request.bearer(), find_bearer, Bearer.id)
}

fn find_bearer(take hash: [u8; 32]) -> auth.LookupResult<Bearer> {
  owner = Accounts.whole().find_by_token<TokenOwner>("token_hash", hash) else return :unknown
  :found(Bearer { account_id: owner.id, token_hash: hash }, Int(owner.role))
}

// The library keeps a caller's idempotency keys under this, so they outlast a change of token.
fn Bearer.id(self) -> Text { "{@account_id}" }

// ## Accounts

// Records name an account by its id, so who that is never changes.
pub type Accounts {}

Accounts is tables.Shared {
  name = "account"
  fixed = ["name", "role"]
}

pub Accounts is row_ids.Table {
  Key = Int
  fn column() -> row_ids.Column { Accounts.whole().ids_in("id") }
}

pub data Account is Json, Row { id: Id<Accounts>, name: Text, role: Role }

pub fn accounts() -> sql.Rows<Account> { "select id, name, role from {Accounts.rows()}" }

// This leaves out the admin's own account, whose token is a setting.
pub fn accounts_to_manage(_admin: Admin) -> sql.Writable<Accounts, sql.Everyone> {
  Accounts.rows().where("id <> {admin_id}")
}

// ## Tracks

pub type Tracks {}

Tracks is tables.Shared {
  name = "track"
  fixed = ["name", "from_milepost", "to_milepost"]
}

pub Tracks is row_ids.Table {
  Key = Int
  fn column() -> row_ids.Column { Tracks.whole().ids_in("id") }
}

pub fn tracks() -> sql.Rows<Tracks> { Tracks.rows().read_only() }
pub fn tracks_to_manage(_admin: Admin) -> sql.Writable<Tracks, sql.Everyone> { Tracks.rows() }

// ## Defects

pub type Defects {}
Defects is tables.Shared { name = "defect" }

pub Defects is row_ids.Table {
  Key = Int
  fn column() -> row_ids.Column { Defects.whole().ids_in("id") }
}

pub fn defects() -> sql.Rows<Defects> { Defects.rows().read_only() }

pub fn defects_to_log(inspector: Inspector) -> sql.Writable<Defects, sql.Everyone> {
  Defects.rows().restrict_to("logged_by = {inspector.id}")
}

// ## Restrictions

pub type Restrictions {}
Restrictions is tables.Shared { name = "restriction" }

pub fn restrictions() -> sql.Rows<Restrictions> { Restrictions.rows().read_only() }

pub fn restrictions_to_place(inspector: Inspector) -> sql.Writable<Restrictions, sql.Everyone> {
  Restrictions.rows().restrict_to("placed_by = {inspector.id} and lifted_at is null")
}

// A supervisor can reach any restriction, but can only write it as lifted in their own name.
pub fn restrictions_to_lift(supervisor: Supervisor) -> sql.Writable<Restrictions, sql.Everyone> {
  Restrictions.rows().restrict_to("true", after_write: "lifted_by = {supervisor.id}")
}

// ## Repairs

pub type Repairs {}
Repairs is tables.Shared { name = "repair" }

pub fn repairs() -> sql.Rows<Repairs> { Repairs.rows().read_only() }

pub fn repairs_to_record(inspector: Inspector) -> sql.Writable<Repairs, sql.Everyone> {
  Repairs.rows().restrict_to("recorded_by = {inspector.id}")
}

// ## Temporary repairs

pub type TemporaryRepairs {}
TemporaryRepairs is tables.Shared { name = "temporary_repair" }

pub TemporaryRepairs is row_ids.Table {
  Key = Int
  fn column() -> row_ids.Column { TemporaryRepairs.whole().ids_in("id") }
}

pub fn temporary_repairs() -> sql.Rows<TemporaryRepairs> { TemporaryRepairs.rows().read_only() }

pub fn temporary_repairs_to_record(
  inspector: Inspector,
) -> sql.Writable<TemporaryRepairs, sql.Everyone> {
  TemporaryRepairs.rows()
    .restrict_to("recorded_by = {inspector.id} and approved_at is null and withdrawn_at is null")
}

pub fn temporary_repairs_to_approve(
  supervisor: Supervisor,
) -> sql.Writable<TemporaryRepairs, sql.Everyone> {
  TemporaryRepairs.rows()
    .restrict_to("true", after_write: "approved_by = {supervisor.id} and withdrawn_at is null")
}

pub fn temporary_repairs_to_withdraw(
  inspector: Inspector,
) -> sql.Writable<TemporaryRepairs, sql.Everyone> {
  TemporaryRepairs.rows().restrict_to("true", after_write: "withdrawn_by = {inspector.id}")
}
