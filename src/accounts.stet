// The admin adds accounts and hands out their tokens. An account is never deleted, since the
// records name it.
import error
import json { Json }
import server/auth
import server/db { Page, Tx }
import server/http { Created, SignedIn }
import server/row
import ./access { Account, Admin, Bearer, Role }
import ./routes { Routes }
import ./values { Name, Paging }

pub fn add_routes(edit router: any Routes of Bearer) {
  router.change("POST /accounts", add_account)
  router.read("GET /accounts", list_accounts)
  router.read("GET /accounts/:id", show_account)

  // The library keeps no reply that has a token, so a retried issue gets 409 `already_done`.
  router.change("POST /accounts/:id/token", replace_token)
  router.change("DELETE /accounts/:id/token", revoke_token)
}

data NewAccount is Json { name: Name, role: Role }

fn add_account(admin: Admin, edit tx: Tx, new: NewAccount) -> Created<Account> {
  if new.role == :admin {
    fail error.bad_request("there's only one admin", code: "reserved_role")
  }

  Created(row.required(tx.execute_one<Account>("""
    insert into {access.accounts_to_manage(admin)} (name, role) values ({new.name}, {new.role})
    returning id, name, role
    """)))
}

fn list_accounts(_: SignedIn<Bearer>, paging: Paging) -> Page<Account> {
  db.page<Account>(access.accounts(), "id", paging.page())
}

fn show_account(_: SignedIn<Bearer>, id: Int) -> Account {
  error.found(db.find<Account>(access.accounts(), id))
}

// The account's last token stops working.
fn replace_token(admin: Admin, edit tx: Tx, id: Int) -> http.Response {
  token = auth.new_token()
  tx.must_change(
    "update {access.accounts_to_manage(admin)} set token_hash = {token.hash} where id = {id}"
  )
  http.json_with_token(201, "token", token)
}

fn revoke_token(admin: Admin, edit tx: Tx, id: Int) {
  tx.must_change("update {access.accounts_to_manage(admin)} set token_hash = null where id = {id}")
}
