// The admin adds accounts, for sites and for other auditors, and hands out their tokens. Any
// auditor can revoke one, so that a leak is stopped at once.
import error
import json { Json }
import sql { Row }
import server/auth
import server/db { Page, Tx }
import server/http { Created }
import server/row_ids { Id }
import server/verbs { Verbs }
import ./access { Accounts, Admin, Auditor, Login, Role }
import ./fields { Name, Paging }
import ./sites

pub fn add_routes(edit router: http.Router<Login>) {
  router.change("POST /accounts", add_account)
  router.read("GET /accounts", list_accounts)

  // A token is never stored, so a retry can't be sent the same one. It gets a new one.
  router.change("POST /accounts/:id/token", replace_token, key: :ignored)
  router.change("DELETE /accounts/:id/token", revoke_token)
}

data Account is Json, Row { id: Id<Accounts>, name: Text, role: Role, site_id: Int? }

data NewAccount is Json { name: Name, role: Role, site_id: Int? }

fn add_account(admin: Admin, edit tx: Tx, new: NewAccount) -> Created<Account> {
  if (new.role == :site) != (new.site_id is not none) {
    fail fields.invalid(
      "site_id",
      "is needed for a site's account, and not allowed for an auditor's",
    )
  }

  if new.site_id is some(id) { _ = sites.named_by(edit tx, "site_id", id) }
  added = tx.execute_one<Account>("""
    insert into {access.all_accounts(admin)} (name, role, site_id)
    values ({new.name}, {new.role}, {new.site_id})
    on conflict (name) do nothing returning id, name, role, site_id
    """)
  Created(added else fail error.conflict("Another account has that name.", code: "name_taken"))
}

fn list_accounts(auditor: Auditor, paging: Paging) -> Page<Account> {
  db.page<Account>(access.listed_accounts(auditor), "id", paging.page())
}

// The account's last token stops working.
fn replace_token(admin: Admin, edit tx: Tx, id: Int) -> http.Response {
  refuse_admin(id)
  token = auth.new_token()
  tx.must_change(
    "update {access.all_accounts(admin)} set token_hash = {token.hash} where id = {id}"
  )
  http.json_with_token(201, "token", token)
}

// The account stays, since what it declared or decided still names it.
fn revoke_token(auditor: Auditor, edit tx: Tx, id: Int) {
  refuse_admin(id)
  access.end_token(auditor, edit tx, id)
}

// A stored token wouldn't end the one in the setting, though it would seem to.
fn refuse_admin(id: Int) {
  if id == access.admin_id {
    fail error.conflict("The admin's token is the setting ADMIN_TOKEN.", code: "admin_token")
  }
}
