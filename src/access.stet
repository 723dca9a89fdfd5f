// Who is calling, and which rows they may reach. Every statement takes its tables from here.
import json { Json }
import keys
import sql { Row }
import server/auth
import server/http { Staff }
import server/row_ids
import server/tables

// ## Callers

// In order of rank, since the library knows a role by its number.
pub type Role = site | auditor
pub Role is Json
pub Role is Row

pub type Auditor = Staff<Text>

// The migrations add this account, which is an auditor's.
pub const admin_id = 1

data TokenOwner is Row { id: Int, role: Role }

// The admin's token is a setting. Every other is stored, as its hash.
pub fn sign_in(request: http.SignInRequest, admin_token: keys.Key) -> auth.SignIn<Text> {
  proof = auth.verify_key("ADMIN_TOKEN", request.bearer(), admin_token) catch e {
    return auth.key_unavailable(e)
  }

  if proof is not none {
    return auth.by_proof_lookup(proof, _ => :found("{admin_id}", Int(Role.auditor)))
  }

  auth.by_hash(request.bearer(), hash => {
    owner = Accounts.whole().find_by_token<TokenOwner>("token_hash", hash) else return :unknown
    :found("{owner.id}", Int(owner.role))
  })
}

// ## Accounts

pub type Accounts {}

Accounts is tables.OfMember {
  name = "account"
  member_column = "id"
}

pub Accounts is row_ids.Table {
  Key = Int
  fn column() -> row_ids.Column { Accounts.whole().ids_in("id") }
}

pub fn all_accounts(auditor: Auditor) -> sql.Writable<Accounts, sql.Everyone> {
  Accounts.whole().for_staff(auditor)
}

// ## Sites

pub type Sites {}
Sites is tables.Shared { name = "site" }

pub Sites is row_ids.Table {
  Key = Int
  fn column() -> row_ids.Column { Sites.whole().ids_in("id") }
}

// Everyone sees the list of sites, since a declaration has to name the other party.
pub fn sites() -> sql.Rows<Sites> { Sites.rows().read_only() }

pub fn all_sites(_: Auditor) -> sql.Writable<Sites, sql.Everyone> { Sites.rows() }
