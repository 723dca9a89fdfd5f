// Who is calling, and which rows they may reach. Every statement takes its tables from here.
import keys
import sql
import server/auth
import server/http { Staff }
import server/row_ids
import server/tables

// ## Callers

// In order of rank, since the library knows a role by its number.
pub type Role = site | auditor

pub type Auditor = Staff<Text>

const admin_id: Str = "1"

// The first auditor's token is a setting.
pub fn sign_in(request: http.SignInRequest, admin_token: keys.Key) -> auth.SignIn<Text> {
  proof = auth.verify_key("ADMIN_TOKEN", request.bearer(), admin_token) catch e {
    return auth.key_unavailable(e)
  }

  auth.by_proof_lookup(proof, _ => :found(copy admin_id, Int(Role.auditor)))
}

// ## Sites

pub type Sites {}
Sites is tables.Shared { name = "site" }

pub Sites is row_ids.Table {
  Key = Int
  fn column() -> row_ids.Column { Sites.whole().ids_in("id") }
}

// Everyone sees the list of sites, since a declaration has to name the other party.
pub fn sites() -> sql.Rows<Sites> { Sites.rows().read_only() }

pub fn all_sites(_: Auditor) -> sql.Writable<Sites, sql.Everyone> { Sites.rows() }
