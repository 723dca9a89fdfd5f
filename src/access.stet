// Who is calling, and which rows they may reach. Every statement takes its tables from here.
import error
import json { Json }
import keys
import sql { Row }
import server/auth
import server/db { Tx }
import server/http { SignedIn, Staff }
import server/rate
import server/row_ids
import server/tables
import server/verbs

// ## Callers

// In order of rank, since the library knows a role by its number.
pub type Role = site | auditor
pub Role is Json
pub Role is Row

// The migrations add this account, which is an auditor's.
pub const admin_id = 1

// Whose token a request came with. The admin's is a setting, so it has no hash.
pub type Login { account: Int, token_hash: [u8; 32]? }

fn Login.name(self) -> Text { "{@account}" }

data TokenOwner is Row { id: Int, role: Role }

pub fn sign_in(request: http.SignInRequest, admin_token: keys.Key) -> auth.SignIn<Login> {
  proof = auth.verify_key("ADMIN_TOKEN", request.bearer(), admin_token) catch e {
    return auth.key_unavailable(e)
  }

  if proof is not none {
    admin = Login { account: admin_id, token_hash: none }
    return auth.by_proof_lookup_with_id(proof, _ => :found(admin, Int(Role.auditor)), Login.name)
  }

  auth.by_hash_with_id(request.bearer(), find_token, Login.name)
}

fn find_token(take hash: [u8; 32]) -> auth.LookupResult<Login> {
  owner = Accounts.whole().find_by_token<TokenOwner>("token_hash", hash) else return :unknown
  :found(Login { account: owner.id, token_hash: hash }, Int(owner.role))
}

data OwnAccount is Row { id: Int, site_id: Int? }

// Every caller is admitted through this. A token can be revoked or replaced after `sign_in` has
// found it, so a write checks it again in its own transaction.
fn own_account(edit tx: Tx, caller: SignedIn<Login>) -> OwnAccount {
  tx.one<OwnAccount>("""
    select id, site_id from {Accounts.readable(caller.owner())}
    where token_hash is not distinct from {caller.id.token_hash}
    """)
    else fail error.new(401, "That token no longer works.", code: "token_ended")
}

pub check Auditor { pub readonly account: Int, staff: Staff<Login> }

pub Auditor is verbs.Caller<Login> {
  checks = ["account"]

  fn admit(take by: Staff<Login>, _: (), edit tx: Tx) -> Auditor {
    Auditor { account: own_account(edit tx, http.caller_of_staff(by)).id, staff: by }
  }
}

// Whoever issues an account's token can act in its name, so only this one auditor may.
pub check Admin { staff: Staff<Login> }

pub Admin is verbs.Caller<Login> {
  checks = ["account", "admin"]

  fn admit(take by: Staff<Login>, _: (), edit tx: Tx) -> Admin {
    if own_account(edit tx, http.caller_of_staff(by)).id != admin_id {
      fail error.forbidden("Only the admin adds accounts and issues tokens.")
    }

    Admin { staff: by }
  }
}

pub fn as_viewer(_: Auditor) -> Viewer { Viewer { scope: :every_site } }

pub type Scope = every_site | one_site(Int)

// Anyone who's signed in. An auditor sees every site's business, and others their own site's.
pub check Viewer { pub readonly scope: Scope }

pub Viewer is verbs.Caller<Login> {
  checks = ["account"]

  fn admit(take by: SignedIn<Login>, _: (), edit tx: Tx) -> Viewer {
    // The table's check lets only an auditor's account have no site.
    site = own_account(edit tx, by).site_id else return Viewer { scope: :every_site }
    Viewer { scope: :one_site(site) }
  }
}

// Someone who declares for a site. An auditor can't, since a transfer needs two independent words.
pub check Declarer { pub readonly account: Int, pub readonly site: Int }

// Every report reads all of the books, so one site mustn't be able to flood them.
const declaration_rate = rate.Rate { name: "declarations", n: 20_000, per: 24h }

pub Declarer is verbs.Caller<Login> {
  checks = ["site"]

  fn enter(by: SignedIn<Login>, _: http.Request) { rate.enforce(declaration_rate, by.id.name()) }

  fn admit(take by: SignedIn<Login>, _: (), edit tx: Tx) -> Declarer {
    own = own_account(edit tx, by)
    Declarer {
      account: own.id,
      site: own.site_id else fail error.forbidden("Only a site declares."),
    }
  }
}

pub fn Declarer.as_viewer(self) -> Viewer { Viewer { scope: :one_site(@site) } }

// ## Accounts

pub type Accounts {}

Accounts is tables.OfMember {
  name = "account"
  member_column = "id"
}

pub Accounts is row_ids.Table {
  Key = Int
  fn column() -> row_ids.Column { Accounts.whole().ids_in("id") }
}

pub fn all_accounts(admin: Admin) -> sql.Writable<Accounts, sql.Everyone> {
  Accounts.whole().for_staff(admin.staff)
}

pub fn listed_accounts(auditor: Auditor) -> sql.Rows<Accounts> {
  Accounts.whole().for_staff(auditor.staff).read_only()
}

// This is the only change that any auditor may make to an account, so they aren't given its row.
pub fn end_token(auditor: Auditor, edit tx: Tx, id: Int) {
  accounts = Accounts.whole().for_staff(auditor.staff)
  tx.must_change("update {accounts} set token_hash = null where id = {id}")
}

// ## Sites

pub type Sites {}
Sites is tables.Shared { name = "site" }

pub Sites is row_ids.Table {
  Key = Int
  fn column() -> row_ids.Column { Sites.whole().ids_in("id") }
}

// Everyone sees the list of sites, since a declaration has to name the other party.
pub fn sites() -> sql.Rows<Sites> { Sites.rows().read_only() }

// The sites whose balances the viewer may see.
pub fn reported_sites(viewer: Viewer) -> sql.Rows<Sites> {
  match viewer.scope {
    :every_site => sites()
    :one_site(site) => sites().where("id = {site}")
  }
}

pub fn all_sites(_: Auditor) -> sql.Writable<Sites, sql.Everyone> { Sites.rows() }

// ## Certificates

pub type Certificates {}
Certificates is tables.Shared { name = "certificate" }

pub Certificates is row_ids.Table {
  Key = Int
  fn column() -> row_ids.Column { Certificates.whole().ids_in("id") }
}

pub fn all_certificates(_: Auditor) -> sql.Writable<Certificates, sql.Everyone> {
  Certificates.rows()
}

// For working out balances. package.stet limits who may call this.
pub fn every_certificate() -> sql.Rows<Certificates> { Certificates.rows().read_only() }

pub fn visible_certificates(viewer: Viewer) -> sql.Rows<Certificates> {
  match viewer.scope {
    :every_site => Certificates.rows().read_only()
    :one_site(site) => Certificates.rows().where("site_id = {site}").read_only()
  }
}

// ## Transfers

pub type Transfers {}
Transfers is tables.Shared { name = "transfer" }

pub Transfers is row_ids.Table {
  Key = Int
  fn column() -> row_ids.Column { Transfers.whole().ids_in("id") }
}

// For working out balances. package.stet limits who may call this.
pub fn every_transfer() -> sql.Rows<Transfers> { Transfers.rows().read_only() }

pub fn visible_transfers(viewer: Viewer) -> sql.Rows<Transfers> {
  match viewer.scope {
    :every_site => Transfers.rows().read_only()
    :one_site(site) =>
      Transfers.rows().where("(sender_id = {site} or receiver_id = {site})").read_only()
  }
}

pub fn own_transfers(declarer: Declarer) -> sql.Writable<Transfers, sql.Everyone> {
  Transfers.rows().restrict_to("{declarer.site} in (sender_id, receiver_id)")
}

pub type Declarations {}
Declarations is tables.Shared { name = "declaration" }

pub Declarations is row_ids.Table {
  Key = Int
  fn column() -> row_ids.Column { Declarations.whole().ids_in("id") }
}

pub fn own_declarations(declarer: Declarer) -> sql.Writable<Declarations, sql.Everyone> {
  Declarations.rows().restrict_to("declared_by = {declarer.account}")
}

pub fn all_declarations(_: Auditor) -> sql.Writable<Declarations, sql.Everyone> {
  Declarations.rows()
}

// Everyone's that aren't void. package.stet lets only modules that filter what they show call this.
pub fn standing_declarations() -> sql.Rows<Declarations> {
  Declarations.rows().read_only().where("voided_at is null")
}

// ## Rulings

pub type Rulings {}
Rulings is tables.Shared { name = "ruling" }

pub Rulings is row_ids.Table {
  Key = Int
  fn column() -> row_ids.Column { Rulings.whole().ids_in("id") }
}

pub fn all_rulings(_: Auditor) -> sql.Writable<Rulings, sql.Everyone> { Rulings.rows() }

// The latest on each dispute, whoever its parties are. package.stet limits who may call this.
pub fn current_rulings() -> sql.Rows<Rulings> {
  Rulings.rows().read_only().where("""
    not exists (
      select 1 from {Rulings.rows()} later
      where later.shipment_id = ruling.shipment_id and later.receipt_id = ruling.receipt_id
        and later.id > ruling.id)
    """)
}

// ## Loss floors

pub type LossFloors {}
LossFloors is tables.Shared { name = "loss_floor" }

pub LossFloors is row_ids.Table {
  Key = Int
  fn column() -> row_ids.Column { LossFloors.whole().ids_in("id") }
}

pub fn all_floors(_: Auditor) -> sql.Writable<LossFloors, sql.Everyone> { LossFloors.rows() }

// Everyone's that aren't withdrawn, for working out balances. package.stet limits who may call
// this.
pub fn standing_floors() -> sql.Rows<LossFloors> {
  LossFloors.rows().read_only().where("withdrawn_at is null")
}

// A shipment's floor isn't shown to its receiver, since it gives away the supplier's loss.
pub fn visible_floors(viewer: Viewer) -> sql.Rows<LossFloors> {
  floors = LossFloors.rows().read_only()
  :one_site(site) = viewer.scope else return floors
  floors.where("""
    (site_id = {site}
      or kind = (select own.kind from {sites()} own where own.id = {site})
      or exists (
        select 1 from {Declarations.rows()} d join {Transfers.rows()} t on t.id = d.transfer_id
        where d.id = loss_floor.shipment_id and t.sender_id = {site}))
    """)
}
