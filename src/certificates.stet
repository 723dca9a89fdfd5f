// Certificates are the only way that certified fiber enters the chain. Auditors record them, and
// withdraw them.
import error
import json { Json }
import sql { Row }
import server/db { Page, Tx }
import server/http { Created }
import server/row
import server/row_ids { Id }
import server/verbs { Verbs }
import ./access { Auditor, Certificates, Login, Viewer }
import ./fields { Name, Paging, Reason, SentTime, Weight }
import ./sites

pub fn add_routes(edit router: http.Router<Login>) {
  router.change("POST /certificates", add_certificate)
  router.query("GET /certificates", list_certificates)
  router.change("POST /certificates/:id/withdrawal", withdraw_certificate)
}

pub data Certificate is Json, Row {
  id: Id<Certificates>,
  number: Text,
  site_id: Int,
  grams: Int,
  available_at: Moment,
  recorded_by: Int,
  withdrawn_by: Int?,
  withdrawn_at: Moment?,
  withdrawal_reason: Text?,
}

// A second spelling of a number would count its fiber again. Outside ASCII, some characters can't
// be seen, and many look alike.
type Number = Name
  where it.bytes.all(byte => byte is ' '..='~'),
    "must have only ASCII letters, digits, punctuation and spaces"

data NewCertificate is Json { number: Number, site_id: Int, grams: Weight, available_at: SentTime }

fn add_certificate(auditor: Auditor, edit tx: Tx, new: NewCertificate) -> Created<Certificate> {
  available_at = new.available_at.past("available_at")
  if sites.named_by(edit tx, "site_id", new.site_id).kind == :buyer {
    fail fields.invalid("site_id", "can't be a buyer")
  }

  added = tx.execute_one<Certificate>("""
    insert into {access.all_certificates(auditor)} (number, site_id, grams, available_at, recorded_by)
    values ({new.number}, {new.site_id}, {new.grams}, {available_at}, {auditor.account})
    on conflict do nothing returning *
    """)
  Created(
    added
      else fail error.conflict("That certificate is already recorded.", code: "already_recorded")
  )
}

fn list_certificates(viewer: Viewer, edit tx: Tx, paging: Paging) -> Page<Certificate> {
  tx.page<Certificate>(access.visible_certificates(viewer), "id", paging.page())
}

data Withdrawal is Json { reason: Reason }

fn withdraw_certificate(
  auditor: Auditor,
  edit tx: Tx,
  id: Int,
  withdrawal: Withdrawal,
) -> Certificate {
  certificates = access.all_certificates(auditor)
  if error.found(tx.find<Certificate>(certificates, id)).withdrawn_at is not none {
    fail error.conflict("That certificate is already withdrawn.", code: "already_withdrawn")
  }

  row.required(tx.execute_one<Certificate>("""
    update {certificates}
    set withdrawn_by = {auditor.account}, withdrawn_at = now(),
      withdrawal_reason = {withdrawal.reason}
    where id = {id} returning *
    """))
}
