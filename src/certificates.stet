// Certificates are the only way that certified fiber enters the chain. Auditors record them, and
// withdraw them.
import error
import json { Json }
import sql { Row }
import unicode
import server/db { Page, Tx }
import server/http { Created }
import server/row_ids { Id }
import server/verbs { Verbs }
import ./access { Auditor, Certificates, Login, Viewer }
import ./fields { Explanation, Name, Paging, SentTime, Weight }
import ./sites
import ./withdrawals

pub fn add_routes(edit router: http.Router<Login>) {
  router.change("POST /certificates", add_certificate)
  router.query("GET /certificates", list_certificates)
  router.change("POST /certificates/:id/withdrawal", withdraw_certificate)
}

pub data Certificate is Json, Row {
  id: Id<Certificates>,
  number: Text,
  site_id: Int,
  grams: Int,
  available_at: Moment,
  recorded_by: Int,
  withdrawn_by: Int?,
  withdrawn_at: Moment?,
  withdrawal_reason: Text?,
}

// A second spelling of a number would count its fiber again. Outside ASCII, some characters can't
// be seen, and many look alike.
type AsciiName = Name
  where it.bytes.all(byte => byte is ' '..='~'),
    "must have only ASCII letters, digits, punctuation and spaces"

type Number = AsciiName where not letters_and_digits(it).is_empty(), "must have a letter or a digit"

// Numbers are compared by these alone, in one case.
fn letters_and_digits(number: Str) -> Text {
  var kept = ""
  for c in number.chars {
    if unicode.is_letter(c) or unicode.is_digit(c) { kept.push_char(unicode.fold_char(c)) }
  }

  kept
}

// Whether a certificate that isn't withdrawn has that number. The index that finds them knows only
// ASCII's letters. An early version saved numbers that have others, so they're compared again.
fn is_number_taken(auditor: Auditor, edit tx: Tx, number: Number) -> Bool {
  key = letters_and_digits(number)
  alike = tx.all<Text>("""
    select number from {access.all_certificates(auditor)}
    where withdrawn_at is null
      and lower(regexp_replace(number collate "C", '[^0-9A-Za-z]', '', 'g')) = {key}
    """)
  alike.any(each => letters_and_digits(each) == key)
}

fn already_recorded() -> error.Error {
  error.conflict("That certificate is already recorded.", code: "already_recorded")
}

data NewCertificate is Json { number: Number, site_id: Int, grams: Weight, available_at: SentTime }

fn add_certificate(auditor: Auditor, edit tx: Tx, new: NewCertificate) -> Created<Certificate> {
  available_at = new.available_at.checked_as_past("available_at")
  if sites.named_by(edit tx, "site_id", new.site_id).kind == :buyer {
    fail fields.invalid("site_id", "can't be a buyer")
  }

  // Three things refuse a number that's taken, and each has a case that the others miss.
  // - This look compares all of a saved number's letters and digits, even those outside ASCII.
  // - `on conflict` answers for the older unique index on `lower(number)`, which would otherwise
  //   reject the insert. It meets a number that's being recorded at the same time, and a saved one
  //   that the database's locale lowers to ASCII.
  // - The rule `certificate_number_is_new` holds writers that don't look, such as psql.
  if is_number_taken(auditor, edit tx, new.number) { fail already_recorded() }
  added = tx.execute_one<Certificate>("""
    insert into {access.all_certificates(auditor)} (number, site_id, grams, available_at, recorded_by)
    values ({new.number}, {new.site_id}, {new.grams}, {available_at}, {auditor.account})
    on conflict do nothing returning *
    """)
  Created(added else fail already_recorded())
}

fn list_certificates(viewer: Viewer, edit tx: Tx, paging: Paging) -> Page<Certificate> {
  tx.page<Certificate>(access.visible_certificates(viewer), "id", paging.page())
}

fn withdraw_certificate(auditor: Auditor, edit tx: Tx, id: Int, why: Explanation) -> Certificate {
  certificates = access.all_certificates(auditor)
  withdrawals.withdraw(auditor, edit tx, certificates, id, why.reason, "certificate")
}
