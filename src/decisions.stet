// An auditor decides how much of a disputed transfer counts and from when, and strikes out
// declarations that are mistaken. Nothing is erased, so each transfer has a history.
import error
import json { Json }
import server/db { Tx }
import server/http { Created }
import server/verbs { Verbs }
import ./access { Auditor, Login }
import ./counting { Garments, Times }
import ./fiber { Grams }
import ./fields { Explanation, Reason, SentTime }
import ./transfers { Declaration, Ruling, Transfer }

pub fn add_routes(edit router: http.Router<Login>) {
  router.change("POST /transfers/:id/rulings", add_ruling)
  router.change("POST /declarations/:id/void", void_declaration)
  router.query("GET /transfers/:id/history", show_history)
}

data NewRuling is Json {
  certified_grams: Grams,
  garments: Garments?,
  reason: Reason,

  // These are read one at a time, since a reply has to name `shipped_at` if both are at fault.
  shipped_at: json.RawJson?,
  received_at: json.RawJson?,
}

// A ruling gives both times or neither, and has to give them if the receipt is dated before its
// shipment.
fn NewRuling.times(self, shipment: Declaration, receipt: Declaration) -> Times? {
  // A time that's sent is never ignored.
  claim if succeeds {
    (result is none) == (given(@shipped_at) is none)
      and (result is none) == (given(@received_at) is none)
  }

  claim if succeeds and receipt.happened_at < shipment.happened_at { result is not none }

  // Neither side gets a better time than it declared.
  claim if succeeds and result is some(ruled) {
    ruled.shipped_at <= shipment.happened_at and ruled.received_at >= receipt.happened_at
  }

  is_backdated = receipt.happened_at < shipment.happened_at
  if not is_backdated and given(@shipped_at) is none and given(@received_at) is none { return none }

  why_needed: Literal = if is_backdated {
    "is needed when a receipt is dated before its shipment"
  } else {
    "is needed when a ruling gives the other time"
  }

  shipped_at = needed_time("shipped_at", @shipped_at, why_needed)
  if shipped_at > shipment.happened_at {
    fail fields.invalid("shipped_at", "is later than the sender declared")
  }

  received_at = needed_time("received_at", @received_at, why_needed)
  if received_at < receipt.happened_at {
    fail fields.invalid("received_at", "is earlier than the receiver declared")
  }

  if received_at < shipped_at {
    fail fields.invalid("received_at", "is earlier than shipped_at")
  }

  Times { shipped_at, received_at }
}

// A null is the same as leaving a time out.
fn given(sent: json.RawJson?) -> json.RawJson? {
  if sent?.text() == "null" { none } else { sent }
}

fn needed_time(field: Str, sent: json.RawJson?, why_needed: Literal) -> Moment {
  value = given(sent) else fail fields.invalid(field, why_needed)
  time = value.decode<SentTime>() catch _ { fail fields.invalid(field, "must be an RFC 3339 time") }
  time.checked_as_past(field)
}

// A later ruling replaces an earlier one, which stays on record.
fn add_ruling(auditor: Auditor, edit tx: Tx, id: Int, new: NewRuling) -> Created<Transfer> {
  transfer = transfers.find(edit tx, access.as_viewer(auditor), id)
  if transfer.status is not :disputed | :decided {
    fail error.conflict("That transfer isn't in dispute.", code: "not_disputed")
  }

  shipment = transfer.shipment else panic("a dispute has two sides")
  receipt = transfer.receipt else panic("a dispute has two sides")
  (sent, received) = (shipment.quantity(), receipt.quantity())

  // Both sides may have overstated, so there's no lower limit.
  if new.certified_grams > max(sent.certified_grams, received.certified_grams) {
    fail fields.invalid("certified_grams", "is more than either side declared")
  }

  most_garments = max(sent.garments, received.garments)
  if most_garments > 0 and new.garments is none {
    fail fields.invalid("garments", "is needed for a transfer of garments")
  }

  garments = new.garments else 0
  if garments > most_garments {
    fail fields.invalid("garments", "is more than either side declared")
  }

  times = new.times(shipment, receipt)
  tx.execute("""
    insert into {access.all_rulings(auditor)}
      (shipment_id, receipt_id, certified_grams, garments, shipped_at, received_at, reason, decided_by)
    values ({shipment.id}, {receipt.id}, {new.certified_grams}, {garments}, {times?.shipped_at},
      {times?.received_at}, {new.reason}, {auditor.account})
    """)
  Created(transfers.find(edit tx, access.as_viewer(auditor), id))
}

// The site can then declare again. A ruling on the void declaration no longer applies.
fn void_declaration(auditor: Auditor, edit tx: Tx, id: Int, why: Explanation) -> Transfer {
  declarations = access.all_declarations(auditor)
  transfer_id = error.found(tx.one<Int>("select transfer_id from {declarations} where id = {id}"))
  voided = tx.execute_and_count("""
    update {declarations}
    set voided_by = {auditor.account}, voided_at = now(), void_reason = {why.reason}
    where id = {id} and voided_at is null
    """)
  if voided == 0 {
    fail error.conflict("That declaration is already void.", code: "already_void")
  }

  transfers.find(edit tx, access.as_viewer(auditor), transfer_id)
}

data History is Json { declarations: List<Declaration>, rulings: List<Ruling> }

fn show_history(auditor: Auditor, edit tx: Tx, id: Int) -> History {
  declarations = tx.all<Declaration>(
    "select * from {access.all_declarations(auditor)} where transfer_id = {id} order by id"
  )

  // A transfer is only ever added along with its first declaration.
  if declarations.is_empty() { fail error.not_found() }

  ids = declarations.map(each => each.id.value)
  rulings = tx.all<Ruling>(
    "select * from {access.all_rulings(auditor)} where shipment_id = any({ids}) order by id"
  )
  History { declarations, rulings }
}
