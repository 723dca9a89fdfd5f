// An auditor decides how much of a disputed transfer counts.
import error
import json { Json }
import server/db { Tx }
import server/http { Created }
import server/verbs { Verbs }
import ./access { Auditor }
import ./counting { Garments }
import ./fiber { Grams }
import ./fields { Reason }
import ./transfers { Transfer }

pub fn add_routes(edit router: http.Router<Text>) {
  router.change("POST /transfers/:id/rulings", add_ruling)
}

data NewRuling is Json { certified_grams: Grams, garments: Garments?, reason: Reason }

// A later ruling replaces an earlier one, which stays on record.
fn add_ruling(auditor: Auditor, edit tx: Tx, id: Int, new: NewRuling) -> Created<Transfer> {
  transfer = transfers.find(edit tx, access.as_viewer(auditor), id)
  if transfer.status is not :disputed | :decided {
    fail error.conflict("That transfer isn't in dispute.", code: "not_disputed")
  }

  shipment = transfer.shipment else panic("a dispute has two sides")
  receipt = transfer.receipt else panic("a dispute has two sides")
  (sent, received) = (shipment.quantity(), receipt.quantity())

  // Both sides may have overstated, so there's no lower limit.
  if new.certified_grams > max(sent.certified_grams, received.certified_grams) {
    fail fields.invalid("certified_grams", "is more than either side declared")
  }

  most_garments = max(sent.garments, received.garments)
  if most_garments > 0 and new.garments is none {
    fail fields.invalid("garments", "is needed for a transfer of garments")
  }

  garments = new.garments else 0
  if garments > most_garments {
    fail fields.invalid("garments", "is more than either side declared")
  }

  tx.execute("""
    insert into {access.all_rulings(auditor)}
      (shipment_id, receipt_id, certified_grams, garments, reason, decided_by)
    values ({shipment.id}, {receipt.id}, {new.certified_grams}, {garments}, {new.reason},
      {access.account_of(auditor)})
    """)
  Created(transfers.find(edit tx, access.as_viewer(auditor), id))
}
