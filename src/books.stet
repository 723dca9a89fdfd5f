// Reads the books from the database. Balances aren't stored, since a late declaration, a ruling or
// a withdrawal can change every one that follows it, at every site down the chain.
import sql { Row }
import server/db { Tx }
import ./access
import ./audit { Books }
import ./counting { Certificate, Garments, Quantity, Receipt, Shipment }
import ./fiber { Grams, LossPercent, Percent }

data CertificateRow is Row {
  id: Int,
  site_id: Int,
  available_at: Moment,
  grams: Grams,
  is_withdrawn: Bool,
}

fn CertificateRow.certificate(self) -> Certificate {
  Certificate {
    id: @id,
    site: @site_id,
    available_at: @available_at,
    grams: @grams,
    is_withdrawn: @is_withdrawn,
  }
}

data ShipmentRow is Row {
  id: Int,
  sender_id: Int,
  receiver_id: Int,
  shipped_at: Moment,
  grams: Grams,
  certified_percent: Percent,
  loss_percent: LossPercent?,
  garments: Garments,
  received_at: Moment?,
  received_grams: Grams?,
  received_percent: Percent?,
  received_garments: Garments?,
  ruled_grams: Grams?,
  ruled_garments: Garments?,
}

fn ShipmentRow.shipment(self) -> Shipment {
  Shipment {
    id: @id,
    sender: @sender_id,
    receiver: @receiver_id,
    left_at: @shipped_at,
    sent: Quantity {
      certified_grams: fiber.certified_grams(@grams, @certified_percent),
      garments: @garments,
    },
    loss: @loss_percent else panic("the table's check gives every shipment a loss"),
    receipt: @receipt(),
    ruling: @ruling(),
  }
}

fn ShipmentRow.receipt(self) -> Receipt? {
  certified_grams = fiber.certified_grams(try @received_grams, try @received_percent)
  Receipt {
    at: try @received_at,
    quantity: Quantity { certified_grams, garments: try @received_garments },
  }
}

fn ShipmentRow.ruling(self) -> Quantity? {
  Quantity { certified_grams: try @ruled_grams, garments: try @ruled_garments }
}

// A receipt that has no shipment is left out, since it counts for nothing.
pub fn load(edit tx: Tx) -> Books {
  certificates = tx.all<CertificateRow>("""
    select id, site_id, available_at, grams, withdrawn_at is not null as is_withdrawn
    from {access.every_certificate()}
    """)

  declarations = access.standing_declarations()
  shipments = tx.all<ShipmentRow>("""
    select t.id, t.sender_id, t.receiver_id,
      s.happened_at as shipped_at, s.grams, s.certified_percent, s.loss_percent, s.garments,
      r.happened_at as received_at, r.grams as received_grams,
      r.certified_percent as received_percent, r.garments as received_garments,
      g.certified_grams as ruled_grams, g.garments as ruled_garments
    from {access.every_transfer()} t
    join {declarations} s on s.transfer_id = t.id and s.side = 'shipment'
    left join {declarations} r on r.transfer_id = t.id and r.side = 'receipt'
    left join {access.current_rulings()} g on g.shipment_id = s.id and g.receipt_id = r.id
    """)

  Books(
    Map.of(certificates, row => (row.id, row.certificate())),
    Map.of(shipments, row => (row.id, row.shipment())),
  )
}
