// Reads the books from the database. Balances aren't stored, since a late declaration, a ruling or
// a withdrawal can change every one that follows it, at every site down the chain.
import sql { Row }
import server/db
import ./access
import ./books { Books }
import ./counting { Certificate, Garments, Quantity, Receipt, Ruling, Shipment, Times }
import ./fiber { Grams, LossPercent, Percent }
import ./floors { Floor, Floors, Schedule, Term }
import ./sites { Kind }

// A shipment, a certificate, a floor or a site. One statement reads them all, so that they're from
// the same moment.
data BooksRow is Row {
  id: Int,
  site_id: Int?,         // the sender, the certificate's holder, or the floor's target
  happened_at: Moment?,  // or the floor's start
  grams: Grams?,
  is_withdrawn: Bool?,  // Only a certificate has this.

  // Only a shipment has these.
  receiver_id: Int?,
  certified_percent: Percent?,
  loss_percent: LossPercent?,
  garments: Garments?,
  received_at: Moment?,
  received_grams: Grams?,
  received_percent: Percent?,
  received_garments: Garments?,
  ruled_grams: Grams?,
  ruled_garments: Garments?,
  ruled_shipped_at: Moment?,
  ruled_received_at: Moment?,

  kind: Kind?,  // the site's, or the floor's target

  // Only a floor has these.
  floor_percent: LossPercent?,
  floor_transfer_id: Int?,
  floor_ends_at: Moment?,
}

fn BooksRow.certificate(self) -> Certificate? {
  Certificate {
    id: @id,
    site: try @site_id,
    available_at: try @happened_at,
    grams: try @grams,
    is_withdrawn: try @is_withdrawn,
  }
}

fn BooksRow.shipment(self) -> Shipment? {
  Shipment {
    id: @id,
    sender: try @site_id,
    receiver: try @receiver_id,
    left_at: try @happened_at,
    sent: Quantity {
      certified_grams: fiber.certified_grams(try @grams, try @certified_percent),
      garments: try @garments,
    },
    loss: try @loss_percent,
    receipt: @receipt(),
    ruling: @ruling(),
  }
}

fn BooksRow.receipt(self) -> Receipt? {
  certified_grams = fiber.certified_grams(try @received_grams, try @received_percent)
  Receipt {
    at: try @received_at,
    quantity: Quantity { certified_grams, garments: try @received_garments },
  }
}

fn BooksRow.ruling(self) -> Ruling? {
  quantity = Quantity { certified_grams: try @ruled_grams, garments: try @ruled_garments }
  Ruling { quantity, times: @ruled_times() }
}

fn BooksRow.ruled_times(self) -> Times? {
  Times { shipped_at: try @ruled_shipped_at, received_at: try @ruled_received_at }
}

// A receipt that has no shipment is left out, since it counts for nothing. So is a floor whose
// shipment was voided, or it would pass to the transfer's next one.
fn all_rows() -> sql.Rows<BooksRow> {
  declarations = access.standing_declarations()
  """
    select t.id, t.sender_id as site_id, s.happened_at, s.grams, null as is_withdrawn,
      t.receiver_id, s.certified_percent, s.loss_percent, s.garments,
      r.happened_at as received_at, r.grams as received_grams,
      r.certified_percent as received_percent, r.garments as received_garments,
      g.certified_grams as ruled_grams, g.garments as ruled_garments,
      g.shipped_at as ruled_shipped_at, g.received_at as ruled_received_at,
      null as kind, null::numeric(4, 2) as floor_percent, null::bigint as floor_transfer_id,
      null::timestamptz as floor_ends_at
    from {access.every_transfer()} t
    join {declarations} s on s.transfer_id = t.id and s.side = 'shipment'
    left join {declarations} r on r.transfer_id = t.id and r.side = 'receipt'
    left join {access.current_rulings()} g on g.shipment_id = s.id and g.receipt_id = r.id
    union all
    select id, site_id, available_at, grams, withdrawn_at is not null,
      null, null, null, null, null, null, null, null, null, null, null, null, null, null, null, null
    from {access.every_certificate()}
    union all
    select f.id, f.site_id, f.starts_at, null, null,
      null, null, null, null, null, null, null, null, null, null, null, null,
      f.kind, f.loss_percent, s.transfer_id, f.ends_at
    from {access.standing_floors()} f
    left join {declarations} s on s.id = f.shipment_id
    where f.shipment_id is null or s.id is not null
    union all
    select id, null, null, null, null,
      null, null, null, null, null, null, null, null, null, null, null, null, kind, null, null, null
    from {access.sites()}
    """
}

// The rows that have been read so far.
type Gathered {
  kinds: Map<Int, Kind> = Map(),
  certificates: Map<Int, Certificate> = Map(),
  shipments: Map<Int, Shipment> = Map(),
  floors: Floors = Floors {},
}
  claim every id, certificate in @certificates { certificate.id == id }
  claim every id, shipment in @shipments { shipment.id == id }

fn Gathered.add(edit self, row: BooksRow) {
  if row.certificate() is some(certificate) {
    @certificates[certificate.id] = certificate
  } else if row.floor_percent is some(loss) {
    add_floor(edit @floors, Floor { id: row.id, loss }, row)
  } else if row.kind is some(kind) {
    @kinds[row.id] = kind
  } else {
    shipment = row.shipment() else panic("the tables give a shipment all of its figures")
    @shipments[shipment.id] = shipment
  }
}

fn add_floor(edit floors: Floors, floor: Floor, row: BooksRow) {
  if row.floor_transfer_id is some(transfer) {
    floors.of_shipment[transfer] = floor
    return
  }

  starts_at = row.happened_at else panic("the table gives any other floor a start")
  term = Term { floor, starts_at, ends_at: row.floor_ends_at }
  if row.kind is some(kind) {
    floors.of_kind.get_or_insert(kind, Schedule()).add(term)
  } else {
    site = row.site_id else panic("the table gives a floor a target")
    floors.of_site.get_or_insert(site, Schedule()).add(term)
  }
}

// The rows come in batches, and the core serves other requests between those.
pub fn load() -> Books {
  var gathered = Gathered {}
  db.each_batch<BooksRow>("select * from {all_rows()} books", rows => {
    for row in rows { gathered.add(row) }
  })

  Gathered { kinds, certificates, shipments, floors } = take gathered
  Books(kinds, certificates, shipments, floors)
}
