// Reads the books from the database. Balances aren't stored, since a late declaration, a ruling or
// a withdrawal can change every one that follows it, at every site down the chain.
import sql { Row }
import server/db
import ./access
import ./books { Books, Certificates, Shipments }
import ./counting { Certificate, Garments, Quantity, Receipt, Ruling, Shipment, Times }
import ./fiber { Grams, LossPercent, Percent }
import ./floors { Floor, Floors, TargetedFloor, Term }
import ./sites { Kind }

// The rows come in batches, and the core serves other requests between those.
pub fn load() -> Books {
  var kinds = Map<Int, Kind>(), floors = Floors {}
  var certificates = Certificates(), shipments = Shipments()
  db.each_batch<BooksRow>("select * from {all_rows()} books", rows => {
    for BooksRow { source, id, site, certificate, floor, shipment } in rows {
      match source {
        :site => kinds[id] = site.kind else panic("a site has a kind")
        :certificate =>
          certificates.add(certificate.read(id) else panic("a certificate has its figures"))
        :floor => floors.add(floor.read(id) else panic("a floor has a loss and one target"))
        :shipment => shipments.add(shipment.read(id) else panic("a shipment has its figures"))
      }
    }
  })

  Books(kinds, certificates, shipments, floors)
}

// A report has to see the books at one moment, and only a single statement can be read in batches
// from one snapshot. So every source's rows come in one union. The shipments go first, so that
// Postgres starts its parallel workers at once.
fn all_rows() -> sql.Rows<BooksRow> {
  """
    select * from {shipment_rows()} shipments
    union all select * from {certificate_rows()} certificates
    union all select * from {floor_rows()} floors
    union all select * from {site_rows()} sites
    """
}

type Source = site | certificate | floor | shipment
Source is Row

// Each source has a group of columns to itself. A row fills in its own, and has the others' blanks.
data BooksRow is Row {
  source: Source,
  id: Int,
  site: SiteColumns,
  certificate: CertificateColumns,
  floor: FloorColumns,
  shipment: ShipmentColumns,
}

// ## Sites

data SiteColumns is Row { kind: Kind? }

const blank_site: Sql = "null::text as kind"

fn site_rows() -> sql.Rows<BooksRow> {
  """
    select 'site' as source, id, kind, {blank_certificate}, {blank_floor}, {blank_shipment}
    from {access.sites()}
    """
}

// ## Certificates

data CertificateColumns is Row {
  holder_id: Int?,
  available_at: Moment?,
  certificate_grams: Grams?,
  is_withdrawn: Bool?,
}

const blank_certificate: Sql = """
  null::bigint as holder_id, null::timestamptz as available_at, null::bigint as certificate_grams,
  null::boolean as is_withdrawn
  """

fn certificate_rows() -> sql.Rows<BooksRow> {
  """
    select 'certificate' as source, id, {blank_site},
      site_id as holder_id, available_at, grams as certificate_grams,
      withdrawn_at is not null as is_withdrawn,
      {blank_floor}, {blank_shipment}
    from {access.every_certificate()}
    """
}

fn CertificateColumns.read(self, id: Int) -> Certificate? {
  Certificate {
    id,
    site: try @holder_id,
    available_at: try @available_at,
    grams: try @certificate_grams,
    is_withdrawn: try @is_withdrawn,
  }
}

// ## Floors

// The table gives a floor exactly one target, and a start unless that's a shipment.
data FloorColumns is Row {
  floor_percent: LossPercent?,
  target_kind: Kind?,
  target_site_id: Int?,
  target_transfer_id: Int?,
  starts_at: Moment?,
  ends_at: Moment?,
}

const blank_floor: Sql = """
  null::numeric(4, 2) as floor_percent,
  null::text as target_kind, null::bigint as target_site_id, null::bigint as target_transfer_id,
  null::timestamptz as starts_at, null::timestamptz as ends_at
  """

// A floor whose shipment was voided is left out, or it would pass to the transfer's next one. A
// left join would say the same, but Postgres is slower at it on large books.
fn floor_rows() -> sql.Rows<BooksRow> {
  """
    select 'floor' as source, id, {blank_site}, {blank_certificate},
      loss_percent as floor_percent,
      kind as target_kind, site_id as target_site_id, transfer_id as target_transfer_id,
      starts_at, ends_at,
      {blank_shipment}
    from (
      select f.*, null::bigint as transfer_id from {access.standing_floors()} f
      where f.shipment_id is null
      union all
      select f.*, s.transfer_id from {access.standing_floors()} f
      join {access.standing_declarations()} s on s.id = f.shipment_id and s.side = 'shipment'
    ) floors
    """
}

fn FloorColumns.read(self, id: Int) -> TargetedFloor? {
  floor = Floor { id, loss: try @floor_percent }
  match (@target_kind, @target_site_id, @target_transfer_id) {
    (some(kind), none, none) => :kind(kind, try @term(floor))
    (none, some(site), none) => :site(site, try @term(floor))
    (none, none, some(transfer)) => :shipment(transfer, floor)
    else => none
  }
}

fn FloorColumns.term(self, floor: Floor) -> Term? {
  Term { floor, starts_at: try @starts_at, ends_at: @ends_at }
}

// ## Shipments, each with any receipt and ruling

data ShipmentColumns is Row {
  sender_id: Int?,
  receiver_id: Int?,
  loss_percent: LossPercent?,

  sent_at: Moment?,
  sent_grams: Grams?,
  sent_percent: Percent?,
  sent_garments: Garments?,

  // There's a receipt just if it has this time. Each of its figures is null if it agrees with the
  // sender's, as most do, since a null is quicker to read.
  received_at: Moment?,
  disputed_grams: Grams?,
  disputed_percent: Percent?,
  disputed_garments: Garments?,

  ruled_grams: Grams?,
  ruled_garments: Garments?,
  ruled_shipped_at: Moment?,
  ruled_received_at: Moment?,
}

const blank_shipment: Sql = """
  null::bigint as sender_id, null::bigint as receiver_id, null::numeric(4, 2) as loss_percent,
  null::timestamptz as sent_at, null::bigint as sent_grams,
  null::numeric(5, 2) as sent_percent, null::bigint as sent_garments,
  null::timestamptz as received_at, null::bigint as disputed_grams,
  null::numeric(5, 2) as disputed_percent, null::bigint as disputed_garments,
  null::bigint as ruled_grams, null::bigint as ruled_garments,
  null::timestamptz as ruled_shipped_at, null::timestamptz as ruled_received_at
  """

// A receipt that has no shipment is left out, since it counts for nothing.
fn shipment_rows() -> sql.Rows<BooksRow> {
  declarations = access.standing_declarations()
  """
    select 'shipment' as source, t.id, {blank_site}, {blank_certificate}, {blank_floor},
      t.sender_id, t.receiver_id, s.loss_percent,
      s.happened_at as sent_at, s.grams as sent_grams,
      s.certified_percent as sent_percent, s.garments as sent_garments,
      r.happened_at as received_at, nullif(r.grams, s.grams) as disputed_grams,
      nullif(r.certified_percent, s.certified_percent) as disputed_percent,
      nullif(r.garments, s.garments) as disputed_garments,
      g.certified_grams as ruled_grams, g.garments as ruled_garments,
      g.shipped_at as ruled_shipped_at, g.received_at as ruled_received_at
    from {access.every_transfer()} t
    join {declarations} s on s.transfer_id = t.id and s.side = 'shipment'
    left join {declarations} r on r.transfer_id = t.id and r.side = 'receipt'
    left join {access.current_rulings()} g on g.shipment_id = s.id and g.receipt_id = r.id
    """
}

fn ShipmentColumns.read(self, id: Int) -> Shipment? {
  Shipment {
    id,
    sender: try @sender_id,
    receiver: try @receiver_id,
    declared_departure: try @sent_at,
    sent: Quantity {
      certified_grams: fiber.certified_grams(try @sent_grams, try @sent_percent),
      garments: try @sent_garments,
    },
    loss: try @loss_percent,
    receipt: @receipt(),
    ruling: @ruling(),
  }
}

fn ShipmentColumns.receipt(self) -> Receipt? {
  declared_arrival = try @received_at
  grams = try (@disputed_grams else @sent_grams)
  percent = try (@disputed_percent else @sent_percent)
  garments = try (@disputed_garments else @sent_garments)
  Receipt {
    declared_arrival,
    quantity: Quantity { certified_grams: fiber.certified_grams(grams, percent), garments },
  }
}

fn ShipmentColumns.ruling(self) -> Ruling? {
  quantity = Quantity { certified_grams: try @ruled_grams, garments: try @ruled_garments }
  Ruling { quantity, times: @ruled_times() }
}

fn ShipmentColumns.ruled_times(self) -> Times? {
  Times { shipped_at: try @ruled_shipped_at, received_at: try @ruled_received_at }
}
