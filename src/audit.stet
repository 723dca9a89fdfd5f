// What the books show: each site's totals, and its ledger line by line.
import json { Json }
import ./counting { Certificate, Shipment }
import ./ledger { Entry, Event }

pub data Books {
  certificates: List<Certificate>,
  shipments: Map<Int, Shipment>,  // by their ids
}

fn Books.events(self) -> List<Event> {
  var events = @certificates.map(certificate => certificate.event())
  for _, shipment in @shipments {
    events.push(shipment.departure())
    if shipment.arrival() is some(arrival) { events.push(arrival) }
  }

  events
}

// ## Totals

// What came in is what's left, plus what was lost in production, plus what supported shipments.
pub data Totals is Json {
  site_id: Int,
  balance_grams: Int = 0,
  received_grams: Int = 0,
  lost_grams: Int = 0,
  claimed_grams: Int = 0,
  supported_grams: Int = 0,
  claimed_garments: Int = 0,
  supported_garments: Int = 0,
}

pub fn Books.totals(self, sites: [Int]) -> List<Totals> {
  var by_site = Map.of(sites, site_id => (site_id, Totals { site_id }))
  for entry in ledger.replay(@events()).entries {
    edit totals = by_site.get(entry.event.site) else continue
    totals.balance_grams = entry.balance
    totals.received_grams += entry.added

    :ship(claimed, _) = entry.event.action else continue
    totals.lost_grams += entry.drawn - entry.supported
    totals.claimed_grams += claimed
    totals.supported_grams += entry.supported

    // Garments with no certified fiber in them aren't claimed as certified.
    shipment = @shipments[entry.event.id]
    if claimed > 0 { totals.claimed_garments += shipment.claimed().garments }
    totals.supported_garments += shipment.supported_garments(entry.supported)
  }

  by_site.values()
}

// ## One site's ledger

pub data CertificateLine { certificate_id: Int, at: Moment, added_grams: Int, balance_grams: Int }

pub data ReceiptLine {
  transfer_id: Int,
  at: Moment,
  counted_grams: Int,
  added_grams: Int,  // less than counted, if the sender couldn't support it
  balance_grams: Int,
}

pub data ShipmentLine {
  transfer_id: Int,
  at: Moment,
  claimed_grams: Int,
  supported_grams: Int,
  lost_grams: Int,
  balance_grams: Int,
}

pub type Line = certificate(CertificateLine) | receipt(ReceiptLine) | shipment(ShipmentLine)
pub Line is Json { tag = :member("type") }

fn line_of(entry: Entry) -> Line {
  (id, at, balance_grams) = (entry.event.id, entry.event.at, entry.balance)
  match entry.event.action {
    :certify(_) => :certificate(CertificateLine {
      certificate_id: id,
      at,
      added_grams: entry.added,
      balance_grams,
    })
    :receive(counted_grams) => :receipt(ReceiptLine {
      transfer_id: id,
      at,
      counted_grams,
      added_grams: entry.added,
      balance_grams,
    })
    :ship(claimed_grams, _) => :shipment(ShipmentLine {
      transfer_id: id,
      at,
      claimed_grams,
      supported_grams: entry.supported,
      lost_grams: entry.drawn - entry.supported,
      balance_grams,
    })
  }
}

pub fn Books.lines(self, site: Int) -> List<Line> {
  ledger.replay(@events()).entries.filter(entry => entry.event.site == site).map(line_of)
}
