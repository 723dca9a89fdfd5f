// What the books show: each site's totals and ledger, where claims first exceed supply, and what
// rests on a certificate.
import json { Json }
import ./counting { Certificate, Shipment }
import ./ledger { Entry, Event }

pub data Books {
  certificates: List<Certificate>,
  shipments: Map<Int, Shipment>,  // by their ids
}

fn Books.events(self) -> List<Event> { events_of(@certificates, @shipments) }

fn events_of(certificates: [Certificate], shipments: Map<Int, Shipment>) -> List<Event> {
  var events = certificates.map(certificate => certificate.event())
  for _, shipment in shipments {
    events.push(shipment.departure())
    if shipment.arrival() is some(arrival) { events.push(arrival) }
  }

  events
}

// ## Totals

// What came in is what's left, plus what was lost in production, plus what supported shipments.
pub data Totals is Json {
  site_id: Int,
  balance_grams: Int = 0,
  received_grams: Int = 0,
  lost_grams: Int = 0,
  claimed_grams: Int = 0,
  supported_grams: Int = 0,
  claimed_garments: Int = 0,
  supported_garments: Int = 0,
}

pub fn Books.totals(self, sites: [Int]) -> List<Totals> {
  var by_site = Map.of(sites, site_id => (site_id, Totals { site_id }))
  for entry in ledger.replay(@events()).entries {
    edit totals = by_site.get(entry.event.site) else continue
    totals.balance_grams = entry.balance
    totals.received_grams += entry.added

    :ship(claimed, _) = entry.event.action else continue
    totals.lost_grams += entry.drawn - entry.supported
    totals.claimed_grams += claimed
    totals.supported_grams += entry.supported

    // Garments with no certified fiber in them aren't claimed as certified.
    shipment = @shipments[entry.event.id]
    if claimed > 0 { totals.claimed_garments += shipment.claimed().garments }
    totals.supported_garments += shipment.supported_garments(entry.supported)
  }

  by_site.values()
}

// ## One site's ledger

pub data CertificateLine { certificate_id: Int, at: Moment, added_grams: Int, balance_grams: Int }

pub data ReceiptLine {
  transfer_id: Int,
  at: Moment,
  counted_grams: Int,
  added_grams: Int,  // less than counted, if the sender couldn't support it
  balance_grams: Int,
}

pub data ShipmentLine {
  transfer_id: Int,
  at: Moment,
  claimed_grams: Int,
  supported_grams: Int,
  lost_grams: Int,
  balance_grams: Int,
}

pub type Line = certificate(CertificateLine) | receipt(ReceiptLine) | shipment(ShipmentLine)
pub Line is Json { tag = :member("type") }

fn line_of(entry: Entry) -> Line {
  (id, at, balance_grams) = (entry.event.id, entry.event.at, entry.balance)
  match entry.event.action {
    :certify(_) => :certificate(CertificateLine {
      certificate_id: id,
      at,
      added_grams: entry.added,
      balance_grams,
    })
    :receive(counted_grams) => :receipt(ReceiptLine {
      transfer_id: id,
      at,
      counted_grams,
      added_grams: entry.added,
      balance_grams,
    })
    :ship(claimed_grams, _) => :shipment(ShipmentLine {
      transfer_id: id,
      at,
      claimed_grams,
      supported_grams: entry.supported,
      lost_grams: entry.drawn - entry.supported,
      balance_grams,
    })
  }
}

pub fn Books.lines(self, site: Int) -> List<Line> {
  ledger.replay(@events()).entries.filter(entry => entry.event.site == site).map(line_of)
}

// ## Where claims first exceed supply

pub data Shortfall is Json {
  transfer_id: Int,
  at: Moment,
  available_grams: Int,  // the site's balance as the shipment left, before its production loss
  claimed_grams: Int,
  supported_grams: Int,
}

pub data ShortSite is Json {
  site_id: Int,
  first: Shortfall,

  // The first that there would be even if every supplier had supported all that counts. Without
  // one, the site's own books add up, and the fault is further up the chain.
  first_own: Shortfall?,
}

fn shortfall_in(entry: Entry) -> Shortfall? {
  claim (result is not none) == is_short(entry)
  claim if result is some(found) {
    found.transfer_id == entry.event.id and found.at == entry.event.at
  }

  :ship(claimed, _) = entry.event.action else return none
  if entry.supported >= claimed { return none }
  Shortfall {
    transfer_id: entry.event.id,
    at: entry.event.at,
    available_grams: entry.balance + entry.drawn,
    claimed_grams: claimed,
    supported_grams: entry.supported,
  }
}

spec fn is_short(entry: Entry) -> Bool {
  entry.event.action is :ship(claimed, _) and entry.supported < claimed
}

// By site, and earliest first.
fn first_shortfalls(events: [Event]) -> Map<Int, Shortfall> {
  first_in(ledger.replay(events).entries)
}

fn first_in(entries: [Entry]) -> Map<Int, Shortfall> {
  proved require ledger.is_in_order(entries)

  // No site that was short is missed, and none was short any earlier.
  claim every entry in entries {
    if is_short(entry) {
      result.get(entry.event.site) is some(first) and first.at <= entry.event.at
    }
  }

  // No site is accused unless that shipment of its own was short.
  claim every site, first in result {
    any entry in entries {
      is_short(entry)
        and entry.event.site == site
        and entry.event.id == first.transfer_id
        and entry.event.at == first.at
    }
  }

  var firsts = Map<Int, Shortfall>()
  for entry in entries {
    if firsts.has(entry.event.site) { continue }
    if shortfall_in(entry) is some(found) { firsts[entry.event.site] = found }
  }

  firsts
}

// Treats a receipt as if it came with a certificate of its own.
fn at_face_value(event: Event) -> Event {
  :receive(counted) = event.action else return event
  Event { ..event, action: :certify(counted) }
}

// Earliest first.
pub fn Books.short_sites(self) -> List<ShortSite> {
  events = @events()
  own = first_shortfalls(events.map(at_face_value))
  first_shortfalls(events)
    .map((site_id, first) => ShortSite { site_id, first, first_own: own.get(site_id) })
}

// ## What rests on a certificate

pub data Affected is Json {
  transfer_id: Int,
  sender_id: Int,
  receiver_id: Int,
  at: Moment,
  grams_losing_support: Int,
  garments_losing_support: Int,
}

// The shipments that have less support without the certificate than with it, earliest first. The
// answer is the same before and after it's withdrawn.
pub fn Books.resting_on(self, certificate: Int) -> List<Affected> {
  certificates = @certificates.map(each => Certificate {
    ..each,
    is_withdrawn: each.is_withdrawn and each.id != certificate,
  })

  standing = ledger.replay(events_of(certificates, @shipments))
  withdrawn = standing.without(certificate)

  var affected = List<Affected>()
  for i, entry in standing.entries {
    (before, after) = (entry.supported, withdrawn.entries[i].supported)
    if before == after { continue }
    shipment = @shipments[entry.event.id]
    affected.push(Affected {
      transfer_id: shipment.id,
      sender_id: shipment.sender,
      receiver_id: shipment.receiver,
      at: entry.event.at,
      grams_losing_support: before - after,
      garments_losing_support: shipment.supported_garments(before)
        - shipment.supported_garments(after),
    })
  }

  affected
}
