// The books as they are at one moment, and the ledger that they give. Each file in reports/ starts
// from that ledger.
part proofs/floors, proofs/ruled_times, proofs/withdrawal

import ./counting { Certificate, Shipment }
import ./fiber
import ./floors { Floor, Floors }
import ./ledger { Entry, Event, Ledger }
import ./sites { Kind }

// What's Frozen is shared with the books as they might have been. In a request, each edit of a
// Frozen would copy all of it, so the parts are filled in before they're put together.
pub type Books {
  pub readonly kinds: Frozen<Map<Int, Kind>>,  // by site
  pub readonly certificates: Certificates,
  pub readonly shipments: Frozen<Shipments>,
  pub readonly floors: Frozen<Floors>,
}

pub fn Books.new(
  take kinds: Map<Int, Kind>,
  take certificates: Certificates,
  take shipments: Shipments,
  take floors: Floors,
) -> Books {
  claim result.certificates == old certificates and result.shipments.value == old shipments
  claim result.kinds.value == old kinds and identical(result.floors.value, old floors)

  Books {
    kinds: Frozen.of(kinds),
    certificates,
    shipments: Frozen.of(shipments),
    floors: Frozen.of(floors),
  }
}

pub fn Books.higher_floor_of(self, shipment: Shipment) -> Floor? {
  shipment.higher_floor(@floors.value, @kinds.value.get(shipment.sender))
}

pub fn Books.departure_of(self, shipment: Shipment) -> Event {
  shipment.departure(@floors.value, @kinds.value.get(shipment.sender))
}

// ## Certificates and shipments, each by its own id

pub type Certificates { pub readonly by_id: Map<Int, Certificate> = Map() }
  claim every id, certificate in @by_id { certificate.id == id }

pub fn Certificates.new() -> Certificates { Certificates {} }

pub fn Certificates.add(edit self, certificate: Certificate) {
  @by_id[certificate.id] = certificate
}

pub type Shipments { pub readonly by_id: Map<Int, Shipment> = Map() }
  claim every id, shipment in @by_id { shipment.id == id }

pub fn Shipments.new() -> Shipments { Shipments {} }

pub fn Shipments.add(edit self, shipment: Shipment) { @by_id[shipment.id] = shipment }

// ## From the books to their ledger

// Whether that's one of the books' certificates, departures or arrivals.
pub spec fn Books.has(self, event: Event) -> Bool {
  match event.action {
    :certify(_) =>
      @certificates.by_id.get(event.id) is some(certificate) and certificate.event() == event
    :ship(_, _) => @shipments.by_id.get(event.id) is some(shipment)
      and shipment.departure(@floors.value, @kinds.value.get(shipment.sender)) == event
    :receive(_) =>
      @shipments.by_id.get(event.id) is some(shipment) and shipment.arrival() == some(event)
  }
}

// Whether those entries have each of the books' events exactly once, in order, and nothing else.
pub spec fn Books.are_kept_in(self, entries: [Entry]) -> Bool {
  events = ledger.events_in(entries)
  ledger.adds_up(entries)
    and ledger.is_strictly_ordered(events)
    and every event: Event { events.has(event) == @has(event) }
}

pub spec fn Books.standing_grams(self) -> Int {
  @certificates.by_id.values().sum(each => if each.is_withdrawn { 0 } else { each.grams })
}

pub fn Books.events(self) -> List<Event> {
  claim result.sum(ledger.certified) == @standing_grams()
  claim every event: Event { result.has(event) == @has(event) }
  claim result.all_distinct(event => event.place())

  var events = List<Event>()
  events.reserve(@certificates.by_id.size + 2 * @shipments.by_id.size)
  for _, certificate in @certificates.by_id {
    invariant every event: Event {
      events.has(event) == (@has(event) and event.action is :certify(_) and not _rest.has(event.id))
    }

    invariant events.all_distinct(event => event.place())

    events.push(certificate.event())
  }

  for _, shipment in @shipments.by_id {
    invariant every event: Event {
      events.has(event)
        == (@has(event) and (event.action is :certify(_) or not _rest.has(event.id)))
    }

    invariant events.all_distinct(event => event.place())

    events.push(@departure_of(shipment))
    if shipment.arrival() is some(arrival) { events.push(arrival) }
  }

  events
}

// Whether an event is in time to bear on a departure. This is README.md's rule, so it doesn't look
// at the turns that the events were given.
spec fn Books.comes_before(self, event: Event, departure: Event) -> Bool {
  if event.at != departure.at { return event.at < departure.at }
  match event.action {
    :certify(_) => true
    :ship(_, _) => event.id < departure.id
    :receive(_) =>
      @shipments.by_id.get(event.id) is some(goods) and goods.shipped_at() < departure.at
  }
}

// Every report starts from this.
pub fn Books.ledger(self) -> Ledger {
  claim @are_kept_in(result.entries)
  claim ledger.is_in_order(result.entries)

  // A shipment draws on all that came in time for it, and on nothing else.
  claim every j, departure in result.entries {
    every i, entry in result.entries {
      if departure.event.action is :ship(_, _) {
        (i < j) == @comes_before(entry.event, departure.event)
      }
    }
  }

  // The sites together hold no more than is on the certificates that still stand.
  claim result.entries.sum(entry => entry.added - entry.drawn) <= @standing_grams()

  ledger.replay(@events())
}

// ## What an entry's shipment adds to its sender's totals

pub spec fn Books.garments_claimed(self, entry: Entry) -> Int {
  shipment = @shipments.by_id.get(entry.event.id) else return 0
  if ledger.grams_claimed(entry) > 0 { shipment.claimed().garments } else { 0 }
}

pub spec fn Books.garments_supported(self, entry: Entry) -> Int {
  shipment = @shipments.by_id.get(entry.event.id) else return 0
  if entry.event.action is :ship(_, _) { shipment.supported_garments(entry.supported) } else { 0 }
}

// The floor of that entry's shipment, if it's above the declared loss.
pub spec fn Books.understated_by(self, entry: Entry) -> Floor? {
  if entry.event.action is not :ship(_, _) { return none }
  shipment = try @shipments.by_id.get(entry.event.id)
  shipment.higher_floor(@floors.value, @kinds.value.get(shipment.sender))
}

// ## The books as they might have been

// Whether these are the `other` books, with that certificate standing or withdrawn as it says.
pub spec fn Books.differ_only_in(self, other: Books, certificate: Int, is_withdrawn: Bool) -> Bool {
  @kinds.value == other.kinds.value
    and @shipments.by_id == other.shipments.by_id
    and identical(@floors.value, other.floors.value)
    and every id: Int {
      @certificates.by_id.get(id)
        == other.certificates.by_id.get(id)
          .map(each => if id == certificate { Certificate { ..each, is_withdrawn } } else { each })
    }
}

// The books as they would be if that certificate stood, or if it were withdrawn.
pub fn Books.supposing(self, certificate: Int, is_withdrawn: Bool) -> Books {
  claim result.differ_only_in(self, certificate, is_withdrawn)

  var certificates = copy @certificates
  if edit certificates.by_id.get(certificate) is some(found) { found.is_withdrawn = is_withdrawn }
  Books { kinds: @kinds, certificates, shipments: @shipments, floors: @floors }
}

pub fn Books.without_floors(self) -> Books {
  claim result.lack_floors_of(self)

  Books { ..self, floors: Frozen.of(Floors {}) }
}
