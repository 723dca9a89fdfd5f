// What the books show: each site's totals and ledger, the deliveries of garments, where claims
// first exceed supply, what rests on a certificate, and what the floors take away.
part proofs/floors, proofs/ruled_times, proofs/withdrawal

import json { Json }
import ./counting { Certificate, Garments, Shipment }
import ./fiber { Grams, LossPercent }
import ./floors { Floor, Floors }
import ./ledger { Entry, Event, Ledger }

// Each by its id.
pub type Books {
  pub readonly certificates: Map<Int, Certificate>,
  pub readonly shipments: Frozen<Map<Int, Shipment>>,  // so that `supposing` needn't copy them
  pub readonly floors: Frozen<Floors>,
}
  claim every id, certificate in @certificates { certificate.id == id }
  claim every id, shipment in @shipments.value { shipment.id == id }

pub fn Books.new(
  take certificates: Map<Int, Certificate>,
  take shipments: Map<Int, Shipment>,
  take floors: Floors,
) -> Books {
  proved require every id, certificate in certificates { certificate.id == id }
  proved require every id, shipment in shipments { shipment.id == id }
  claim result.certificates == old certificates and result.shipments.value == old shipments
  claim identical(result.floors.value, old floors)

  Books { certificates, shipments: Frozen.of(shipments), floors: Frozen.of(floors) }
}

// ## From the books to their ledger

// Whether that's one of the books' certificates, departures or arrivals.
pub spec fn Books.has(self, event: Event) -> Bool {
  match event.action {
    :certify(_) => @certificates.get(event.id) is some(certificate) and certificate.event() == event
    :ship(_, _) => @shipments.value.get(event.id) is some(shipment)
      and shipment.departure(@floors.value) == event
    :receive(_) =>
      @shipments.value.get(event.id) is some(shipment) and shipment.arrival() == some(event)
  }
}

// Whether those entries have each of the books' events exactly once, in order, and nothing else.
pub spec fn Books.are_kept_in(self, entries: [Entry]) -> Bool {
  events = ledger.events_in(entries)
  ledger.adds_up(entries)
    and ledger.is_strictly_ordered(events)
    and every event: Event { events.has(event) == @has(event) }
}

spec fn Books.standing_grams(self) -> Int {
  @certificates.values().sum(each => if each.is_withdrawn { 0 } else { each.grams })
}

fn Books.events(self) -> List<Event> {
  claim result.sum(ledger.certified) == @standing_grams()
  claim every event: Event { result.has(event) == @has(event) }
  claim result.all_distinct(event => event.place())

  var events = List<Event>()
  for _, certificate in @certificates {
    invariant every event: Event {
      events.has(event) == (@has(event) and event.action is :certify(_) and not _rest.has(event.id))
    }

    invariant events.all_distinct(event => event.place())

    events.push(certificate.event())
  }

  for _, shipment in @shipments.value {
    invariant every event: Event {
      events.has(event)
        == (@has(event) and (event.action is :certify(_) or not _rest.has(event.id)))
    }

    invariant events.all_distinct(event => event.place())

    events.push(shipment.departure(@floors.value))
    if shipment.arrival() is some(arrival) { events.push(arrival) }
  }

  events
}

// Whether an event is in time to bear on a departure. This is NOTES.md's rule, so it doesn't look
// at the turns that the events were given.
spec fn Books.comes_before(self, event: Event, departure: Event) -> Bool {
  if event.at != departure.at { return event.at < departure.at }
  match event.action {
    :certify(_) => true
    :ship(_, _) => event.id < departure.id
    :receive(_) =>
      @shipments.value.get(event.id) is some(goods) and goods.shipped_at() < departure.at
  }
}

// Every report starts from this.
pub fn Books.ledger(self) -> Ledger {
  claim @are_kept_in(result.entries)
  claim ledger.is_in_order(result.entries)

  // A shipment draws on all that came in time for it, and on nothing else.
  claim every j, departure in result.entries {
    every i, entry in result.entries {
      if departure.event.action is :ship(_, _) {
        (i < j) == @comes_before(entry.event, departure.event)
      }
    }
  }

  // The sites together hold no more than is on the certificates that still stand.
  claim result.entries.sum(entry => entry.added - entry.drawn) <= @standing_grams()

  ledger.replay(@events())
}

// ## What an entry's shipment adds to its sender's totals

pub spec fn Books.garments_claimed(self, entry: Entry) -> Int {
  shipment = @shipments.value.get(entry.event.id) else return 0
  if ledger.grams_claimed(entry) > 0 { shipment.claimed().garments } else { 0 }
}

pub spec fn Books.garments_supported(self, entry: Entry) -> Int {
  shipment = @shipments.value.get(entry.event.id) else return 0
  if entry.event.action is :ship(_, _) { shipment.supported_garments(entry.supported) } else { 0 }
}

// The floor of that entry's shipment, if it's above the declared loss.
pub spec fn Books.understated_by(self, entry: Entry) -> Floor? {
  if entry.event.action is not :ship(_, _) { return none }
  (try @shipments.value.get(entry.event.id)).higher_floor(@floors.value)
}

// ## Where claims first exceed supply

pub data Shortfall is Json {
  transfer_id: Int,
  at: Moment,
  available_grams: Int,  // the site's balance as the shipment left, before its production loss
  claimed_grams: Int,
  supported_grams: Int,
}

pub data ShortSite is Json {
  site_id: Int,
  unsupported_grams: Int,  // of all of its shipments, since the first may be the least of them
  first: Shortfall,

  // The first that there would be even if every supplier had supported all that counts. Without
  // one, the site's own books add up, and the fault is further up the chain.
  first_own: Shortfall?,
}

fn shortfall_in(entry: Entry) -> Shortfall? {
  claim (result is not none) == is_short(entry)
  claim if result is some(found) {
    found.transfer_id == entry.event.id and found.at == entry.event.at
  }

  :ship(claimed, _) = entry.event.action else return none
  if entry.supported >= claimed { return none }
  Shortfall {
    transfer_id: entry.event.id,
    at: entry.event.at,
    available_grams: entry.balance + entry.drawn,
    claimed_grams: claimed,
    supported_grams: entry.supported,
  }
}

spec fn is_short(entry: Entry) -> Bool {
  entry.event.action is :ship(claimed, _) and entry.supported < claimed
}

// Whether that entry is a shipment which needed more than its sender then had.
spec fn lacked_fiber(entries: [Entry], at: Int) -> Bool {
  entry = entries.get(at) else return false
  entry.event.action is :ship(claimed, loss)
    and not fiber.can_make(ledger.held(entries[..at], entry.event.site), claimed, loss)
}

// Whether that's the site's first such shipment, with what it had, claimed and could support.
spec fn Shortfall.is_first(self, site: Int, entries: [Entry], at: Int) -> Bool {
  entry = entries.get(at) else return false
  event = entry.event
  event.site == site
    and lacked_fiber(entries, at)
    and (every i in 0..at {
      if entries[i].event.site == site { not lacked_fiber(entries, i) }
    })
    and (@transfer_id, @at) == (event.id, event.at)
    and @available_grams == ledger.held(entries[..at], site)
    and event.action is :ship(claimed, loss)
    and @claimed_grams == claimed
    and fiber.can_make(@available_grams, @supported_grams, loss)
    and not fiber.can_make(@available_grams, @supported_grams + 1, loss)
}

// By site, and earliest first.
fn first_in(entries: [Entry]) -> Map<Int, Shortfall> {
  proved require ledger.is_in_order(entries), ledger.adds_up(entries)
  claim every at, entry in entries {
    if lacked_fiber(entries, at) { result.has(entry.event.site) }
  }

  claim every site, first in result {
    any at in 0..entries.size { first.is_first(site, entries, at) }
  }

  // No site that was short is missed, and none was short any earlier.
  claim every entry in entries {
    if is_short(entry) {
      result.get(entry.event.site) is some(first) and first.at <= entry.event.at
    }
  }

  // No site is accused unless that shipment of its own was short.
  claim every site, first in result {
    any entry in entries {
      is_short(entry)
        and entry.event.site == site
        and entry.event.id == first.transfer_id
        and entry.event.at == first.at
    }
  }

  var firsts = Map<Int, Shortfall>()
  for at, entry in entries {
    proof ledger.each_is_right(entries, at)
    if firsts.has(entry.event.site) { continue }
    if shortfall_in(entry) is some(found) { firsts[entry.event.site] = found }
  }

  firsts
}

// The claimed grams in the site's totals, less the supported.
spec fn left_unsupported(entries: [Entry], site: Int) -> Int {
  own = entries.filter(entry => entry.event.site == site)
  own.sum(ledger.grams_claimed) - own.sum(entry => entry.supported)
}

// For each site that has shipped anything.
fn unsupported_in(entries: [Entry]) -> Map<Int, Int> {
  proved require ledger.adds_up(entries)
  claim every site: Int { (result.get(site) else 0) == left_unsupported(entries, site) }

  var grams = Map<Int, Int>()
  for done, entry in entries {
    invariant every site: Int {
      (grams.get(site) else 0) == left_unsupported(entries[..done], site)
    }

    proof ledger.each_is_right(entries, done)
    if entry.event.action is :ship(claimed, _) {
      grams.get_or_insert(entry.event.site, 0) += claimed - entry.supported
    }
  }

  grams
}

// Treats a receipt as if it came with a certificate of its own.
fn at_face_value(event: Event) -> Event {
  :receive(counted) = event.action else return event
  Event { ..event, action: :certify(counted) }
}

// Earliest first.
pub fn Books.short_sites(self) -> List<ShortSite> {
  // A site that didn't have enough is always listed.
  claim if @ledger() returns whole {
    every at, entry in whole.entries {
      if lacked_fiber(whole.entries, at) {
        any short in result { short.site_id == entry.event.site }
      }
    }
  }

  // One that had enough never is.
  claim if @ledger() returns whole {
    every short in result {
      any at in 0..whole.entries.size { short.first.is_first(short.site_id, whole.entries, at) }
    }
  }

  // Its row has all that it couldn't support, however small its first shortfall was.
  claim if @ledger() returns whole {
    every short in result {
      short.unsupported_grams == left_unsupported(whole.entries, short.site_id)
    }
  }

  own = first_in(ledger.replay(@events().map(at_face_value)).entries)
  entries = @ledger().entries
  unsupported = unsupported_in(entries)
  first_in(entries).map((site_id, first) => ShortSite {
    site_id,
    unsupported_grams: unsupported[site_id],
    first,
    first_own: own.get(site_id),
  })
}

// ## What rests on a certificate, and what the floors take away

pub data Affected is Json {
  transfer_id: Int,
  sender_id: Int,
  receiver_id: Int,
  at: Moment,
  grams_losing_support: Int,
  garments_losing_support: Int,
}

// Whether these are the `other` books, with that certificate standing or withdrawn as it says.
spec fn Books.differ_only_in(self, other: Books, certificate: Int, is_withdrawn: Bool) -> Bool {
  @shipments.value == other.shipments.value
    and identical(@floors.value, other.floors.value)
    and every id: Int {
      @certificates.get(id) == other.certificates.get(id)
        .map(each => if id == certificate { Certificate { ..each, is_withdrawn } } else { each })
    }
}

// The books as they would be if that certificate stood, or if it were withdrawn.
fn Books.supposing(self, certificate: Int, is_withdrawn: Bool) -> Books {
  claim result.differ_only_in(self, certificate, is_withdrawn)

  var certificates = copy @certificates
  if edit certificates.get(certificate) is some(found) { found.is_withdrawn = is_withdrawn }
  Books { certificates, shipments: @shipments, floors: @floors }
}

spec fn Books.garments_in(self, entries: [Entry]) -> Int {
  entries.sum(entry => @garments_supported(entry))
}

// Whether the rows add up to the shipments and the garments that lose support between two ledgers.
spec fn Books.is_lost_between(self, rows: [Affected], was: [Entry], now: [Entry]) -> Bool {
  now.size == was.size
    and rows.size == range_list(0, was.size).count(i => now[i].supported < was[i].supported)
    and rows.sum(each => each.garments_losing_support) == @garments_in(was) - @garments_in(now)
}

// The shipments that have less support without the certificate than with it, earliest first. The
// answer is the same before and after it's withdrawn.
pub fn Books.resting_on(self, certificate: Int) -> List<Affected> {
  // These are the report's two totals. `withdrawal_only_takes_away` shows that `without` is right.
  claim if @supposing(certificate, is_withdrawn: false).ledger() returns was
      and was.without(certificate) returns now {
    @is_lost_between(result, was.entries, now.entries)
  }

  standing = @supposing(certificate, is_withdrawn: false).ledger()
  left = Support(standing.without(certificate).entries)
  @losing_support(standing.entries, left)
}

fn Books.without_floors(self) -> Books {
  claim result.lack_floors_of(self)

  Books { certificates: @certificates, shipments: @shipments, floors: Frozen.of(Floors {}) }
}

// The shipments that have less support than they would with no floors, earliest first.
pub fn Books.lost_to_floors(self) -> List<Affected> {
  claim if @without_floors().ledger() returns was and @ledger() returns now {
    @is_lost_between(result, was.entries, now.entries)
  }

  left = Support(@ledger().entries)
  bare = @without_floors()
  unfloored = bare.ledger()
  proof floors_only_take_away(self, bare)
  @losing_support(unfloored.entries, left)
}

// All that a comparison needs of a ledger. Large books have no room to replay beside a whole one.
type Support { grams: List<Grams>, entries: ProofOnly<List<Entry>> }
  claim @grams == @entries.map(entry => entry.supported)

fn Support.new(entries: [Entry]) -> Support {
  claim result.entries == entries

  Support { grams: entries.map(entry => entry.supported), entries: proof_only(entries) }
}

fn Books.losing_support(self, was: [Entry], now: Support) -> List<Affected> {
  proved require ledger.adds_up(was),
    ledger.adds_up(now.entries),
    ledger.is_no_better(now.entries, was)
  claim @is_lost_between(result, was, now.entries)

  proof ledger.worse_gives_less(now.entries, was)
  var affected = List<Affected>()
  for i, entry in was {
    invariant affected.size
      == range_list(0, i).count(k => now.entries[k].supported < was[k].supported)
    invariant affected.sum(each => each.garments_losing_support)
      == @garments_in(was[..i]) - @garments_in(now.entries[..i])

    proof ledger.each_is_right(was, i)
    proof ledger.each_is_right(now.entries, i)
    (before, after) = (entry.supported, now.grams[i])
    if before == after { continue }
    shipment = @shipments.value[entry.event.id]
    affected.push(Affected {
      transfer_id: shipment.id,
      sender_id: shipment.sender,
      receiver_id: shipment.receiver,
      at: entry.event.at,
      grams_losing_support: before - after,
      garments_losing_support: shipment.supported_garments(before)
        - shipment.supported_garments(after),
    })
  }

  affected
}
