// The deliveries of garments from sewing factories to buyers, and what each reader sees of them.
import json { Json }
import ../access { Scope }
import ../books { Books }
import ../counting { Garments, Shipment }
import ../fiber { LossPercent }
import ../floors { Floor }
import ../ledger { Entry }

// ## Finding them

pub data Delivery {
  transfer_id: Int,
  sender_id: Int,
  receiver_id: Int,
  at: Moment,
  claimed_garments: Garments,
  supported_garments: Garments,
  floor: Floor?,  // if it's understated
  is_received: Bool,
}

// Whether that transfer has a standing shipment from a sewing factory to a buyer.
spec fn has_delivery(books: Books, transfer: Int) -> Bool {
  books.shipments.by_id.get(transfer) is some(shipment)
    and books.kinds.value.get(shipment.sender) == some(:sewing)
    and books.kinds.value.get(shipment.receiver) == some(:buyer)
}

// Whether the delivery is that entry's shipment, with the garments that it adds to a balance.
spec fn is_shown_by(books: Books, entry: Entry, delivery: Delivery) -> Bool {
  event = entry.event
  event.action is :ship(_, _)
    and books.shipments.by_id.get(event.id) is some(shipment)
    and (delivery.transfer_id, delivery.at) == (event.id, event.at)
    and (delivery.sender_id, delivery.receiver_id) == (shipment.sender, shipment.receiver)
    and delivery.claimed_garments == books.garments_claimed(entry)
    and delivery.supported_garments == books.garments_supported(entry)
    and delivery.floor == books.understated_by(entry)
    and delivery.is_received == (shipment.receipt is not none)
}

fn is_delivery(books: Books, shipment: Shipment) -> Bool {
  books.kinds.value.get(shipment.sender) is some(:sewing)
    and books.kinds.value.get(shipment.receiver) is some(:buyer)
}

fn delivery_in(books: Books, entry: Entry) -> Delivery? {
  claim (result is not none)
    == (entry.event.action is :ship(_, _) and has_delivery(books, entry.event.id))
  claim if result is some(delivery) { is_shown_by(books, entry, delivery) }

  :ship(claimed_grams, _) = entry.event.action else return none
  shipment = books.shipments.by_id[entry.event.id]
  if not is_delivery(books, shipment) { return none }
  Delivery {
    transfer_id: shipment.id,
    sender_id: shipment.sender,
    receiver_id: shipment.receiver,
    at: entry.event.at,
    claimed_garments: if claimed_grams > 0 { shipment.claimed().garments } else { 0 },
    supported_garments: shipment.supported_garments(entry.supported),
    floor: books.higher_floor_of(shipment),
    is_received: shipment.receipt is not none,
  }
}

// Declarations and rulings are refused otherwise.
spec fn only_deliveries_have_garments(books: Books) -> Bool {
  every id, shipment in books.shipments.by_id {
    has_delivery(books, id) or shipment.claimed().garments == 0
  }
}

// Whether those that the site sent have all of the garments in its own entries, as its totals do.
spec fn add_up_for(books: Books, site: Int, deliveries: [Delivery], entries: [Entry]) -> Bool {
  sent = deliveries.filter(each => each.sender_id == site)
  own = entries.filter(entry => entry.event.site == site)
  sent.sum(each => each.claimed_garments) == own.sum(entry => books.garments_claimed(entry))
    and sent.sum(each => each.supported_garments)
      == own.sum(entry => books.garments_supported(entry))
}

pub fn all_in(books: Books) -> List<Delivery> {
  // Each delivery is there exactly once, and nothing else is.
  claim result.all_distinct(each => each.transfer_id)
  claim every transfer: Int {
    result.any(each => each.transfer_id == transfer) == has_delivery(books, transfer)
  }

  claim if books.ledger() returns whole {
    every delivery in result {
      any entry in whole.entries { is_shown_by(books, entry, delivery) }
    }
  }

  claim if books.ledger() returns whole and only_deliveries_have_garments(books) {
    every site: Int { add_up_for(books, site, result, whole.entries) }
  }

  // Nobody is told to label more garments than were claimed.
  claim every delivery in result { delivery.supported_garments <= delivery.claimed_garments }

  entries = books.ledger().entries
  found = entries.filter_map(entry => delivery_in(books, entry))
  proof each_delivery_once(books, entries, found)
  prove if only_deliveries_have_garments(books) {
    every site: Int { add_up_for(books, site, found, entries) }
  } by {
    deliveries_add_up(books, entries, found)
  }

  found
}

// ## Listing them for a reader

pub data Listing is Json {
  transfer_id: Int,
  sender_id: Int,
  receiver_id: Int,

  // A buyer doesn't see these until it has declared its own figures, so it can't just copy them.
  at: Moment? = none,
  claimed_garments: Garments? = none,
  supported_garments: Garments? = none,

  // Only an understated shipment has these. A buyer never sees them, since the floor isn't its own,
  // and is the loss that its supplier was charged.
  floor_id: Int? = none,
  floor_percent: LossPercent? = none,
}

spec fn Listing.has_figures_of(self, delivery: Delivery) -> Bool {
  @at == delivery.at
    and @claimed_garments == delivery.claimed_garments
    and @supported_garments == delivery.supported_garments
}

spec fn Listing.has_no_figures(self) -> Bool {
  @at is none and @claimed_garments is none and @supported_garments is none
}

fn shown_in(scope: Scope, delivery: Delivery) -> Listing? {
  spec sees_all = scope is :every_site or scope == :one_site(delivery.sender_id)
  claim (result is not none) == (sees_all or scope == :one_site(delivery.receiver_id))
  claim if result is some(row) {
    (row.transfer_id, row.sender_id, row.receiver_id)
        == (delivery.transfer_id, delivery.sender_id, delivery.receiver_id)
      and (if sees_all or delivery.is_received {
        row.has_figures_of(delivery)
      } else {
        row.has_no_figures()
      })
      and row.floor_id == (if sees_all { delivery.floor?.id } else { none })
      and row.floor_percent == (if sees_all { delivery.floor?.loss } else { none })
  }

  Delivery { transfer_id, sender_id, receiver_id, floor, .. } = delivery
  bare = Listing { transfer_id, sender_id, receiver_id }
  with_figures = Listing {
    ..bare,
    at: delivery.at,
    claimed_garments: delivery.claimed_garments,
    supported_garments: delivery.supported_garments,
  }

  if scope is :one_site(site) and site != sender_id {
    if site != receiver_id { return none }
    return if delivery.is_received { with_figures } else { bare }
  }

  Listing { ..with_figures, floor_id: floor?.id, floor_percent: floor?.loss }
}

fn Listing.is_unsupported(self) -> Bool {
  @supported_garments is some(supported)
    and @claimed_garments is some(claimed)
    and supported < claimed
}

// Earliest first, and then those whose time is hidden. Ties go by id.
spec fn Listing.may_come_before(self, other: Listing) -> Bool {
  if @at == other.at { return @transfer_id <= other.transfer_id }
  @at is some(own) and (other.at is not some(others) or own < others)
}

fn Listing.place(self) -> (Bool, Moment, Int) {
  (@at is none, @at else Moment.from_seconds(0), @transfer_id)
}

spec fn has_garments_of(site: Int, rows: [Listing], all: [Delivery]) -> Bool {
  shown = rows.filter(row => row.sender_id == site)
  sent = all.filter(each => each.sender_id == site)
  shown.sum(row => row.claimed_garments else 0) == sent.sum(each => each.claimed_garments)
    and shown.sum(row => row.supported_garments else 0) == sent.sum(each => each.supported_garments)
}

// The order and the filter go by what's shown, so that neither gives away what's hidden.
pub fn list(all: [Delivery], scope: Scope, only_unsupported: Bool) -> List<Listing> {
  spec visible = all.filter_map(delivery => shown_in(scope, delivery))
  claim if only_unsupported {
    is_permutation(
      result,
      visible.filter(row => (row.supported_garments else 0) < (row.claimed_garments else 0)),
    )
  } else {
    is_permutation(result, visible)
  }

  claim every j in 0..result.size {
    every i in 0..j { result[i].may_come_before(result[j]) }
  }

  // An auditor misses none, and gets none twice.
  claim if scope is :every_site and not only_unsupported {
    is_permutation(result.map(row => row.transfer_id), all.map(each => each.transfer_id))
  }

  // A factory's rows have all of its garments, in its own list and in an auditor's.
  claim every site: Int {
    if not only_unsupported and (scope is :every_site or scope == :one_site(site)) {
      has_garments_of(site, result, all)
    }
  } by {
    if not only_unsupported and (scope is :every_site or scope == :one_site(site)) {
      senders_garments_are_shown(all, scope, site)
      order_keeps_garments(site, result, visible, all)
    }
  }

  // A site learns of no other site's deliveries, and of no floor but on its own shipments.
  claim if scope is :one_site(site) {
    every row in result {
      row.sender_id == site
        or (row.receiver_id == site and row.floor_id is none and row.floor_percent is none)
    }
  }

  var shown = all.filter_map(delivery => shown_in(scope, delivery))
  if only_unsupported { shown.retain(each => each.is_unsupported()) }
  shown.sort_by(each => each.place())
  shown
}

// ## Lemmas

// Whether there's a delivery for each entry that ships one, in order.
spec fn are_listed_in(books: Books, entries: [Entry], found: [Delivery]) -> Bool {
  found == entries.filter_map(entry => delivery_in(books, entry))
}

proof fn each_delivery_once(books: Books, entries: [Entry], found: [Delivery]) {
  require books.are_kept_in(entries), are_listed_in(books, entries, found)
  claim found.all_distinct(each => each.transfer_id)
  claim every transfer: Int {
    found.any(each => each.transfer_id == transfer) == has_delivery(books, transfer)
  }

  // A shipment has one departure, and no two entries have the same event.
  events = ledger.events_in(entries)
  prove every i, entry in entries { books.has(events[i]) and events[i] == entry.event }
  no_delivery_twice(books, entries, found)
  prove every id, shipment in books.shipments.by_id {
    any entry in entries { entry.event.action is :ship(_, _) and entry.event.id == id }
  } by {
    prove books.has(books.departure_of(shipment))
  }
}

proof fn no_delivery_twice(books: Books, entries: [Entry], found: [Delivery]) {
  require are_listed_in(books, entries, found)
  require every j in 0..entries.size {
    every i in 0..j {
      if entries[i].event.action is :ship(_, _) and entries[j].event.action is :ship(_, _) {
        entries[i].event.id != entries[j].event.id
      }
    }
  }

  claim found.all_distinct(each => each.transfer_id)

  last = entries.last() else return
  no_delivery_twice(
    books,
    entries[..entries.size - 1],
    if delivery_in(books, last) is none { found } else { found[..found.size - 1] },
  )
}

proof fn deliveries_add_up(books: Books, entries: [Entry], found: [Delivery]) {
  require every entry in entries { books.has(entry.event) }
  require only_deliveries_have_garments(books), are_listed_in(books, entries, found)
  claim every site: Int { add_up_for(books, site, found, entries) }

  last = entries.last() else return
  deliveries_add_up(
    books,
    entries[..entries.size - 1],
    if delivery_in(books, last) is none { found } else { found[..found.size - 1] },
  )
}

proof fn senders_garments_are_shown(all: [Delivery], scope: Scope, site: Int) {
  require scope is :every_site or scope == :one_site(site)
  claim has_garments_of(site, all.filter_map(delivery => shown_in(scope, delivery)), all)

  if not all.is_empty() { senders_garments_are_shown(all[..all.size - 1], scope, site) }
}

proof fn order_keeps_garments(site: Int, sorted: [Listing], rows: [Listing], all: [Delivery]) {
  require is_permutation(sorted, rows), has_garments_of(site, rows, all)
  claim has_garments_of(site, sorted, all)
}
