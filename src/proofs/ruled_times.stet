// Once a ruling has given a transfer's times, those that its two sides declared make no difference.
part of books

// The same shipment, as if its sender and its receiver had declared those times.
spec fn redated(
  shipment: Shipment,
  declared_departure: Moment,
  declared_arrival: Moment,
) -> Shipment {
  Shipment {
    ..shipment,
    declared_departure,
    receipt: shipment.receipt.map(receipt => counting.Receipt { ..receipt, declared_arrival }),
  }
}

// Every report starts from the same ledger, whatever times were declared for that transfer.
pub proof fn declared_times_are_ignored(
  books: Books,
  other: Books,
  transfer: Int,
  declared_departure: Moment,
  declared_arrival: Moment,
) {
  require books.shipments.by_id.get(transfer) is some(ruled) and ruled.ruling?.times is not none
  require other.kinds.value == books.kinds.value,
    other.certificates == books.certificates,
    identical(other.floors.value, books.floors.value)
  require every id: Int {
    other.shipments.by_id.get(id) == books.shipments.by_id.get(id).map(each => if id == transfer {
      redated(each, declared_departure, declared_arrival)
    } else {
      each
    })
  }

  require books.ledger() returns _, other.ledger() returns _
  claim other.ledger().entries == books.ledger().entries

  (was, now) = (books.ledger().entries, other.ledger().entries)
  prove every event: Event { other.has(event) == books.has(event) }
  same_members_sorted(ledger.events_in(now), ledger.events_in(was), (a, b) => a.place() < b.place())
  ledger.same_events_same_entries(now, was)
}
