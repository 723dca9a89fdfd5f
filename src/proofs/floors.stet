// What floors do to the ledger that every report starts from, and what they never do.
part of books

// No shipment is charged less than its sender declared, or than the floor that applies to it. So
// what it drew is enough to make what it's supported for, at either of those losses.
pub proof fn no_loss_is_too_small(books: Books, at: Int) {
  require books.ledger() returns _, 0 <= at < books.ledger().entries.size

  spec entry = books.ledger().entries[at]
  spec site = entry.event.site

  require entry.event.action is :ship(_, _)

  claim books.shipments.by_id.get(entry.event.id) is some(shipment)
    and fiber.can_make(entry.drawn, entry.supported, shipment.loss)
    and if books.floors.value.applying(
      shipment.id,
      site,
      books.kinds.value.get(site),
      entry.event.at,
    ) is some(floor) {
      fiber.can_make(entry.drawn, entry.supported, floor.loss)
    }

  ledger.each_is_right(books.ledger().entries, at)
  prove books.has(entry.event)
}

// Whether these are the `other` books, with no floors.
pub spec fn Books.lack_floors_of(self, other: Books) -> Bool {
  @kinds.value == other.kinds.value
    and @certificates == other.certificates
    and @shipments.by_id == other.shipments.by_id
    and identical(@floors.value, Floors {})
}

// The two ledgers match entry for entry. With floors, no shipment has more support, and no site is
// ever credited with more, or left with more.
pub proof fn floors_only_take_away(books: Books, bare: Books) {
  require bare.lack_floors_of(books), books.ledger() returns _, bare.ledger() returns _
  claim ledger.is_no_better(books.ledger().entries, bare.ledger().entries)
  claim every i, now in books.ledger().entries {
    was = bare.ledger().entries[i]
    now.supported <= was.supported and now.added <= was.added and now.balance <= was.balance
  }

  (was, now) = (bare.ledger().entries, books.ledger().entries)
  floors_keep_the_order(books, bare, was, now)
  ledger.worse_gives_less(now, was)
}

// The same event, at the loss that these books charge.
spec fn Books.as_charged(self, event: Event) -> Event {
  if event.action is not :ship(_, _) { return event }
  shipment = @shipments.by_id.get(event.id) else return event
  @departure_of(shipment)
}

proof fn floors_keep_the_order(books: Books, bare: Books, was: [Entry], now: [Entry]) {
  require bare.lack_floors_of(books), bare.are_kept_in(was), books.are_kept_in(now)
  claim ledger.is_no_better(now, was)

  events = ledger.events_in(was)
  charged = events.map(event => books.as_charged(event))
  prove every i, event in events {
    bare.has(event)
      and ledger.is_no_better_than(charged[i], event)
      and charged[i].place() == event.place()
  }

  // A loss has no part in an event's place, so these are the same events as `now`'s, in order.
  prove ledger.is_strictly_ordered(charged)
  prove every event in charged { books.has(event) }
  prove every event in ledger.events_in(now) { charged.has(event) } by {
    prove bare.has(bare.as_charged(event))
    prove events.has(bare.as_charged(event))
  }

  same_members_sorted(ledger.events_in(now), charged, (a, b) => a.place() < b.place())
}
