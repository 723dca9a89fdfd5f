// Lemmas for the list of deliveries.
part of books

// Whether there's a delivery for each entry that ships one, in order.
spec fn Books.are_listed_in(self, entries: [Entry], found: [Delivery]) -> Bool {
  found == entries.filter_map(entry => @delivery_in(entry))
}

proof fn each_delivery_once(books: Books, entries: [Entry], found: [Delivery]) {
  require books.are_kept_in(entries), books.are_listed_in(entries, found)
  claim found.all_distinct(each => each.transfer_id)
  claim every transfer: Int {
    found.any(each => each.transfer_id == transfer) == books.has_delivery(transfer)
  }

  // A shipment has one departure, and no two entries have the same event.
  events = ledger.events_in(entries)
  prove every i, entry in entries { books.has(events[i]) and events[i] == entry.event }
  no_delivery_twice(books, entries, found)
  prove every id, shipment in books.shipments.value {
    any entry in entries { entry.event.action is :ship(_, _) and entry.event.id == id }
  } by {
    prove books.has(shipment.departure(books.floors.value))
  }
}

proof fn no_delivery_twice(books: Books, entries: [Entry], found: [Delivery]) {
  require books.are_listed_in(entries, found)
  require every j in 0..entries.size {
    every i in 0..j {
      if entries[i].event.action is :ship(_, _) and entries[j].event.action is :ship(_, _) {
        entries[i].event.id != entries[j].event.id
      }
    }
  }

  claim found.all_distinct(each => each.transfer_id)

  last = entries.last() else return
  no_delivery_twice(
    books,
    entries[..entries.size - 1],
    if books.delivery_in(last) is none { found } else { found[..found.size - 1] },
  )
}

proof fn deliveries_add_up(books: Books, entries: [Entry], found: [Delivery]) {
  require every entry in entries { books.has(entry.event) }
  require books.only_deliveries_have_garments(), books.are_listed_in(entries, found)
  claim every site: Int { books.add_up_for(site, found, entries) }

  last = entries.last() else return
  deliveries_add_up(
    books,
    entries[..entries.size - 1],
    if books.delivery_in(last) is none { found } else { found[..found.size - 1] },
  )
}
