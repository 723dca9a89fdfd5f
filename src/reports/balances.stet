// Each site's balance, with the totals of what it received, lost, claimed and could support.
import json { Json }
import ../books { Books }
import ../ledger { Entry }

// What came in is what's left, plus what was lost in production, plus what supported shipments.
pub data Totals is Json {
  site_id: Int,
  balance_grams: Int = 0,
  received_grams: Int = 0,
  lost_grams: Int = 0,
  claimed_grams: Int = 0,
  supported_grams: Int = 0,
  claimed_garments: Int = 0,
  supported_garments: Int = 0,
  understated_shipments: Int = 0,
}

// Whether those are the sums of the site's own entries.
spec fn are_totals(books: Books, totals: Totals, entries: [Entry]) -> Bool {
  own = entries.filter(entry => entry.event.site == totals.site_id)
  totals.balance_grams == ledger.held(entries, totals.site_id)
    and totals.received_grams == own.sum(entry => entry.added)
    and totals.claimed_grams == own.sum(ledger.grams_claimed)
    and totals.supported_grams == own.sum(entry => entry.supported)
    and totals.claimed_garments == own.sum(entry => books.garments_claimed(entry))
    and totals.supported_garments == own.sum(entry => books.garments_supported(entry))
    and totals.understated_shipments == own.count(entry => books.understated_by(entry) is not none)
    and totals.received_grams == totals.balance_grams + totals.lost_grams + totals.supported_grams
}

pub fn totals(books: Books, sites: [Int]) -> List<Totals> {
  claim every site: Int {
    result.any(totals => totals.site_id == site) == sites.has(site)
  }

  claim if books.ledger() returns whole {
    every totals in result { are_totals(books, totals, whole.entries) }
  }

  var by_site = Map.of(sites, site_id => (site_id, Totals { site_id }))
  whole = books.ledger()
  for done, entry in whole.entries {
    invariant every site: Int { by_site.has(site) == sites.has(site) }
    invariant every site, totals in by_site {
      totals.site_id == site and are_totals(books, totals, whole.entries[..done])
    }

    spec so_far = whole.entries[..done + 1]
    prove every site, totals in by_site {
      if site != entry.event.site { are_totals(books, totals, so_far) }
    } by {
      others_totals_stay(books, totals, whole.entries[..done], entry)
    }

    edit totals = by_site.get(entry.event.site) else continue
    spec before = totals
    totals.balance_grams = entry.balance
    totals.received_grams += entry.added

    if entry.event.action is :ship(claimed, charged) {
      totals.lost_grams += entry.drawn - entry.supported
      totals.claimed_grams += claimed
      totals.supported_grams += entry.supported

      // Garments with no certified fiber in them aren't claimed as certified.
      shipment = books.shipments.by_id[entry.event.id]
      if claimed > 0 { totals.claimed_garments += shipment.claimed().garments }
      totals.supported_garments += shipment.supported_garments(entry.supported)
      prove (charged > shipment.loss) == (books.understated_by(entry) is not none) by {
        prove books.has(entry.event)
      }

      if charged > shipment.loss { totals.understated_shipments += 1 }
    }

    prove are_totals(books, totals, so_far) by {
      ledger.each_is_right(whole.entries, done)
      own_totals_grow(books, before, totals, whole.entries[..done], entry)
    }
  }

  by_site.values()
}

proof fn others_totals_stay(books: Books, totals: Totals, entries: [Entry], entry: Entry) {
  require are_totals(books, totals, entries), totals.site_id != entry.event.site
  claim are_totals(books, totals, entries + [entry])
}

proof fn own_totals_grow(books: Books, was: Totals, now: Totals, entries: [Entry], entry: Entry) {
  require are_totals(books, was, entries), was.site_id == entry.event.site == now.site_id
  require now.balance_grams == was.balance_grams + entry.added - entry.drawn,
    now.received_grams == was.received_grams + entry.added,
    now.lost_grams == was.lost_grams + entry.drawn - entry.supported,
    now.claimed_grams == was.claimed_grams + ledger.grams_claimed(entry),
    now.supported_grams == was.supported_grams + entry.supported,
    now.claimed_garments == was.claimed_garments + books.garments_claimed(entry),
    now.supported_garments == was.supported_garments + books.garments_supported(entry),
    now.understated_shipments
      == was.understated_shipments + if books.understated_by(entry) is none { 0 } else { 1 }
  claim are_totals(books, now, entries + [entry])
}
