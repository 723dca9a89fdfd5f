// Where each site's claims first exceed its supply.
import json { Json }
import ../books { Books }
import ../fiber
import ../ledger { Entry, Event }

pub data Shortfall is Json {
  transfer_id: Int,
  at: Moment,
  available_grams: Int,  // the site's balance as the shipment left, before its production loss
  claimed_grams: Int,
  supported_grams: Int,
}

pub data ShortSite is Json {
  site_id: Int,
  unsupported_grams: Int,  // of all of its shipments, since the first may be the least of them
  first: Shortfall,

  // The first that there would be even if every supplier had supported all that counts. Without
  // one, the site's own books add up, and the fault is further up the chain.
  first_own: Shortfall?,
}

fn shortfall_in(entry: Entry) -> Shortfall? {
  claim (result is not none) == is_short(entry)
  claim if result is some(found) {
    found.transfer_id == entry.event.id and found.at == entry.event.at
  }

  :ship(claimed, _) = entry.event.action else return none
  if entry.supported >= claimed { return none }
  Shortfall {
    transfer_id: entry.event.id,
    at: entry.event.at,
    available_grams: entry.balance + entry.drawn,
    claimed_grams: claimed,
    supported_grams: entry.supported,
  }
}

spec fn is_short(entry: Entry) -> Bool {
  entry.event.action is :ship(claimed, _) and entry.supported < claimed
}

// Whether that entry is a shipment which needed more than its sender then had.
spec fn lacked_fiber(entries: [Entry], at: Int) -> Bool {
  entry = entries.get(at) else return false
  entry.event.action is :ship(claimed, loss)
    and not fiber.can_make(ledger.held(entries[..at], entry.event.site), claimed, loss)
}

// Whether that's the site's first such shipment, with what it had, claimed and could support.
spec fn Shortfall.is_first(self, site: Int, entries: [Entry], at: Int) -> Bool {
  entry = entries.get(at) else return false
  event = entry.event
  event.site == site
    and lacked_fiber(entries, at)
    and (every i in 0..at {
      if entries[i].event.site == site { not lacked_fiber(entries, i) }
    })
    and (@transfer_id, @at) == (event.id, event.at)
    and @available_grams == ledger.held(entries[..at], site)
    and event.action is :ship(claimed, loss)
    and @claimed_grams == claimed
    and fiber.can_make(@available_grams, @supported_grams, loss)
    and not fiber.can_make(@available_grams, @supported_grams + 1, loss)
}

// By site, and earliest first.
fn first_in(entries: [Entry]) -> Map<Int, Shortfall> {
  // In this order, a site's first short entry is also its earliest.
  proved require ledger.is_in_order(entries), ledger.adds_up(entries)

  // No site that was short is missed.
  claim every at, entry in entries {
    if lacked_fiber(entries, at) { result.has(entry.event.site) }
  }

  // No site is accused unless that shipment of its own was short, and none before it.
  claim every site, first in result {
    any at in 0..entries.size { first.is_first(site, entries, at) }
  }

  var firsts = Map<Int, Shortfall>()
  for at, entry in entries {
    proof ledger.each_is_right(entries, at)
    if firsts.has(entry.event.site) { continue }
    if shortfall_in(entry) is some(found) { firsts[entry.event.site] = found }
  }

  firsts
}

// The claimed grams in the site's totals, less the supported.
spec fn left_unsupported(entries: [Entry], site: Int) -> Int {
  own = entries.filter(entry => entry.event.site == site)
  own.sum(ledger.grams_claimed) - own.sum(entry => entry.supported)
}

// For each site that has shipped anything.
fn unsupported_in(entries: [Entry]) -> Map<Int, Int> {
  proved require ledger.adds_up(entries)
  claim every site: Int { (result.get(site) else 0) == left_unsupported(entries, site) }

  var grams = Map<Int, Int>()
  for done, entry in entries {
    invariant every site: Int {
      (grams.get(site) else 0) == left_unsupported(entries[..done], site)
    }

    proof ledger.each_is_right(entries, done)
    if entry.event.action is :ship(claimed, _) {
      grams.get_or_insert(entry.event.site, 0) += claimed - entry.supported
    }
  }

  grams
}

// Treats a receipt as if it came with a certificate of its own.
fn at_face_value(event: Event) -> Event {
  :receive(counted) = event.action else return event
  Event { ..event, action: :certify(counted) }
}

// Earliest first.
pub fn short_sites(books: Books) -> List<ShortSite> {
  // A site that didn't have enough is always listed.
  claim if books.ledger() returns whole {
    every at, entry in whole.entries {
      if lacked_fiber(whole.entries, at) {
        any short in result { short.site_id == entry.event.site }
      }
    }
  }

  // One that had enough never is.
  claim if books.ledger() returns whole {
    every short in result {
      any at in 0..whole.entries.size { short.first.is_first(short.site_id, whole.entries, at) }
    }
  }

  // Its row has all that it couldn't support, however small its first shortfall was.
  claim if books.ledger() returns whole {
    every short in result {
      short.unsupported_grams == left_unsupported(whole.entries, short.site_id)
    }
  }

  own = first_in(ledger.replay(books.events().map(at_face_value)).entries)
  entries = books.ledger().entries
  unsupported = unsupported_in(entries)
  first_in(entries).map((site_id, first) => ShortSite {
    site_id,
    unsupported_grams: unsupported[site_id],
    first,
    first_own: own.get(site_id),
  })
}
