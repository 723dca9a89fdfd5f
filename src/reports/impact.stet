// The shipments and garments that lose support if a certificate is withdrawn, or under the floors.
import json { Json }
import ../books { Books, floors_only_take_away }
import ../fiber { Grams }
import ../ledger { Entry }

pub data Affected is Json {
  transfer_id: Int,
  sender_id: Int,
  receiver_id: Int,
  at: Moment,
  grams_losing_support: Int,
  garments_losing_support: Int,
}

spec fn garments_in(books: Books, entries: [Entry]) -> Int {
  entries.sum(entry => books.garments_supported(entry))
}

// Whether the rows add up to the shipments and the garments that lose support between two ledgers.
spec fn is_lost_between(books: Books, rows: [Affected], was: [Entry], now: [Entry]) -> Bool {
  now.size == was.size
    and rows.size == range_list(0, was.size).count(i => now[i].supported < was[i].supported)
    and rows.sum(each => each.garments_losing_support)
      == garments_in(books, was) - garments_in(books, now)
}

// The shipments that have less support without the certificate than with it, earliest first. The
// answer is the same before and after it's withdrawn.
pub fn resting_on(books: Books, certificate: Int) -> List<Affected> {
  // These are the report's two totals. `withdrawal_only_takes_away` shows that `without` is right.
  claim if books.supposing(certificate, is_withdrawn: false).ledger() returns was
      and was.without(certificate) returns now {
    is_lost_between(books, result, was.entries, now.entries)
  }

  standing = books.supposing(certificate, is_withdrawn: false).ledger()
  left = Support(standing.without(certificate).entries)
  losing_support(books, standing.entries, left)
}

// The shipments that have less support than they would with no floors, earliest first.
pub fn lost_to_floors(books: Books) -> List<Affected> {
  claim if books.without_floors().ledger() returns was and books.ledger() returns now {
    is_lost_between(books, result, was.entries, now.entries)
  }

  left = Support(books.ledger().entries)
  bare = books.without_floors()
  unfloored = bare.ledger()
  proof floors_only_take_away(books, bare)
  losing_support(books, unfloored.entries, left)
}

// All that a comparison needs of a ledger. Large books have no room to replay beside a whole one.
type Support { grams: List<Grams>, entries: ProofOnly<List<Entry>> }
  claim @grams == @entries.map(entry => entry.supported)

fn Support.new(entries: [Entry]) -> Support {
  claim result.entries == entries

  Support { grams: entries.map(entry => entry.supported), entries: proof_only(entries) }
}

fn losing_support(books: Books, was: [Entry], now: Support) -> List<Affected> {
  proved require ledger.adds_up(was),
    ledger.adds_up(now.entries),
    ledger.is_no_better(now.entries, was)
  claim is_lost_between(books, result, was, now.entries)

  proof ledger.worse_gives_less(now.entries, was)
  var affected = List<Affected>()
  for i, entry in was {
    invariant affected.size
      == range_list(0, i).count(k => now.entries[k].supported < was[k].supported)
    invariant affected.sum(each => each.garments_losing_support)
      == garments_in(books, was[..i]) - garments_in(books, now.entries[..i])

    proof ledger.each_is_right(was, i)
    proof ledger.each_is_right(now.entries, i)
    (before, after) = (entry.supported, now.grams[i])
    if before == after { continue }
    shipment = books.shipments.by_id[entry.event.id]
    affected.push(Affected {
      transfer_id: shipment.id,
      sender_id: shipment.sender,
      receiver_id: shipment.receiver,
      at: entry.event.at,
      grams_losing_support: before - after,
      garments_losing_support: shipment.supported_garments(before)
        - shipment.supported_garments(after),
    })
  }

  affected
}
