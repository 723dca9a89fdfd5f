// Ties what the impact report foretells to what the other reports show after a real withdrawal.
part of books

// After a real withdrawal, every report starts from just the ledger that `Ledger.without` foretold.
// No shipment has more support in it, and no receiver is credited with more.
pub proof fn withdrawal_only_takes_away(before: Books, after: Books, certificate: Int) {
  require after.differ_only_in(before, certificate, is_withdrawn: true)
  require before.ledger() returns _, after.ledger() returns _
  require before.ledger().without(certificate) returns _
  claim after.ledger().entries == before.ledger().without(certificate).entries
  claim ledger.is_without(after.ledger().entries, before.ledger().entries, certificate)
  claim every i, now in after.ledger().entries {
    was = before.ledger().entries[i]
    now.supported <= was.supported and now.added <= was.added
  }

  (was, now) = (before.ledger().entries, after.ledger().entries)
  same_events_in_same_order(before, after, certificate, was, now)
  ledger.same_events_same_entries(now, before.ledger().without(certificate).entries)
  ledger.worse_gives_less(now, was)
}

proof fn same_events_in_same_order(
  before: Books,
  after: Books,
  certificate: Int,
  was: [Entry],
  now: [Entry],
) {
  require after.differ_only_in(before, certificate, is_withdrawn: true)
  require before.are_kept_in(was), after.are_kept_in(now)
  claim ledger.is_without(now, was, certificate)

  events = ledger.events_in(was)
  emptied = events.map(event => ledger.emptied(event, certificate))
  prove every event in emptied { after.has(event) }
  prove every event in ledger.events_in(now) { emptied.has(event) } by {
    if event.action is :certify(_) and before.certificates.by_id.get(event.id) is some(standing) {
      prove events.has(standing.event())
    }
  }

  same_members_sorted(ledger.events_in(now), emptied, (a, b) => a.place() < b.place())
}
