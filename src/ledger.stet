// The running balance of certified fiber at every site, worked out by replaying events in order.
import ./fiber { Grams, LossPercent }

pub type Action =
  | certify(Grams)            // A certificate puts fiber at the site.
  | ship(Grams, LossPercent)  // The site claims this much in the goods that it ships.
  | receive(Grams)            // The site receives goods, of which this much counts at most.

pub data Event {
  at: Moment,
  turn: u8,  // Orders the events of one instant. Those with the same turn go by their ids.
  id: Int,   // The certificate's, or the transfer's, which ties a receipt to its shipment.
  site: Int,
  action: Action,
}

// Events are replayed in this order. A certificate may have the same id as a transfer, so the last
// part settles that tie.
pub fn Event.place(self) -> (Moment, u8, Int, Bool) { (@at, @turn, @id, @action is :receive(_)) }

pub data Entry {
  event: Event,
  added: Grams = 0,      // to the site's balance
  drawn: Int = 0,        // from the site's balance, including the production loss
  supported: Grams = 0,  // of a shipment's claim
  balance: Int,          // the site's, afterward
}

// ## What a ledger means

pub spec fn held(entries: [Entry], site: Int) -> Int {
  entries.sum(entry => if entry.event.site == site { entry.added - entry.drawn } else { 0 })
}

// The same, counting only what had happened by `time`, wherever it is in the list.
pub spec fn held_by(entries: [Entry], site: Int, time: Moment) -> Int {
  entries.sum(entry => {
    if entry.event.site == site and entry.event.at <= time { entry.added - entry.drawn } else { 0 }
  })
}

pub spec fn received(entry: Entry) -> Int {
  if entry.event.action is :receive(_) { entry.added } else { 0 }
}

pub spec fn certified(event: Event) -> Int {
  if event.action is :certify(grams) { grams } else { 0 }
}

pub spec fn grams_claimed(entry: Entry) -> Int {
  if entry.event.action is :ship(claimed, _) { claimed } else { 0 }
}

// The supported fiber that a transfer's sender has shipped, and its receiver hasn't been credited.
pub spec fn in_transit(entries: [Entry], transfer: Int) -> Int {
  entries.sum(entry => if entry.event.id == transfer {
    entry.supported - received(entry)
  } else {
    0
  })
}

// Whether an entry is right, given its site's balance and its transfer's fiber in transit.
pub spec fn is_right(entry: Entry, balance: Int, on_its_way: Int) -> Bool {
  entry.balance == balance + entry.added - entry.drawn and match entry.event.action {
    :certify(grams) => entry.added == grams and entry.drawn == 0 and entry.supported == 0
    :ship(claimed, loss) =>
      entry.added == 0 and fiber.is_fair_draw(entry.drawn, entry.supported, balance, claimed, loss)
    :receive(counted) =>
      entry.added == min(counted, on_its_way) and entry.drawn == 0 and entry.supported == 0
  }
}

// Whether each entry follows from those before it.
pub spec fn adds_up(entries: [Entry]) -> Bool {
  last = entries.last() else return true
  before = entries[..entries.size - 1]
  adds_up(before)
    and is_right(last, held(before, last.event.site), in_transit(before, last.event.id))
}

pub spec fn is_in_order(entries: [Entry]) -> Bool {
  every i in 0..entries.size {
    every j in i..entries.size { entries[i].event.at <= entries[j].event.at }
  }
}

pub spec fn events_in(entries: [Entry]) -> [Event] { entries.map(entry => entry.event) }

// Whether the events are in their places, and no two share one.
pub spec fn is_strictly_ordered(events: [Event]) -> Bool {
  every j in 0..events.size {
    every i in 0..j { events[i].place() < events[j].place() }
  }
}

pub proof fn each_is_right(entries: [Entry], at: Int) {
  require adds_up(entries), 0 <= at < entries.size
  claim is_right(
    entries[at],
    held(entries[..at], entries[at].event.site),
    in_transit(entries[..at], entries[at].event.id),
  )

  if at < entries.size - 1 { each_is_right(entries[..entries.size - 1], at) }
}

proof fn none_is_negative(entries: [Entry]) {
  require adds_up(entries)
  claim every site: Int { held(entries, site) >= 0 }

  if not entries.is_empty() { none_is_negative(entries[..entries.size - 1]) }
}

// ## Replaying

pub type Ledger {
  pub readonly entries: List<Entry> = [],
  balances: Map<Int, Int> = Map(),
  on_the_way: Map<Int, Int> = Map(),
}
  claim adds_up(@entries)
  claim every site: Int { (@balances.get(site) else 0) == held(@entries, site) }
  claim every transfer: Int {
    (@on_the_way.get(transfer) else 0) == in_transit(@entries, transfer)
  }

  // At no time has a site used more fiber than had reached it by then.
  claim every site: Int {
    every time: Moment { held_by(@entries, site, time) >= 0 }
  }
  claim every _, grams in @balances { grams >= 0 }

  // A receiver is never credited with more than its sender could support.
  claim every _, grams in @on_the_way { grams >= 0 }

  // The whole chain never holds more fiber than its certificates put in.
  claim @balances.values().sum() + @on_the_way.values().sum()
    <= @entries.sum(entry => certified(entry.event))
  claim @balances.values().sum() == @entries.sum(entry => entry.added - entry.drawn)

pub fn Ledger.balance(self, site: Int) -> Int {
  claim result == held(@entries, site) and result >= 0

  @balances.get(site) else 0
}

fn Ledger.post(edit self, event: Event) {
  proved require every entry in @entries { entry.event.at <= event.at }
  claim @entries.size == (old @entries).size + 1
  claim @entries[..@entries.size - 1] == old @entries and @entries[@entries.size - 1].event == event

  balance = @balance(event.site)
  on_its_way = @on_the_way.get(event.id) else 0
  entry = match event.action {
    :certify(grams) => Entry { event, added: grams, balance: balance + grams }
    :ship(claimed, loss) => {
      draw = fiber.draw(balance, claimed, loss)
      @on_the_way[event.id] = on_its_way + draw.supported
      Entry { event, drawn: draw.drawn, supported: draw.supported, balance: balance - draw.drawn }
    }
    :receive(counted) => {
      added = min(counted, on_its_way)
      @on_the_way[event.id] = on_its_way - added
      Entry { event, added, balance: balance + added }
    }
  }

  @balances[event.site] = entry.balance
  @entries.push(entry)
}

// The events may be in any order.
pub fn replay(events: [Event]) -> Ledger {
  claim is_permutation(events_in(result.entries), events)
  claim is_in_order(result.entries)
  claim result.entries.sum(entry => entry.added - entry.drawn) <= events.sum(certified)
  claim if events.all_distinct(event => event.place()) {
    is_strictly_ordered(events_in(result.entries))
  }

  ordered = events.sorted_by(event => event.place())
  var ledger = Ledger {}
  ledger.entries.reserve(ordered.size)
  for done, event in ordered {
    invariant ledger.entries.size == done
    invariant every i in 0..done { ledger.entries[i].event == ordered[i] }

    ledger.post(event)
  }

  prove events_in(ledger.entries) == ordered
  prove ordered.sum(certified) == events.sum(certified)
  prove ledger.entries.sum(entry => certified(entry.event))
    == events_in(ledger.entries).sum(certified)
  prove ledger.on_the_way.values().sum() >= 0
  ledger
}

// ## Withdrawing a certificate

pub fn emptied(event: Event, certificate: Int) -> Event {
  if event.action is :certify(_) and event.id == certificate {
    Event { ..event, action: :certify(0) }
  } else {
    event
  }
}

// Whether `after` has the same events in the same order, with that certificate's fiber taken out.
pub spec fn is_without(after: [Entry], before: [Entry], certificate: Int) -> Bool {
  after.size == before.size
    and every i in 0..after.size { after[i].event == emptied(before[i].event, certificate) }
}

// The ledger as it would be if that certificate were withdrawn, entry for entry. This saves sorting
// the events a second time.
pub fn Ledger.without(self, certificate: Int) -> Ledger {
  proved require is_in_order(@entries)
  claim is_without(result.entries, @entries, certificate)
  claim every entry in result.entries {
    if entry.event.action is :certify(_) and entry.event.id == certificate { entry.added == 0 }
  }

  // A withdrawal never gives any shipment more support.
  claim every i, entry in result.entries { entry.supported <= @entries[i].supported }

  var after = Ledger {}
  for done, entry in @entries {
    invariant is_without(after.entries, @entries[..done], certificate)

    after.post(emptied(entry.event, certificate))
  }

  proof worse_gives_less(after.entries, @entries)
  after
}

// ## Comparing two ledgers

// Whether it's the same event, but perhaps with less fiber on its certificate, or a higher loss.
pub spec fn is_no_better_than(after: Event, before: Event) -> Bool {
  after == Event { ..before, action: after.action } and match before.action {
    :certify(grams) => after.action is :certify(left) and left <= grams
    :ship(claimed, loss) =>
      after.action is :ship(same, charged) and same == claimed and charged >= loss
    :receive(_) => after.action == before.action
  }
}

pub spec fn is_no_better(after: [Entry], before: [Entry]) -> Bool {
  after.size == before.size
    and every i in 0..after.size { is_no_better_than(after[i].event, before[i].event) }
}

pub proof fn worse_gives_less(after: [Entry], before: [Entry]) {
  require adds_up(after), adds_up(before), is_no_better(after, before)
  claim every i in 0..after.size {
    after[i].supported <= before[i].supported
      and after[i].added <= before[i].added
      and after[i].balance <= before[i].balance
  }

  claim every site: Int { held(after, site) <= held(before, site) }
  claim every transfer: Int { in_transit(after, transfer) <= in_transit(before, transfer) }

  if after.is_empty() { return }
  last = after.size - 1
  worse_gives_less(after[..last], before[..last])
  none_is_negative(after[..last])
  (less, more) = (after[last], before[last])
  if more.event.action is :ship(claimed, loss) and less.event.action is :ship(_, charged) {
    fiber.less_gives_less(
      claimed,
      charged,
      held(after[..last], more.event.site),
      less.drawn,
      less.supported,
      loss,
      held(before[..last], more.event.site),
      more.drawn,
      more.supported,
    )
  }
}

// The events settle every figure in a ledger.
pub proof fn same_events_same_entries(a: [Entry], b: [Entry]) {
  require adds_up(a), adds_up(b), events_in(a) == events_in(b)
  claim a == b

  if a.is_empty() { return }
  last = a.size - 1
  same_events_same_entries(a[..last], b[..last])

  // Equal balances give equal draws, since neither can be less than the other.
  (x, y) = (a[last], b[last])
  if x.event.action is :ship(claimed, loss) {
    none_is_negative(a[..last])
    had = held(a[..last], x.event.site)
    fiber.less_gives_less(claimed, loss, had, x.drawn, x.supported, loss, had, y.drawn, y.supported)
  }
}
