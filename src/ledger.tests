fn event(day: Int, id: Int, site: Int, action: Action) -> Event {
  Event { at: Moment.epoch() + 24h * day, turn: 0, id, site, action }
}

fn balances_after(events: [Event]) -> List<Int> { replay(events).entries.map(each => each.balance) }

test "a balance runs through certificates, shipments and receipts" {
  ledger = replay([
    event(1, 7, 1, :certify(1000)),
    event(2, 8, 1, :ship(450, 10)),
    event(3, 8, 2, :receive(400)),
  ])
  expect ledger.entries.map(each => each.balance) == [1000, 500, 400]
  expect ledger.balance(1) == 500 and ledger.balance(2) == 400 and ledger.balance(3) == 0
}

test "fiber that arrives later doesn't support a shipment, even if it's listed first" {
  ledger = replay([event(2, 7, 1, :certify(1000)), event(1, 8, 1, :ship(300, 0))])
  expect ledger.entries[0].event.id == 8 and ledger.entries[0].supported == 0
  expect ledger.balance(1) == 1000
}

test "a receiver gets only what its sender could support" {
  expect balances_after([
    event(1, 7, 1, :certify(100)),
    event(2, 8, 1, :ship(300, 0)),
    event(3, 8, 2, :receive(300)),
  ]) == [100, 0, 100]
}

test "a receipt credits nothing without a shipment, or a second time" {
  expect balances_after([event(3, 8, 2, :receive(300))]) == [0]
  expect balances_after([
    event(1, 7, 1, :certify(300)),
    event(2, 8, 1, :ship(300, 0)),
    event(3, 8, 2, :receive(300)),
    event(4, 8, 2, :receive(300)),
  ]) == [300, 0, 300, 300]
}

expect replay([]).entries.is_empty()
