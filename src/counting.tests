fn at(day: Int) -> Moment { Moment.epoch() + 24h * day }

fn quantity(certified_grams: Grams, garments: Garments = 0) -> Quantity {
  Quantity { certified_grams, garments }
}

fn confirmed(id: Int, sender: Int, receiver: Int, left: Int, arrived: Int) -> Shipment {
  receipt = Receipt { declared_arrival: at(arrived), quantity: quantity(100) }
  Shipment {
    id,
    sender,
    receiver,
    declared_departure: at(left),
    sent: quantity(100),
    loss: 0,
    receipt,
  }
}

// What each shipment is supported for, by id, when site 1 has a certificate for 100 g on day 1.
fn support(shipments: [Shipment]) -> List<Int> {
  certificate = Certificate { id: 1, site: 1, available_at: at(1), grams: 100, is_withdrawn: false }
  events = [certificate.event()]
    + shipments.map(each => each.departure(Floors {}, :mill))
    + shipments.filter_map(each => each.arrival())
  departures = ledger.replay(events).entries.filter(entry => entry.event.action is :ship(_, _))
  departures.sorted_by(entry => entry.event.id).map(entry => Int(entry.supported))
}

test "the smaller of each figure counts, until there's a ruling" {
  receipt = Receipt { declared_arrival: at(2), quantity: quantity(800, 12) }
  disputed = Shipment { ..confirmed(1, 1, 2, 1, 2), sent: quantity(1000, 10), receipt }
  expect disputed.counted() == quantity(800, 10) and disputed.claimed() == quantity(1000, 10)

  decided = Shipment { ..disputed, ruling: Ruling { quantity: quantity(900, 11) } }
  expect decided.counted() == quantity(900, 11) and decided.claimed() == quantity(900, 11)
  expect Shipment { ..disputed, receipt: none }.counted() is none
}

test "fiber supports a shipment that leaves as it arrives, but not one that left before" {
  expect support([confirmed(2, 1, 2, 1, 3), confirmed(1, 2, 3, 3, 4)]) == [100, 100]
  expect support([confirmed(2, 1, 2, 1, 3), confirmed(1, 2, 3, 2, 4)]) == [0, 100]
}

test "a backdated receipt supports nothing before the goods left" {
  expect support([confirmed(1, 1, 2, 5, 2), confirmed(2, 2, 3, 4, 9), confirmed(3, 2, 3, 6, 9)])
    == [100, 0, 100]
}

test "dating a shipment after its receipt doesn't let later fiber support it" {
  expect support([confirmed(1, 1, 2, 5, 0)]) == [0]
}

test "a receipt that's dated early moves its shipment ahead of one that both sides confirmed" {
  expect support([confirmed(1, 1, 2, 3, 4), confirmed(2, 1, 3, 9, 10)]) == [100, 0]
  expect support([confirmed(1, 1, 2, 3, 4), confirmed(2, 1, 3, 9, 2)]) == [0, 100]
}

test "a ruling's times decide whether goods took any time, whatever was declared" {
  settled = Ruling {
    quantity: quantity(100),
    times: Times { shipped_at: at(3), received_at: at(3) },
  }

  goods = Shipment { ..confirmed(1, 1, 2, 5, 2), ruling: settled }
  expect support([goods, confirmed(2, 2, 3, 3, 9), confirmed(3, 2, 3, 4, 9)]) == [100, 0, 100]
}

test "goods that take no time can't be passed on in the same instant, whatever their ids" {
  expect support([confirmed(1, 1, 2, 1, 1), confirmed(2, 2, 3, 1, 1)]) == [100, 0]
  expect support([confirmed(2, 1, 2, 1, 1), confirmed(1, 2, 3, 1, 1)]) == [0, 100]
}

test "two sites can't support each other by shipping in a circle" {
  expect support([confirmed(1, 2, 3, 2, 2), confirmed(2, 3, 2, 2, 2)]) == [0, 0]
}

test "of two shipments that leave together, the one with the lower id is served first" {
  expect support([confirmed(2, 1, 2, 2, 3), confirmed(1, 1, 3, 2, 3)]) == [100, 0]
}

test "garments are supported in whole numbers, and no more than count" {
  shirts = Shipment { ..confirmed(1, 1, 2, 1, 2), sent: quantity(1000, 10), receipt: none }
  expect shirts.supported_garments(1000) == 10 and shirts.supported_garments(999) == 9
  expect shirts.supported_garments(99) == 0
  expect Shipment { ..shirts, sent: quantity(0, 10) }.supported_garments(0) == 0

  fewer = Shipment {
    ..shirts,
    receipt: Receipt { declared_arrival: at(2), quantity: quantity(1000, 8) },
  }

  expect fewer.supported_garments(1000) == 8 and fewer.supported_garments(500) == 5

  weaker = Shipment {
    ..shirts,
    receipt: Receipt { declared_arrival: at(2), quantity: quantity(600, 10) },
  }

  expect weaker.supported_garments(1000) == 6
}
