fn at(day: Int) -> Moment { Moment.epoch() + 24h * day }

// Each is an id, a start and any end.
fn schedule(terms: [(Int, Int, Int?)]) -> Schedule {
  var made = Schedule()
  for (id, start, end) in terms {
    made.add(Term { floor: Floor { id, loss: 10 }, starts_at: at(start), ends_at: end.map(at) })
  }

  made
}

test "a floor covers its start but not its end, and then an earlier one applies again" {
  floors = schedule([(3, 4, 5), (1, 1, 7), (2, 3, 6), (4, 8, none)])
  expect List.filled_by(10, day => floors.floor_at(at(day))?.id else 0)
    == [0, 1, 1, 2, 3, 2, 1, 0, 4, 4]
  expect floors.floor_at(at(1) - 1us) is none and floors.floor_at(at(7) - 1us)?.id == 1
}

test "a shipment's own floor comes first, then its sender's that cover it, then its kind's" {
  floors = Floors {
    of_shipment: Map.of_pairs([(7, Floor { id: 1, loss: 0 })]),
    of_site: Map.of_pairs([(1, schedule([(2, 1, 3)]))]),
    of_kind: Map.of_pairs([(Kind.mill, schedule([(3, 2, none)]))]),
  }

  expect floors.applying(7, 1, :mill, at(2))?.id == 1
    and floors.applying(8, 1, :mill, at(2))?.id == 2
  expect floors.applying(8, 1, :mill, at(3))?.id == 3
    and floors.applying(8, 2, :mill, at(2))?.id == 3
  expect floors.applying(8, 2, :mill, at(1)) is none and floors.applying(8, 3, :gin, at(2)) is none
}
