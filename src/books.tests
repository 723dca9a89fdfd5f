// Compares every field of every report with the slow model, on generated books.
import ./counting { Quantity, Receipt, Ruling, Times }
import ./floors { Floor, Term }
import ./model { Amount, Decision, Loss, Minimum, Model, Move, Period, Site, Small, Supply }
import ./reports/balances
import ./reports/deliveries
import ./reports/impact
import ./reports/shortfalls
import ./reports/site_ledger
import ./sites { Kind }

fn quantity(amount: Amount) -> Quantity {
  Quantity { certified_grams: amount.grams, garments: amount.garments }
}

fn ruling(decision: Decision) -> Ruling {
  Ruling {
    quantity: quantity(decision.amount),
    times: decision.trip.map(trip => Times {
      shipped_at: model.at(trip.left),
      received_at: model.at(trip.arrived),
    }),
  }
}

// Two sites share a kind, and one doesn't.
const usual_kinds: Map<Int, Kind> = Map.of_pairs([(1, Kind.mill), (2, Kind.sewing), (3, Kind.mill)])

type Aim = kind_of(Site, Period) | site(Site, Period) | shipment(Small)

fn term(floor: Floor, period: Period) -> Term {
  Term { floor, starts_at: model.at(period.starts), ends_at: period.ends.map(model.at) }
}

// Gives the model the same floors, and leaves out those that the database would refuse as repeats.
fn floors_for(aims: [(Aim, Loss)], edit expected: Model) -> Floors {
  kinds = copy expected.kinds
  var floors = Floors {}, taken = Set<Text>()
  for id, (aim, loss) in aims {
    floor = Floor { id, loss: loss.percent }
    target: model.Target = match aim {
      :kind_of(site, period) => {
        if not taken.add("{kinds[site]} {period.starts}") { continue }
        floors.add(:kind(kinds[site], term(floor, period)))
        :kind(kinds[site], period)
      }
      :site(site, period) => {
        if not taken.add("{site} {period.starts}") { continue }
        floors.add(:site(site, term(floor, period)))
        :site(site, period)
      }
      :shipment(which) => {
        transfer = which % 8
        if not taken.add("{transfer}") { continue }
        floors.add(:shipment(transfer, floor))
        :shipment(transfer)
      }
    }

    expected.minimums[id] = Minimum { target, loss }
  }

  floors
}

// Ids are positions in the lists. The database returns rows in any order, so these are reversed.
fn books_and_model(
  supplies: [Supply],
  moves: [Move],
  aims: [(Aim, Loss)],
  kinds: Map<Int, Kind> = usual_kinds,
) -> (Books, Model) {
  var certificates = Certificates(), shipments = Shipments()
  var expected = Model { kinds }
  for id, supply in reverse supplies {
    Supply { site, time, grams, is_withdrawn } = supply
    expected.supplies[id] = supply
    certificates.add(Certificate { id, site, available_at: model.at(time), grams, is_withdrawn })
  }

  for id, move in reverse moves {
    expected.moves[id] = move
    shipments.add(Shipment {
      id,
      sender: move.from,
      receiver: move.to,
      declared_departure: model.at(move.time),
      sent: quantity(move.sent),
      loss: move.loss.percent,
      receipt: move.received.map(((time, amount)) => Receipt {
        declared_arrival: model.at(time),
        quantity: quantity(amount),
      }),
      ruling: move.ruling().map(ruling),
    })
  }

  floors = floors_for(aims, edit expected)
  (Books(kinds, certificates, shipments, floors), expected)
}

test "totals agree with the model" (
  supplies: List<Supply>,
  moves: List<Move>,
  aims: List<(Aim, Loss)>,
) {
  (books, expected) = books_and_model(supplies, moves, aims)
  expect balances.totals(books, [1, 2, 3]) == [1, 2, 3].map(site => expected.totals(site))
  expect balances.totals(books, [2]) == [expected.totals(2)]
}

test "ledgers agree with the model" (
  supplies: List<Supply>,
  moves: List<Move>,
  aims: List<(Aim, Loss)>,
) {
  (books, expected) = books_and_model(supplies, moves, aims)
  for site in 1..=3 {
    expect site_ledger.lines(books, site) == expected.lines(site)
  }
}

test "deliveries agree with the model, with floors or without" (
  supplies: List<Supply>,
  moves: List<Move>,
  aims: List<(Aim, Loss)>,
) {
  kinds = Map.of_pairs([(1, each(Kind.all)), (2, Kind.sewing), (3, Kind.buyer)])
  (books, expected) = books_and_model(supplies, moves, aims, kinds)
  expect deliveries.all_in(books) == expected.deliveries()
  expect deliveries.all_in(books.without_floors())
    == Model { ..expected, minimums: Map() }.deliveries()
}

test "shortfalls agree with the model" (
  supplies: List<Supply>,
  moves: List<Move>,
  aims: List<(Aim, Loss)>,
) {
  (books, expected) = books_and_model(supplies, moves, aims)
  expect shortfalls.short_sites(books) == expected.short_sites()
}

test "a withdrawal's impact agrees with the model" (
  supplies: List<Supply>,
  moves: List<Move>,
  aims: List<(Aim, Loss)>,
) {
  (books, expected) = books_and_model(supplies, moves, aims)
  for id in 0..supplies.size {
    expect impact.resting_on(books, id) == expected.resting_on(id)
  }
}

test "the floors' impact agrees with the model" (
  supplies: List<Supply>,
  moves: List<Move>,
  aims: List<(Aim, Loss)>,
) {
  (books, expected) = books_and_model(supplies, moves, aims)
  expect impact.lost_to_floors(books) == expected.lost_to_floors()
}
