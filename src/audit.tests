// Compares every field of every report with the slow model, on generated books.
import ./counting { Quantity, Receipt, Ruling, Times }
import ./model { Amount, Decision, Model, Move, Supply }

fn quantity(amount: Amount) -> Quantity {
  Quantity { certified_grams: amount.grams, garments: amount.garments }
}

fn ruling(decision: Decision) -> Ruling {
  Ruling {
    quantity: quantity(decision.amount),
    times: decision.trip.map(trip => Times {
      shipped_at: model.at(trip.left),
      received_at: model.at(trip.arrived),
    }),
  }
}

// Ids are positions in the lists. The database returns rows in any order, so these are reversed.
fn books_and_model(supplies: [Supply], moves: [Move]) -> (Books, Model) {
  var certificates = Map<Int, Certificate>(), shipments = Map<Int, Shipment>(), expected = Model {}
  for id, supply in reverse supplies {
    Supply { site, time, grams, is_withdrawn } = supply
    expected.supplies[id] = supply
    certificates[id] = Certificate { id, site, available_at: model.at(time), grams, is_withdrawn }
  }

  for id, move in reverse moves {
    expected.moves[id] = move
    shipments[id] = Shipment {
      id,
      sender: move.from,
      receiver: move.to,
      left_at: model.at(move.time),
      sent: quantity(move.sent),
      loss: move.loss.percent,
      receipt: move.received.map(((time, amount)) => Receipt {
        at: model.at(time),
        quantity: quantity(amount),
      }),
      ruling: move.ruling().map(ruling),
    }
  }

  (Books(certificates, shipments), expected)
}

test "totals agree with the model" (supplies: List<Supply>, moves: List<Move>) {
  (books, expected) = books_and_model(supplies, moves)
  expect books.totals([1, 2, 3]) == [1, 2, 3].map(site => expected.totals(site))
  expect books.totals([2]) == [expected.totals(2)]
}

test "ledgers agree with the model" (supplies: List<Supply>, moves: List<Move>) {
  (books, expected) = books_and_model(supplies, moves)
  for site in 1..=3 { expect books.lines(site) == expected.lines(site) }
}

test "shortfalls agree with the model" (supplies: List<Supply>, moves: List<Move>) {
  (books, expected) = books_and_model(supplies, moves)
  expect books.short_sites() == expected.short_sites()
}

test "a withdrawal's impact agrees with the model" (supplies: List<Supply>, moves: List<Move>) {
  (books, expected) = books_and_model(supplies, moves)
  for id in 0..supplies.size { expect books.resting_on(id) == expected.resting_on(id) }
}
