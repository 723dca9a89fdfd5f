// Compares the reports with a slow model, which has no events and no running balance. For each
// shipment it adds up, from scratch, what had reached the sender and what the sender had used.
import ./counting { Quantity, Receipt }
import ./fiber

// With few sites and days, ties, circles and backdated receipts are common.
type Site = Int where 0 <= it <= 2
type Day = Int where 0 <= it <= 3
type Small = Int where 0 <= it <= 40

table Loss | percent: fiber.LossPercent | hundredths: Int {
  zero     | 0                          | 0
  tiny     | 0.01                       | 1
  third    | 33.33                      | 3333
  most     | 90                         | 9000
}

data Amount { grams: Small, garments: Small }
data Supply { site: Site, day: Day, grams: Small, is_withdrawn: Bool }

data Move {
  from: Site,
  to: Site,
  day: Day,
  sent: Amount,
  loss: Loss,
  received: (Day, Amount)?,
  ruled: Amount?,
}

fn at(day: Day) -> Moment { Moment.epoch() + 24h * day }

fn Amount.quantity(self) -> Quantity { Quantity { certified_grams: @grams, garments: @garments } }

// Only a transfer with both declarations can have a ruling.
fn Move.ruling(self) -> Amount? {
  if @received is none { none } else { @ruled }
}

// Ids are positions in the lists.
fn books_of(supplies: [Supply], moves: [Move]) -> Books {
  var books = Books { certificates: [], shipments: Map() }
  for id, Supply { site, day, grams, is_withdrawn } in supplies {
    books.certificates.push(Certificate { id, site, available_at: at(day), grams, is_withdrawn })
  }

  for id, move in reverse moves {
    books.shipments[id] = Shipment {
      id,
      sender: move.from,
      receiver: move.to,
      left_at: at(move.day),
      sent: move.sent.quantity(),
      loss: move.loss.percent,
      receipt: move.received.map(((day, amount)) => Receipt {
        at: at(day),
        quantity: amount.quantity(),
      }),
      ruling: move.ruling().map(amount => amount.quantity()),
    }
  }

  books
}

// ## The model

data Outcome {
  id: Int,
  move: Move,
  claimed: Int,
  used: Int,
  supported: Int,
  passed_on: Int,
  garments: Int,
}

// Goods had certainly left by the time that they were received.
fn Move.left_on(self) -> Int {
  if @received is some((day, _)) and day < @day { day } else { @day }
}

// In the order that the shipments left. With `trusting`, receivers get all that counts.
fn model(supplies: [Supply], moves: [Move], trusting: Bool = false) -> List<Outcome> {
  var done = List<Outcome>()
  for day in 0..=3 {
    for id, move in moves {
      if move.left_on() != day { continue }
      certified = supplies.sum(s => if s.site == move.from and s.day <= day and not s.is_withdrawn {
        Int(s.grams)
      } else {
        0
      })

      arrived = done.sum(earlier => {
        (received_on, _) = earlier.move.received else return 0
        is_there = earlier.move.left_on() < day and earlier.move.day <= day and received_on <= day
        if earlier.move.to == move.from and is_there { earlier.passed_on } else { 0 }
      })

      spent = done.sum(earlier => if earlier.move.from == move.from { earlier.used } else { 0 })
      done.push(outcome(id, move, certified + arrived - spent, trusting))
    }
  }

  done
}

fn outcome(id: Int, move: Move, stock: Int, trusting: Bool) -> Outcome {
  claimed = move.ruling() else move.sent
  var counted = claimed
  if move.ruled is none and move.received is some((_, amount)) {
    counted = Amount {
      grams: min(claimed.grams, amount.grams),
      garments: min(claimed.garments, amount.garments),
    }
  }

  // Feed in a gram at a time, until the goods are made or the stock runs out.
  var used = 0, made = 0
  while made < claimed.grams and used < stock {
    used += 1
    made = used * (10_000 - move.loss.hundredths) / 10_000
  }

  good = min(made, counted.grams)
  var garments = 0
  while good > 0
      and garments < counted.garments
      and (garments + 1) * claimed.grams <= good * claimed.garments {
    garments += 1
  }

  passed_on = if move.received is none { 0 } else if trusting { counted.grams } else { good }
  Outcome { id, move, claimed: claimed.grams, used, supported: made, passed_on, garments }
}

fn first_short(outcomes: [Outcome], site: Int) -> Int? {
  outcomes
    .first_where(each => each.move.from == site and each.supported < each.claimed)
    .map(each => each.id)
}

// ## The comparisons

test "totals agree with the model" (supplies: List<Supply>, moves: List<Move>) {
  outcomes = model(supplies, moves)
  for totals in books_of(supplies, moves).totals([0, 1, 2]) {
    site = totals.site_id
    shipped = outcomes.filter(each => each.move.from == site)
    received = outcomes.filter(each => each.move.to == site).sum(each => each.passed_on)
      + supplies
        .filter(each => each.site == site and not each.is_withdrawn)
        .sum(each => Int(each.grams))
    expect totals == Totals {
      site_id: site,
      balance_grams: received - shipped.sum(each => each.used),
      received_grams: received,
      lost_grams: shipped.sum(each => each.used - each.supported),
      claimed_grams: shipped.sum(each => each.claimed),
      supported_grams: shipped.sum(each => each.supported),
      claimed_garments: shipped
        .filter(each => each.claimed > 0)
        .sum(each => Int((each.move.ruling() else each.move.sent).garments)),
      supported_garments: shipped.sum(each => each.garments),
    }
  }
}

test "shortfalls agree with the model" (supplies: List<Supply>, moves: List<Move>) {
  short = books_of(supplies, moves).short_sites()
  expect short.map(each => each.first.at).is_sorted()
  for site in 0..=2 {
    found = short.first_where(each => each.site_id == site)
    expect found?.first.transfer_id == first_short(model(supplies, moves), site)
    expect found?.first_own?.transfer_id
      == first_short(model(supplies, moves, trusting: true), site)
  }
}

fn with_first(first: Supply, is_withdrawn: Bool, rest: [Supply]) -> List<Supply> {
  [Supply { ..first, is_withdrawn }] + rest
}

test "a withdrawal's impact agrees with the model" (
  first: Supply,
  rest: List<Supply>,
  moves: List<Move>,
) {
  (before, after) =
    (model(with_first(first, false, rest), moves), model(with_first(first, true, rest), moves))
  var expected = List<(Int, Int, Int)>()
  for i, was in before {
    lost = (was.id, was.supported - after[i].supported, was.garments - after[i].garments)
    if lost.1 != 0 or lost.2 != 0 { expected.push(lost) }
  }

  affected = books_of([first] + rest, moves).resting_on(0)
  expect affected.map(
    each => (each.transfer_id, each.grams_losing_support, each.garments_losing_support)
  ) == expected
}
