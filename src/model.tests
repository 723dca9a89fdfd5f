// A slow model of the reports, which has no events and no running balance. For each shipment it
// adds up, from scratch, what had reached the sender and what the sender had used. It takes only
// types from the real code, so that a slip there can't be in both.
import ./fiber
import ./floors { Floor }
import ./reports/balances { Totals }
import ./reports/deliveries { Delivery }
import ./reports/impact { Affected }
import ./reports/shortfalls { ShortSite, Shortfall }
import ./reports/site_ledger { CertificateLine, Line, ReceiptLine, ShipmentLine }
import ./scenes
import ./sites { Kind }

// With few sites and times, ties, circles and backdated receipts are common.
pub type Site = Int where 1 <= it <= 3
pub type Time = Int where 0 <= it <= 3
pub type Small = Int where 0 <= it <= 40

// Rounding to a day, a second or a millisecond would turn some of these into ties.
pub fn at(time: Time) -> Moment { scenes.on("02-01") + [9h, 15h + 1us, 15h + 2us, 23h][time] }

pub table Loss | percent: fiber.LossPercent | hundredths: Int {
  zero         | 0                          | 0
  tiny         | 0.01                       | 1
  third        | 33.33                      | 3333
  most         | 90                         | 9000
}

pub data Amount { grams: Small, garments: Small }
pub data Supply { site: Site, time: Time, grams: Small, is_withdrawn: Bool }

pub data Trip { left: Time, arrived: Time } where left <= arrived
pub data Decision { amount: Amount, trip: Trip? }

pub data Move {
  from: Site,
  to: Site,
  time: Time,
  sent: Amount,
  loss: Loss,
  received: (Time, Amount)?,
  ruled: Decision?,
}

// Only a transfer with both declarations can have a ruling.
pub fn Move.ruling(self) -> Decision? {
  if @received is none { none } else { @ruled }
}

fn Move.claimed(self) -> Amount { @ruling()?.amount else @sent }

pub fn Move.counted(self) -> Amount {
  (_, received) = @received else return @sent
  @ruled?.amount else Amount {
    grams: min(@sent.grams, received.grams),
    garments: min(@sent.garments, received.garments),
  }
}

// Unless an auditor says otherwise, goods had left by the time that they were received.
fn Move.left(self) -> Time {
  if @ruling()?.trip is some(trip) { return trip.left }
  if @received is some((time, _)) and time < @time { time } else { @time }
}

fn Move.arrived(self) -> Time? {
  if @ruling()?.trip is some(trip) { return trip.arrived }
  max((try @received).0, @time)
}

pub data Period { starts: Time, ends: Time? } where ends is not some(end) or starts < end

// A shipment goes by its move's id.
pub type Target = kind(Kind, Period) | site(Site, Period) | shipment(Int)

// A floor that stands, and hasn't lapsed.
pub data Minimum { target: Target, loss: Loss }

// Each by its id.
pub data Model {
  kinds: Map<Int, Kind>,
  supplies: Map<Int, Supply> = Map(),
  moves: Map<Int, Move> = Map(),
  minimums: Map<Int, Minimum> = Map(),
}

// ## Floors

fn Period.covers(self, time: Time) -> Bool { @starts <= time and time < (@ends else 4) }

// If a floor is for that shipment at all, the one with the highest rank applies.
fn Model.rank(self, target: Target, move_id: Int) -> (Int, Int)? {
  move = @moves[move_id]
  match target {
    :shipment(id) if id == move_id => (3, 0)
    :site(site, period) if site == move.from and period.covers(move.left()) => (2, period.starts)
    :kind(kind, period) if kind == @kinds[move.from] and period.covers(move.left()) =>
      (1, period.starts)
    else => none
  }
}

// The id of the floor that applies, if it's above the declared loss.
fn Model.understated_by(self, move_id: Int) -> Int? {
  ranked = @minimums.filter_map((id, minimum) => (try @rank(minimum.target, move_id), id))
  (_, winner) = try ranked.max()
  if @minimums[winner].loss.hundredths > @moves[move_id].loss.hundredths { winner } else { none }
}

fn Model.charged(self, move_id: Int) -> Loss {
  if @understated_by(move_id) is some(id) { @minimums[id].loss } else { @moves[move_id].loss }
}

// ## What becomes of each shipment

data Outcome {
  id: Int,
  move: Move,
  stock: Int,
  used: Int,
  supported: Int,
  passed_on: Int,
  garments: Int,
}

fn Model.certified(self, site: Int, by: Time) -> Int {
  standing = @supplies.values().filter(each => each.site == site and not each.is_withdrawn)
  standing.sum(each => if each.time <= by { Int(each.grams) } else { 0 })
}

// In the order that the shipments left. With `trusting`, receivers get all that counts.
fn Model.outcomes(self, trusting: Bool = false) -> List<Outcome> {
  var done = List<Outcome>()
  for now in 0..=3 {
    for id in @moves.keys().sorted() {
      move = @moves[id]
      if move.left() != now { continue }
      arrived = done.sum(earlier => {
        is_there =
          earlier.move.left() < now and earlier.move.arrived() is some(time) and time <= now
        if earlier.move.to == move.from and is_there { earlier.passed_on } else { 0 }
      })

      spent = done.sum(earlier => if earlier.move.from == move.from { earlier.used } else { 0 })
      stock = @certified(move.from, now) + arrived - spent
      done.push(outcome(id, move, @charged(id), stock, trusting))
    }
  }

  done
}

fn outcome(id: Int, move: Move, loss: Loss, stock: Int, trusting: Bool) -> Outcome {
  (claimed, counted) = (move.claimed(), move.counted())

  // Feed in a gram at a time, until the goods are made or the stock runs out.
  var used = 0, made = 0
  while made < claimed.grams and used < stock {
    used += 1
    made = used * (10_000 - loss.hundredths) / 10_000
  }

  good = min(made, counted.grams)
  var garments = 0
  while good > 0
      and garments < counted.garments
      and (garments + 1) * claimed.grams <= good * claimed.garments {
    garments += 1
  }

  passed_on = if move.received is none { 0 } else if trusting { counted.grams } else { good }
  Outcome { id, move, stock, used, supported: made, passed_on, garments }
}

// ## The reports

pub fn Model.totals(self, site: Int) -> Totals {
  outcomes = @outcomes()
  shipped = outcomes.filter(each => each.move.from == site)
  claims = shipped.map(each => each.move.claimed()).filter(each => each.grams > 0)
  received = outcomes.filter(each => each.move.to == site).sum(each => each.passed_on)
    + @certified(site, by: 3)
  Totals {
    site_id: site,
    balance_grams: received - shipped.sum(each => each.used),
    received_grams: received,
    lost_grams: shipped.sum(each => each.used - each.supported),
    claimed_grams: claims.sum(each => Int(each.grams)),
    supported_grams: shipped.sum(each => each.supported),
    claimed_garments: claims.sum(each => Int(each.garments)),
    supported_garments: shipped.sum(each => each.garments),
    understated_shipments: shipped.count(each => @understated_by(each.id) is not none),
  }
}

// The order of a ledger's lines within an instant.
type Stage = arriving | leaving | arriving_at_once
type Place = (Time, Int, Int)

fn place(time: Time, stage: Stage, id: Int) -> Place { (time, Int(stage), id) }

pub fn Model.lines(self, site: Int) -> List<Line> {
  // Each line, with its place and what it does to the balance.
  var rows = List<(Place, Int, Line)>()
  for certificate_id, supply in @supplies {
    if supply.site != site { continue }
    added_grams = if supply.is_withdrawn { 0 } else { Int(supply.grams) }
    line = CertificateLine { certificate_id, at: at(supply.time), added_grams, balance_grams: 0 }
    rows.push((place(supply.time, :arriving, certificate_id), added_grams, :certificate(line)))
  }

  for Outcome { id, move, used, supported, passed_on, .. } in @outcomes() {
    if move.from == site {
      rows.push(
        (
          place(move.left(), :leaving, id),
          -used,
          :shipment(ShipmentLine {
            transfer_id: id,
            at: at(move.left()),
            claimed_grams: move.claimed().grams,
            supported_grams: supported,
            lost_grams: used - supported,
            balance_grams: 0,
            loss_percent: @charged(id).percent,
            declared_loss_percent: @understated_by(id).map(_ => move.loss.percent),
            floor_id: @understated_by(id),
          }),
        )
      )
    }

    if move.to == site and move.arrived() is some(time) {
      stage: Stage = if time == move.left() { :arriving_at_once } else { :arriving }
      rows.push(
        (
          place(time, stage, id),
          passed_on,
          :receipt(ReceiptLine {
            transfer_id: id,
            at: at(time),
            counted_grams: move.counted().grams,
            added_grams: passed_on,
            balance_grams: 0,
          }),
        )
      )
    }
  }

  rows.sort_by(row => row.0)
  List.filled_by(rows.size, i => with_balance(rows[i].2, rows[..i + 1].sum(row => row.1)))
}

fn with_balance(line: Line, balance_grams: Int) -> Line {
  match line {
    :certificate(rest) => :certificate(CertificateLine { ..rest, balance_grams })
    :receipt(rest) => :receipt(ReceiptLine { ..rest, balance_grams })
    :shipment(rest) => :shipment(ShipmentLine { ..rest, balance_grams })
  }
}

pub fn Model.deliveries(self) -> List<Delivery> {
  @outcomes()
    .filter(each => @kinds[each.move.from] == :sewing and @kinds[each.move.to] == :buyer)
    .map(each => Delivery {
      transfer_id: each.id,
      sender_id: each.move.from,
      receiver_id: each.move.to,
      at: at(each.move.left()),
      claimed_garments: if each.move.claimed().grams == 0 {
        0
      } else {
        each.move.claimed().garments
      },
      supported_garments: each.garments,
      floor: @understated_by(each.id).map(id => Floor { id, loss: @minimums[id].loss.percent }),
      is_received: each.move.received is not none,
    })
}

fn first_short(outcomes: [Outcome], site: Int) -> Shortfall? {
  first = try outcomes.first_where(
    each => each.move.from == site and each.supported < each.move.claimed().grams
  )
  Shortfall {
    transfer_id: first.id,
    at: at(first.move.left()),
    available_grams: first.stock,
    claimed_grams: first.move.claimed().grams,
    supported_grams: first.supported,
  }
}

pub fn Model.short_sites(self) -> List<ShortSite> {
  short = [1, 2, 3].filter_map(site_id => ShortSite {
    site_id,
    unsupported_grams: @totals(site_id).claimed_grams - @totals(site_id).supported_grams,
    first: try first_short(@outcomes(), site_id),
    first_own: first_short(@outcomes(trusting: true), site_id),
  })

  short.sorted_by(each => (each.first.at, each.first.transfer_id))
}

fn Model.outcomes_if(self, certificate: Int, is_withdrawn: Bool) -> List<Outcome> {
  var changed = copy self
  changed.supplies[certificate].is_withdrawn = is_withdrawn
  changed.outcomes()
}

pub fn Model.resting_on(self, certificate: Int) -> List<Affected> {
  losses_between(
    @outcomes_if(certificate, is_withdrawn: false),
    @outcomes_if(certificate, is_withdrawn: true),
  )
}

pub fn Model.lost_to_floors(self) -> List<Affected> {
  losses_between(Model { ..copy self, minimums: Map() }.outcomes(), @outcomes())
}

fn losses_between(before: [Outcome], after: [Outcome]) -> List<Affected> {
  var affected = List<Affected>()
  for i, was in before {
    if was.supported == after[i].supported and was.garments == after[i].garments { continue }
    affected.push(Affected {
      transfer_id: was.id,
      sender_id: was.move.from,
      receiver_id: was.move.to,
      at: at(was.move.left()),
      grams_losing_support: was.supported - after[i].supported,
      garments_losing_support: was.garments - after[i].garments,
    })
  }

  affected
}
