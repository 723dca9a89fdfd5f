// Plays generated histories through the real server and database. The slow model is told only what
// was sent, so this covers all the way from a request to the JSON of each report.
// paging.tests plays these histories too.
import json
import keys
import server/scenarios { Reply, TestClient }
import ./fiber
import ./model {
  Amount, Decision, Loss, Minimum, Model, Move, Period, Site, Small, Supply, Time, Trip,
}
import ./reports/deliveries { Delivery }
import ./reports/impact { Affected }
import ./scenes {
  Goods, Party, add_party, auditor, certify, rule, void, with_server, withdraw, withdraw_floor,
}
import ./sites { Kind }

with scenarios
with Keys, keys.KeyChecks = scenes.test_keys()

// The transfers that there can be. Site 1 is a mill, 2 a sewing factory, and 3 a buyer.
pub table Lot  | from: Site | to: Site | reference: Str {
  cloth        | 1          | 2        | "A"
  returned     | 2          | 1        | "A"
  shirts       | 2          | 3        | "A"
  other_shirts | 2          | 3        | "B"
}

pub table Blend | percent: fiber.Percent | hundredths: Int {
  pure          | 100                    | 10_000
  most          | 87.5                   | 8750
  third         | 33.33                  | 3333
}

pub type Positive = Small where it >= 1
pub type Share = Int where 0 <= it <= 4  // in thirds

pub data Figures { time: Time, weight: Positive, blend: Blend, garments: Positive }

// What a floor is recorded for.
pub type Aim = kind(is_mill: Bool, Period) | site(is_mill: Bool, Period) | shipment(Lot)

pub type Action =
  | certify(is_at_mill: Bool, time: Time, grams: Positive)
  | withdraw(which: Small)
  | ship(Lot, Figures, Loss)
  | receive(Lot, Figures)
  | agree(Lot, Time)                                 // The receiver declares the sender's figures.
  | rule(Lot, grams: Share, garments: Share, Trip?)  // Shares are of the larger declaration's.
  | void(Lot, is_shipment: Bool)
  | backdate_and_rule(Lot, Figures, Trip)  // The other steps seldom lead to such a ruling.
  | floor(Aim, Loss)
  | withdraw_floor(which: Small)

// It takes a dozen steps to get a ruling that has lapsed.
pub type History = List<Action> where 50 <= it.size <= 75

// ## What the server was told

data Declared { id: Int, figures: Figures, loss: Loss = :zero }

data File {
  lot: Lot,
  id: Int? = none,
  shipment: Declared? = none,
  receipt: Declared? = none,
  ruling: Decision? = none,
}

fn Lot.garments(self, figures: Figures) -> Small {
  if @to == 3 { figures.garments } else { 0 }
}

fn Lot.goods(self, figures: Figures) -> Goods {
  Goods {
    at: model.at(figures.time),
    grams: figures.weight,
    percent: figures.blend.percent,
    garments: @garments(figures),
  }
}

fn Lot.amount(self, figures: Figures) -> Amount {
  Amount { grams: figures.weight * figures.blend.hundredths / 10_000, garments: @garments(figures) }
}

fn File.move(self) -> Move? {
  Declared { figures, loss, .. } = try @shipment
  Move {
    from: @lot.from,
    to: @lot.to,
    time: figures.time,
    sent: @lot.amount(figures),
    loss,
    received: @receipt.map(receipt => (receipt.figures.time, @lot.amount(receipt.figures))),
    ruled: @ruling,
  }
}

fn File.status(self) -> Str {
  sent = @shipment?.figures else return if @receipt is none { "void" } else { "awaiting_shipment" }
  received = @receipt?.figures else return "awaiting_receipt"
  if @ruling is not none { return "decided" }
  is_same = @lot.goods(Figures { ..received, time: sent.time }) == @lot.goods(sent)
  if is_same and sent.time <= received.time { "confirmed" } else { "disputed" }
}

// ## Playing a history

// A side's first declaration is accepted, and stands until it's voided.
fn File.note(edit self, side: Str, reply: Reply, figures: Figures, loss: Loss = :zero) {
  edit standing = if side == "shipment" { @shipment } else { @receipt }
  expect reply.status() == if standing is none { 201 } else { 409 }
  if standing is not none { return }
  standing = Declared { id: reply.int_at("{side}.id"), figures, loss }
  @id = @id else reply.int_at("id")
}

fn File.ship(edit self, parties: [Party], figures: Figures, loss: Loss) {
  (from, to) = (parties[@lot.from - 1], parties[@lot.to - 1])
  reply = from.ship(to, @lot.reference, @lot.goods(figures), loss.percent)
  @note("shipment", reply, figures, loss)
}

fn File.receive(edit self, parties: [Party], figures: Figures) {
  (from, to) = (parties[@lot.from - 1], parties[@lot.to - 1])
  reply = to.receive(from, @lot.reference, @lot.goods(figures))
  @note("receipt", reply, figures)
}

// The nearest times to those that a ruling may give. A backdated receipt needs some.
fn File.allowed_trip(self, asked: Trip?) -> Trip? {
  (sent, received) = (try @shipment?.figures.time, try @receipt?.figures.time)
  if asked is none and received >= sent { return none }
  wanted = asked else Trip { left: sent, arrived: sent }
  Trip { left: min(wanted.left, sent), arrived: max(wanted.arrived, received) }
}

fn File.rule(edit self, grams_share: Share, garments_share: Share, wanted: Trip?) {
  id = @id else return
  amounts = [@shipment, @receipt].filter_map(side => @lot.amount(try side?.figures))
  most_grams = amounts.map(each => Int(each.grams)).max() else 0
  most_garments = amounts.map(each => Int(each.garments)).max() else 0
  (grams, garments) = (most_grams * grams_share / 3, most_garments * garments_share / 3)

  trip = @allowed_trip(wanted)
  (left, arrived) =
    (trip.map(each => model.at(each.left)), trip.map(each => model.at(each.arrived)))
  status = scenes.rule(id, grams, garments, left, arrived).status()
  if @status() is not "disputed" | "decided" {
    expect status == 409
  } else if grams > most_grams or garments > most_garments {
    expect status == 400
  } else {
    expect status == 201
    @ruling = Decision { amount: Amount { grams, garments }, trip }
  }
}

fn File.void(edit self, is_shipment: Bool) {
  declared = (if is_shipment { @shipment.take() } else { @receipt.take() }) else return
  expect scenes.void(declared.id).status() == 200
  @ruling = none
}

fn File.backdate_and_rule(edit self, parties: [Party], figures: Figures, trip: Trip) {
  shipped = @shipment?.figures.time else return
  if shipped == 0 { return }
  @void(is_shipment: false)
  @receive(parties, Figures { ..figures, time: figures.time % shipped })
  @rule(3, 3, trip)
}

// A shipment's floor is for the `declaration` that stood when it was recorded.
data Recorded { aim: Aim, declaration: Int?, loss: Loss, is_withdrawn: Bool = false }

fn Recorded.is_repeated_by(self, new: Recorded) -> Bool {
  not @is_withdrawn and match (@aim, new.aim) {
    (:kind(a, first), :kind(b, second)) => a == b and first.starts == second.starts
    (:site(a, first), :site(b, second)) => a == b and first.starts == second.starts
    (:shipment(_), :shipment(_)) => @declaration == new.declaration
    else => false
  }
}

pub type Told {
  pub readonly parties: List<Party>,
  supplies: Map<Int, Supply> = Map(),
  files: List<File>,
  floors: Map<Int, Recorded> = Map(),
}

pub fn Told.new() -> Told {
  Told {
    parties: ["mill", "sewing", "buyer"].map(kind => add_party(kind, kind)),
    files: Lot.all.map(lot => File { lot }),
  }
}

fn site_of(is_mill: Bool) -> Site {
  if is_mill { 1 } else { 2 }
}

const kinds: Map<Int, Kind> = Map.of_pairs([(1, Kind.mill), (2, Kind.sewing), (3, Kind.buyer)])

fn Told.add_floor(edit self, aim: Aim, loss: Loss) {
  var new = Recorded { aim, declaration: none, loss }
  reply = match aim {
    :kind(is_mill, period) => scenes.floor_for_kind(
      kinds[site_of(is_mill)].name,
      loss.percent,
      model.at(period.starts),
      period.ends.map(model.at),
    )
    :site(is_mill, period) => scenes.floor_for_site(
      site_of(is_mill),
      loss.percent,
      model.at(period.starts),
      period.ends.map(model.at),
    )
    :shipment(lot) => {
      declaration = @files[Int(lot)].shipment?.id else return
      new.declaration = declaration
      scenes.floor_for_shipment(declaration, loss.percent)
    }
  }

  is_repeat = @floors.any((_, earlier) => earlier.is_repeated_by(new))
  expect reply.status() == if is_repeat { 409 } else { 201 }
  if not is_repeat { @floors[reply.int_at("id")] = new }
}

pub fn Told.play(edit self, action: Action) {
  match action {
    :certify(is_at_mill, time, grams) => {
      site = site_of(is_at_mill)
      reply = scenes.certify("TC-{@supplies.size}", site, grams, model.at(time))
      @supplies[reply.int_at("id")] = Supply { site, time, grams, is_withdrawn: false }
    }
    :withdraw(which) => if @supplies.keys().get(which % 8) is some(id) {
      expect scenes.withdraw(id).status() == if @supplies[id].is_withdrawn { 409 } else { 200 }
      @supplies[id].is_withdrawn = true
    }
    :ship(lot, figures, loss) => @files[Int(lot)].ship(@parties, figures, loss)
    :receive(lot, figures) => @files[Int(lot)].receive(@parties, figures)
    :agree(lot, time) => if @files[Int(lot)].shipment?.figures is some(sent) {
      @files[Int(lot)].receive(@parties, Figures { ..sent, time })
    }
    :rule(lot, grams, garments, trip) => @files[Int(lot)].rule(grams, garments, trip)
    :void(lot, is_shipment) => @files[Int(lot)].void(is_shipment)
    :backdate_and_rule(lot, figures, trip) =>
      @files[Int(lot)].backdate_and_rule(@parties, figures, trip)
    :floor(aim, loss) => @add_floor(aim, loss)
    :withdraw_floor(which) => if @floors.keys().get(which % 8) is some(id) {
      expect scenes.withdraw_floor(id).status() == if @floors[id].is_withdrawn { 409 } else { 200 }
      @floors[id].is_withdrawn = true
    }
  }
}

// ## The comparisons

fn Told.minimum(self, floor: Recorded) -> Minimum? {
  if floor.is_withdrawn { return none }
  target: model.Target = match floor.aim {
    :kind(is_mill, period) => :kind(kinds[site_of(is_mill)], period)
    :site(is_mill, period) => :site(site_of(is_mill), period)
    :shipment(lot) => {
      file = @files[Int(lot)]
      if file.shipment?.id != floor.declaration { return none }
      :shipment(try file.id)
    }
  }

  Minimum { target, loss: floor.loss }
}

// The two sites that can have floors are of different kinds.
fn Recorded.is_seen_by(self, site: Int) -> Bool {
  match @aim {
    :kind(is_mill, _) | :site(is_mill, _) => site == site_of(is_mill)
    :shipment(lot) => site == lot.from
  }
}

fn Told.model(self) -> Model {
  Model {
    kinds,
    supplies: @supplies,
    moves: Map.of_pairs(@files.filter_map(file => (try file.id, try file.move()))),
    minimums: Map.of_pairs(@floors.filter_map((id, floor) => (id, try @minimum(floor)))),
  }
}

fn expect_balances(expected: Model) {
  expect auditor().get("/balances").json_at("items")
    == json.encode([1, 2, 3].map(site => expected.totals(site)))
}

// No gram that a balance leaves unsupported is missing from the shortfalls.
fn expect_whole_shortfalls() {
  reply = auditor().get("/shortfalls")
  var listed = [0, 0, 0]
  for i in 0..reply.int_at("items.size") {
    listed[reply.int_at("items.{i}.site_id") - 1] += reply.int_at("items.{i}.unsupported_grams")
  }

  (claimed, supported) = (scenes.column("claimed_grams"), scenes.column("supported_grams"))
  for i, grams in listed { expect grams == claimed[i] - supported[i] }
}

fn expect_impact(path: Str, affected: [Affected]) {
  impact = auditor().get(path)
  expect impact.json_at("shipments.items") == json.encode(affected)
  expect impact.int_at("shipments_losing_support") == affected.size
  expect impact.int_at("garments_losing_support")
    == affected.sum(each => each.garments_losing_support)
}

// Only an auditor and the sender see a floor, and a buyer sees no figures before it gives its own.
fn Told.row(self, delivery: Delivery, is_buyer: Bool) -> Text {
  file = @files.first_where(each => each.id == delivery.transfer_id) else panic("it was declared")
  var row = json.object()
    .put("reference", file.lot.reference)
    .put("transfer_id", delivery.transfer_id)
    .put("sender_id", delivery.sender_id)
    .put("receiver_id", delivery.receiver_id)
  if is_buyer and not delivery.is_received { return row.finish() }

  row = row
    .put("at", delivery.at)
    .put("claimed_garments", delivery.claimed_garments)
    .put("supported_garments", delivery.supported_garments)
  if not is_buyer and delivery.floor is some(floor) {
    row = row.put("floor_id", floor.id).put("floor_percent", floor.loss)
  }

  row.finish()
}

fn Told.expect_rows(self, reply: Reply, expected: [Delivery], is_buyer: Bool = false) {
  expect reply.json_at("items") == "[{expected.map(each => @row(each, is_buyer)).join(",")}]"
}

fn Told.expect_deliveries(self, all: [Delivery]) {
  [mill, sewing, buyer] = @parties else panic("there are three sites")
  @expect_rows(auditor().get("/deliveries"), all)
  @expect_rows(sewing.client.get("/deliveries"), all)
  @expect_rows(mill.client.get("/deliveries"), [])

  received = all.filter(each => each.is_received)
  awaited = all.filter(each => not each.is_received).sorted_by(each => each.transfer_id)
  @expect_rows(buyer.client.get("/deliveries"), received + awaited, is_buyer: true)

  path = "/deliveries?unsupported=true"
  short = all.filter(each => each.supported_garments < each.claimed_garments)
  @expect_rows(auditor().get(path), short)
  @expect_rows(buyer.client.get(path), short.filter(each => each.is_received), is_buyer: true)
}

fn Told.expect_other_reports(self) {
  expected = @model()
  @expect_deliveries(expected.deliveries())
  expect auditor().get("/shortfalls").json_at("items") == json.encode(expected.short_sites())
  expect_whole_shortfalls()

  for Party { id, client } in @parties {
    expect client.get("/balances").json_at("items") == json.encode([expected.totals(id)])
    expect client.get("/sites/{id}/ledger").json_at("items") == json.encode(expected.lines(id))
    expect scenes.listed_floors(client) == @floors.keys().filter(key => @floors[key].is_seen_by(id))
  }

  for id, _ in @supplies {
    expect_impact("/certificates/{id}/impact", expected.resting_on(id))
  }

  expect_impact("/loss-floors/impact", expected.lost_to_floors())

  // A transfer is read by SQL of its own, so it could disagree with the reports.
  for file in @files {
    shown = auditor().get("/transfers/{file.id else continue}")
    expect shown.text_at("status") == file.status()
    if file.move() is some(move) and file.receipt is not none {
      expect shown.int_at("counted.certified_grams") == move.counted().grams
      expect shown.int_at("counted.garments") == move.counted().garments
    }
  }
}

test "the server agrees with the model, whatever is declared and decided" (history: History) {
  set_time_limit(5m)
  with_server(() => {
    var told = Told()
    for step, action in history {
      told.play(action)
      expect_balances(told.model())
      if (history.size - 1 - step) % 20 == 0 { told.expect_other_reports() }
    }
  })
}
