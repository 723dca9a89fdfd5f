// Three sites that each declare no loss turn 1,000 kg into 5,000 shirts, until there are floors.
// Each of these cases goes on from the one before.
import keys
import server/scenarios
import ./scenes {
  Goods, Party, add_party, auditor, certify, column, every_report, faulty_field, floor_for_kind,
  floor_for_shipment, floor_for_site, listed_floors, on, rule, with_server, withdraw_floor,
}

with scenarios
with Keys, keys.KeyChecks = scenes.test_keys()

data Chain { spinner: Party, mill: Party, sewing: Party, buyer: Party }

fn tonne(date: Str) -> Goods { Goods { at: on(date), grams: 1_000_000 } }

fn lossless_chain() -> Chain {
  (spinner, mill) = (add_party("Spinner", "spinner"), add_party("Mill", "mill"))
  (sewing, buyer) = (add_party("Sewing", "sewing"), add_party("Buyer", "buyer"))
  _ = certify("TC-1", spinner.id, 1_000_000, on("01-01"))
  _ = spinner.deliver(mill, "A", tonne("01-10"))
  _ = mill.deliver(sewing, "B", tonne("01-20"))
  _ = sewing.deliver(buyer, "C", Goods { ..tonne("02-01"), garments: 5000 })
  Chain { spinner, mill, sewing, buyer }
}

fn line(site: Party, number: Int) -> Text {
  site.client.get("/sites/{site.id}/ledger").json_at("items.{number}")
}

fn Chain.floors_for_kinds(self) {
  expect auditor().get("/shortfalls").int_at("items.size") == 0
  expect auditor().get("/loss-floors/impact").body
    == `{"garments_losing_support":0,"shipments_losing_support":0,"shipments":{"items":[]}}`

  expect floor_for_kind("spinner", 15, on("01-01")).int_at("id") == 1
  expect floor_for_kind("mill", 8, on("01-01")).int_at("id") == 2
  expect floor_for_kind("sewing", 20, on("01-01")).int_at("id") == 3
  expect column("supported_grams") == [850_000, 782_000, 625_600, 0]
  expect column("supported_garments") == [0, 0, 3128, 0]
  expect column("understated_shipments") == [1, 1, 1, 0]

  short = auditor().get("/shortfalls")
  expect short.int_at("items.size") == 3
  expect [0, 1, 2].map(i => short.int_at("items.{i}.first_own.supported_grams"))
    == [850_000, 920_000, 800_000]
  expect line(@spinner, 1)
    .ends_with(`"loss_percent":15.00,"declared_loss_percent":0.00,"floor_id":1}`)
  expect auditor().get("/transfers?status=confirmed").int_at("items.size") == 3

  impact = auditor().get("/loss-floors/impact")
  expect impact.int_at("shipments_losing_support") == 3
  expect [0, 1, 2].map(i => impact.int_at("shipments.items.{i}.grams_losing_support"))
    == [150_000, 218_000, 374_400]
  expect impact.int_at("garments_losing_support") == 1872
  expect auditor().get("/certificates/1/impact").int_at("garments_losing_support") == 3128

  // The totals are of every page.
  next = auditor().get("/loss-floors/impact?limit=1").text_at("shipments.next")
  page = auditor().get("/loss-floors/impact?after={next}&limit=1")
  expect page.json_at("shipments.items.0") == impact.json_at("shipments.items.1")
  expect page.text_at("shipments.next")
    == auditor().get("/loss-floors/impact?limit=2").text_at("shipments.next")
  expect page.int_at("garments_losing_support") == 1872
}

fn Chain.floors_for_a_site(self) {
  before = every_report()
  id = floor_for_site(@spinner.id, 10, on("01-10"), on("01-11")).int_at("id")
  expect column("supported_grams")[0] == 900_000 and column("supported_garments")[2] == 3312

  expect withdraw_floor(id).status() == 200
  expect floor_for_site(@spinner.id, 10, on("01-01"), on("01-10")).status() == 201
  expect every_report() == before
}

// Returns the id of the shipment that's voided.
fn Chain.floor_for_a_shipment(self) -> Int {
  before = every_report()
  b = auditor().get("/transfers/{@mill.client.get("/transfers").int_at("items.1.id")}")
  expect floor_for_shipment(b.int_at("shipment.id"), 0).status() == 201
  expect column("supported_grams")[1] == 850_000 and column("supported_garments")[2] == 3400
  short = auditor().get("/shortfalls")
  expect short.int_at("items.1.site_id") == @mill.id
  expect not short.json_at("items.1").contains("first_own")
  expect column("understated_shipments")[1] == 0
  expect line(@mill, 1).ends_with(`"loss_percent":0.00}`)

  with_own_floor = every_report()
  expect scenes.void(b.int_at("receipt.id")).status() == 200
  expect @sewing.receive(@mill, "B", tonne("01-21")).status() == 201
  expect every_report() == with_own_floor

  expect scenes.void(b.int_at("shipment.id")).status() == 200
  expect @mill.ship(@sewing, "B", tonne("01-20")).status() == 201
  expect every_report() == before
  b.int_at("shipment.id")
}

fn add_spinner(name: Str) -> Party {
  spinner = add_party(name, "spinner")
  expect certify(name, spinner.id, 1000, on("01-01")).status() == 201
  spinner
}

fn Chain.losses_that_meet_the_floor(self, second: Party) {
  _ = second.deliver(@mill, "D", Goods { at: on("02-03"), grams: 400 }, loss: 20)
  _ = second.deliver(@mill, "E", Goods { at: on("02-04"), grams: 400 }, loss: 15)
  expect line(second, 1).ends_with(`"balance_grams":500,"loss_percent":20.00}`)
  expect line(second, 2).ends_with(`"balance_grams":29,"loss_percent":15.00}`)
  expect second.client.get("/balances").int_at("items.0.understated_shipments") == 0
}

fn Chain.floors_follow_the_time_of_leaving(self, third: Party) {
  expect floor_for_kind("spinner", 25, on("03-05") + 1us).status() == 201
  _ = third.ship(@mill, "F", Goods { at: on("03-06"), grams: 600 })
  f = @mill.receive(third, "F", Goods { at: on("02-20"), grams: 600 }).int_at("id")
  expect line(third, 1).contains(`"balance_grams":294,"loss_percent":15.00,`)

  for (grams, later, expected) in [
    (600, 0us, `"balance_grams":294,"loss_percent":15.00,`),
    (600, 1us, `"balance_grams":200,"loss_percent":25.00,`),
    (450, 1us, `"balance_grams":400,"loss_percent":25.00,`),
  ] {
    ruled = rule(f, grams, shipped_at: on("03-05") + later, received_at: on("03-07"))
    expect ruled.status() == 201 and line(third, 1).contains(expected)
  }
}

fn refused_for(members: Str) -> Text {
  faulty_field(auditor().post("/loss-floors", `{"reason":"Surveyed",` + members + "}"))
}

fn Chain.refusals(self, voided_shipment: Int) {
  before = every_report() + [copy auditor().get("/loss-floors").body]
  a = auditor().get("/transfers/1")
  dated = `"loss_percent":5,"starts_at":"2026-02-01T00:00:00Z"`
  expect refused_for(dated) == "kind"
  expect refused_for(dated + `,"kind":"mill","site_id":2`) == "kind"
  expect faulty_field(floor_for_kind("buyer", 5, on("02-01"))) == "kind"
  expect faulty_field(floor_for_site(@buyer.id, 5, on("02-01"))) == "site_id"
  expect faulty_field(floor_for_shipment(a.int_at("receipt.id"), 5)) == "shipment_id"
  expect faulty_field(floor_for_shipment(voided_shipment, 5)) == "shipment_id"
  expect refused_for(dated.replace(":5,", ":100,") + `,"kind":"mill"`) == "loss_percent"
  expect refused_for(`"loss_percent":5,"site_id":2`) == "starts_at"
  expect refused_for(dated + ",\"shipment_id\":{a.int_at("shipment.id")}") == "starts_at"
  expect faulty_field(floor_for_kind("mill", 5, on("02-01"), on("02-01"))) == "ends_at"

  expect floor_for_kind("mill", 5, on("01-01")).status() == 409
  expect withdraw_floor(4).status() == 409
  expect @mill.client.post("/loss-floors", `{"reason":"Ours","site_id":2,` + dated + "}").status()
    == 403
  expect @mill.client.post("/loss-floors/2/withdrawal", `{"reason":"No"}`).status() == 403
  expect @mill.client.get("/loss-floors/impact").status() == 403
  expect every_report() + [copy auditor().get("/loss-floors").body] == before

  gins = `{"kind":"gin","loss_percent":5,"reason":"Planned","starts_at":"2040-01-01T00:00:00Z"}`
  expect auditor().post("/loss-floors", gins).status() == 201
}

// Floors 1 and 7 are for spinners, 2 for mills, 4 and 5 for the first spinner, and 6 for B.
fn Chain.lists(self, second: Party) {
  expect listed_floors(auditor()).size == 8
  expect listed_floors(@spinner.client) == [1, 4, 5, 7]
  expect @spinner.client.get("/loss-floors").body.count("withdrawn_at") == 1
  expect listed_floors(second.client) == [1, 7]
  expect listed_floors(@mill.client) == [2, 6]
  expect listed_floors(@buyer.client).is_empty()
}

test "floors find the losses that a chain left out, and each goes by its own target and times" {
  set_time_limit(2m)
  with_server(() => {
    chain = lossless_chain()
    chain.floors_for_kinds()
    chain.floors_for_a_site()
    voided_shipment = chain.floor_for_a_shipment()
    second = add_spinner("Second")
    chain.losses_that_meet_the_floor(second)
    chain.floors_follow_the_time_of_leaving(add_spinner("Third"))
    chain.refusals(voided_shipment)
    chain.lists(second)
  })
}
