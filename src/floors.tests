// Which floor applies to a shipment, and what it's then charged. loss_floors.tests has the routes
// that record, list and withdraw floors.
import keys
import server/scenarios
import ./chains { Chain, add_kinds_floors, first_sent_by, lossless_chain, tonne }
import ./scenes {
  Goods, Party, add_party, auditor, certify, column, every_report, floor_for_kind,
  floor_for_shipment, floor_for_site, on, rule, with_server, withdraw_floor,
}

with scenarios
with Keys, keys.KeyChecks = scenes.test_keys()

fn at(day: Int) -> Moment { Moment.epoch() + 24h * day }

// Each is an id, a start and any end.
fn schedule(terms: [(Int, Int, Int?)]) -> Schedule {
  var made = Schedule()
  for (id, start, end) in terms {
    made.add(Term { floor: Floor { id, loss: 10 }, starts_at: at(start), ends_at: end.map(at) })
  }

  made
}

test "a floor covers its start but not its end, and then an earlier one applies again" {
  floors = schedule([(3, 4, 5), (1, 1, 7), (2, 3, 6), (4, 8, none)])
  expect List.filled_by(10, day => floors.floor_at(at(day))?.id else 0)
    == [0, 1, 1, 2, 3, 2, 1, 0, 4, 4]
  expect floors.floor_at(at(1) - 1us) is none and floors.floor_at(at(7) - 1us)?.id == 1
}

test "a shipment's own floor comes first, then its sender's that cover it, then its kind's" {
  floors = Floors {
    of_shipment: Map.of_pairs([(7, Floor { id: 1, loss: 0 })]),
    of_site: Map.of_pairs([(1, schedule([(2, 1, 3)]))]),
    of_kind: Map.of_pairs([(Kind.mill, schedule([(3, 2, none)]))]),
  }

  expect floors.applying(7, 1, :mill, at(2))?.id == 1
    and floors.applying(8, 1, :mill, at(2))?.id == 2
  expect floors.applying(8, 1, :mill, at(3))?.id == 3
    and floors.applying(8, 2, :mill, at(2))?.id == 3
  expect floors.applying(8, 2, :mill, at(1)) is none and floors.applying(8, 3, :gin, at(2)) is none
}

// ## Through the server

fn line(site: Party, number: Int) -> Text {
  site.client.get("/sites/{site.id}/ledger").json_at("items.{number}")
}

test "the kinds' floors find the losses that a chain left out" {
  with_server(() => {
    spinner = lossless_chain().spinner
    expect auditor().get("/shortfalls").int_at("items.size") == 0

    floors = add_kinds_floors()
    expect [floors.spinners, floors.mills, floors.sewing] == [1, 2, 3]
    expect column("supported_grams") == [850_000, 782_000, 625_600, 0]
    expect column("supported_garments") == [0, 0, 3128, 0]
    expect column("understated_shipments") == [1, 1, 1, 0]

    short = auditor().get("/shortfalls")
    expect short.int_at("items.size") == 3
    expect [0, 1, 2].map(i => short.int_at("items.{i}.first_own.supported_grams"))
      == [850_000, 920_000, 800_000]
    expect line(spinner, 1)
      .ends_with(`"loss_percent":15.00,"declared_loss_percent":0.00,"floor_id":1}`)
    expect auditor().get("/transfers?status=confirmed").int_at("items.size") == 3
  })
}

test "a site's floor comes before its kind's, but only for what leaves in its period" {
  with_server(() => {
    spinner = lossless_chain().spinner
    _ = add_kinds_floors()
    before = every_report()
    id = floor_for_site(spinner.id, 10, on("01-10"), on("01-11")).int_at("id")
    expect column("supported_grams")[0] == 900_000 and column("supported_garments")[2] == 3312

    expect withdraw_floor(id).status() == 200
    expect floor_for_site(spinner.id, 10, on("01-01"), on("01-10")).status() == 201
    expect every_report() == before
  })
}

test "a shipment's own floor outlasts its receipt, and lapses when the shipment is voided" {
  with_server(() => {
    Chain { mill, sewing, .. } = lossless_chain()
    _ = add_kinds_floors()
    before = every_report()
    b = first_sent_by(mill)
    expect floor_for_shipment(b.int_at("shipment.id"), 0).status() == 201
    expect column("supported_grams")[1] == 850_000 and column("supported_garments")[2] == 3400
    short = auditor().get("/shortfalls")
    expect short.int_at("items.1.site_id") == mill.id
    expect not short.json_at("items.1").contains("first_own")
    expect column("understated_shipments")[1] == 0
    expect line(mill, 1).ends_with(`"loss_percent":0.00}`)

    with_own_floor = every_report()
    expect scenes.void(b.int_at("receipt.id")).status() == 200
    expect sewing.receive(mill, "B", tonne("01-21")).status() == 201
    expect every_report() == with_own_floor

    expect scenes.void(b.int_at("shipment.id")).status() == 200
    expect mill.ship(sewing, "B", tonne("01-20")).status() == 201
    expect every_report() == before
  })
}

// A spinner that has 1,000 g and a floor of 15%, and a mill.
fn spinner_and_mill() -> (Party, Party) {
  (spinner, mill) = (add_party("Spinner", "spinner"), add_party("Mill", "mill"))
  expect certify("TC-1", spinner.id, 1000, on("01-01")).status() == 201
  _ = add_kinds_floors()
  (spinner, mill)
}

test "a loss that meets its floor is charged as declared" {
  with_server(() => {
    (spinner, mill) = spinner_and_mill()
    _ = spinner.deliver(mill, "A", Goods { at: on("02-03"), grams: 400 }, loss: 20)
    _ = spinner.deliver(mill, "B", Goods { at: on("02-04"), grams: 400 }, loss: 15)
    expect line(spinner, 1).ends_with(`"balance_grams":500,"loss_percent":20.00}`)
    expect line(spinner, 2).ends_with(`"balance_grams":29,"loss_percent":15.00}`)
    expect spinner.client.get("/balances").int_at("items.0.understated_shipments") == 0
  })
}

test "a backdated receipt or a ruling moves a shipment out of a floor's period, or into it" {
  with_server(() => {
    (spinner, mill) = spinner_and_mill()
    expect floor_for_kind("spinner", 25, on("03-05") + 1us).status() == 201
    _ = spinner.ship(mill, "A", Goods { at: on("03-06"), grams: 600 })
    id = mill.receive(spinner, "A", Goods { at: on("02-20"), grams: 600 }).int_at("id")
    expect line(spinner, 1).contains(`"balance_grams":294,"loss_percent":15.00,`)

    for (grams, later, expected) in [
      (600, 0us, `"balance_grams":294,"loss_percent":15.00,`),
      (600, 1us, `"balance_grams":200,"loss_percent":25.00,`),
      (450, 1us, `"balance_grams":400,"loss_percent":25.00,`),
    ] {
      ruled = rule(id, grams, shipped_at: on("03-05") + later, received_at: on("03-07"))
      expect ruled.status() == 201 and line(spinner, 1).contains(expected)
    }
  })
}
