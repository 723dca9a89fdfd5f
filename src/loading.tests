// Each saved figure and time has to reach the reports. No proof sees the SQL that reads them, so in
// these scenes the two sides and the auditor all give different ones.
import keys
import server/scenarios
import ./scenes { Goods, Party, add_party, auditor, certify, column, on, rule, with_server }

with scenarios
with Keys, keys.KeyChecks = scenes.test_keys()

const shirts = Goods { at: on("02-02"), grams: 1000, percent: 80, garments: 100 }

// A sewing factory that has plenty of fiber, and its buyer.
fn stocked_factory() -> (Party, Party) {
  (sewing, brand) = (add_party("Sewing", "sewing"), add_party("Brand", "buyer"))
  expect certify("TC-1", sewing.id, 10_000, on("02-01")).status() == 201
  (sewing, brand)
}

// The grams that the buyer is credited with, and the factory's supported garments.
fn credited() -> (Int, Int) {
  (column("received_grams")[1], column("supported_garments")[0])
}

test "the smaller weight, percentage or number of garments counts, whichever side gave it" {
  with_server(() => {
    (sewing, brand) = stocked_factory()
    _ = sewing.ship(brand, "A", shirts)
    for (received, expected) in [
      (Goods { ..shirts, grams: 900 }, (720, 90)),
      (Goods { ..shirts, percent: 60 }, (600, 75)),
      (Goods { ..shirts, garments: 70 }, (800, 70)),
      (Goods { ..shirts, grams: 2000, percent: 90, garments: 200 }, (800, 100)),
    ] {
      receipt_id = brand.receive(sewing, "A", received).int_at("receipt.id")
      expect credited() == expected
      expect column("claimed_grams")[0] == 800 and column("claimed_garments")[0] == 100
      _ = scenes.void(receipt_id)
    }

    expect credited() == (0, 100)
  })
}

test "the latest ruling's grams and garments count, on its own transfer alone" {
  with_server(() => {
    (sewing, brand) = stocked_factory()
    ids = ["A", "B"].map(reference => {
      _ = sewing.ship(brand, reference, shirts)
      brand.receive(sewing, reference, Goods { ..shirts, grams: 500, garments: 50 }).int_at("id")
    })

    for (grams, garments) in [(700, 90), (300, 20), (600, 60)] {
      expect rule(ids[0], grams, garments).status() == 201
      expect credited() == (grams + 400, garments + 50)
      expect column("claimed_grams")[0] == grams + 800
      expect column("claimed_garments")[0] == garments + 100
    }
  })
}

test "a ruling stops counting when either declaration is voided, even if it's made again" {
  side = each("shipment", "receipt")
  with_server(() => {
    (sewing, brand) = stocked_factory()
    received = Goods { ..shirts, grams: 500, garments: 40 }
    _ = sewing.ship(brand, "A", shirts)
    decided = rule(brand.receive(sewing, "A", received).int_at("id"), 700, 90)
    expect credited() == (700, 90)

    _ = scenes.void(decided.int_at("{side}.id"))
    expect credited() == (0, if side == "shipment" { 0 } else { 100 })
    expect column("claimed_grams")[0] == if side == "shipment" { 0 } else { 800 }

    again = if side == "shipment" {
      sewing.ship(brand, "A", shirts)
    } else {
      brand.receive(sewing, "A", received)
    }

    expect again.text_at("status") == "disputed" and credited() == (400, 40)
    expect column("claimed_grams")[0] == 800
  })
}

test "fiber that comes a microsecond after a shipment left doesn't support it" {
  with_server(() => {
    (gin, spinner) = (add_party("Gin", "gin"), add_party("Spinner", "spinner"))
    mill = add_party("Mill", "mill")
    noon = Goods { at: on("02-02") + 12h + 1us, grams: 1000 }
    _ = spinner.ship(mill, "yarn", noon)

    // The spinner gets 1, 2 and 4 g by certificate, and 10, 20 and 40 g from the gin.
    _ = certify("gin's", gin.id, 1000, on("02-01"))
    for (grams, time_of_day) in [(1, 12h), (2, 12h + 1us), (4, 12h + 2us)] {
      _ = certify("TC-{grams}", spinner.id, grams, on("02-02") + time_of_day)
      _ = gin.ship(spinner, "{grams}", Goods { at: on("02-01"), grams: grams * 10 })
      _ = spinner.receive(gin, "{grams}", Goods {
        at: on("02-02") + time_of_day,
        grams: grams * 10,
      })
    }

    expect column("supported_grams")[1] == 33 and column("balance_grams")[1] == 44
  })
}

test "goods whose receipt is dated first leave at that time, and arrive at the shipment's" {
  with_server(() => {
    (spinner, mill) = (add_party("Spinner", "spinner"), add_party("Mill", "mill"))
    _ = certify("in time", spinner.id, 300, on("02-01"))
    _ = certify("too late", spinner.id, 700, on("02-04"))
    _ = spinner.ship(mill, "A", Goods { at: on("02-05"), grams: 1000 })
    _ = mill.receive(spinner, "A", Goods { at: on("02-03"), grams: 1000 })
    _ = mill.ship(spinner, "B", Goods { at: on("02-04"), grams: 100 })

    expect column("supported_grams") == [300, 0] and column("balance_grams") == [700, 300]
    expect auditor().get("/shortfalls").text_at("items.0.first.at") == "{on("02-03")}"
    expect auditor().get("/sites/{mill.id}/ledger").text_at("items.1.at") == "{on("02-05")}"
  })
}

test "each target's floor counts until it's withdrawn, even for what was declared before it" {
  with_server(() => {
    (sewing, brand) = stocked_factory()

    // The receipt comes first, so that the shipment's id isn't its transfer's.
    _ = brand.receive(sewing, "A", shirts)
    shipment = sewing.ship(brand, "A", shirts, loss: 10).int_at("shipment.id")
    _ = scenes.floor_for_kind("mill", 99, on("02-01"))
    expect column("lost_grams")[0] == 89

    of_kind = scenes.floor_for_kind("sewing", 50, on("02-01")).int_at("id")
    expect column("lost_grams")[0] == 800
    of_site = scenes.floor_for_site(sewing.id, 20, on("02-01")).int_at("id")
    expect column("lost_grams")[0] == 200
    own = scenes.floor_for_shipment(shipment, 60).int_at("id")
    expect column("lost_grams")[0] == 1200

    for (id, lost) in [(own, 200), (of_site, 800), (of_kind, 89)] {
      _ = scenes.withdraw_floor(id)
      expect column("lost_grams")[0] == lost
    }
  })
}

test "a site, a certificate, a transfer and a floor that have the same id are kept apart" {
  with_server(() => {
    (factory, buyer) = (add_party("Factory", "sewing"), add_party("Buyer", "buyer"))
    certificate = certify("TC-1", factory.id, 1000, on("01-01"))
    transfer = factory.ship(buyer, "A", Goods { at: on("01-10"), grams: 1000, garments: 100 })
    floor = scenes.floor_for_site(factory.id, 20, on("01-01"))
    expect factory.id == 1 and [certificate, transfer, floor].all(each => each.int_at("id") == 1)

    delivered = auditor().get("/deliveries")
    expect delivered.int_at("items.0.supported_garments") == 80
    expect delivered.int_at("items.0.floor_id") == 1
    expect auditor().get("/shortfalls").int_at("items.0.unsupported_grams") == 200
    expect auditor().get("/loss-floors/impact").int_at("garments_losing_support") == 20
    expect auditor().get("/certificates/1/impact").int_at("garments_losing_support") == 80

    _ = scenes.withdraw_floor(1)
    expect auditor().get("/deliveries").int_at("items.0.supported_garments") == 100
    _ = scenes.withdraw(1)
    expect auditor().get("/deliveries").int_at("items.0.supported_garments") == 0
  })
}
