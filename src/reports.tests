import keys
import tasks
import server/scenarios { kill, set_peer, start, wait }
import ./scenes { Goods, Party, add_party, auditor, certify, column, on, with_server }

with scenarios
with Keys, keys.KeyChecks = scenes.test_keys()

data Chain { spinner: Party, mill: Party, sewing: Party, brand: Party }

// Two certificates, of 60 kg and 40 kg, are just enough for 324 shirts with 200 g in each.
fn honest_chain() -> Chain {
  chain = Chain {
    spinner: add_party("Spinner", "spinner"),
    mill: add_party("Mill", "mill"),
    sewing: add_party("Sewing", "sewing"),
    brand: add_party("Brand", "buyer"),
  }

  _ = certify("TC-1", chain.spinner.id, 60_000, on("02-01"))
  _ = certify("TC-2", chain.spinner.id, 40_000, on("02-02"))
  _ = chain.spinner.deliver(chain.mill, "yarn", Goods { at: on("02-03"), grams: 90_000 }, loss: 10)
  _ = chain.mill.deliver(
    chain.sewing,
    "cloth",
    Goods { at: on("02-05"), grams: 162_000, percent: 50 },
    loss: 10,
  )
  shirts = Goods { at: on("02-07"), grams: 129_600, percent: 50, garments: 324 }
  _ = chain.sewing.deliver(chain.brand, "shirts", shirts, loss: 20)
  chain
}

test "new books have empty reports, and a new site has a balance of nothing" {
  with_server(() => {
    for path in ["/balances", "/shortfalls", "/deliveries"] {
      expect auditor().get(path).body == `{"items":[]}`
    }

    expect auditor().get("/loss-floors/impact").body
      == `{"garments_losing_support":0,"shipments_losing_support":0,"shipments":{"items":[]}}`

    (factory, buyer) = (scenes.add_site("Factory", "sewing"), scenes.add_site("Buyer", "buyer"))
    for i, site in [factory, buyer] {
      expect auditor().get("/balances").json_at("items.{i}")
        == "\{\"site_id\":{site},"
          + `"balance_grams":0,"received_grams":0,"lost_grams":0,"claimed_grams":0,`
          + `"supported_grams":0,"claimed_garments":0,"supported_garments":0,`
          + `"understated_shipments":0}`
    }

    expect auditor().get("/sites/{factory}/ledger").body == `{"items":[]}`
  })
}

test "fiber flows down the chain, less each site's loss, and outlasts a restart" {
  with_server(() => {
    _ = honest_chain()
    _ = scenes.add_site("Idle", "gin")
    kill()
    start([])
    expect column("received_grams") == [100_000, 90_000, 81_000, 64_800, 0]
    expect column("lost_grams") == [10_000, 9000, 16_200, 0, 0]
    expect column("supported_grams") == [90_000, 81_000, 64_800, 0, 0]
    expect column("balance_grams") == [0, 0, 0, 64_800, 0]
    expect column("supported_garments") == [0, 0, 324, 0, 0]
  })
}

test "a late declaration of an early shipment changes all that follows" {
  with_server(() => {
    chain = honest_chain()
    sold = chain.spinner.ship(chain.brand, "on the side", Goods { at: on("02-02"), grams: 50_000 })
    expect column("supported_grams") == [95_000, 40_500, 32_400, 0]
    expect column("claimed_garments")[2] == 324 and column("supported_garments")[2] == 162

    _ = scenes.void(sold.int_at("shipment.id"))
    expect column("supported_garments")[2] == 324
  })
}

test "a dispute credits the smaller quantity and holds the rest back, until it's decided" {
  with_server(() => {
    (spinner, mill) = (add_party("Spinner", "spinner"), add_party("Mill", "mill"))
    _ = certify("TC-1", spinner.id, 1000, on("02-01"))
    id = spinner.ship(mill, "A", Goods { at: on("02-02"), grams: 1000 }).int_at("id")
    expect column("balance_grams") == [0, 0]
    _ = mill.receive(spinner, "A", Goods { at: on("02-03"), grams: 800 })
    expect column("balance_grams") == [0, 800]
    _ = scenes.rule(id, 900)
    expect column("balance_grams") == [100, 900]
  })
}

test "a ledger has a line for each event, a page at a time" {
  with_server(() => {
    chain = honest_chain()
    _ = scenes.withdraw(2)
    expect auditor().get("/sites/{chain.mill.id}/ledger").json_at("items")
      == `[{"type":"receipt","transfer_id":1,"at":"2026-02-04T00:00:00.000Z","counted_grams":90000,`
        + `"added_grams":54000,"balance_grams":54000},`
        + `{"type":"shipment","transfer_id":3,"at":"2026-02-05T00:00:00.000Z","claimed_grams":81000,`
        + `"supported_grams":48600,"lost_grams":5400,"balance_grams":0,"loss_percent":10.00}]`

    path = "/sites/{chain.spinner.id}/ledger"
    first = auditor().get("{path}?limit=2")
    expect first.int_at("items.0.added_grams") == 60_000
      and first.int_at("items.1.added_grams") == 0
    rest = auditor().get("{path}?limit=1&after={first.text_at("next")}")
    expect rest.text_at("items.0.type") == "shipment" and not rest.contains(`"next"`)
    expect auditor().get("{path}?after=9{first.text_at("next")}").status() == 409
    expect auditor().get("/sites/99/ledger").status() == 404
  })
}

test "a site sees only its own balance and ledger, and only so often" {
  with_server(() => {
    Chain { spinner, mill, .. } = honest_chain()
    own = mill.client.get("/balances")
    expect own.int_at("items.size") == 1 and own.int_at("items.0.site_id") == mill.id
    expect mill.client.get("/sites/{mill.id}/ledger").status() == 200
    expect mill.client.get("/sites/{spinner.id}/ledger").status() == 404

    for _ in 0..120 { _ = mill.client.get("/sites/99/ledger") }
    expect mill.client.get("/balances").status() == 429
    expect spinner.client.get("/balances").status() == 200
  })
}

test "lists of deliveries count toward a site's limit on reports" {
  with_server(() => {
    brand = add_party("Brand", "buyer").client
    for _ in 0..120 { expect brand.get("/deliveries").status() == 200 }
    expect brand.get("/deliveries").status() == 429 and brand.get("/balances").status() == 429
  })
}

test "auditors see where claims first exceed supply, and whose fault it is" {
  with_server(() => {
    Chain { spinner, mill, sewing, brand } = honest_chain()
    expect auditor().get("/shortfalls").int_at("items.size") == 0

    // The mill sells half of its yarn on the side, and later some that it doesn't have at all.
    _ = mill.ship(brand, "on the side", Goods { at: on("02-04"), grams: 45_000 })
    _ = mill.ship(brand, "more", Goods { at: on("02-20"), grams: 1 })

    // Fiber that comes too late doesn't help, though the mill's total then looks sufficient.
    _ = certify("TC-3", mill.id, 500_000, on("02-21"))

    reply = auditor().get("/shortfalls")
    expect reply.int_at("items.size") == 2
    expect reply.int_at("items.0.site_id") == mill.id
    expect reply.text_at("items.0.first.at").starts_with("2026-02-05")
    expect reply.int_at("items.0.first.available_grams") == 45_000
    expect reply.int_at("items.0.first.claimed_grams") == 81_000
    expect reply.int_at("items.0.first.supported_grams") == 40_500
    expect reply.json_at("items.0.first_own") == reply.json_at("items.0.first")

    // The sewing factory is short too, but only because the mill was.
    expect reply.int_at("items.1.site_id") == sewing.id
    expect not reply.json_at("items.1").contains("first_own")
    expect spinner.client.get("/shortfalls").status() == 403
  })
}

// The first short site's `unsupported_grams`, and the transfers of its `first` and `first_own`.
fn whole_shortfall() -> List<Int> {
  reply = auditor().get("/shortfalls")
  ["unsupported_grams", "first.transfer_id", "first_own.transfer_id"].map(field => {
    reply.int_at("items.0.{field}")
  })
}

test "a gram that's lost to rounding doesn't hide a later shortfall" {
  with_server(() => {
    (spinner, mill) = (add_party("Spinner", "spinner"), add_party("Mill", "mill"))
    _ = certify("TC-1", spinner.id, 1_000_000, on("01-01"))
    _ = spinner.ship(mill, "A", Goods { at: on("01-10"), grams: 250_000 }, loss: 15)
    _ = spinner.ship(mill, "B", Goods { at: on("01-11"), grams: 250_000 }, loss: 15)
    c = spinner.ship(mill, "C", Goods { at: on("01-12"), grams: 350_000 }, loss: 15)
    expect whole_shortfall() == [1, c.int_at("id"), c.int_at("id")]

    d = spinner.ship(mill, "D", Goods { at: on("01-20"), grams: 10_000_000 }, loss: 15)
    expect whole_shortfall() == [10_000_001, c.int_at("id"), c.int_at("id")]

    _ = scenes.void(c.int_at("shipment.id"))
    expect whole_shortfall() == [9_650_001, d.int_at("id"), d.int_at("id")]
  })
}

test "auditors see how many garments rest on a certificate, before and after it's withdrawn" {
  with_server(() => {
    chain = honest_chain()
    preview = auditor().get("/certificates/2/impact")
    expect preview.json_at("is_withdrawn") == "false" and column("supported_garments")[2] == 324

    // 60% of the fiber is left, which is enough for 194 whole shirts.
    expect preview.int_at("garments_losing_support") == 130
    expect preview.int_at("shipments_losing_support") == 3
    expect preview.int_at("shipments.items.0.grams_losing_support") == 36_000
    expect preview.int_at("shipments.items.2.sender_id") == chain.sewing.id

    _ = scenes.withdraw(2)
    expect auditor().get("/certificates/2/impact").body == preview.body.replace("false", "true")
    expect column("supported_garments")[2] == 194
    expect auditor().get("/certificates/1/impact?limit=1").int_at("garments_losing_support") == 194

    expect auditor().get("/certificates/99/impact").status() == 404
    expect chain.spinner.client.get("/certificates/1/impact").status() == 403
  })
}

test "no garment loses support if other fiber had arrived in time" {
  with_server(() => {
    chain = honest_chain()
    _ = certify("spare", chain.mill.id, 36_000, on("02-05"))
    impact = auditor().get("/certificates/2/impact")
    expect impact.int_at("garments_losing_support") == 0
    expect impact.int_at("shipments_losing_support") == 1
  })
}

test "reports that are asked for at once take turns, and see a withdrawal whole or not at all" {
  with_server(() => {
    _ = honest_chain()
    seen = tasks.map_index(9, i => {
      if i == 4 { _ = scenes.withdraw(2) }
      column("supported_grams")
    })

    (before, after) = ([90_000, 81_000, 64_800, 0], [54_000, 48_600, 38_880, 0])
    expect seen.all(grams => grams == before or grams == after) and seen[4] == after
  })
}

test "an auditor's report starts at once, however many sites are waiting" {
  crowd = each(0, 1, 2, 3, 10)
  waits = tasks.map_index(crowd + 1, i => {
    _ = tasks.sleep(100ms * i)
    asked = Clock.monotonic()
    in_turn(if i < crowd { :one_site(i) } else { :every_site }, () => {
      waited = Clock.monotonic() - asked
      _ = tasks.sleep(3s)
      waited
    })
  })

  expect waits[crowd] == 0s
}

test "each of an auditor's reports overtakes those of the sites that are waiting" {
  set_time_limit(5m)
  sites_path = each("/balances", "/sites/:id/ledger", "/deliveries")
  with_server(() => {
    sites = List.filled_by(20, i => add_party("Mill {i}", "mill"))
    _ = certify("TC-1", sites[0].id, 1000, on("02-01"))

    // A statement takes none of a test's time, so a slow database stands in for large books.
    set_peer("sql", :slow(1s))
    for path in [
      "/shortfalls", "/balances", "/sites/1/ledger", "/certificates/1/impact",
      "/loss-floors/impact", "/deliveries",
    ] {
      answered_at = tasks.map_index(sites.size + 1, i => {
        wait(250ms * i)
        reply = if sites.get(i) is some(site) {
          site.client.with_timeout(3m).get(sites_path.replace(":id", "{site.id}"))
        } else {
          auditor().with_timeout(3m).get(path)
        }

        expect reply.status() == 200
        Clock.monotonic()
      })

      // The auditor asked last. The few reports that ran beside theirs may end later in any case.
      expect answered_at.count(time => time > answered_at[sites.size]) >= sites.size / 2
    }
  })
}
