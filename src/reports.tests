// What the reports' routes share: who may ask, how often, and in what order they're answered.
import keys
import tasks
import server/scenarios { set_peer, wait }
import ./chains { Chain, honest_chain }
import ./scenes { add_party, auditor, certify, column, on, with_server }

with scenarios
with Keys, keys.KeyChecks = scenes.test_keys()

test "new books have empty reports, and a new site has a balance of nothing" {
  with_server(() => {
    for path in ["/balances", "/shortfalls", "/deliveries"] {
      expect auditor().get(path).body == `{"items":[]}`
    }

    expect auditor().get("/loss-floors/impact").body
      == `{"garments_losing_support":0,"shipments_losing_support":0,"shipments":{"items":[]}}`

    (factory, buyer) = (scenes.add_site("Factory", "sewing"), scenes.add_site("Buyer", "buyer"))
    for i, site in [factory, buyer] {
      expect auditor().get("/balances").json_at("items.{i}")
        == "\{\"site_id\":{site},"
          + `"balance_grams":0,"received_grams":0,"lost_grams":0,"claimed_grams":0,`
          + `"supported_grams":0,"claimed_garments":0,"supported_garments":0,`
          + `"understated_shipments":0}`
    }

    expect auditor().get("/sites/{factory}/ledger").body == `{"items":[]}`
  })
}

test "a site sees only its own balance and ledger, and only so often" {
  with_server(() => {
    Chain { spinner, mill, .. } = honest_chain()
    own = mill.client.get("/balances")
    expect own.int_at("items.size") == 1 and own.int_at("items.0.site_id") == mill.id
    expect mill.client.get("/sites/{mill.id}/ledger").status() == 200
    expect mill.client.get("/sites/{spinner.id}/ledger").status() == 404

    for _ in 0..120 { _ = mill.client.get("/sites/99/ledger") }
    expect mill.client.get("/balances").status() == 429
    expect spinner.client.get("/balances").status() == 200
  })
}

test "lists of deliveries count toward a site's limit on reports" {
  with_server(() => {
    brand = add_party("Brand", "buyer").client
    for _ in 0..120 { expect brand.get("/deliveries").status() == 200 }
    expect brand.get("/deliveries").status() == 429 and brand.get("/balances").status() == 429
  })
}

test "reports that are asked for at once take turns, and see a withdrawal whole or not at all" {
  with_server(() => {
    _ = honest_chain()
    seen = tasks.map_index(9, i => {
      if i == 4 { _ = scenes.withdraw(2) }
      column("supported_grams")
    })

    (before, after) = ([90_000, 81_000, 64_800, 0], [54_000, 48_600, 38_880, 0])
    expect seen.all(grams => grams == before or grams == after) and seen[4] == after
  })
}

test "an auditor's report starts at once, however many sites are waiting" {
  crowd = each(0, 1, 2, 3, 10)
  waits = tasks.map_index(crowd + 1, i => {
    _ = tasks.sleep(100ms * i)
    asked = Clock.monotonic()
    in_turn(if i < crowd { :one_site(i) } else { :every_site }, () => {
      waited = Clock.monotonic() - asked
      _ = tasks.sleep(3s)
      waited
    })
  })

  expect waits[crowd] == 0s
}

test "each of an auditor's reports overtakes those of the sites that are waiting" {
  set_time_limit(5m)
  sites_path = each("/balances", "/sites/:id/ledger", "/deliveries")
  with_server(() => {
    sites = List.filled_by(20, i => add_party("Mill {i}", "mill"))
    _ = certify("TC-1", sites[0].id, 1000, on("02-01"))

    // A statement takes none of a test's time, so a slow database stands in for large books.
    set_peer("sql", :slow(1s))
    for path in [
      "/shortfalls", "/balances", "/sites/1/ledger", "/certificates/1/impact",
      "/loss-floors/impact", "/deliveries",
    ] {
      answered_at = tasks.map_index(sites.size + 1, i => {
        wait(250ms * i)
        reply = if sites.get(i) is some(site) {
          site.client.with_timeout(3m).get(sites_path.replace(":id", "{site.id}"))
        } else {
          auditor().with_timeout(3m).get(path)
        }

        expect reply.status() == 200
        Clock.monotonic()
      })

      // The auditor asked last. The few reports that ran beside theirs may end later in any case.
      expect answered_at.count(time => time > answered_at[sites.size]) >= sites.size / 2
    }
  })
}
