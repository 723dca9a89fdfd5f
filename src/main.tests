import keys
import server/access_test { Customer }
import server/scenarios { becomes_true }
import server/test_db
import ./scenes { Goods, add_party, auditor, on, with_server }

with scenarios
with Keys, keys.KeyChecks = scenes.test_keys()

const yarn = Goods { at: on("02-02"), grams: 1000 }

test "whatever fails, a shipment that was acknowledged is kept, and none counts twice" {
  set_time_limit(5m)
  with_server(() => {
    (spinner, mill) = (add_party("Spinner", "spinner"), add_party("Mill", "mill"))
    first = simulate(() => spinner.ship(mill, "A", yarn))
    expect becomes_true(5m, () => auditor().get("/balances").end is :status(200))

    again = spinner.ship(mill, "A", yarn).status()
    expect again == 409 or (again == 201 and first.end is not :status(201))
    expect auditor().get("/balances").int_at("items.0.claimed_grams") == 1000
  })
}

// A short chain, with disputes in it, and two of everything for paging.
fn set_up_supplier(name: Str) -> Customer {
  (mill, sewing) = (add_party("{name} mill", "mill"), add_party("{name} sewing", "sewing"))
  brand = add_party("{name} brand", "buyer")
  _ = mill.ship(sewing, "{name} C", yarn)
  backdated = sewing.receive(mill, "{name} C", Goods { ..yarn, at: on("02-01") }).int_at("id")
  _ = scenes.rule(backdated, 1000, shipped_at: on("02-02"), received_at: on("02-03"))

  shirts = Goods { ..yarn, garments: 5 }
  for reference in ["{name} A", "{name} B"] {
    _ = scenes.certify(reference, mill.id, 1000, on("02-01"))
    _ = scenes.floor_for_shipment(mill.ship(sewing, reference, yarn).int_at("shipment.id"), 5)
    _ = sewing.receive(mill, reference, Goods { ..yarn, grams: 900 })
    _ = sewing.ship(brand, reference, shirts)
    _ = brand.receive(sewing, reference, shirts)
  }

  for site in [mill.id, sewing.id] { _ = scenes.certify("{name} {site}", site, 1000, on("02-01")) }
  _ = scenes.floor_for_site(sewing.id, 20, on("02-01"))

  // A kind's floor is shown to every site of that kind, so this is for one that no supplier has.
  gins = scenes.floor_for_kind("gin", 5, on("02-01"), on("02-09"))
  _ = scenes.withdraw_floor(gins.int_at("id"))

  for path in ["/sites", "/transfers", "/loss-floors"] {
    _ = mill.client.get("{path}?after={mill.client.get("{path}?limit=1").text_at("next")}")
  }

  for path in ["/deliveries", "/sites/{sewing.id}/ledger"] {
    _ = sewing.client.get("{path}?after={sewing.client.get("{path}?limit=1").text_at("next")}")
  }

  certificate = mill.client.get("/certificates").int_at("items.0.id")
  for path in ["/certificates/{certificate}/impact", "/loss-floors/impact"] {
    _ = auditor().get("{path}?after={auditor().get("{path}?limit=1").text_at("shipments.next")}")
  }

  other_auditor = scenes.sign_in("{name} auditor", scenes.add_auditor("{name} auditor"))

  Customer {
    people: [mill.client, sewing.client, brand.client],
    staff: [auditor(), other_auditor],
    staff_only: [
      "/accounts/*",
      "POST /sites",
      "POST /certificates",
      "/certificates/:id/*",
      "/transfers/:id/rulings",
      "/transfers/:id/history",
      "/declarations/*",
      "/shortfalls",
      "POST /loss-floors",
      "/loss-floors/:id/*",
      "/loss-floors/impact",
    ],

    // Only the admin can add or alter an account, or give one a token. Others may only end a token.
    never_changes: [([other_auditor], "select id, name, role, site_id from account")],
    refused: [(other_auditor, "POST PUT PATCH /accounts/*")],
  }
}

// This finds each route by itself, including any that's added later.
test "each route keeps unrelated sites apart" {
  set_time_limit(5m)
  access_test.run(
    with_server,
    set_up_supplier,
    [
      :shared_reply("GET /sites"),

      // A site may name any other as the second party to its own declaration.
      :shared_input("POST /shipments", "receiver_id"),
      :shared_input("POST /receipts", "sender_id"),
    ],
    read_rows: test_db.rows,
  )
}
