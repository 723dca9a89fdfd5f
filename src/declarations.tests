import keys
import tasks
import server/scenarios
import ./scenes { Goods, add_party, auditor, with_server }

with scenarios
with Keys, keys.KeyChecks = scenes.test_keys()

const yarn = Goods { day: 2, grams: 1000, percent: 60 }

test "either side may declare first, and each declares once" {
  with_server(() => {
    (spinner, mill) = (add_party("Spinner", "spinner"), add_party("Mill", "mill"))
    expect spinner.ship(mill, "A", yarn).text_at("status") == "awaiting_receipt"
    expect mill.receive(spinner, "B", yarn).text_at("status") == "awaiting_shipment"

    for reply in [mill.receive(spinner, "A", yarn), spinner.ship(mill, "B", yarn)] {
      expect reply.text_at("status") == "confirmed"
        and reply.int_at("counted.certified_grams") == 600
    }

    expect spinner.ship(mill, "A", yarn).text_at("code") == "already_declared"
    expect mill.receive(spinner, "A", yarn).text_at("code") == "already_declared"

    // A reference is only matched between the same two sites, in the same direction.
    expect mill.ship(spinner, "A", yarn).text_at("status") == "awaiting_receipt"
  })
}

test "declarations that make no sense are refused" {
  with_server(() => {
    (mill, sewing) = (add_party("Mill", "mill"), add_party("Sewing", "sewing"))
    brand = add_party("Brand", "buyer")
    shirts = Goods { ..yarn, garments: 5 }
    expect mill.ship(mill, "A", yarn).text_at("field") == "receiver_id"
    expect mill.ship(sewing, "A", Goods { ..yarn, grams: 0 }).text_at("field") == "grams"
    expect mill.ship(sewing, "A", shirts).text_at("field") == "garments"
    expect brand.receive(mill, "A", shirts).text_at("field") == "garments"
    expect sewing.ship(brand, "A", yarn).text_at("field") == "garments"
    expect sewing.receive(brand, "A", yarn).text_at("field") == "sender_id"
    expect brand.ship(sewing, "A", yarn).status() == 403

    good = `{"receiver_id":2,"reference":"A","shipped_at":"2027-02-01T00:00:00Z","grams":10,`
      + `"certified_percent":50,"loss_percent":5}`
    for (from, to, field) in [
      (`id":2`, `id":99`, "receiver_id"),
      ("2027", "2028", "shipped_at"),
      ("2027-02-01T00:00:00Z", "0000-01-01T00:00:00+00:01", "shipped_at"),
      (":50", ":100.01", "certified_percent"),
      (":50", ":50.001", "certified_percent"),
      (":5}", ":100}", "loss_percent"),
      (":5}", ":-1}", "loss_percent"),
    ] {
      expect mill.client.post("/shipments", good.replace(from, to)).text_at("field") == field
    }

    uncounted = `{"sender_id":2,"reference":"A","received_at":"2027-02-01T00:00:00Z","grams":1,"certified_percent":5}`
    expect brand.client.post("/receipts", uncounted).text_at("field") == "garments"
    expect brand.client.post("/receipts", uncounted.replace("2027", "2028")).text_at("field")
      == "received_at"

    expect auditor().post("/shipments", good).status() == 403
    expect auditor().get("/transfers").int_at("items.size") == 0
    expect mill.client.post("/shipments", good).status() == 201

    earliest = good.replace("2027-02", "0000-01").replace(`"A"`, `"B"`)
    expect mill.client.post("/shipments", earliest).text_at("shipment.happened_at")
      == "0000-01-01T00:00:00.000Z"
  })
}

test "when both sides declare twice at once, there's one confirmed transfer" {
  with_server(() => {
    (spinner, mill) = (add_party("Spinner", "spinner"), add_party("Mill", "mill"))
    statuses = tasks.map_index(4, i => {
      (if i % 2 == 0 {
        spinner.ship(mill, "A", yarn)
      } else {
        mill.receive(spinner, "A", yarn)
      }).status()
    })

    expect statuses.sorted() == [201, 201, 409, 409]

    listed = auditor().get("/transfers")
    expect listed.int_at("items.size") == 1 and listed.text_at("items.0.status") == "confirmed"
  })
}

test "a retry doesn't declare twice, even if a reply is lost" {
  with_server(() => {
    (spinner, mill) = (add_party("Spinner", "spinner"), add_party("Mill", "mill"))
    retrying = scenes.Party {
      ..spinner,
      client: spinner.client.with_header("idempotency-key", "k"),
    }

    _ = simulate(only: [:lost_reply], () => retrying.ship(mill, "A", yarn))
    expect retrying.ship(mill, "A", yarn).status() == 201
    expect auditor().get("/transfers").int_at("items.size") == 1
  })
}
