import keys
import server/scenarios
import ./scenes { Goods, add_party, auditor, on, with_server }

with scenarios
with Keys, keys.KeyChecks = scenes.test_keys()

const shirts = Goods { at: on("02-02"), grams: 1000, percent: 60, garments: 10 }

test "any difference is a dispute, in which the smaller quantity counts" {
  with_server(() => {
    (sewing, brand) = (add_party("Sewing", "sewing"), add_party("Brand", "buyer"))
    for (reference, received, status, grams, garments) in [
      ("later", Goods { ..shirts, at: on("02-09") }, "confirmed", 600, 10),
      ("earlier", Goods { ..shirts, at: on("02-01") }, "disputed", 600, 10),
      ("lighter", Goods { ..shirts, grams: 900 }, "disputed", 540, 10),
      ("heavier", Goods { ..shirts, grams: 2000 }, "disputed", 600, 10),
      ("weaker", Goods { ..shirts, percent: 50 }, "disputed", 500, 10),
      ("fewer", Goods { ..shirts, garments: 9 }, "disputed", 600, 9),
      ("nothing", Goods { at: on("02-02"), grams: 0 }, "disputed", 0, 0),
    ] {
      _ = sewing.ship(brand, reference, shirts)
      reply = brand.receive(sewing, reference, received)
      expect reply.text_at("status") == status
      expect reply.int_at("counted.certified_grams") == grams
      expect reply.int_at("counted.garments") == garments
    }

    first = auditor().get("/transfers?status=disputed&limit=4")
    expect first.int_at("items.size") == 4 and first.text_at("items.0.reference") == "earlier"
    rest = auditor().get("/transfers?status=disputed&after={first.text_at("next")}")
    expect rest.int_at("items.size") == 2
  })
}

test "a site sees the other side's figures after giving its own, and never its loss" {
  with_server(() => {
    (sewing, brand) = (add_party("Sewing", "sewing"), add_party("Brand", "buyer"))
    id = sewing.ship(brand, "A", shirts, loss: 12.5).int_at("id")
    expect not brand.client.get("/transfers/{id}").contains("grams")
    expect not brand.client.get("/transfers").contains("grams")

    reply = brand.receive(sewing, "A", shirts)
    expect reply.int_at("shipment.grams") == 1000 and not reply.contains("loss_percent")
    for client in [sewing.client, auditor()] {
      expect client.get("/transfers/{id}").json_at("shipment.loss_percent") == "12.50"
    }

    unshipped = brand.receive(sewing, "B", shirts).int_at("id")
    expect not sewing.client.get("/transfers/{unshipped}").contains("grams")
  })
}

test "a site doesn't see transfers between others" {
  with_server(() => {
    (sewing, brand) = (add_party("Sewing", "sewing"), add_party("Brand", "buyer"))
    rival = add_party("Rival", "sewing")
    id = sewing.ship(brand, "A", shirts).int_at("id")
    _ = rival.ship(brand, "A", shirts)
    expect rival.client.get("/transfers/{id}").status() == 404
    expect rival.client.get("/transfers").int_at("items.size") == 1
    expect rival.client.get("/transfers?site_id={sewing.id}").int_at("items.size") == 0
    expect auditor().get("/transfers?site_id={sewing.id}").int_at("items.size") == 1
    expect auditor().get("/transfers?site_id={brand.id}").int_at("items.size") == 2
  })
}
