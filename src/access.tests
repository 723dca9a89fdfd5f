// Each scene is played twice, with a secret changed. Whoever shouldn't know the secret then tries
// every route, and has to get the same bytes both times.
import keys
import server/scenarios
import server/two_worlds
import ./scenes { Goods, add_party, certify, on, with_server }

with scenarios
with Keys, keys.KeyChecks = scenes.test_keys()

const cloth = Goods { at: on("02-02"), grams: 1000, percent: 60 }

test "a receiver can't tell the production loss of a supplier that had enough" {
  set_time_limit(5m)
  two_worlds.run(with_server, worlds => {
    (mill, sewing) = (add_party("Mill", "mill"), add_party("Sewing", "sewing"))
    _ = certify("TC-1", mill.id, 5000, on("02-01"))
    shipped = worlds.secretly_either(
      owner: mill.client,
      outsiders: [sewing.client],
      () => mill.ship(sewing, "A", cloth, loss: 10),
      () => mill.ship(sewing, "A", cloth, loss: 25),
    )
    expect sewing.receive(mill, "A", Goods { ..cloth, grams: 900 }).status() == 201
    expect scenes.rule(shipped.int_at("id"), 570).status() == 201
  })
}

test "a site can't tell the other side's figures before it gives its own" {
  set_time_limit(5m)
  is_sender_first = each(true, false)

  // Its own declaration is meant to reveal them.
  own_declaration = if is_sender_first { "POST /receipts" } else { "POST /shipments" }
  two_worlds.run(
    with_server,
    worlds => {
      (mill, sewing) = (add_party("Mill", "mill"), add_party("Sewing", "sewing"))
      _ = certify("TC-1", mill.id, 5000, on("02-01"))
      other = Goods { at: on("02-03"), grams: 700, percent: 80 }
      (first, second) = if is_sender_first { (mill, sewing) } else { (sewing, mill) }
      _ = worlds.secretly_either(
        owner: first.client,
        outsiders: [second.client],
        () => if is_sender_first {
          mill.ship(sewing, "A", cloth)
        } else {
          sewing.receive(mill, "A", cloth)
        },
        () => if is_sender_first {
          mill.ship(sewing, "A", other)
        } else {
          sewing.receive(mill, "A", other)
        },
      )
      worlds.also_get(["/transfers?status=awaiting_receipt", "/transfers?status=awaiting_shipment"])
    },
    except: [own_declaration],
  )
}

test "a site can't tell what else its supplier holds or ships, or to whom" {
  set_time_limit(5m)
  two_worlds.run(with_server, worlds => {
    (mill, sewing) = (add_party("Mill", "mill"), add_party("Sewing", "sewing"))
    (rival, other_rival) = (add_party("Rival", "sewing"), add_party("Other rival", "sewing"))
    _ = worlds.secretly_either(
      owner: mill.client,
      outsiders: [sewing.client],
      () => {
        _ = certify("TC-1", mill.id, 5000, on("02-01"))
        _ = mill.ship(rival, "A", cloth)
        rival.receive(mill, "A", cloth)
      },
      () => {
        _ = certify("TC-2", mill.id, 9000, on("02-02"))
        _ = mill.ship(other_rival, "B", Goods { ..cloth, grams: 3000 })
        other_rival.receive(mill, "B", cloth)
      },
    )
    _ = mill.ship(sewing, "A", cloth)
    expect sewing.receive(mill, "A", cloth).status() == 201
    worlds.also_get([
      "/transfers?limit=1",
      "/transfers?status=disputed",
      "/transfers?site_id={rival.id}",
    ])
  })
}

test "a site can't tell the floors of its supplier, its supplier's kind or its supplier's shipment" {
  set_time_limit(5m)
  two_worlds.run(with_server, worlds => {
    (mill, sewing) = (add_party("Mill", "mill"), add_party("Sewing", "sewing"))
    rival = add_party("Rival", "sewing")
    _ = certify("TC-1", mill.id, 5000, on("02-01"))
    shipments = ["A", "B"].map(reference => {
      _ = sewing.receive(mill, reference, Goods { ..cloth, grams: 900 })
      mill.ship(sewing, reference, cloth).int_at("shipment.id")
    })

    expect scenes.rule(1, 570).status() == 201
    _ = scenes.floor_for_kind("sewing", 20, on("02-01"))
    _ = worlds.secretly_either(
      owner: scenes.auditor(),
      outsiders: [sewing.client],
      () => {
        _ = scenes.floor_for_kind("mill", 8, on("02-01"))
        _ = scenes.floor_for_site(rival.id, 30, on("02-01"))
        scenes.floor_for_shipment(shipments[0], 0)
      },
      () => {
        _ = scenes.floor_for_kind("gin", 5, on("02-01"))
        _ = scenes.floor_for_site(mill.id, 12, on("02-02"))
        scenes.floor_for_shipment(shipments[1], 40)
      },
    )
    worlds.also_get(["/loss-floors?limit=1"])
  })
}

test "a buyer can't tell a factory's floors, or the figures of a delivery that it hasn't declared" {
  set_time_limit(5m)
  two_worlds.run(
    with_server,
    worlds => {
      (sewing, brand) = (add_party("Sewing", "sewing"), add_party("Brand", "buyer"))
      shirts = Goods { ..cloth, garments: 10 }
      _ = certify("TC-1", sewing.id, 5000, on("02-01"))
      _ = sewing.ship(brand, "A", shirts, loss: 10)
      _ = brand.receive(sewing, "A", shirts)
      _ = worlds.secretly_either(
        owner: sewing.client,
        outsiders: [brand.client],
        () => {
          _ = scenes.floor_for_site(sewing.id, 25, on("02-01"))
          _ = sewing.ship(brand, "B", Goods { ..shirts, at: on("02-01") })
          sewing.ship(brand, "C", Goods { ..shirts, at: on("02-03") })
        },
        () => {
          _ = scenes.floor_for_kind("sewing", 5, on("02-01"))
          _ = sewing.ship(brand, "B", Goods { at: on("02-05"), grams: 9000, garments: 70 })
          sewing.ship(brand, "C", Goods { ..shirts, at: on("02-04") })
        },
      )
      worlds.also_get(["/deliveries?unsupported=true", "/deliveries?limit=1"])
    },
    except: ["POST /receipts"],
  )
}
