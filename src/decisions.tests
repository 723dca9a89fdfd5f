import keys
import tasks
import server/scenarios
import ./scenes { Goods, Party, add_party, auditor, faulty_field, on, rule, with_server }

with scenarios
with Keys, keys.KeyChecks = scenes.test_keys()

const sent = Goods { at: on("02-02"), grams: 1000, garments: 10 }
const received = Goods { at: on("02-03"), grams: 800, garments: 8 }

data Dispute { id: Int, sewing: Party, brand: Party }

fn start_dispute() -> Dispute {
  (sewing, brand) = (add_party("Sewing", "sewing"), add_party("Brand", "buyer"))
  _ = sewing.ship(brand, "A", sent)
  Dispute { id: brand.receive(sewing, "A", received).int_at("id"), sewing, brand }
}

test "a ruling sets what counts, and a later one replaces it" {
  with_server(() => {
    dispute = start_dispute()
    for (grams, garments) in [(1000, 10), (0, 0), (900, 9)] {
      expect rule(dispute.id, grams, garments).status() == 201
      seen = dispute.brand.client.get("/transfers/{dispute.id}")
      expect seen.text_at("status") == "decided" and seen.int_at("ruling.decided_by") == 1
      expect seen.int_at("counted.certified_grams") == grams
      expect seen.int_at("counted.garments") == garments
    }

    expect auditor().get("/transfers").int_at("items.size") == 1
    expect auditor().get("/transfers?status=disputed").int_at("items.size") == 0
  })
}

test "a ruling can't exceed both declarations, or leave out the garments" {
  with_server(() => {
    id = start_dispute().id
    expect rule(id, 1001, 10).text_at("field") == "certified_grams"
    expect rule(id, 1000, 11).text_at("field") == "garments"
    partial =
      auditor().post("/transfers/{id}/rulings", `{"certified_grams":900,"reason":"Weighed"}`)
    expect partial.text_at("field") == "garments"
  })
}

fn rule_with_bad_time(id: Int, grams: Int, garments: Int) -> scenarios.Reply {
  body = json.object().put("certified_grams", grams).put("garments", garments).put("reason", "R")
  auditor().post("/transfers/{id}/rulings", body.put("shipped_at", "soon").finish())
}

test "a ruling is checked for a dispute, then for its grams, its garments and its times" {
  with_server(() => {
    (factory, buyer) = (add_party("Factory", "sewing"), add_party("Buyer", "buyer"))
    shirts = Goods { at: on("01-10"), grams: 1000, garments: 100 }
    id = factory.ship(buyer, "A", shirts).int_at("id")
    early = rule_with_bad_time(id, 1, 1)
    expect early.status() == 409 and early.text_at("code") == "not_disputed"

    _ = buyer.receive(factory, "A", Goods { at: on("01-11"), grams: 900, garments: 90 })
    expect faulty_field(rule_with_bad_time(id, 1001, 101)) == "certified_grams"
    expect faulty_field(rule_with_bad_time(id, 1000, 101)) == "garments"
    expect faulty_field(rule_with_bad_time(id, 1000, 100)) == "shipped_at"
  })
}

test "only an auditor rules, and only on a dispute" {
  with_server(() => {
    Dispute { id, sewing, brand } = start_dispute()
    body = `{"certified_grams":1000,"garments":10,"reason":"We say so"}`
    expect sewing.client.post("/transfers/{id}/rulings", body).status() == 403
    expect rule(99, 0).status() == 404

    other = sewing.ship(brand, "B", sent).int_at("id")
    expect rule(other, 500, 5).text_at("code") == "not_disputed"
    _ = brand.receive(sewing, "B", sent)
    expect rule(other, 500, 5).text_at("code") == "not_disputed"
  })
}

test "the database won't rewrite a transfer, a declaration or a ruling" {
  with_server(() => {
    id = start_dispute().id
    expect scenes.is_refused("update transfer set reference = 'B'")
    expect scenes.is_refused("update declaration set grams = 900")
    expect scenes.is_refused("delete from declaration")

    _ = rule(id, 900, 9)
    expect scenes.is_refused("update ruling set certified_grams = 1000")
    expect scenes.is_refused("update ruling set shipped_at = now(), received_at = now()")
    expect scenes.is_refused("delete from ruling")
  })
}

test "a void declaration can be made again, and the ruling on it lapses" {
  with_server(() => {
    Dispute { id, sewing, brand } = start_dispute()
    receipt_id = rule(id, 1000, 10).int_at("receipt.id")
    expect brand.client.post("/declarations/{receipt_id}/void", `{"reason":"Oops"}`).status() == 403
    expect scenes.void(receipt_id).text_at("status") == "awaiting_receipt"

    again = brand.receive(sewing, "A", Goods { ..received, grams: 700 })
    expect again.text_at("status") == "disputed" and again.int_at("counted.certified_grams") == 700

    // A retry names the old declaration, so it can't strike out the new one.
    expect scenes.void(receipt_id).status() == 409 and scenes.void(99).status() == 404
    expect scenes.void(again.int_at("shipment.id")).text_at("status") == "awaiting_shipment"
    expect scenes.void(again.int_at("receipt.id")).text_at("status") == "void"
  })
}

test "the history keeps void declarations and replaced rulings, for auditors alone" {
  with_server(() => {
    Dispute { id, sewing, brand } = start_dispute()
    _ = rule(id, 1000, 10)
    _ = scenes.void(rule(id, 900, 9).int_at("receipt.id"))
    _ = brand.receive(sewing, "A", sent)

    history = auditor().get("/transfers/{id}/history")
    expect history.int_at("declarations.size") == 3 and history.int_at("rulings.size") == 2
    expect history.text_at("declarations.1.void_reason") == "Mistyped"
    expect brand.client.get("/transfers/{id}/history").status() == 403
    expect auditor().get("/transfers/99/history").status() == 404
    expect scenes.is_refused(
      "update declaration set void_reason = 'No' where voided_at is not null"
    )
  })
}

test "a ruling that races a voiding never applies to the declaration that's made next" {
  with_server(() => {
    Dispute { id, sewing, brand } = start_dispute()
    receipt_id = auditor().get("/transfers/{id}").int_at("receipt.id")
    statuses = simulate(only: [], () => tasks.map_index(3, i => {
      (if i == 0 { rule(id, 1000, 10) } else { scenes.void(receipt_id) }).status()
    }))

    expect statuses[0] is 201 | 409 and [statuses[1], statuses[2]].sorted() == [200, 409]
    expect auditor().get("/transfers/{id}/history").int_at("rulings.size")
      == if statuses[0] == 201 { 1 } else { 0 }

    again = brand.receive(sewing, "A", received)
    expect again.text_at("status") == "disputed" and again.int_at("counted.certified_grams") == 800
  })
}
