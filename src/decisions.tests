// Rulings, voidings and a transfer's history.
import keys
import sql
import tasks
import server/scenarios { Reply }
import ./scenes {
  Goods, Party, add_party, auditor, column, every_report, faulty_field, on, rule, with_server,
}

with scenarios
with Keys, keys.KeyChecks = scenes.test_keys()

const as_sent = Goods { at: on("02-02"), grams: 1000, garments: 10 }
const as_received = Goods { at: on("02-03"), grams: 800, garments: 8 }

data Dispute { id: Int, sewing: Party, brand: Party }

fn start_dispute() -> Dispute {
  (sewing, brand) = (add_party("Sewing", "sewing"), add_party("Brand", "buyer"))
  _ = sewing.ship(brand, "A", as_sent)
  Dispute { id: brand.receive(sewing, "A", as_received).int_at("id"), sewing, brand }
}

// ## A ruling's quantities

test "a ruling sets what counts, and a later one replaces it" {
  with_server(() => {
    dispute = start_dispute()
    for (grams, garments) in [(1000, 10), (0, 0), (900, 9)] {
      expect rule(dispute.id, grams, garments).status() == 201
      seen = dispute.brand.client.get("/transfers/{dispute.id}")
      expect seen.text_at("status") == "decided" and seen.int_at("ruling.decided_by") == 1
      expect seen.int_at("counted.certified_grams") == grams
      expect seen.int_at("counted.garments") == garments
    }

    expect auditor().get("/transfers").int_at("items.size") == 1
    expect auditor().get("/transfers?status=disputed").int_at("items.size") == 0
  })
}

test "a ruling can't exceed both declarations, or leave out the garments" {
  with_server(() => {
    id = start_dispute().id
    expect rule(id, 1001, 10).text_at("field") == "certified_grams"
    expect rule(id, 1000, 11).text_at("field") == "garments"
    partial =
      auditor().post("/transfers/{id}/rulings", `{"certified_grams":900,"reason":"Weighed"}`)
    expect partial.text_at("field") == "garments"
  })
}

fn rule_with_bad_time(id: Int, grams: Int, garments: Int) -> Reply {
  body = json.object().put("certified_grams", grams).put("garments", garments).put("reason", "R")
  auditor().post("/transfers/{id}/rulings", body.put("shipped_at", "soon").finish())
}

test "a ruling is checked for a dispute, then for its grams, its garments and its times" {
  with_server(() => {
    (factory, buyer) = (add_party("Factory", "sewing"), add_party("Buyer", "buyer"))
    shirts = Goods { at: on("01-10"), grams: 1000, garments: 100 }
    id = factory.ship(buyer, "A", shirts).int_at("id")
    early = rule_with_bad_time(id, 1, 1)
    expect early.status() == 409 and early.text_at("code") == "not_disputed"

    _ = buyer.receive(factory, "A", Goods { at: on("01-11"), grams: 900, garments: 90 })
    expect faulty_field(rule_with_bad_time(id, 1001, 101)) == "certified_grams"
    expect faulty_field(rule_with_bad_time(id, 1000, 101)) == "garments"
    expect faulty_field(rule_with_bad_time(id, 1000, 100)) == "shipped_at"
  })
}

test "only an auditor rules, and only on a dispute" {
  with_server(() => {
    Dispute { id, sewing, brand } = start_dispute()
    body = `{"certified_grams":1000,"garments":10,"reason":"We say so"}`
    expect sewing.client.post("/transfers/{id}/rulings", body).status() == 403
    expect rule(99, 0).status() == 404

    other = sewing.ship(brand, "B", as_sent).int_at("id")
    expect rule(other, 500, 5).text_at("code") == "not_disputed"
    _ = brand.receive(sewing, "B", as_sent)
    expect rule(other, 500, 5).text_at("code") == "not_disputed"
  })
}

// ## A ruling's times

// The sites, and the transfers' ids.
data Backdated { spinner: Party, one: Party, two: Party, a: Int, b: Int, c: Int }

// The spinner has enough for both A and B, but mill Two backdates its receipt of B. That makes
// the spinner look short, until a ruling gives the times.
fn backdated_chain() -> Backdated {
  spinner = add_party("Spinner", "spinner")
  (one, two) = (add_party("One", "mill"), add_party("Two", "mill"))
  sewing = add_party("Sewing", "sewing")
  _ = scenes.certify("TC-1", spinner.id, 1000, on("01-01"))
  _ = scenes.certify("TC-2", spinner.id, 1000, on("02-10"))
  a = spinner.deliver(one, "A", Goods { at: on("01-11"), grams: 1000 })
  _ = spinner.ship(two, "B", Goods { at: on("02-15"), grams: 1000 })
  b = two.receive(spinner, "B", Goods { at: on("01-06"), grams: 1000 }).int_at("id")
  c = two.deliver(sewing, "C", Goods { at: on("02-17"), grams: 1000 })
  Backdated { spinner, one, two, a, b, c }
}

// The site, the transfer, the time and the grams available.
fn earliest_shortfall() -> (Int, Int, Text, Int) {
  reply = auditor().get("/shortfalls")
  (
    reply.int_at("items.0.site_id"),
    reply.int_at("items.0.first.transfer_id"),
    reply.text_at("items.0.first.at"),
    reply.int_at("items.0.first.available_grams"),
  )
}

fn expect_times(reply: Reply, ruling: Str, shipped: Str, received: Str) {
  expect reply.text_at("{ruling}.shipped_at") == "{on(shipped)}"
  expect reply.text_at("{ruling}.received_at") == "{on(received)}"
}

test "a ruling's times clear an honest sender, and every report goes by them" {
  with_server(() => {
    Backdated { spinner, two, a, b, c, .. } = backdated_chain()
    expect auditor().get("/transfers/{b}").text_at("status") == "disputed"
    expect earliest_shortfall() == (spinner.id, a, "{on("01-11")}", 0)
    expect column("received_grams")[1] == 0 and column("supported_grams")[2] == 1000

    decided = rule(b, 1000, shipped_at: on("02-15"), received_at: on("02-20"))
    expect decided.status() == 201 and decided.text_at("status") == "decided"
    expect decided.text_at("receipt.happened_at") == "{on("01-06")}"
    expect_times(decided, "ruling", "02-15", "02-20")
    for client in [auditor(), spinner.client, two.client] {
      expect_times(client.get("/transfers/{b}"), "ruling", "02-15", "02-20")
      expect_times(client.get("/transfers?status=decided"), "items.0.ruling", "02-15", "02-20")
    }

    expect column("received_grams") == [2000, 1000, 1000, 0]
    expect auditor().get("/shortfalls").int_at("items.size") == 1
    expect earliest_shortfall() == (two.id, c, "{on("02-17")}", 0)
    lines = auditor().get("/sites/{two.id}/ledger")
    expect lines.int_at("items.1.transfer_id") == b
    expect lines.text_at("items.1.at") == "{on("02-20")}"

    impact = auditor().get("/certificates/2/impact")
    expect impact.int_at("shipments_losing_support") == 1
    expect impact.int_at("shipments.items.0.transfer_id") == b
    expect impact.text_at("shipments.items.0.at") == "{on("02-15")}"
    expect impact.int_at("shipments.items.0.grams_losing_support") == 1000
  })
}

test "a ruling on a backdated receipt needs both times, and no better ones than were declared" {
  with_server(() => {
    b = backdated_chain().b
    expect faulty_field(rule(b, 1000)) == "shipped_at"
    expect faulty_field(rule(b, 1000, shipped_at: on("02-15"))) == "received_at"
    for (shipped, received, field) in [
      ("02-16", "02-20", "shipped_at"),
      ("01-04", "01-05", "received_at"),
      ("02-15", "02-14", "received_at"),
    ] {
      reply = rule(b, 1000, shipped_at: on(shipped), received_at: on(received))
      expect faulty_field(reply) == field
    }

    expect auditor().get("/transfers/{b}").text_at("status") == "disputed"
    expect auditor().get("/transfers/{b}/history").int_at("rulings.size") == 0
  })
}

test "a ruling's times are replaced, and lapse, along with it" {
  with_server(() => {
    Backdated { spinner, two, b, .. } = backdated_chain()
    undecided = every_report()
    expect rule(b, 1000, shipped_at: on("02-15"), received_at: on("02-20")).status() == 201

    second = rule(b, 1000, shipped_at: on("02-01"), received_at: on("02-16"))
    expect second.status() == 201
    expect earliest_shortfall() == (spinner.id, b, "{on("02-01")}", 0)
    expect column("received_grams") == [2000, 1000, 0, 0]
    history = auditor().get("/transfers/{b}/history")
    expect history.int_at("rulings.size") == 2
    expect_times(history, "rulings.0", "02-15", "02-20")
    expect_times(history, "rulings.1", "02-01", "02-16")

    expect scenes.void(second.int_at("receipt.id")).status() == 200
    again = two.receive(spinner, "B", Goods { at: on("01-06"), grams: 1000 })
    expect again.text_at("status") == "disputed" and every_report() == undecided
  })
}

test "a ruling on any other dispute gives both times or neither" {
  with_server(() => {
    Backdated { spinner, one, .. } = backdated_chain()
    _ = spinner.ship(one, "D", Goods { at: on("03-01"), grams: 500 })
    d = one.receive(spinner, "D", Goods { at: on("03-02"), grams: 400 }).int_at("id")
    timed = rule(d, 450, shipped_at: on("03-01"), received_at: on("03-02"))
    expect_times(timed, "ruling", "03-01", "03-02")
    expect faulty_field(rule(d, 450, received_at: on("03-02"))) == "shipped_at"

    decided = rule(d, 450)
    expect decided.status() == 201 and not decided.contains("shipped_at")
  })
}

test "goods that came in two parts can be ruled to have arrived with the last" {
  with_server(() => {
    (mill, factory) = (add_party("Mill", "mill"), add_party("Factory", "sewing"))
    buyer = add_party("Buyer", "buyer")
    _ = scenes.certify("TC-1", mill.id, 1000, on("01-01"))
    _ = mill.ship(factory, "A", Goods { at: on("01-10"), grams: 1000 })
    id = factory.receive(mill, "A", Goods { at: on("01-11"), grams: 600 }).int_at("id")
    _ = factory.ship(buyer, "B", Goods { at: on("01-15"), grams: 1000, garments: 10 })
    expect column("supported_garments")[1] == 6

    expect rule(id, 1000, shipped_at: on("01-10"), received_at: on("01-20")).status() == 201
    expect column("supported_garments")[1] == 0 and column("balance_grams")[1] == 1000
    expect earliest_shortfall().0 == factory.id

    expect rule(id, 600).status() == 201 and column("supported_garments")[1] == 6

    for (shipped, received, field) in [
      ("01-11", "01-20", "shipped_at"),
      ("01-10", "01-10", "received_at"),
    ] {
      reply = rule(id, 1000, shipped_at: on(shipped), received_at: on(received))
      expect faulty_field(reply) == field
    }

    expect faulty_field(rule(id, 1000, received_at: on("01-20"))) == "shipped_at"
    expect faulty_field(rule(id, 1000, shipped_at: on("01-10"))) == "received_at"

    confirmed = mill.deliver(factory, "C", Goods { at: on("01-21"), grams: 1000 })
    expect rule(confirmed, 1000, shipped_at: on("01-21"), received_at: on("01-23")).status() == 409
  })
}

// No route saves such a ruling now, but the database may have some.
const old_ruling: Sql = """
  insert into ruling (shipment_id, receipt_id, certified_grams, garments, reason, decided_by)
  select s.id, r.id, 900, 0, 'Weighed', 1
  from declaration s join declaration r using (transfer_id)
  where s.side = 'shipment' and r.happened_at < s.happened_at
  """

test "a saved ruling that has no times keeps its effect, until an auditor rules again" {
  with_server(() => {
    Backdated { spinner, a, b, .. } = backdated_chain()
    scenes.run_sql(old_ruling)
    expect auditor().get("/transfers/{b}").text_at("status") == "decided"
    expect earliest_shortfall() == (spinner.id, a, "{on("01-11")}", 100)
    expect column("received_grams") == [2000, 100, 900, 900]

    expect faulty_field(rule(b, 1000)) == "shipped_at"
    expect rule(b, 1000, shipped_at: on("02-15"), received_at: on("02-16")).status() == 201
    expect column("received_grams") == [2000, 1000, 1000, 1000]
  })
}

test "of two rulings that are made at once, both times come from the one that applies" {
  with_server(() => {
    Backdated { spinner, two, b, .. } = backdated_chain()
    dates = [("02-15", "02-20"), ("02-12", "02-16")]
    statuses = simulate(only: [], () => tasks.map_index(2, i => {
      rule(b, 1000 - i, shipped_at: on(dates[i].0), received_at: on(dates[i].1)).status()
    }))

    expect statuses == [201, 201]
    decided = auditor().get("/transfers/{b}")
    (shipped, received) = dates[1000 - decided.int_at("counted.certified_grams")]
    expect_times(decided, "ruling", shipped, received)
    for (site, date) in [(spinner.id, shipped), (two.id, received)] {
      expect auditor().get("/sites/{site}/ledger").contains("{on(date)}")
    }
  })
}

// ## Every way of giving a ruling's times

// What a ruling may send as a time, and whether that's one. The clock is at 09:00 on 1 March 2027.
table Sent | json: Str?                       | date: Str? {
  missing  | none                             | none
  null     | " null "                         | none
  word     | `"yesterday"`                    | none
  number   | "20260102"                       | none
  zoneless | `"2026-01-02T00:00:00"`          | none
  ancient  | `"0000-01-01T00:00:00+01:00"`    | none
  future   | `"2027-03-01T10:00:00Z"`         | none
  first    | `"2026-01-01T00:00:00Z"`         | "01-01"
  second   | `"2026-01-01T19:00:00-05:00"`    | "01-02"
  third    | `"2026-01-03T00:00:00Z"`         | "01-03"
  too_fine | `"2026-01-04T00:00:00.0000009Z"` | none
  fourth   | `"2026-01-04T00:00:00.0000000Z"` | "01-04"
  fifth    | `"2026-01-05T00:00:00Z"`         | "01-05"
}

// The field that a ruling is refused for, if any, when the sender declared 4 January.
fn expected_fault(receipt: Str, shipped: Sent, received: Sent) -> Str? {
  if receipt >= "01-04" and shipped is :missing | :null and received is :missing | :null {
    return none
  }

  left = shipped.date else return "shipped_at"
  if left > "01-04" { return "shipped_at" }
  arrived = received.date else return "received_at"
  if arrived < receipt or arrived < left { "received_at" } else { none }
}

test "a ruling is saved with just the times that it may give, or else names the one at fault" {
  set_time_limit(5m)
  receipt = each("01-02", "01-04", "01-05")
  with_server(() => {
    (spinner, mill) = (add_party("Spinner", "spinner"), add_party("Mill", "mill"))
    _ = spinner.ship(mill, "A", Goods { at: on("01-04"), grams: 1000 })
    id = mill.receive(spinner, "A", Goods { at: on(receipt), grams: 900 }).int_at("id")

    var saved = 0
    for shipped in Sent.all {
      for received in Sent.all {
        // `received_at` comes first, so a reply can't just name the first bad field in the body.
        var body = `{"certified_grams":950,"reason":"Weighed"`.text()
        if received.json is some(value) { body += `,"received_at":` + value }
        if shipped.json is some(value) { body += `,"shipped_at":` + value }
        reply = auditor().post("/transfers/{id}/rulings", body + "}")
        if expected_fault(receipt, shipped, received) is some(field) {
          expect faulty_field(reply) == field
          continue
        }

        expect reply.status() == 201
        saved += 1
        if shipped.date is some(left) and received.date is some(arrived) {
          expect_times(reply, "ruling", left, arrived)
        } else {
          expect not reply.contains("shipped_at") and not reply.contains("received_at")
        }
      }
    }

    expect auditor().get("/transfers/{id}/history").int_at("rulings.size") == saved
  })
}

// ## Voiding, and what stays on record

test "the database won't rewrite a transfer, a declaration or a ruling" {
  with_server(() => {
    id = start_dispute().id
    expect scenes.is_refused("update transfer set reference = 'B'")
    expect scenes.is_refused("update declaration set grams = 900")
    expect scenes.is_refused("delete from declaration")

    _ = rule(id, 900, 9)
    expect scenes.is_refused("update ruling set certified_grams = 1000")
    expect scenes.is_refused("update ruling set shipped_at = now(), received_at = now()")
    expect scenes.is_refused("delete from ruling")
  })
}

test "a void declaration can be made again, and the ruling on it lapses" {
  with_server(() => {
    Dispute { id, sewing, brand } = start_dispute()
    receipt_id = rule(id, 1000, 10).int_at("receipt.id")
    expect brand.client.post("/declarations/{receipt_id}/void", `{"reason":"Oops"}`).status() == 403
    expect scenes.void(receipt_id).text_at("status") == "awaiting_receipt"

    again = brand.receive(sewing, "A", Goods { ..as_received, grams: 700 })
    expect again.text_at("status") == "disputed" and again.int_at("counted.certified_grams") == 700

    // A retry names the old declaration, so it can't strike out the new one.
    expect scenes.void(receipt_id).status() == 409 and scenes.void(99).status() == 404
    expect scenes.void(again.int_at("shipment.id")).text_at("status") == "awaiting_shipment"
    expect scenes.void(again.int_at("receipt.id")).text_at("status") == "void"
  })
}

test "the history keeps void declarations and replaced rulings, for auditors alone" {
  with_server(() => {
    Dispute { id, sewing, brand } = start_dispute()
    _ = rule(id, 1000, 10)
    _ = scenes.void(rule(id, 900, 9).int_at("receipt.id"))
    _ = brand.receive(sewing, "A", as_sent)

    history = auditor().get("/transfers/{id}/history")
    expect history.int_at("declarations.size") == 3 and history.int_at("rulings.size") == 2
    expect history.text_at("declarations.1.void_reason") == "Mistyped"
    expect brand.client.get("/transfers/{id}/history").status() == 403
    expect auditor().get("/transfers/99/history").status() == 404
    expect scenes.is_refused(
      "update declaration set void_reason = 'No' where voided_at is not null"
    )
  })
}

test "a ruling that races a voiding never applies to the declaration that's made next" {
  with_server(() => {
    Dispute { id, sewing, brand } = start_dispute()
    receipt_id = auditor().get("/transfers/{id}").int_at("receipt.id")
    statuses = simulate(only: [], () => tasks.map_index(3, i => {
      (if i == 0 { rule(id, 1000, 10) } else { scenes.void(receipt_id) }).status()
    }))

    expect statuses[0] is 201 | 409 and [statuses[1], statuses[2]].sorted() == [200, 409]
    expect auditor().get("/transfers/{id}/history").int_at("rulings.size")
      == if statuses[0] == 201 { 1 } else { 0 }

    again = brand.receive(sewing, "A", as_received)
    expect again.text_at("status") == "disputed" and again.int_at("counted.certified_grams") == 800
  })
}
