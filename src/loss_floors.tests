// Recording, listing and withdrawing floors. floors.tests has what they do to a shipment.
import keys
import tasks
import server/scenarios
import ./chains { Chain, add_kinds_floors, first_sent_by, lossless_chain }
import ./scenes {
  Goods, add_party, add_site, auditor, every_report, faulty_field, floor_for_kind,
  floor_for_shipment, floor_for_site, listed_floors, on, with_server,
}

with scenarios
with Keys, keys.KeyChecks = scenes.test_keys()

const yarn = Goods { at: on("02-02"), grams: 1000 }

test "a floor shows what was sent, and who recorded it and when" {
  with_server(() => {
    eve = scenes.sign_in("eve", scenes.add_auditor("eve"))
    added = eve.post(
      "/loss-floors",
      `{"kind":"gin","site_id":null,"loss_percent":12.5,"reason":"Survey",`
        + `"starts_at":"2040-01-01T01:00:00+01:00","ends_at":"2040-01-01T00:00:00.0000010Z"}`,
    )
    expect added.status() == 201
    expect added.body.starts_with(
      `{"id":1,"kind":"gin","loss_percent":12.50,"starts_at":"2040-01-01T00:00:00.000Z",`
        + `"ends_at":"2040-01-01T00:00:00.000001Z","reason":"Survey","recorded_by":2,`
        + `"recorded_at":"2027-03-01T09:00:`
    )
    expect auditor().get("/loss-floors").json_at("items.0") == added.body
  })
}

// The test of every route can't try these, since each works only once.
test "an auditor who records and withdraws a floor changes no account" {
  with_server(() => {
    eve = scenes.sign_in("eve", scenes.add_auditor("eve"))
    accounts = copy auditor().get("/accounts").body
    floor = `{"kind":"gin","loss_percent":5,"reason":"Survey","starts_at":"2026-01-01T00:00:00Z"}`
    expect eve.post("/loss-floors", floor).status() == 201
    expect eve.post("/loss-floors/1/withdrawal", `{"reason":"Old"}`).int_at("withdrawn_by") == 2
    expect auditor().get("/accounts").body == accounts
  })
}

test "a target has one standing floor for each start, and a withdrawn one stays on record" {
  with_server(() => {
    (mill, brand) = (add_party("Mill", "mill"), add_party("Brand", "buyer"))
    shipment = mill.ship(brand, "A", yarn).int_at("shipment.id")
    for target in 0..3 {
      expect floor_for(target, mill.id, shipment, 5).status() == 201
      expect floor_for(target, mill.id, shipment, 6).status() == 409

      id = listed_floors(auditor())[target * 2]
      withdrawn = scenes.withdraw_floor(id)
      expect withdrawn.status() == 200 and withdrawn.int_at("withdrawn_by") == 1
      expect withdrawn.text_at("withdrawal_reason") == "Too high"
      expect scenes.withdraw_floor(id).status() == 409
      expect floor_for(target, mill.id, shipment, 6).status() == 201
    }

    expect floor_for_kind("mill", 5, on("02-01"), ends_at: on("02-09")).status() == 409
    expect floor_for_kind("mill", 5, on("02-01") + 1us).status() == 201
    expect floor_for_site(mill.id, 5, on("02-01") + 1us).status() == 201
    expect scenes.withdraw_floor(99).status() == 404 and listed_floors(auditor()).size == 8
    expect faulty_field(auditor().post("/loss-floors/1/withdrawal", `{"reason":" "}`)) == "reason"
  })
}

// A floor for each kind of target in turn.
fn floor_for(target: Int, site: Int, shipment: Int, loss: LossPercent) -> scenarios.Reply {
  match target {
    0 => floor_for_kind("mill", loss, on("02-01"))
    1 => floor_for_site(site, loss, on("02-01"))
    else => floor_for_shipment(shipment, loss)
  }
}

test "a floor that several auditors record or withdraw at once does so once" {
  target = each(0..3)
  with_server(() => {
    (mill, brand) = (add_party("Mill", "mill"), add_party("Brand", "buyer"))
    shipment = mill.ship(brand, "A", yarn).int_at("shipment.id")
    added = simulate(
      only: [],
      () => tasks.map_index(2, _ => floor_for(target, mill.id, shipment, 5).status()),
    )
    expect added.sorted() == [201, 409]

    [id] = listed_floors(auditor()) else panic("one floor is listed")
    withdrawn =
      simulate(only: [], () => tasks.map_index(2, _ => scenes.withdraw_floor(id).status()))
    expect withdrawn.sorted() == [200, 409]
  })
}

// Site 1 is a mill and 2 a buyer. Declaration 1 is a shipment, 2 its receipt, and 3 is void.
const refusals: List<(Text, Text)> = [
  ("kind", `"starts_at":START`),
  ("kind", `"kind":null,"starts_at":START`),
  ("kind", `"kind":"mill","site_id":1,"starts_at":START`),
  ("kind", `"site_id":"one","shipment_id":1`),
  ("kind", `"kind":"buyer","starts_at":START`),
  ("kind", `"kind":"farm","starts_at":START`),
  ("site_id", `"site_id":2,"starts_at":START`),
  ("site_id", `"site_id":99,"starts_at":START`),
  ("shipment_id", `"shipment_id":2`),
  ("shipment_id", `"shipment_id":3`),
  ("shipment_id", `"shipment_id":99`),
  ("starts_at", `"kind":"mill"`),
  ("starts_at", `"site_id":1,"ends_at":START`),
  ("starts_at", `"site_id":1,"starts_at":"soon"`),
  ("starts_at", `"site_id":1,"starts_at":"0000-01-01T00:00:00+01:00"`),
  ("starts_at", `"site_id":1,"starts_at":"9999-12-31T23:00:00-01:00"`),
  ("starts_at", `"shipment_id":1,"starts_at":START`),
  ("ends_at", `"shipment_id":1,"ends_at":START`),
  ("ends_at", `"site_id":1,"starts_at":START,"ends_at":START`),
  ("ends_at", `"site_id":1,"starts_at":START,"ends_at":"2026-01-01T00:00:00.0000009Z"`),
  ("ends_at", `"site_id":1,"starts_at":START,"ends_at":"2025-01-01T00:00:00Z"`),
  ("ends_at", `"site_id":1,"starts_at":START,"ends_at":"9999-12-31T23:00:00-01:00"`),
]

fn refused_for(members: Str) -> Text {
  body = "\{{members}}".replace("START", `"2026-01-01T00:00:00Z"`)
  faulty_field(auditor().post("/loss-floors", body))
}

test "a bad floor is refused for the field at fault" {
  with_server(() => {
    (mill, brand) = (add_party("Mill", "mill"), add_party("Brand", "buyer"))
    _ = mill.ship(brand, "A", yarn)
    _ = brand.receive(mill, "A", yarn)
    _ = scenes.void(mill.ship(brand, "B", yarn).int_at("shipment.id"))

    for (field, members) in refusals {
      expect refused_for(members + `,"loss_percent":5,"reason":"Survey"`) == field
    }

    for loss in ["100", "-1", "5.001", "null"] {
      expect refused_for(`"shipment_id":1,"reason":"Survey","loss_percent":` + loss)
        == "loss_percent"
    }

    expect refused_for(`"shipment_id":1,"loss_percent":5`) == "reason"
    expect refused_for(`"shipment_id":1,"loss_percent":5,"reason":"a\u0000"`) == "reason"
    expect refused_for(`"loss_percent":100`) == "kind" and refused_for("") == "kind"
    expect listed_floors(auditor()).is_empty()

    widest = `{"site_id":1,"loss_percent":99.99,"reason":"Survey",`
      + `"starts_at":"0000-01-01T00:00:00Z","ends_at":"9999-12-31T23:59:59.999999Z"}`
    expect auditor().post("/loss-floors", widest).text_at("ends_at")
      == "9999-12-31T23:59:59.999999Z"
  })
}

test "a floor or a withdrawal that's refused changes no floor and no report" {
  with_server(() => {
    Chain { spinner, mill, brand, .. } = lossless_chain()
    mills = add_kinds_floors().mills
    withdrawn = floor_for_site(spinner.id, 10, on("01-10")).int_at("id")
    _ = scenes.withdraw_floor(withdrawn)
    voided = spinner.ship(mill, "D", yarn).int_at("shipment.id")
    _ = scenes.void(voided)
    before = every_report() + [copy auditor().get("/loss-floors").body]

    a = first_sent_by(spinner)
    undated = `"reason":"Surveyed","loss_percent":5`
    dated = undated + `,"starts_at":"2026-02-01T00:00:00Z"`
    site = ",\"site_id\":{mill.id}"
    expect refused_for(dated) == "kind" and refused_for(dated + `,"kind":"mill"` + site) == "kind"
    expect faulty_field(floor_for_kind("buyer", 5, on("02-01"))) == "kind"
    expect faulty_field(floor_for_site(brand.id, 5, on("02-01"))) == "site_id"
    expect faulty_field(floor_for_shipment(a.int_at("receipt.id"), 5)) == "shipment_id"
    expect faulty_field(floor_for_shipment(voided, 5)) == "shipment_id"
    expect refused_for(dated.replace(":5,", ":100,") + `,"kind":"mill"`) == "loss_percent"
    expect refused_for(undated + site) == "starts_at"
    expect refused_for(dated + ",\"shipment_id\":{a.int_at("shipment.id")}") == "starts_at"
    expect faulty_field(floor_for_kind("mill", 5, on("02-01"), on("02-01"))) == "ends_at"

    expect floor_for_kind("mill", 5, on("01-01")).status() == 409
    expect scenes.withdraw_floor(withdrawn).status() == 409
    expect mill.client.post("/loss-floors", "\{{dated}{site}}").status() == 403
    expect mill.client.post("/loss-floors/{mills}/withdrawal", `{"reason":"No"}`).status() == 403
    expect every_report() + [copy auditor().get("/loss-floors").body] == before
  })
}

test "floors are listed even if they're withdrawn, have ended or lapsed, or haven't begun" {
  with_server(() => {
    Chain { spinner, mill, brand, .. } = lossless_chain()
    other_spinner = add_party("Other", "spinner")
    kinds = add_kinds_floors()
    withdrawn = floor_for_site(spinner.id, 10, on("01-10"), on("01-11")).int_at("id")
    _ = scenes.withdraw_floor(withdrawn)
    ended = floor_for_site(spinner.id, 10, on("01-01"), on("01-10")).int_at("id")
    shipment = first_sent_by(mill).int_at("shipment.id")
    lapsed = floor_for_shipment(shipment, 0).int_at("id")
    _ = scenes.void(shipment)
    later = floor_for_kind("spinner", 25, on("03-05")).int_at("id")
    gins = `{"kind":"gin","loss_percent":5,"reason":"Planned","starts_at":"2040-01-01T00:00:00Z"}`
    expect auditor().post("/loss-floors", gins).status() == 201

    expect listed_floors(auditor()).size == 8
    expect listed_floors(spinner.client) == [kinds.spinners, withdrawn, ended, later]
    expect spinner.client.get("/loss-floors").body.count("withdrawn_at") == 1
    expect listed_floors(other_spinner.client) == [kinds.spinners, later]
    expect listed_floors(mill.client) == [kinds.mills, lapsed]
    expect listed_floors(brand.client).is_empty()
  })
}

test "a site sees the floors for its kind, itself and what it shipped, and can't change any" {
  with_server(() => {
    (one, two) = (add_party("One", "mill"), add_party("Two", "mill"))
    (sewing, brand) = (add_party("Sewing", "sewing"), add_party("Brand", "buyer"))

    // These receipts come first, so that a declaration's id isn't its transfer's.
    _ = two.receive(one, "A", yarn)
    _ = sewing.receive(two, "B", yarn)
    shipments = [two.ship(sewing, "B", yarn), one.ship(two, "A", yarn)].map(
      reply => reply.int_at("shipment.id")
    )
    _ = floor_for_kind("mill", 8, on("02-01"))
    _ = floor_for_kind("sewing", 20, on("02-01"))
    _ = floor_for_site(one.id, 9, on("02-01"))
    for id in shipments { _ = floor_for_shipment(id, 0) }
    _ = scenes.withdraw_floor(3)
    _ = scenes.void(shipments[0])

    expect listed_floors(auditor()) == [1, 2, 3, 4, 5]
    expect [one, two, sewing, brand].map(party => listed_floors(party.client))
      == [[1, 3, 5], [1, 4], [2], []]

    next = one.client.get("/loss-floors?limit=2").text_at("next")
    expect listed_floors(one.client, "?after={next}") == [5]

    own = `{"site_id":1,"loss_percent":0,"reason":"Ours","starts_at":"2026-01-01T00:00:00Z"}`
    expect one.client.post("/loss-floors", own).status() == 403
    expect one.client.post("/loss-floors/1/withdrawal", `{"reason":"No"}`).status() == 403
  })
}

test "the database won't change or delete a floor, or undo its withdrawal" {
  with_server(() => {
    id = floor_for_site(add_site("Mill", "mill"), 8, on("02-01")).int_at("id")
    expect not scenes.is_refused("update loss_floor set loss_percent = 8")
    expect scenes.is_refused("update loss_floor set loss_percent = 7")
    expect scenes.is_refused("update loss_floor set ends_at = now()")
    expect scenes.is_refused("delete from loss_floor")

    _ = scenes.withdraw_floor(id)
    expect scenes.is_refused(
      "update loss_floor set withdrawn_by = null, withdrawn_at = null, withdrawal_reason = null"
    )
  })
}
