// Each of these fields is in several kinds of request.
import keys
import server/scenarios
import ./scenes { Goods, add_party, auditor, column, faulty_field, on, with_server }

with scenarios
with Keys, keys.KeyChecks = scenes.test_keys()

// ## Times

test "a certificate that's under a microsecond late can't support a shipment" {
  with_server(() => {
    (mill, sewing) = (add_party("Mill", "mill"), add_party("Sewing", "sewing"))
    _ = mill.ship(sewing, "A", Goods { at: on("01-10"), grams: 1000 })

    body =
      `{"number":"TC-1","site_id":1,"grams":1000,"available_at":"2026-01-10T00:00:00.0000009Z"}`
    expect faulty_field(auditor().post("/certificates", body)) == "available_at"
    expect auditor().post("/certificates", body.replace("0000009", "000001000")).status() == 201
    expect column("supported_grams")[0] == 0
  })
}

test "a leap second is read as the next second" {
  with_server(() => {
    _ = scenes.add_site("Factory", "sewing")
    body = `{"number":"TC-1","site_id":1,"grams":1,"available_at":"2016-12-31T23:59:60Z"}`
    reply = auditor().post("/certificates", body)
    expect reply.status() == 201 and reply.text_at("available_at") == "2017-01-01T00:00:00.000Z"
  })
}

// Every time that a request can have. Site 1 is a mill, and its transfer 1 to site 2 is in dispute.
table TimeField | name: Str      | path: Str              | saved_as: Str          | others: Str {
  certificate   | "available_at" | "/certificates"        | "available_at"         | `"number":"A","site_id":1,"grams":1`
  shipment      | "shipped_at"   | "/shipments"           | "shipment.happened_at" | `"receiver_id":2,"reference":"B","grams":1,"certified_percent":1,"loss_percent":0`
  receipt       | "received_at"  | "/receipts"            | "receipt.happened_at"  | `"sender_id":2,"reference":"B","grams":1,"certified_percent":1`
  ruled_start   | "shipped_at"   | "/transfers/1/rulings" | "ruling.shipped_at"    | `"certified_grams":1,"reason":"R","received_at":"2026-02-01T00:00:00Z"`
  ruled_end     | "received_at"  | "/transfers/1/rulings" | "ruling.received_at"   | `"certified_grams":1,"reason":"R","shipped_at":"2026-01-01T00:00:00Z"`
  floor_start   | "starts_at"    | "/loss-floors"         | "starts_at"            | `"site_id":1,"loss_percent":5,"reason":"R"`
  floor_end     | "ends_at"      | "/loss-floors"         | "ends_at"              | `"site_id":1,"loss_percent":5,"reason":"R","starts_at":"2026-01-01T00:00:00Z"`
}

// A fraction of a second has six digits, then some zeros, and then a last digit.
type Micros = Int where 0 <= it <= 999_999
type Zeros = Int where 0 <= it <= 30
type Digit = Int where 1 <= it <= 9

test "each time is saved exactly as it was sent, or else refused" (
  micros: Micros,
  zeros: Zeros,
  last: Digit,
  has_offset: Bool,
) {
  set_time_limit(5m)
  exact = "{micros.zero_pad(6)}{"0".repeat(zeros)}"
  (second, zone) = if has_offset { ("05:30:00", "+05:30") } else { ("00:00:00", "Z") }
  with_server(() => {
    (mill, sewing) = (add_party("Mill", "mill"), add_party("Sewing", "sewing"))
    _ = mill.ship(sewing, "A", Goods { at: on("01-20"), grams: 1000 })
    _ = sewing.receive(mill, "A", Goods { at: on("01-05"), grams: 1000 })

    for field in TimeField.all {
      client = if field is :shipment | :receipt { mill.client } else { auditor() }
      body = "\{{field.others},\"{field.name}\":\"2026-01-10T{second}.FRACTION{zone}\"}"
      finer = client.post(field.path, body.replace("FRACTION", "{exact}{last}"))
      expect faulty_field(finer) == field.name

      saved = client.post(field.path, body.replace("FRACTION", exact))
      expect saved.text_at(field.saved_as) == "{on("01-10") + 1us * micros}"
    }
  })
}

// ## Names

test "a name with a null character is refused, though no field is named" {
  with_server(() => {
    for (path, body) in [
      ("/sites", `{"name":"a\u0000b","kind":"mill"}`),
      ("/accounts", `{"name":"a\u0000b","role":"auditor"}`),
    ] {
      reply = auditor().post(path, body)
      expect reply.status() == 400 and not reply.contains(`"field"`)
    }
  })
}

// ## Reasons

test "a reason with a null character is refused by name, and one with a line break is not" {
  with_server(() => {
    (mill, sewing) = (add_party("Mill", "mill"), add_party("Sewing", "sewing"))
    _ = scenes.certify("TC-1", mill.id, 1000, on("02-01"))
    _ = mill.ship(sewing, "A", Goods { at: on("02-02"), grams: 1000 })
    _ = sewing.receive(mill, "A", Goods { at: on("02-03"), grams: 900 })

    for (path, others, status) in [
      ("/certificates/1/withdrawal", "", 200),
      ("/transfers/1/rulings", `,"certified_grams":950`, 201),
      ("/loss-floors", `,"shipment_id":1,"loss_percent":5`, 201),
      ("/loss-floors/1/withdrawal", "", 200),
      ("/declarations/1/void", "", 200),
    ] {
      body = `{"reason":"a\u0000b"` + others + "}"
      expect faulty_field(auditor().post(path, body)) == "reason"
      expect auditor().post(path, body.replace("u0000", "n")).status() == status
    }
  })
}
