// Each of these fields is in several kinds of request.
import keys
import server/scenarios
import ./scenes { Goods, add_party, auditor, column, day, faulty_field, with_server }

with scenarios
with Keys, keys.KeyChecks = scenes.test_keys()

// ## Times

test "a certificate that's under a microsecond late can't support a shipment" {
  with_server(() => {
    (mill, sewing) = (add_party("Mill", "mill"), add_party("Sewing", "sewing"))
    _ = mill.ship(sewing, "A", Goods { day: day("01-10"), grams: 1000 })

    body =
      `{"number":"TC-1","site_id":1,"grams":1000,"available_at":"2026-01-10T00:00:00.0000009Z"}`
    expect faulty_field(auditor().post("/certificates", body)) == "available_at"
    expect auditor().post("/certificates", body.replace("0000009", "000001000")).status() == 201
    expect column("supported_grams")[0] == 0
  })
}
