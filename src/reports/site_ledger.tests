import keys
import server/scenarios
import ../chains { honest_chain }
import ../scenes { auditor, with_server }

with scenarios
with Keys, keys.KeyChecks = scenes.test_keys()

test "a ledger has a line for each event, a page at a time" {
  with_server(() => {
    chain = honest_chain()
    _ = scenes.withdraw(2)
    expect auditor().get("/sites/{chain.mill.id}/ledger").json_at("items")
      == `[{"type":"receipt","transfer_id":1,"at":"2026-02-04T00:00:00.000Z","counted_grams":90000,`
        + `"added_grams":54000,"balance_grams":54000},`
        + `{"type":"shipment","transfer_id":3,"at":"2026-02-05T00:00:00.000Z","claimed_grams":81000,`
        + `"supported_grams":48600,"lost_grams":5400,"balance_grams":0,"loss_percent":10.00}]`

    path = "/sites/{chain.spinner.id}/ledger"
    first = auditor().get("{path}?limit=2")
    expect first.int_at("items.0.added_grams") == 60_000
      and first.int_at("items.1.added_grams") == 0
    rest = auditor().get("{path}?limit=1&after={first.text_at("next")}")
    expect rest.text_at("items.0.type") == "shipment" and not rest.contains(`"next"`)
    expect auditor().get("{path}?after=9{first.text_at("next")}").status() == 409
    expect auditor().get("/sites/99/ledger").status() == 404
  })
}
