import keys
import server/scenarios
import ../chains { Chain, honest_chain }
import ../scenes { Goods, add_party, auditor, certify, on, with_server }

with scenarios
with Keys, keys.KeyChecks = scenes.test_keys()

test "auditors see where claims first exceed supply, and whose fault it is" {
  with_server(() => {
    Chain { spinner, mill, sewing, brand } = honest_chain()
    expect auditor().get("/shortfalls").int_at("items.size") == 0

    // The mill sells half of its yarn on the side, and later some that it doesn't have at all.
    _ = mill.ship(brand, "on the side", Goods { at: on("02-04"), grams: 45_000 })
    _ = mill.ship(brand, "more", Goods { at: on("02-20"), grams: 1 })

    // Fiber that comes too late doesn't help, though the mill's total then looks sufficient.
    _ = certify("TC-3", mill.id, 500_000, on("02-21"))

    reply = auditor().get("/shortfalls")
    expect reply.int_at("items.size") == 2
    expect reply.int_at("items.0.site_id") == mill.id
    expect reply.text_at("items.0.first.at").starts_with("2026-02-05")
    expect reply.int_at("items.0.first.available_grams") == 45_000
    expect reply.int_at("items.0.first.claimed_grams") == 81_000
    expect reply.int_at("items.0.first.supported_grams") == 40_500
    expect reply.json_at("items.0.first_own") == reply.json_at("items.0.first")

    // The sewing factory is short too, but only because the mill was.
    expect reply.int_at("items.1.site_id") == sewing.id
    expect not reply.json_at("items.1").contains("first_own")
    expect spinner.client.get("/shortfalls").status() == 403
  })
}

// The first short site's `unsupported_grams`, and the transfers of its `first` and `first_own`.
fn whole_shortfall() -> List<Int> {
  reply = auditor().get("/shortfalls")
  ["unsupported_grams", "first.transfer_id", "first_own.transfer_id"].map(field => {
    reply.int_at("items.0.{field}")
  })
}

test "a gram that's lost to rounding doesn't hide a later shortfall" {
  with_server(() => {
    (spinner, mill) = (add_party("Spinner", "spinner"), add_party("Mill", "mill"))
    _ = certify("TC-1", spinner.id, 1_000_000, on("01-01"))
    _ = spinner.ship(mill, "A", Goods { at: on("01-10"), grams: 250_000 }, loss: 15)
    _ = spinner.ship(mill, "B", Goods { at: on("01-11"), grams: 250_000 }, loss: 15)
    c = spinner.ship(mill, "C", Goods { at: on("01-12"), grams: 350_000 }, loss: 15)
    expect whole_shortfall() == [1, c.int_at("id"), c.int_at("id")]

    d = spinner.ship(mill, "D", Goods { at: on("01-20"), grams: 10_000_000 }, loss: 15)
    expect whole_shortfall() == [10_000_001, c.int_at("id"), c.int_at("id")]

    _ = scenes.void(c.int_at("shipment.id"))
    expect whole_shortfall() == [9_650_001, d.int_at("id"), d.int_at("id")]
  })
}
