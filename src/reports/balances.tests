import keys
import server/scenarios { kill, start }
import ../chains { honest_chain }
import ../scenes { Goods, add_party, certify, column, on, with_server }

with scenarios
with Keys, keys.KeyChecks = scenes.test_keys()

test "fiber flows down the chain, less each site's loss, and outlasts a restart" {
  with_server(() => {
    _ = honest_chain()
    _ = scenes.add_site("Idle", "gin")
    kill()
    start([])
    expect column("received_grams") == [100_000, 90_000, 81_000, 64_800, 0]
    expect column("lost_grams") == [10_000, 9000, 16_200, 0, 0]
    expect column("supported_grams") == [90_000, 81_000, 64_800, 0, 0]
    expect column("balance_grams") == [0, 0, 0, 64_800, 0]
    expect column("supported_garments") == [0, 0, 324, 0, 0]
  })
}

test "a late declaration of an early shipment changes all that follows" {
  with_server(() => {
    chain = honest_chain()
    sold = chain.spinner.ship(chain.brand, "on the side", Goods { at: on("02-02"), grams: 50_000 })
    expect column("supported_grams") == [95_000, 40_500, 32_400, 0]
    expect column("claimed_garments")[2] == 324 and column("supported_garments")[2] == 162

    _ = scenes.void(sold.int_at("shipment.id"))
    expect column("supported_garments")[2] == 324
  })
}

test "a dispute credits the smaller quantity and holds the rest back, until it's decided" {
  with_server(() => {
    (spinner, mill) = (add_party("Spinner", "spinner"), add_party("Mill", "mill"))
    _ = certify("TC-1", spinner.id, 1000, on("02-01"))
    id = spinner.ship(mill, "A", Goods { at: on("02-02"), grams: 1000 }).int_at("id")
    expect column("balance_grams") == [0, 0]
    _ = mill.receive(spinner, "A", Goods { at: on("02-03"), grams: 800 })
    expect column("balance_grams") == [0, 800]
    _ = scenes.rule(id, 900)
    expect column("balance_grams") == [100, 900]
  })
}
