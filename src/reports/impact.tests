import keys
import server/scenarios
import ../chains { add_kinds_floors, honest_chain, lossless_chain }
import ../scenes { auditor, certify, column, on, with_server }

with scenarios
with Keys, keys.KeyChecks = scenes.test_keys()

test "auditors see how many garments rest on a certificate, before and after it's withdrawn" {
  with_server(() => {
    chain = honest_chain()
    preview = auditor().get("/certificates/2/impact")
    expect preview.json_at("is_withdrawn") == "false" and column("supported_garments")[2] == 324

    // 60% of the fiber is left, which is enough for 194 whole shirts.
    expect preview.int_at("garments_losing_support") == 130
    expect preview.int_at("shipments_losing_support") == 3
    expect preview.int_at("shipments.items.0.grams_losing_support") == 36_000
    expect preview.int_at("shipments.items.2.sender_id") == chain.sewing.id

    _ = scenes.withdraw(2)
    expect auditor().get("/certificates/2/impact").body == preview.body.replace("false", "true")
    expect column("supported_garments")[2] == 194
    expect auditor().get("/certificates/1/impact?limit=1").int_at("garments_losing_support") == 194

    expect auditor().get("/certificates/99/impact").status() == 404
    expect chain.spinner.client.get("/certificates/1/impact").status() == 403
  })
}

test "no garment loses support if other fiber had arrived in time" {
  with_server(() => {
    chain = honest_chain()
    _ = certify("spare", chain.mill.id, 36_000, on("02-05"))
    impact = auditor().get("/certificates/2/impact")
    expect impact.int_at("garments_losing_support") == 0
    expect impact.int_at("shipments_losing_support") == 1
  })
}

test "auditors see what the floors take away, and each page has the totals of all of them" {
  with_server(() => {
    mill = lossless_chain().mill
    expect auditor().get("/loss-floors/impact").body
      == `{"garments_losing_support":0,"shipments_losing_support":0,"shipments":{"items":[]}}`

    _ = add_kinds_floors()
    impact = auditor().get("/loss-floors/impact")
    expect impact.int_at("shipments_losing_support") == 3
    expect [0, 1, 2].map(i => impact.int_at("shipments.items.{i}.grams_losing_support"))
      == [150_000, 218_000, 374_400]
    expect impact.int_at("garments_losing_support") == 1872
    expect auditor().get("/certificates/1/impact").int_at("garments_losing_support") == 3128

    next = auditor().get("/loss-floors/impact?limit=1").text_at("shipments.next")
    page = auditor().get("/loss-floors/impact?after={next}&limit=1")
    expect page.json_at("shipments.items.0") == impact.json_at("shipments.items.1")
    expect page.text_at("shipments.next")
      == auditor().get("/loss-floors/impact?limit=2").text_at("shipments.next")
    expect page.int_at("garments_losing_support") == 1872
    expect mill.client.get("/loss-floors/impact").status() == 403
  })
}
