// One sewing factory delivers to two buyers.
import keys
import server/scenarios { TestClient, anonymous }
import ../scenes {
  Goods, Party, add_party, auditor, certify, faulty_field, floor_for_site, on, with_server,
}

with scenarios
with Keys, keys.KeyChecks = scenes.test_keys()

// Each row as its reference, and its supported and claimed garments.
fn rows(client: TestClient, query: Str = "") -> List<Text> {
  reply = client.get("/deliveries{query}")
  List.filled_by(reply.int_at("items.size"), i => {
    (supported, claimed) =
      (reply.int_at("items.{i}.supported_garments"), reply.int_at("items.{i}.claimed_garments"))
    "{reply.text_at("items.{i}.reference")} {supported}/{claimed}"
  })
}

fn whole_list(client: TestClient) -> Text { copy client.get("/deliveries").body }

data Trade { factory: Party, first: Party, second: Party, mill: Party }

fn Trade.new() -> Trade {
  factory = add_party("Factory", "sewing")
  _ = certify("TC-1", factory.id, 300_000, on("01-01"))
  Trade {
    factory,
    first: add_party("First", "buyer"),
    second: add_party("Second", "buyer"),
    mill: add_party("Mill", "mill"),
  }
}

// P is fully supported, which leaves enough for half of Q. Returns Q's id.
fn Trade.deliver_p_and_q(self) -> Int {
  p = Goods { at: on("01-10"), grams: 200_000, garments: 1000 }
  q = Goods { at: on("01-20"), grams: 80_000, garments: 400 }
  _ = @factory.deliver(@first, "P", p, loss: 20)
  @factory.deliver(@second, "Q", q, loss: 20)
}

// R has no certified fiber. The other two transfers aren't deliveries.
fn Trade.add_r_and_others(self) {
  uncertified = Goods { at: on("01-20"), grams: 10_000, percent: 0, garments: 50 }
  offcuts = Goods { at: on("01-21"), grams: 1000, percent: 0 }
  stray = Goods { at: on("01-22"), grams: 1000, garments: 5 }
  _ = @factory.deliver(@first, "R", uncertified, loss: 20)
  _ = @factory.deliver(@mill, "offcuts", offcuts, loss: 20)
  expect @second.receive(@factory, "stray", stray).status() == 201
}

const s_as_sent = Goods { at: on("02-01"), grams: 40_000, garments: 200 }
const s_as_received = Goods { ..s_as_sent, at: on("02-02"), garments: 180 }

// S has a certificate of its own. Returns its id.
fn Trade.ship_s(self) -> Int {
  _ = certify("TC-2", @factory.id, 100_000, on("01-25"))
  @factory.ship(@first, "S", s_as_sent, loss: 20).int_at("id")
}

test "each delivery is listed with its garments, for an auditor and for its two sites" {
  with_server(() => {
    trade = Trade()
    Trade { factory, first, second, .. } = trade
    _ = trade.deliver_p_and_q()
    expect whole_list(auditor())
      == `{"items":[{"reference":"P","transfer_id":1,"sender_id":1,"receiver_id":2,`
        + `"at":"2026-01-10T00:00:00.000Z","claimed_garments":1000,"supported_garments":1000},`
        + `{"reference":"Q","transfer_id":3,"sender_id":1,"receiver_id":3,`
        + `"at":"2026-01-20T00:00:00.000Z","claimed_garments":400,"supported_garments":200}]}`
    expect whole_list(factory.client) == whole_list(auditor())
    expect rows(first.client) == ["P 1000/1000"] and rows(second.client) == ["Q 200/400"]

    expect rows(auditor(), "?unsupported=true") == ["Q 200/400"]
    expect auditor().get("/deliveries?unsupported=true&limit=1").body == whole_list(second.client)
    expect rows(first.client, "?unsupported=true").is_empty()
    expect auditor().get("/deliveries?unsupported=false").body == whole_list(auditor())
  })
}

test "uncertified garments are listed as none, and other transfers aren't listed" {
  with_server(() => {
    trade = Trade()
    _ = trade.deliver_p_and_q()
    trade.add_r_and_others()
    expect rows(auditor()) == ["P 1000/1000", "Q 200/400", "R 0/0"]
    expect rows(auditor(), "?limit=2") == ["P 1000/1000", "Q 200/400"]
    next = auditor().get("/deliveries?limit=2").text_at("next")
    expect rows(auditor(), "?limit=2&after={next}") == ["R 0/0"]
    expect rows(auditor(), "?unsupported=true") == ["Q 200/400"]
    expect rows(trade.mill.client).is_empty()
  })
}

test "a delivery goes by its sender's figures, then by the smaller, and then by a ruling's" {
  with_server(() => {
    trade = Trade()
    Trade { factory, first, .. } = trade
    _ = trade.deliver_p_and_q()
    trade.add_r_and_others()
    s = trade.ship_s()
    expect rows(auditor()).last() == "S 200/200" and rows(factory.client) == rows(auditor())

    _ = first.receive(factory, "S", s_as_received)
    expect rows(first.client) == ["P 1000/1000", "R 0/0", "S 180/200"]
    expect scenes.rule(s, 38_000, 190).status() == 201
    expect rows(first.client).last() == "S 190/190"
  })
}

test "a delivery's floor is shown to an auditor and its factory, but not to its buyer" {
  with_server(() => {
    trade = Trade()
    Trade { factory, first, .. } = trade
    _ = trade.deliver_p_and_q()
    (before, buyers_before) = (whole_list(auditor()), whole_list(first.client))
    id = floor_for_site(factory.id, 25, on("01-01"), on("01-10") + 1us).int_at("id")
    for client in [auditor(), factory.client] {
      expect rows(client) == ["P 1000/1000", "Q 133/400"]
      reply = client.get("/deliveries")
      expect reply.int_at("items.0.floor_id") == id
      expect reply.json_at("items.0.floor_percent") == "25.00"
      expect not reply.json_at("items.1").contains("floor")
    }

    expect whole_list(first.client) == buyers_before

    expect scenes.withdraw_floor(id).status() == 200
    expect whole_list(auditor()) == before and whole_list(factory.client) == before
  })
}

test "a withdrawal takes deliveries' support away, and a voiding takes one off the list" {
  with_server(() => {
    trade = Trade()
    Trade { factory, first, second, .. } = trade
    q = trade.deliver_p_and_q()
    trade.add_r_and_others()
    s = trade.ship_s()
    _ = first.receive(factory, "S", s_as_received)
    _ = scenes.rule(s, 38_000, 190)

    expect scenes.withdraw(1).status() == 200
    expect rows(factory.client) == ["P 0/1000", "Q 0/400", "R 0/0", "S 190/190"]
    balance = factory.client.get("/balances")
    expect balance.int_at("items.0.claimed_garments") == 1590
    expect balance.int_at("items.0.supported_garments") == 190

    expect scenes.void(auditor().get("/transfers/{q}").int_at("shipment.id")).status() == 200
    expect rows(auditor()) == ["P 0/1000", "R 0/0", "S 190/190"]
    expect rows(second.client).is_empty()
  })
}

test "a bad filter, a bad limit and a stranger are refused" {
  with_server(() => {
    for value in ["maybe", "", "1", "0", "on", "off", "yes", "TRUE", "null", "true%20"] {
      expect faulty_field(auditor().get("/deliveries?unsupported={value}")) == "unsupported"
    }

    expect faulty_field(auditor().get("/deliveries?limit=0")) == "limit"
    expect anonymous().get("/deliveries").status() == 401
  })
}

test "a buyer sees only that a delivery is coming, until it has declared its own figures" {
  with_server(() => {
    trade = Trade()
    Trade { factory, first, .. } = trade
    shirts = Goods { at: on("01-20"), grams: 400_000, garments: 1000 }
    _ = factory.ship(first, "A", shirts)
    _ = factory.ship(first, "B", Goods { ..shirts, at: on("01-10") })
    _ = factory.deliver(first, "C", Goods { ..shirts, at: on("01-30") }, loss: 20)
    expect rows(factory.client) == ["B 750/1000", "A 0/1000", "C 0/1000"]

    before = whole_list(first.client)
    expect before.ends_with(
      `"claimed_garments":1000,"supported_garments":0},`
        + `{"reference":"A","transfer_id":1,"sender_id":1,"receiver_id":2},`
        + `{"reference":"B","transfer_id":2,"sender_id":1,"receiver_id":2}]}`
    )
    expect rows(first.client, "?unsupported=true") == ["C 0/1000"]

    receipt = first.receive(factory, "A", shirts).int_at("receipt.id")
    expect rows(first.client, "?unsupported=true") == ["A 0/1000", "C 0/1000"]
    expect scenes.void(receipt).status() == 200
    expect whole_list(first.client) == before
  })
}

// A factory's rows couldn't add up to its balance otherwise.
test "a factory's other shipments can't be given garments, by either side or by a ruling" {
  with_server(() => {
    Trade { factory, mill, .. } = Trade()
    offcuts = Goods { at: on("01-10"), grams: 1000 }
    expect faulty_field(factory.ship(mill, "A", Goods { ..offcuts, garments: 1 })) == "garments"
    expect faulty_field(mill.receive(factory, "A", Goods { ..offcuts, garments: 1 })) == "garments"

    id = factory.ship(mill, "A", offcuts).int_at("id")
    _ = mill.receive(factory, "A", Goods { ..offcuts, grams: 900 })
    expect faulty_field(scenes.rule(id, 900, garments: 1)) == "garments"
  })
}
