// A reader is between two pages of a report when the books change.
import keys
import server/scenarios { Reply, TestClient, kill, start }
import ./history { History, Told }
import ./scenes { Goods, Party, add_party, auditor, certify, faulty_field, on, with_server }

with scenarios
with Keys, keys.KeyChecks = scenes.test_keys()

fn shirts(date: Str) -> Goods { Goods { at: on(date), grams: 1000, garments: 10 } }

// The factory has no fiber. `shipments` has the ids of its declarations of A, B, C and D.
data Trade { factory: Party, buyer: Party, shipments: List<Int> }

const dates: List<(Text, Text)> = [("A", "01-10"), ("B", "01-11"), ("C", "01-12"), ("D", "01-13")]

fn Trade.new() -> Trade {
  (factory, buyer) = (add_party("Factory", "sewing"), add_party("Buyer", "buyer"))
  shipments = dates.map(((reference, date)) => {
    factory.ship(buyer, reference, shirts(date)).int_at("shipment.id")
  })

  Trade { factory, buyer, shipments }
}

fn references(page: Reply) -> Text {
  List.filled_by(page.int_at("items.size"), i => page.text_at("items.{i}.reference")).join("")
}

// The references on every page of deliveries, from the first.
fn read_to_end(client: TestClient) -> Text {
  var page = client.get("/deliveries?limit=2"), seen = references(page)
  while page.contains(`"next"`) {
    page = client.get("/deliveries?limit=2&after={page.text_at("next")}")
    seen += references(page)
  }

  seen
}

fn expect_restart(reply: Reply) {
  expect reply.status() == 409 and reply.text_at("code") == "list_changed"
  expect reply.text_at("error").contains("Start again")
}

table Change    | whole_list: Str {
  voiding       | "BCD"
  late_shipment | "EABCD"
  early_receipt | "DABC"
  certificate   | "ABCD"
}

test "the next page of deliveries is refused if the list no longer begins with the rows given" {
  change = each(Change.all)
  filter = each("false", "true")
  with_server(() => {
    Trade { factory, buyer, shipments } = Trade()
    path = "/deliveries?unsupported={filter}&limit=2"
    first = auditor().get(path)
    expect references(first) == "AB"

    _ = match change {
      :voiding => scenes.void(shipments[0])
      :late_shipment => factory.ship(buyer, "E", shirts("01-09"))
      :early_receipt => buyer.receive(factory, "D", shirts("01-08"))
      :certificate => certify("TC-1", factory.id, 1000, on("01-01"))
    }

    expect_restart(auditor().get("{path}&after={first.text_at("next")}"))
    expect read_to_end(auditor()) == change.whole_list
  })
}

test "the next page of a ledger is refused if a line comes before those given" {
  with_server(() => {
    factory = Trade().factory
    path = "/sites/{factory.id}/ledger?limit=2"
    next = auditor().get(path).text_at("next")
    _ = certify("TC-1", factory.id, 1000, on("01-01"))
    expect_restart(auditor().get("{path}&after={next}"))
  })
}

test "the next page of either impact is refused if a row that was given has gone" {
  report = each("/certificates/1/impact", "/loss-floors/impact")
  with_server(() => {
    Trade { factory, shipments, .. } = Trade()
    _ = certify("TC-1", factory.id, 4000, on("01-01"))
    if report == "/loss-floors/impact" { _ = scenes.floor_for_site(factory.id, 90, on("01-01")) }

    first = auditor().get("{report}?limit=2")
    expect [0, 1].map(i => first.text_at("shipments.items.{i}.at"))
      == ["{on("01-10")}", "{on("01-11")}"]
    _ = scenes.void(shipments[0])
    expect_restart(auditor().get("{report}?limit=2&after={first.text_at("shipments.next")}"))
  })
}

test "the next page has the changes that come after the rows given, even after a restart" {
  with_server(() => {
    Trade { factory, buyer, shipments } = Trade()
    next = auditor().get("/deliveries?limit=2").text_at("next")
    _ = scenes.void(shipments[2])
    last = factory.ship(buyer, "F", shirts("01-14")).int_at("shipment.id")
    _ = certify("TC-1", scenes.add_site("Mill", "mill"), 1000, on("01-01"))
    kill()
    start([])
    for limit in [2, 5] {
      page = auditor().get("/deliveries?limit={limit}&after={next}")
      expect references(page) == "DF" and not page.contains(`"next"`)
    }

    for id in [shipments[3], last] { _ = scenes.void(id) }
    expect auditor().get("/deliveries?after={next}").body == `{"items":[]}`
  })
}

test "a floor that only the auditor's rows show doesn't stop the buyer's reading" {
  with_server(() => {
    Trade { factory, buyer, .. } = Trade()
    for (reference, date) in dates {
      _ = buyer.receive(factory, reference, Goods { ..shirts(date), at: on(date) + 24h })
    }

    auditors = auditor().get("/deliveries?limit=2").text_at("next")
    buyers = buyer.client.get("/deliveries?limit=2").text_at("next")
    _ = scenes.floor_for_site(factory.id, 25, on("01-01"))
    expect_restart(auditor().get("/deliveries?limit=2&after={auditors}"))
    expect references(buyer.client.get("/deliveries?limit=2&after={buyers}")) == "CD"
    expect buyer.client.get("/deliveries?limit=2").text_at("next") == buyers
  })
}

// A reader may be between two pages when the server is upgraded.
test "the same rows have the same `next` in every version" {
  with_server(() => {
    (factory, buyer) = (add_party("Factory", "sewing"), add_party("Buyer", "buyer"))
    _ = scenes.withdraw(certify("TC-1", factory.id, 1000, on("01-01")).int_at("id"))
    _ = factory.ship(buyer, "A", shirts("01-10"))
    _ = certify("TC-2", factory.id, 500, on("01-01"))

    path = "/sites/{factory.id}/ledger?limit=2"
    first = auditor().get(path)
    expect [0, 1].map(i => first.int_at("items.{i}.added_grams")) == [0, 500]
    next = "2-a95f4e966b0770cdf50a9666001bd5e49e329a8f2d0683a975c82083f87d6970"
    expect first.text_at("next") == next
    expect auditor().get("{path}&after={next}").text_at("items.0.type") == "shipment"
  })
}

test "an `after` that doesn't have the form of a `next` is refused" {
  with_server(() => {
    digest = "ab".repeat(32)
    for after in ["zz", "", "-1", "2", "2-", "2-ab", "-{digest}", "{"9".repeat(18)}-{digest}"] {
      expect faulty_field(auditor().get("/deliveries?after={after}")) == "after"
    }
  })
}

// ## Reading during generated histories

// Someone who goes through a list a page at a time, and starts again at its end or when told to.
data Reader {
  client: TestClient,
  path: Text,
  within: Text = "",  // the part of the reply that has the page
  given: List<Text> = [],
  next: Text? = none,
}

fn Reader.rows_in(self, reply: Reply) -> List<Text> {
  List.filled_by(reply.int_at("{@within}items.size"), i => reply.json_at("{@within}items.{i}"))
}

fn Reader.turn_page(edit self, limit: Int) {
  whole = @rows_in(@client.get(@path))
  after = @next.take().map(next => "&after={next}") else ""
  page = @client.get("{@path}&limit={limit}{after}")
  if whole.first_items(@given.size) != @given {
    expect page.status() == 409
    @given.clear()
    return
  }

  expect page.status() == 200 and @rows_in(page) == whole[@given.size..].first_items(limit)
  @given.append(@rows_in(page))
  if page.contains(`"next"`) {
    expect @given.size < whole.size
    @next = page.text_at("{@within}next")
  } else {
    expect @given == whole
    @given.clear()
  }
}

test "pages make up the whole list, and get 409 just if the rows given have changed" (
  history: History,
) {
  set_time_limit(5m)
  with_server(() => {
    var told = Told()
    told.play(:certify(is_at_mill: false, time: 0, grams: 40))
    [_, sewing, buyer] = copy told.parties else panic("there are three sites")
    var readers: List<Reader> = [
      Reader { client: auditor(), path: "/deliveries?unsupported=false" },
      Reader { client: auditor(), path: "/deliveries?unsupported=true" },
      Reader { client: buyer.client, path: "/deliveries?unsupported=false" },
      Reader { client: sewing.client, path: "/sites/2/ledger?" },
      Reader { client: auditor(), path: "/certificates/1/impact?", within: "shipments." },
      Reader { client: auditor(), path: "/loss-floors/impact?", within: "shipments." },
    ]

    for step, action in history {
      told.play(action)
      if step % 4 != 3 { continue }
      for edit reader in readers {
        reader.turn_page(limit: if step % 3 == 0 { 2 } else { 1 })
      }
    }
  })
}
