import keys
import sql
import tasks
import server/scenarios
import ./scenes { Goods, add_party, auditor, on, with_server }

with scenarios
with Keys, keys.KeyChecks = scenes.test_keys()

const yarn = Goods { at: on("02-02"), grams: 1000, percent: 60 }

test "either side may declare first, and each declares once" {
  with_server(() => {
    (spinner, mill) = (add_party("Spinner", "spinner"), add_party("Mill", "mill"))
    expect spinner.ship(mill, "A", yarn).text_at("status") == "awaiting_receipt"
    expect mill.receive(spinner, "B", yarn).text_at("status") == "awaiting_shipment"

    for reply in [mill.receive(spinner, "A", yarn), spinner.ship(mill, "B", yarn)] {
      expect reply.text_at("status") == "confirmed"
        and reply.int_at("counted.certified_grams") == 600
    }

    expect spinner.ship(mill, "A", yarn).text_at("code") == "already_declared"
    expect mill.receive(spinner, "A", yarn).text_at("code") == "already_declared"

    // A reference is only matched between the same two sites, in the same direction.
    expect mill.ship(spinner, "A", yarn).text_at("status") == "awaiting_receipt"
  })
}

test "declarations that make no sense are refused" {
  with_server(() => {
    (mill, sewing) = (add_party("Mill", "mill"), add_party("Sewing", "sewing"))
    brand = add_party("Brand", "buyer")
    shirts = Goods { ..yarn, garments: 5 }
    expect mill.ship(mill, "A", yarn).text_at("field") == "receiver_id"
    expect mill.ship(sewing, "A", Goods { ..yarn, grams: 0 }).text_at("field") == "grams"
    expect mill.ship(sewing, "A", shirts).text_at("field") == "garments"
    expect brand.receive(mill, "A", shirts).text_at("field") == "garments"
    expect sewing.ship(brand, "A", yarn).text_at("field") == "garments"
    expect sewing.receive(brand, "A", yarn).text_at("field") == "sender_id"
    expect brand.ship(sewing, "A", yarn).status() == 403

    good = `{"receiver_id":2,"reference":"A","shipped_at":"2026-02-01T00:00:00Z","grams":10,`
      + `"certified_percent":50,"loss_percent":5}`
    for (from, to, field) in [
      (`id":2`, `id":99`, "receiver_id"),
      ("2026", "2028", "shipped_at"),
      ("2026-02-01T00:00:00Z", "0000-01-01T00:00:00+00:01", "shipped_at"),
      (":50", ":100.01", "certified_percent"),
      (":50", ":50.001", "certified_percent"),
      (":5}", ":100}", "loss_percent"),
      (":5}", ":-1}", "loss_percent"),
    ] {
      expect mill.client.post("/shipments", good.replace(from, to)).text_at("field") == field
    }

    uncounted = `{"sender_id":2,"reference":"A","received_at":"2026-02-01T00:00:00Z","grams":1,"certified_percent":5}`
    expect brand.client.post("/receipts", uncounted).text_at("field") == "garments"
    expect brand.client.post("/receipts", uncounted.replace("2026", "2028")).text_at("field")
      == "received_at"

    expect auditor().post("/shipments", good).status() == 403
    expect auditor().get("/transfers").int_at("items.size") == 0
    expect mill.client.post("/shipments", good).status() == 201

    earliest = good.replace("2026-02", "0000-01").replace(`"A"`, `"B"`)
    expect mill.client.post("/shipments", earliest).text_at("shipment.happened_at")
      == "0000-01-01T00:00:00.000Z"
  })
}

test "a reference can be in any script, but can't have a character that can't be seen" {
  with_server(() => {
    (sewing, brand) = (add_party("Sewing", "sewing"), add_party("Brand", "buyer"))
    shirts = Goods { ..yarn, garments: 1000 }
    for unseen in "\u{200b}\u{ad}\u{feff}\u{fe0f}\u{3164}\t\n\r\u{85}\u{2028}\u{2029}\u{0}".chars {
      for reference in ["INV-7{unseen}", "INV{unseen}-7", "{unseen}INV-7"] {
        expect scenes.faulty_field(sewing.ship(brand, reference, shirts)) == "reference"
        expect scenes.faulty_field(brand.receive(sewing, reference, shirts)) == "reference"
      }
    }

    for reference in ["发票-7", "INV 7", "চালান-৭", "فاتورة ٧"] {
      expect sewing.ship(brand, reference, shirts).status() == 201
      expect brand.receive(sewing, reference, shirts).text_at("status") == "confirmed"
    }
  })
}

const unseen_reference: List<Sql> = [
  "insert into site (name, kind) values ('Sewing', 'sewing'), ('Brand', 'buyer')",
  "insert into transfer (sender_id, receiver_id, reference) values (1, 2, 'INV-7' || chr(8203))",
  """
    insert into declaration
      (transfer_id, side, happened_at, grams, certified_percent, loss_percent, garments, declared_by)
    values (1, 'shipment', now(), 1000, 100, 0, 10, 1)
    """,
]

test "a shipment that was saved with such a character is listed and counted, and can be voided" {
  scenes.with_saved_books(unseen_reference, () => {
    for path in ["/transfers", "/deliveries"] {
      expect auditor().get(path).text_at("items.0.reference") == "INV-7\u{200b}"
    }

    expect scenes.column("claimed_garments") == [10, 0]
    expect scenes.void(1).text_at("status") == "void"
    expect scenes.column("claimed_garments") == [0, 0]
  })
}

test "when both sides declare twice at once, there's one confirmed transfer" {
  with_server(() => {
    (spinner, mill) = (add_party("Spinner", "spinner"), add_party("Mill", "mill"))
    statuses = tasks.map_index(4, i => {
      (if i % 2 == 0 {
        spinner.ship(mill, "A", yarn)
      } else {
        mill.receive(spinner, "A", yarn)
      }).status()
    })

    expect statuses.sorted() == [201, 201, 409, 409]

    listed = auditor().get("/transfers")
    expect listed.int_at("items.size") == 1 and listed.text_at("items.0.status") == "confirmed"
  })
}

test "a retry doesn't declare twice, even if a reply is lost" {
  with_server(() => {
    (spinner, mill) = (add_party("Spinner", "spinner"), add_party("Mill", "mill"))
    retrying = scenes.Party {
      ..spinner,
      client: spinner.client.with_header("idempotency-key", "k"),
    }

    _ = simulate(only: [:lost_reply], () => retrying.ship(mill, "A", yarn))
    expect retrying.ship(mill, "A", yarn).status() == 201
    expect auditor().get("/transfers").int_at("items.size") == 1
  })
}

// The control characters, the separators of lines and paragraphs, and Unicode's list of
// Default_Ignorable_Code_Point.
fn is_listed_as_unseen(code: Int) -> Bool {
  code is 0..=0x1f | 0x7f..=0x9f | 0x2028 | 0x2029
    or code is 0xad | 0x34f | 0x61c | 0x115f | 0x1160 | 0x17b4 | 0x17b5 | 0x180b..=0x180f
    or code is 0x200b..=0x200f | 0x202a..=0x202e | 0x2060..=0x206f | 0x3164 | 0xfe00..=0xfe0f
    or code is 0xfeff | 0xffa0 | 0xfff0..=0xfff8 | 0x1bca0..=0x1bca3 | 0x1d173..=0x1d17a
    or code is 0xe0000..=0xe0fff
}

test "of every character, a reference is refused for just those that can't be seen" {
  set_time_limit(5m)
  shipment = `,"receiver_id":2,"shipped_at":"2026-02-01T00:00:00Z","loss_percent":0}`
  receipt = `,"sender_id":1,"received_at":"2026-02-01T00:00:00Z"}`
  for code in 0..=0x10ffff {
    reference = json.quote("A{Char.of(u32(code)) else continue}7")
    start = `{"grams":1,"certified_percent":1,"reference":` + reference
    expect (json.try_decode<NewShipment>(start + shipment) is none) == is_listed_as_unseen(code)
    expect (json.try_decode<NewReceipt>(start + receipt) is none) == is_listed_as_unseen(code)
  }
}
