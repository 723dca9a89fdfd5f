// Helpers for tests that run the real server beside an empty database, on a simulated network and
// clock. The clock starts on 2027-03-01.
import json
import keys { FakeKeys }
import sql
import time
import server/db { Schema }
import server/scenarios { Reply, TestClient, as_user }
import server/test_db
import ./database
import ./fiber { LossPercent, Percent }
import ./main

const admin_token: Str = "the admin's token for tests"

// The test database accepts any client, so its password is empty.
pub fn test_keys() -> FakeKeys {
  FakeKeys.with_keys([("DATABASE_URL", "".bytes), ("ADMIN_TOKEN", admin_token.bytes)])
}

pub fn with_server(scene: fn()) { test_db.run(main.main, database.Migrations.steps, scene) }

// The server starts on rows that an earlier version saved, before the migration that indexes
// certificates' numbers by their letters and digits.
pub fn with_saved_books(inserts: [Sql], scene: fn()) {
  (steps, index) = (database.Migrations.steps, "certificate_by_number")
  first_new = steps.find_where(step => step.statement().with_placeholders().contains(index))
    else panic("a migration creates that index")
  test_db.run(main.main, steps[..first_new], inserts: inserts, scene)
}

pub fn with_token(name: Str, token: Str) -> TestClient {
  as_user(name).with_header("authorization", "Bearer {token}")
}

pub fn auditor() -> TestClient { with_token("admin", admin_token) }

pub fn add_site(name: Str, kind: Str) -> Int {
  auditor().post("/sites", json.object().put("name", name).put("kind", kind).finish()).int_at("id")
}

pub fn add_account(name: Str, site_id: Int) -> Int {
  body = json.object().put("name", name).put("role", "site").put("site_id", site_id).finish()
  auditor().post("/accounts", body).int_at("id")
}

pub fn add_auditor(name: Str) -> Int {
  body = json.object().put("name", name).put("role", "auditor").finish()
  auditor().post("/accounts", body).int_at("id")
}

pub fn sign_in(name: Str, account_id: Int) -> TestClient {
  with_token(name, auditor().post("/accounts/{account_id}/token", "").text_at("token"))
}

// A site, and someone who works there.
pub data Party { id: Int, client: TestClient }

pub fn add_party(name: Str, kind: Str) -> Party {
  id = add_site(name, kind)
  Party { id, client: sign_in(name, add_account(name, id)) }
}

// Midnight UTC on that day of 2026, as in "01-31". That's well before the clock starts.
pub fn on(date: Str) -> Moment {
  time.parse("2026-{date}T00:00:00Z") else panic("that's a date")
}

pub fn certify(number: Str, site_id: Int, grams: Int, available_at: Moment) -> Reply {
  body = json.object().put("number", number).put("site_id", site_id).put("grams", grams)
  auditor().post("/certificates", body.put("available_at", available_at).finish())
}

pub fn withdraw(certificate_id: Int) -> Reply {
  auditor().post("/certificates/{certificate_id}/withdrawal", `{"reason":"Forged"}`)
}

// An integer field of each item in a list.
fn each_int(list: Reply, field: Str) -> List<Int> {
  List.filled_by(list.int_at("items.size"), i => list.int_at("items.{i}.{field}"))
}

// One column of the balances, by site.
pub fn column(name: Str) -> List<Int> { each_int(auditor().get("/balances"), name) }

// An auditor's copy of each report that there is, to compare before and after a change.
pub fn every_report() -> List<Text> {
  var paths: List<Text> = ["/balances", "/deliveries", "/shortfalls", "/loss-floors/impact"]
  for id in each_int(auditor().get("/sites"), "id") { paths.push("/sites/{id}/ledger") }
  for id in each_int(auditor().get("/certificates"), "id") {
    paths.push("/certificates/{id}/impact")
  }

  paths.map(path => {
    reply = auditor().get(path)
    expect reply.status() == 200
    copy reply.body
  })
}

// Sends the database a statement that no route sends, and fails if that's refused.
pub fn run_sql(statement: Sql) {
  with db.Pool = db.new_pool(), db.Db = test_db.of_scene() {
    _ = db.execute(db.unchecked(statement))
  }
}

pub fn is_refused(statement: Sql) -> Bool {
  run_sql(statement) catch _ { return true }
  false
}

// What one side says about a transfer.
pub data Goods { at: Moment, grams: Int, percent: Percent = 100, garments: Int = 0 }

fn Goods.body(self, reference: Str) -> json.Writer {
  json.object()
    .put("reference", reference)
    .put("grams", @grams)
    .put("certified_percent", @percent)
    .put("garments", @garments)
}

pub fn Party.ship(self, to: Party, reference: Str, goods: Goods, loss: LossPercent = 0) -> Reply {
  body = goods.body(reference).put("receiver_id", to.id).put("shipped_at", goods.at)
  @client.post("/shipments", body.put("loss_percent", loss).finish())
}

pub fn Party.receive(self, from: Party, reference: Str, goods: Goods) -> Reply {
  body = goods.body(reference).put("sender_id", from.id).put("received_at", goods.at)
  @client.post("/receipts", body.finish())
}

// The goods are received as they were declared, on the next day. Returns the transfer's id.
pub fn Party.deliver(self, to: Party, reference: Str, goods: Goods, loss: LossPercent = 0) -> Int {
  expect @ship(to, reference, goods, loss).status() == 201
  receipt = to.receive(self, reference, Goods { ..goods, at: goods.at + 24h })
  expect receipt.status() == 201 and receipt.text_at("status") == "confirmed"
  receipt.int_at("id")
}

pub fn rule(
  transfer_id: Int,
  certified_grams: Int,
  garments: Int = 0,
  shipped_at: Moment? = none,
  received_at: Moment? = none,
) -> Reply {
  var body = json.object().put("certified_grams", certified_grams).put("garments", garments)
  if shipped_at is some(at) { body = body.put("shipped_at", at) }
  if received_at is some(at) { body = body.put("received_at", at) }
  auditor().post("/transfers/{transfer_id}/rulings", body.put("reason", "Weighed again").finish())
}

pub fn void(declaration_id: Int) -> Reply {
  auditor().post("/declarations/{declaration_id}/void", `{"reason":"Mistyped"}`)
}

fn add_floor(take body: json.Writer, loss: LossPercent) -> Reply {
  auditor().post("/loss-floors", body.put("loss_percent", loss).put("reason", "Surveyed").finish())
}

fn period(starts_at: Moment, ends_at: Moment?) -> json.Writer {
  body = json.object().put("starts_at", starts_at)
  if ends_at is some(at) { body.put("ends_at", at) } else { body }
}

pub fn floor_for_kind(
  kind: Str,
  loss: LossPercent,
  starts_at: Moment,
  ends_at: Moment? = none,
) -> Reply {
  add_floor(period(starts_at, ends_at).put("kind", kind), loss)
}

pub fn floor_for_site(
  site_id: Int,
  loss: LossPercent,
  starts_at: Moment,
  ends_at: Moment? = none,
) -> Reply {
  add_floor(period(starts_at, ends_at).put("site_id", site_id), loss)
}

pub fn floor_for_shipment(declaration_id: Int, loss: LossPercent) -> Reply {
  add_floor(json.object().put("shipment_id", declaration_id), loss)
}

pub fn withdraw_floor(floor_id: Int) -> Reply {
  auditor().post("/loss-floors/{floor_id}/withdrawal", `{"reason":"Too high"}`)
}

// The ids of the floors that the client is shown.
pub fn listed_floors(client: TestClient, query: Str = "") -> List<Int> {
  each_int(client.get("/loss-floors{query}"), "id")
}

// The field that a request was refused for.
pub fn faulty_field(reply: Reply) -> Text {
  expect reply.status() == 400
  reply.text_at("field")
}
