// Helpers for tests that run the real server beside an empty database, on a simulated network and
// clock. The clock starts on 2027-03-01.
import json
import keys { FakeKeys }
import server/db { Schema }
import server/scenarios { TestClient, as_user }
import server/test_db
import ./database
import ./main

const admin_token: Str = "the admin's token for tests"

// The test database accepts any client, so its password is empty.
pub fn test_keys() -> FakeKeys {
  FakeKeys.with_keys([("DATABASE_URL", "".bytes), ("ADMIN_TOKEN", admin_token.bytes)])
}

pub fn with_server(scene: fn()) { test_db.run(main.main, database.Migrations.steps, scene) }

pub fn with_token(name: Str, token: Str) -> TestClient {
  as_user(name).with_header("authorization", "Bearer {token}")
}

pub fn auditor() -> TestClient { with_token("admin", admin_token) }

pub fn add_site(name: Str, kind: Str) -> Int {
  auditor().post("/sites", json.object().put("name", name).put("kind", kind).finish()).int_at("id")
}

pub fn add_account(name: Str, site_id: Int) -> Int {
  body = json.object().put("name", name).put("role", "site").put("site_id", site_id).finish()
  auditor().post("/accounts", body).int_at("id")
}

pub fn sign_in(name: Str, account_id: Int) -> TestClient {
  with_token(name, auditor().post("/accounts/{account_id}/token", "").text_at("token"))
}

// A site, and someone who works there.
pub data Party { id: Int, client: TestClient }

pub fn add_party(name: Str, kind: Str) -> Party {
  id = add_site(name, kind)
  Party { id, client: sign_in(name, add_account(name, id)) }
}
