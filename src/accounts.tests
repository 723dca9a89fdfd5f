import keys
import tasks
import server/scenarios { Reply, TestClient, wait }
import ./scenes { Goods, auditor, on, with_server }

with scenarios
with Keys, keys.KeyChecks = scenes.test_keys()

test "a new token ends the last one, and so does revoking it" {
  with_server(() => {
    id = scenes.add_account("ann", scenes.add_site("Mill", "mill"))
    first = scenes.sign_in("ann", id)
    expect first.get("/sites").status() == 200

    second = scenes.sign_in("ann", id)
    expect first.get("/sites").status() == 401 and second.get("/sites").status() == 200
    expect auditor().delete("/accounts/{id}/token").status() == 204
    expect second.get("/sites").status() == 401

    expect auditor().post("/accounts/99/token", "").status() == 404
    expect auditor().post("/accounts/1/token", "").status() == 409
    expect auditor().delete("/accounts/1/token").status() == 409
  })
}

// The request begins while the client's token is good, and `end_token` runs before it's all sent.
// The library signs a request in again only if it takes over 3 s.
fn held_open(client: TestClient, send: fn(TestClient) -> Reply, end_token: fn()) -> Reply {
  replies = tasks.map_index(2, i => {
    if i == 0 { return some(send(client.with_slow_body(2s))) }
    wait(1s)
    end_token()
    none
  })

  replies[0] else panic("the first task has a reply")
}

test "an auditor can't undo their own revocation with a request that they had begun" {
  with_server(() => {
    id = auditor().post("/accounts", `{"name":"eve","role":"auditor"}`).int_at("id")
    reply = held_open(
      scenes.sign_in("eve", id),
      eve => eve.post("/accounts/{id}/token", "\{          }"),
      () => {
        expect auditor().delete("/accounts/{id}/token").status() == 204
      },
    )
    expect reply.status() == 401
  })
}

test "an auditor who asks for a new token just as theirs is revoked is left with none" {
  with_server(() => {
    id = auditor().post("/accounts", `{"name":"eve","role":"auditor"}`).int_at("id")
    (eve, path) = (scenes.sign_in("eve", id), "/accounts/{id}/token")
    replies = simulate(only: [], () => tasks.map_index(2, i => {
      if i == 0 { auditor().delete(path) } else { eve.post(path, "") }
    }))

    expect replies[0].status() == 204 and replies[1].status() is 403 | 401
    expect eve.get("/sites").status() == 401
  })
}

// A request to each route that writes, which works in the scene below.
const writes: List<(Text, Text, Text)> = [
  ("POST", "/sites", `{"name":"Gin","kind":"gin"}`),
  ("POST", "/accounts", `{"name":"bo","role":"auditor"}`),
  ("POST", "/accounts/2/token", "\{  }"),
  ("DELETE", "/accounts/2/token", "\{  }"),
  (
    "POST",
    "/certificates",
    `{"number":"B","site_id":1,"grams":1,"available_at":"2026-02-01T00:00:00Z"}`,
  ),
  ("POST", "/certificates/1/withdrawal", `{"reason":"Forged"}`),
  ("POST", "/transfers/1/rulings", `{"certified_grams":1,"reason":"Weighed"}`),
  ("POST", "/loss-floors", `{"shipment_id":1,"loss_percent":5,"reason":"Surveyed"}`),
  ("POST", "/loss-floors/1/withdrawal", `{"reason":"Too high"}`),
  ("POST", "/declarations/1/void", `{"reason":"Mistyped"}`),
  (
    "POST",
    "/shipments",
    `{"receiver_id":2,"reference":"B","shipped_at":"2026-02-01T00:00:00Z","grams":1,"certified_percent":5,"loss_percent":0}`,
  ),
  (
    "POST",
    "/receipts",
    `{"sender_id":2,"reference":"B","received_at":"2026-02-01T00:00:00Z","grams":1,"certified_percent":5}`,
  ),
]

test "no write is saved once its token has been revoked or replaced" {
  set_time_limit(5m)
  method_that_ends_it = each("DELETE", "POST")
  with_server(() => {
    (spinner, mill) = (scenes.add_party("Spinner", "spinner"), scenes.add_party("Mill", "mill"))
    _ = scenes.certify("A", spinner.id, 1000, on("02-01"))
    _ = spinner.ship(mill, "A", Goods { at: on("02-02"), grams: 1000 })
    _ = mill.receive(spinner, "A", Goods { at: on("02-03"), grams: 900 })
    declarer = scenes.add_account("ann", spinner.id)
    staff = auditor().post("/accounts", `{"name":"eve","role":"auditor"}`).int_at("id")

    for (method, path, body) in writes {
      id = if path is "/shipments" | "/receipts" { declarer } else { staff }
      late = held_open(
        scenes.sign_in("leaver", id),
        client => client.call(method, path, body),
        () => {
          expect auditor().call(method_that_ends_it, "/accounts/{id}/token", "").status() < 300
        },
      )
      expect late.status() == 401

      // It's just as slow with a token that stays good, and then it's saved for the first time.
      needs_admin = method == "POST" and path.starts_with("/accounts")
      expect held_open(
        if needs_admin { auditor() } else { scenes.sign_in("stayer", id) },
        client => client.call(method, path, body),
        () => {},
      ).status() < 300
    }
  })
}

test "a site can't add sites or manage accounts" {
  with_server(() => {
    mill = scenes.add_party("Mill", "mill").client
    expect mill.post("/sites", `{"name":"Gin","kind":"gin"}`).status() == 403
    expect mill.post("/accounts", `{"name":"eve","role":"auditor"}`).status() == 403
    expect mill.post("/accounts/2/token", "").status() == 403
    expect mill.get("/accounts").status() == 403

    id = auditor().post("/accounts", `{"name":"bo","role":"auditor"}`).int_at("id")
    expect scenes.sign_in("bo", id).get("/accounts").int_at("items.size") == 3
  })
}

test "only the admin adds accounts and issues tokens, but any auditor lists and revokes them" {
  with_server(() => {
    spinner_id = scenes.add_account("ann", scenes.add_site("Spinner", "spinner"))
    own_id = scenes.add_auditor("eve")
    (spinner, eve) = (scenes.sign_in("ann", spinner_id), scenes.sign_in("eve", own_id))

    for id in [spinner_id, own_id, 1, 99] {
      expect eve.post("/accounts/{id}/token", "").status() == 403
    }

    for body in [
      `{"name":"bo","role":"auditor"}`,
      `{"name":"bo","role":"site","site_id":1}`,
      `{"name":"ann"}`,
    ] {
      expect eve.post("/accounts", body).status() == 403
    }

    expect spinner.get("/sites").status() == 200
    expect eve.get("/accounts").int_at("items.size") == 3
    expect eve.delete("/accounts/{spinner_id}/token").status() == 204
    expect spinner.get("/sites").status() == 401
    expect scenes.sign_in("ann", spinner_id).get("/sites").status() == 200
  })
}

test "a site's account names a site, and an auditor's doesn't" {
  with_server(() => {
    _ = scenes.add_site("Mill", "mill")
    for body in [
      `{"name":"ann","role":"site"}`,
      `{"name":"ann","role":"site","site_id":99}`,
      `{"name":"ann","role":"auditor","site_id":1}`,
    ] {
      reply = auditor().post("/accounts", body)
      expect reply.status() == 400 and reply.text_at("field") == "site_id"
    }

    expect auditor().post("/accounts", `{"name":"admin","role":"auditor"}`).status() == 409
  })
}
