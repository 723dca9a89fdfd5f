import keys
import server/scenarios { anonymous }
import ./scenes { auditor, with_server }

with scenarios
with Keys, keys.KeyChecks = scenes.test_keys()

test "an auditor adds sites, and each has a name of its own" {
  with_server(() => {
    id = scenes.add_site("Tirupur Spinning", "spinner")
    listed = auditor().get("/sites")
    expect listed.json_at("items")
      == "[\{\"id\":{id},\"name\":\"Tirupur Spinning\",\"kind\":\"spinner\"}]"
    expect auditor().post("/sites", `{"name":"Tirupur Spinning","kind":"mill"}`).status() == 409
    expect auditor().post("/sites", `{"name":"Tirupur Spinning ","kind":"mill"}`).status() == 400
    expect auditor().post("/sites", `{"name":"Tirupur Spinning\u00a0","kind":"mill"}`).status()
      == 400
    expect auditor().post("/sites", `{"name":"","kind":"mill"}`).status() == 400
    expect auditor().post("/sites", `{"name":"Dye House","kind":"dyer"}`).status() == 400
    expect anonymous().get("/sites").status() == 401
  })
}
