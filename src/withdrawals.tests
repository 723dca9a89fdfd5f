// Certificates and floors are withdrawn in the same way.
import keys
import server/scenarios
import ./scenes { auditor, faulty_field, on, with_server }

with scenarios
with Keys, keys.KeyChecks = scenes.test_keys()

test "a withdrawal needs a reason and a row that stands, and the first reason is kept" {
  with_server(() => {
    factory = scenes.add_site("Factory", "sewing")
    _ = scenes.certify("TC-1", factory, 1000, on("01-01"))
    _ = scenes.floor_for_site(factory, 20, on("01-01"))

    for (list, noun) in [("/loss-floors", "floor"), ("/certificates", "certificate")] {
      expect auditor().post("{list}/1/withdrawal", `{"reason":"first"}`).status() == 200
      again = auditor().post("{list}/1/withdrawal", `{"reason":"second"}`)
      expect again.status() == 409 and again.text_at("code") == "already_withdrawn"
      expect again.text_at("error") == "That {noun} is already withdrawn."
      expect auditor().get(list).text_at("items.0.withdrawal_reason") == "first"

      expect auditor().post("{list}/99/withdrawal", `{"reason":"first"}`).status() == 404
      for id in [1, 99] {
        expect faulty_field(auditor().post("{list}/{id}/withdrawal", `{"reason":" "}`)) == "reason"
      }
    }
  })
}
