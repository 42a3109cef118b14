import keys { KeyChecks }
import server/scenarios { anonymous }
import ./harbour { enrol, admin, refusal, with_server }

with scenarios
with Keys, KeyChecks = harbour.test_keys()

test "only an admin adds a category, and each has its own name" {
  with_server(() => {
    wine = `{"name":"wine","base_unit":"ml"}`
    expect anonymous().post("/categories", wine).status() == 401
    for role in ["supplier", "captain", "officer"] {
      expect enrol(role, role).client.post("/categories", wine).status() == 403
    }

    expect admin().post("/categories", wine).text_at("base_unit") == "ml"
    expect refusal(admin().post("/categories", wine)) == "409 name_taken"
  })
}
