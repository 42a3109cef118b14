import keys { KeyChecks }
import server/scenarios
import ./harbour { enrol, admin, with_server }

with scenarios
with Keys, KeyChecks = harbour.test_keys()

test "only an admin hands out tokens, and a new token ends the last one" {
  with_server(() => {
    ann = enrol("ann", "officer")
    expect ann.client.post("/accounts/{ann.id}/token", "").status() == 403
    expect admin().post("/accounts/{ann.id}/token", "").status() == 201
    expect ann.client.post("/accounts/{ann.id}/token", "").status() == 401
  })
}
