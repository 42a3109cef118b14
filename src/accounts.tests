import keys { KeyChecks }
import server/scenarios
import ./harbour { admin, enrol, with_server }

with scenarios
with Keys, KeyChecks = harbour.test_keys()

test "only an admin hands out tokens, and a new token ends the last one" {
  with_server(() => {
    ann = enrol("ann", "officer")
    expect ann.client.post("/accounts/{ann.id}/token", "").status() == 403
    expect admin().post("/accounts/{ann.id}/token", "").status() == 201
    expect ann.client.post("/accounts/{ann.id}/token", "").status() == 401
  })
}

test "an officer lists the accounts until their token is revoked" {
  with_server(() => {
    (ann, bo) = (enrol("ann", "officer"), enrol("bo", "captain"))
    expect bo.client.get("/accounts").status() == 403
    expect ann.client.get("/accounts").json_at("items.2") == `{"id":3,"name":"bo","role":"captain"}`

    expect ann.client.delete("/accounts/{bo.id}/token").status() == 403
    expect admin().delete("/accounts/{ann.id}/token").status() == 204
    expect ann.client.get("/accounts").status() == 401
  })
}

test "an account, a category, a yacht and a person each have a name of 1 to 100 characters" {
  (size, status) = each((0, 400), (100, 201), (101, 400))
  with_server(() => {
    (name, tern) = ("é".repeat(size), harbour.arrive("Tern"))
    (named, paper) =
      (json.object().put("name", name), json.object().put("country", "GBR").put("number", "1"))
    visit = json.object().put("yacht", name).object("registration", paper).put("captain_id", 2)
    for reply in [
      admin().post("/accounts", named.put("role", "captain").finish()),
      harbour.post_category(name, :ml, harbour.terms(1)),
      harbour.open_visit(visit.put("departs_on", "2027-03-10")),
      tern.board(named.object("passport", paper).put("capacity", "crew")),
    ] {
      expect reply.status() == status
    }
  })
}
