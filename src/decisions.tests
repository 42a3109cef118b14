import keys { KeyChecks }
import server/scenarios
import ./harbour { admin, arrive, line, refusal, rule_on, wine, with_categories }

with scenarios
with Keys, KeyChecks = harbour.test_keys()

test "a loss counts once an officer accepts it, and only once" {
  with_categories(() => {
    tern = arrive("Tern")
    _ = tern.declare([line(wine, 9_000)])
    id = tern.report_loss([line(wine, 750)])
    expect tern.figure("should_remain") == 9_000
    expect admin().get("/entries?status=pending").int_at("items.0.id") == id

    expect tern.captain.post("/entries/{id}/accept", "").status() == 403
    expect rule_on(id, "accept").int_at("decided_by") == 1
    expect refusal(rule_on(id, "accept")) == "409 not_pending"
    expect refusal(rule_on(id, "reject")) == "409 not_pending"
    expect tern.figure("should_remain") == 8_250 and tern.figure("books.lost") == 750
  })
}

test "a loss of more than is under seal can only be rejected or withdrawn" {
  with_categories(() => {
    (tern, skua) = (arrive("Tern"), arrive("Skua"))
    _ = tern.declare([line(wine, 500)])
    id = tern.report_loss([line(wine, 501)])
    expect refusal(rule_on(id, "accept")) == "409 not_under_seal"

    expect skua.captain.post("/entries/{id}/reject", "").status() == 404
    expect tern.captain.post("/entries/{id}/reject", "").text_at("status") == "rejected"
    expect refusal(rule_on(id, "accept")) == "409 not_pending"
    expect tern.figure("should_remain") == 500
  })
}
