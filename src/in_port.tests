import keys { KeyChecks }
import server/scenarios { TestClient, day }
import ./harbour { admin, arrive, arrive_stocked, enrol, officer, skip, with_categories }

with scenarios
with Keys, KeyChecks = harbour.test_keys()

// Returns a field of the first yacht in an officer's list, as JSON.
fn first(field: Str) -> Text { officer().get("/in-port").json_at("items.0.{field}") }

test "a yacht that has released nothing needs no call, and nor does an empty one" {
  with_categories(() => {
    _ = (arrive_stocked("Tern"), arrive("Skua"))
    for client in [officer(), admin()] {
      listed = client.get("/in-port")
      expect listed.json_at("items.0")
        == `{"id":1,"yacht":"Tern","country":"CYM","departs_on":"2027-03-10","overdue":false}`
      expect listed.json_at("items.1")
        == `{"id":2,"yacht":"Skua","country":"CYM","departs_on":"2027-03-10","overdue":false}`
    }
  })
}

test "a yacht is overdue once its day has ended on the island" {
  with_categories(() => {
    _ = arrive("Tern", "2027-03-01")
    skip(18h)  // It's 2 March in UTC, and 23:00 on the island.
    expect first("overdue") == "false"
    skip(1h)
    expect first("overdue") == "true"
  })
}

test "a captain sees the standing of their own yacht only, and a supplier of none" {
  with_categories(() => {
    (tern, _) = (arrive_stocked("Tern"), arrive_stocked("Skua"))
    listed = tern.captain.get("/in-port")
    expect listed.json_at("items.0") == officer().get("/in-port").json_at("items.0")
    expect listed.json_at("items.1") == `{"id":2,"yacht":"Skua","country":"CYM"}`

    relief = enrol("relief", "captain")
    _ = officer().put("{tern.path}/captain", json.object().put("captain_id", relief.id).finish())
    expect relief.client.get("/in-port").body == listed.body
    for client in [copy tern.captain, enrol("sam", "supplier").client] {
      expect client.get("/in-port").json_at("items")
        == `[{"id":1,"yacht":"Tern","country":"CYM"},{"id":2,"yacht":"Skua","country":"CYM"}]`
    }
  })
}
