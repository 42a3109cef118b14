import json
import keys { KeyChecks }
import server/scenarios { TestClient, day }
import ./harbour {
  admin, arrive, arrive_stocked, at_locker, count, end_stay, enrol, line, officer, rule_on, skip,
  wine, with_categories,
}
import ./packs { Packs }

with scenarios
with Keys, KeyChecks = harbour.test_keys()

// Returns a field of the first yacht in an officer's list, as JSON.
fn first(field: Str) -> Text { officer().get("/in-port").json_at("items.0.{field}") }

test "a yacht that has released nothing needs no call, and nor does an empty one" {
  with_categories(() => {
    _ = (arrive_stocked("Tern"), arrive("Skua"))
    rest = `"departs_on":"2027-03-10","overdue":false,"breached":false,"overdrawn":false}`
    for client in [officer(), admin()] {
      listed = client.get("/in-port")
      expect listed.json_at("items.0") == `{"id":1,"yacht":"Tern","country":"CYM",` + rest
      expect listed.json_at("items.1") == `{"id":2,"yacht":"Skua","country":"CYM",` + rest
    }
  })
}

test "a yacht is overdue once its day has ended on the island" {
  with_categories(() => {
    _ = arrive("Tern", departs_on: "2027-03-01")
    skip(18h)  // It's 2 March in UTC, and 23:00 on the island.
    expect first("overdue") == "false"
    skip(1h)
    expect first("overdue") == "true"
  })
}

test "a yacht that will leave early is overdrawn until enough is put back" {
  with_categories(() => {
    tern = arrive_stocked("Tern")
    _ = tern.release([line(wine, 5_000)])
    expect first("overdrawn") == "false"
    _ = tern.depart_on("2027-03-02")
    expect first("departs_on") == `"2027-03-02"` and first("overdrawn") == "true"

    expect tern.seal(at_locker("aft", new_seal: "A-1"), [line(wine, 3_999)]).status() == 201
    expect first("overdrawn") == "true"
    _ = tern.seal(at_locker("aft", "A-1", "A-2"), [line(wine, 1)])
    expect first("overdrawn") == "false"
  })
}

test "unused beer doesn't make up for overdrawn wine" {
  with_categories(() => {
    beer = harbour.post_category("beer", :ml, harbour.terms(1_000, duty: 1)).int_at("id")
    tern = arrive_stocked("Tern")
    expect tern.declare([Packs { category_id: beer, count: 9_000, unit: :ml }]).status() == 201
    _ = tern.release([line(wine, 5_000)])
    expect first("overdrawn") == "false"
    _ = end_stay(tern.captain, 1, "2027-03-09")
    expect first("overdrawn") == "true"
  })
}

test "a yacht that has lost all of its crew is overdrawn" {
  with_categories(() => {
    tern = arrive_stocked("Tern")
    _ = tern.release([line(wine, 1)])
    _ = tern.captain.delete("/stays/1")
    expect first("overdrawn") == "true"
  })
}

test "a breach is listed until it's voided, and doesn't make a yacht overdrawn" {
  with_categories(() => {
    (tern, _) = (arrive_stocked("Tern"), arrive_stocked("Skua"))
    _ = tern.release([line(wine, 5_000)])
    inspection = tern.unseal(at_locker("aft").put("breach", true)).int_at("id")
    expect first("breached") == "true" and first("overdrawn") == "false"
    expect officer().get("/in-port").json_at("items.1.breached") == "false"

    _ = rule_on(inspection, "void")
    expect first("breached") == "false"
  })
}

test "a captain sees the standing of their own yacht only, and a supplier of none" {
  with_categories(() => {
    (tern, _) = (arrive_stocked("Tern"), arrive_stocked("Skua"))
    _ = tern.release([line(wine, 5_000)])
    _ = tern.unseal(at_locker("aft").put("breach", true))
    _ = tern.depart_on("2027-03-02")
    expect first("breached") == "true" and first("overdrawn") == "true"

    listed = tern.captain.get("/in-port")
    expect listed.json_at("items.0") == officer().get("/in-port").json_at("items.0")
    expect listed.json_at("items.1") == `{"id":2,"yacht":"Skua","country":"CYM"}`

    relief = enrol("relief", "captain")
    _ = officer().put("{tern.path}/captain", json.object().put("captain_id", relief.id).finish())
    expect relief.client.get("/in-port").body == listed.body
    for client in [copy tern.captain, enrol("sam", "supplier").client] {
      expect client.get("/in-port").json_at("items")
        == `[{"id":1,"yacht":"Tern","country":"CYM"},{"id":2,"yacht":"Skua","country":"CYM"}]`
    }
  })
}

// ## Which are due

// Follows a list to its end, and returns the yachts' names on each page.
fn pages(client: TestClient, query: Str) -> List<List<Text>> {
  var found = List<List<Text>>(), after = ""
  loop {
    page = json.parse(client.get("/in-port?{query}&after={after}").body)
    found.push(page.at("items").items().map(item => item.at("yacht").text()))
    after = page.at("next").opt_text() else return found
  }
}

fn due_by(on: Str) -> List<Text> { pages(officer(), "due_by={on}").flat_map(page => page) }

test "due_by lists the yachts that plan to leave on or before a day, in order of id" {
  with_categories(() => {
    _ = (
      arrive("Auk", departs_on: "2027-03-04"),
      arrive("Skua", departs_on: "2027-03-01"),
      arrive("Tern", departs_on: "2027-03-02"),
    )
    expect due_by("2027-02-28") == [] and due_by("2000-01-01") == []
    expect due_by("2027-03-01") == ["Skua"]
    expect officer().get("/in-port?due_by=2027-03-01").json_at("items.0.overdue") == "false"
    expect due_by("2027-03-02") == ["Skua", "Tern"]
    expect due_by("2027-03-04") == ["Auk", "Skua", "Tern"]
    expect due_by("9999-12-31") == ["Auk", "Skua", "Tern"]
    expect pages(officer(), "due_by=2027-03-02&limit=1") == [["Skua"], ["Tern"]]
  })
}

test "a yacht that overstays is due until its departure is put off, and is listed until it's cleared" {
  with_categories(() => {
    tern = arrive_stocked("Tern")
    _ = tern.depart_on("2027-03-01")
    expect tern.release([line(wine, 500)]).status() == 201
    skip(day)
    expect ["departs_on", "overdue", "overdrawn"].map(field => first(field))
      == [`"2027-03-01"`, "true", "false"]
    expect due_by("2027-03-01") == ["Tern"]

    // It goes on earning, so it isn't overdrawn by taking today's allowance too.
    expect tern.release([line(wine, 500)]).status() == 201 and first("overdrawn") == "false"

    _ = tern.replan(officer(), "2027-03-05")
    expect first("overdue") == "false" and due_by("2027-03-04") == []

    expect tern.clear(count([line(wine, 8_000)])).status() == 201
    expect pages(officer(), "") == [[]] and due_by("2027-03-05") == []
  })
}

test "due_by has to be a date from 2000 to 9999" {
  with_categories(() => {
    for wrong in [
      "tomorrow", "2027-02-30", "1999-12-31", "10000-01-01", "2027-03-05T00:00:00Z", "",
    ] {
      expect officer().get("/in-port?due_by={wrong}").status() == 400
    }
  })
}

test "clearing a yacht between two pages neither hides nor repeats another" {
  with_categories(() => {
    (auk, _, _) = (arrive("Auk"), arrive("Skua"), arrive("Tern"))
    path = "/in-port?due_by=2027-03-10&limit=2"
    next = officer().get(path).text_at("next")
    expect auk.clear(count([])).status() == 201

    rest = officer().get("{path}&after={next}")
    expect rest.int_at("items.size") == 1 and rest.text_at("items.0.yacht") == "Tern"
  })
}

test "due_by gives a captain only their own yachts, and is refused to a supplier" {
  with_categories(() => {
    (_, tern, _) = (arrive("Auk"), arrive("Tern"), arrive("Skua"))
    expect pages(tern.captain, "due_by=2027-03-10&limit=1") == [["Tern"]]
    expect pages(tern.captain, "due_by=2027-03-09") == [[]]

    sam = enrol("sam", "supplier").client
    expect sam.get("/in-port?due_by=2027-03-10").status() == 403
    for client in [copy tern.captain, sam] {
      expect pages(client, "limit=2") == [["Auk", "Tern"], ["Skua"]]
    }
  })
}
