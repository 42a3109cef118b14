import keys { KeyChecks }
import tasks
import server/scenarios { day }
import ./harbour {
  already_aboard, already_aboard_in, arrive, arrive_stocked, count, end_stay, line, move_person,
  officer, person, refusal, skip, wine, with_server,
}

with scenarios
with Keys, KeyChecks = harbour.test_keys()

test "a person is aboard one yacht a day, however their passport is spelled" {
  with_server(() => {
    (tern, skua) = (arrive("Tern"), arrive("Skua", departs_on: "2031-01-01"))
    id = tern.board(person("AB12")).int_at("id")
    expect refusal(tern.board(person("AB12", "guest"))) == "409 already_aboard"
    expect refusal(skua.board(person("ab 1-2").put("first_day", "2031-01-01")))
      == "409 already_aboard"

    expect end_stay(tern.captain, id, "2027-03-04").status() == 200
    expect refusal(skua.board(person("AB12").put("first_day", "2027-03-04")))
      == "409 already_aboard"
    expect skua.board(person("AB12").put("first_day", "2027-03-05")).status() == 201

    expect refusal(end_stay(tern.captain, id, "2027-03-05")) == "409 already_aboard"
    expect refusal(tern.captain.put("/stays/{id}/last-day", `{"last_day":null}`))
      == "409 already_aboard"
    expect tern.captain.get("{tern.path}/stays").text_at("items.0.last_day") == "2027-03-04"
  })
}

test "a passport is its country and its number, which can't have a no-break space" {
  with_server(() => {
    (tern, skua) = (arrive("Tern"), arrive("Skua"))
    _ = tern.board(person("AB12"))
    expect refusal(skua.board(person("ab-12", country: "gbr"))) == "409 already_aboard"
    expect skua.board(person("AB\u{a0}12")).status() == 400
    expect skua.board(person("AB12", country: "FRA")).status() == 201
  })
}

test "when several captains declare one person at once, one of them gets the person" {
  with_server(() => {
    yachts = [arrive("Tern"), arrive("Skua"), arrive("Auk")]
    statuses = tasks.map_index(3, at => yachts[at].board(person("ann")).status())
    expect statuses.sorted() == [201, 409, 409]
  })
}

test "a stay has to begin after the arrival, and end after it begins" {
  with_server(() => {
    tern = arrive("Tern")
    expect refusal(tern.board(person("ann").put("first_day", "2027-02-28"))) == "400 bad_dates"
    expect refusal(tern.board(person("ann").put("last_day", "2027-02-28"))) == "400 bad_dates"

    id = tern.board(person("ann").put("last_day", "9999-12-31")).int_at("id")
    expect refusal(end_stay(tern.captain, id, "2027-02-28")) == "400 bad_dates"
    expect tern.captain.put("/stays/{id}/last-day", `{}`).status() == 400
    expect tern.captain.put("/stays/{id}/last-day", `{"last_day":null}`).json_at("last_day")
      == "null"
  })
}

test "only an officer adds a stay that begins after the yacht should have left" {
  with_server(() => {
    tern = arrive("Tern", departs_on: "2027-03-07")
    guest = person("ann", "guest")
    expect refusal(tern.board(guest.put("first_day", "2027-03-08"))) == "400 bad_dates"
    expect tern.board(guest.put("first_day", "2027-03-07")).status() == 201

    years_ahead = person("bo").put("first_day", "2031-01-01")
    expect refusal(tern.board(years_ahead)) == "400 bad_dates"
    saved = tern.board(years_ahead, by: officer()).int_at("id")

    // A stay that's saved is left alone, and its captain can still end it.
    expect tern.depart_on("2027-03-02").status() == 200
    expect end_stay(tern.captain, saved, "2031-01-09").status() == 200
    expect tern.captain.get("{tern.path}/stays").int_at("items.size") == 2

    skip(day * 4)  // It's 5 March, so the yacht has overstayed.
    expect refusal(tern.board(person("cy").put("first_day", "2027-03-06"))) == "400 bad_dates"
    expect tern.board(person("cy").put("first_day", "2027-03-05")).status() == 201
    expect tern.board(person("di")).status() == 201
  })
}

test "an officer or an admin is told which stay is in the way, and a captain isn't" {
  with_server(() => {
    office = if each(true, false) { officer() } else { harbour.admin() }
    (gull, tern) =
      (arrive("Gull", departs_on: "2027-03-07"), arrive("Tern", departs_on: "2027-03-07"))
    guest = tern.board(person("ann", "guest").put("first_day", "2027-03-07")).int_at("id")
    named = already_aboard_in(guest, tern.id)

    expect gull.board(person("ann")).body == already_aboard
    refused = gull.board(person("ann"), by: office)
    expect refused.status() == 409 and refused.body == named

    until_then = person("ann").put("last_day", "2027-03-06")
    id = gull.board(until_then, by: office).int_at("id")
    extended = end_stay(office, id, "2027-03-07")
    expect extended.status() == 409 and extended.body == named
    expect end_stay(gull.captain, id, "2027-03-07").body == already_aboard

    // Of two, it names the one that begins first, though that was saved second.
    expect tern.board(person("a.n.n"), by: office).body == already_aboard_in(id, gull.id)
  })
}

test "only an officer changes who was aboard on a day that has passed" {
  with_server(() => {
    tern = arrive("Tern")
    id = tern.board(person("ann")).int_at("id")
    skip(day * 4)  // It's 5 March.

    late = person("bo").put("first_day", "2027-03-04")
    expect refusal(tern.board(late)) == "403 day_has_passed"
    expect tern.board(late, by: officer()).status() == 201

    expect refusal(end_stay(tern.captain, id, "2027-03-03")) == "403 day_has_passed"
    expect end_stay(tern.captain, id, "2027-03-04").status() == 200
    expect end_stay(officer(), id, "2027-03-03").status() == 200
    expect refusal(end_stay(tern.captain, id, "2027-03-09")) == "403 day_has_passed"

    expect refusal(tern.captain.delete("/stays/{id}")) == "403 day_has_passed"
    expect officer().delete("/stays/{id}").status() == 204
  })
}

test "a captain can cancel a stay that begins today, and can't reach another yacht's" {
  with_server(() => {
    (tern, skua) = (arrive("Tern"), arrive("Skua"))
    id = tern.board(person("ann")).int_at("id")
    expect skua.captain.get("{tern.path}/stays").status() == 404
    expect tern.board(person("bo"), by: skua.captain).status() == 404
    expect end_stay(skua.captain, id, "2027-03-02").status() == 404
    expect skua.captain.delete("/stays/{id}").status() == 404

    expect tern.captain.delete("/stays/{id}").status() == 204
    expect skua.board(person("ann")).status() == 201
  })
}

test "an officer moves a person, who earns that day on the new yacht" {
  with_server(() => {
    (tern, skua) = (arrive("Tern"), arrive("Skua"))
    id = tern.board(person("ann").put("last_day", "2027-03-08")).int_at("id")
    skip(day * 3)

    expect move_person(id, skua, capacity: "guest", by: tern.captain).status() == 403
    moved = move_person(id, skua, capacity: "guest")
    expect moved.text_at("first_day") == "2027-03-04" and moved.text_at("last_day") == "2027-03-08"
    expect moved.int_at("visit_id") == skua.id and moved.text_at("capacity") == "guest"
    expect tern.captain.get("{tern.path}/stays").text_at("items.0.last_day") == "2027-03-03"
    expect refusal(move_person(id, skua, capacity: "guest")) == "400 bad_dates"

    // Moving back on the same day leaves no day on the second yacht.
    expect move_person(moved.int_at("id"), tern).status() == 201
    expect skua.captain.get("{skua.path}/stays").int_at("items.size") == 0
  })
}

test "a move that's refused leaves the person where they were" {
  with_server(() => {
    tern = arrive("Tern")
    id = tern.board(person("ann")).int_at("id")
    skip(day * 3)
    skua = arrive("Skua")

    expect refusal(move_person(id, skua, first_day: "2027-03-02")) == "400 bad_dates"
    expect refusal(move_person(id, tern)) == "400 same_yacht"
    expect tern.captain.get("{tern.path}/stays").json_at("items.0.last_day") == "null"
  })
}

test "a move can be dated back once the new yacht's arrival has been" {
  harbour.with_categories(() => {
    (tern, skua) = (arrive_stocked("Tern", arrived_on: "2027-02-26"), arrive_stocked("Skua"))
    expect refusal(move_person(1, skua, first_day: "2027-02-27")) == "400 bad_dates"
    _ = skua.move_arrival("2027-02-27")
    expect move_person(1, skua, first_day: "2027-02-27").status() == 201
    expect tern.figure("earned") == 500 and skua.figure("earned") == 2_000

    cleared = skua.clear(count([line(wine, 7_000)]).put("departs_on", "2027-02-28"))
    expect cleared.int_at("lines.0.earned") == 1_000 and cleared.json_at("duty") == "4.00"
    left = skua.captain.get("{skua.path}/stays")
    expect left.int_at("items.size") == 1
    expect ["first_day", "last_day"].map(field => left.text_at("items.0.{field}"))
      == ["2027-02-27", "2027-02-28"]
  })
}
