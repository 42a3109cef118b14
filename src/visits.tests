import keys { KeyChecks }
import tasks
import server/scenarios
import ./harbour {
  Yacht, arrival, arrive, count, enrol, line, officer, person, refusal, wine, with_categories,
  with_server,
}

with scenarios
with Keys, KeyChecks = harbour.test_keys()

test "an officer opens a visit, and a yacht has one at a time however it's spelled" {
  with_server(() => {
    ann = enrol("ann", "captain")
    body = arrival("Tern 2", ann.id)
    expect harbour.open_visit(body, by: ann.client).status() == 403
    expect harbour.open_visit(body).text_at("arrived_on") == "2027-03-01"
    expect refusal(harbour.open_visit(arrival("tern-2", ann.id))) == "409 already_in_port"
  })
}

test "when several officers open a visit for one yacht at once, one of them does" {
  with_server(() => {
    body = arrival("Tern", enrol("ann", "captain").id)
    statuses = tasks.map_index(3, _ => harbour.open_visit(body).status())
    expect statuses.sorted() == [201, 409, 409]
  })
}

test "a visit needs a captain, and dates that can be true" {
  with_server(() => {
    ann = enrol("ann", "captain")
    for id in [1, 99] {
      expect refusal(harbour.open_visit(arrival("Tern", id))) == "400 not_a_captain"
    }

    for (arrived_on, departs_on, status) in [
      ("2027-03-02", "2027-03-10", 400),
      ("0000-01-01", "2027-03-10", 400),
      ("2027-02-20", "2027-02-28", 400),
      ("2027-02-20", "2027-03-01", 201),
    ] {
      expect harbour.open_visit(arrival("Tern", ann.id, arrived_on, departs_on)).status() == status
    }
  })
}

// Tries to open a visit for the scene's first captain.
fn try_arriving(name: Str, arrived_on: Str, country: Str = "CYM") -> scenarios.Reply {
  harbour.open_visit(arrival(name, 2, arrived_on, country: country))
}

test "a yacht can come back on the day that it left, but not before" {
  with_server(() => {
    tern = arrive("Tern")
    harbour.skip(scenarios.day * 5)  // It's 6 March.
    _ = tern.clear(count([]).put("departs_on", "2027-03-05"))

    expect refusal(try_arriving("Tern", "2027-03-04")) == "400 bad_dates"
    expect try_arriving("Tern", "2027-03-05").status() == 201
  })
}

test "a yacht's visits share no day but the one on which it leaves and comes back" {
  with_server(() => {
    ann = enrol("ann", "captain")
    harbour.skip(scenarios.day * 8)  // It's 9 March.

    for (arrives, leaves) in [(1, 3), (3, 3), (3, 4), (6, 9), (9, 9)] {
      tern = arrive("Tern", arrived_on: "2027-03-0{arrives}", captain: ann)
      for day in 1..=9 {
        expect refusal(try_arriving("Tern", "2027-03-0{day}")) == "409 already_in_port"
      }

      expect tern.clear(count([]).put("departs_on", "2027-03-0{leaves}")).status() == 201
      for day in 1..leaves {
        for name in ["Tern", "t.e.r.n"] {
          expect refusal(try_arriving(name, "2027-03-0{day}")) == "400 bad_dates"
        }
      }
    }

    // Another number, or the same one in another country, is another yacht.
    expect try_arriving("Skua", "2027-03-01").status() == 201
    expect try_arriving("Tern", "2027-03-01", country: "GBR").status() == 201
  })
}

test "a captain moves their own departure, and sees only the names of other yachts" {
  with_server(() => {
    (tern, skua) = (arrive("Tern"), arrive("Skua"))
    expect tern.depart_on("2027-03-04").status() == 200
    expect refusal(tern.depart_on("2027-02-28")) == "400 bad_dates"
    expect skua.captain.put("{tern.path}/departure", `{"departs_on":"2027-03-05"}`).status() == 404
    expect tern.captain.get(tern.path).text_at("departs_on") == "2027-03-04"

    expect skua.captain.get(tern.path).status() == 404
    expect skua.captain.get("/visits").int_at("items.size") == 1
    expect officer().get("/visits").int_at("items.size") == 2

    supplier = enrol("sam", "supplier").client
    expect supplier.get("/visits").status() == 403
    expect supplier.get("/in-port").json_at("items.0") == `{"id":1,"yacht":"Tern","country":"CYM"}`
  })
}

test "only an officer can raise an allowance by putting the departure later" {
  with_categories(() => {
    (tern, skua) = (arrive("Tern", departs_on: "2027-03-07"), arrive("Skua"))
    _ = tern.declare([line(wine, 900_000)])
    _ = tern.board(person("ann"))
    expect tern.figure("may_release") == 3_500
    expect refusal(tern.depart_on("2027-03-08")) == "403 officer_only"
    expect tern.figure("may_release") == 3_500

    expect tern.depart_on("2027-03-07").status() == 200
    expect tern.depart_on("2027-03-04").status() == 200
    expect tern.figure("may_release") == 2_000
    expect refusal(tern.depart_on("2027-03-07")) == "403 officer_only"

    expect tern.replan(officer(), "2027-03-14").status() == 200
    expect tern.figure("may_release") == 7_000
    expect tern.replan(skua.captain, "2027-03-21").status() == 404
  })
}

test "a captain who is replaced loses the visit" {
  with_server(() => {
    (tern, relief) = (arrive("Tern"), enrol("relief", "captain"))
    body = json.object().put("captain_id", relief.id).finish()
    expect tern.captain.put("{tern.path}/captain", body).status() == 403
    expect officer().put("{tern.path}/captain", body).status() == 200
    expect relief.client.get(tern.path).status() == 200
    expect tern.captain.get(tern.path).status() == 404
  })
}

// ## Correcting an arrival

test "an officer puts back a forgotten day of arrival, and then adds its people's days" {
  with_categories(() => {
    (tern, counted) = (arrive("Tern"), count([line(wine, 7_000)]))
    _ = tern.board(person("ann"))
    _ = tern.declare([line(wine, 9_000)])
    expect tern.preview(counted).json_at("duty") == "6.00"

    expect tern.move_arrival("2027-02-26", tern.captain).status() == 403
    moved = tern.move_arrival("2027-02-26")
    expect moved.status() == 200 and moved.text_at("arrived_on") == "2027-02-26"
    expect tern.captain.get(tern.path).body == moved.body and tern.figure("earned") == 500

    earlier = person("ann").put("first_day", "2027-02-26").put("last_day", "2027-02-28")
    expect refusal(tern.board(earlier)) == "403 day_has_passed"
    expect tern.board(earlier, by: officer()).status() == 201
    expect tern.figure("earned") == 2_000 and tern.preview(counted).json_at("duty") == "0.00"

    expect tern.move_arrival("2027-02-26").status() == 200
    expect refusal(tern.move_arrival("2027-02-27")) == "400 bad_dates"
    expect tern.move_arrival("1999-12-31").status() == 400
    expect officer().put("/visits/9/arrival", `{"arrived_on":"2027-02-26"}`).status() == 404
  })
}

test "an arrival can be moved back to the yacht's last departure, and not once it's cleared" {
  with_categories(() => {
    past = harbour.arrive_stocked("Tern", arrived_on: "2027-02-24")
    _ = past.clear(count([line(wine, 9_000)]).put("departs_on", "2027-02-27"))
    tern = arrive("Tern")
    expect refusal(tern.move_arrival("2027-02-26")) == "400 bad_dates"
    expect tern.move_arrival("2027-02-27").status() == 200

    for day in ["2027-02-23", "2027-02-24", "2027-03-02"] {
      expect refusal(past.move_arrival(day)) == "409 cleared"
    }
  })
}

test "an arrival can move to just the days from the yacht's latest departure to the saved one" {
  departures: List<Int> = each([], [2], [2, 4], [4, 4], [2, 6])
  with_server(() => {
    ann = enrol("ann", "captain")
    harbour.skip(scenarios.day * 7)  // It's 8 March.

    // The last two are other yachts, which leave later and don't matter.
    var reports = List<(Yacht, Text)>()
    for (name, country, day) in departures.map(day => ("t.e.r.n", "CYM", day))
        + [("Skua", "CYM", 7), ("Tern", "GBR", 7)] {
      past = Yacht(try_arriving(name, "2027-03-0{day}", country).int_at("id"), ann.client)
      reports.push((past, past.clear(count([]).put("departs_on", "2027-03-0{day}")).body))
    }

    tern = arrive("Tern", arrived_on: "2027-03-06", captain: ann)
    var saved = 6
    for day in [9, 7, 6, 5, 6, 4, 3, 2, 1, 2] {
      reply = tern.move_arrival("2027-03-0{day}")
      if day <= saved and departures.all(left => left <= day) {
        expect reply.status() == 200
        saved = day
      } else {
        expect refusal(reply) == "400 bad_dates"
      }

      expect tern.captain.get(tern.path).text_at("arrived_on") == "2027-03-0{saved}"
    }

    for (past, report) in reports {
      expect past.captain.get("{past.path}/clearance").body == report
    }
  })
}
