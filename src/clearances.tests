import keys { KeyChecks }
import tasks
import server/scenarios { day }
import ./harbour {
  arrive, arrive_stocked, at_locker, cigars, count, line, officer, person, post_category, put_rate,
  refusal, rule_on, skip, terms, wine, with_categories,
}
import ./packs { Packs }

with scenarios
with Keys, KeyChecks = harbour.test_keys()

test "a yacht that leaves early owes duty on what it didn't earn or lose" {
  with_categories(() => {
    tern = arrive("Tern")
    _ = tern.declare([line(wine, 9_000), line(cigars, 50)])
    _ = tern.board(person("ann"))
    _ = tern.release([line(wine, 5_000)])
    _ = rule_on(tern.report_loss([line(wine, 750)]), "accept")
    _ = put_rate(wine, "2027-03-04", terms(500, duty: 6))
    _ = put_rate(wine, "2027-03-05", terms(500, duty: 99))

    skip(day * 3)
    counted = count([line(wine, 3_000), line(cigars, 49)])
    expect tern.captain.post("{tern.path}/clearance", counted.finish()).status() == 403
    expect tern.captain.get("{tern.path}/clearance").status() == 404

    cleared = tern.clear(counted)
    fields = ["should_remain", "gap", "earned", "may_release", "dutiable"]
    expect fields.map(field => cleared.int_at("lines.0.{field}")) == [3_250, 250, 2_000, 0, 3_250]
    expect fields.map(field => cleared.int_at("lines.1.{field}")) == [50, 1, 4, 3, 0]
    expect cleared.json_at("duty") == "19.50"

    skip(day * 30)
    expect tern.captain.get("{tern.path}/clearance").body == cleared.body
    expect arrive("Skua", departs_on: "2027-12-31").captain.get("{tern.path}/clearance").status()
      == 404
  })
}

test "a yacht that declares too little owes as much as one that declares everything" {
  with_categories(() => {
    for (name, declared, gap) in [("Tern", 5_000, -4_000), ("Skua", 9_000, 0)] {
      yacht = arrive(name)
      _ = yacht.declare([line(wine, declared)])
      _ = yacht.board(person(name))
      _ = yacht.release([line(wine, 5_000)])

      previewed = yacht.preview(count([line(wine, 4_000)]))
      cleared = yacht.clear(count([line(wine, 4_000)]))
      expect (cleared.int_at("lines.0.gap"), cleared.int_at("lines.0.dutiable")) == (gap, 4_500)
      expect cleared.json_at("duty") == "18.00" and previewed.body == cleared.body
    }
  })
}

test "a shortfall adds to the duty, and a surplus takes nothing from it" {
  (released, counted, gap, duty) = each(
    (5_000, 4_001, -1, "18.00"),
    (5_000, 4_000, 0, "18.00"),
    (5_000, 3_000, 1_000, "22.00"),
    (500, 9_500, -1_000, "0.00"),
  )

  with_categories(() => {
    tern = arrive("Tern")
    _ = tern.declare([line(wine, 9_000)])
    _ = tern.board(person("ann"))
    _ = tern.release([line(wine, released)])

    previewed = tern.preview(count([line(wine, counted)]))
    expect previewed.int_at("lines.0.gap") == gap and previewed.json_at("duty") == duty
    expect tern.clear(count([line(wine, counted)])).body == previewed.body
  })
}

test "a clearance needs a full count, a possible day and nothing pending" {
  with_categories(() => {
    (tern, skua) = (arrive("Tern"), arrive("Skua"))
    _ = tern.declare([line(wine, 900)])
    expect refusal(tern.clear(count([]))) == "400 not_counted"
    for bad_day in ["2027-02-28", "2027-03-02"] {
      expect refusal(tern.clear(count([line(wine, 900)]).put("departs_on", bad_day)))
        == "400 bad_dates"
    }

    sent = tern.send(skua.id, [line(wine, 900)]).int_at("id")
    expect refusal(tern.clear(count([line(wine, 900)]))) == "409 pending_entries"
    expect refusal(skua.clear(count([]))) == "409 pending_entries"

    // What was transferred is untaxed on both yachts, and undeclared stores show as a surplus.
    _ = rule_on(sent, "accept")
    expect tern.clear(count([])).json_at("duty") == "0.00"
    cleared = skua.clear(count([line(wine, 900), line(cigars, 5)]))
    expect cleared.json_at("duty") == "0.00" and cleared.int_at("lines.1.gap") == -5
  })
}

test "a yacht can't leave before an officer opened its locker, unless that's voided" {
  with_categories(() => {
    (tern, sam) = (arrive("Tern"), harbour.enrol("sam", "supplier").client)
    _ = tern.declare([line(wine, 9_000)])
    _ = tern.board(person("ann"))
    skip(day * 5)  // It's 6 March.
    unsealed = tern.release([line(wine, 1_000)]).int_at("id")
    _ = tern.deliver([line(wine, 1_000)], by: sam)

    yesterday = count([line(wine, 10_000)]).put("departs_on", "2027-03-05")
    expect refusal(tern.preview(yesterday)) == "400 bad_dates"
    expect refusal(tern.clear(yesterday)) == "400 bad_dates"

    _ = rule_on(unsealed, "void")
    cleared = tern.clear(yesterday)
    expect cleared.status() == 201 and cleared.json_at("duty") == "0.00"
  })
}

// An earlier build didn't save the day of an unsealing, but only its time.
test "the last inspection counts by the island's day, whichever build recorded it" {
  has_day = each(true, false)
  (time, too_early, first_allowed) = each(
    (42h, "2027-03-01", "2027-03-02"),  // It's 23:00 on 2 March, though it's the 3rd in UTC.
    (44h, "2027-03-02", "2027-03-03"),
  )

  with_categories(() => {
    (tern, skua) = (arrive("Tern"), arrive("Skua"))
    _ = tern.inspect()
    skip(time)
    last = tern.inspect().int_at("id")
    if not has_day {
      harbour.commit(["update entry set unsealed_on = null where id = {last}"])
    }

    // None of these matters.
    skip(day * 2)
    _ = skua.inspect()
    _ = rule_on(tern.inspect().int_at("id"), "void")
    _ = tern.declare([line(wine, 2)])
    _ = rule_on(tern.report_loss([line(wine, 1)]), "accept")
    _ = rule_on(tern.send(skua.id, [line(wine, 1)]).int_at("id"), "accept")

    (early, allowed) =
      (count([]).put("departs_on", too_early), count([]).put("departs_on", first_allowed))
    expect refusal(tern.preview(early)) == "400 bad_dates"
    expect refusal(tern.clear(early)) == "400 bad_dates"
    expect tern.preview(allowed).status() == 200 and tern.clear(allowed).status() == 201
  })
}

test "a clearance frees the yacht, and frees its people from the next day" {
  with_categories(() => {
    (tern, skua) = (arrive("Tern"), arrive("Skua"))
    _ = tern.board(person("ann"))
    _ = tern.board(person("bo").put("first_day", "2027-03-03"))
    skip(day * 2)
    expect tern.clear(count([]).put("departs_on", "2027-03-02")).status() == 201

    earlier = person("ann").put("first_day", "2027-03-02")
    expect refusal(skua.board(earlier, by: officer())) == "409 already_aboard"
    expect skua.board(person("ann")).status() == 201 and skua.board(person("bo")).status() == 201
    expect arrive("Tern").id == 3
  })
}

test "a captain can see what leaving on a day would cost" {
  with_categories(() => {
    tern = arrive("Tern")
    _ = tern.declare([line(wine, 9_000)])
    _ = tern.board(person("ann"))
    _ = tern.release([line(wine, 5_000)])

    (path, counted) = ("{tern.path}/clearance/preview", count([line(wine, 4_000)]))
    later = count([line(wine, 4_000)]).put("departs_on", "2027-03-09").finish()
    expect tern.captain.post(path, later).json_at("duty") == "2.00"
    today = tern.captain.post(path, counted.finish())
    expect today.json_at("duty") == "18.00"
    expect arrive("Skua").captain.post(path, later).status() == 404
    expect tern.clear(counted).body == today.body
  })
}

test "no route changes a yacht that has been cleared" {
  with_categories(() => {
    (tern, skua, sam) = (arrive("Tern"), arrive("Skua"), harbour.enrol("sam", "supplier").client)
    (ann, bo) = (tern.board(person("ann")).int_at("id"), skua.board(person("bo")).int_at("id"))
    declared = tern.declare([line(wine, 900)]).int_at("id")
    _ = skua.declare([line(wine, 900)])
    received = skua.send(tern.id, [line(wine, 100)]).int_at("id")
    _ = rule_on(received, "accept")
    cleared = tern.clear(count([line(wine, 0)]))

    one = harbour.goods([line(wine, 1)]).finish()
    for reply in [
      tern.declare([line(wine, 1)]),
      tern.inspect(),
      tern.seal(harbour.at_locker("aft", new_seal: "A-1")),
      tern.send(skua.id, [line(wine, 1)]),
      tern.captain.post("{tern.path}/losses", one),
      tern.depart_on("2027-03-20"),
      officer().put("{tern.path}/captain", `{"captain_id":3}`),
      tern.board(person("cy")),
      harbour.end_stay(officer(), ann, "2027-03-20"),
      officer().delete("/stays/{ann}"),
      harbour.move_person(ann, skua),
      harbour.move_person(bo, tern),
      rule_on(declared, "void"),
      rule_on(received, "void"),
      tern.clear(count([line(wine, 1_000)])),
    ] {
      expect refusal(reply) == "409 cleared"
    }

    for verb in ["accept", "reject"] {
      expect refusal(rule_on(received, verb)) == "409 not_pending"
    }

    expect tern.deliver([line(wine, 1)], by: sam).status() == 404
    expect skua.send(tern.id, [line(wine, 1)]).status() == 404
    expect tern.captain.get("{tern.path}/clearance").body == cleared.body
  })
}

test "a delivery during a clearance is either assessed or refused" {
  with_categories(() => {
    (tern, sam) = (arrive("Tern"), harbour.enrol("sam", "supplier").client)
    _ = tern.declare([line(wine, 1_000)])
    replies = simulate(only: [], () => tasks.map_index(2, at => match at {
      0 => tern.deliver([line(wine, 500)], by: sam)
      else => tern.clear(count([line(wine, 1_000)]))
    }))

    expect (replies[0].status(), replies[1].int_at("lines.0.gap")) is (201, 500) | (404, 0)
    expect tern.captain.get("{tern.path}/clearance").body == replies[1].body
  })
}

test "stores that an officer puts back under seal aren't charged as released" {
  with_categories(() => {
    tern = arrive_stocked("Tern")
    _ = tern.release([line(wine, 5_000)])
    _ = tern.depart_on("2027-03-02")
    expect tern.figure("overdrawn") == 4_000

    aft = at_locker("aft", new_seal: "A-1")
    expect refusal(tern.seal(aft, [line(wine, 5_001)])) == "409 not_released"
    expect refusal(tern.seal(aft, [line(wine, 1), line(cigars, 1)])) == "409 not_released"
    expect tern.seal(aft, [line(wine, 3_750)]).status() == 201
    fields = ["books.released", "should_remain", "overdrawn", "may_release"]
    expect fields.map(field => tern.figure(field)) == [1_250, 7_750, 250, 0]

    expect tern.preview(count([line(wine, 9_000)])).json_at("duty") == "3.00"
    expect tern.preview(count([line(wine, 7_000)])).json_at("duty") == "6.00"
    cleared = tern.clear(count([line(wine, 7_750)]).put("seals", ["A-1"]))
    expect cleared.int_at("lines.0.dutiable") == 750 and cleared.json_at("duty") == "3.00"
  })
}

test "duty is rounded down once for each category, and not for the total" {
  harbour.with_server(() => {
    ids = ["rum", "gin"].map(name => post_category(name, :ml, terms(0, duty: 4.25)).int_at("id"))
    tern = arrive("Tern")
    _ = tern.declare(ids.map(id => line(id, 1_000, :ml)))
    expect tern.preview(count(ids.map(id => line(id, 998, :ml)))).json_at("duty") == "0.00"

    cleared = tern.clear(count(ids.map(id => line(id, 996, :ml))))
    expect ["lines.0.duty", "lines.1.duty", "duty"].map(field => cleared.json_at(field))
      == ["0.01", "0.01", "0.02"]
  })
}

test "packs of any size are released and counted in base units" {
  harbour.with_server(() => {
    tobacco = post_category("tobacco", :g, terms(25, duty: 120)).int_at("id")
    tern = arrive("Tern")
    _ = tern.board(person("ann"))
    _ = tern.declare([Packs { category_id: tobacco, count: 4, size: 0.25, unit: :kg }])
    expect refusal(tern.release([line(tobacco, 251, :g)])) == "409 over_allowance"
    expect tern.release([Packs { category_id: tobacco, count: 5, size: 50, unit: :g }]).status()
      == 201

    cleared = tern.clear(count([Packs { category_id: tobacco, count: 1, size: 0.7, unit: :kg }]))
    expect cleared.int_at("lines.0.gap") == 50 and cleared.int_at("lines.0.dutiable") == 275
    expect cleared.json_at("duty") == "33.00"
  })
}

fn with_seals(seals: List<Text>) -> json.Writer { count([line(wine, 9_000)]).put("seals", seals) }

test "a clearance needs just the seals that the lockers should have" {
  with_categories(() => {
    (tern, skua) = (arrive_stocked("Tern", arrived_on: "2027-02-26"), arrive_stocked("Skua"))
    _ = tern.seal(at_locker("aft", new_seal: "C-1"))
    _ = tern.seal(at_locker("fore", new_seal: "C-2"))
    expect refusal(tern.clear(with_seals(["C-1", "C-2"]).put("departs_on", "2027-02-28")))
      == "400 bad_dates"
    expect tern.clear(with_seals(["C-1", "C-2", "-"])).status() == 400

    none_given = count([line(wine, 9_000)])
    for wrong in [
      none_given,
      with_seals(["C-1"]),
      with_seals(["C-1", "c1"]),
      with_seals(["C-1", "C-2", "C-9"]),
    ] {
      expect refusal(tern.clear(wrong)) == "409 wrong_seal"
      expect tern.preview(wrong).status() == 200
    }

    expect refusal(skua.clear(with_seals(["C-1"]))) == "409 wrong_seal"
    cleared = tern.clear(with_seals(["c2", "C-1"]))
    expect cleared.status() == 201 and cleared.json_at("duty") == "0.00"
    expect refusal(tern.seal(at_locker("bar", new_seal: "C-3"))) == "409 cleared"
    expect tern.lockers() == ["aft: C-1", "fore: C-2"]
    expect refusal(skua.seal(at_locker("aft", new_seal: "C-1"))) == "409 seal_used"
  })
}

test "a clearance's seals are checked last, and a broken one is reported first" {
  with_categories(() => {
    tern = arrive_stocked("Tern")
    _ = tern.seal(at_locker("aft", new_seal: "C-1"))
    _ = tern.seal(at_locker("fore", new_seal: "C-2"))
    pending = tern.report_loss([line(wine, 1)])
    expect refusal(tern.clear(with_seals([]))) == "409 pending_entries"
    _ = rule_on(pending, "reject")
    expect refusal(tern.clear(count([]))) == "400 not_counted"

    // The breach doesn't excuse the other locker, and duty is as it would have been.
    expect tern.unseal(at_locker("aft").put("breach", true)).status() == 201
    expect refusal(tern.clear(with_seals([]))) == "409 wrong_seal"
    expect refusal(tern.clear(with_seals(["C-1", "C-2"]))) == "409 wrong_seal"
    expect tern.clear(with_seals(["C-2", "c.2"])).json_at("duty") == "0.00"
  })
}

// ## The duty that the officer expects

fn expecting(duty: Str, ml: Int) -> json.Writer {
  amount = json.decode<json.RawJson>(duty) catch _ { panic("a duty is a number") }
  count([line(wine, ml)]).put("expected_duty", amount)
}

test "crew who are added after the preview don't lower the duty unseen" {
  with_categories(() => {
    tern = arrive_stocked("Tern")
    expect tern.preview(count([line(wine, 4_000)])).json_at("duty") == "18.00"
    added = List.filled_by(9, n => tern.board(person("hand {n}")).int_at("id"))

    expect refusal(tern.clear(expecting("18.00", 4_000))) == "409 duty_changed"
    expect tern.captain.get(tern.path).json_at("is_cleared") == "false"
    expect tern.captain.get("{tern.path}/stays").body.count(`"last_day":null`) == 10

    for id in added { _ = officer().delete("/stays/{id}") }
    cleared = tern.clear(expecting("18.00", 4_000))
    expect cleared.status() == 201 and cleared.json_at("duty") == "18.00"
  })
}

test "a delivery after the preview doesn't raise the duty unseen" {
  with_categories(() => {
    (tern, sam) = (arrive_stocked("Tern"), harbour.enrol("sam", "supplier").client)
    expect tern.preview(count([line(wine, 9_000)])).json_at("duty") == "0.00"
    _ = tern.deliver([line(wine, 90_000)], by: sam)

    expect refusal(tern.clear(expecting("0", 9_000))) == "409 duty_changed"
    cleared = tern.clear(count([line(wine, 9_000)]))
    expect cleared.status() == 201 and cleared.json_at("duty") == "358.00"
  })
}

test "changes that leave the total alone aren't noticed, and a null expects nothing" {
  with_categories(() => {
    (tern, sam) = (arrive_stocked("Tern"), harbour.enrol("sam", "supplier").client)
    expect tern.preview(count([line(wine, 4_000)])).json_at("duty") == "18.00"
    _ = tern.board(person("hand"))
    _ = tern.deliver([line(wine, 500)], by: sam)

    cleared = tern.clear(expecting("18.00", 4_000))
    expect cleared.status() == 201
    expect cleared.int_at("lines.0.gap") == 5_500 and cleared.int_at("lines.0.earned") == 1_000

    unchecked = arrive_stocked("Skua").clear(expecting("null", 4_000))
    expect unchecked.status() == 201 and unchecked.json_at("duty") == "18.00"
  })
}

test "an expected duty is whole cents, and only a clearance with nothing else wrong compares it" {
  with_categories(() => {
    tern = arrive_stocked("Tern")
    _ = tern.seal(at_locker("aft", new_seal: "S-1"))
    for bad in ["-1", "-0.01", "18.001"] {
      body = expecting(bad, 4_000).put("seals", ["S-1"])
      expect tern.clear(body).status() == 400 and tern.preview(body).status() == 400
    }

    too_low = expecting("17.99", 4_000)
    expect tern.preview(too_low).json_at("duty") == "18.00"
    expect refusal(tern.clear(too_low.put("departs_on", "2027-03-02"))) == "400 bad_dates"
    pending = tern.report_loss([line(wine, 1)])
    expect refusal(tern.clear(too_low)) == "409 pending_entries"
    _ = rule_on(pending, "reject")
    expect refusal(tern.clear(count([]).put("expected_duty", 1))) == "400 not_counted"
    expect refusal(tern.clear(too_low)) == "409 wrong_seal"

    for near in ["17.99", "18.01"] {
      expect refusal(tern.clear(expecting(near, 4_000).put("seals", ["S-1"]))) == "409 duty_changed"
    }

    expect tern.clear(expecting("18", 4_000).put("seals", ["S-1"])).status() == 201
    expect refusal(tern.clear(too_low)) == "409 cleared"
  })
}
