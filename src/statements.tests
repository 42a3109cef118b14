import keys { KeyChecks }
import server/scenarios { day }
import ./harbour {
  arrive, arrive_stocked, at_locker, end_stay, line, officer, person, refusal, rule_on, skip, wine,
  with_categories,
}

with scenarios
with Keys, KeyChecks = harbour.test_keys()

test "what may be released follows the crew, the departure and the office's table" {
  with_categories(() => {
    tern = arrive("Tern")
    _ = tern.declare([line(wine, 20_000)])
    expect tern.figure("may_release") == 0

    ann = tern.board(person("ann")).int_at("id")
    _ = tern.board(person("bo", "guest").put("first_day", "2027-03-09"))
    _ = tern.board(person("cy", "child"))
    expect tern.figure("earned") == 500 and tern.figure("may_release") == 10 * 500 + 2 * 750

    _ = tern.depart_on("2027-03-08")
    expect tern.figure("may_release") == 8 * 500
    _ = end_stay(tern.captain, ann, "2027-03-06")
    expect tern.figure("may_release") == 6 * 500

    _ = harbour.put_rate(wine, "2027-03-05", harbour.terms(100, guest: 750))
    expect tern.figure("may_release") == 4 * 500 + 2 * 100

    _ = tern.replan(officer(), "9999-12-31")
    expect tern.figure("may_release") == 20_000 and tern.figure("should_remain") == 20_000
  })
}

test "a yacht that overstays goes on earning" {
  with_categories(() => {
    tern = arrive("Tern", departs_on: "2027-03-02")
    _ = tern.declare([line(wine, 20_000)])
    _ = tern.board(person("ann"))
    skip(day * 4)
    expect tern.figure("earned") == 5 * 500 and tern.figure("allowance") == 5 * 500
  })
}

test "a person who changes yachts earns each day once" {
  with_categories(() => {
    (tern, skua) = (arrive("Tern"), arrive("Skua"))
    first = tern.board(person("ann")).int_at("id")
    skip(day * 3)
    second = harbour.move_person(first, skua).int_at("id")

    expect tern.captain.get("/stays/{first}/allowance").json_at("lines.0")
      == `{"category_id":1,"base_unit":"ml","earned":1500,"allowance":1500}`
    expect skua.captain.get("/stays/{second}/allowance").json_at("lines.1")
      == `{"category_id":2,"base_unit":"piece","earned":1,"allowance":7}`
    expect tern.captain.get("/stays/{second}/allowance").status() == 404
    expect tern.captain.get("{skua.path}/statement").status() == 404
  })
}

test "a breach ends a yacht's credit, from the unsealing that reports it until that's voided" {
  with_categories(() => {
    (tern, skua) = (arrive_stocked("Tern", arrived_on: "2027-02-27"), arrive_stocked("Skua"))
    _ = tern.unseal(at_locker("aft", new_seal: "B-1"))
    broken = at_locker("aft", new_seal: "B-2").put("breach", true)
    expect refusal(tern.unseal(broken, [line(wine, 1_501)])) == "409 over_allowance"
    expect not tern.is_breached()

    id = tern.unseal(broken, [line(wine, 1_000)]).int_at("id")
    expect tern.is_breached() and not skua.is_breached()
    expect ["allowance", "may_release", "overdrawn"].map(field => tern.figure(field))
      == [6_000, 500, 0]
    expect tern.captain.get("{tern.path}/lockers").json_at("lockers.0.breaches") == "[{id}]"
    expect refusal(tern.unseal(at_locker("fore"), [line(wine, 501)])) == "409 over_allowance"

    _ = rule_on(id, "void")
    expect not tern.is_breached() and tern.figure("may_release") == 6_000
    expect tern.lockers() == ["aft: B-1"]
  })
}

test "a yacht that drew ahead can still report a breach, and draws again once it has caught up" {
  with_categories(() => {
    tern = arrive_stocked("Tern")
    _ = tern.release([line(wine, 1_200)])
    expect tern.unseal(at_locker("aft").put("breach", true), [line(wine, 0)]).status() == 201
    expect tern.figure("may_release") == 0 and tern.figure("overdrawn") == 0

    skip(day * 2)
    expect tern.figure("may_release") == 300 and tern.release([line(wine, 300)]).status() == 201
  })
}

test "a yacht that will earn less than it has drawn is overdrawn" {
  with_categories(() => {
    tern = arrive_stocked("Tern")
    _ = tern.release([line(wine, 5_000)])
    expect tern.figure("overdrawn") == 0
    _ = tern.depart_on("2027-03-02")
    expect tern.figure("overdrawn") == 4_000
  })
}
