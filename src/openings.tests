import keys { KeyChecks }
import tasks
import server/scenarios
import ./harbour {
  arrive, arrive_stocked, at_locker, cigars, count, goods, line, officer, person, refusal, rule_on,
  sealed, wine, with_categories,
}

with scenarios
with Keys, KeyChecks = harbour.test_keys()

// ## Unsealings

test "an officer releases up to the allowance, and no more than is under seal" {
  with_categories(() => {
    tern = arrive("Tern")
    _ = tern.declare([line(wine, 9_000), line(cigars, 4)])
    _ = tern.board(person("ann"))

    body = goods([line(wine, 3_000)]).put("locker", "aft").put("new_seal", "S-77").finish()
    expect tern.captain.post("{tern.path}/unsealings", body).status() == 403
    expect officer().post("{tern.path}/unsealings", body).text_at("new_seal") == "S-77"
    expect tern.unseal(at_locker("aft", found: "S-77")).status() == 201

    expect refusal(tern.release([line(wine, 2_000), line(wine, 1)])) == "409 over_allowance"
    expect refusal(tern.release([line(wine, 2_000), line(cigars, 5)])) == "409 not_under_seal"
    expect tern.figure("may_release") == 2_000 and tern.figure("should_remain") == 6_000
    expect tern.release([line(wine, 2_000), line(cigars, 4)]).status() == 201

    // An earlier departure leaves the yacht overdrawn, but its locker can still be inspected.
    _ = tern.depart_on("2027-03-02")
    expect tern.figure("may_release") == 0
    expect tern.inspect().status() == 201
  })
}

test "officers who unseal at once share one allowance" {
  with_categories(() => {
    tern = arrive("Tern")
    _ = tern.declare([line(wine, 9_000)])
    _ = tern.board(person("ann"))
    statuses = tasks.map_index(4, _ => tern.release([line(wine, 2_000)]).status())
    expect statuses.sorted() == [201, 201, 409, 409]
    expect sealed(tern.id) == 5_000
  })
}

// ## Sealings

test "an officer seals lockers, each with a number of its own" {
  with_categories(() => {
    (tern, skua) = (arrive_stocked("Tern"), arrive_stocked("Skua"))
    before = tern.captain.get("{tern.path}/statement").body
    sealed = tern.seal(at_locker("aft", new_seal: "A-1").put("note", "On arrival"))
    expect ["kind", "status", "note"].map(field => sealed.text_at(field))
      == ["sealing", "accepted", "On arrival"]
    expect tern.seal(at_locker("fore", new_seal: "A-2")).status() == 201
    expect tern.captain.get("{tern.path}/lockers").json_at("lockers")
      == `[{"locker":"aft","seal":"A-1","breaches":[]},{"locker":"fore","seal":"A-2","breaches":[]}]`
    expect tern.captain.get("{tern.path}/statement").body == before

    for yacht in [tern, skua] {
      expect refusal(yacht.seal(at_locker("bar", new_seal: "a 1"))) == "409 seal_used"
    }

    for bad in [
      at_locker(" ", new_seal: "A-3"),
      at_locker("bar", new_seal: "-"),
      at_locker("bar"),
    ] {
      expect tern.seal(bad).status() == 400
    }

    bar = at_locker("bar", new_seal: "A-3").finish()
    expect tern.captain.post("{tern.path}/sealings", bar).status() == 403
  })
}

test "an unsealing cuts a sealing's seal, and voiding it brings that back" {
  with_categories(() => {
    (tern, litre) = (arrive_stocked("Tern"), [line(wine, 1_000)])
    _ = tern.seal(at_locker("aft", new_seal: "A-1"))
    _ = tern.seal(at_locker("fore", new_seal: "A-2"))
    for found in [some("A-2"), none] {
      expect refusal(tern.unseal(at_locker("AFT", found, "A-3"), litre)) == "409 wrong_seal"
      expect tern.lockers() == ["aft: A-1", "fore: A-2"] and tern.figure("may_release") == 5_000
    }

    id = tern.unseal(at_locker("AFT", "a1", "A-3"), litre).int_at("id")
    expect tern.lockers() == ["aft: A-3", "fore: A-2"] and tern.figure("may_release") == 4_000
    _ = rule_on(id, "void")
    expect tern.lockers() == ["aft: A-1", "fore: A-2"] and tern.figure("may_release") == 5_000
    expect tern.unseal(at_locker("AFT", "a1", "A-3"), litre).status() == 201

    _ = tern.unseal(at_locker("fore", found: "A-2"))
    expect tern.lockers() == ["aft: A-3", "fore: none"]
    expect refusal(tern.seal(at_locker("fore", new_seal: "A-2"))) == "409 seal_used"
  })
}

test "a sealing is checked as an unsealing is, and can report a breach" {
  with_categories(() => {
    (tern, too_much) = (arrive_stocked("Tern"), [line(wine, 1)])
    _ = tern.seal(at_locker("aft", new_seal: "A-1"))
    expect refusal(tern.seal(at_locker("aft", none, "A-1"), too_much)) == "409 wrong_seal"
    expect refusal(tern.seal(at_locker("aft", "A-1", "A-1"), too_much)) == "409 seal_used"
    expect refusal(tern.seal(at_locker("aft", "A-1", "A-2"), too_much)) == "409 not_released"

    reported = tern.seal(at_locker("aft", "Z-9", "A-2").put("breach", true))
    expect reported.text_at("found_seal") == "Z-9" and reported.json_at("breach") == "true"
    expect tern.is_breached() and tern.figure("may_release") == 500
  })
}

test "a breach can be voided after its locker has been opened again, and stays in the journal" {
  with_categories(() => {
    tern = arrive_stocked("Tern")
    _ = tern.seal(at_locker("aft", new_seal: "A-1"))
    inspection = tern.unseal(at_locker("aft", new_seal: "A-2").put("breach", true)).int_at("id")
    expect tern.unseal(at_locker("aft", "A-2", "A-3"), [line(wine, 500)]).status() == 201
    expect tern.figure("may_release") == 0

    expect rule_on(inspection, "void").status() == 200
    expect tern.captain.get("{tern.path}/lockers").json_at("lockers")
      == `[{"locker":"aft","seal":"A-3","breaches":[]}]`
    expect tern.figure("may_release") == 4_500
    expect officer().get("/entries?status=voided").json_at("items.0.breach") == "true"

    cleared = tern.clear(count([line(wine, 8_500)]).put("seals", ["A-3"]))
    expect cleared.status() == 201 and cleared.json_at("duty") == "0.00"
  })
}
