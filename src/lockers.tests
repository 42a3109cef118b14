import keys { KeyChecks }
import tasks
import server/scenarios
import ./harbour { arrive, at_locker, count, enrol, officer, refusal, rule_on, with_categories }

with scenarios
with Keys, KeyChecks = harbour.test_keys()

test "a locker has its first accepted entry's name and place, and its last one's seal" {
  with_categories(() => {
    (tern, skua) = (arrive("Tern"), arrive("Skua"))
    expect tern.lockers() == []
    first = tern.open(at_locker("fore")).int_at("id")
    _ = tern.open(at_locker("aft", new_seal: "a 1"))
    _ = skua.open(at_locker("bar", new_seal: "A-2"))
    expect tern.captain.get("{tern.path}/lockers").body
      == `{"lockers":[{"locker":"fore","seal":null,"breaches":[]},`
        + `{"locker":"aft","seal":"a 1","breaches":[]}]}`

    _ = tern.open(at_locker("F.O.R.E", new_seal: "A-3"))
    expect tern.lockers() == ["fore: A-3", "aft: a 1"]
    _ = rule_on(first, "void")
    expect tern.lockers() == ["aft: a 1", "F.O.R.E: A-3"]
  })
}

test "the list is for the yacht's captain and officers, even after its clearance" {
  with_categories(() => {
    (tern, skua, sam) = (arrive("Tern"), arrive("Skua"), enrol("sam", "supplier").client)
    _ = tern.open(at_locker("aft"))
    expect tern.clear(count([])).status() == 201
    expect tern.lockers() == ["aft: none"]
    expect [officer(), skua.captain, sam].map(who => who.get("{tern.path}/lockers").status())
      == [200, 404, 403]
  })
}

test "an unsealing can't have a blank name or number" {
  with_categories(() => {
    tern = arrive("Tern")
    expect tern.open(at_locker(" ")).status() == 400
    expect tern.open(at_locker("aft", new_seal: "-")).status() == 400
    expect tern.open(at_locker("aft", found: ".").put("breach", true)).status() == 400
    expect tern.lockers() == []
  })
}

test "a locker is opened only as it should be found, or with a breach on record" {
  with_categories(() => {
    tern = arrive("Tern")
    expect refusal(tern.open(at_locker("aft", found: "A-1"))) == "409 wrong_seal"
    _ = tern.open(at_locker("aft", new_seal: "A-1"))
    _ = tern.open(at_locker("fore", new_seal: "A-2"))
    for found in [some("A-2"), some("A-11"), none] {
      expect refusal(tern.open(at_locker("AFT", found))) == "409 wrong_seal"
    }

    intact = tern.open(at_locker("AFT", found: "a1", new_seal: "A-3"))
    expect intact.text_at("found_seal") == "a1" and intact.json_at("breach") == "false"

    // Whatever was found, even the right seal, these are breaches.
    ids = [some("A-3"), some("A-2"), none].map(found => {
      reported = tern.open(at_locker("aft", found).put("breach", true))
      expect reported.json_at("breach") == "true"
      reported.int_at("id")
    })

    _ = rule_on(ids[1], "void")
    listed = tern.captain.get("{tern.path}/lockers")
    expect listed.json_at("lockers.0.breaches") == "[{ids[0]},{ids[2]}]"
    expect listed.json_at("lockers.1.breaches") == "[]"

    // One breach doesn't excuse the next wrong seal.
    expect refusal(tern.open(at_locker("aft", found: "A-3"))) == "409 wrong_seal"
  })
}

test "a visit can have 100 lockers" {
  with_categories(() => {
    (tern, skua) = (arrive("Tern"), arrive("Skua"))
    ids = List.filled_by(100, n => tern.open(at_locker("locker {n}")).int_at("id"))
    expect refusal(tern.open(at_locker("one more"))) == "409 over_quota"
    expect tern.open(at_locker("LOCKER99")).status() == 201
    expect skua.open(at_locker("one more")).status() == 201

    // A void frees one place.
    _ = rule_on(ids[0], "void")
    statuses = tasks.map_index(3, n => tern.open(at_locker("more {n}")).status())
    expect statuses.sorted() == [201, 409, 409] and tern.lockers().size == 100
  })
}
