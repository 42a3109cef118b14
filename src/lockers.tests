import keys { KeyChecks }
import server/scenarios
import ./harbour { arrive, at_locker, count, enrol, officer, rule_on, with_categories }

with scenarios
with Keys, KeyChecks = harbour.test_keys()

test "a locker has its first accepted entry's name and place, and its last one's seal" {
  with_categories(() => {
    (tern, skua) = (arrive("Tern"), arrive("Skua"))
    expect tern.lockers() == []
    first = tern.open(at_locker("fore")).int_at("id")
    _ = tern.open(at_locker("aft", new_seal: "a 1"))
    _ = skua.open(at_locker("bar", new_seal: "A-2"))
    expect tern.captain.get("{tern.path}/lockers").body
      == `{"lockers":[{"locker":"fore","seal":null},{"locker":"aft","seal":"a 1"}]}`

    _ = tern.open(at_locker("F.O.R.E", new_seal: "A-3"))
    expect tern.lockers() == ["fore: A-3", "aft: a 1"]
    _ = rule_on(first, "void")
    expect tern.lockers() == ["aft: a 1", "F.O.R.E: A-3"]
  })
}

test "the list is for the yacht's captain and officers, even after its clearance" {
  with_categories(() => {
    (tern, skua, sam) = (arrive("Tern"), arrive("Skua"), enrol("sam", "supplier").client)
    _ = tern.open(at_locker("aft"))
    expect tern.clear(count([])).status() == 201
    expect tern.lockers() == ["aft: none"]
    expect [officer(), skua.captain, sam].map(who => who.get("{tern.path}/lockers").status())
      == [200, 404, 403]
  })
}

test "an unsealing can't have a blank name or number" {
  with_categories(() => {
    tern = arrive("Tern")
    expect tern.open(at_locker(" ")).status() == 400
    expect tern.open(at_locker("aft", new_seal: "-")).status() == 400
    expect tern.lockers() == []
  })
}
