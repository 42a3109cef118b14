import keys { KeyChecks }
import sql
import tasks
import server/scenarios
import ./harbour {
  Yacht, admin, arrive, arrive_stocked, at_locker, count, enrol, line, officer, refusal, rule_on,
  wine, with_categories,
}

with scenarios
with Keys, KeyChecks = harbour.test_keys()

test "a locker has its first accepted entry's name and place, and its last one's seal" {
  with_categories(() => {
    (tern, skua) = (arrive("Tern"), arrive("Skua"))
    expect tern.lockers() == []
    first = tern.unseal(at_locker("fore")).int_at("id")
    _ = tern.unseal(at_locker("aft", new_seal: "a 1"))
    _ = skua.unseal(at_locker("bar", new_seal: "A-2"))
    expect tern.captain.get("{tern.path}/lockers").body
      == `{"lockers":[{"locker":"fore","seal":null,"breaches":[]},`
        + `{"locker":"aft","seal":"a 1","breaches":[]}]}`

    _ = tern.unseal(at_locker("F.O.R.E", new_seal: "A-3"))
    expect tern.lockers() == ["fore: A-3", "aft: a 1"]
    _ = rule_on(first, "void")
    expect tern.lockers() == ["aft: a 1", "F.O.R.E: A-3"]
  })
}

test "the list is for the yacht's captain and officers, even after its clearance" {
  with_categories(() => {
    (tern, skua, sam) = (arrive("Tern"), arrive("Skua"), enrol("sam", "supplier").client)
    _ = tern.unseal(at_locker("aft"))
    expect tern.clear(count([])).status() == 201
    expect tern.lockers() == ["aft: none"]
    expect [officer(), skua.captain, sam].map(who => who.get("{tern.path}/lockers").status())
      == [200, 404, 403]
  })
}

test "an unsealing can't have a blank name or number" {
  with_categories(() => {
    tern = arrive("Tern")
    expect tern.unseal(at_locker(" ")).status() == 400
    expect tern.unseal(at_locker("aft", new_seal: "-")).status() == 400
    expect tern.unseal(at_locker("aft", found: ".").put("breach", true)).status() == 400
    expect tern.lockers() == []
  })
}

test "characters that don't matter count toward the length of a locker's name" {
  with_categories(() => {
    tern = arrive("Tern")
    expect [99, 100].map(n => tern.unseal(at_locker("a" + "-".repeat(n))).status()) == [201, 400]
  })
}

test "a locker is opened only as it should be found, or with a breach on record" {
  with_categories(() => {
    tern = arrive("Tern")
    expect refusal(tern.unseal(at_locker("aft", found: "A-1"))) == "409 wrong_seal"
    _ = tern.unseal(at_locker("aft", new_seal: "A-1"))
    _ = tern.unseal(at_locker("fore", new_seal: "A-2"))
    for found in [some("A-2"), some("A-11"), none] {
      expect refusal(tern.unseal(at_locker("AFT", found))) == "409 wrong_seal"
    }

    intact = tern.unseal(at_locker("AFT", found: "a1", new_seal: "A-3"))
    expect intact.text_at("found_seal") == "a1" and intact.json_at("breach") == "false"

    // Whatever was found, even the right seal, these are breaches.
    ids = [some("A-3"), some("A-2"), none].map(found => {
      reported = tern.unseal(at_locker("aft", found).put("breach", true))
      expect reported.json_at("breach") == "true"
      reported.int_at("id")
    })

    _ = rule_on(ids[1], "void")
    listed = tern.captain.get("{tern.path}/lockers")
    expect listed.json_at("lockers.0.breaches") == "[{ids[0]},{ids[2]}]"
    expect listed.json_at("lockers.1.breaches") == "[]"

    // One breach doesn't excuse the next wrong seal.
    expect refusal(tern.unseal(at_locker("aft", found: "A-3"))) == "409 wrong_seal"
  })
}

test "a visit can have 100 lockers" {
  with_categories(() => {
    (tern, skua) = (arrive("Tern"), arrive("Skua"))
    ids = List.filled_by(100, n => tern.unseal(at_locker("locker {n}")).int_at("id"))
    expect refusal(tern.unseal(at_locker("one more"))) == "409 over_quota"
    expect refusal(tern.seal(at_locker("one more", new_seal: "A-1"))) == "409 over_quota"
    expect tern.unseal(at_locker("LOCKER99")).status() == 201
    expect skua.unseal(at_locker("one more")).status() == 201

    // A void frees one place.
    _ = rule_on(ids[0], "void")
    statuses = tasks.map_index(3, n => tern.unseal(at_locker("more {n}")).status())
    expect statuses.sorted() == [201, 409, 409] and tern.lockers().size == 100
  })
}

test "a number is used once in the whole port, until its entry is voided" {
  with_categories(() => {
    (tern, skua) = (arrive("Tern"), arrive("Skua"))
    first = skua.unseal(at_locker("aft", new_seal: "é-A 1")).int_at("id")
    again = at_locker("bar", new_seal: "é.a1")
    for yacht in [tern, skua] {
      expect yacht.unseal(again).body
        == `{"error":"that seal's number has been used, on visit 2","code":"seal_used"}`
    }

    expect tern.unseal(at_locker("fore", new_seal: "É-A 1")).status() == 201

    // Cutting the seal doesn't free its number, and finding one doesn't use it.
    expect refusal(skua.unseal(at_locker("aft", "éA1", "éA1"))) == "409 seal_used"
    expect skua.unseal(at_locker("aft", found: "éA1")).status() == 201
    expect refusal(tern.unseal(again.put("breach", true))) == "409 seal_used"
    _ = rule_on(first, "void")
    expect tern.unseal(again).status() == 201
  })
}

test "a wrong seal is refused before a used one, and both before the goods" {
  with_categories(() => {
    (tern, too_much) = (arrive("Tern"), [line(wine, 1)])
    _ = tern.unseal(at_locker("aft", new_seal: "A-1"))
    expect refusal(tern.unseal(at_locker("aft", none, "A-1"), too_much)) == "409 wrong_seal"
    expect refusal(tern.unseal(at_locker("aft", "A-1", "A-1"), too_much)) == "409 seal_used"
    expect refusal(tern.unseal(at_locker("aft", "A-1", "A-2"), too_much)) == "409 not_under_seal"
    expect tern.lockers() == ["aft: A-1"]
    expect tern.unseal(at_locker("aft", "A-1", "A-2")).status() == 201
  })
}

// An earlier build took any name and any number, and checked neither. Tern has 101 lockers.
const earlier_unsealings: Sql = """
  insert into visit (yacht, country, number, captain_id, arrived_on, departs_on)
  values ('Tern', 'CYM', 'TERN', 1, '2027-02-01', '2027-03-10'),
    ('Skua', 'CYM', 'SKUA', 1, '2027-02-01', '2027-03-10');
  insert into entry (kind, status, visit_id, locker, new_seal, note, recorded_by)
  select 'unsealing', 'accepted', visit_id, locker, new_seal, '', 1
  from (values (2, 'aft', 'S-1'), (2, 'AFT', 's 2'), (2, 'fore', 'S2'), (2, 'bar', 'S-3'),
    (2, 'bar', ' - '), (2, ' ', 'S-4'), (1, 'aft', 'S-1')) made (visit_id, locker, new_seal);
  insert into entry (kind, status, visit_id, locker, note, recorded_by)
  select 'unsealing', 'accepted', 1, n, '', 1 from generate_series(1, 100) n
  """

// Visit 1 is Tern's, and 2 is Skua's.
fn with_earlier_unsealings(scene: fn(Yacht, Yacht)) {
  harbour.with_upgrade(before: :add_found_seals, saved: earlier_unsealings, () => {
    scene(Yacht(1, admin()), Yacht(2, admin()))
  })
}

test "unsealings that were saved before count for lockers and numbers, and aren't breaches" {
  with_earlier_unsealings((tern, skua) => {
    expect skua.lockers() == ["aft: s 2", "fore: S2", "bar: none", " : S-4"]
    expect officer().get("/entries").json_at("items.0.breach") == "false"
    expect skua.unseal(at_locker("bar")).status() == 201

    expect refusal(tern.unseal(at_locker("one more"))) == "409 over_quota"
    expect tern.unseal(at_locker("100")).status() == 201

    // A shared number stays used until the last entry that has it is voided.
    reuse = at_locker("bar", new_seal: "s1")
    for (holder, visit_id) in [(1, skua.id), (7, tern.id)] {
      expect skua.unseal(reuse).text_at("error").ends_with("on visit {visit_id}")
      expect rule_on(holder, "void").status() == 200
    }

    expect skua.unseal(reuse).status() == 201
  })
}

test "a clearance needs an old unsealing's seal, once if it's shared and not if it's blank" {
  with_earlier_unsealings((_, skua) => {
    expect refusal(skua.clear(count([]).put("seals", ["S-2"]))) == "409 wrong_seal"
    expect skua.clear(count([]).put("seals", ["S-2", "S-4"])).status() == 201
  })
}

// ## Pasted text

test "a no-break space or a typeset hyphen doesn't make another seal or another locker" {
  with_categories(() => {
    (tern, glass) = (arrive_stocked("Tern"), [line(wine, 100)])
    _ = tern.seal(at_locker("aft store", new_seal: "S-760"))
    for between in ["\u{a0}", "\u{2010}", "\u{2011}", "\u{2013}", "\u{200b}"] {
      expect refusal(tern.seal(at_locker("bar", new_seal: "S{between}760"))) == "409 seal_used"
    }

    expect refusal(tern.seal(at_locker("bar", new_seal: "S-760\n"))) == "409 seal_used"
    expect tern.seal(at_locker("bar", new_seal: "S_760")).status() == 201

    expect refusal(tern.unseal(at_locker("aft\u{a0}store"), glass)) == "409 wrong_seal"
    expect tern.unseal(at_locker("aft\u{a0}store", found: "s\u{2212}760"), glass).status() == 201
    expect tern.lockers() == ["aft store: none", "bar: S_760"]

    for blank in ["\u{a0}", "\t"] {
      expect tern.seal(at_locker(blank, new_seal: "S-761")).status() == 400
      expect tern.seal(at_locker("fore", new_seal: blank)).status() == 400
    }
  })
}

// An earlier build took these for different names and numbers, and none of them for blank.
const pasted_sealings: Sql = """
  insert into visit (yacht, country, number, captain_id, arrived_on, departs_on)
  select name, 'CYM', name, 1, '2027-02-01', '2027-03-10'
  from unnest(array['TERN', 'SKUA', 'AUK']) name;
  insert into entry (kind, status, visit_id, locker, new_seal, unsealed_on, note, recorded_by)
  select 'sealing', 'accepted', visit_id, locker, new_seal, '2027-02-01', '', 1
  from (values (1, 'aft', 'T\u{2011}770'), (2, 'aft', 'T\u{a0}770'),
    (3, 'aft store', 'U-1'), (3, 'aft\u{a0}store', 'U-2'), (3, 'bar', '\u{200b}'),
    (3, '\u{a0}', 'U-3')) made (visit_id, locker, new_seal)
  """

fn with_pasted_sealings(scene: fn(Yacht, Yacht, Yacht)) {
  harbour.with_upgrade(before: :index_entry_by_spelling, saved: pasted_sealings, () => {
    scene(Yacht(1, admin()), Yacht(2, admin()), Yacht(3, admin()))
  })
}

test "pasted numbers that were saved before are shown as written, and compared in the new way" {
  with_pasted_sealings((tern, skua, auk) => {
    expect tern.lockers() == ["aft: T\u{2011}770"] and skua.lockers() == ["aft: T\u{a0}770"]
    expect auk.seal(at_locker("fore", new_seal: "T770")).body
      == `{"error":"that seal's number has been used, on visit 1","code":"seal_used"}`
    for yacht in [tern, skua] {
      expect yacht.clear(count([]).put("seals", ["T-770"])).status() == 201
    }
  })
}

test "saved entries stand, even if they now share a locker or are blank" {
  with_pasted_sealings((_, _, auk) => {
    expect auk.lockers() == ["aft store: U-2", "bar: none", "\u{a0}: U-3"]
    expect refusal(auk.unseal(at_locker("aft store", found: "U-1"))) == "409 wrong_seal"
    expect auk.unseal(at_locker("aft store", "U-2", "U-4")).status() == 201
    expect auk.unseal(at_locker("bar")).status() == 201
    expect refusal(auk.clear(count([]).put("seals", ["U-4"]))) == "409 wrong_seal"
    expect auk.clear(count([]).put("seals", ["U-3", "U-4"])).status() == 201
  })
}

test "each character that doesn't matter is ignored in every check" {
  with_categories(() => {
    for n, mark in harbour.ignored_chars() {
      yacht = arrive("yacht {n}")
      (locker, first, second) = ("{mark}aft{mark}", "a{mark}{mark}{n}", "b{n}{mark}")
      for blank in [at_locker(mark), at_locker("aft", mark), at_locker("aft", none, mark)] {
        expect yacht.unseal(blank).status() == 400
      }

      // What's saved is plain and what's sent is pasted, and then the other way round.
      _ = yacht.seal(at_locker("aft", new_seal: "A{n}"))
      expect refusal(yacht.seal(at_locker("bar", new_seal: first))) == "409 seal_used"
      expect refusal(yacht.unseal(at_locker(locker))) == "409 wrong_seal"
      expect yacht.unseal(at_locker(locker, first, second)).status() == 201

      expect refusal(yacht.seal(at_locker("bar", new_seal: "B{n}"))) == "409 seal_used"
      expect refusal(yacht.unseal(at_locker("aft"))) == "409 wrong_seal"
      expect yacht.unseal(at_locker("aft", "B{n}", "c{mark}{n}")).status() == 201

      expect yacht.lockers() == ["aft: c{mark}{n}"]
      expect yacht.clear(count([]).put("seals", [mark])).status() == 400
      expect yacht.clear(count([]).put("seals", ["C{n}", "{mark}c{n}"])).status() == 201
    }
  })
}

test "any other character makes another locker and another seal" {
  with_categories(() => {
    tern = arrive("Tern")
    _ = tern.seal(at_locker("aft", new_seal: "A1"))
    for mark in harbour.near_misses() {
      expect refusal(tern.unseal(at_locker("aft", found: "A{mark}1"))) == "409 wrong_seal"
      expect tern.seal(at_locker("aft{mark}", new_seal: "A{mark}1")).status() == 201
    }

    expect tern.lockers().size == harbour.near_misses().size + 1
  })
}
