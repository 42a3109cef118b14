// Each scene is played twice, with a difference in Tern's records, and nothing that another
// captain or a supplier is sent may differ. They send the scene's requests, and then try every
// route.
import keys { KeyChecks }
import server/scenarios { Reply, TestClient }
import server/two_worlds
import ./harbour {
  Yacht, arrive, cigars, count, enrol, goods, line, officer, person, rule_on, wine, with_categories,
}
import ./packs { Packs }

with scenarios
with Keys, KeyChecks = harbour.test_keys()

data Quay { tern: Yacht, skua: Yacht, auk: Yacht, sam: TestClient, offered: Int }

// Skua's captain and Sam have both had dealings with Tern, which mustn't open its records to them.
fn set_up() -> Quay {
  (tern, skua, auk) = (arrive("Tern"), arrive("Skua"), arrive("Auk"))
  sam = enrol("sam", "supplier").client
  _ = skua.board(person("bo"))
  _ = skua.declare([line(wine, 2_000)])
  _ = tern.deliver([line(wine, 300)], by: sam)
  _ = rule_on(skua.send(tern.id, [line(wine, 200)]).int_at("id"), "accept")
  offered = tern.send(skua.id, [line(wine, 400)]).int_at("id")
  Quay { tern, skua, auk, sam, offered }
}

// NOTES.md allows the gaps between ids to show how many records the whole port has.
fn level_ids() {
  harbour.commit(["select setval('entry_id_seq', 100), setval('stay_id_seq', 100)"])
}

fn tanks(count: Int) -> List<Packs> { [Packs { category_id: wine, count, size: 1_000, unit: :l }] }

// The second of these would just fit the books if Tern had nothing secret.
fn Quay.probe(self) {
  for lines in [tanks(100), tanks(999_899) + [line(wine, 999_500)], tanks(1_000_000)] {
    _ = @tern.deliver(lines, by: @sam)
    _ = @skua.send(@tern.id, lines)
  }

  for yacht in [@skua, @tern] {
    _ = @skua.captain.post("{yacht.path}/clearance/preview", count([line(wine, 1_800)]).finish())
    _ = @skua.captain.post("{yacht.path}/losses", goods([line(wine, 1)]).finish())
    for day in ["2027-03-15", "2027-03-09"] { _ = yacht.replan(@skua.captain, day) }
  }

  _ = @skua.captain.post("/entries/{@skua.report_loss([line(wine, 1)])}/reject", "")
}

fn Quay.have_a_busy_day(self) -> Reply {
  ann = @tern.board(person("ann")).int_at("id")
  _ = @tern.board(person("cy", "guest"))
  _ = harbour.end_stay(@tern.captain, ann, "2027-03-06")
  _ = @tern.replan(officer(), "2027-03-20")
  _ = @tern.declare([line(wine, 9_000), line(cigars, 50)])
  _ = @tern.release([line(wine, 4_000)])
  _ = @tern.seal(harbour.at_locker("aft", new_seal: "A-1").put("breach", true), [line(wine, 750)])
  _ = rule_on(@tern.report_loss([line(cigars, 5)]), "accept")
  _ = rule_on(@tern.send(@auk.id, [line(wine, 100)]).int_at("id"), "accept")
  @tern.captain.post("{@tern.path}/losses", goods([line(wine, 750)]).finish())
}

test "others can't tell who or what a yacht has aboard, or when it means to leave" {
  set_time_limit(10m)
  two_worlds.run(with_categories, worlds => {
    (quay, sue) = (set_up(), enrol("sue", "supplier").client)
    _ = worlds.secretly(owner: quay.tern.captain, outsiders: [quay.skua.captain, quay.sam], () => {
      _ = quay.tern.deliver([line(cigars, 25)], by: sue)
      quay.have_a_busy_day()
    })

    level_ids()
    quay.probe()
    worlds.also_get(["/entries?limit=1", "/entries?status=pending", "/entries?visit_id=1"])
    worlds.also_get(["/in-port?due_by=2027-03-10", "/in-port?due_by=2027-03-10&limit=1"])
  })
}

test "others can tell that a yacht has been cleared, but not on what terms" {
  set_time_limit(10m)
  two_worlds.run(with_categories, worlds => {
    quay = set_up()
    _ = rule_on(quay.offered, "reject")
    _ = worlds.secretly_either(
      owner: quay.tern.captain,
      outsiders: [quay.skua.captain, quay.sam],
      () => quay.tern.clear(count([line(wine, 500)])),
      () => quay.tern.clear(count([line(wine, 0), line(cigars, 9)])),
    )

    quay.probe()
  })
}

test "a captain learns that a person is aboard elsewhere, but not where or as what" {
  set_time_limit(10m)
  two_worlds.run(with_categories, worlds => {
    quay = set_up()
    _ = worlds.secretly_either(
      owner: quay.tern.captain,
      outsiders: [quay.skua.captain],
      () => quay.tern.board(person("ann").put("first_day", "2027-03-03")),
      () => quay.auk.board(person("A.N.N.", "guest").put("first_day", "2027-03-04")),
    )

    expect harbour.refusal(quay.skua.board(person("ann"))) == "409 already_aboard"
    early = quay.skua.board(person("ann").put("last_day", "2027-03-02")).int_at("id")
    expect harbour.end_stay(quay.skua.captain, early, "2027-03-09").status() == 409
    quay.probe()
  })
}
