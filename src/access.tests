// These find each route by themselves, including any that's added later.
import keys { KeyChecks }
import server/access_test { Customer }
import server/request_search
import server/scenarios
import ./harbour { admin, count, line, officer, person, rule_on, wine, with_categories }

with scenarios
with Keys, KeyChecks = harbour.test_keys()

// A captain with a yacht in port, a second that it sends stores to, and a third that has left.
fn set_up_captain(name: Str) -> Customer {
  captain = harbour.enrol(name, "captain")
  [yacht, tender, gone] = ["one", "two", "three"].map(
    which => harbour.arrive("{name} {which}", captain: captain)
  ) else panic("there are three")

  for each_yacht in [yacht, gone] { _ = each_yacht.declare([line(wine, 2_000)]) }
  _ = gone.seal(harbour.at_locker("aft", new_seal: "{name} gone"))
  _ = gone.clear(count([line(wine, 1_000)]).put("seals", ["{name} gone"]))

  stay = yacht.board(person("{name} a")).int_at("id")
  _ = yacht.board(person("{name} b"))
  _ = harbour.end_stay(captain.client, stay, "2027-03-08")
  _ = yacht.move_arrival("2027-02-28")
  _ = yacht.depart_on("2027-03-09")
  _ = yacht.release([line(wine, 500)])
  _ = yacht.seal(harbour.at_locker("bar of {name}", new_seal: name), [line(wine, 100)])
  _ = rule_on(yacht.report_loss([line(wine, 100)]), "accept")
  _ = captain.client.post("/entries/{yacht.report_loss([line(wine, 100)])}/reject", "")
  _ = yacht.send(tender.id, [line(wine, 100)])
  _ = yacht.preview(count([line(wine, 900)]))

  supplier = harbour.enrol("chandler of {name}", "supplier").client
  _ = yacht.deliver([line(wine, 100)], by: supplier, note: name)

  Customer {
    people: [captain.client, supplier],
    staff: [admin(), officer()],
    staff_only: [
      "/accounts/*",
      "POST /categories",
      "PUT /categories/:id/rates/:starts_on",
      "POST /visits",
      "PUT /visits/:id/arrival",
      "PUT /visits/:id/captain",
      "POST /visits/:id/sealings",
      "POST /visits/:id/unsealings",
      "POST /visits/:id/clearance",
      "POST /stays/:id/transfer",
      "POST /entries/:id/accept",
      "POST /entries/:id/void",
    ],
    refused: [(supplier, "/visits/* except /visits/:id/deliveries"), (supplier, "/stays/*")],
  }
}

test "each route keeps captains and suppliers apart, and officers' work for officers" {
  set_time_limit(10m)
  access_test.run(with_categories, set_up_captain, [
    :shared_reply("GET /in-port"),
    :shared_reply("GET /categories"),

    // Stores may be sent to any yacht in port.
    :shared_input("POST /visits/:id/deliveries", "id"),
    :shared_input("POST /visits/:id/transfers", "to_visit_id"),
  ])
}

// Each search takes about half a minute.
type FewSeeds = request_search.Seed where it < 16

test "no request breaks a rule or gets a 500" (seed: FewSeeds) {
  set_time_limit(10m)
  request_search.run(with_categories, seed, set_up_captain, requests: 250)
}
