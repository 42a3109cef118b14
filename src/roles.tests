// Each route, as each role. The access test looks for leaks, and this also shows that everyone who
// should be able to use a route can.
import json
import keys { KeyChecks }
import server/scenarios { Reply, TestClient, anonymous }
import ./access { Role }
import ./harbour { admin, arrive, count, enrol, goods, line, officer, person, wine }

with scenarios
with Keys, KeyChecks = harbour.test_keys()

const anyone: List<Role> = [:supplier, :captain, :officer, :admin]
const suppliers: List<Role> = [:supplier]
const captains: List<Role> = [:captain, :officer, :admin]
const officers: List<Role> = [:officer, :admin]
const admins: List<Role> = [:admin]

fn send(client: TestClient, route: Str, body: Str) -> Reply {
  [method, path] = route.words().list() else panic("a route is a method and a path")
  match method {
    "GET" => client.get(path)
    "POST" => client.post(path, body)
    "PUT" => client.put(path, body)
    else => client.delete(path)
  }
}

// The captain is the one whose records these are, so that only the role can be why they're refused.
test "each route works for just the roles that README.md lists" {
  role = each(Role.all)
  harbour.with_categories(() => {
    (owner, spare) = (enrol("owner", "captain"), enrol("spare", "captain"))
    (tern, skua) = (arrive("Tern", captain: owner), arrive("Skua"))
    client = match role {
      :supplier => enrol("sam", "supplier").client
      :captain => copy tern.captain
      :officer => officer()
      :admin => admin()
    }

    _ = tern.declare([line(wine, 9_000)])
    _ = skua.declare([line(wine, 10)])
    mistake = tern.declare([line(wine, 1)]).int_at("id")
    (ann, bo) = (tern.board(person("ann")).int_at("id"), tern.board(person("bo")).int_at("id"))
    (lost, found) = (tern.report_loss([line(wine, 5)]), tern.report_loss([line(wine, 6)]))
    sent = tern.send(skua.id, [line(wine, 7)]).int_at("id")
    gone = arrive("Auk", captain: owner)
    _ = gone.clear(count([]))

    (one, counted) = (goods([line(wine, 1)]), count([line(wine, 17)]).finish())
    terms = `{"crew":1,"guest":1,"child":1,"duty_per_1000":1}`
    to_skua = json.object().put("to_visit_id", skua.id)
    routes: List<(List<Role>, Text, Text)> = [
      (admins, "POST /accounts", `{"name":"new","role":"officer"}`),
      (admins, "POST /accounts/{spare.id}/token", ""),
      (admins, "DELETE /accounts/{spare.id}/token", ""),
      (officers, "GET /accounts", ""),
      (admins, "POST /categories", "\{\"name\":\"tea\",\"base_unit\":\"g\",\"terms\":{terms}}"),
      (admins, "PUT /categories/{wine}/rates/2027-04-01", terms),
      (anyone, "GET /categories", ""),
      (anyone, "GET /in-port", ""),
      (captains, "GET /in-port?due_by=2027-03-10", ""),
      (anyone, "GET /entries", ""),
      (officers, "POST /visits", harbour.arrival("Gull", spare.id).finish()),
      (captains, "GET /visits", ""),
      (captains, "GET {tern.path}", ""),
      (captains, "PUT {tern.path}/departure", `{"departs_on":"2027-03-09"}`),
      (officers, "PUT {tern.path}/arrival", `{"arrived_on":"2027-02-28"}`),
      (captains, "POST {tern.path}/stays", person("cy").finish()),
      (captains, "GET {tern.path}/stays", ""),
      (captains, "PUT /stays/{ann}/last-day", `{"last_day":"2027-03-05"}`),
      (captains, "GET /stays/{ann}/allowance", ""),
      (captains, "DELETE /stays/{bo}", ""),
      (officers, "POST /stays/{ann}/transfer", to_skua.finish()),
      (captains, "POST {tern.path}/declarations", one.finish()),
      (suppliers, "POST {tern.path}/deliveries", one.finish()),
      (officers, "POST {tern.path}/unsealings", one.put("locker", "aft").finish()),
      (officers, "POST {tern.path}/sealings", `{"locker":"aft","new_seal":"A-1"}`),
      (officers, "POST /entries/{lost}/accept", ""),
      (officers, "POST /entries/{sent}/accept", ""),
      (captains, "POST /entries/{found}/reject", ""),
      (officers, "POST /entries/{mistake}/void", ""),
      (captains, "GET {tern.path}/lockers", ""),
      (captains, "GET {tern.path}/statement", ""),
      (captains, "POST {tern.path}/clearance/preview", counted),
      (officers, "POST {skua.path}/clearance", counted),
      (captains, "GET {gone.path}/clearance", ""),
      (captains, "POST {tern.path}/losses", one.finish()),
      (captains, "POST {tern.path}/transfers", one.put("to_visit_id", arrive("Loon").id).finish()),
      (officers, "PUT {tern.path}/captain", json.object().put("captain_id", spare.id).finish()),
    ]

    for (allowed, route, body) in routes {
      expect send(anonymous(), route, body).status() == 401
      status = send(client, route, body).status()
      expect if allowed.has(role) { status is 200 | 201 | 204 } else { status == 403 }
    }
  })
}
