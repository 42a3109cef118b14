import keys { KeyChecks }
import server/scenarios { Reply, TestClient, anonymous }
import ./allowance { Daily }
import ./harbour { enrol, admin, refusal, skip, wine, with_server }

with scenarios
with Keys, KeyChecks = harbour.test_keys()

fn terms(crew: Daily) -> Terms { Terms { crew, guest: 0, child: 0, duty_per_1000: 1.25 } }

fn put_rate(client: TestClient, starts_on: Str, crew: Daily) -> Reply {
  client.put("/categories/{wine}/rates/{starts_on}", json.encode(terms(crew)))
}

test "only an admin adds a category, and each has its own name" {
  with_server(() => {
    tea = json.object().put("name", "tea").put("base_unit", "g").put("terms", terms(5)).finish()
    expect anonymous().post("/categories", tea).status() == 401
    for role in ["supplier", "captain", "officer"] {
      expect enrol(role, role).client.post("/categories", tea).status() == 403
    }

    expect admin().post("/categories", tea).text_at("base_unit") == "g"
    expect refusal(admin().post("/categories", tea)) == "409 name_taken"
  })
}

test "a table lists its rates by date, and a second rate for a day replaces the first" {
  with_server(() => {
    harbour.add_categories()
    _ = put_rate(admin(), "2027-06-01", 1)
    _ = put_rate(admin(), "2027-04-01", 2)
    _ = put_rate(admin(), "2027-06-01", 3)

    officer = enrol("olga", "officer").client
    expect put_rate(officer, "2027-07-01", 4).status() == 403
    expect admin().put("/categories/9/rates/2027-06-01", json.encode(terms(1))).status() == 404

    listed = officer.get("/categories")
    expect listed.int_at("items.0.rates.size") == 3
    expect [0, 1, 2].map(at => listed.int_at("items.0.rates.{at}.terms.crew")) == [500, 2, 3]
  })
}

test "a day's rate can't change once the day has begun on the island" {
  with_server(() => {
    harbour.add_categories()
    skip(18h)  // It's 03:00 on 2 March in UTC, and 23:00 on 1 March on the island.
    expect put_rate(admin(), "2027-03-02", 1).status() == 200
    skip(1h)
    expect refusal(put_rate(admin(), "2027-03-02", 2)) == "409 day_has_begun"
  })
}
