import keys { KeyChecks }
import server/scenarios { Reply, TestClient, anonymous }
import ./allowance { Daily, Money }
import ./harbour {
  admin, arrive_stocked, cigars, count, enrol, line, officer, refusal, rule_on, skip, wine,
  with_server,
}
import ./packs { Packs }

with scenarios
with Keys, KeyChecks = harbour.test_keys()

fn terms(crew: Daily) -> Terms { Terms { crew, guest: 0, child: 0, duty_per_1000: 1.25 } }

fn put_rate(client: TestClient, starts_on: Str, crew: Daily) -> Reply {
  client.put("/categories/{wine}/rates/{starts_on}", json.encode(terms(crew)))
}

test "only an admin adds a category, and each has its own name" {
  with_server(() => {
    tea = json.object().put("name", "tea").put("base_unit", "g").put("terms", terms(5)).finish()
    expect anonymous().post("/categories", tea).status() == 401
    for role in ["supplier", "captain", "officer"] {
      expect enrol(role, role).client.post("/categories", tea).status() == 403
    }

    expect admin().post("/categories", tea).text_at("base_unit") == "g"
    expect refusal(admin().post("/categories", tea)) == "409 name_taken"
  })
}

test "a table lists its rates by date, and a second rate for a day replaces the first" {
  with_server(() => {
    harbour.add_categories()
    _ = put_rate(admin(), "2027-06-01", 1)
    _ = put_rate(admin(), "2027-04-01", 2)
    _ = put_rate(admin(), "2027-06-01", 3)

    officer = enrol("olga", "officer").client
    expect put_rate(officer, "2027-07-01", 4).status() == 403
    expect admin().put("/categories/9/rates/2027-06-01", json.encode(terms(1))).status() == 404

    listed = officer.get("/categories")
    expect listed.int_at("items.0.rates.size") == 3
    expect [0, 1, 2].map(at => listed.int_at("items.0.rates.{at}.terms.crew")) == [500, 2, 3]
  })
}

test "a day's rate can't change once the day has begun on the island" {
  with_server(() => {
    harbour.add_categories()
    skip(18h)  // It's 03:00 on 2 March in UTC, and 23:00 on 1 March on the island.
    expect put_rate(admin(), "2027-03-02", 1).status() == 200
    skip(1h)
    expect refusal(put_rate(admin(), "2027-03-02", 2)) == "409 day_has_begun"
  })
}

// ## Correcting the first terms

fn correct(category_id: Int, first: Terms, client: TestClient = admin()) -> Reply {
  client.put("/categories/{category_id}/rates/2000-01-01", json.encode(first))
}

fn add(name: Str, first: Terms) -> Int {
  body = json.object().put("name", name).put("base_unit", "ml").put("terms", first)
  admin().post("/categories", body.finish()).int_at("id")
}

test "a duty that was mistyped in the first terms can be corrected until a yacht is cleared" {
  with_server(() => {
    meant = Terms { ..terms(500), duty_per_1000: 4 }
    _ = add("wine", Terms { ..meant, duty_per_1000: 400 })
    later = put_rate(admin(), "2027-03-06", 7).json_at("rates.1")
    (tern, counted) = (arrive_stocked("Tern"), count([line(wine, 8_000)]))
    _ = tern.unseal([line(wine, 1_000)])
    expect tern.preview(counted).json_at("duty") == "200.00"

    expect refusal(correct(wine, Terms { ..meant, crew: 499 })) == "409 day_has_begun"
    corrected = correct(wine, meant)
    expect corrected.status() == 200 and corrected.int_at("rates.size") == 2
    expect corrected.json_at("rates.1") == later
    expect tern.preview(counted).json_at("duty") == "2.00"

    expect tern.clear(counted).json_at("duty") == "2.00"
    for again in [meant, Terms { ..meant, crew: 501 }, Terms { ..meant, duty_per_1000: 3 }] {
      expect refusal(correct(wine, again)) == "409 day_has_begun"
    }

    beer = add("beer", terms(900))
    _ = harbour.arrive("Skua").declare([Packs { category_id: beer, count: 5, unit: :l }])
    expect correct(beer, terms(800), officer()).status() == 403
    expect correct(beer, terms(800)).int_at("rates.0.terms.crew") == 800
    for day in ["2027-03-01", "2000-01-02", "1999-12-31"] {
      expect refusal(admin().put("/categories/{beer}/rates/{day}", json.encode(terms(800))))
        == "409 day_has_begun"
    }

    expect correct(9, meant).status() == 404
  })
}

// What has become of a yacht's wine.
type History =
  | declared
  | previewed
  | inspected
  | released
  | released_nothing
  | released_cigars
  | voided
  | put_back
  | lost
  | cleared
  | counted_undeclared
  | cleared_without

fn History.play(self) {
  (tern, skua, glass) = (arrive_stocked("Tern"), harbour.arrive("Skua"), [line(wine, 100)])
  _ = tern.declare([line(cigars, 1)])
  last = match self {
    :declared => tern.declare(glass)
    :previewed => tern.preview(count(glass + [line(cigars, 1)]))
    :inspected => tern.unseal([])
    :released => tern.unseal(glass)
    :released_nothing => tern.unseal([line(wine, 0)])
    :released_cigars => tern.unseal([line(cigars, 1)])
    :voided => rule_on(tern.unseal(glass).int_at("id"), "void")
    :put_back => {
      _ = tern.unseal(glass)
      tern.seal(harbour.at_locker("aft", new_seal: "A-1"), glass)
    }
    :lost => rule_on(tern.report_loss(glass), "accept")
    :cleared => tern.clear(count(glass + [line(cigars, 1)]))
    :counted_undeclared => skua.clear(count(glass))
    :cleared_without => skua.clear(count([line(cigars, 1)]))
  }

  expect last.status() < 300
}

table History.allows(self, is_lower: Bool) -> Bool {
  :cleared or :counted_undeclared | _                => false
  :released or :released_nothing or :put_back | true => false
  _                               | _                => true
}

test "first terms can be corrected in any way that takes nothing from what's been relied on" {
  history = each(History.all)
  harbour.with_categories(() => {
    history.play()
    reports = [1, 2].map(id => officer().get("/visits/{id}/clearance").body)
    var saved = Terms { crew: 500, guest: 750, child: 0, duty_per_1000: 4 }

    // These are changes to the crew's, a guest's and a child's allowance, and to the duty.
    for (crew, guest, child, duty) in [
      (0, 0, 0, 0),
      (1, 1, 9, 0),
      (0, 0, 0, 1),
      (0, 0, 0, -2),
      (-1, 0, 0, 0),
      (0, -1, 0, 0),
      (0, 0, -1, 0),
      (9, 9, -1, 0),
    ] {
      wanted = Terms {
        crew: saved.crew + crew,
        guest: saved.guest + guest,
        child: max(saved.child + child, 0),
        duty_per_1000: saved.duty_per_1000 + Money.units(duty),
      }

      reply = correct(wine, wanted)
      if history.allows(crew < 0 or guest < 0 or child < 0) {
        expect reply.status() == 200
        saved = wanted
      } else {
        expect refusal(reply) == "409 day_has_begun"
      }

      expect officer().get("/categories").json_at("items.0.rates")
        == json.encode([Rate { starts_on: calendar.earliest, terms: saved }])
      expect [1, 2].map(id => officer().get("/visits/{id}/clearance").body) == reports
    }
  })
}
