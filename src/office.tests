import keys { KeyChecks }
import server/scenarios { anonymous }
import ./allowance { Money }
import ./harbour {
  arrive_stocked, cigars, count, earliest, enrol, line, officer, post_category, put_rate, refusal,
  rule_on, skip, terms, wine, with_server,
}
import ./packs { Packs }

with scenarios
with Keys, KeyChecks = harbour.test_keys()

test "only an admin adds a category, and each has its own name" {
  with_server(() => {
    expect post_category("tea", :g, terms(5), by: anonymous()).status() == 401
    for role in ["supplier", "captain", "officer"] {
      expect post_category("tea", :g, terms(5), by: enrol(role, role).client).status() == 403
    }

    expect post_category("tea", :g, terms(5)).text_at("base_unit") == "g"
    expect refusal(post_category("tea", :g, terms(5))) == "409 name_taken"
  })
}

test "a table lists its rates by date, and a second rate for a day replaces the first" {
  with_server(() => {
    harbour.add_categories()
    _ = put_rate(wine, "2027-06-01", terms(1))
    _ = put_rate(wine, "2027-04-01", terms(2))
    _ = put_rate(wine, "2027-06-01", terms(3))

    officer = enrol("olga", "officer").client
    expect put_rate(wine, "2027-07-01", terms(4), by: officer).status() == 403
    expect put_rate(9, "2027-06-01", terms(1)).status() == 404

    listed = officer.get("/categories")
    expect listed.int_at("items.0.rates.size") == 3
    expect [0, 1, 2].map(at => listed.int_at("items.0.rates.{at}.terms.crew")) == [500, 2, 3]
  })
}

test "a day's rate can't change once the day has begun on the island" {
  with_server(() => {
    harbour.add_categories()
    skip(18h)  // It's 03:00 on 2 March in UTC, and 23:00 on 1 March on the island.
    expect put_rate(wine, "2027-03-02", terms(1)).status() == 200
    skip(1h)
    expect refusal(put_rate(wine, "2027-03-02", terms(2))) == "409 day_has_begun"
  })
}

// ## Correcting the first terms

test "a duty that was mistyped in the first terms can be corrected until a yacht is cleared" {
  with_server(() => {
    meant = terms(500, duty: 4)
    _ = post_category("wine", :ml, Terms { ..meant, duty_per_1000: 400 })
    later = put_rate(wine, "2027-03-06", terms(7, duty: 1.25)).json_at("rates.1")
    (tern, counted) = (arrive_stocked("Tern"), count([line(wine, 8_000)]))
    _ = tern.release([line(wine, 1_000)])
    expect tern.preview(counted).json_at("duty") == "200.00"

    expect refusal(put_rate(wine, earliest, Terms { ..meant, crew: 499 })) == "409 day_has_begun"
    corrected = put_rate(wine, earliest, meant)
    expect corrected.status() == 200 and corrected.int_at("rates.size") == 2
    expect corrected.json_at("rates.1") == later
    expect tern.preview(counted).json_at("duty") == "2.00"

    expect tern.clear(counted).json_at("duty") == "2.00"
    for again in [meant, Terms { ..meant, crew: 501 }, Terms { ..meant, duty_per_1000: 3 }] {
      expect refusal(put_rate(wine, earliest, again)) == "409 day_has_begun"
    }

    beer = post_category("beer", :ml, terms(900)).int_at("id")
    _ = harbour.arrive("Skua").declare([Packs { category_id: beer, count: 5, unit: :l }])
    expect put_rate(beer, earliest, terms(800), by: officer()).status() == 403
    expect put_rate(beer, earliest, terms(800)).int_at("rates.0.terms.crew") == 800
    for day in ["2027-03-01", "2000-01-02", "1999-12-31"] {
      expect refusal(put_rate(beer, day, terms(800))) == "409 day_has_begun"
    }

    expect put_rate(9, earliest, meant).status() == 404
  })
}

test "a correction reaches a cleared yacht's people, if its report has no line for the category" {
  harbour.with_categories(() => {
    beer = post_category("beer", :ml, terms(1_000)).int_at("id")
    tern = arrive_stocked("Tern", arrived_on: "2027-02-26")
    report = tern.clear(count([line(wine, 9_000)]).put("departs_on", "2027-02-28"))
    figures = ["lines.0.earned", "lines.0.allowance", "lines.2.earned", "lines.2.allowance"]

    before = tern.captain.get("/stays/1/allowance")
    for field in ["earned_through", "allowance_through"] {
      expect before.text_at(field) == "2027-02-28"
    }

    expect figures.map(field => before.int_at(field)) == [1_500, 1_500, 3_000, 3_000]

    expect put_rate(beer, earliest, terms(800)).status() == 200
    after = tern.captain.get("/stays/1/allowance")
    expect figures.map(field => after.int_at(field)) == [1_500, 1_500, 2_400, 2_400]
    expect tern.captain.get("{tern.path}/clearance").body == report.body
  })
}

// What has become of a yacht's wine.
type History =
  | declared
  | previewed
  | inspected
  | released
  | released_nothing
  | released_cigars
  | voided
  | put_back
  | lost
  | cleared
  | counted_undeclared
  | cleared_without

fn History.play(self) {
  (tern, skua, glass) = (arrive_stocked("Tern"), harbour.arrive("Skua"), [line(wine, 100)])
  _ = tern.declare([line(cigars, 1)])
  last = match self {
    :declared => tern.declare(glass)
    :previewed => tern.preview(count(glass + [line(cigars, 1)]))
    :inspected => tern.inspect()
    :released => tern.release(glass)
    :released_nothing => tern.release([line(wine, 0)])
    :released_cigars => tern.release([line(cigars, 1)])
    :voided => rule_on(tern.release(glass).int_at("id"), "void")
    :put_back => {
      _ = tern.release(glass)
      tern.seal(harbour.at_locker("aft", new_seal: "A-1"), glass)
    }
    :lost => rule_on(tern.report_loss(glass), "accept")
    :cleared => tern.clear(count(glass + [line(cigars, 1)]))
    :counted_undeclared => skua.clear(count(glass))
    :cleared_without => skua.clear(count([line(cigars, 1)]))
  }

  expect last.status() < 300
}

table History.allows(self, is_lower: Bool) -> Bool {
  :cleared or :counted_undeclared | _                => false
  :released or :released_nothing or :put_back | true => false
  _                               | _                => true
}

test "first terms can be corrected in any way that takes nothing from what's been relied on" {
  history = each(History.all)
  harbour.with_categories(() => {
    history.play()
    reports = [1, 2].map(id => officer().get("/visits/{id}/clearance").body)
    var saved = Terms { crew: 500, guest: 750, child: 0, duty_per_1000: 4 }

    // These are changes to the crew's, a guest's and a child's allowance, and to the duty.
    for (crew, guest, child, duty) in [
      (0, 0, 0, 0),
      (1, 1, 9, 0),
      (0, 0, 0, 1),
      (0, 0, 0, -2),
      (-1, 0, 0, 0),
      (0, -1, 0, 0),
      (0, 0, -1, 0),
      (9, 9, -1, 0),
    ] {
      wanted = Terms {
        crew: saved.crew + crew,
        guest: saved.guest + guest,
        child: max(saved.child + child, 0),
        duty_per_1000: saved.duty_per_1000 + Money.units(duty),
      }

      reply = put_rate(wine, earliest, wanted)
      if history.allows(crew < 0 or guest < 0 or child < 0) {
        expect reply.status() == 200
        saved = wanted
      } else {
        expect refusal(reply) == "409 day_has_begun"
      }

      expect officer().get("/categories").json_at("items.0.rates")
        == json.encode([Rate { starts_on: calendar.earliest, terms: saved }])
      expect [1, 2].map(id => officer().get("/visits/{id}/clearance").body) == reports
    }
  })
}
