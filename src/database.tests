// The database keeps its rules even against statements that no route would send.
import keys { KeyChecks }
import random
import sql
import time { Date }
import server/scenarios
import server/test_db
import ./allowance { Capacity }
import ./harbour {
  arrive, commit, count, line, person, put_rate, rule_on, terms, wine, with_categories,
}

with scenarios
with Keys, KeyChecks = harbour.test_keys()

// Tells whether the statements, in one transaction, are refused by the rule with this name.
fn breaks(rule: Str, statements: [sql.Statement]) -> Bool {
  commit(statements) catch e {
    return e.cause == :constraint(rule) or "{e}" == "it broke the rule {rule}"
  }

  false
}

test "the books can't disagree with the journal" {
  with_categories(() => {
    (tern, skua) = (arrive("Tern"), arrive("Skua"))
    _ = tern.declare([line(wine, 900)])
    _ = rule_on(tern.send(skua.id, [line(wine, 100)]).int_at("id"), "accept")

    expect breaks("stock_follows_journal", ["update stock set declared = 901 where visit_id = 1"])
    expect breaks("transfers_arrive_whole", [
      "update stock set transferred_in = 200 where visit_id = 2",
    ])
    expect breaks("transfers_arrive_whole", [
      "update entry set status = 'voided' where kind = 'transfer'",
    ])
    expect breaks("stock_follows_journal", [
      "update entry set status = 'voided' where kind = 'transfer'",
      "update stock set transferred_in = 0 where visit_id = 2",
    ])
    expect breaks("stock_check", [
      "update entry set status = 'voided' where kind = 'declaration'",
      "update stock set declared = 0",
    ])
    expect breaks("amount_is_final", [
      "update entry_amount set quantity = 901 where entry_id = 1",
      "update stock set declared = 901 where visit_id = 1",
    ])
  })
}

test "a cleared yacht's books and duty can't be rewritten" {
  with_categories(() => {
    tern = arrive("Tern")
    _ = tern.declare([line(wine, 900)])
    _ = tern.clear(count([line(wine, 0)]))

    expect breaks("cleared_visit_is_final", [
      "update visit set is_cleared = false, cleared_by = null",
    ])
    expect breaks("assessment_is_final", ["update assessment set duty = 0"])
    expect breaks("assessment_is_kept", ["delete from assessment"])
    expect breaks("amount_is_kept", ["delete from entry_amount", "delete from stock"])
    expect breaks("cleared_stock_is_final", [
      "update entry set status = 'voided'",
      "update stock set declared = 0",
    ])
    expect breaks("no_entry_after_clearance", [
      "insert into entry (kind, status, visit_id, note, recorded_by) values ('loss', 'pending', 1, '', 1)",
    ])
  })
}

test "nothing can be added to a cleared yacht's records, or taken from them" {
  with_categories(() => {
    (tern, skua, auk) = (arrive("Tern"), arrive("Skua"), arrive("Auk"))
    _ = skua.declare([line(wine, 900), line(harbour.cigars, 0)])
    _ = rule_on(skua.send(tern.id, [line(wine, 900)]).int_at("id"), "accept")
    _ = rule_on(tern.report_loss([line(wine, 1)]), "reject")
    _ = tern.inspect()
    _ = tern.clear(count([line(wine, 0)]))
    _ = auk.clear(count([]))

    // This line's figures agree with the books, so only its coming late is wrong with it.
    expect breaks("assessed_only_at_clearance", [
      "insert into assessment values (1, 2, 0, 5, -5, 0, 0, 0, 350, 0)",
    ])
    expect breaks("assessed_only_at_clearance", [
      "insert into assessment values (2, 2, 0, 5, -5, 0, 0, 0, 350, 0)",
    ])
    expect breaks("no_stock_after_clearance", ["insert into stock values (1, 2, 0, 0, 0, 0, 0, 0)"])
    expect breaks("stock_keeps_its_key", ["update stock set visit_id = 1 where category_id = 2"])
    expect breaks("stock_is_kept", ["delete from stock where visit_id = 1"])
    expect breaks("no_amount_after_clearance", ["insert into entry_amount values (2, 2, 0)"])
    expect breaks("no_amount_after_clearance", ["insert into entry_amount values (3, 2, 7)"])
    expect breaks("cleared_entry_is_final", ["update entry set note = 'new' where id = 2"])
    expect breaks("cleared_entry_is_final", ["update entry set status = 'pending' where id = 3"])
    expect breaks("entry_is_kept", ["delete from entry where id = 4"])
    expect breaks("visit_is_kept", ["delete from visit where id = 3"])
  })
}

test "a cleared yacht's stays can't change" {
  with_categories(() => {
    (tern, skua) = (arrive("Tern"), arrive("Skua"))
    _ = tern.board(person("ann"))
    _ = skua.board(person("bo"))
    harbour.skip(scenarios.day * 2)
    _ = tern.board(person("cy"))
    expect tern.clear(count([])).status() == 201

    rule = "cleared_stay_is_final"
    expect breaks(rule, ["update stay set last_day = '2027-03-02' where name = 'ann'"])
    expect breaks(rule, ["update stay set last_day = null where name = 'ann'"])
    expect breaks(rule, ["update stay set capacity = 'guest' where name = 'ann'"])
    expect breaks(rule, ["update stay set visit_id = 2 where name = 'ann'"])
    expect breaks(rule, ["update stay set visit_id = 1 where name = 'bo'"])
    expect breaks("cleared_stay_is_kept", ["delete from stay where name = 'cy'"])
    expect breaks("no_stay_after_clearance", [
      """
        insert into stay (visit_id, name, country, number, capacity, first_day, last_day)
        values (1, 'di', 'GBR', 'DI', 'crew', '2027-03-01', '2027-03-01')
        """,
    ])
  })
}

test "a clearance can't leave anyone aboard, or anything pending" {
  with_categories(() => {
    (tern, skua, auk) = (arrive("Tern"), arrive("Skua"), arrive("Auk"))
    _ = tern.board(person("ann"))
    _ = skua.send(auk.id, [line(wine, 1)])
    for (rule, id) in [
      ("clearance_ends_stays", tern.id),
      ("clearance_leaves_nothing_pending", skua.id),
      ("clearance_leaves_nothing_pending", auk.id),
    ] {
      expect breaks(rule, ["update visit set is_cleared = true, cleared_by = 1 where id = {id}"])
    }
  })
}

test "a clearance can't be dated before an accepted sealing or unsealing" {
  is_sealing = each(true, false)
  with_categories(() => {
    tern = arrive("Tern")
    harbour.skip(scenarios.day)
    aft = harbour.at_locker("aft", new_seal: "A-1")
    id = (if is_sealing { tern.seal(aft) } else { tern.unseal(aft) }).int_at("id")
    clear: List<sql.Statement> = [
      "update visit set is_cleared = true, cleared_by = 1, departs_on = '2027-03-01'",
    ]

    expect breaks("clearance_follows_unsealings", clear)
    _ = rule_on(id, "void")
    commit(clear)
  })
}

fn tern_arrives(country: Str, day: Str) -> List<sql.Statement> {
  [
    """
      insert into visit (yacht, country, number, captain_id, arrived_on, departs_on)
      values ('Tern', {country}, 'TERN', 2, {day}::text::date, '2027-03-10')
      """,
  ]
}

test "a visit can't arrive before the same yacht's last departure" {
  with_categories(() => {
    _ = arrive("Tern").clear(count([]))
    expect breaks("arrival_follows_departures", tern_arrives("CYM", "2027-02-28"))
    commit(tern_arrives("CYM", "2027-03-01"))
    commit(tern_arrives("GBR", "2027-02-28"))
  })
}

fn arrives_on(visit_id: Int, day: Str) -> List<sql.Statement> {
  ["update visit set arrived_on = {day}::text::date where id = {visit_id}"]
}

test "an arrival can't be made later, or moved to before the same yacht's last departure" {
  with_categories(() => {
    _ = arrive("Tern").clear(count([]))
    (tern, skua) = (arrive("Tern"), arrive("Skua"))
    expect breaks("moved_arrival_follows_departures", arrives_on(tern.id, "2027-02-28"))
    expect breaks("arrival_is_never_later", arrives_on(tern.id, "2027-03-02"))
    expect breaks("cleared_visit_is_final", arrives_on(1, "2027-02-28"))
    commit(arrives_on(skua.id, "2027-02-28"))
  })
}

// An earlier build let Tern come back before it had left.
const overlapping_visits: Sql = """
  do $$ begin
  insert into visit (yacht, country, number, captain_id, arrived_on, departs_on)
  values ('Tern', 'CYM', 'TERN', 1, '2027-02-01', '2027-02-10');
  update visit set is_cleared = true, cleared_by = 1;
  insert into visit (yacht, country, number, captain_id, arrived_on, departs_on)
  values ('Tern', 'CYM', 'TERN', 1, '2027-02-05', '2027-03-10');
  end $$
  """

test "a visit that already overlaps the yacht's last one can still be cleared" {
  harbour.with_upgrade(before: :accepted_entry_has_books, saved: overlapping_visits, () => {
    tern = harbour.Yacht(2, harbour.admin())
    expect harbour.refusal(tern.move_arrival("2027-02-04")) == "400 bad_dates"
    expect tern.clear(count([])).status() == 201
  })
}

data Figures {
  should_remain: Int = 5_250,
  counted: Int = 5_000,
  gap: Int = 250,
  earned: Int = 2_660,
  may_release: Int = 0,
  dutiable: Int = 590,
  duty_per_1000: Int = 6,
  cents: Int = 354,
}

// The statements that clear visit 1 on 3 March, with these figures for its wine.
fn clearance(line: Figures) -> List<sql.Statement> {
  [
    """
      insert into assessment values (1, 1, {line.should_remain}, {line.counted}, {line.gap},
        {line.earned}, {line.may_release}, {line.dutiable}, {line.duty_per_1000}, {line.cents} * 0.01)
      """,
    "update stay set last_day = '2027-03-03' where last_day is null",
    "update visit set is_cleared = true, cleared_by = 1, departs_on = '2027-03-03'",
  ]
}

test "an assessment has to agree with the saved stays, rates and books" {
  with_categories(() => {
    tern = arrive("Tern")
    _ = tern.declare([line(wine, 9_000)])
    _ = tern.board(person("ann"))
    _ = tern.board(person("bo", "guest").put("last_day", "2027-03-02"))
    _ = tern.board(person("cy", "child").put("first_day", "2027-03-02"))
    _ = tern.release([line(wine, 3_000)])
    _ = rule_on(tern.report_loss([line(wine, 750)]), "accept")
    _ = put_rate(wine, "2027-03-03", terms(150, guest: 7, child: 10, duty: 6))
    _ = put_rate(wine, "2027-03-04", terms(150, guest: 7, child: 10, duty: 9))

    // Each of these has one mistake, and is right in all that follows from it.
    for (rule, wrong) in [
      ("assessment_has_each_days_earnings", Figures { earned: 2_661, dutiable: 589, cents: 353 }),
      ("assessment_has_each_days_earnings", Figures { earned: 2_659, dutiable: 591 }),
      ("assessment_has_the_days_rate", Figures { duty_per_1000: 4, cents: 236 }),
      ("assessment_has_the_days_rate", Figures { duty_per_1000: 9, cents: 531 }),
      ("assessment_follows_books_and_count", Figures { should_remain: 5_251, gap: 251 }),
      ("assessment_follows_books_and_count", Figures { gap: 0 }),
      ("assessment_follows_books_and_count", Figures { dutiable: 1_340, cents: 804 }),
      ("assessment_follows_books_and_count", Figures { dutiable: 340, cents: 204 }),
      ("assessment_follows_books_and_count", Figures { cents: 355 }),
      ("assessment_follows_books_and_count", Figures { may_release: 1 }),
      (
        "assessment_follows_books_and_count",
        Figures { counted: 5_350, gap: -100, dutiable: 240, cents: 144 },
      ),
    ] {
      expect breaks(rule, clearance(wrong))
    }

    expect breaks("clearance_assesses_all_books", clearance(Figures {})[1..])
    commit(clearance(Figures {}))
    expect tern.captain.get("{tern.path}/clearance").json_at("duty") == "3.54"
  })
}

// Tern drew 5 l and earned 0.5 l, and its surplus of 4 l was taken off what was dutiable. Each
// `do` block is one transaction.
const earlier_clearance: Sql = """
  do $$ begin
  insert into category (name, base_unit) values ('wine', 'ml');
  insert into rate values (1, '2000-01-01', 500, 750, 0, 4);
  insert into visit (yacht, country, number, captain_id, arrived_on, departs_on)
  values ('Tern', 'CYM', 'TERN', 1, '2027-02-01', '2027-02-10');
  insert into stay (visit_id, name, country, number, capacity, first_day)
  values (1, 'ann', 'GBR', 'ANN', 'crew', '2027-02-01');
  insert into entry (kind, status, visit_id, locker, note, recorded_by)
  values ('declaration', 'accepted', 1, null, '', 1), ('unsealing', 'accepted', 1, 'aft', '', 1);
  insert into entry_amount values (1, 1, 5000), (2, 1, 5000);
  insert into stock values (1, 1, 5000, 0, 0, 0, 0, 0);
  update stock set released = 5000;
  end $$;
  do $$ begin
  insert into assessment values (1, 1, 0, 4000, -4000, 500, 0, 500, 4, 2);
  update stay set last_day = '2027-02-01';
  update visit set is_cleared = true, cleared_by = 1, departs_on = '2027-02-01';
  end $$
  """

test "a clearance that was given while a surplus offset releases keeps its figures" {
  harbour.with_upgrade(
    before: :assessment_follows_books_and_count,
    saved: earlier_clearance,
    () => {
      report = harbour.admin().get("/visits/1/clearance")
      expect report.int_at("lines.0.dutiable") == 500 and report.json_at("duty") == "2.00"
    },
  )
}

// The statements that release wine from visit 1, on a day of the island's.
fn release_of(ml: Int, day: Str?) -> List<sql.Statement> {
  [
    """
      insert into entry (kind, status, visit_id, locker, note, recorded_by, unsealed_on)
      values ('unsealing', 'accepted', 1, 'aft', '', 1, {day}::text::date)
      """,
    "insert into entry_amount select max(id), 1, {ml} from entry",
    """
      insert into stock values (1, 1, 9000, 0, 0, 0, {ml}, 0)
      on conflict (visit_id, category_id) do update set released = stock.released + {ml}
      """,
  ]
}

test "a release has to fit what the saved stays and rates allow" {
  with_categories(() => {
    (tern, skua) = (arrive("Tern", departs_on: "2027-03-03"), arrive("Skua"))
    _ = tern.declare([line(wine, 9_000)])
    _ = skua.board(person("di"))
    _ = tern.board(person("ann"))
    _ = tern.board(person("bo", "guest").put("last_day", "2027-03-02"))
    _ = tern.board(person("cy", "child").put("first_day", "2027-03-02"))
    _ = put_rate(wine, "2027-03-03", terms(150, guest: 7, child: 10))

    rule = "unsealing_within_each_days_credit"
    expect breaks(rule, release_of(2_661, "2027-03-01"))
    commit(release_of(2_660, "2027-03-01"))
    expect breaks(rule, release_of(1, "2027-03-01"))
    expect breaks("unsealed_by_today", release_of(1, "2027-03-04"))

    // It overstays by a day. An unsealing with no day gets one more, in case that has begun.
    harbour.skip(scenarios.day * 3)
    expect breaks(rule, release_of(161, "2027-03-04"))
    last = tern.release([line(wine, 160)]).int_at("id")
    expect breaks(rule, release_of(161, none))
    commit(release_of(160, none))

    // The yacht is left overdrawn, and a mistake can still be voided.
    expect harbour.officer().delete("/stays/2").status() == 204
    expect rule_on(last, "void").status() == 200
    expect breaks("locker_entry_is_checked_once", [
      "update entry set status = 'accepted', decided_by = 1 where id = {last}",
      "update stock set released = released + 160",
    ])
  })
}

test "while a yacht has a breach, a release has to fit what it has earned" {
  with_categories(() => {
    (tern, skua, breach) =
      (arrive("Tern"), arrive("Skua"), harbour.at_locker("bar").put("breach", true))
    _ = tern.declare([line(wine, 9_000)])
    _ = tern.board(person("ann"))
    _ = skua.unseal(breach)
    reported = tern.unseal(breach).int_at("id")

    expect breaks("unsealing_within_each_days_credit", release_of(501, "2027-03-01"))
    commit(release_of(500, "2027-03-01"))
    _ = rule_on(reported, "void")
    commit(release_of(4_500, "2027-03-01"))
  })
}

// Days are numbered from 20 February here, so today is 9.
fn date_of(number: Int) -> Date {
  Date { year: 2027, month: 2, day: 20 }.plus_days(number) else panic("it's in range")
}

data Aboard { capacity: Capacity, first: Int, nights: Int? }
data Revision { starts: Int, crew: Int, guest: Int, child: Int }

fn earned_through(last: Int, people: [Aboard], revisions: [Revision]) -> Int {
  var total = 0
  for on in 0..=last {
    rate = revisions.sorted_by(each_one => each_one.starts).last_where(found => found.starts <= on)
      else Revision { starts: 0, crew: 5, guest: 7, child: 1 }
    for one in people.filter(who => who.first <= on and on <= who.first + (who.nights else 99)) {
      total += match one.capacity {
        :crew => rate.crew
        :guest => rate.guest
        :child => rate.child
      }
    }
  }

  total
}

// The statements that clear visit 1, with none of its wine left.
fn clearance_on(day: Date, earned: Int, released: Int) -> List<sql.Statement> {
  [
    """
      insert into assessment
      values (1, 1, {9_000 - released}, 0, {9_000 - released}, {earned}, 0, {9_000 - earned}, 0, 0)
      """,
    "delete from stay where first_day > {day}",
    "update stay set last_day = {day} where last_day is null or last_day > {day}",
    "update visit set is_cleared = true, cleared_by = 1, departs_on = {day}",
  ]
}

fn check_earnings(people: [Aboard], revisions: [Revision], last: Int) {
  harbour.with_server(() => {
    _ = harbour.post_category("wine", :ml, terms(5, guest: 7, child: 1, duty: 0))
    tern = arrive("Tern", departs_on: "2027-03-04")
    _ = tern.declare([line(wine, 9_000)])

    var rows: List<sql.Statement> = ["update visit set arrived_on = '2027-02-20'"]
    for n, one in people {
      rows.push("""
        insert into stay (visit_id, name, country, number, capacity, first_day, last_day)
        values (1, 'ann', 'GBR', {n}::bigint::text, {one.capacity}, {date_of(one.first)},
          {one.nights.map(nights => date_of(one.first + nights))})
        """)
    }

    for rate in revisions {
      rows.push("""
        insert into rate
        values (1, {date_of(rate.starts)}, {rate.crew}, {rate.guest}, {rate.child}, 0)
        on conflict (category_id, starts_on) do update
        set crew = excluded.crew, guest = excluded.guest, child = excluded.child
        """)
    }

    commit(rows)
    (earned, planned) =
      (earned_through(last, people, revisions), earned_through(12, people, revisions))
    day = date_of(last).text()

    breach = tern.unseal(harbour.at_locker("bar").put("breach", true)).int_at("id")
    expect breaks("unsealing_within_each_days_credit", release_of(earned + 1, day))
    commit(release_of(earned, day))
    _ = rule_on(breach, "void")
    expect breaks("unsealing_within_each_days_credit", release_of(planned - earned + 1, day))
    commit(release_of(planned - earned, day))

    for wrong in [earned - 1, earned + 1] {
      expect breaks(
        "assessment_has_each_days_earnings",
        clearance_on(date_of(last), wrong, planned),
      )
    }

    commit(clearance_on(date_of(last), earned, planned))
  })
}

test "whatever the stays and rates, the records take what was earned and not a unit more" {
  set_time_limit(5m)
  var rng = random.new(each(0..24))
  people = List.filled_by(rng.below(12), _ => Aboard {
    capacity: Capacity.all[rng.below(3)],
    first: rng.below(16),
    nights: if rng.below(4) == 0 { none } else { rng.below(8) },
  })

  revisions = List.filled_by(rng.below(12), _ => Revision {
    starts: rng.below(16),
    crew: rng.below(10),
    guest: rng.below(10),
    child: rng.below(10),
  })

  check_earnings(people, revisions, rng.below(10))
}

test "books can't be opened with a release already in them" {
  with_categories(() => {
    _ = arrive("Tern")
    declaration: List<sql.Statement> = [
      """
        insert into entry (kind, status, visit_id, note, recorded_by)
        values ('declaration', 'accepted', 1, '', 1)
        """,
      "insert into entry_amount values (1, 1, 9000)",
    ]

    expect breaks("new_books_have_no_release", declaration + release_of(1, "2027-03-01"))
  })
}

test "an accepted entry can't be left out of the books" {
  with_categories(() => {
    (tern, skua) = (arrive("Tern"), arrive("Skua"))
    _ = tern.declare([line(wine, 900)])
    sent = tern.send(skua.id, [line(wine, 100)]).int_at("id")

    expect breaks("accepted_amount_has_books", ["insert into entry_amount values (1, 2, 5)"])

    // The stores leave Tern, and never reach Skua, which has no books yet.
    expect breaks("accepted_entry_has_books", [
      "update entry set status = 'accepted', decided_by = 1 where id = {sent}",
      "update stock set transferred_out = 100",
    ])
  })
}

test "the records can't have a captain unseal, accept or clear" {
  with_categories(() => {
    (tern, _, captain_id) = (arrive("Tern"), arrive("Skua"), 2)
    lost = tern.report_loss([line(wine, 0)])
    for (kind, locker) in [("unsealing", some("aft")), ("loss", none)] {
      expect breaks("only_officers_take_stores_out", [
        """
          insert into entry (kind, status, visit_id, locker, note, recorded_by)
          values ({kind}, 'accepted', 1, {locker}, '', {captain_id})
          """,
      ])
    }

    _ = tern.declare([line(wine, 1)])
    expect breaks("only_officers_accept", [
      "update entry set status = 'accepted', decided_by = {captain_id} where id = {lost}",
    ])
    expect breaks("only_officers_accept", [
      "update entry set status = 'accepted' where id = {lost}",
    ])
    expect breaks("only_officers_clear", [
      "update visit set is_cleared = true, cleared_by = {captain_id} where id = 2",
    ])
    expect breaks("new_visit_is_open", [
      """
        insert into visit
          (yacht, country, number, captain_id, arrived_on, departs_on, is_cleared, cleared_by)
        values ('Auk', 'CYM', 'AUK', 2, '2027-03-01', '2027-03-01', true, {captain_id})
        """,
    ])
  })
}

test "an unsealing can't be put in a captain's name afterward" {
  with_categories(() => {
    (tern, captain_id) = (arrive("Tern"), 2)
    _ = tern.inspect()
    expect breaks("entry_keeps_its_author", ["update entry set recorded_by = {captain_id}"])
  })
}

// Returns the entries that say that a seal was opened, or a request accepted, by no officer.
fn unauthorized() -> List<List<Text?>> {
  test_db.rows("""
    select id from entry
    where status in ('accepted', 'voided') and kind in ('unsealing', 'loss', 'transfer')
      and (coalesce(decided_by, recorded_by) <> {harbour.officer_id}
        or (kind = 'unsealing' and recorded_by <> {harbour.officer_id}))
    """)
}

test "whatever is written to an entry, it's an officer who unsealed or accepted it" {
  status = each("pending", "accepted", "rejected", "voided")
  with_categories(() => {
    (tern, skua, captain_id) = (arrive("Tern"), arrive("Skua"), 2)

    // These move nothing, so that the books agree with any status.
    nothing = [line(wine, 0)]
    _ = (tern.declare(nothing), skua.declare(nothing))
    var ids: List<Int> = [tern.inspect().int_at("id"), tern.inspect().int_at("id")]
    _ = rule_on(ids[0], "void")
    for verbs in ["", "accept", "accept void", "reject"] {
      for id in [tern.report_loss(nothing), tern.send(skua.id, nothing).int_at("id")] {
        ids.push(id)
        for verb in verbs.words() { expect rule_on(id, verb).status() == 200 }
      }
    }

    for id in ids {
      writes: List<sql.Statement> = [
        "update entry set status = {status} where id = {id}",
        "update entry set status = {status}, recorded_by = {captain_id} where id = {id}",
        "update entry set status = {status}, decided_by = {captain_id} where id = {id}",
        "update entry set status = {status}, decided_by = null where id = {id}",
        """
          insert into entry (kind, status, visit_id, to_visit_id, locker, note, recorded_by, decided_by)
          select kind, {status}, visit_id, to_visit_id, locker, note, recorded_by, {captain_id}
          from entry where id = {id}
          """,
      ]

      // It may be refused or harmless.
      for write in writes {
        commit([write]) catch _ {}
        expect unauthorized() == []
      }
    }
  })
}

test "a passport can't be saved in a second spelling" {
  with_categories(() => {
    _ = arrive("Tern").board(person("AB12"))
    for (country, number) in [
      ("gbr", "AB12"),
      ("GBR", "ab12"),
      ("GBR", "AB-12"),
      ("GBR", "AB 12"),
    ] {
      expect breaks("passport_has_one_spelling", [
        "update stay set country = {country}, number = {number}",
      ])
    }
  })
}

// The statement that records an inspection of a locker.
fn inspection(
  visit_id: Int,
  locker: Str,
  found: Str?,
  new_seal: Str? = none,
  breach: Bool = false,
) -> List<sql.Statement> {
  [
    """
      insert into entry (kind, status, visit_id, locker, found_seal, new_seal, breach, note, recorded_by)
      values ('unsealing', 'accepted', {visit_id}, {locker}, {found}, {new_seal}, {breach}, '', 1)
      """,
  ]
}

test "the records can't have a locker opened past a wrong or missing seal, unless it's a breach" {
  with_categories(() => {
    _ = (arrive("Tern"), arrive("Skua"), arrive("Auk").declare([line(wine, 1)]))
    commit(inspection(1, "aft", none, "A-1"))
    commit(inspection(1, "A.F.T", "a 1", "A-2"))
    commit(inspection(2, "aft", none, "A-3"))
    for (locker, found) in [("AFT", none), ("aft", some("A-1")), ("aft", "A-3"), ("bar", "A-2")] {
      expect breaks("seal_is_as_left_or_a_breach", inspection(1, locker, found))
    }

    commit(inspection(1, "aft", none, breach: true))
    commit(["update entry set status = 'voided' where new_seal = 'A-3'"])
    writes: List<sql.Statement> = [
      "update entry set breach = false where breach",
      "update entry set found_seal = 'A-9' where new_seal = 'A-2'",
      "update entry set new_seal = 'A-9' where new_seal = 'A-2'",
      "update entry set locker = 'bar' where new_seal = 'A-2'",
      "update entry set status = 'accepted', decided_by = 1 where new_seal = 'A-3'",
    ]

    for write in writes { expect breaks("locker_entry_is_checked_once", [write]) }
    expect breaks("only_lockers_have_seals", ["update entry set breach = true where id = 1"])
  })
}

test "the records can't have a seal's number accepted twice" {
  with_categories(() => {
    _ = (arrive("Tern"), arrive("Skua"))
    rule = "new_seal_is_unused_in_any_spelling"
    commit(inspection(1, "aft", none, "A-1"))
    expect breaks(rule, inspection(2, "aft", none, "a. 1"))
    expect breaks(rule, inspection(1, "bar", none, "A-2") + inspection(2, "bar", none, "A-2"))
    commit(["update entry set status = 'voided'"])
    commit(inspection(2, "aft", none, "a. 1"))
  })
}

test "the records ignore just the characters that don't matter in a name or a number" {
  with_categories(() => {
    _ = arrive("Tern")
    for n, mark in harbour.ignored_chars() {
      commit(inspection(1, "aft{mark}{n}", none, "A{mark}{n}"))
      expect breaks(
        "new_seal_is_unused_in_any_spelling",
        inspection(1, "bar", none, "{mark}a{n}{mark}"),
      )
      expect breaks("seal_is_as_left_or_a_breach", inspection(1, "{mark}aft{n}{mark}", none))
      commit(inspection(1, "aft{n}", "a{n}{mark}{mark}"))
    }

    commit(inspection(1, "fore", none, "B1"))
    for mark in harbour.near_misses() {
      expect breaks("seal_is_as_left_or_a_breach", inspection(1, "fore", "B{mark}1"))
    }
  })
}

// The statements that put wine back on visit 1, and take `off_books` from what's released.
fn put_back(ml: Int, off_books: Int, by: Int = 1, new_seal: Str? = "A-1") -> List<sql.Statement> {
  [
    """
      insert into entry (kind, status, visit_id, locker, new_seal, note, recorded_by, unsealed_on)
      values ('sealing', 'accepted', 1, 'aft', {new_seal}, '', {by}, '2027-03-01')
      """,
    "insert into entry_amount select max(id), 1, {ml} from entry",
    "update stock set released = released - {off_books}",
  ]
}

test "the records can't have more put back than was released, or by anyone but an officer" {
  with_categories(() => {
    (tern, captain_id) = (harbour.arrive_stocked("Tern"), 2)
    _ = tern.release([line(wine, 500)])
    expect breaks("put_back_was_released", put_back(501, 501))
    expect breaks("stock_follows_journal", put_back(400, 500))
    expect breaks("stock_follows_journal", put_back(501, 500))
    expect breaks("only_officers_take_stores_out", put_back(500, 500, by: captain_id))
    expect breaks("sealing_has_seal_and_day", put_back(500, 500, new_seal: none))
    commit(put_back(500, 500))
  })
}
