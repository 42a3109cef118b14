import keys { KeyChecks }
import tasks
import server/scenarios
import server/test_db
import ./harbour {
  arrive, cigars, enrol, goods, line, officer, person, refusal, wine, with_categories,
}

with scenarios
with Keys, KeyChecks = harbour.test_keys()

// Returns what a visit has of a category under seal, as the database has it.
fn sealed(visit_id: Int, category_id: Int = wine) -> Int {
  found = test_db.rows("""
    select declared + delivered + transferred_in - transferred_out - released - lost from stock
    where visit_id = {visit_id} and category_id = {category_id}
    """)
  found[0][0]?.to_int() else panic("it's a number")
}

test "a declaration adds up its packs in base units" {
  with_categories(() => {
    tern = arrive("Tern")
    declared = tern.captain.post(
      "{tern.path}/declarations",
      `
        {"goods":[
        {"category_id":2,"count":2,"size":25,"unit":"piece"},
        {"category_id":1,"count":12,"size":0.75,"unit":"l"},
        {"category_id":1,"count":3,"size":37.5,"unit":"cl"}]}
        `,
    )
    amounts = `[{"category_id":1,"quantity":10125},{"category_id":2,"quantity":50}]`
    expect declared.json_at("amounts") == amounts
    expect tern.captain.get("/entries").json_at("items.0.amounts") == amounts

    _ = tern.declare([line(wine, 1)])
    expect sealed(tern.id) == 10_126 and sealed(tern.id, cigars) == 50
  })
}

test "goods that don't fit their category are refused whole" {
  with_categories(() => {
    tern = arrive("Tern")
    most = packs.Packs { category_id: wine, count: 1_000_000, size: 1_000, unit: :l }
    expect refusal(tern.declare([])) == "400 no_goods"
    for (bad, code) in [
      (line(9, 1), "unknown_category"),
      (packs.Packs { ..line(wine, 1), unit: :kg }, "wrong_unit"),
      (packs.Packs { ..line(wine, 1), size: 0.5 }, "not_whole"),
      (most, "too_large"),
    ] {
      expect refusal(tern.declare([line(wine, 1), bad])) == "400 {code}"
    }

    expect tern.declare([most]).status() == 201
    expect refusal(tern.declare([line(wine, 1)])) == "409 too_large"
    expect officer().get("/entries").int_at("items.size") == 1
  })
}

test "a note can have 500 characters" {
  with_categories(() => {
    tern = arrive("Tern")
    for (size, status) in [(500, 201), (501, 400)] {
      body = goods([line(wine, 1)]).put("note", "é".repeat(size)).finish()
      expect tern.captain.post("{tern.path}/declarations", body).status() == status
    }
  })
}

test "a captain declares for their own yacht, and sees only its entries" {
  with_categories(() => {
    (tern, skua) = (arrive("Tern"), arrive("Skua"))
    _ = tern.declare([line(wine, 5)])
    body = goods([line(wine, 5)]).finish()
    expect skua.captain.post("{tern.path}/declarations", body).status() == 404
    expect skua.captain.get("/entries?visit_id={tern.id}").int_at("items.size") == 0
    expect officer().get("/entries?visit_id={tern.id}").int_at("items.size") == 1
    expect officer().get("/entries?visit_id={skua.id}").int_at("items.size") == 0
  })
}

test "a supplier delivers to any yacht in port, and sees only their own deliveries" {
  with_categories(() => {
    (tern, sam, sue) = (arrive("Tern"), enrol("sam", "supplier"), enrol("sue", "supplier"))
    _ = tern.declare([line(wine, 5)])
    lines = [line(wine, 20)]
    expect tern.deliver(lines, by: tern.captain).status() == 403
    expect sam.client.post("{tern.path}/declarations", goods(lines).finish()).status() == 403
    expect harbour.Yacht(9, tern.captain).deliver(lines, by: sam.client).status() == 404
    delivered = tern.deliver(lines, by: sam.client, note: "Delivery note 114")
    expect delivered.int_at("recorded_by") == sam.id

    expect sealed(tern.id) == 25
    expect [tern.captain, sam.client, sue.client].map(
      who => who.get("/entries").int_at("items.size")
    ) == [2, 1, 0]
  })
}

test "a delivery is too large or not, whatever the yacht already has" {
  with_categories(() => {
    (tern, skua, sam) = (arrive("Tern"), arrive("Skua"), enrol("sam", "supplier").client)
    tanks = packs.Packs { category_id: wine, count: 100, size: 1_000, unit: :l }
    _ = tern.declare([packs.Packs { ..tanks, count: 800_000 }])
    for yacht in [tern, skua] {
      expect yacht.deliver([tanks, line(cigars, 1)], by: sam).status() == 201
      for more in [line(wine, 1), packs.Packs { ..tanks, count: 500_000 }] {
        expect refusal(yacht.deliver([tanks, more], by: sam)) == "400 too_large"
      }
    }

    expect sealed(skua.id) == 100_000_000
  })
}

test "a retry doesn't deliver twice, even if a reply is lost" {
  with_categories(() => {
    (tern, sam) =
      (arrive("Tern"), enrol("sam", "supplier").client.with_header("idempotency-key", "k"))
    _ = simulate(only: [:lost_reply], () => tern.deliver([line(wine, 20)], by: sam))
    expect tern.deliver([line(wine, 20)], by: sam).status() == 201
    expect sealed(tern.id) == 20
  })
}

test "an officer releases up to the allowance, and no more than is under seal" {
  with_categories(() => {
    tern = arrive("Tern")
    _ = tern.declare([line(wine, 9_000), line(cigars, 4)])
    _ = tern.board(person("ann"))

    body = goods([line(wine, 3_000)]).put("locker", "aft").put("new_seal", "S-77").finish()
    expect tern.captain.post("{tern.path}/unsealings", body).status() == 403
    expect officer().post("{tern.path}/unsealings", body).text_at("new_seal") == "S-77"
    expect tern.unseal(harbour.at_locker("aft", found: "S-77")).status() == 201

    expect refusal(tern.release([line(wine, 2_000), line(wine, 1)])) == "409 over_allowance"
    expect refusal(tern.release([line(wine, 2_000), line(cigars, 5)])) == "409 not_under_seal"
    expect tern.figure("may_release") == 2_000 and tern.figure("should_remain") == 6_000
    expect tern.release([line(wine, 2_000), line(cigars, 4)]).status() == 201

    // An earlier departure leaves the yacht overdrawn, but its locker can still be inspected.
    _ = tern.depart_on("2027-03-02")
    expect tern.figure("may_release") == 0
    expect tern.inspect().status() == 201
  })
}

test "officers who unseal at once share one allowance" {
  with_categories(() => {
    tern = arrive("Tern")
    _ = tern.declare([line(wine, 9_000)])
    _ = tern.board(person("ann"))
    statuses = tasks.map_index(4, _ => tern.release([line(wine, 2_000)]).status())
    expect statuses.sorted() == [201, 201, 409, 409]
    expect sealed(tern.id) == 5_000
  })
}

// Gives an account this many amounts for visit 1, in entries of 200 categories and of every status.
// They're all of nothing, so that empty books agree with them.
fn use_quota(account_id: Int, amounts: Int) {
  harbour.commit([
    "insert into category (name, base_unit) select n, 'piece' from generate_series(3, 200) n",
    "insert into rate select id, '2000-01-01', 1, 1, 1, 1 from category where id > 2",
    "insert into stock select 1, id, 0, 0, 0, 0, 0, 0 from category on conflict do nothing",
    """
      insert into entry (id, kind, status, visit_id, note, recorded_by)
      select 1000 + n, 'loss', 'pending', 1, '', {account_id}
      from generate_series(0, ({amounts}::int - 1) / 200) n
      """,
    """
      insert into entry_amount
      select 1000 + n / 200, 1 + n % 200, 0 from generate_series(0, {amounts}::int - 1) n
      """,
    "update entry set status = 'rejected', decided_by = 1 where id = 1000",
    "update entry set status = 'accepted', decided_by = 1 where id in (1001, 1002)",
    "update entry set status = 'voided', voided_by = 1 where id = 1002",
  ])
}

test "every kind of entry is held to its author's 20,000 amounts, whatever became of them" {
  set_time_limit(5m)
  kind = each(Kind.all)
  with_categories(() => {
    (tern, skua, sam) = (arrive("Tern"), arrive("Skua"), enrol("sam", "supplier"))
    (captain_id, captain) = (2, tern.captain)
    (author_id, author, route, extra) = match kind {
      :declaration => (captain_id, captain, "declarations", json.object())
      :loss => (captain_id, captain, "losses", json.object())
      :transfer => (captain_id, captain, "transfers", json.object().put("to_visit_id", skua.id))
      :delivery => (sam.id, sam.client, "deliveries", json.object())
      :sealing => (harbour.officer_id, officer(), "sealings", json.object())
      :unsealing =>
        (harbour.officer_id, officer(), "unsealings", json.object().put("locker", "aft"))
    }

    use_quota(author_id, 19_998)
    path = "{tern.path}/{route}"
    extras = List.filled_by(4, n => if kind is :sealing {
      harbour.at_locker("{n}", new_seal: "{n}")
    } else {
      extra
    })

    ones = extras.map(body => body.put("goods", [line(wine, 0), line(wine, 0)]).finish())
    three = extras[0].put("goods", [line(wine, 0), line(cigars, 0), line(3, 0)]).finish()

    expect refusal(author.post(path, three)) == "409 over_quota"
    expect tasks.map_index(4, n => author.post(path, ones[n]).status()).sorted()
      == [201, 201, 409, 409]

    // Others have their own quota, and an inspection has no amounts.
    expect harbour.admin()
        .post("{tern.path}/declarations", goods([line(wine, 1)]).finish())
        .status()
      == 201
    expect tern.inspect().status() == 201
    expect tern.seal(harbour.at_locker("aft", new_seal: "A-1")).status() == 201
  })
}
