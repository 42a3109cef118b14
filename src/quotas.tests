import json
import keys { KeyChecks }
import tasks
import server/scenarios
import ./entries { Kind }
import ./harbour {
  arrive, at_locker, cigars, enrol, goods, line, officer, refusal, wine, with_categories,
}

with scenarios
with Keys, KeyChecks = harbour.test_keys()

// Gives an account this many amounts for visit 1, in entries of 200 categories and of every status.
// They're all of nothing, so that empty books agree with them.
fn use_quota(account_id: Int, amounts: Int) {
  harbour.commit([
    "insert into category (name, base_unit) select n, 'piece' from generate_series(3, 200) n",
    "insert into rate select id, '2000-01-01', 1, 1, 1, 1 from category where id > 2",
    "insert into stock select 1, id, 0, 0, 0, 0, 0, 0 from category on conflict do nothing",
    """
      insert into entry (id, kind, status, visit_id, note, recorded_by)
      select 1000 + n, 'loss', 'pending', 1, '', {account_id}
      from generate_series(0, ({amounts}::int - 1) / 200) n
      """,
    """
      insert into entry_amount
      select 1000 + n / 200, 1 + n % 200, 0 from generate_series(0, {amounts}::int - 1) n
      """,
    "update entry set status = 'rejected', decided_by = 1 where id = 1000",
    "update entry set status = 'accepted', decided_by = 1 where id in (1001, 1002)",
    "update entry set status = 'voided', voided_by = 1 where id = 1002",
  ])
}

test "every kind of entry is held to its author's 20,000 amounts, whatever became of them" {
  set_time_limit(5m)
  kind = each(Kind.all)
  with_categories(() => {
    (tern, skua, sam) = (arrive("Tern"), arrive("Skua"), enrol("sam", "supplier"))
    (captain_id, captain) = (2, tern.captain)
    (author_id, author, route, extra) = match kind {
      :declaration => (captain_id, captain, "declarations", json.object())
      :loss => (captain_id, captain, "losses", json.object())
      :transfer => (captain_id, captain, "transfers", json.object().put("to_visit_id", skua.id))
      :delivery => (sam.id, sam.client, "deliveries", json.object())
      :sealing => (harbour.officer_id, officer(), "sealings", json.object())
      :unsealing =>
        (harbour.officer_id, officer(), "unsealings", json.object().put("locker", "aft"))
    }

    use_quota(author_id, 19_998)
    path = "{tern.path}/{route}"
    extras = List.filled_by(4, n => if kind is :sealing {
      at_locker("{n}", new_seal: "{n}")
    } else {
      extra
    })

    ones = extras.map(body => body.put("goods", [line(wine, 0), line(wine, 0)]).finish())
    three = extras[0].put("goods", [line(wine, 0), line(cigars, 0), line(3, 0)]).finish()

    expect refusal(author.post(path, three)) == "409 over_quota"
    expect tasks.map_index(4, n => author.post(path, ones[n]).status()).sorted()
      == [201, 201, 409, 409]

    // Others have their own quota, and an inspection has no amounts.
    expect harbour.admin()
        .post("{tern.path}/declarations", goods([line(wine, 1)]).finish())
        .status()
      == 201
    expect tern.inspect().status() == 201
    expect tern.seal(at_locker("aft", new_seal: "A-1")).status() == 201
  })
}
