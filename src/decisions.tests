import keys { KeyChecks }
import tasks
import server/scenarios
import ./harbour {
  arrive, at_locker, enrol, line, officer, person, refusal, rule_on, wine, with_categories,
}

with scenarios
with Keys, KeyChecks = harbour.test_keys()

test "a loss counts once an officer accepts it, and only once" {
  with_categories(() => {
    tern = arrive("Tern")
    _ = tern.declare([line(wine, 9_000)])
    id = tern.report_loss([line(wine, 750)])
    expect tern.figure("should_remain") == 9_000
    expect officer().get("/entries?status=pending").int_at("items.0.id") == id

    expect tern.captain.post("/entries/{id}/accept", "").status() == 403
    expect rule_on(id, "accept").int_at("decided_by") == harbour.officer_id
    expect refusal(rule_on(id, "accept")) == "409 not_pending"
    expect refusal(rule_on(id, "reject")) == "409 not_pending"
    expect tern.figure("should_remain") == 8_250 and tern.figure("books.lost") == 750
  })
}

test "a loss of more than is under seal can only be rejected or withdrawn" {
  with_categories(() => {
    (tern, skua) = (arrive("Tern"), arrive("Skua"))
    _ = tern.declare([line(wine, 500)])
    id = tern.report_loss([line(wine, 501)])
    expect refusal(rule_on(id, "accept")) == "409 not_under_seal"

    expect skua.captain.post("/entries/{id}/reject", "").status() == 404
    expect tern.captain.post("/entries/{id}/reject", "").text_at("status") == "rejected"
    expect refusal(rule_on(id, "accept")) == "409 not_pending"
    expect tern.figure("should_remain") == 500
  })
}

test "a transfer moves stores once, when an officer accepts it" {
  with_categories(() => {
    (tern, skua, auk) = (arrive("Tern"), arrive("Skua"), arrive("Auk"))
    _ = tern.declare([line(wine, 9_000)])
    expect refusal(tern.send(tern.id, [line(wine, 1)])) == "400 same_yacht"
    expect tern.send(99, [line(wine, 1)]).status() == 404

    id = tern.send(skua.id, [line(wine, 3_000)]).int_at("id")
    expect tern.figure("should_remain") == 9_000
    expect skua.captain.get("/entries?visit_id={skua.id}").int_at("items.0.amounts.0.quantity")
      == 3_000
    expect auk.captain.get("/entries").int_at("items.size") == 0
    expect skua.captain.post("/entries/{id}/accept", "").status() == 403

    statuses = tasks.map_index(3, _ => rule_on(id, "accept").status())
    expect statuses.sorted() == [200, 409, 409]
    expect tern.figure("should_remain") == 6_000 and skua.figure("should_remain") == 3_000
    expect tern.figure("books.released") == 0 and skua.figure("books.transferred_in") == 3_000
  })
}

test "stores that are promised to two yachts at once reach one of them" {
  with_categories(() => {
    (tern, others) = (arrive("Tern"), [arrive("Skua"), arrive("Auk")])
    _ = tern.declare([line(wine, 900)])
    ids = others.map(other => tern.send(other.id, [line(wine, 600)]).int_at("id"))
    statuses = tasks.map_index(2, at => rule_on(ids[at], "accept").status())
    expect statuses.sorted() == [200, 409]
    expect tern.figure("should_remain") == 300

    // The yacht that got nothing can decline what's still pending.
    at = if statuses[0] == 409 { 0 } else { 1 }
    expect others[at].captain.post("/entries/{ids[at]}/reject", "").status() == 200
    expect others[at].captain.get("{others[at].path}/statement").int_at("lines.size") == 0
  })
}

test "an officer voids each kind of entry, unless its stores have since gone" {
  with_categories(() => {
    (tern, skua, sam) = (arrive("Tern"), arrive("Skua"), enrol("sam", "supplier").client)
    _ = skua.board(person("ann"))
    declared = tern.declare([line(wine, 100)]).int_at("id")
    delivered = tern.deliver([line(wine, 20)], by: sam).int_at("id")
    sent = tern.send(skua.id, [line(wine, 50)]).int_at("id")
    expect refusal(rule_on(sent, "void")) == "409 not_accepted"
    _ = rule_on(sent, "accept")
    lost = tern.report_loss([line(wine, 5)])
    _ = rule_on(lost, "accept")
    released = skua.release([line(wine, 1)]).int_at("id")

    expect tern.captain.post("/entries/{declared}/void", "").status() == 403
    expect refusal(rule_on(declared, "void")) == "409 not_under_seal"
    expect refusal(rule_on(sent, "void")) == "409 not_under_seal"

    for (id, on_tern, on_skua) in [
      (released, 65, 50),
      (sent, 115, 0),
      (lost, 120, 0),
      (delivered, 100, 0),
      (declared, 0, 0),
    ] {
      expect rule_on(id, "void").int_at("voided_by") == harbour.officer_id
      expect refusal(rule_on(id, "void")) == "409 not_accepted"
      expect tern.figure("should_remain") == on_tern and skua.figure("should_remain") == on_skua
    }

    expect officer().get("/entries?status=voided").int_at("items.size") == 5
  })
}

test "a void can't leave less than nothing released or under seal, but needs no allowance" {
  with_categories(() => {
    for (name, declared) in [("Tern", 9_000), ("Skua", 5_000)] {
      yacht = harbour.arrive_stocked(name, ml: declared)
      drawn = yacht.release([line(wine, 5_000)]).int_at("id")
      sealing = at_locker("aft", new_seal: "{name} 1")
      put_back = yacht.seal(sealing, [line(wine, 3_000)]).int_at("id")
      expect yacht.figure("may_release") == 3_000
      expect refusal(rule_on(drawn, "void")) == "409 not_released"

      expect yacht.unseal(at_locker("aft", "{name} 1", "{name} 2"), [line(wine, 3_000)]).status()
        == 201
      if declared == 5_000 {
        expect refusal(rule_on(put_back, "void")) == "409 not_under_seal"
      } else {
        expect rule_on(put_back, "void").status() == 200
        expect ["books.released", "should_remain", "overdrawn"].map(field => yacht.figure(field))
          == [8_000, 1_000, 3_000]
      }

      expect yacht.lockers() == ["aft: {name} 2"]
    }
  })
}
