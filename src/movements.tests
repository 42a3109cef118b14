import keys { KeyChecks }
import server/scenarios
import ./harbour {
  arrive, cigars, enrol, goods, line, officer, refusal, sealed, wine, with_categories,
}

with scenarios
with Keys, KeyChecks = harbour.test_keys()

test "a declaration adds up its packs in base units" {
  with_categories(() => {
    tern = arrive("Tern")
    declared = tern.captain.post(
      "{tern.path}/declarations",
      `
        {"goods":[
        {"category_id":2,"count":2,"size":25,"unit":"piece"},
        {"category_id":1,"count":12,"size":0.75,"unit":"l"},
        {"category_id":1,"count":3,"size":37.5,"unit":"cl"}]}
        `,
    )
    amounts = `[{"category_id":1,"quantity":10125},{"category_id":2,"quantity":50}]`
    expect declared.json_at("amounts") == amounts
    expect tern.captain.get("/entries").json_at("items.0.amounts") == amounts

    _ = tern.declare([line(wine, 1)])
    expect sealed(tern.id) == 10_126 and sealed(tern.id, cigars) == 50
  })
}

test "goods that don't fit their category are refused whole" {
  with_categories(() => {
    tern = arrive("Tern")
    most = packs.Packs { category_id: wine, count: 1_000_000, size: 1_000, unit: :l }
    expect refusal(tern.declare([])) == "400 no_goods"
    for (bad, code) in [
      (line(9, 1), "unknown_category"),
      (packs.Packs { ..line(wine, 1), unit: :kg }, "wrong_unit"),
      (packs.Packs { ..line(wine, 1), size: 0.5 }, "not_whole"),
      (most, "too_large"),
    ] {
      expect refusal(tern.declare([line(wine, 1), bad])) == "400 {code}"
    }

    expect tern.declare([most]).status() == 201
    expect refusal(tern.declare([line(wine, 1)])) == "409 too_large"
    expect officer().get("/entries").int_at("items.size") == 1
  })
}

test "a note can have 500 characters" {
  with_categories(() => {
    tern = arrive("Tern")
    for (size, status) in [(500, 201), (501, 400)] {
      body = goods([line(wine, 1)]).put("note", "é".repeat(size)).finish()
      expect tern.captain.post("{tern.path}/declarations", body).status() == status
    }
  })
}

test "a captain declares for their own yacht, and sees only its entries" {
  with_categories(() => {
    (tern, skua) = (arrive("Tern"), arrive("Skua"))
    _ = tern.declare([line(wine, 5)])
    body = goods([line(wine, 5)]).finish()
    expect skua.captain.post("{tern.path}/declarations", body).status() == 404
    expect skua.captain.get("/entries?visit_id={tern.id}").int_at("items.size") == 0
    expect officer().get("/entries?visit_id={tern.id}").int_at("items.size") == 1
    expect officer().get("/entries?visit_id={skua.id}").int_at("items.size") == 0
  })
}

test "a supplier delivers to any yacht in port, and sees only their own deliveries" {
  with_categories(() => {
    (tern, sam, sue) = (arrive("Tern"), enrol("sam", "supplier"), enrol("sue", "supplier"))
    _ = tern.declare([line(wine, 5)])
    lines = [line(wine, 20)]
    expect tern.deliver(lines, by: tern.captain).status() == 403
    expect sam.client.post("{tern.path}/declarations", goods(lines).finish()).status() == 403
    expect harbour.Yacht(9, tern.captain).deliver(lines, by: sam.client).status() == 404
    delivered = tern.deliver(lines, by: sam.client, note: "Delivery note 114")
    expect delivered.int_at("recorded_by") == sam.id

    expect sealed(tern.id) == 25
    expect [tern.captain, sam.client, sue.client].map(
      who => who.get("/entries").int_at("items.size")
    ) == [2, 1, 0]
  })
}

test "a delivery is too large or not, whatever the yacht already has" {
  with_categories(() => {
    (tern, skua, sam) = (arrive("Tern"), arrive("Skua"), enrol("sam", "supplier").client)
    tanks = packs.Packs { category_id: wine, count: 100, size: 1_000, unit: :l }
    _ = tern.declare([packs.Packs { ..tanks, count: 800_000 }])
    for yacht in [tern, skua] {
      expect yacht.deliver([tanks, line(cigars, 1)], by: sam).status() == 201
      for more in [line(wine, 1), packs.Packs { ..tanks, count: 500_000 }] {
        expect refusal(yacht.deliver([tanks, more], by: sam)) == "400 too_large"
      }
    }

    expect sealed(skua.id) == 100_000_000
  })
}

test "a retry doesn't deliver twice, even if a reply is lost" {
  with_categories(() => {
    (tern, sam) =
      (arrive("Tern"), enrol("sam", "supplier").client.with_header("idempotency-key", "k"))
    _ = simulate(only: [:lost_reply], () => tern.deliver([line(wine, 20)], by: sam))
    expect tern.deliver([line(wine, 20)], by: sam).status() == 201
    expect sealed(tern.id) == 20
  })
}
