// Two requests at once have to end as they would if one of them had come first. Each pair is sent
// one after the other both ways round, which shows what those two endings are, and then raced.
import keys { KeyChecks }
import tasks
import server/scenarios { Reply, day }
import ./harbour {
  Yacht, arrive, at_locker, count, earliest, end_stay, line, move_person, officer, person, put_rate,
  rule_on, terms, wine,
}

with scenarios
with Keys, KeyChecks = harbour.test_keys()

// It's 3 March. Each yacht has 9 l under seal and plans to leave on the 10th. Ann has been on Tern
// since the 1st, and Bo on Skua, so each has earned 1.5 l of an allowance of 5 l.
data Port { tern: Yacht, skua: Yacht, ann: Int, bo: Int, declared: Int }

fn with_port(scene: fn(Port)) {
  harbour.with_categories(() => {
    (tern, skua) = (arrive("Tern"), arrive("Skua"))
    (ann, bo) = (tern.board(person("ann")).int_at("id"), skua.board(person("bo")).int_at("id"))
    _ = skua.declare([line(wine, 9_000)])
    _ = tern.declare([line(wine, 8_000)])
    declared = tern.declare([line(wine, 1_000)]).int_at("id")
    scenarios.move_clock(day * 2)
    scene(Port { tern, skua, ann, bo, declared })
  })
}

type Order = as_listed | reversed | at_once

fn Order.send(
  self,
  first: concurrent fn() -> Reply,
  second: concurrent fn() -> Reply,
) -> List<Reply> {
  match self {
    :as_listed => [first(), second()]
    :reversed => [second(), first()].reversed()
    :at_once =>
      simulate(only: [], () => tasks.map_index(2, at => if at == 0 { first() } else { second() }))
  }
}

fn Order.endings<T: Copy>(self, take as_listed: T, take reversed: T) -> List<T> {
  match self {
    :as_listed => [as_listed]
    :reversed => [reversed]
    :at_once => [as_listed, reversed]
  }
}

// ## A departure

test "a captain can't undo an officer's earlier departure by asking at the same time" {
  order = each(Order.all)
  with_port(port => {
    tern = port.tern
    replies =
      order.send(() => tern.depart_on("2027-03-08"), () => tern.replan(officer(), "2027-03-05"))
    expect order.endings(200, 403).has(replies[0].status()) and replies[1].status() == 200
    expect tern.captain.get(tern.path).text_at("departs_on") == "2027-03-05"
  })
}

// ## A stay

test "an officer who loses a race for a person is told which stay won" {
  set_time_limit(5m)
  (is_extension, order) = (each(true, false), each(Order.all))
  with_port(port => {
    (tern, skua) = (port.tern, port.skua)
    _ = end_stay(tern.captain, port.ann, "2027-03-04")
    later = person("ann").put("first_day", "2027-03-06")
    replies = order.send(
      () => if is_extension {
        end_stay(officer(), port.ann, "2027-03-06")
      } else {
        tern.board(later, by: officer())
      },
      () => skua.board(later),
    )

    expect order.endings((if is_extension { 200 } else { 201 }, 409), (409, 201))
      .has((replies[0].status(), replies[1].status()))
    if replies[0].status() == 409 {
      expect replies[0].body == harbour.already_aboard_in(replies[1].int_at("id"), skua.id)
    } else {
      expect replies[1].body == harbour.already_aboard
    }
  })
}

// ## An unsealing

type Cut = end_stay | cancel_stay | move_away | leave_early

test "an unsealing either comes before a cut in the allowance, or is held to it" {
  set_time_limit(5m)
  (cut, order) = (each(Cut.all), each(Order.all))
  with_port(port => {
    tern = port.tern
    replies = order.send(
      () => tern.release([line(wine, 4_000)]),
      () => match cut {
        :end_stay => end_stay(tern.captain, port.ann, "2027-03-04")
        :cancel_stay => officer().delete("/stays/{port.ann}")
        :move_away => move_person(port.ann, port.skua)
        :leave_early => tern.depart_on("2027-03-05")
      },
    )

    (status, allowance) = match cut {
      :end_stay => (200, 2_000)
      :cancel_stay => (204, 0)
      :move_away => (201, 1_000)
      :leave_early => (200, 2_500)
    }

    expect replies[1].status() == status and tern.figure("allowance") == allowance
    outcome = (replies[0].status(), tern.figure("books.released"), tern.figure("may_release"))
    expect order.endings((201, 4_000, 0), (409, 0, allowance)).has(outcome)
  })
}

// Ann's days give 5 l before these changes, and the two people's 3 l after them. Only the old
// departure and the new crew together would give 9 l.
test "an unsealing can't combine a departure and a crew that never held together" {
  order = each(Order.all)
  with_port(port => {
    replies = order.send(
      () => port.tern.release([line(wine, 5_001)]),
      () => {
        expect port.tern.depart_on("2027-03-04").status() == 200
        port.tern.board(person("cy"))
      },
    )

    expect harbour.refusal(replies[0]) == "409 over_allowance" and replies[1].status() == 201
    expect port.tern.figure("may_release") == 3_000
  })
}

test "an unsealing has the days of someone who moves aboard only if the move came first" {
  order = each(Order.all)
  with_port(port => {
    tern = port.tern
    replies = order.send(() => tern.release([line(wine, 9_000)]), () => move_person(port.bo, tern))
    expect replies[1].status() == 201
    expect order.endings((409, 9_000), (201, 0))
      .has((replies[0].status(), tern.figure("may_release")))
    expect (tern.figure("allowance"), port.skua.figure("allowance")) == (9_000, 1_000)
  })
}

// ## A seal

// Returns each reply's status, with the code of a refusal.
fn verdicts(replies: [Reply]) -> Text {
  replies
    .map(reply => if reply.status() < 400 { "{reply.status()}" } else { harbour.refusal(reply) })
    .join(", ")
}

test "of two officers who use one number at once, one is refused" {
  order = each(Order.all)
  with_port(port => {
    aft = at_locker("aft", new_seal: "D-1")
    replies = order.send(
      () => port.tern.seal(aft),
      () => harbour.admin().post("{port.skua.path}/sealings", aft.finish()),
    )
    expect order.endings("201, 409 seal_used", "409 seal_used, 201").has(verdicts(replies))
  })
}

test "of two officers who cut one seal at once, one is refused" {
  order = each(Order.all)
  with_port(port => {
    tern = port.tern
    _ = tern.seal(at_locker("aft", new_seal: "D-1"))
    replies = order.send(
      () => tern.unseal(at_locker("aft", "D-1", "D-2")),
      () => tern.unseal(at_locker("aft", "D-1", "D-3")),
    )

    expect order.endings("201, 409 wrong_seal, aft: D-2", "409 wrong_seal, 201, aft: D-3")
      .has("{verdicts(replies)}, {tern.lockers()[0]}")
  })
}

test "a release either comes before a breach, or is held to what's been earned" {
  order = each(Order.all)
  with_port(port => {
    replies = order.send(
      () => port.tern.release([line(wine, 1_501)]),
      () => port.tern.unseal(at_locker("fore").put("breach", true)),
    )

    expect order.endings("201, 201", "409 over_allowance, 201").has(verdicts(replies))
  })
}

test "released stores can't be both put back and voided" {
  order = each(Order.all)
  with_port(port => {
    (tern, litre) = (port.tern, [line(wine, 1_000)])
    drawn = tern.release(litre).int_at("id")
    replies = order.send(
      () => tern.seal(at_locker("fore", new_seal: "D-1"), litre),
      () => rule_on(drawn, "void"),
    )
    expect order.endings("201, 409 not_released", "409 not_released, 200").has(verdicts(replies))
    expect tern.figure("should_remain") == 9_000
  })
}

test "a yacht isn't cleared on a seal that's replaced or voided at the same time" {
  (is_void, order) = (each(true, false), each(Order.all))
  with_port(port => {
    tern = port.tern
    sealed = tern.seal(at_locker("aft", new_seal: "D-1")).int_at("id")
    replies = order.send(
      () => tern.clear(count([line(wine, 9_000)]).put("seals", ["D-1"])),
      () => if is_void {
        rule_on(sealed, "void")
      } else {
        tern.seal(at_locker("aft", "D-1", "D-2"))
      },
    )

    expect order.endings("201, 409 cleared", "409 wrong_seal, {if is_void { 200 } else { 201 }}")
      .has(verdicts(replies))
  })
}

// ## A clearance

type Rival =
  | unseal
  | declare
  | void
  | report_loss
  | receive_stores
  | board
  | end_stay
  | cancel_stay
  | move_away
  | move_aboard
  | clear_again

fn Rival.send(self, port: Port) -> Reply {
  tern = port.tern
  match self {
    :unseal => tern.release([line(wine, 4_000)])
    :declare => tern.declare([line(wine, 500)])
    :void => rule_on(port.declared, "void")
    :report_loss =>
      tern.captain.post("{tern.path}/losses", harbour.goods([line(wine, 500)]).finish())
    :receive_stores => port.skua.send(tern.id, [line(wine, 500)])
    :board => tern.board(person("cy"))
    :end_stay => end_stay(officer(), port.ann, "2027-03-01")
    :cancel_stay => officer().delete("/stays/{port.ann}")
    :move_away => move_person(port.ann, port.skua)
    :move_aboard => move_person(port.bo, tern)
    :clear_again => tern.clear(count([line(wine, 9_000)]))
  }
}

// The statuses of the rival and the clearance, and then the gap and the earnings that are saved.
type Outcome = (Int, Int, Int?, Int?)

// The officer counts 5 l.
table if_it_comes_first(rival: Rival) -> Outcome {
  :unseal         => (201, 201, 0, 1_500)
  :declare        => (201, 201, 4_500, 1_500)
  :void           => (200, 201, 3_000, 1_500)
  :report_loss    => (201, 409, none, none)
  :receive_stores => (201, 409, none, none)
  :board          => (201, 201, 4_000, 2_000)
  :end_stay       => (200, 201, 4_000, 500)
  :cancel_stay    => (204, 201, 4_000, 0)
  :move_away      => (201, 201, 4_000, 1_000)
  :move_aboard    => (201, 201, 4_000, 2_000)
  :clear_again    => (201, 409, 0, 1_500)
}

test "an unsealing today and a clearance for yesterday can't both be saved" {
  order = each(Order.all)
  with_port(port => {
    yesterday = count([line(wine, 9_000)]).put("departs_on", "2027-03-02")
    replies = order.send(() => port.tern.inspect(), () => port.tern.clear(yesterday))
    expect order.endings((201, 400), (409, 201)).has((replies[0].status(), replies[1].status()))
  })
}

test "a yacht's next visit can't be dated to overlap one that's being cleared" {
  order = each(Order.all)
  with_port(port => {
    body = harbour.arrival("Tern", 2, arrived_on: "2027-03-02")
    replies =
      order.send(() => harbour.open_visit(body), () => port.tern.clear(count([line(wine, 9_000)])))

    expect order.endings(409, 400).has(replies[0].status()) and replies[1].status() == 201
  })
}

test "a change during a clearance is either assessed or refused" {
  set_time_limit(5m)
  (rival, order) = (each(Rival.all), each(Order.all))
  with_port(port => {
    tern = port.tern
    replies = order.send(() => rival.send(port), () => tern.clear(count([line(wine, 5_000)])))
    saved = tern.captain.get("{tern.path}/clearance")
    [gap, earned] = ["gap", "earned"].map(field => if saved.status() == 200 {
      some(saved.int_at("lines.0.{field}"))
    } else {
      none
    }) else panic("there are two")

    outcome = (replies[0].status(), replies[1].status(), gap, earned)
    too_late: Outcome = (if rival is :receive_stores { 404 } else { 409 }, 201, 4_000, 1_500)
    expect order.endings(if_it_comes_first(rival), too_late).has(outcome)
    if replies[1].status() == 201 { expect saved.body == replies[1].body }

    // Nobody is left aboard a yacht that has gone.
    stays = tern.captain.get("{tern.path}/stays")
    if saved.status() == 200 { expect not stays.contains(`"last_day":null`) }
  })
}

// An unsealing only turns what was missing into what's released.
table after_the_preview(rival: Rival) -> Str {
  :unseal                         => "201"
  :report_loss or :receive_stores => "409 pending_entries"
  :clear_again                    => "409 cleared"
  else                            => "409 duty_changed"
}

test "whatever changes after a preview, a yacht is cleared at that duty or not at all" {
  set_time_limit(5m)
  (rival, order) = (each(Rival.all), each(Order.as_listed, Order.at_once))
  with_port(port => {
    (tern, counted) = (port.tern, count([line(wine, 5_000)]))
    expect tern.preview(counted).json_at("duty") == "10.00"
    replies = order.send(() => rival.send(port), () => tern.clear(counted.put("expected_duty", 10)))

    came_first = replies[0].status() < 400
    expect verdicts(replies[1..]) == if came_first { after_the_preview(rival) } else { "201" }
    saved = tern.captain.get("{tern.path}/clearance")
    if replies[1].status() == 201 {
      expect saved.json_at("duty") == "10.00"
    } else if rival is not :clear_again {
      expect saved.status() == 404
    }
  })
}

// ## A correction

test "the first terms can't be lowered under an unsealing that needed them" {
  order = each(Order.all)
  with_port(port => {
    replies = order.send(
      () => port.tern.release([line(wine, 5_000)]),
      () => put_rate(wine, earliest, terms(499, guest: 750)),
    )
    expect order.endings("201, 409 day_has_begun", "409 over_allowance, 200").has(verdicts(replies))
  })
}

test "a yacht is cleared under the corrected first terms, or they can't be corrected" {
  order = each(Order.all)
  with_port(port => {
    replies = order.send(
      () => port.tern.clear(count([line(wine, 5_000)])),
      () => put_rate(wine, earliest, terms(500, guest: 750, duty: 2)),
    )
    expect order.endings("201, 409 day_has_begun: 10.00", "201, 200: 5.00")
      .has("{verdicts(replies)}: {replies[0].json_at("duty")}")
    expect officer().get("{port.tern.path}/clearance").body == replies[0].body
  })
}

test "of two corrections of an arrival at once, the earlier day stands" {
  order = each(Order.all)
  with_port(port => {
    tern = port.tern
    replies =
      order.send(() => tern.move_arrival("2027-02-27"), () => tern.move_arrival("2027-02-26"))
    expect order.endings("200, 200", "400 bad_dates, 200").has(verdicts(replies))
    expect tern.captain.get(tern.path).text_at("arrived_on") == "2027-02-26"
  })
}

test "an arrival is corrected before the yacht's clearance, or not at all" {
  order = each(Order.all)
  with_port(port => {
    tern = port.tern
    replies = order.send(
      () => tern.move_arrival("2027-02-26"),
      () => tern.clear(count([line(wine, 9_000)])),
    )
    expect order.endings("200, 201: 2027-02-26", "409 cleared, 201: 2027-03-01")
      .has("{verdicts(replies)}: {tern.captain.get(tern.path).text_at("arrived_on")}")
  })
}

// ## The list of yachts in port

test "the list shows all of a change or none of it" {
  set_time_limit(5m)
  (is_clearance, order) = (each(true, false), each(Order.all))
  with_port(port => {
    tern = port.tern
    _ = tern.release([line(wine, 5_000)])
    _ = tern.depart_on("2027-03-04")

    // Each of these changes more than one of the tables that the list reads.
    earlier = officer().get("/in-port").body
    replies = order.send(
      () => officer().get("/in-port"),
      () => if is_clearance {
        tern.clear(count([line(wine, 4_000)]))
      } else {
        tern.seal(at_locker("aft", new_seal: "A-1").put("breach", true), [line(wine, 3_000)])
      },
    )

    later = officer().get("/in-port").body
    expect replies[1].status() == 201 and later != earlier
    expect order.endings(earlier, later).has(replies[0].body)
  })
}
