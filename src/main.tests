// The whole server against a plain model, which is written from SPEC.md and NOTES.md. It keeps a
// square for each person and day, and works every total out again from a list of movements.
import json
import keys { KeyChecks }
import random
import time
import server/scenarios { day }
import ./harbour { Yacht, admin, count, goods, line, officer, person, rule_on, wine }

with scenarios
with Keys, KeyChecks = harbour.test_keys()

type Verb =
  | board
  | sign_off
  | move
  | replan
  | declare
  | deliver
  | unseal
  | lose
  | send
  | void
  | revise
  | sleep
  | clear

type Small = Int where 0 <= it < 12
data Action { verb: Verb, yacht: Small, who: Small, n: Small }

// Days are numbered from 1 March, which is day 0.
const days = 80

fn date(number: Int) -> Text {
  time.date(Moment.from_seconds(1_803_859_200) + day * number).text()
}

expect date(0) == "2027-03-01"

data Square { stay_id: Int, yacht: Int, is_guest: Bool }
data Movement { id: Int, verb: Verb, from: Int?, to: Int?, ml: Int }
data Berth { yacht: Yacht, departs: Int }

type Model {
  today: Int = 0,
  berths: List<Berth>,                       // The yachts that are in port.
  squares: Map<(Int, Int), Square> = Map(),  // By person and day.
  movements: List<Movement> = [],
  crew_ml: List<Int> = List.filled(days, 500),
  cents_a_litre: List<Int> = List.filled(days, 400),
}

fn Model.earned(self, yacht: Int, through: Int) -> Int {
  var total = 0
  for (_, on), square in @squares {
    if square.yacht == yacht and on <= through {
      total += if square.is_guest { 750 } else { @crew_ml[on] }
    }
  }

  total
}

fn Model.sealed(self, yacht: Int) -> Int {
  @movements.sum(m => if m.to == yacht { m.ml } else if m.from == yacht { -m.ml } else { 0 })
}

fn Model.total(self, yacht: Int, verb: Verb) -> Int {
  @movements.sum(m => if m.from == yacht and m.verb == verb { m.ml } else { 0 })
}

fn Model.may_release(self, berth: Berth) -> Int {
  id = berth.yacht.id
  left = @earned(id, max(berth.departs, @today)) - @total(id, :unseal)
  left.clamp(0, @sealed(id))
}

fn Model.fill(edit self, who: Int, first: Int, square: Square) {
  for on in first..days { @squares[(who, on)] = square }
}

// Each step checks that the server refuses just what the model does.
fn Model.step_people(edit self, action: Action, yacht: Yacht) {
  (who, on) = (action.who % 3, @today + action.n % 4)
  if action.verb is :board {
    is_guest = action.n >= 6
    reply = yacht.board(
      person("p{who}", if is_guest { "guest" } else { "crew" }).put("first_day", date(on))
    )
    is_taken = @squares.any((key, _) => key.0 == who and key.1 >= on)
    expect reply.status() == if is_taken { 409 } else { 201 }
    if not is_taken {
      @fill(who, on, Square { stay_id: reply.int_at("id"), yacht: yacht.id, is_guest })
    }

    return
  }

  square = copy @squares.get((who, on)) else return
  if not @berths.any(berth => berth.yacht.id == square.yacht) { return }
  if action.verb is :sign_off {
    expect harbour.end_stay(officer(), square.stay_id, date(on)).status() == 200
    @squares.retain((key, each_square) => each_square.stay_id != square.stay_id or key.1 <= on)
    return
  }

  body = json.object().put("to_visit_id", yacht.id).put("first_day", date(on)).finish()
  reply = officer().post("/stays/{square.stay_id}/transfer", body)
  expect reply.status() == if square.yacht == yacht.id { 400 } else { 201 }
  if square.yacht == yacht.id { return }
  for later in on..days {
    if @squares.get((who, later)) == square {
      @squares[(who, later)] = Square { ..square, stay_id: reply.int_at("id"), yacht: yacht.id }
    }
  }
}

// Settles a pending loss or transfer, which is accepted if the stores are there.
fn Model.settle(edit self, movement: Movement, from: Int) {
  fits = movement.ml <= @sealed(from)
  expect rule_on(movement.id, "accept").status() == if fits { 200 } else { 409 }
  if fits {
    @movements.push(movement)
  } else {
    expect rule_on(movement.id, "reject").status() == 200
  }
}

fn Model.void(edit self, at: Int) {
  movement = @movements[at]
  ends = [movement.from, movement.to].filter_map(end => end)
  is_allowed = ends.all(id => @berths.any(berth => berth.yacht.id == id))
    and (movement.to.map(id => @sealed(id) >= movement.ml) else true)
  expect rule_on(movement.id, "void").status() == if is_allowed { 200 } else { 409 }
  if is_allowed { _ = @movements.remove(at) }
}

// Another yacht takes the berth.
fn Model.clear(edit self, at: Int, counted: Int) {
  yacht = copy @berths[at].yacht
  gone = @sealed(yacht.id) + @total(yacht.id, :unseal) + @total(yacht.id, :lose) - counted
  dutiable = max(gone - @earned(yacht.id, @today) - @total(yacht.id, :lose), 0)

  report = yacht.clear(count([line(wine, counted)]))
  expect report.int_at("lines.0.should_remain") == @sealed(yacht.id)
  expect report.int_at("lines.0.dutiable") == dutiable
  expect report.json_at("duty").replace(".", "").to_int()
    == dutiable * @cents_a_litre[@today] / 1_000

  today = @today
  @squares.retain((key, square) => square.yacht != yacht.id or key.1 <= today)
  @berths[at] = new_berth("after {yacht.id}", today)
}

fn new_berth(name: Str, today: Int) -> Berth {
  yacht = harbour.arrive(name, date(today + 3))
  _ = yacht.declare([line(wine, 0)])
  Berth { yacht, departs: today + 3 }
}

fn Model.step(edit self, action: Action, supplier: scenarios.TestClient) {
  (at, ml, verb) = (action.yacht % 2, action.n * 251, action.verb)
  (yacht, other) = (copy @berths[at].yacht, @berths[1 - at].yacht.id)
  lines = [line(wine, ml)]
  match verb {
    :board | :sign_off | :move => @step_people(action, yacht)
    :replan => {
      @berths[at].departs = @today + action.n
      expect yacht.depart_on(date(@today + action.n)).status() == 200
    }
    :declare | :deliver => {
      reply = if verb is :declare {
        yacht.declare(lines)
      } else {
        supplier.post("{yacht.path}/deliveries", goods(lines).finish())
      }

      @movements.push(Movement { id: reply.int_at("id"), verb, from: none, to: yacht.id, ml })
    }
    :unseal => {
      (reply, fits) = (yacht.unseal(lines), ml <= @may_release(@berths[at]))
      expect reply.status() == if fits { 201 } else { 409 }
      if fits {
        @movements.push(Movement { id: reply.int_at("id"), verb, from: yacht.id, to: none, ml })
      }
    }
    :lose => @settle(
      Movement { id: yacht.report_loss(lines), verb, from: yacht.id, to: none, ml },
      yacht.id,
    )
    :send => @settle(
      Movement { id: yacht.send(other, lines).int_at("id"), verb, from: yacht.id, to: other, ml },
      yacht.id,
    )
    :void => if action.n < @movements.size { @void(@movements.size - 1 - action.n) }
    :revise => {
      // Each revision starts tomorrow, so no later one is ever waiting.
      terms = json.object()
        .put("crew", action.n * 100)
        .put("guest", 750)
        .put("child", 0)
        .put("duty_per_1000", action.who)
      expect admin().put("/categories/{wine}/rates/{date(@today + 1)}", terms.finish()).status()
        == 200
      for on in @today + 1..days {
        (@crew_ml[on], @cents_a_litre[on]) = (action.n * 100, action.who * 100)
      }
    }
    :sleep => {
      harbour.skip(day)
      @today += 1
    }
    :clear => @clear(at, max(@sealed(yacht.id) + 300 - action.n * 100, 0))
  }
}

fn compare_with_model(actions: [Action]) {
  harbour.with_categories(() => {
    supplier = harbour.enrol("sam", "supplier").client
    var model = Model { berths: [new_berth("Tern", 0), new_berth("Skua", 0)] }
    for action in actions {
      model.step(action, supplier)
      for berth in model.berths {
        statement = berth.yacht.captain.get("{berth.yacht.path}/statement")
        expect statement.int_at("lines.0.should_remain") == model.sealed(berth.yacht.id)
        expect statement.int_at("lines.0.earned") == model.earned(berth.yacht.id, model.today)
        expect statement.int_at("lines.0.may_release") == model.may_release(berth)
      }
    }
  })
}

type Actions = List<Action> where it.size <= 16

test "the server agrees with the model" (actions: Actions) {
  set_time_limit(5m)
  compare_with_model(actions)
}

// Generated lists are short, and seldom reach a yacht that has both a crew and a history.
test "the server agrees with the model through a busy season" {
  set_time_limit(5m)
  var rng = random.new(each(1, 2, 3))
  compare_with_model(List.filled_by(250, _ => Action {
    verb: Verb.all[rng.below(Verb.all.size)],
    yacht: rng.below(12),
    who: rng.below(12),
    n: rng.below(12),
  }))
}
