// The whole server against a plain model, which is written from SPEC.md and NOTES.md. It keeps a
// square for each person and day, and works every total out again from a list of movements.
import json
import keys { KeyChecks }
import random
import time
import server/scenarios { Reply, day }
import ./packs { Packs }
import ./harbour { Yacht, admin, count, goods, line, officer, person, rule_on }

with scenarios
with Keys, KeyChecks = harbour.test_keys()

type Verb =
  | board
  | sign_off
  | move
  | replan
  | declare
  | deliver
  | unseal
  | lose
  | send
  | void
  | revise
  | sleep
  | clear

type Small = Int where 0 <= it < 12
data Action { verb: Verb, yacht: Small, who: Small, n: Small, m: Small }

// Days are numbered from 1 March, which is day 0.
const days = 80

fn date(number: Int) -> Text {
  time.date(Moment.from_seconds(1_803_859_200) + day * number).text()
}

expect date(0) == "2027-03-01"

// The model's lists have an item for each of two categories, whose ids are 1 and 2.
const kinds: List<Int> = [0, 1]

fn lines_of(amounts: [Int]) -> List<Packs> { kinds.map(kind => line(kind + 1, amounts[kind])) }

const capacities: List<Text> = ["crew", "guest", "child"]

// `daily` is in the order of `capacities`.
data Terms { daily: List<Int>, duty_per_1000: Int }

fn Terms.body(self) -> json.Writer {
  var body = json.object().put("duty_per_1000", @duty_per_1000)
  for at, capacity in capacities { body = body.put(capacity, @daily[at]) }
  body
}

const first_terms: List<Terms> = [
  Terms { daily: [500, 750, 40], duty_per_1000: 4 },
  Terms { daily: [3, 2, 1], duty_per_1000: 355 },
]

data Square { stay_id: Int, yacht: Int, capacity: Int }
data Movement { id: Int, verb: Verb, from: Int?, to: Int?, amounts: List<Int> }
data Berth { yacht: Yacht, departs: Int }

type Model {
  today: Int = 0,
  berths: List<Berth>,                       // The yachts that are in port.
  squares: Map<(Int, Int), Square> = Map(),  // By person and day.
  movements: List<Movement> = [],
  revisions: Map<(Int, Int), Terms> = Map(),  // By category and the day that they start.
}

fn Model.terms(self, kind: Int, on: Int) -> Terms {
  for start in reverse 0..=on {
    if @revisions.get((kind, start)) is some(terms) { return terms }
  }

  first_terms[kind]
}

fn Model.earned(self, yacht: Int, kind: Int, through: Int) -> Int {
  var total = 0
  for (_, on), square in @squares {
    if square.yacht == yacht and on <= through { total += @terms(kind, on).daily[square.capacity] }
  }

  total
}

fn Model.sealed(self, yacht: Int, kind: Int) -> Int {
  @movements.sum(
    m => m.amounts[kind] * if m.to == yacht { 1 } else if m.from == yacht { -1 } else { 0 }
  )
}

fn Model.has(self, yacht: Int, amounts: [Int]) -> Bool {
  kinds.all(kind => amounts[kind] <= @sealed(yacht, kind))
}

fn Model.total(self, yacht: Int, kind: Int, verb: Verb) -> Int {
  @movements.sum(m => if m.from == yacht and m.verb == verb { m.amounts[kind] } else { 0 })
}

fn Model.allowance(self, berth: Berth, kind: Int) -> Int {
  @earned(berth.yacht.id, kind, max(berth.departs, @today))
}

fn Model.may_release(self, berth: Berth, kind: Int) -> Int {
  id = berth.yacht.id
  (@allowance(berth, kind) - @total(id, kind, :unseal)).clamp(0, @sealed(id, kind))
}

fn Model.fill(edit self, who: Int, first: Int, square: Square) {
  for on in first..days { @squares[(who, on)] = square }
}

// Each step checks that the server refuses just what the model does.
fn Model.step_people(edit self, action: Action, yacht: Yacht) {
  (who, on) = (action.who % 3, @today + action.n % 4)
  if action.verb is :board {
    capacity = action.m % 3
    reply = yacht.board(person("p{who}", capacities[capacity]).put("first_day", date(on)))
    is_taken = @squares.any((key, _) => key.0 == who and key.1 >= on)
    expect reply.status() == if is_taken { 409 } else { 201 }
    if not is_taken {
      @fill(who, on, Square { stay_id: reply.int_at("id"), yacht: yacht.id, capacity })
    }

    return
  }

  square = copy @squares.get((who, on)) else return
  if not @berths.any(berth => berth.yacht.id == square.yacht) { return }
  if action.verb is :sign_off {
    expect harbour.end_stay(officer(), square.stay_id, date(on)).status() == 200
    @squares.retain((key, each_square) => each_square.stay_id != square.stay_id or key.1 <= on)
    return
  }

  body = json.object().put("to_visit_id", yacht.id).put("first_day", date(on)).finish()
  reply = officer().post("/stays/{square.stay_id}/transfer", body)
  expect reply.status() == if square.yacht == yacht.id { 400 } else { 201 }
  if square.yacht == yacht.id { return }
  for later in on..days {
    if @squares.get((who, later)) == square {
      @squares[(who, later)] = Square { ..square, stay_id: reply.int_at("id"), yacht: yacht.id }
    }
  }
}

// Settles a pending loss or transfer, which is accepted if the stores are there.
fn Model.settle(edit self, movement: Movement, from: Int) {
  fits = @has(from, movement.amounts)
  expect rule_on(movement.id, "accept").status() == if fits { 200 } else { 409 }
  if fits {
    @movements.push(movement)
  } else {
    expect rule_on(movement.id, "reject").status() == 200
  }
}

fn Model.void(edit self, at: Int) {
  movement = @movements[at]
  ends = [movement.from, movement.to].filter_map(end => end)
  is_allowed = ends.all(id => @berths.any(berth => berth.yacht.id == id))
    and (movement.to.map(id => @has(id, movement.amounts)) else true)
  expect rule_on(movement.id, "void").status() == if is_allowed { 200 } else { 409 }
  if is_allowed { _ = @movements.remove(at) }
}

// Checks a clearance's report, for a departure on that day.
fn Model.check_report(self, report: Reply, yacht: Int, on: Int, counts: [Int]) {
  var total = 0
  for kind, counted in counts {
    (sealed, earned) = (@sealed(yacht, kind), @earned(yacht, kind, on))
    released = @total(yacht, kind, :unseal)
    dutiable = max(released + sealed - counted - earned, 0)
    cents = dutiable * @terms(kind, on).duty_per_1000 / 10
    total += cents

    // One more can be taken while it's in the books and the lockers, and the allowance covers it
    // along with all that was released or is missing.
    var free = 0
    while free < min(sealed, counted) and released + max(sealed - counted, 0) + free < earned {
      free += 1
    }

    fields = ["should_remain", "counted", "gap", "earned", "may_release", "dutiable", "books.lost"]
    expect fields.map(field => report.int_at("lines.{kind}.{field}"))
      == [sealed, counted, sealed - counted, earned, free, dutiable, @total(yacht, kind, :lose)]
    expect cents_at(report, "lines.{kind}.duty") == cents
  }

  expect cents_at(report, "duty") == total and report.text_at("departs_on") == date(on)
}

fn cents_at(report: Reply, field: Str) -> Int? { report.json_at(field).replace(".", "").to_int() }

// Another yacht takes the berth.
fn Model.clear(edit self, at: Int, action: Action) {
  yacht = copy @berths[at].yacht
  missing = [action.n * 100 - 300, action.m - 3]
  counts = kinds.map(kind => max(@sealed(yacht.id, kind) - missing[kind], 0))
  @check_report(yacht.clear(count(lines_of(counts))), yacht.id, @today, counts)

  today = @today
  @squares.retain((key, square) => square.yacht != yacht.id or key.1 <= today)
  @berths[at] = new_berth("after {yacht.id}", today)
}

fn new_berth(name: Str, today: Int) -> Berth {
  yacht = harbour.arrive(name, date(today + 3))
  _ = yacht.declare(lines_of([0, 0]))
  Berth { yacht, departs: today + 3 }
}

fn Model.step(edit self, action: Action, supplier: scenarios.TestClient) {
  (at, verb) = (action.yacht % 2, action.verb)
  amounts: List<Int> = [action.n * 251, action.m / 2]
  (yacht, other) = (copy @berths[at].yacht, @berths[1 - at].yacht.id)
  lines = lines_of(amounts)
  match verb {
    :board | :sign_off | :move => @step_people(action, yacht)
    :replan => {
      @berths[at].departs = @today + action.n
      expect yacht.depart_on(date(@today + action.n)).status() == 200
    }
    :declare | :deliver => {
      reply = if verb is :declare {
        yacht.declare(lines)
      } else {
        supplier.post("{yacht.path}/deliveries", goods(lines).finish())
      }

      @movements.push(Movement { id: reply.int_at("id"), verb, from: none, to: yacht.id, amounts })
    }
    :unseal => {
      reply = yacht.unseal(lines)
      fits = kinds.all(kind => amounts[kind] <= @may_release(@berths[at], kind))
      expect reply.status() == if fits { 201 } else { 409 }
      if fits {
        @movements.push(Movement {
          id: reply.int_at("id"),
          verb,
          from: yacht.id,
          to: none,
          amounts,
        })
      }
    }
    :lose => @settle(
      Movement { id: yacht.report_loss(lines), verb, from: yacht.id, to: none, amounts },
      yacht.id,
    )
    :send => @settle(
      Movement {
        id: yacht.send(other, lines).int_at("id"),
        verb,
        from: yacht.id,
        to: other,
        amounts,
      },
      yacht.id,
    )
    :void => if action.n < @movements.size { @void(@movements.size - 1 - action.n) }
    :revise => {
      (kind, start) = (action.yacht % 2, @today + 1 + action.who % 3)
      scale = if kind == 0 { 100 } else { 1 }
      daily = [action.n, action.m, action.who].map(n => n * scale)
      terms = Terms { daily, duty_per_1000: (action.n + action.m) * 700 / scale }
      path = "/categories/{kind + 1}/rates/{date(start)}"
      expect admin().put(path, terms.body().finish()).status() == 200
      @revisions[(kind, start)] = terms
    }
    :sleep => {
      harbour.skip(day)
      @today += 1
    }
    :clear => @clear(at, action)
  }
}

fn Model.check_statement(self, berth: Berth) {
  (id, statement) = (berth.yacht.id, berth.yacht.captain.get("{berth.yacht.path}/statement"))
  for kind in kinds {
    fields = ["should_remain", "earned", "allowance", "may_release"]
    expect fields.map(field => statement.int_at("lines.{kind}.{field}")) == [
      @sealed(id, kind),
      @earned(id, kind, @today),
      @allowance(berth, kind),
      @may_release(berth, kind),
    ]
  }
}

fn compare_with_model(actions: [Action]) {
  harbour.with_server(() => {
    for kind, (name, base_unit) in [("wine", "ml"), ("eggs", "piece")] {
      body = json.object().put("name", name).put("base_unit", base_unit)
      _ = admin().post("/categories", body.object("terms", first_terms[kind].body()).finish())
    }

    supplier = harbour.enrol("sam", "supplier").client
    var model = Model { berths: [new_berth("Tern", 0), new_berth("Skua", 0)] }
    for action in actions {
      model.step(action, supplier)
      for berth in model.berths { model.check_statement(berth) }
    }
  })
}

type Actions = List<Action> where it.size <= 16

test "the server agrees with the model" (actions: Actions) {
  set_time_limit(5m)
  compare_with_model(actions)
}

// Generated lists are short, and seldom reach a yacht that has both a crew and a history.
test "the server agrees with the model through a busy season" {
  set_time_limit(5m)
  var rng = random.new(each(1, 2, 3))
  compare_with_model(List.filled_by(250, _ => Action {
    verb: Verb.all[rng.below(Verb.all.size)],
    yacht: rng.below(12),
    who: rng.below(12),
    n: rng.below(12),
    m: rng.below(12),
  }))
}
