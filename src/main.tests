// The whole server against a plain model, which is written from SPEC.md and NOTES.md. It keeps a
// square for each person and day, and works every total out again from a list of movements.
import json
import keys { KeyChecks }
import random
import time
import server/scenarios { Reply, day }
import ./allowance { Money }
import ./packs { Packs }
import ./harbour { Yacht, count, line, officer, person, refusal, rule_on }

with scenarios
with Keys, KeyChecks = harbour.test_keys()

type Verb =
  | board
  | sign_off
  | cancel
  | move
  | replan
  | backdate
  | declare
  | deliver
  | seal
  | unseal
  | lose
  | send
  | decide
  | void
  | revise
  | correct
  | sleep
  | preview
  | clear

type Small = Int where 0 <= it < 12

data Action {
  verb: Verb,
  yacht: Small,
  who: Small,
  n: Small,
  m: Small,
  door: Small,
  finding: Small,
}

// Days are numbered from 1 March, which is day 0. A stay with no last day fills them to the end.
const days = 80

fn date(number: Int) -> Text {
  time.date(Moment.from_seconds(1_803_859_200) + day * number).text()
}

expect date(0) == "2027-03-01"

// The model's lists have an item for each of two categories, whose ids are 1 and 2.
const kinds: List<Int> = [0, 1]

fn lines_of(amounts: [Int]) -> List<Packs> { kinds.map(kind => line(kind + 1, amounts[kind])) }

const capacities: List<Text> = ["crew", "guest", "child"]

// `daily` is in the order of `capacities`.
data Terms { daily: List<Int>, duty_per_1000: Int }

fn Terms.as_sent(self) -> allowance.Terms {
  harbour.terms(@daily[0], @daily[1], @daily[2], Money(@duty_per_1000))
}

const first_terms: List<Terms> = [
  Terms { daily: [500, 750, 40], duty_per_1000: 4 },
  Terms { daily: [3, 2, 1], duty_per_1000: 355 },
]

data Square { stay_id: Int, yacht: Int, capacity: Int }

// Lockers and seals are numbers here, which requests spell in several ways.
data Call { yacht: Int, day: Int, locker: Int, new_seal: Int?, is_breach: Bool, style: Int }

fn written(prefix: Str, number: Int, style: Int) -> Text {
  [
    "{prefix}{number}",
    "{prefix.upper_ascii()}-{number}",
    " {prefix}. {number}",
    "{prefix}\u{2011}\u{a0}{number}\n",
  ][style % 4]
}

data Movement {
  id: Int,
  verb: Verb,
  from: Int?,
  to: Int?,
  amounts: List<Int>,
  call: Call? = none,  // For a sealing or an unsealing.
}

data Berth { yacht: Yacht, name: Text, last_left: Int?, arrived: Int, departs: Int }

type Model {
  today: Int = 0,
  berths: List<Berth>,                       // The yachts that are in port.
  squares: Map<(Int, Int), Square> = Map(),  // By person and day.
  movements: List<Movement> = [],
  pending: List<Movement> = [],
  seals_made: Int = 0,
  reports: List<(Yacht, Text)> = [],          // What each yacht that has left was told.
  revisions: Map<(Int, Int), Terms> = Map(),  // By category and the day that they start.
  first: List<Terms> = first_terms,
}

fn Model.terms(self, kind: Int, on: Int) -> Terms {
  for start in reverse 0..=on {
    if @revisions.get((kind, start)) is some(terms) { return terms }
  }

  @first[kind]
}

// Here every clearance has a line for both categories, and every unsealing names both.
fn Model.correct(edit self, kind: Int, action: Action) {
  changes = [action.n, action.m, action.who].map(n => n % 6 - 1)
  daily = List.filled_by(3, at => max(@first[kind].daily[at] + changes[at], 0))
  terms = Terms { daily, duty_per_1000: action.door * 50 }
  reply = harbour.put_rate(kind + 1, harbour.earliest, terms.as_sent())

  is_lower = [0, 1, 2].any(at => daily[at] < @first[kind].daily[at])
  if not @reports.is_empty() or (is_lower and @movements.any(m => m.verb is :unseal)) {
    expect refusal(reply) == "409 day_has_begun"
  } else {
    expect reply.status() == 200
    @first[kind] = terms
  }
}

fn Model.earned(self, yacht: Int, kind: Int, through: Int) -> Int {
  var total = 0
  for (_, on), square in @squares {
    if square.yacht == yacht and on <= through { total += @terms(kind, on).daily[square.capacity] }
  }

  total
}

fn Model.sealed(self, yacht: Int, kind: Int) -> Int {
  @movements.sum(
    m => m.amounts[kind] * if m.to == yacht { 1 } else if m.from == yacht { -1 } else { 0 }
  )
}

fn Model.has(self, yacht: Int, amounts: [Int]) -> Bool {
  kinds.all(kind => amounts[kind] <= @sealed(yacht, kind))
}

fn Model.total(self, yacht: Int, kind: Int, verb: Verb) -> Int {
  @movements.sum(m => if m.from == yacht and m.verb == verb { m.amounts[kind] } else { 0 })
}

fn Model.allowance(self, berth: Berth, kind: Int) -> Int {
  @earned(berth.yacht.id, kind, max(berth.departs, @today))
}

fn Model.released(self, yacht: Int, kind: Int) -> Int {
  @total(yacht, kind, :unseal)
    - @movements.sum(m => if m.to == yacht and m.verb is :seal { m.amounts[kind] } else { 0 })
}

fn Model.may_release(self, berth: Berth, kind: Int, reports_breach: Bool = false) -> Int {
  id = berth.yacht.id
  credit = if reports_breach or @is_breached(id) {
    @earned(id, kind, @today)
  } else {
    @allowance(berth, kind)
  }

  (credit - @released(id, kind)).clamp(0, @sealed(id, kind))
}

// ## Lockers

// Returns a yacht's accepted sealings and unsealings, with their ids.
fn Model.calls(self, yacht: Int) -> List<(Int, Call)> {
  @movements.filter_map(m => if m.call is some(call) and call.yacht == yacht {
    (m.id, call)
  } else {
    none
  })
}

fn Model.is_breached(self, yacht: Int) -> Bool { @calls(yacht).any(((_, call)) => call.is_breach) }

fn Model.seal_on(self, yacht: Int, locker: Int) -> Int? {
  (try @calls(yacht).last_where(((_, call)) => call.locker == locker)).1.new_seal
}

const doors: List<Int> = [0, 1, 2]

fn Model.check_lockers(self, yacht: Yacht) {
  (listed, calls) = (yacht.captain.get("{yacht.path}/lockers"), @calls(yacht.id))
  var named = List<Int>()
  for (_, call) in calls { named.push_unique(call.locker) }
  expect listed.int_at("lockers.size") == named.size
  for at, locker in named {
    own = calls.filter(((_, call)) => call.locker == locker)
    (first, last) = (own[0].1, own[own.size - 1].1)
    breaches = own.filter(((_, call)) => call.is_breach).map(((id, _)) => id)
    expect listed.text_at("lockers.{at}.locker") == written("door", locker, first.style)
    expect listed.json_at("lockers.{at}.seal")
      == (last.new_seal.map(number => json.quote(written("s", number, last.style))) else "null")
    expect listed.json_at("lockers.{at}.breaches") == json.encode(breaches)
  }
}

// ## People

// Each step checks that the server refuses just what the model does. This gives the status for a
// change that leaves a stay with just the days `wanted`.
fn Model.judge(self, who: Int, had: [Int], wanted: [Int], is_officer: Bool, success: Int) -> Int {
  gained = wanted.filter(on => not had.has(on))
  lost = had.filter(on => not wanted.has(on))
  if not is_officer and (gained + lost).any(on => on < @today) { return 403 }
  if gained.any(on => @squares.has((who, on))) { 409 } else { success }
}

// Only an officer is told which stay has the first of the days that are wanted.
fn Model.check_clash(self, reply: Reply, who: Int, had: [Int], wanted: [Int], is_officer: Bool) {
  if reply.status() != 409 { return }
  taken = wanted.filter(on => not had.has(on)).filter_map(on => copy @squares.get((who, on)))
  expect reply.body
    == if is_officer {
      harbour.already_aboard_in(taken[0].stay_id, taken[0].yacht)
    } else {
      harbour.already_aboard
    }
}

fn days_from(first: Int, last: Int) -> List<Int> {
  List.filled_by(max(last + 1 - first, 0), n => first + n)
}

fn Model.days_of(self, stay_id: Int) -> List<Int> {
  @squares
    .filter_map((key, square) => if square.stay_id == stay_id { key.1 } else { none })
    .sorted()
}

fn Model.fill(edit self, who: Int, wanted: [Int], square: Square) {
  @squares.retain((_, each_square) => each_square.stay_id != square.stay_id)
  for on in wanted { @squares[(who, on)] = square }
}

fn Model.board(edit self, action: Action, berth: Berth) {
  (who, first, capacity) = (action.who % 4, @today - 2 + action.n % 6, action.m % 3)
  last: Int? = if action.who < 8 { none } else { first + action.n / 3 }
  var body = person("p{who}", capacities[capacity]).put("first_day", date(first))
  if last is some(on) { body = body.put("last_day", date(on)) }

  is_officer = action.m >= 6
  client = if is_officer { officer() } else { copy berth.yacht.captain }
  reply = berth.yacht.board(body, by: client)
  wanted = days_from(first, last else (days - 1))
  is_possible = first >= berth.arrived and (is_officer or first <= max(berth.departs, @today))
  expect reply.status() == if is_possible { @judge(who, [], wanted, is_officer, 201) } else { 400 }
  @check_clash(reply, who, [], wanted, is_officer)
  if reply.status() == 201 {
    @fill(who, wanted, Square { stay_id: reply.int_at("id"), yacht: berth.yacht.id, capacity })
  }
}

// Ends, extends, cancels or moves one of the stays on a yacht.
fn Model.change_stay(edit self, action: Action, berth: Berth, other: Berth) {
  aboard = @stays_on(berth.yacht.id)
  if aboard.is_empty() { return }
  (who, square) = aboard[action.who % aboard.size]
  (path, had) = ("/stays/{square.stay_id}", @days_of(square.stay_id))
  (on, is_officer) = (@today - 3 + action.n % 8, action.m >= 6)
  client = if is_officer { officer() } else { copy berth.yacht.captain }

  if action.verb is :cancel {
    status = client.delete(path).status()
    expect status == @judge(who, had, [], is_officer, 204)
    if status == 204 { @fill(who, [], square) }
  } else if action.verb is :sign_off {
    (last, body) = if action.n == 11 { (days - 1, "null") } else { (on, json.quote(date(on))) }
    reply = client.put("{path}/last-day", "\{\"last_day\":{body}}")
    (status, wanted) = (reply.status(), days_from(had[0], last))
    expect status == if wanted.is_empty() { 400 } else { @judge(who, had, wanted, is_officer, 200) }
    @check_clash(reply, who, had, wanted, is_officer)
    if status == 200 { @fill(who, wanted, square) }
  } else {
    to = if action.m == 11 { berth } else { other }
    capacity = if action.m < 3 { action.m } else { square.capacity }
    asked: Text? = if action.m < 3 { capacities[capacity] } else { none }
    reply = harbour.move_person(square.stay_id, to.yacht, date(on), asked)
    is_possible = to.yacht.id != square.yacht and had.has(on) and on >= to.arrived
    expect reply.status() == if is_possible { 201 } else { 400 }
    if is_possible {
      moved = Square { stay_id: reply.int_at("id"), yacht: to.yacht.id, capacity }
      @fill(who, had.filter(later => later >= on), moved)
    }
  }
}

// Returns each stay once, with whose it is, in order of id.
fn Model.stays_on(self, yacht: Int) -> List<(Int, Square)> {
  var found = List<(Int, Square)>()
  for (who, _), square in @squares {
    if square.yacht == yacht { found.push_unique((who, square)) }
  }

  found.sorted_by(stay => stay.1.stay_id)
}

fn Model.check_stays(self, yacht: Yacht) {
  (listed, aboard) = (yacht.captain.get("{yacht.path}/stays"), @stays_on(yacht.id))
  expect listed.int_at("items.size") == aboard.size
  for at, (_, square) in aboard {
    had = @days_of(square.stay_id)
    last = had[had.size - 1]
    expect listed.text_at("items.{at}.first_day") == date(had[0])
    expect listed.json_at("items.{at}.last_day")
      == if last == days - 1 { "null" } else { json.quote(date(last)) }
  }
}

// ## Stores

// A sealing or an unsealing. Half of these ask for all that may be moved of one category, or for
// one unit more. Most find the right seal, and leave one that's new.
fn Model.call_at_locker(edit self, berth: Berth, action: Action, usual: [Int]) {
  (id, locker, is_sealing) = (berth.yacht.id, action.door % 3, action.verb is :seal)
  expected = @seal_on(id, locker)
  found: Int? = match action.finding {
    8 => @seals_made
    9 | 10 => none
    else => expected
  }

  @seals_made += 1
  new_seal: Int? = match action.door / 3 {
    0 if not is_sealing => none
    1 if action.m < 6 => max(@seals_made - 1 - action.m, 0)
    else => @seals_made
  }

  call = Call {
    yacht: id,
    day: @today,
    locker,
    new_seal,
    is_breach: action.finding >= 10,
    style: action.n,
  }

  most = kinds.map(kind => if is_sealing {
    @released(id, kind)
  } else {
    @may_release(berth, kind, call.is_breach)
  })

  amounts = kinds.map(kind => if action.who < 6 {
    usual[kind]
  } else if kind == action.who % 2 {
    most[kind] + action.n % 2
  } else {
    0
  })

  var body =
    json.object().put("locker", written("door", locker, call.style)).put("breach", call.is_breach)
  if found is some(number) {
    body = body.put("found_seal", written("s", number, action.m))
  }

  if new_seal is some(number) {
    body = body.put("new_seal", written("s", number, call.style))
  }

  lines = lines_of(amounts)
  reply = if is_sealing { berth.yacht.seal(body, lines) } else { berth.yacht.unseal(body, lines) }

  if found != expected and not call.is_breach {
    expect refusal(reply) == "409 wrong_seal"
  } else if new_seal is not none and @movements.any(m => m.call?.new_seal == new_seal) {
    expect refusal(reply) == "409 seal_used"
  } else if kinds.first_where(kind => amounts[kind] > most[kind]) is some(kind) {
    is_there = amounts[kind] <= @sealed(id, kind)
    expect refusal(reply)
      == if is_sealing {
        "409 not_released"
      } else if is_there {
        "409 over_allowance"
      } else {
        "409 not_under_seal"
      }
  } else {
    expect reply.status() == 201
    (from, to): (Int?, Int?) = if is_sealing { (none, id) } else { (id, none) }
    @movements.push(Movement { id: reply.int_at("id"), verb: action.verb, from, to, amounts, call })
  }
}

// A loss or a transfer is often accepted at once, and is otherwise left for later.
fn Model.request(edit self, take movement: Movement, action: Action) {
  @pending.push(movement)
  if action.who < 6 { @accept(@pending.size - 1) }
}

// One that doesn't fit stays pending, and may fit later.
fn Model.accept(edit self, at: Int) {
  movement = copy @pending[at]
  fits = @has(movement.from else panic("it takes stores from a yacht"), movement.amounts)
  expect rule_on(movement.id, "accept").status() == if fits { 200 } else { 409 }
  if fits { @movements.push(@pending.remove(at)) }
}

fn Model.reject(edit self, at: Int) {
  expect rule_on(@pending.remove(at).id, "reject").status() == 200
}

fn Model.void(edit self, at: Int) {
  movement = @movements[at]
  ends = [movement.from, movement.to].filter_map(end => end)
  is_allowed = ends.all(id => @berths.any(berth => berth.yacht.id == id))
    and (movement.to.map(id => @has(id, movement.amounts)) else true)
    and (movement.verb is not :unseal
      or kinds.all(kind => movement.amounts[kind] <= @released(ends[0], kind)))
  expect rule_on(movement.id, "void").status() == if is_allowed { 200 } else { 409 }
  if is_allowed { _ = @movements.remove(at) }
}

// ## Arrival and departure

fn Model.backdate(edit self, at: Int, action: Action) {
  edit berth = @berths[at]
  on = berth.arrived + 1 - action.n % 5
  reply = berth.yacht.move_arrival(date(on))
  if on > berth.arrived or on < (berth.last_left else on) {
    expect refusal(reply) == "400 bad_dates"
  } else {
    expect reply.text_at("arrived_on") == date(on)
    berth.arrived = on
  }
}

fn Model.replan(edit self, at: Int, action: Action) {
  edit berth = @berths[at]
  (on, is_officer) = (@today - action.who % 3 + action.n, action.m >= 6)
  reply =
    berth.yacht.replan(if is_officer { officer() } else { copy berth.yacht.captain }, date(on))
  if on > berth.departs and not is_officer {
    expect refusal(reply) == "403 officer_only"
  } else if on < @today {
    expect refusal(reply) == "400 bad_dates"
  } else {
    expect reply.status() == 200
    berth.departs = on
  }
}

// Checks a clearance's report, for a departure on that day. Returns its duty in cents.
fn Model.check_report(self, report: Reply, yacht: Int, on: Int, counts: [Int]) -> Int {
  var total = 0
  for kind, counted in counts {
    (sealed, earned) = (@sealed(yacht, kind), @earned(yacht, kind, on))
    released = @released(yacht, kind)
    dutiable = max(released + max(sealed - counted, 0) - earned, 0)
    cents = dutiable * @terms(kind, on).duty_per_1000 / 10
    total += cents

    // One more can be taken while it's in the books and the lockers, and the allowance covers it
    // along with all that was released or is missing.
    var free = 0
    while free < min(sealed, counted) and released + max(sealed - counted, 0) + free < earned {
      free += 1
    }

    fields = ["should_remain", "counted", "gap", "earned", "may_release", "dutiable", "books.lost"]
    expect fields.map(field => report.int_at("lines.{kind}.{field}"))
      == [sealed, counted, sealed - counted, earned, free, dutiable, @total(yacht, kind, :lose)]
    expect cents_at(report, "lines.{kind}.duty") == cents
  }

  expect cents_at(report, "duty") == total and report.text_at("departs_on") == date(on)
  total
}

fn cents_at(report: Reply, field: Str) -> Int? { report.json_at(field).replace(".", "").to_int() }

fn Model.count_lockers(self, yacht: Int, action: Action) -> List<Int> {
  missing = [action.n * 100 - 300, action.m - 3]
  kinds.map(kind => max(@sealed(yacht, kind) - missing[kind], 0))
}

fn Model.could_leave(self, berth: Berth, on: Int) -> Bool {
  on >= berth.arrived and @calls(berth.yacht.id).all(((_, call)) => call.day <= on)
}

// A preview may be for a later day too, and whatever is pending.
fn Model.preview(self, berth: Berth, action: Action) {
  (on, counts) = (@today - 2 + action.who, @count_lockers(berth.yacht.id, action))
  reply = berth.yacht.preview(count(lines_of(counts)).put("departs_on", date(on)))
  expect reply.status() == if @could_leave(berth, on) { 200 } else { 400 }
  if reply.status() == 200 { _ = @check_report(reply, berth.yacht.id, on, counts) }
}

// If it's cleared, it comes back or another yacht takes the berth.
fn Model.clear(edit self, at: Int, action: Action) {
  yacht = copy @berths[at].yacht
  (on, counts) = (@today - action.who % 4, @count_lockers(yacht.id, action))
  body = count(lines_of(counts)).put("departs_on", date(on))
  if not @could_leave(@berths[at], on) {
    expect refusal(yacht.clear(body)) == "400 bad_dates"
    return
  }

  // What's on its way to the yacht is left until last, to show that it's enough by itself.
  while (@pending.find_where(m => m.from == yacht.id)
        else @pending.find_where(m => m.to == yacht.id))
      is some(found) {
    expect refusal(yacht.clear(body)) == "409 pending_entries"
    @reject(found)
  }

  intact = doors
    .filter_map(locker => @seal_on(yacht.id, locker))
    .map(number => written("s", number, action.m))
  if not intact.is_empty() {
    expect refusal(yacht.clear(body.put("seals", copy intact[1..]))) == "409 wrong_seal"
  }

  // Half of the officers expect the preview's duty, and first try a cent too many or too few.
  var last_try = body.put("seals", intact)
  if action.door < 6 {
    cents = @check_report(yacht.preview(body), yacht.id, on, counts)
    wrong = if cents > 0 and action.door < 3 { cents - 1 } else { cents + 1 }
    expect refusal(yacht.clear(last_try.put("expected_duty", Money.units(wrong))))
      == "409 duty_changed"
    last_try = last_try.put("expected_duty", Money.units(cents))
  }

  report = yacht.clear(last_try)
  _ = @check_report(report, yacht.id, on, counts)
  @reports.push((yacht, report.body))

  @squares.retain((key, square) => square.yacht != yacht.id or key.1 <= on)
  @check_stays(yacht)
  @check_lockers(yacht)
  @berths[at] = if action.finding < 6 {
    new_berth("after {yacht.id}", @today)
  } else {
    new_berth(@berths[at].name, @today, last_left: on)
  }
}

// A yacht may have been in port for two days before its visit is opened.
fn new_berth(name: Str, today: Int, last_left: Int? = none) -> Berth {
  arrived = max(today - 2, last_left else 0)
  yacht = harbour.arrive(name, arrived_on: date(arrived), departs_on: date(today + 3))
  _ = yacht.declare(lines_of([0, 0]))
  Berth { yacht, name, last_left, arrived, departs: today + 3 }
}

// ## The comparison

fn Model.step(edit self, action: Action, supplier: scenarios.TestClient) {
  (at, verb) = (action.yacht % 2, action.verb)
  times = if verb is :declare { 4 } else { 1 }
  amounts: List<Int> = [action.n * 251 * times, action.m / 2 * times]
  (yacht, other) = (copy @berths[at].yacht, @berths[1 - at].yacht.id)
  lines = lines_of(amounts)
  match verb {
    :board | :sign_off | :cancel | :move => {
      if verb is :board {
        @board(action, @berths[at])
      } else {
        @change_stay(action, @berths[at], @berths[1 - at])
      }

      for berth in @berths { @check_stays(berth.yacht) }
    }
    :replan => @replan(at, action)
    :backdate => @backdate(at, action)
    :declare | :deliver => {
      reply = if verb is :declare {
        yacht.declare(lines)
      } else {
        yacht.deliver(lines, by: supplier)
      }

      @movements.push(Movement { id: reply.int_at("id"), verb, from: none, to: yacht.id, amounts })
    }
    :seal | :unseal => {
      @call_at_locker(@berths[at], action, amounts)
      @check_lockers(yacht)
    }
    :lose => {
      id = yacht.report_loss(lines)
      @request(Movement { id, verb, from: yacht.id, to: none, amounts }, action)
    }
    :send => {
      id = yacht.send(other, lines).int_at("id")
      @request(Movement { id, verb, from: yacht.id, to: other, amounts }, action)
    }
    :decide => if not @pending.is_empty() {
      chosen = action.n % @pending.size
      if action.m < 8 { @accept(chosen) } else { @reject(chosen) }
    }
    :void => if action.n < @movements.size {
      @void(@movements.size - 1 - action.n)
      for berth in @berths { @check_lockers(berth.yacht) }
    }
    :revise => {
      (kind, start) = (action.yacht % 2, @today + 1 + action.who % 3)
      scale = if kind == 0 { 100 } else { 1 }
      daily = [action.n, action.m, action.who].map(n => n * scale)
      terms = Terms { daily, duty_per_1000: (action.n + action.m) * 700 / scale }
      expect harbour.put_rate(kind + 1, date(start), terms.as_sent()).status() == 200
      @revisions[(kind, start)] = terms
    }
    :correct => @correct(action.yacht % 2, action)
    :sleep => {
      harbour.skip(day)
      @today += 1
    }
    :preview => @preview(@berths[at], action)
    :clear => @clear(at, action)
  }
}

fn Model.check_statement(self, berth: Berth) {
  expect berth.yacht.captain.get(berth.yacht.path).text_at("departs_on") == date(berth.departs)
  (id, statement) = (berth.yacht.id, berth.yacht.captain.get("{berth.yacht.path}/statement"))
  expect statement.json_at("breached") == "{@is_breached(id)}"
  for kind in kinds {
    fields = ["should_remain", "earned", "allowance", "may_release", "books.released", "overdrawn"]
    expect fields.map(field => statement.int_at("lines.{kind}.{field}")) == [
      @sealed(id, kind),
      @earned(id, kind, @today),
      @allowance(berth, kind),
      @may_release(berth, kind),
      @released(id, kind),
      max(@released(id, kind) - @allowance(berth, kind), 0),
    ]
  }
}

// An officer's list of the yachts in port, or of those that are due by a day.
fn Model.check_list(self, due_by: Int?) {
  listed = officer().get("/in-port" + (due_by.map(on => "?due_by={date(on)}") else ""))
  due = @berths
    .filter(berth => due_by.map(on => berth.departs <= on) else true)
    .sorted_by(berth => berth.yacht.id)
  expect listed.int_at("items.size") == due.size
  for at, berth in due {
    id = berth.yacht.id
    expect listed.int_at("items.{at}.id") == id
    expect listed.text_at("items.{at}.departs_on") == date(berth.departs)
    expect ["overdue", "breached", "overdrawn"].map(field => listed.json_at("items.{at}.{field}"))
      == [
        "{berth.departs < @today}",
        "{@is_breached(id)}",
        "{kinds.any(kind => @released(id, kind) > @allowance(berth, kind))}",
      ]
  }
}

fn compare_with_model(actions: [Action]) {
  harbour.with_server(() => {
    _ = harbour.post_category("wine", :ml, first_terms[0].as_sent())
    _ = harbour.post_category("eggs", :piece, first_terms[1].as_sent())

    supplier = harbour.enrol("sam", "supplier").client
    var model = Model { berths: [new_berth("Tern", 0), new_berth("Skua", 0)] }
    for action in actions {
      model.step(action, supplier)
      for berth in model.berths { model.check_statement(berth) }
      model.check_list(if action.door < 6 { none } else { model.today - 3 + action.finding })
    }

    for (yacht, report) in model.reports {
      expect yacht.captain.get("{yacht.path}/clearance").body == report
    }
  })
}

type Actions = List<Action> where it.size <= 16

test "the server agrees with the model" (actions: Actions) {
  set_time_limit(5m)
  compare_with_model(actions)
}

// Generated lists are short, and seldom reach a yacht that has both a crew and a history.
test "the server agrees with the model through a busy season" {
  set_time_limit(5m)
  var rng = random.new(each(1, 2, 3))

  // Clearances come less often, so that a yacht has time to gather people and stores.
  work = Verb.all.filter(verb => verb is not :clear)
  verbs =
    work + work + [:board, :board, :declare, :declare, :deliver, :unseal, :unseal, :move, :clear]
  compare_with_model(List.filled_by(400, _ => Action {
    verb: verbs[rng.below(verbs.size)],
    yacht: rng.below(12),
    who: rng.below(12),
    n: rng.below(12),
    m: rng.below(12),
    door: rng.below(12),
    finding: rng.below(12),
  }))
}
