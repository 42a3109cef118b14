// Departure: an officer counts the lockers, the duty is assessed, and the visit is closed for good.
import error
import format
import json { Json }
import sql { Row }
import time { Date }
import server/db { Tx }
import server/http { Created }
import server/verbs { Verbs }
import ./access { Officer, Party, User }
import ./allowance { Money, Roster }
import ./calendar { Day }
import ./categories
import ./duty { Assessment }
import ./ledger { Books }
import ./lockers
import ./packs { Goods }
import ./seals { Label }
import ./stays
import ./stock { Stock }
import ./units { BaseUnit }
import ./visits { Visit }

pub fn add_routes(edit router: http.Router<Text>) {
  router.query("GET /visits/:id/clearance", show_clearance)

  // This leaves room beside the count for 100 of the longest seals, however JSON escapes them.
  router.with(http.Options { ..categories.all_rates_limits(), max_body: 192 << 10 }, group => {
    group.change("POST /visits/:id/clearance", clear)
    group.query("POST /visits/:id/clearance/preview", preview)
  })
}

type Owed = Money where it >= 0

data Count is Json {
  counted: Goods,
  departs_on: Day?,
  seals: List<Label> = [],
  expected_duty: Owed?,
}

data Assessed is Row { visit_id: Int, category_id: Int, assessment: Assessment }

fn clear(officer: Officer, edit tx: Tx, id: Int, count: Count) -> Created<Report> {
  // A refusal rolls everything back, so no yacht is cleared past a wrong or missing seal.
  claim if succeeds { lockers.check_intact(_, _, id, count.seals) returned _ }

  // Nor at any duty but the one that the officer expects, in its report or in what's saved.
  claim if succeeds and count.expected_duty is some(expected) { result.value.duty == expected }
  claim before save_assessments(_, _, saved) {
    if count.expected_duty is some(expected) { saved.sum(line => line.assessment.duty) == expected }
  }

  caller = officer.as_party()
  visit = visits.find_open(caller, edit tx, id)
  cleared = as_cleared(caller, edit tx, visit, count)
  if cleared.departs_on > calendar.today() {
    fail error.bad_request("a yacht can't be cleared for a later day", code: "bad_dates")
  }

  // Otherwise a captain could be charged for a loss that nobody had looked at.
  if has_pending(officer.user, edit tx, id) {
    fail error.conflict("a loss or a transfer is still pending", code: "pending_entries")
  }

  (assessed, found) = assess(caller, edit tx, cleared, count.counted)
  lockers.check_intact(officer, edit tx, id, count.seals)
  if count.expected_duty is some(expected) and found.duty != expected {
    fail error.conflict("the duty isn't the one that was expected", code: "duty_changed")
  }

  save_assessments(officer, edit tx, assessed)
  stays.end_all(officer, edit tx, id, cleared.departs_on)
  tx.save(access.visits(caller), visit, Visit { ..cleared, cleared_by: officer.user.id })
  Created(found)
}

fn has_pending(user: User, edit tx: Tx, visit_id: Int) -> Bool {
  first = tx.one<Int>("""
    select id from {access.entries(user)}
    where status = 'pending' and (visit_id = {visit_id} or to_visit_id = {visit_id}) limit 1
    """)
  first is not none
}

// The claim above says what's passed to this.
fn save_assessments(officer: Officer, edit tx: Tx, assessed: [Assessed]) {
  _ = tx.insert_all(access.editable_assessments(officer), assessed)
}

// Reports what a clearance would, on any day of departure and whatever the seals or the expected
// duty, and saves nothing.
fn preview(caller: Party, edit tx: Tx, id: Int, count: Count) -> Report {
  cleared = as_cleared(caller, edit tx, visits.find_open(caller, edit tx, id), count)
  (_, found) = assess(caller, edit tx, cleared, count.counted)
  found
}

fn as_cleared(caller: Party, edit tx: Tx, visit: Visit, count: Count) -> Visit {
  departs_on = count.departs_on else calendar.today()
  if departs_on < visit.arrived_on {
    fail error.bad_request("a yacht can't leave before it arrived", code: "bad_dates")
  }

  // Other entries may be recorded late, so they don't show that the yacht was still here.
  if last_opened_on(caller.user, edit tx, visit.id.value) is some(day) and departs_on < day {
    fail error.bad_request(
      "a yacht can't leave before its last sealing or unsealing",
      code: "bad_dates",
    )
  }

  Visit { ..visit, departs_on, is_cleared: true }
}

data Opened is Row { unsealed_on: Date?, recorded_at: Moment }

// Returns the day of a visit's last accepted sealing or unsealing. Both kinds save their day in the
// column unsealed_on. An earlier build saved only an unsealing's time.
fn last_opened_on(user: User, edit tx: Tx, visit_id: Int) -> Date? {
  tx.all<Opened>("""
    select unsealed_on, recorded_at from {access.entries(user)}
    where visit_id = {visit_id} and kind in ('sealing', 'unsealing') and status = 'accepted'
    """)
    .map(found => found.unsealed_on else calendar.day_of(found.recorded_at))
    .max()
}

// Assesses each category that's in the books or in the count. Returns the rows that a clearance
// would save, and their report.
fn assess(caller: Party, edit tx: Tx, cleared: Visit, goods: Goods) -> (List<Assessed>, Report) {
  claim if succeeds { result.1.duty == result.0.sum(line => line.assessment.duty) }

  visit_id = cleared.id.value
  known = categories.load(edit tx)
  base_units = Map.of_pairs(known.map((id, category) => (id, category.base_unit)))
  amounts = packs.add_up(goods, base_units)
  counts = Map.of(amounts, amount => (amount.category_id, amount.quantity))
  all_books = ledger.load(edit tx, visit_id)
  roster = Roster(stays.people(caller, edit tx, [visit_id])[visit_id])

  assessed = Set.of(all_books.keys() + counts.keys()).keys().sorted().map(category_id => {
    books = all_books.get(category_id) else stock.empty

    // A line that was forgotten mustn't be taken for an empty locker, or for a full one.
    if books.sealed() > 0 and not counts.has(category_id) {
      fail error.bad_request("category {category_id} has to be counted", code: "not_counted")
    }

    category = categories.lookup(known, category_id)
    counted = counts.get(category_id) else 0
    assessment = duty.assess_departure(books, counted, roster, category.rates, cleared.departs_on)
      else panic("a category's first rate starts before any visit")
    Assessed { visit_id, category_id, assessment }
  })

  shown = report(cleared, assessed, base_units, all_books)
  (assessed, shown)
}

// ## The report

data Line is Json {
  category_id: Int,
  base_unit: BaseUnit,
  books: Stock,
  assessment: format.Flat<Assessment>,
}

data Report is Json { visit_id: Int, departs_on: Date, lines: List<Line>, duty: Money }

fn report(
  cleared: Visit,
  assessed: [Assessed],
  base_units: Map<Int, BaseUnit>,
  all_books: Books,
) -> Report {
  claim result.duty == assessed.sum(line => line.assessment.duty)

  Report {
    visit_id: cleared.id.value,
    departs_on: cleared.departs_on,
    lines: assessed.map(line => Line {
      category_id: line.category_id,
      base_unit: categories.lookup(base_units, line.category_id),
      books: all_books.get(line.category_id) else stock.empty,
      assessment: format.Flat(line.assessment),
    }),
    duty: assessed.sum(line => line.assessment.duty),
  }
}

fn show_clearance(caller: Party, edit tx: Tx, id: Int) -> Report {
  visit = visits.find(caller, edit tx, id)
  if not visit.is_cleared { fail error.not_found("the yacht hasn't been cleared") }
  assessed = tx.all<Assessed>(
    "select * from {access.assessments(caller)} where visit_id = {id} order by category_id"
  )
  report(visit, assessed, categories.base_units(edit tx), ledger.load(edit tx, id))
}
