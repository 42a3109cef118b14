// Where a visit stands: what its people have earned, and what may be released.
import format
import json { Json }
import time { Date }
import server/db { Tx }
import server/http
import server/verbs { Verbs }
import ./access { Party }
import ./allowance { Roster }
import ./calendar
import ./categories { Category }
import ./ledger { Books }
import ./lockers
import ./stays
import ./stock { Stock }
import ./units { BaseUnit }
import ./visits { Visit }

pub fn add_routes(edit router: http.Router<Text>) {
  router.with(categories.all_rates_limits(), group => {
    group.query("GET /visits/:id/statement", show_statement)
    group.query("GET /stays/:id/allowance", show_allowance)
  })
}

// The last day that has been earned so far, and the last that's expected to be.
data Horizon is Json { earned_through: Date, allowance_through: Date }

// A yacht that stays past its planned departure goes on earning until it's cleared.
fn horizon_of(visit: Visit, today: Date) -> Horizon {
  claim result.allowance_through
    == if visit.is_cleared or today <= visit.departs_on { visit.departs_on } else { today }
  claim result.earned_through
    == if visit.is_cleared and visit.departs_on < today { visit.departs_on } else { today }

  // No day is earned before it begins, and the allowance includes each day that has been earned.
  claim result.earned_through <= today and result.earned_through <= result.allowance_through

  last = if visit.is_cleared { visit.departs_on } else { max(visit.departs_on, today) }
  Horizon { earned_through: min(today, last), allowance_through: last }
}

// All that decides a visit's allowances, and how much of them it may draw.
pub type Accrual {
  known: Frozen<Map<Int, Category>>,
  roster: Roster,
  horizon: Horizon,
  pub readonly is_breached: Bool,
}

// Returns the accrual of each of the visits, by its id. A statement, an unsealing and the list of
// yachts in port all read through this, so they agree (rule 12). It sends as many SQL statements
// for a page of visits as for one.
pub fn accruals(caller: Party, edit tx: Tx, wanted: [Visit], today: Date) -> Map<Int, Accrual> {
  ids = wanted.map(visit => visit.id.value)
  known = Frozen.of(categories.load(edit tx))
  people = stays.people(caller, edit tx, ids)
  breached = lockers.breached_among(caller.user, edit tx, ids)
  Map.of(
    wanted,
    visit => (
      visit.id.value,
      Accrual {
        known,
        roster: Roster(people[visit.id.value]),
        horizon: horizon_of(visit, today),
        is_breached: breached.has(visit.id.value),
      },
    ),
  )
}

pub fn accrual(caller: Party, edit tx: Tx, visit: Visit, today: Date) -> Accrual {
  accruals(caller, edit tx, [visit], today)[visit.id.value]
}

fn Accrual.category(self, id: Int) -> read Category { categories.lookup(@known, id) }

// What the yacht's people have earned so far.
fn Accrual.earned(self, category_id: Int) -> Int {
  claim result == @day_by_day(category_id, @horizon.earned_through)

  @roster.earned(@category(category_id).rates, @horizon.earned_through)
}

// What they will have earned when it leaves, if nothing changes.
fn Accrual.planned(self, category_id: Int) -> Int {
  claim result == @day_by_day(category_id, @horizon.allowance_through)

  @roster.earned(@category(category_id).rates, @horizon.allowance_through)
}

// The most that an unsealing may leave released. A breach ends the yacht's credit.
pub fn Accrual.may_draw(self, category_id: Int) -> Int {
  spec through = if @is_breached { @horizon.earned_through } else { @horizon.allowance_through }
  claim result == @day_by_day(category_id, through)

  if @is_breached { @earned(category_id) } else { @planned(category_id) }
}

spec fn Accrual.day_by_day(self, category_id: Int, through: Date) -> Int {
  category = @known.get(category_id) else return 0
  @roster.people.sum(person => allowance.earned_day_by_day(person, category.rates, through))
}

data Line is Json {
  category_id: Int,
  base_unit: BaseUnit,
  books: Stock,
  should_remain: Int,
  earned: Int,
  allowance: Int,
  may_release: Int,
  overdrawn: Int,
}

fn Accrual.line(self, category_id: Int, books: Stock) -> Line {
  // A statement offers just what an unsealing would be allowed.
  claim result.may_release == books.may_release(@may_draw(category_id))

  // A breach changes neither the allowance nor what's overdrawn.
  claim result.allowance == @planned(category_id)
  claim result.overdrawn == max(books.released - result.allowance, 0)

  // Each goes through all of the rates, so `may_draw` isn't left to work one out again.
  (earned, planned) = (@earned(category_id), @planned(category_id))
  Line {
    category_id,
    base_unit: @category(category_id).base_unit,
    books,
    should_remain: books.sealed(),
    earned,
    allowance: planned,
    may_release: books.may_release(if @is_breached { earned } else { planned }),
    overdrawn: max(books.released - planned, 0),
  }
}

pub fn Accrual.is_overdrawn(self, books: Books) -> Bool {
  // It's true just when a line of the statement is overdrawn.
  claim result or every category_id, held in books {
    if @line(category_id, held) returns shown { shown.overdrawn == 0 }
  }

  claim not result or any category_id, held in books {
    if @line(category_id, held) returns shown { shown.overdrawn > 0 }
  }

  // A yacht that has drawn more of anything than it will earn is never passed over, and no other
  // is sent a call for it.
  claim result == any category_id, held in books {
    held.released > @day_by_day(category_id, @horizon.allowance_through)
  }

  books.any((category_id, held) => held.released > @planned(category_id))
}

data Statement is Json { days: format.Flat<Horizon>, breached: Bool, lines: List<Line> }

fn show_statement(caller: Party, edit tx: Tx, id: Int) -> Statement {
  visit = visits.find_open(caller, edit tx, id)
  accrued = accrual(caller, edit tx, visit, calendar.today())
  lines = ledger.load(edit tx, id).map((category_id, books) => accrued.line(category_id, books))
  Statement { days: format.Flat(accrued.horizon), breached: accrued.is_breached, lines }
}

data Earnings is Json { category_id: Int, base_unit: BaseUnit, earned: Int, allowance: Int }
data Report is Json { days: format.Flat<Horizon>, lines: List<Earnings> }

fn show_allowance(caller: Party, edit tx: Tx, id: Int) -> Report {
  stay = stays.find(caller, edit tx, id)
  horizon = horizon_of(visits.find(caller, edit tx, stay.visit_id), calendar.today())
  person = stay.presence()
  Report {
    days: format.Flat(horizon),
    lines: categories.load(edit tx).map((category_id, category) => Earnings {
      category_id,
      base_unit: category.base_unit,
      earned: allowance.earned_by(person, category.rates, horizon.earned_through),
      allowance: allowance.earned_by(person, category.rates, horizon.allowance_through),
    }),
  }
}
