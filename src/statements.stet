// Where a visit stands: what its people have earned, and what may be released.
import format
import json { Json }
import time { Date }
import server/db { Tx }
import server/http
import server/verbs { Verbs }
import ./access { Party }
import ./allowance { Presence }
import ./calendar
import ./categories { Category }
import ./ledger
import ./stays
import ./stock { Stock }
import ./units { BaseUnit }
import ./visits { Visit }

// For a route that adds up a whole visit's allowances, which goes through every rate of every
// category for each stay. At the largest size, that takes longer than the default 250 ms.
pub fn whole_visit_limits() -> http.Options { http.Options { cpu: 10s } }

pub fn add_routes(edit router: http.Router<Text>) {
  router.with(
    whole_visit_limits(),
    group => group.query("GET /visits/:id/statement", show_statement),
  )
  router.query("GET /stays/:id/allowance", show_allowance)
}

// The last day that has been earned so far, and the last that's expected to be.
data Horizon is Json { earned_through: Date, allowance_through: Date }

// A yacht that stays past its planned departure goes on earning until it's cleared.
fn horizon_of(visit: Visit, today: Date) -> Horizon {
  claim result.allowance_through
    == if visit.is_cleared or today <= visit.departs_on { visit.departs_on } else { today }
  claim result.earned_through
    == if visit.is_cleared and visit.departs_on < today { visit.departs_on } else { today }

  // No day is earned before it begins, and the allowance includes each day that has been earned.
  claim result.earned_through <= today and result.earned_through <= result.allowance_through

  last = if visit.is_cleared { visit.departs_on } else { max(visit.departs_on, today) }
  Horizon { earned_through: min(today, last), allowance_through: last }
}

// All that decides a visit's allowances.
pub type Accrual { known: Map<Int, Category>, people: List<Presence>, horizon: Horizon }

pub fn accrual(caller: Party, edit tx: Tx, visit: Visit, today: Date) -> Accrual {
  Accrual {
    known: categories.load(edit tx),
    people: stays.people(caller, edit tx, visit),
    horizon: horizon_of(visit, today),
  }
}

fn Accrual.category(self, id: Int) -> read Category {
  @known.get(id) else panic("a category is never deleted")
}

// What the yacht's people have earned so far.
fn Accrual.earned(self, category_id: Int) -> Int {
  claim result == @day_by_day(category_id, @horizon.earned_through)

  allowance.earned_by_all(@people, @category(category_id).rates, @horizon.earned_through)
}

// What they will have earned when it leaves, if nothing changes.
pub fn Accrual.planned(self, category_id: Int) -> Int {
  claim result == @day_by_day(category_id, @horizon.allowance_through)

  allowance.earned_by_all(@people, @category(category_id).rates, @horizon.allowance_through)
}

spec fn Accrual.day_by_day(self, category_id: Int, through: Date) -> Int {
  category = @known.get(category_id) else return 0
  @people.sum(person => allowance.earned_day_by_day(person, category.rates, through))
}

data Line is Json {
  category_id: Int,
  base_unit: BaseUnit,
  books: Stock,
  should_remain: Int,
  earned: Int,
  allowance: Int,
  may_release: Int,
}

data Report<T> { days: format.Flat<Horizon>, lines: List<T> }
Report<T: Json> is Json

fn show_statement(caller: Party, edit tx: Tx, id: Int) -> Report<Line> {
  visit = visits.find_open(caller, edit tx, id)
  accrued = accrual(caller, edit tx, visit, calendar.today())
  lines = ledger.load(edit tx, id).map((category_id, books) => {
    planned = accrued.planned(category_id)
    Line {
      category_id,
      base_unit: accrued.category(category_id).base_unit,
      books,
      should_remain: books.sealed(),
      earned: accrued.earned(category_id),
      allowance: planned,
      may_release: books.may_release(planned),
    }
  })

  Report { days: format.Flat(accrued.horizon), lines }
}

data Earnings is Json { category_id: Int, base_unit: BaseUnit, earned: Int, allowance: Int }

fn show_allowance(caller: Party, edit tx: Tx, id: Int) -> Report<Earnings> {
  stay = stays.find(caller, edit tx, id)
  horizon = horizon_of(visits.find(caller, edit tx, stay.visit_id), calendar.today())
  person = stay.presence()
  Report {
    days: format.Flat(horizon),
    lines: categories.load(edit tx).map((category_id, category) => Earnings {
      category_id,
      base_unit: category.base_unit,
      earned: allowance.earned_by(person, category.rates, horizon.earned_through),
      allowance: allowance.earned_by(person, category.rates, horizon.allowance_through),
    }),
  }
}
