// Where a visit stands: what its people have earned, and what may be released.
import format
import json { Json }
import time { Date }
import server/db { Tx }
import server/http
import server/verbs { Verbs }
import ./access { Party }
import ./allowance { Presence }
import ./calendar
import ./categories
import ./ledger
import ./stays
import ./stock { Stock }
import ./units { BaseUnit }
import ./visits { Visit }

pub fn add_routes(edit router: http.Router<Text>) {
  router.query("GET /visits/:id/statement", show_statement)
  router.query("GET /stays/:id/allowance", show_allowance)
}

// The last day that has been earned so far, and the last that's expected to be.
data Horizon is Json { earned_through: Date, allowance_through: Date }

// A yacht that stays past its planned departure goes on earning until it's cleared.
fn horizon_of(visit: Visit) -> Horizon {
  last = if visit.is_cleared { visit.departs_on } else { max(visit.departs_on, calendar.today()) }
  Horizon { earned_through: min(calendar.today(), last), allowance_through: last }
}

pub data Line is Json {
  category_id: Int,
  base_unit: BaseUnit,
  books: Stock,
  should_remain: Int,
  earned: Int,
  allowance: Int,
  may_release: Int,
}

// Returns a line for each category that the yacht has had.
pub fn lines(caller: Party, edit tx: Tx, visit: Visit) -> List<Line> {
  (known, people) = (categories.load(edit tx), stays.people(caller, edit tx, visit))
  horizon = horizon_of(visit)
  ledger.load(edit tx, visit.id.value).map((category_id, books) => {
    category = known.get(category_id) else panic("stock has a category")
    planned = allowance.earned_by_all(people, category.rates, horizon.allowance_through)
    Line {
      category_id,
      base_unit: category.base_unit,
      books,
      should_remain: books.sealed(),
      earned: allowance.earned_by_all(people, category.rates, horizon.earned_through),
      allowance: planned,
      may_release: books.may_release(planned),
    }
  })
}

data Report<T> { days: format.Flat<Horizon>, lines: List<T> }
Report<T: Json> is Json

fn show_statement(caller: Party, edit tx: Tx, id: Int) -> Report<Line> {
  visit = visits.find_open(caller, edit tx, id)
  Report { days: format.Flat(horizon_of(visit)), lines: lines(caller, edit tx, visit) }
}

data Earnings is Json { category_id: Int, base_unit: BaseUnit, earned: Int, allowance: Int }

fn show_allowance(caller: Party, edit tx: Tx, id: Int) -> Report<Earnings> {
  stay = stays.find(caller, edit tx, id)
  horizon = horizon_of(visits.find(caller, edit tx, stay.visit_id))
  person = Presence { capacity: stay.capacity, first_day: stay.first_day, last_day: stay.last_day }
  Report {
    days: format.Flat(horizon),
    lines: categories.load(edit tx).map((category_id, category) => Earnings {
      category_id,
      base_unit: category.base_unit,
      earned: allowance.earned_by(person, category.rates, horizon.earned_through),
      allowance: allowance.earned_by(person, category.rates, horizon.allowance_through),
    }),
  }
}
