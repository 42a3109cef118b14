// The office's tables: the categories of goods, and each one's allowances and duty by date.
import error
import json { Json }
import sql { Row }
import time { Date }
import server/db { Db, Tx }
import server/http { Created }
import server/row
import server/row_ids { Id }
import server/verbs { Verbs }
import ./access { Admin, Categories, Officer, User }
import ./allowance { Rate, Terms }
import ./calendar
import ./clearances
import ./statements
import ./units { BaseUnit }

pub fn add_routes(edit router: http.Router<Text>) {
  router.change("POST /categories", add_category)
  router.with(statements.whole_visit_limits(), group => {
    group.query("GET /categories", list_categories)
  })

  router.change("PUT /categories/:id/rates/:starts_on", set_rate)
}

const max_categories = 200

// Its rates are in order of date, and the first starts on `calendar.earliest`.
pub data Category is Json { id: Id<Categories>, name: Text, base_unit: BaseUnit, rates: List<Rate> }

data CategoryRow is Row { id: Id<Categories>, name: Text, base_unit: BaseUnit }
data RateRow is Row { category_id: Int, rate: Rate }

// Returns every category, by its id.
pub fn load(edit tx: Tx) -> Map<Int, Category> {
  var categories = Map<Int, Category>()
  for found in tx.all<CategoryRow>("select * from {access.categories()} order by id") {
    CategoryRow { id, name, base_unit } = found
    categories[id.value] = Category { id, name, base_unit, rates: [] }
  }

  for found in tx.all<RateRow>("select * from {access.rates()} order by category_id, starts_on") {
    edit category = categories.get(found.category_id) else panic("a rate has a category")
    category.rates.push(found.rate)
  }

  categories
}

fn find(edit tx: Tx, category_id: Int) -> Category {
  CategoryRow { id, name, base_unit } =
    error.found(tx.find<CategoryRow>(access.categories(), category_id))
  rates = tx.all<Rate>(
    "select * from {access.rates()} where category_id = {category_id} order by starts_on"
  )
  Category { id, name, base_unit, rates }
}

// For work that needs no rates, of which there may be very many.
pub fn base_units(edit tx: Tx) -> Map<Int, BaseUnit> {
  rows = tx.all<CategoryRow>("select * from {access.categories()}")
  Map.of(rows, found => (found.id.value, found.base_unit))
}

data Listed is Json { items: List<Category> }

fn list_categories(_: User, edit tx: Tx) -> Listed { Listed { items: load(edit tx).values() } }

type Name = Text where 1 <= it.char_count() <= 100
data NewCategory is Json { name: Name, base_unit: BaseUnit, terms: Terms }

fn add_category(admin: Admin, edit tx: Tx, new: NewCategory) -> Created<Category> {
  if row.required(tx.one<Int>("select count(*) from {access.categories()}")) >= max_categories {
    fail error.conflict("the office can have {max_categories} categories", code: "over_quota")
  }

  id = tx.execute_one<Int>("""
    insert into {access.editable_categories(admin)} (name, base_unit)
    values ({new.name}, {new.base_unit})
    on conflict (name) do nothing returning id
    """)
    else fail error.conflict("another category has that name", code: "name_taken")

  save_rate(admin, edit tx, id, Rate { starts_on: calendar.earliest, terms: new.terms })
  Created(find(edit tx, id))
}

// A day that has begun keeps its rate, so that what people have earned stays earned. Only a slip in
// the first terms can be corrected.
fn set_rate(admin: Admin, edit tx: Tx, id: Int, starts_on: Date, terms: Terms) -> Category {
  claim before save_rate(_, _, category_id, rate) {
    (any calendar.today() returned today { today < rate.starts_on })
      or (rate.starts_on == calendar.earliest
        and check_correction(_, _, category_id, rate.terms) returned _)
  }

  claim never uses Db.write except [save_rate]

  _ = error.found(tx.find<CategoryRow>(access.categories(), id))
  if starts_on == calendar.earliest {
    check_correction(access.as_officer(admin), edit tx, id, terms)
  } else if starts_on <= calendar.today() {
    fail day_has_begun("a rate has to start after today")
  }

  save_rate(admin, edit tx, id, Rate { starts_on, terms })
  find(edit tx, id)
}

fn check_correction(officer: Officer, edit tx: Tx, id: Int, terms: Terms) {
  // A clearance's terms stand, and a release doesn't lose the allowance that it was made under.
  claim if succeeds {
    clearances.has_assessed(_, _, id) returned false
      and any first_terms(_, category_id) returned first {
        category_id == id
          and (not terms.gives_less_than(first) or has_unsealed(_, _, id) returned false)
      }
  }

  if clearances.has_assessed(officer, edit tx, id) {
    fail day_has_begun("a clearance has a line for this category, so its first terms stand")
  }

  if terms.gives_less_than(first_terms(edit tx, id)) and has_unsealed(officer, edit tx, id) {
    fail day_has_begun("an unsealing names this category, so its first allowances can't be lowered")
  }
}

// Tells whether any yacht has an accepted unsealing that names the category.
fn has_unsealed(officer: Officer, edit tx: Tx, category_id: Int) -> Bool {
  first = tx.one<Int>("""
    select id from {access.entries(officer.user)}
    where kind = 'unsealing' and status = 'accepted' and id in (
      select entry_id from {access.entry_amounts(officer.user)} where category_id = {category_id})
    limit 1
    """)
  first is not none
}

fn first_terms(edit tx: Tx, category_id: Int) -> Terms {
  row.required(tx.one<Terms>("""
    select * from {access.rates()}
    where category_id = {category_id} and starts_on = {calendar.earliest}
    """))
}

fn day_has_begun(why: error.Sentence) -> error.Error { error.conflict(why, code: "day_has_begun") }

fn save_rate(admin: Admin, edit tx: Tx, category_id: Int, rate: Rate) {
  rates = access.editable_rates(admin)
  tx.execute(
    "delete from {rates} where category_id = {category_id} and starts_on = {rate.starts_on}"
  )
  tx.insert(rates, RateRow { category_id, rate })
}
