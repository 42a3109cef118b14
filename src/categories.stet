// The office's tables: the categories of goods, and each one's allowances and duty by date.
import error
import json { Json }
import sql { Row }
import time { Date }
import server/db { Tx }
import server/http { Created }
import server/row
import server/row_ids { Id }
import server/verbs { Verbs }
import ./access { Admin, Categories, User }
import ./allowance { Rate, Terms }
import ./calendar
import ./units { BaseUnit }

pub fn add_routes(edit router: http.Router<Text>) {
  router.change("POST /categories", add_category)
  router.query("GET /categories", list_categories)
  router.change("PUT /categories/:id/rates/:starts_on", set_rate)
}

const max_categories = 200

// Its rates are in order of date, and the first starts on `calendar.earliest`.
pub data Category is Json { id: Id<Categories>, name: Text, base_unit: BaseUnit, rates: List<Rate> }

data CategoryRow is Row { id: Id<Categories>, name: Text, base_unit: BaseUnit }
data RateRow is Row { category_id: Int, rate: Rate }

// Returns every category, by its id.
pub fn load(edit tx: Tx) -> Map<Int, Category> {
  var categories = Map<Int, Category>()
  for found in tx.all<CategoryRow>("select * from {access.categories()} order by id") {
    CategoryRow { id, name, base_unit } = found
    categories[id.value] = Category { id, name, base_unit, rates: [] }
  }

  for found in tx.all<RateRow>("select * from {access.rates()} order by category_id, starts_on") {
    edit category = categories.get(found.category_id) else panic("a rate has a category")
    category.rates.push(found.rate)
  }

  categories
}

data Listed is Json { items: List<Category> }

fn list_categories(_: User, edit tx: Tx) -> Listed { Listed { items: load(edit tx).values() } }

type Name = Text where 1 <= it.char_count() <= 100
data NewCategory is Json { name: Name, base_unit: BaseUnit, terms: Terms }

fn add_category(admin: Admin, edit tx: Tx, new: NewCategory) -> Created<Category> {
  if row.required(tx.one<Int>("select count(*) from {access.categories()}")) >= max_categories {
    fail error.conflict("the office can have {max_categories} categories", code: "over_quota")
  }

  id = tx.execute_one<Int>("""
    insert into {access.editable_categories(admin)} (name, base_unit)
    values ({new.name}, {new.base_unit})
    on conflict (name) do nothing returning id
    """)
    else fail error.conflict("another category has that name", code: "name_taken")

  save_rate(admin, edit tx, id, Rate { starts_on: calendar.earliest, terms: new.terms })
  Created(error.found(load(edit tx).get(id)))
}

// A day that has begun keeps its rate, so that what people have earned stays earned.
fn set_rate(admin: Admin, edit tx: Tx, id: Int, starts_on: Date, terms: Terms) -> Category {
  _ = error.found(tx.find<CategoryRow>(access.categories(), id))
  if starts_on <= calendar.today() {
    fail error.conflict("a rate has to start after today", code: "day_has_begun")
  }

  save_rate(admin, edit tx, id, Rate { starts_on, terms })
  error.found(load(edit tx).get(id))
}

fn save_rate(admin: Admin, edit tx: Tx, category_id: Int, rate: Rate) {
  rates = access.editable_rates(admin)
  tx.execute(
    "delete from {rates} where category_id = {category_id} and starts_on = {rate.starts_on}"
  )
  tx.insert(rates, RateRow { category_id, rate })
}
