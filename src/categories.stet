// Reads the office's tables: the categories of goods, and each one's allowances and duty by date.
// office.stet changes them.
import error
import json { Json }
import sql { Row }
import server/db { Tx }
import server/http
import server/row_ids { Id }
import server/verbs { Verbs }
import ./access { Categories, User }
import ./allowance { Rate }
import ./units { BaseUnit }

pub fn add_routes(edit router: http.Router<Text>) {
  router.with(all_rates_limits(), group => group.query("GET /categories", list_categories))
}

// For a route that calls `load`. Going through every rate of every category can take longer than
// the default 250 ms.
pub fn all_rates_limits() -> http.Options { http.Options { cpu: 10s } }

// Its rates are in order of date, and the first starts on `calendar.earliest`.
pub data Category is Json { id: Id<Categories>, name: Text, base_unit: BaseUnit, rates: List<Rate> }

data CategoryRow is Row { id: Id<Categories>, name: Text, base_unit: BaseUnit }
pub data RateRow is Row { category_id: Int, rate: Rate }

// Returns every category, by its id.
pub fn load(edit tx: Tx) -> Map<Int, Category> {
  var categories = Map<Int, Category>()
  for found in tx.all<CategoryRow>("select * from {access.categories()} order by id") {
    CategoryRow { id, name, base_unit } = found
    categories[id.value] = Category { id, name, base_unit, rates: [] }
  }

  for found in tx.all<RateRow>("select * from {access.rates()} order by category_id, starts_on") {
    edit category = categories.get(found.category_id) else panic("a rate has a category")
    category.rates.push(found.rate)
  }

  categories
}

pub fn find(edit tx: Tx, category_id: Int) -> Category {
  CategoryRow { id, name, base_unit } =
    error.found(tx.find<CategoryRow>(access.categories(), category_id))
  rates = tx.all<Rate>(
    "select * from {access.rates()} where category_id = {category_id} order by starts_on"
  )
  Category { id, name, base_unit, rates }
}

pub fn check_exists(edit tx: Tx, id: Int) {
  _ = error.found(tx.find<CategoryRow>(access.categories(), id))
}

// For work that needs no rates, of which there may be very many.
pub fn base_units(edit tx: Tx) -> Map<Int, BaseUnit> {
  rows = tx.all<CategoryRow>("select * from {access.categories()}")
  Map.of(rows, found => (found.id.value, found.base_unit))
}

// Looks up an id that a saved row or an accepted request names, in a map of every category.
pub fn lookup<T>(by_id: Map<Int, T>, id: Int) -> read T {
  by_id.get(id) else panic("a category is never deleted")
}

data Listed is Json { items: List<Category> }

fn list_categories(_: User, edit tx: Tx) -> Listed { Listed { items: load(edit tx).values() } }
