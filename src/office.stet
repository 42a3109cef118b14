// An admin's changes to the office's tables: new categories, new rates and corrections.
import error
import json { Json }
import time { Date }
import server/db { Db, Tx }
import server/http { Created }
import server/row
import server/verbs { Verbs }
import ./access { Admin, Officer }
import ./allowance { Rate, Terms }
import ./calendar
import ./categories { Category, RateRow }
import ./names { Name }
import ./units { BaseUnit }

pub fn add_routes(edit router: http.Router<Text>) {
  router.change("POST /categories", add_category)
  router.change("PUT /categories/:id/rates/:starts_on", set_rate)
}

const max_categories = 200

data NewCategory is Json { name: Name, base_unit: BaseUnit, terms: Terms }

fn add_category(admin: Admin, edit tx: Tx, new: NewCategory) -> Created<Category> {
  if row.required(tx.one<Int>("select count(*) from {access.categories()}")) >= max_categories {
    fail error.conflict("the office can have {max_categories} categories", code: "over_quota")
  }

  id = tx.execute_one<Int>("""
    insert into {access.editable_categories(admin)} (name, base_unit)
    values ({new.name}, {new.base_unit})
    on conflict (name) do nothing returning id
    """)
    else fail error.conflict("another category has that name", code: "name_taken")

  save_rate(admin, edit tx, id, Rate { starts_on: calendar.earliest, terms: new.terms })
  Created(categories.find(edit tx, id))
}

// A day that has begun keeps its rate, so that what people have earned stays earned. Only a slip in
// the first terms can be corrected.
fn set_rate(admin: Admin, edit tx: Tx, id: Int, starts_on: Date, terms: Terms) -> Category {
  claim before save_rate(_, _, category_id, rate) {
    (any calendar.today() returned today { today < rate.starts_on })
      or (rate.starts_on == calendar.earliest
        and check_correction(_, _, category_id, rate.terms) returned _)
  }

  claim never uses Db.write except [save_rate]

  categories.check_exists(edit tx, id)
  if starts_on == calendar.earliest {
    check_correction(access.as_officer(admin), edit tx, id, terms)
  } else if starts_on <= calendar.today() {
    fail day_has_begun("a rate has to start after today")
  }

  save_rate(admin, edit tx, id, Rate { starts_on, terms })
  categories.find(edit tx, id)
}

fn check_correction(officer: Officer, edit tx: Tx, id: Int, terms: Terms) {
  // A clearance's terms stand, and a release doesn't lose the allowance that it was made under.
  claim if succeeds {
    has_assessed(_, _, id) returned false and any first_terms(_, category_id) returned first {
      category_id == id
        and (not terms.gives_less_than(first) or has_unsealed(_, _, id) returned false)
    }
  }

  if has_assessed(officer, edit tx, id) {
    fail day_has_begun("a clearance has a line for this category, so its first terms stand")
  }

  if terms.gives_less_than(first_terms(edit tx, id)) and has_unsealed(officer, edit tx, id) {
    fail day_has_begun("an unsealing names this category, so its first allowances can't be lowered")
  }
}

// Tells whether any yacht's clearance has a line for the category.
fn has_assessed(officer: Officer, edit tx: Tx, category_id: Int) -> Bool {
  first = tx.one<Int>("""
    select visit_id from {access.assessments(officer.as_party())}
    where category_id = {category_id} limit 1
    """)
  first is not none
}

// Tells whether any yacht has an accepted unsealing that names the category.
fn has_unsealed(officer: Officer, edit tx: Tx, category_id: Int) -> Bool {
  first = tx.one<Int>("""
    select id from {access.entries(officer.user)}
    where kind = 'unsealing' and status = 'accepted' and id in (
      select entry_id from {access.entry_amounts(officer.user)} where category_id = {category_id})
    limit 1
    """)
  first is not none
}

fn first_terms(edit tx: Tx, category_id: Int) -> Terms {
  row.required(tx.one<Terms>("""
    select * from {access.rates()}
    where category_id = {category_id} and starts_on = {calendar.earliest}
    """))
}

fn day_has_begun(why: error.Sentence) -> error.Error { error.conflict(why, code: "day_has_begun") }

fn save_rate(admin: Admin, edit tx: Tx, category_id: Int, rate: Rate) {
  rates = access.editable_rates(admin)
  tx.execute(
    "delete from {rates} where category_id = {category_id} and starts_on = {rate.starts_on}"
  )
  tx.insert(rates, RateRow { category_id, rate })
}
