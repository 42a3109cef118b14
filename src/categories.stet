// The office's tables, which list the categories of goods.
import error
import json { Json }
import sql { Row }
import server/db { Tx }
import server/http { Created }
import server/row_ids { Id }
import server/verbs { Verbs }
import ./access { Admin, Categories }

pub fn add_routes(edit router: http.Router<Text>) {
  router.change("POST /categories", add_category)
}

type BaseUnit = ml | g | piece
BaseUnit is Json
BaseUnit is Row

type Name = Text where 1 <= it.char_count() <= 100

data NewCategory is Json { name: Name, base_unit: BaseUnit }
data Category is Json, Row { id: Id<Categories>, name: Text, base_unit: BaseUnit }

fn add_category(admin: Admin, edit tx: Tx, new: NewCategory) -> Created<Category> {
  Created(
    tx.execute_one<Category>("""
      insert into {access.editable_categories(admin)} (name, base_unit)
      values ({new.name}, {new.base_unit})
      on conflict (name) do nothing returning *
      """)
      else fail error.conflict("another category has that name", code: "name_taken")
  )
}
