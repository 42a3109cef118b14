// Who is calling, and which rows they may reach. A statement takes each table from one of these
// functions, which narrow it to the caller's rows, so a handler can't forget to.

import json { Json }
import keys
import sql { Row }
import server/auth
import server/http { Staff }
import server/row_ids
import server/tables

// ## Callers

// In order of rank, since the library knows a role by its number.
pub type Role = supplier | captain | officer | admin
pub Role is Json
pub Role is Row

// An officer who also manages the accounts and the office's tables.
pub type Admin = Staff<Text>

// The first migration adds this account, which is an admin.
const admin_id: Str = "1"

data TokenOwner is Row { id: Int, role: Role }

// The admin's token is a setting. Every other is stored, as its hash.
pub fn sign_in(request: http.SignInRequest, admin_token: keys.Key) -> auth.SignIn<Text> {
  proof = auth.verify_key("ADMIN_TOKEN", request.bearer(), admin_token) catch e {
    return auth.key_unavailable(e)
  }

  if proof is not none {
    return auth.by_proof_lookup(proof, _ => :found(copy admin_id, Int(Role.admin)))
  }

  auth.by_hash(request.bearer(), hash => {
    owner = Accounts.whole().find_by_token<TokenOwner>("token_hash", hash) else return :unknown
    :found("{owner.id}", Int(owner.role))
  })
}

// ## Accounts

pub type Accounts {}

Accounts is tables.OfMember {
  name = "account"
  member_column = "id"
}

pub fn accounts(admin: Admin) -> sql.Writable<Accounts, sql.Everyone> {
  Accounts.whole().for_staff(admin)
}

// ## The office's tables

pub type Categories {}

Categories is tables.Shared {
  name = "category"
  fixed = ["base_unit"]
}

// This allows an `Id<Categories>`, which a change needs in order to reply with a row's text.
pub Categories is row_ids.Table {
  Key = Int
  fn column() -> row_ids.Column { Categories.whole().ids_in("id") }
}

pub fn editable_categories(_: Admin) -> sql.Writable<Categories, sql.Everyone> { Categories.rows() }
