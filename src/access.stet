// Who is calling, and which rows they may reach. A statement takes each table from one of these
// functions, which narrow it to the caller's rows, so a handler can't forget to.

import error
import json { Json }
import keys
import sql { Row }
import time { Date }
import server/auth
import server/http { SignedIn, Staff }
import server/row_ids
import server/tables
import server/verbs { NoDatabase }

// ## Callers

// In order of rank, since the library knows a role by its number.
pub type Role = supplier | captain | officer | admin
pub Role is Json
pub Role is Row

// Anyone with an account.
pub check User { pub readonly id: Int, pub readonly role: Role }

pub User is verbs.Caller<Text> {
  checks = []
  fn admit(take by: SignedIn<Text>, _given: (), edit _tx: NoDatabase) -> User { user_of(by) }
}

// An officer or an admin.
pub check Officer { pub readonly user: User }

pub Officer is verbs.Caller<Text> {
  checks = ["officer"]
  role = Int(Role.officer)
  fn admit(take by: SignedIn<Text>, _given: (), edit _tx: NoDatabase) -> Officer {
    Officer { user: user_of(by) }
  }
}

// Someone who deals with a visit's records: a captain with their own, or an officer with anyone's.
pub check Party { pub readonly user: User }

pub Party is verbs.Caller<Text> {
  checks = ["captain"]
  role = Int(Role.captain)
  fn admit(take by: SignedIn<Text>, _given: (), edit _tx: NoDatabase) -> Party {
    Party { user: user_of(by) }
  }
}

pub check Supplier { pub readonly user: User }

pub Supplier is verbs.Caller<Text> {
  checks = ["supplier"]
  fn admit(take by: SignedIn<Text>, _given: (), edit _tx: NoDatabase) -> Supplier {
    user = user_of(by)
    if user.role != :supplier { fail error.forbidden() }
    Supplier { user }
  }
}

pub fn Officer.as_party(self) -> Party { Party { user: @user } }

pub fn User.as_party(self) -> Party? {
  if @role is :supplier { none } else { Party { user: self } }
}

pub fn User.is_officer(self) -> Bool { @role is :officer | :admin }

fn user_of(caller: SignedIn<Text>) -> User {
  id = caller.id.to_int() else panic("sign_in gives an account's id")
  User { id, role: Role.all[caller.role] }
}

// An officer who also manages the accounts and the office's tables.
pub type Admin = Staff<Text>

pub fn as_officer(admin: Admin) -> Officer {
  id = admin.id.to_int() else panic("sign_in gives an account's id")
  Officer { user: User { id, role: :admin } }
}

// The first migration adds this account, which is an admin.
const admin_id: Str = "1"

data TokenOwner is Row { id: Int, role: Role }

// The admin's token is a setting. Every other is stored, as its hash.
pub fn sign_in(request: http.SignInRequest, admin_token: keys.Key) -> auth.SignIn<Text> {
  proof = auth.verify_key("ADMIN_TOKEN", request.bearer(), admin_token) catch e {
    return auth.key_unavailable(e)
  }

  if proof is not none {
    return auth.by_proof_lookup(proof, _ => :found(copy admin_id, Int(Role.admin)))
  }

  auth.by_hash(request.bearer(), hash => {
    owner = Accounts.whole().find_by_token<TokenOwner>("token_hash", hash) else return :unknown
    :found("{owner.id}", Int(owner.role))
  })
}

// ## Accounts

pub type Accounts {}

Accounts is tables.OfMember {
  name = "account"
  member_column = "id"
}

pub fn accounts(admin: Admin) -> sql.Writable<Accounts, sql.Everyone> {
  Accounts.whole().for_staff(admin)
}

pub data Account is Json, Row { id: Int, name: Text, role: Role }

// The accounts without their tokens, from which an officer picks a yacht's captain.
pub fn directory(_: Officer) -> sql.Rows<Account> {
  Accounts.whole().any_owner_read<Account>("true")
}

// ## The office's tables

pub type Categories {}

Categories is tables.Shared {
  name = "category"
  fixed = ["base_unit"]
}

// This allows an `Id<Categories>`, which a change needs in order to reply with a row's text.
pub Categories is row_ids.Table {
  Key = Int
  fn column() -> row_ids.Column { Categories.whole().ids_in("id") }
}

pub fn categories() -> sql.Rows<Categories> { Categories.rows().read_only() }

pub fn editable_categories(_: Admin) -> sql.Writable<Categories, sql.Everyone> { Categories.rows() }

pub type Rates {}
Rates is tables.Shared { name = "rate" }

pub fn rates() -> sql.Rows<Rates> { Rates.rows().read_only() }

pub fn editable_rates(_: Admin) -> sql.Writable<Rates, sql.Everyone> { Rates.rows() }

// ## Visits

pub type Visits {}
Visits is tables.Shared { name = "visit" }

pub Visits is row_ids.Table {
  Key = Int
  fn column() -> row_ids.Column { Visits.whole().ids_in("id") }
}

pub fn visits(caller: Party) -> sql.Writable<Visits, sql.Everyone> {
  if caller.user.is_officer() { return Visits.rows() }
  Visits.rows().restrict_to("captain_id = {caller.user.id}")
}

// The condition that a row belongs to one of these visits. Postgres keeps its plan for `=`, but
// plans a short `any` again each time, which would slow every request about a single visit.
pub fn of_visits(ids: [Int]) -> sql.Fragment<Visits> {
  if ids is [id] { "visit_id = {id}" } else { "visit_id = any({ids})" }
}

pub data YachtInPort is Json, Row { id: Int, yacht: Text, country: Text }

// What anyone on the quay can see, so that a delivery or a transfer can name its visit.
pub fn yachts_in_port() -> sql.Rows<YachtInPort> {
  "select id, yacht, country from {Visits.rows()} where not is_cleared"
}

// A captain gets only their own, since trying each day would show when any other means to leave.
pub fn yachts_due(caller: Party, day: Date) -> sql.Rows<YachtInPort> {
  "select id, yacht, country from {visits(caller)} where not is_cleared and departs_on <= {day}"
}

pub type Stays {}

Stays is tables.Shared {
  name = "stay"
  fixed = ["visit_id"]
}

pub Stays is row_ids.Table {
  Key = Int
  fn column() -> row_ids.Column { Stays.whole().ids_in("id") }
}

pub fn stays(caller: Party) -> sql.Writable<Stays, sql.Everyone> {
  if caller.user.is_officer() { return Stays.rows() }
  Stays.rows().restrict_to("visit_id in (select visit.id from {visits(caller)})")
}

// ## Stores

pub type Entries {}

Entries is tables.Shared {
  name = "entry"
  fixed = ["kind", "visit_id", "to_visit_id"]
}

pub Entries is row_ids.Table {
  Key = Int
  fn column() -> row_ids.Column { Entries.whole().ids_in("id") }
}

pub fn entries(user: User) -> sql.Writable<Entries, sql.Everyone> {
  match user.role {
    :officer | :admin => Entries.rows()
    :supplier => Entries.rows().restrict_to("recorded_by = {user.id}")
    :captain => {
      // With `in` on each side of the `or`, Postgres would use neither column's index.
      own = visits(Party { user })
      Entries.rows().restrict_to("""
        visit_id = any(array(select visit.id from {own}))
        or to_visit_id = any(array(select visit.id from {own}))
        """)
    }
  }
}

pub type EntryAmounts {}
EntryAmounts is tables.Shared { name = "entry_amount" }

pub fn entry_amounts(user: User) -> sql.Writable<EntryAmounts, sql.Everyone> {
  // With `in`, an insert would first list every entry that the user can see.
  EntryAmounts.rows()
    .restrict_to("exists (select 1 from {entries(user)} where entry.id = entry_amount.entry_id)")
}

pub type Stocks {}
Stocks is tables.Shared { name = "stock" }

// Every yacht's, since a delivery or a transfer changes books that its author can't see.
// package.stet lets only ledger.stet call this.
pub fn all_stock() -> sql.Writable<Stocks, sql.Everyone> { Stocks.rows() }

// ## Clearances

pub type Assessments {}
Assessments is tables.Shared { name = "assessment" }

pub fn assessments(caller: Party) -> sql.Rows<Assessments> {
  Assessments.rows().where("visit_id in (select visit.id from {visits(caller)})").read_only()
}

pub fn editable_assessments(_: Officer) -> sql.Writable<Assessments, sql.Everyone> {
  Assessments.rows()
}
