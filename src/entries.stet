// The journal. An entry records one movement of stores, and is never deleted. A yacht's books are
// the sum of its accepted entries, which the database checks at each commit.
import error
import json { Json }
import sql { Row }
import time { Date }
import server/db { Page, Tx }
import server/http { Created }
import server/owned
import server/row
import server/row_ids { Id }
import server/verbs { Verbs }
import ./access { Entries, Officer, Party, Supplier, User }
import ./calendar
import ./categories
import ./ledger
import ./lockers
import ./packs { Amount, Goods }
import ./seals { Label, Opening }
import ./statements
import ./units
import ./visits

pub fn add_routes(edit router: http.Router<Text>) {
  router.change("POST /visits/:id/declarations", declare)
  router.change("POST /visits/:id/deliveries", deliver)
  router.change("POST /visits/:id/sealings", seal)
  router.change("POST /visits/:id/losses", report_loss)
  router.change("POST /visits/:id/transfers", request_transfer)
  router.query("GET /entries", list_entries)
  router.with(statements.whole_visit_limits(), group => {
    group.change("POST /visits/:id/unsealings", unseal)
  })
}

// Each account has its own quota, so that nobody can use up an officer's or a captain's.
const max_entries_each = 2_000

// An amount is one category in one entry. The database checks each new entry against the visit's
// amounts, and other yachts' entries wait for that.
const max_amounts_each = 20_000

// Of a category, in base units. A supplier who could reach the limit of a yacht's books would learn
// what it has from what's refused. With their quota of entries, they can only fill a fifth of them.
const max_delivery = 100_000_000

expect max_delivery * max_entries_each * 5 <= units.max_quantity

pub type Kind = declaration | delivery | sealing | unsealing | loss | transfer
pub Kind is Json
pub Kind is Row

pub type Status = pending | accepted | rejected | voided
pub Status is Json
pub Status is Row

pub data Entry is Json {
  id: Id<Entries>,
  kind: Kind,
  status: Status,
  visit_id: Int,
  to_visit_id: Int?,  // A transfer is one entry, which both yachts share.
  locker: Text?,
  found_seal: Text?,
  breach: Bool,
  new_seal: Text?,
  note: Text,
  recorded_by: Int,
  recorded_at: Moment,
  decided_by: Int?,
  decided_at: Moment?,
  voided_by: Int?,
  voided_at: Moment?,
  amounts: List<Amount> = [],
}

pub Entry is Row { skip amounts }
pub Entry is row_ids.Searchable

data AmountRow is Row { entry_id: Int, amount: Amount }

// ## Recording

type Note = Text where it.char_count() <= 500

data NewGoods is Json { goods: Goods, note: Note = "" }

data Draft {
  kind: Kind,
  status: Status,
  visit_id: Int,
  to_visit_id: Int? = none,
  opening: Opening? = none,
  unsealed_on: Date? = none,  // The day of the opening, by which the database checks it.
  note: Text,
}

fn declare(caller: Party, edit tx: Tx, id: Int, new: NewGoods) -> Created<Entry> {
  _ = visits.find_open(caller, edit tx, id)
  draft = Draft { kind: :declaration, status: :accepted, visit_id: id, note: new.note }
  entry = record(caller.user, edit tx, draft, new.goods)
  ledger.post(edit tx, id, entry.amounts, (books, amount) => books.with_declared(amount.quantity))
  Created(entry)
}

fn deliver(supplier: Supplier, edit tx: Tx, id: Int, new: NewGoods) -> Created<Entry> {
  visits.check_in_port(edit tx, id)
  draft = Draft { kind: :delivery, status: :accepted, visit_id: id, note: new.note }
  entry = record(supplier.user, edit tx, draft, new.goods)
  if entry.amounts.any(amount => amount.quantity > max_delivery) {
    fail error.bad_request(
      "a delivery can have {max_delivery} base units of a category",
      code: "too_large",
    )
  }

  ledger.post(edit tx, id, entry.amounts, (books, amount) => books.with_delivered(amount.quantity))
  Created(entry)
}

// Its goods are released stores that go back under the seal.
data Sealing is Json {
  locker: Label,
  found_seal: Label?,
  breach: Bool = false,
  new_seal: Label,
  goods: Goods = [],
  note: Note = "",
}

fn seal(officer: Officer, edit tx: Tx, id: Int, new: Sealing) -> Created<Entry> {
  _ = visits.find_open(officer.as_party(), edit tx, id)
  Sealing { locker, found_seal, breach, new_seal, goods, note } = new
  draft = Draft {
    kind: :sealing,
    status: :accepted,
    visit_id: id,
    opening: Opening { locker, found_seal, breach, new_seal },
    unsealed_on: calendar.today(),
    note,
  }

  entry = record(officer.user, edit tx, draft, goods)
  ledger.post(edit tx, id, entry.amounts, (books, amount) => books.with_put_back(amount.quantity))
  Created(entry)
}

// An inspection releases no goods, and a locker that's left empty needs no new seal.
data Unsealing is Json {
  locker: Label,
  found_seal: Label?,
  breach: Bool = false,
  new_seal: Label?,
  goods: Goods,
  note: Note = "",
}

fn unseal(officer: Officer, edit tx: Tx, id: Int, new: Unsealing) -> Created<Entry> {
  visit = visits.find_open(officer.as_party(), edit tx, id)
  Unsealing { locker, found_seal, breach, new_seal, goods, note } = new
  today = calendar.today()
  draft = Draft {
    kind: :unsealing,
    status: :accepted,
    visit_id: id,
    opening: Opening { locker, found_seal, breach, new_seal },
    unsealed_on: today,
    note,
  }

  entry = record(officer.user, edit tx, draft, goods)

  // This comes after the entry is saved, so that its own breach counts.
  accrued = statements.accrual(officer.as_party(), edit tx, visit, today)
  ledger.post(edit tx, id, entry.amounts, (books, amount) => {
    books.with_released(amount.quantity, accrued.may_draw(amount.category_id))
  })

  Created(entry)
}

fn report_loss(caller: Party, edit tx: Tx, id: Int, new: NewGoods) -> Created<Entry> {
  _ = visits.find_open(caller, edit tx, id)
  draft = Draft { kind: :loss, status: :pending, visit_id: id, note: new.note }
  Created(record(caller.user, edit tx, draft, new.goods))
}

data NewTransfer is Json { to_visit_id: Int, goods: Goods, note: Note = "" }

// The stores pass between sealed lockers, so nothing moves until an officer accepts the request.
fn request_transfer(caller: Party, edit tx: Tx, id: Int, new: NewTransfer) -> Created<Entry> {
  NewTransfer { to_visit_id, goods, note } = new
  _ = visits.find_open(caller, edit tx, id)
  visits.check_in_port(edit tx, to_visit_id)
  if to_visit_id == id {
    fail error.bad_request("a transfer has to be to another yacht", code: "same_yacht")
  }

  draft = Draft { kind: :transfer, status: :pending, visit_id: id, to_visit_id, note }
  Created(record(caller.user, edit tx, draft, goods))
}

// Adds an entry to the journal. If it's accepted, the caller has to post it to the books.
fn record(user: User, edit tx: Tx, draft: Draft, goods: Goods) -> Entry {
  if goods.is_empty() and draft.opening is none {
    fail error.bad_request("goods can't be empty", code: "no_goods")
  }

  amounts = packs.add_up(goods, categories.base_units(edit tx))
  check_quota(user, edit tx, draft.visit_id, amounts.size)
  opening = draft.opening
  if opening is some(found) { lockers.check_opening(user, edit tx, draft.visit_id, found) }

  entry = row.required(tx.execute_one<Entry>("""
    insert into {access.entries(user)}
      (kind, status, visit_id, to_visit_id, locker, found_seal, breach, new_seal, unsealed_on, note,
        recorded_by)
    values ({draft.kind}, {draft.status}, {draft.visit_id}, {draft.to_visit_id}, {opening?.locker},
      {opening?.found_seal}, {opening?.breach else false}, {opening?.new_seal}, {draft.unsealed_on},
      {draft.note}, {user.id})
    returning *
    """))
  rows = amounts.map(amount => AmountRow { entry_id: entry.id.value, amount })
  _ = tx.insert_all(access.entry_amounts(user), rows)
  Entry { ..entry, amounts }
}

data Used is Row { entries: Int, amounts: Int }

// Entries count whatever their status. One with no amounts can't pass that limit, even for an
// account that was over it before there was one.
fn check_quota(user: User, edit tx: Tx, visit_id: Int, new_amounts: Int) {
  used = row.required(tx.one<Used>("""
    select count(*) as entries, coalesce(sum(
        (select count(*) from {access.entry_amounts(user)} where entry_id = entry.id)), 0)::bigint as amounts
    from {access.entries(user)} where visit_id = {visit_id} and recorded_by = {user.id}
    """))
  if used.entries >= max_entries_each {
    fail error.conflict(
      "an account can record {max_entries_each} entries for a visit",
      code: "over_quota",
    )
  }

  if new_amounts > 0 and used.amounts + new_amounts > max_amounts_each {
    fail error.conflict(
      "an account's entries for a visit can have {max_amounts_each} amounts in all",
      code: "over_quota",
    )
  }
}

// ## Reading

pub fn find(user: User, edit tx: Tx, id: Int) -> Entry {
  var found = [error.found(tx.find<Entry>(access.entries(user), id))]
  fill_amounts(user, edit tx, edit found)
  found[0]
}

pub fn has_pending(user: User, edit tx: Tx, visit_id: Int) -> Bool {
  first = tx.one<Int>("""
    select id from {access.entries(user)}
    where status = 'pending' and (visit_id = {visit_id} or to_visit_id = {visit_id}) limit 1
    """)
  first is not none
}

// Tells whether any yacht has an accepted unsealing that names the category.
pub fn has_unsealed(officer: Officer, edit tx: Tx, category_id: Int) -> Bool {
  first = tx.one<Int>("""
    select id from {access.entries(officer.user)}
    where kind = 'unsealing' and status = 'accepted' and id in (
      select entry_id from {access.entry_amounts(officer.user)} where category_id = {category_id})
    limit 1
    """)
  first is not none
}

data Unsealed is Row { unsealed_on: Date?, recorded_at: Moment }

// Returns the day of a visit's last accepted sealing or unsealing. An earlier build saved only an
// unsealing's time.
pub fn last_unsealed_on(user: User, edit tx: Tx, visit_id: Int) -> Date? {
  tx.all<Unsealed>("""
    select unsealed_on, recorded_at from {access.entries(user)}
    where visit_id = {visit_id} and kind in ('sealing', 'unsealing') and status = 'accepted'
    """)
    .map(found => found.unsealed_on else calendar.day_of(found.recorded_at))
    .max()
}

data Filter is http.Query { visit_id: Int?, status: Status? }

fn list_entries(user: User, edit tx: Tx, filter: Filter, paging: owned.Wanted<100>) -> Page<Entry> {
  var entries = access.entries(user)
  if filter.visit_id is some(id) {
    entries = entries.where_any(["visit_id = {id}", "to_visit_id = {id}"])
  }

  if filter.status is some(status) { entries = entries.where("status = {status}") }

  var page = tx.page<Entry>(entries, "id", paging.page())
  fill_amounts(user, edit tx, edit page.items)
  page
}

fn fill_amounts(user: User, edit tx: Tx, edit entries: [Entry]) {
  ids = entries.map(entry => entry.id.value)
  by_entry = tx.all<AmountRow>("""
    select * from {access.entry_amounts(user)} where entry_id = any({ids}) order by category_id
    """)
    .group_by(found => found.entry_id)

  for edit entry in entries {
    if by_entry.get(entry.id.value) is some(rows) {
      entry.amounts = rows.map(found => found.amount)
    }
  }
}
