// The journal. An entry records one movement of stores, and is never deleted. A yacht's books are
// the sum of its accepted entries, which the database checks at each commit. The routes that add
// entries are in movements.stet and openings.stet, and those that change one are in decisions.stet.
import error
import json { Json }
import sql { Row }
import server/db { Page, Tx }
import server/http
import server/owned
import server/row
import server/row_ids { Id }
import server/verbs { Verbs }
import ./access { Entries, User }
import ./packs { Amount }
import ./quotas { Admitted }
import ./seals { Opening }

pub fn add_routes(edit router: http.Router<Text>) { router.query("GET /entries", list_entries) }

pub type Kind = declaration | delivery | sealing | unsealing | loss | transfer
pub Kind is Json
pub Kind is Row

pub type Status = pending | accepted | rejected | voided
pub Status is Json
pub Status is Row

pub data Entry is Json {
  id: Id<Entries>,
  kind: Kind,
  status: Status,
  visit_id: Int,
  to_visit_id: Int?,  // A transfer is one entry, which both yachts share.
  locker: Text?,
  found_seal: Text?,
  breach: Bool,
  new_seal: Text?,
  note: Text,
  recorded_by: Int,
  recorded_at: Moment,
  decided_by: Int?,
  decided_at: Moment?,
  voided_by: Int?,
  voided_at: Moment?,
  amounts: List<Amount> = [],
}

pub Entry is Row { skip amounts }
pub Entry is row_ids.Searchable

data AmountRow is Row { entry_id: Int, amount: Amount }

// ## Recording

pub type Note = Text where it.char_count() <= 500

pub data Draft {
  kind: Kind,
  status: Status,
  to_visit_id: Int? = none,
  opening: Opening? = none,
  note: Text,
}

// Adds an entry to the journal. If it's accepted, the caller has to post it to the books.
pub fn record(edit tx: Tx, admitted: Admitted, draft: Draft) -> Entry {
  (user, amounts, opening) = (admitted.author, admitted.amounts, draft.opening)
  entry = row.required(tx.execute_one<Entry>("""
    insert into {access.entries(user)}
      (kind, status, visit_id, to_visit_id, locker, found_seal, breach, new_seal, unsealed_on, note,
        recorded_by)
    values ({draft.kind}, {draft.status}, {admitted.visit_id}, {draft.to_visit_id}, {opening?.locker},
      {opening?.found_seal}, {opening?.breach else false}, {opening?.new_seal}, {opening?.day},
      {draft.note}, {user.id})
    returning *
    """))
  rows = amounts.map(amount => AmountRow { entry_id: entry.id.value, amount })
  _ = tx.insert_all(access.entry_amounts(user), rows)
  Entry { ..entry, amounts }
}

// ## Reading

pub fn find(user: User, edit tx: Tx, id: Int) -> Entry {
  var found = [error.found(tx.find<Entry>(access.entries(user), id))]
  fill_amounts(user, edit tx, edit found)
  found[0]
}

data Filter is http.Query { visit_id: Int?, status: Status? }

fn list_entries(user: User, edit tx: Tx, filter: Filter, paging: owned.Wanted<100>) -> Page<Entry> {
  var entries = access.entries(user)
  if filter.visit_id is some(id) {
    entries = entries.where_any(["visit_id = {id}", "to_visit_id = {id}"])
  }

  if filter.status is some(status) { entries = entries.where("status = {status}") }

  var page = tx.page<Entry>(entries, "id", paging.page())
  fill_amounts(user, edit tx, edit page.items)
  page
}

fn fill_amounts(user: User, edit tx: Tx, edit entries: [Entry]) {
  ids = entries.map(entry => entry.id.value)
  by_entry = tx.all<AmountRow>("""
    select * from {access.entry_amounts(user)} where entry_id = any({ids}) order by category_id
    """)
    .group_by(found => found.entry_id)

  for edit entry in entries {
    if by_entry.get(entry.id.value) is some(rows) {
      entry.amounts = rows.map(found => found.amount)
    }
  }
}
