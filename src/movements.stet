// The entries that open no locker: declarations and deliveries, which count at once, and losses and
// transfers, which wait for an officer.
import error
import json { Json }
import server/db { Tx }
import server/http { Created }
import server/verbs { Verbs }
import ./access { Party, Supplier, User }
import ./entries { Draft, Entry, Note }
import ./ledger
import ./packs { Goods }
import ./quotas
import ./units
import ./visits

pub fn add_routes(edit router: http.Router<Text>) {
  router.change("POST /visits/:id/declarations", declare)
  router.change("POST /visits/:id/deliveries", deliver)
  router.change("POST /visits/:id/losses", report_loss)
  router.change("POST /visits/:id/transfers", request_transfer)
}

// Of a category, in base units. A supplier who could reach the limit of a yacht's books would learn
// what it has from what's refused. With their quota of entries, they can only fill a fifth of them.
const max_delivery = 100_000_000

expect max_delivery * quotas.max_entries_each * 5 <= units.max_quantity

data NewGoods is Json { goods: Goods, note: Note = "" }

fn declare(caller: Party, edit tx: Tx, id: Int, new: NewGoods) -> Created<Entry> {
  _ = visits.find_open(caller, edit tx, id)
  draft = Draft { kind: :declaration, status: :accepted, note: new.note }
  entry = record(caller.user, edit tx, id, draft, new.goods)
  ledger.post(edit tx, id, entry.amounts, (books, amount) => books.with_declared(amount.quantity))
  Created(entry)
}

fn deliver(supplier: Supplier, edit tx: Tx, id: Int, new: NewGoods) -> Created<Entry> {
  visits.check_in_port(edit tx, id)
  draft = Draft { kind: :delivery, status: :accepted, note: new.note }
  entry = record(supplier.user, edit tx, id, draft, new.goods)
  if entry.amounts.any(amount => amount.quantity > max_delivery) {
    fail error.bad_request(
      "a delivery can have {max_delivery} base units of a category",
      code: "too_large",
    )
  }

  ledger.post(edit tx, id, entry.amounts, (books, amount) => books.with_delivered(amount.quantity))
  Created(entry)
}

fn report_loss(caller: Party, edit tx: Tx, id: Int, new: NewGoods) -> Created<Entry> {
  _ = visits.find_open(caller, edit tx, id)
  draft = Draft { kind: :loss, status: :pending, note: new.note }
  Created(record(caller.user, edit tx, id, draft, new.goods))
}

data NewTransfer is Json { to_visit_id: Int, goods: Goods, note: Note = "" }

// The stores pass between sealed lockers, so nothing moves until an officer accepts the request.
fn request_transfer(caller: Party, edit tx: Tx, id: Int, new: NewTransfer) -> Created<Entry> {
  NewTransfer { to_visit_id, goods, note } = new
  _ = visits.find_open(caller, edit tx, id)
  visits.check_in_port(edit tx, to_visit_id)
  if to_visit_id == id {
    fail error.bad_request("a transfer has to be to another yacht", code: "same_yacht")
  }

  draft = Draft { kind: :transfer, status: :pending, to_visit_id, note }
  Created(record(caller.user, edit tx, id, draft, goods))
}

fn record(user: User, edit tx: Tx, visit_id: Int, draft: Draft, goods: Goods) -> Entry {
  if goods.is_empty() {
    fail error.bad_request("goods can't be empty", code: "no_goods")
  }

  admitted = quotas.admit(user, edit tx, visit_id, goods)
  entries.record(edit tx, admitted, draft)
}
