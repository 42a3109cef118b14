// The entries that an officer makes at a locker. Both kinds are checked against its seal in the
// same way. A sealing's goods are released stores that go back, and an unsealing's are released.
import json { Json }
import time { Date }
import server/db { Tx }
import server/http { Created }
import server/verbs { Verbs }
import ./access { Officer }
import ./calendar
import ./categories
import ./entries { Draft, Entry, Kind, Note }
import ./ledger
import ./lockers
import ./packs { Goods }
import ./quotas
import ./seals { Label, Opening }
import ./statements
import ./visits

pub fn add_routes(edit router: http.Router<Text>) {
  router.change("POST /visits/:id/sealings", seal)
  router.with(categories.all_rates_limits(), group => {
    group.change("POST /visits/:id/unsealings", unseal)
  })
}

// An officer's call at a locker, as an unsealing's body gives it. An inspection releases no goods,
// and a locker that's left empty needs no new seal.
data Call is Json {
  locker: Label,
  found_seal: Label?,
  breach: Bool = false,
  new_seal: Label?,
  goods: Goods,
  note: Note = "",
}

// A sealing's body needs `new_seal`, and may leave out `goods`. The other fields are repeated,
// since sharing them by `format.Flat` would change which of several bad ones a 400 names.
data Sealing is Json {
  locker: Label,
  found_seal: Label?,
  breach: Bool = false,
  new_seal: Label,
  goods: Goods = [],
  note: Note = "",
}

fn Sealing.as_call(self) -> Call {
  Sealing { locker, found_seal, breach, new_seal, goods, note } = self
  Call { locker, found_seal, breach, new_seal, goods, note }
}

fn seal(officer: Officer, edit tx: Tx, id: Int, new: Sealing) -> Created<Entry> {
  _ = visits.find_open(officer.as_party(), edit tx, id)
  entry = record(officer, edit tx, id, :sealing, new.as_call(), calendar.today())
  ledger.post(edit tx, id, entry.amounts, (books, amount) => books.with_put_back(amount.quantity))
  Created(entry)
}

fn unseal(officer: Officer, edit tx: Tx, id: Int, call: Call) -> Created<Entry> {
  visit = visits.find_open(officer.as_party(), edit tx, id)
  today = calendar.today()
  entry = record(officer, edit tx, id, :unsealing, call, today)

  // This comes after the entry is saved, so that its own breach counts.
  accrued = statements.accrual(officer.as_party(), edit tx, visit, today)
  ledger.post(edit tx, id, entry.amounts, (books, amount) => {
    books.with_released(amount.quantity, accrued.may_draw(amount.category_id))
  })

  Created(entry)
}

fn record(
  officer: Officer,
  edit tx: Tx,
  visit_id: Int,
  kind: Kind,
  call: Call,
  day: Date,
) -> Entry {
  Call { locker, found_seal, breach, new_seal, goods, note } = call
  opening = Opening { locker, found_seal, breach, new_seal, day }
  admitted = quotas.admit(officer.user, edit tx, visit_id, goods)
  lockers.check_opening(officer.user, edit tx, visit_id, opening)
  entries.record(edit tx, admitted, Draft { kind, status: :accepted, opening, note })
}
