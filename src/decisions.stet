// What becomes of an entry after it's recorded. A loss or a transfer counts only once an officer
// accepts it, and an officer can void any accepted entry that was a mistake.
import error
import server/db { Tx }
import server/http
import server/verbs { Verbs }
import ./access { Officer, Party, User }
import ./entries { Entry, Status }
import ./ledger
import ./visits

pub fn add_routes(edit router: http.Router<Text>) {
  router.change("POST /entries/:id/accept", accept)
  router.change("POST /entries/:id/reject", reject)
  router.change("POST /entries/:id/void", void)
}

fn accept(officer: Officer, edit tx: Tx, id: Int) -> Entry {
  entry = decide(officer.user, edit tx, id, :accepted)
  match entry.kind {
    :transfer =>
      ledger.transfer(edit tx, entry.visit_id, receiver_of(entry), entry.amounts, :forward)
    :loss => ledger.post(edit tx, entry.visit_id, entry.amounts, (books, amount) => {
      books.with_lost(amount.quantity)
    })
    :declaration | :delivery | :sealing | :unsealing =>
      panic("only losses and transfers are ever pending")
  }

  entry
}

fn receiver_of(transfer: Entry) -> Int {
  transfer.to_visit_id else panic("a transfer has a receiver")
}

// A captain may use this too, to withdraw a request or to decline a transfer.
fn reject(caller: Party, edit tx: Tx, id: Int) -> Entry {
  decide(caller.user, edit tx, id, :rejected)
}

// This needn't ask whether the yachts are in port. A clearance is refused while an entry to or from
// its yacht is pending, and none can be added afterward, so a pending entry's visits are both open.
// The database's rules clearance_leaves_nothing_pending and cleared_entry_is_final say the same.
fn decide(user: User, edit tx: Tx, id: Int, status: Status) -> Entry {
  entry = entries.find(user, edit tx, id)
  if entry.status != :pending {
    fail error.conflict("the entry is {entry.status}, and not pending", code: "not_pending")
  }

  tx.must_change("""
    update {access.entries(user)} set status = {status}, decided_by = {user.id}, decided_at = now()
    where id = {id}
    """)
  entries.find(user, edit tx, id)
}

// The entry stays in the journal. This is refused if the stores that it moved have moved again.
fn void(officer: Officer, edit tx: Tx, id: Int) -> Entry {
  entry = entries.find(officer.user, edit tx, id)
  if entry.status != :accepted {
    fail error.conflict("the entry is {entry.status}, and not accepted", code: "not_accepted")
  }

  _ = visits.find_open(officer.as_party(), edit tx, entry.visit_id)
  if entry.to_visit_id is some(to_id) {
    _ = visits.find_open(officer.as_party(), edit tx, to_id)
    ledger.transfer(edit tx, entry.visit_id, to_id, entry.amounts, :back)
  } else {
    ledger.post(edit tx, entry.visit_id, entry.amounts, (books, amount) => match entry.kind {
      :declaration => books.with_declared(-amount.quantity)
      :delivery => books.with_delivered(-amount.quantity)
      :sealing => books.with_put_back(-amount.quantity)
      :unsealing => books.with_put_back(amount.quantity)
      :loss => books.with_lost(-amount.quantity)
      :transfer => panic("a transfer has a receiver")
    })
  }

  tx.must_change("""
    update {access.entries(officer.user)}
    set status = 'voided', voided_by = {officer.user.id}, voided_at = now() where id = {id}
    """)
  entries.find(officer.user, edit tx, id)
}
