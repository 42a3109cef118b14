// What becomes of an entry after it's recorded. A loss or a transfer counts only once an officer
// accepts it.
import error
import server/db { Tx }
import server/http
import server/verbs { Verbs }
import ./access { Officer, Party, User }
import ./entries { Entry, Status }
import ./ledger

pub fn add_routes(edit router: http.Router<Text>) {
  router.change("POST /entries/:id/accept", accept)
  router.change("POST /entries/:id/reject", reject)
}

fn accept(officer: Officer, edit tx: Tx, id: Int) -> Entry {
  entry = decide(officer.user, edit tx, id, :accepted)
  match entry.kind {
    :transfer => ledger.transfer(edit tx, entry.visit_id, receiver_of(entry), entry.amounts)
    :loss => ledger.post(edit tx, entry.visit_id, entry.amounts, (books, amount) => {
      books.with_lost(amount.quantity)
    })
    :declaration | :delivery | :unsealing => panic("only losses and transfers are ever pending")
  }

  entry
}

fn receiver_of(transfer: Entry) -> Int {
  transfer.to_visit_id else panic("a transfer has a receiver")
}

// A captain may use this too, to withdraw a request or to decline a transfer.
fn reject(caller: Party, edit tx: Tx, id: Int) -> Entry {
  decide(caller.user, edit tx, id, :rejected)
}

fn decide(user: User, edit tx: Tx, id: Int, status: Status) -> Entry {
  entry = entries.find(user, edit tx, id)
  if entry.status != :pending {
    fail error.conflict("the entry is {entry.status}, and not pending", code: "not_pending")
  }

  tx.must_change("""
    update {access.entries(user)} set status = {status}, decided_by = {user.id}, decided_at = now()
    where id = {id}
    """)
  entries.find(user, edit tx, id)
}
