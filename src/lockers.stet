// A visit's lockers. They have no table, and are worked out from its accepted entries.
import error
import json { Json }
import server/db { Tx }
import server/http
import server/verbs { Verbs }
import ./access { Party, User }
import ./seals { Event, Locker, Opening }
import ./visits

pub fn add_routes(edit router: http.Router<Text>) {
  router.query("GET /visits/:id/lockers", list_lockers)
}

fn load(user: User, edit tx: Tx, visit_id: Int) -> Map<Text, Locker> {
  seals.follow(tx.all<Event>("""
    select id, locker, new_seal, breach from {access.entries(user)}
    where visit_id = {visit_id} and status = 'accepted' and locker is not null order by id
    """))
}

// Call this before the opening's entry is saved.
pub fn check_opening(user: User, edit tx: Tx, visit_id: Int, opening: Opening) {
  lockers = load(user, edit tx, visit_id)
  seals.check_opening(lockers, opening) catch refusal {
    fail match refusal {
      :too_many_lockers =>
        error.conflict("a visit can have {seals.max_lockers} lockers", code: "over_quota")
      :wrong_seal =>
        error.conflict("what was found isn't what the locker should have", code: "wrong_seal")
    }
  }
}

data Listed is Json { lockers: List<Locker> }

fn list_lockers(caller: Party, edit tx: Tx, id: Int) -> Listed {
  _ = visits.find(caller, edit tx, id)
  Listed { lockers: load(caller.user, edit tx, id).values() }
}
