// A visit's lockers. They have no table, and are worked out from its accepted entries.
import json { Json }
import server/db { Tx }
import server/http
import server/verbs { Verbs }
import ./access { Party, User }
import ./seals { Event, Locker }
import ./visits

pub fn add_routes(edit router: http.Router<Text>) {
  router.query("GET /visits/:id/lockers", list_lockers)
}

fn load(user: User, edit tx: Tx, visit_id: Int) -> Map<Text, Locker> {
  seals.follow(tx.all<Event>("""
    select locker, new_seal from {access.entries(user)}
    where visit_id = {visit_id} and status = 'accepted' and locker is not null order by id
    """))
}

data Listed is Json { lockers: List<Locker> }

fn list_lockers(caller: Party, edit tx: Tx, id: Int) -> Listed {
  _ = visits.find(caller, edit tx, id)
  Listed { lockers: load(caller.user, edit tx, id).values() }
}
