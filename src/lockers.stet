// A visit's lockers. They have no table, and are worked out from its accepted entries.
import error
import json { Json }
import server/db { Tx }
import server/http
import server/verbs { Verbs }
import ./access { Officer, Party, User }
import ./seals { Event, Label, Locker, Opening }
import ./visits

pub fn add_routes(edit router: http.Router<Text>) {
  router.query("GET /visits/:id/lockers", list_lockers)
}

fn load(user: User, edit tx: Tx, visit_id: Int) -> Map<Text, Locker> {
  seals.follow(tx.all<Event>("""
    select id, locker, new_seal, breach from {access.entries(user)}
    where visit_id = {visit_id} and status = 'accepted' and locker is not null order by id
    """))
}

// Call this before the opening's entry is saved.
pub fn check_opening(user: User, edit tx: Tx, visit_id: Int, opening: Opening) {
  lockers = load(user, edit tx, visit_id)
  seals.check_opening(lockers, opening) catch refusal {
    fail match refusal {
      :too_many_lockers =>
        error.conflict("a visit can have {seals.max_lockers} lockers", code: "over_quota")
      :wrong_seal =>
        error.conflict("what was found isn't what the locker should have", code: "wrong_seal")
    }
  }

  if opening.new_seal is some(number) { check_unused(user, edit tx, number) }
}

// The expression is that of the index entry_by_spelling. Old entries may share a number, and then
// the first is named.
fn check_unused(user: User, edit tx: Tx, number: Label) {
  require user.is_officer()  // Nobody else sees every visit's entries.

  used_on = tx.all<Int>("""
    select visit_id from {access.entries(user)}
    where upper(regexp_replace(new_seal collate "C",
        '[[:space:].\u{85}\u{a0}\u{ad}\u{1680}\u{2000}-\u{2015}\u{2028}\u{2029}\u{202f}\u{205f}\u{2060}\u{2212}\u{3000}\u{feff}-]',
        '', 'g')) = {seals.spelling(number)}
      and status = 'accepted'
    order by id
    """)
  if used_on.first() is some(visit_id) {
    fail error.conflict("that seal's number has been used, on visit {visit_id}", code: "seal_used")
  }
}

pub fn check_intact(officer: Officer, edit tx: Tx, visit_id: Int, found: [Label]) {
  claim if succeeds {
    any load(_, _, id) returned lockers {
      id == visit_id and seals.are_intact(lockers.values(), found)
    }
  }

  if not seals.are_intact(load(officer.user, edit tx, visit_id).values(), found) {
    fail error.conflict("those aren't the seals that the lockers should have", code: "wrong_seal")
  }
}

// Returns those of the visits that have a breach.
pub fn breached_among(user: User, edit tx: Tx, visit_ids: [Int]) -> Set<Int> {
  Set.of(tx.all<Int>("""
    select distinct visit_id from {access.entries(user)}
    where {access.of_visits(visit_ids)} and status = 'accepted' and breach
    """))
}

data Listed is Json { lockers: List<Locker> }

fn list_lockers(caller: Party, edit tx: Tx, id: Int) -> Listed {
  _ = visits.find(caller, edit tx, id)
  Listed { lockers: load(caller.user, edit tx, id).values() }
}
