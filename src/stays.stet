// A stay is the run of days on which one person earns an allowance on one yacht. The database
// refuses two stays of one person that share a day. A stay with no last day holds every later day,
// so putting off a departure can never make two of them overlap.
import error
import json { Json }
import sql { Row }
import time { Date }
import server/db { Page, Tx }
import server/http { Created }
import server/owned
import server/row
import server/row_ids { Id }
import server/verbs { Verbs }
import ./access { Officer, Party, Stays }
import ./allowance { Capacity, Presence }
import ./calendar { Day }
import ./names { Name }
import ./papers { Paper }
import ./visits { Visit }

pub fn add_routes(edit router: http.Router<Text>) {
  router.change("POST /visits/:id/stays", add_stay)
  router.query("GET /visits/:id/stays", list_stays)
  router.change("PUT /stays/:id/last-day", set_last_day)
  router.change("DELETE /stays/:id", cancel_stay)
  router.change("POST /stays/:id/transfer", transfer)
}

const max_stays = 2_000

pub data Stay is Row {
  id: Id<Stays>,
  visit_id: Int,
  name: Text,
  passport: Paper,
  capacity: Capacity,
  first_day: Date,
  last_day: Date?,  // None means until the yacht leaves.
}

pub Stay is Json { writes_null = true }
pub Stay is row_ids.Searchable { skip passport }

pub fn Stay.presence(self) -> Presence {
  claim (result.capacity, result.first_day, result.last_day) == (@capacity, @first_day, @last_day)

  Presence { capacity: @capacity, first_day: @first_day, last_day: @last_day }
}

data NewStay is Json {
  name: Name,
  passport: Paper,
  capacity: Capacity,
  first_day: Day?,
  last_day: Day?,
}

fn add_stay(caller: Party, edit tx: Tx, id: Int, new: NewStay) -> Created<Stay> {
  Created(join(caller, edit tx, visits.find_open(caller, edit tx, id), new))
}

fn join(caller: Party, edit tx: Tx, visit: Visit, new: NewStay) -> Stay {
  claim if succeeds and new.first_day is some(first) {
    first >= visit.arrived_on
      and (is_office(caller) or any calendar.today() returned today { today <= first })
  }

  // A captain's stay begins on a day when the yacht is in port, or plans to be.
  claim if succeeds and new.first_day is some(first) and not is_office(caller) {
    first <= visit.departs_on or any calendar.today() returned today { first <= today }
  }

  today = calendar.today()
  first_day = new.first_day else today
  if first_day < visit.arrived_on {
    fail error.bad_request("a stay can't begin before the yacht arrived", code: "bad_dates")
  }

  if first_day > max(visit.departs_on, today) and not caller.user.is_officer() {
    fail error.bad_request(
      "only an officer can add a stay that begins after the planned departure",
      code: "bad_dates",
    )
  }

  check_order(first_day, new.last_day)
  check_may_change(caller, first_day)

  stays = access.stays(caller)
  count = row.required(tx.one<Int>("select count(*) from {stays} where visit_id = {visit.id}"))
  if count >= max_stays {
    fail error.conflict("a visit can have {max_stays} stays", code: "over_quota")
  }

  paper = new.passport.canonical()
  tx.execute_one<Stay>("""
    insert into {stays} (visit_id, name, country, number, capacity, first_day, last_day)
    values ({visit.id}, {new.name}, {paper.country}, {paper.number}, {new.capacity}, {first_day}, {new.last_day})
    on conflict do nothing returning *
    """)
    else fail explain_clash(caller, edit tx, paper, first_day, new.last_day)
}

// The refusal for a stay that an insert skipped. If the stay that's in the way was saved after this
// transaction began, `on conflict` has the transaction run again, so it can always be found here.
fn explain_clash(
  caller: Party,
  edit tx: Tx,
  passport: Paper,
  first_day: Date,
  last_day: Date?,
) -> error.Error {
  if not caller.user.is_officer() {
    return error.conflict(
      "that person is already aboard a yacht on one of those days",
      code: "already_aboard",
    )
  }

  other = row.required(tx.one<Stay>("""
    select * from {access.stays(caller)}
    where number = {passport.number} and country = {passport.country}
      and daterange(first_day, last_day, '[]') && daterange({first_day}, {last_day}, '[]')
    order by first_day limit 1
    """))
  error.conflict(
    "that person is already aboard a yacht on one of those days, in stay {other.id.value} of visit {other.visit_id}",
    code: "already_aboard",
  )
}

fn check_order(first_day: Date, last_day: Date?) {
  if last_day is some(last) and last < first_day {
    fail error.bad_request("a stay can't end before it begins", code: "bad_dates")
  }
}

// Otherwise a captain who had drawn too much could escape the duty by backdating a crew.
fn check_may_change(caller: Party, day: Date) {
  claim any calendar.today() returned today { succeeds == (is_office(caller) or today <= day) }

  if day < calendar.today() and not caller.user.is_officer() {
    fail error.forbidden("only an officer can change a day that has passed", code: "day_has_passed")
  }
}

spec fn is_office(caller: Party) -> Bool { caller.user.role is :officer | :admin }

fn list_stays(caller: Party, edit tx: Tx, id: Int, paging: owned.Wanted<100>) -> Page<Stay> {
  _ = visits.find(caller, edit tx, id)
  tx.page<Stay>(access.stays(caller).where("visit_id = {id}"), "id", paging.page())
}

data Aboard is Row { visit_id: Int, person: Presence }

// Returns the people of each of the visits, by its id.
pub fn people(caller: Party, edit tx: Tx, visit_ids: [Int]) -> Map<Int, List<Presence>> {
  var by_visit = Map.of(visit_ids, id => (id, List<Presence>()))
  rows = tx.all<Aboard>("""
    select visit_id, capacity, first_day, last_day from {access.stays(caller)}
    where {access.of_visits(visit_ids)}
    """)
  for found in rows { by_visit[found.visit_id].push(found.person) }
  by_visit
}

pub fn find(caller: Party, edit tx: Tx, id: Int) -> Stay {
  error.found(tx.find<Stay>(access.stays(caller), id))
}

fn find_open(caller: Party, edit tx: Tx, id: Int) -> Stay {
  stay = find(caller, edit tx, id)
  _ = visits.find_open(caller, edit tx, stay.visit_id)
  stay
}

// The routes' claims say what they pass to these two.
fn save(caller: Party, edit tx: Tx, stay: Stay, changed: Stay) {
  // An update has no `on conflict`, so the row is put back under the same id.
  Stay { id, visit_id, name, passport, capacity, first_day, last_day } = changed
  tx.delete(access.stays(caller), stay)
  added = tx.execute_and_count("""
    insert into {access.stays(caller)} (id, visit_id, name, country, number, capacity, first_day, last_day)
    values ({id}, {visit_id}, {name}, {passport.country}, {passport.number}, {capacity}, {first_day}, {last_day})
    on conflict do nothing
    """)
  if added == 0 {
    fail explain_clash(caller, edit tx, passport, first_day, last_day)
  }
}

fn remove(caller: Party, edit tx: Tx, stay: Stay) { tx.delete(access.stays(caller), stay) }

data LastDay is Json { last_day: Day?? }

fn set_last_day(caller: Party, edit tx: Tx, id: Int, new: LastDay) -> Stay {
  // Whatever a captain saves, the same people were aboard on each day that has passed.
  claim before save(_, _, from, to) {
    find_open(_, _, id) returned from
      and to == Stay { ..from, last_day: to.last_day }
      and every day: Date {
        is_office(caller)
          or reaches(from.last_day, day) == reaches(to.last_day, day)
          or any calendar.today() returned today { today <= day }
      }
  }

  stay = find_open(caller, edit tx, id)
  last_day: Date? = error.check_field("last_day", new.last_day, "is needed, though it may be null")
  check_order(stay.first_day, last_day)
  if first_changed_day(stay.last_day, last_day) is some(day) { check_may_change(caller, day) }

  changed = Stay { ..stay, last_day }
  save(caller, edit tx, stay, changed)
  changed
}

// Returns the first day that a stay gains or loses when its last day moves.
fn first_changed_day(before: Date?, after: Date?) -> Date? {
  // Stays that end on these two days agree on every earlier day, and differ on that one.
  claim every day: Date {
    if reaches(before, day) != reaches(after, day) { result is some(first) and first <= day }
  }

  claim if result is some(first) { reaches(before, first) != reaches(after, first) }

  if before == after { return none }
  either = try (before else after)
  min(before else either, after else either).plus_days(1)
}

spec fn reaches(last_day: Date?, day: Date) -> Bool { day <= (last_day else day) }

fn cancel_stay(caller: Party, edit tx: Tx, id: Int) {
  claim before remove(_, _, stay) {
    find_open(_, _, id) returned stay
      and (is_office(caller) or any calendar.today() returned today { today <= stay.first_day })
  }

  stay = find_open(caller, edit tx, id)
  check_may_change(caller, stay.first_day)
  remove(caller, edit tx, stay)
}

data Transfer is Json { to_visit_id: Int, first_day: Day?, capacity: Capacity? }

// Hands the rest of a stay to another yacht. The day of the move is earned on the new one.
fn transfer(officer: Officer, edit tx: Tx, id: Int, move: Transfer) -> Created<Stay> {
  // The stay is split on the day that was asked for.
  claim before Presence.split(whole, day) {
    (last find_open(_, _, found_id) returned found and found_id == id and whole == found.presence())
      and if move.first_day is some(asked) { day == asked } else { calendar.today() returned day }
  }

  // Its first part is left on the old yacht, and the same person joins the new one for the second.
  claim if succeeds {
    any find_open(_, _, _) returned found {
      any Presence.split(_, _) returned some(parts) {
        if parts.before is some(before) {
          any save(_, _, from, to) returned _ {
            from == found and to == Stay { ..found, last_day: before.last_day }
          }
        } else {
          remove(_, _, found) returned _
        }
      }
    }
  }

  claim if succeeds {
    join.calls.size == 1 and save.calls.size + remove.calls.size == 1
  }

  claim before join(_, _, visit, new) {
    (last visits.find_open(_, _, move.to_visit_id) returned visit)
      and any find_open(_, _, _) returned found {
        any Presence.split(_, _) returned some(parts) {
          new.first_day == parts.after.first_day
            and new.last_day == parts.after.last_day
            and new.passport == found.passport
            and new.capacity == (move.capacity else found.capacity)
        }
      }
  }

  caller = officer.as_party()
  stay = find_open(caller, edit tx, id)
  destination = visits.find_open(caller, edit tx, move.to_visit_id)
  if move.to_visit_id == stay.visit_id {
    fail error.bad_request("a transfer has to be to another yacht", code: "same_yacht")
  }

  parts = stay.presence().split(move.first_day else calendar.today())
    else fail error.bad_request("the person isn't aboard on that day", code: "bad_dates")
  if parts.before is some(before) {
    save(caller, edit tx, stay, Stay { ..stay, last_day: before.last_day })
  } else {
    remove(caller, edit tx, stay)
  }

  Created(join(caller, edit tx, destination, NewStay {
    name: stay.name,
    passport: stay.passport,
    capacity: move.capacity else stay.capacity,
    first_day: parts.after.first_day,
    last_day: parts.after.last_day,
  }))
}

// Ends a visit's stays at its departure, which frees its people to earn elsewhere afterward.
pub fn end_all(officer: Officer, edit tx: Tx, visit_id: Int, departs_on: Date) {
  stays = access.stays(officer.as_party()).where("visit_id = {visit_id}")
  tx.execute("delete from {stays} where first_day > {departs_on}")
  tx.execute(
    "update {stays} set last_day = {departs_on} where last_day is null or last_day > {departs_on}"
  )
}
