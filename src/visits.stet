// A visit is one yacht's time in port, from its arrival until an officer clears it to leave.
import error
import json { Json }
import sql { Row }
import time { Date }
import server/db { Db, Page, Tx }
import server/http { Created }
import server/owned
import server/row_ids { Id }
import server/verbs { Verbs }
import ./access { Account, Party, Officer, Role, Visits, YachtInPort }
import ./calendar { Day }
import ./names { Name }
import ./papers { Paper }

pub fn add_routes(edit router: http.Router<Text>) {
  router.change("POST /visits", open_visit)
  router.read("GET /visits", list_visits)
  router.query("GET /visits/:id", show_visit)
  router.change("PUT /visits/:id/arrival", set_arrival)
  router.change("PUT /visits/:id/departure", set_departure)
  router.change("PUT /visits/:id/captain", set_captain)
}

pub data Visit is Json, Row {
  id: Id<Visits>,
  yacht: Text,
  registration: Paper,
  captain_id: Int,
  arrived_on: Date,
  departs_on: Date,  // A plan, until the yacht is cleared.
  is_cleared: Bool,
  cleared_by: Int?,
}

pub Visit is row_ids.Searchable { skip registration }

// Another captain's visit gets 404, as if it didn't exist.
pub fn find(caller: Party, edit tx: Tx, id: Int) -> Visit {
  error.found(tx.find<Visit>(access.visits(caller), id))
}

// Returns those of the visits that the caller may see.
pub fn find_all(caller: Party, edit tx: Tx, ids: [Int]) -> List<Visit> {
  tx.all<Visit>("select * from {access.visits(caller)} where id = any({ids})")
}

// A change to a visit's records starts here, or with `check_in_port`, so that a cleared yacht's
// never change. Accepting and rejecting an entry need neither, as `decisions.decide` explains.
pub fn find_open(caller: Party, edit tx: Tx, id: Int) -> Visit {
  visit = find(caller, edit tx, id)
  if visit.is_cleared {
    fail error.conflict("the yacht has been cleared", code: "cleared")
  }

  visit
}

// For a caller who sends stores to a yacht whose visit they can't see.
pub fn check_in_port(edit tx: Tx, id: Int) {
  if tx.find<YachtInPort>(access.yachts_in_port(), id) is none {
    fail error.not_found("that yacht isn't in port")
  }
}

data NewVisit is Json {
  yacht: Name,
  registration: Paper,
  captain_id: Int,
  arrived_on: Day?,
  departs_on: Day,
}

// An officer opens a visit, since its day of arrival is when allowances can begin.
fn open_visit(officer: Officer, edit tx: Tx, new: NewVisit) -> Created<Visit> {
  today = calendar.today()
  arrived_on = new.arrived_on else today
  if arrived_on > today {
    fail error.bad_request("the yacht has to have arrived", code: "bad_dates")
  }

  check_departure(new.departs_on)
  check_captain(officer, edit tx, new.captain_id)

  paper = new.registration.canonical()
  check_has_left(officer, edit tx, paper, arrived_on, besides: none)
  Created(
    tx.execute_one<Visit>("""
      insert into {access.visits(officer.as_party())}
        (yacht, country, number, captain_id, arrived_on, departs_on)
      values
        ({new.yacht}, {paper.country}, {paper.number}, {new.captain_id}, {arrived_on}, {new.departs_on})
      on conflict do nothing returning *
      """)
      else fail already_in_port()
  )
}

fn already_in_port() -> error.Error {
  error.conflict("that yacht is in port already", code: "already_in_port")
}

// Looks at the yacht's visits, apart from the one with the id `besides`. An open one is refused
// here too. If it were cleared meanwhile, an insert would find no conflict, and its day of
// departure would go unchecked.
fn check_has_left(officer: Officer, edit tx: Tx, registration: Paper, by: Date, besides: Int?) {
  last = tx.one<Visit>("""
    select * from {access.visits(officer.as_party())}
    where country = {registration.country} and number = {registration.number}
      and id is distinct from {besides}
    order by is_cleared, departs_on desc limit 1
    """)
    else return
  if not last.is_cleared { fail already_in_port() }
  if by < last.departs_on {
    fail error.bad_request("a yacht can't arrive before it last departed", code: "bad_dates")
  }
}

fn check_departure(departs_on: Date) {
  if departs_on < calendar.today() {
    fail error.bad_request(
      "a departure can't be planned for a day that has passed",
      code: "bad_dates",
    )
  }
}

fn check_captain(officer: Officer, edit tx: Tx, id: Int) {
  if tx.find<Account>(access.directory(officer), id)?.role != Role.captain {
    fail error.bad_request("captain_id has to be a captain's account", code: "not_a_captain")
  }
}

fn list_visits(caller: Party, paging: owned.Wanted<100>) -> Page<Visit> {
  db.page<Visit>(access.visits(caller), "id desc", paging.page())
}

fn show_visit(caller: Party, edit tx: Tx, id: Int) -> Visit { find(caller, edit tx, id) }

data Arrival is Json { arrived_on: Day }

// It only moves back, so no stay or entry is left before it.
fn set_arrival(officer: Officer, edit tx: Tx, id: Int, new: Arrival) -> Visit {
  claim before save(_, _, from, to) {
    find_open(_, _, id) returned from
      and to == Visit { ..from, arrived_on: new.arrived_on }
      and to.arrived_on <= from.arrived_on
      and check_has_left(_, _, from.registration, to.arrived_on, _) returned _
  }

  claim never uses Db.write except [save]

  visit = find_open(officer.as_party(), edit tx, id)
  if new.arrived_on > visit.arrived_on {
    fail error.bad_request("an arrival can't be put later", code: "bad_dates")
  }

  check_has_left(officer, edit tx, visit.registration, new.arrived_on, besides: id)
  changed = Visit { ..visit, arrived_on: new.arrived_on }
  save(officer.as_party(), edit tx, visit, changed)
  changed
}

data Departure is Json { departs_on: Day }

// A later day raises what may be released. An earlier one is allowed even if more has been released
// than the shorter visit earns, since duty settles that.
fn set_departure(caller: Party, edit tx: Tx, id: Int, new: Departure) -> Visit {
  // A captain never makes a planned departure later.
  claim before save(_, _, from, to) {
    find_open(_, _, id) returned from
      and to == Visit { ..from, departs_on: new.departs_on }
      and (caller.user.role is :officer | :admin or to.departs_on <= from.departs_on)
  }

  claim never uses Db.write except [save]

  visit = find_open(caller, edit tx, id)
  if new.departs_on > visit.departs_on and not caller.user.is_officer() {
    fail error.forbidden("only an officer can put a departure later", code: "officer_only")
  }

  check_departure(new.departs_on)
  changed = Visit { ..visit, departs_on: new.departs_on }
  save(caller, edit tx, visit, changed)
  changed
}

// The claims above say what's passed to this.
fn save(caller: Party, edit tx: Tx, visit: Visit, changed: Visit) {
  tx.save(access.visits(caller), visit, changed)
}

data NewCaptain is Json { captain_id: Int }

fn set_captain(officer: Officer, edit tx: Tx, id: Int, new: NewCaptain) -> Visit {
  visit = find_open(officer.as_party(), edit tx, id)
  check_captain(officer, edit tx, new.captain_id)
  changed = Visit { ..visit, captain_id: new.captain_id }
  save(officer.as_party(), edit tx, visit, changed)
  changed
}
