// The list of yachts in port. Any account can read it, so what it says of a yacht beyond its name
// comes from `access.visits`, which has only those that the caller may see.
import error
import format
import json { Json }
import time { Date }
import server/db { Page, Tx }
import server/http
import server/owned
import server/verbs { Verbs }
import ./access { Party, User, YachtInPort }
import ./calendar { Day }
import ./categories
import ./ledger { Books }
import ./statements { Accrual }
import ./visits { Visit }

pub fn add_routes(edit router: http.Router<Text>) {
  router.with(categories.all_rates_limits(), group => group.query("GET /in-port", list_in_port))
}

// Whether a yacht needs a call. These are all left out for a caller who can't see its visit.
data Standing is Json {
  departs_on: Date? = none,
  overdue: Bool? = none,
  breached: Bool? = none,
  overdrawn: Bool? = none,
}

fn standing_of(visit: Visit, today: Date, accrued: Accrual, books: Books) -> Standing {
  claim result.departs_on == visit.departs_on and result.overdue == (today > visit.departs_on)
  claim result.breached == accrued.is_breached and result.overdrawn == accrued.is_overdrawn(books)

  Standing {
    departs_on: visit.departs_on,
    overdue: visit.departs_on < today,
    breached: accrued.is_breached,
    overdrawn: accrued.is_overdrawn(books),
  }
}

// Returns the standing of each of those visits that the caller may see, by its id.
fn standings(caller: Party, edit tx: Tx, ids: [Int]) -> Map<Int, Standing> {
  // Nothing is said of a visit that wasn't found among the caller's.
  claim if succeeds {
    any visits.find_all(asker, _, _) returned found {
      asker == caller and every id, _ in result { found.any(visit => visit.id.value == id) }
    }
  }

  seen = visits.find_all(caller, edit tx, ids)
  if seen.is_empty() { return Map() }

  today = calendar.today()
  accruals = statements.accruals(caller, edit tx, seen, today)
  books = ledger.load_all(edit tx, seen.map(visit => visit.id.value))
  Map.of(seen, visit => {
    id = visit.id.value
    (id, standing_of(visit, today, accruals[id], books[id]))
  })
}

data Listed is Json { yacht: format.Flat<YachtInPort>, standing: format.Flat<Standing> }

data Filter { due_by: Day? }
Filter is http.Query { null_is_none = false }

fn list_in_port(
  user: User,
  edit tx: Tx,
  filter: Filter,
  paging: owned.Wanted<100>,
) -> Page<Listed> {
  // No yacht's plan or standing is read for a supplier.
  claim if user.role is :supplier { standings never called and access.yachts_due never called }

  yachts = if filter.due_by is some(day) {
    // An empty list would tell a supplier that no yacht is due.
    access.yachts_due(user.as_party() else fail error.forbidden(), day)
  } else {
    access.yachts_in_port()
  }

  page = tx.page<YachtInPort>(yachts, "id", paging.page())
  known = if user.as_party() is some(caller) {
    standings(caller, edit tx, page.items.map(yacht => yacht.id))
  } else {
    Map<Int, Standing>()
  }

  items = page.items.map(yacht => Listed {
    yacht: format.Flat(yacht),
    standing: format.Flat(known.get(yacht.id) else Standing {}),
  })

  Page { items, next: page.next }
}
