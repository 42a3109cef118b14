// The list of yachts in port. Any account can read it, so what it says of a yacht beyond its name
// comes from `access.visits`, which has only those that the caller may see.
import format
import json { Json }
import time { Date }
import server/db { Page, Tx }
import server/http
import server/owned
import server/verbs { Verbs }
import ./access { Party, User, YachtInPort }
import ./calendar
import ./visits { Visit }

pub fn add_routes(edit router: http.Router<Text>) { router.query("GET /in-port", list_in_port) }

// Whether a yacht needs a call. These are all left out for a caller who can't see its visit.
data Standing is Json { departs_on: Date? = none, overdue: Bool? = none }

fn standing_of(visit: Visit, today: Date) -> Standing {
  Standing { departs_on: visit.departs_on, overdue: visit.departs_on < today }
}

// Returns the standing of each of those visits that the caller may see, by its id.
fn standings(caller: Party, edit tx: Tx, ids: [Int]) -> Map<Int, Standing> {
  today = calendar.today()
  seen = visits.find_all(caller, edit tx, ids)
  Map.of(seen, visit => (visit.id.value, standing_of(visit, today)))
}

data Listed is Json { yacht: format.Flat<YachtInPort>, standing: format.Flat<Standing> }

fn list_in_port(user: User, edit tx: Tx, paging: owned.Wanted<100>) -> Page<Listed> {
  page = tx.page<YachtInPort>(access.yachts_in_port(), "id", paging.page())
  known = if user.as_party() is some(caller) {
    standings(caller, edit tx, page.items.map(yacht => yacht.id))
  } else {
    Map<Int, Standing>()
  }

  items = page.items.map(yacht => Listed {
    yacht: format.Flat(yacht),
    standing: format.Flat(known.get(yacht.id) else Standing {}),
  })

  Page { items, next: page.next }
}
