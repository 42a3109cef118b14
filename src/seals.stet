// Which seal each of a yacht's lockers should have.
import json { Json }
import sql { Row }
import ./papers { spelling }

// A locker's name or a seal's number. It's kept as it was written, and compared by its spelling.
pub type Label = Text
  where it.char_count() <= 100 and not spelling(it).is_empty(),
    "must be up to 100 characters, and not just spaces, dots or hyphens"

// An accepted entry that names a locker. An earlier build allowed a blank name or number.
pub data Event is Row { locker: Text, new_seal: Text? }

fn Event.seal(self) -> Text? {
  if @new_seal is some(number) and not spelling(number).is_empty() { number } else { none }
}

pub data Locker { locker: Text, seal: Text? }
pub Locker is Json { writes_null = true }

// Returns the lockers that a visit's events name, by their names' spelling. The events are oldest
// first, and the lockers are in order of their first.
pub fn follow(events: [Event]) -> Map<Text, Locker> {
  var lockers = Map<Text, Locker>()
  for event in events {
    edit locker =
      lockers.get_or_insert(spelling(event.locker), Locker { locker: event.locker, seal: none })
    locker.seal = event.seal()
  }

  lockers
}
