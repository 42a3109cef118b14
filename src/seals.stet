// Which seal each of a yacht's lockers should have.
import json { Json }
import sql { Row }
import ./papers { spelling }

// A locker's name or a seal's number. It's kept as it was written, and compared by its spelling.
pub type Label = Text
  where it.char_count() <= 100 and not spelling(it).is_empty(),
    "must be up to 100 characters, and not just spaces, dots or hyphens"

// An accepted entry that names a locker. An earlier build allowed a blank name or number.
pub data Event is Row { id: Int, locker: Text, new_seal: Text?, breach: Bool }

fn Event.seal(self) -> Text? {
  if @new_seal is some(number) and not spelling(number).is_empty() { number } else { none }
}

pub data Locker { locker: Text, seal: Text? = none, breaches: List<Int> = [] }
pub Locker is Json { writes_null = true }

// Returns the lockers that a visit's events name, by their names' spelling. The events are oldest
// first, and the lockers are in order of their first.
pub fn follow(events: [Event]) -> Map<Text, Locker> {
  var lockers = Map<Text, Locker>()
  for event in events {
    edit locker = lockers.get_or_insert(spelling(event.locker), Locker { locker: event.locker })
    locker.seal = event.seal()
    if event.breach { locker.breaches.push(event.id) }
  }

  lockers
}

// ## Checking

pub const max_lockers = 100

// What an officer found on a locker, and what they left on it.
pub data Opening { locker: Label, found_seal: Label?, breach: Bool, new_seal: Label? }

pub type Refusal = too_many_lockers | wrong_seal

// A locker that isn't listed yet should have no seal.
pub fn check_opening(lockers: Map<Text, Locker>, opening: Opening) {
  name = spelling(opening.locker)
  if not lockers.has(name) and lockers.size >= max_lockers { fail Refusal.too_many_lockers }

  expected = lockers.get(name)?.seal.map(number => spelling(number))
  if not opening.breach and opening.found_seal.map(number => spelling(number)) != expected {
    fail Refusal.wrong_seal
  }
}

// Tells whether the numbers that were found are just the seals that the lockers should have.
pub fn are_intact(lockers: [Locker], found: [Label]) -> Bool {
  expected = lockers.filter_map(locker => locker.seal.map(number => spelling(number)))
  Set.of(found.map(number => spelling(number))) == Set.of(expected)
}
