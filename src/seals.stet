// Which seal each of a yacht's lockers should have.
import json { Json }
import sql { Row }
import time { Date }

// A locker's name or a seal's number. It's kept as it was written, and compared by its spelling.
pub type Label = Text
  where it.char_count() <= 100 and not spelling(it).is_empty(),
    "must be up to 100 characters, and not just spaces, dots or hyphens"

// Drops the characters that don't matter, and the case of A to Z. The database's rules and
// `lockers.check_unused` do the same in SQL.
pub fn spelling(label: Str) -> Text {
  var kept = ""
  for char in label.chars {
    if not is_ignored(char) { kept.push_char(char.upper_ascii()) }
  }

  kept
}

// Besides spaces, dots and hyphens, pasted text can have typeset dashes and marks with no width.
fn is_ignored(char: Char) -> Bool {
  char.is_space()
    or char is '.' | '-' | '\u{ad}' | '\u{200b}'..='\u{2015}' | '\u{2060}' | '\u{2212}' | '\u{feff}'
}

// An accepted entry that names a locker. An earlier build allowed a blank name or number.
pub data Event is Row { id: Int, locker: Text, new_seal: Text?, breach: Bool }

fn Event.seal(self) -> Text? {
  if @new_seal is some(number) and not spelling(number).is_empty() { number } else { none }
}

pub data Locker { locker: Text, seal: Text? = none, breaches: List<Int> = [] }
pub Locker is Json { writes_null = true }

// Returns the lockers that a visit's events name, by their names' spelling. The events are oldest
// first, and the lockers are in order of their first.
pub fn follow(events: [Event]) -> Map<Text, Locker> {
  claim every name: Text { result.has(name) == events.any(event => event.is_for(name)) }
  claim every name, locker in result { is_up_to_date(locker, name, events) }

  var lockers = Map<Text, Locker>()
  for at, event in events {
    invariant every name: Text {
      lockers.has(name) == events[..at].any(done => done.is_for(name))
    }

    invariant every name, known in lockers { is_up_to_date(known, name, events[..at]) }

    edit locker = lockers.get_or_insert(spelling(event.locker), Locker { locker: event.locker })
    locker.seal = event.seal()
    if event.breach { locker.breaches.push(event.id) }
  }

  lockers
}

spec fn Event.is_for(self, name: Text) -> Bool { spelling(@locker) == name }

// It has its last event's seal unless that's blank, and all of its breaches.
spec fn is_up_to_date(locker: Locker, name: Text, events: [Event]) -> Bool {
  own = events.filter(event => event.is_for(name))
  own.last() is some(last)
    and locker.locker == own[0].locker
    and locker.seal
      == (if spelling(last.new_seal else "").is_empty() { none } else { last.new_seal })
    and locker.breaches == own.filter(event => event.breach).map(event => event.id)
}

// ## Checking

pub const max_lockers = 100

// What an officer found on a locker, what they left on it, and on which of the island's days.
pub data Opening { locker: Label, found_seal: Label?, breach: Bool, new_seal: Label?, day: Date }

pub type Refusal = too_many_lockers | wrong_seal

// A locker that isn't listed yet should have no seal.
pub fn check_opening(lockers: Map<Text, Locker>, opening: Opening) {
  spec known = lockers.get(spelling(opening.locker))
  spec is_as_left = if known?.seal is some(seal) {
    opening.found_seal is some(found) and spelling(found) == spelling(seal)
  } else {
    opening.found_seal is none
  }

  claim succeeds == ((known is not none or lockers.size < 100) and (is_as_left or opening.breach))

  // A seal that has gone is never passed over in silence.
  claim if known?.seal is not none and opening.found_seal is none and not opening.breach { fails }

  name = spelling(opening.locker)
  if not lockers.has(name) and lockers.size >= max_lockers { fail Refusal.too_many_lockers }

  expected = lockers.get(name)?.seal.map(number => spelling(number))
  if not opening.breach and opening.found_seal.map(number => spelling(number)) != expected {
    fail Refusal.wrong_seal
  }
}

// Tells whether the numbers that were found are just the seals that the lockers should have.
pub fn are_intact(lockers: [Locker], found: [Label]) -> Bool {
  spec none_missing = every locker in lockers {
    locker.seal is none or found.any(number => locker.has(number))
  }

  spec none_extra = every number in found { lockers.any(locker => locker.has(number)) }
  claim result == (none_missing and none_extra)

  expected = Set.of(lockers.filter_map(locker => locker.seal.map(number => spelling(number))))
  given = Set.of(found.map(number => spelling(number)))
  given.has_all(expected) and expected.has_all(given)
}

spec fn Locker.has(self, number: Text) -> Bool {
  @seal is some(seal) and spelling(seal) == spelling(number)
}
