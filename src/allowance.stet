// What people earn under the office's tables.
part roster

import json { Json }
import sql { Row }
import time { Date }
import ./marks { Marks }

pub type Money = Decimal(2)

pub type Capacity = crew | guest | child
pub Capacity is Json
pub Capacity is Row

// What one person earns in a day, in a category's base units.
pub type Daily = Int where 0 <= it <= 1_000_000

// The duty on 1,000 base units, which is a litre, a kilogram or a thousand pieces.
pub type DutyRate = Money where 0 <= it <= 100_000

pub data Terms is Json, Row { crew: Daily, guest: Daily, child: Daily, duty_per_1000: DutyRate }

pub fn Terms.gives_less_than(self, other: Terms) -> Bool {
  claim result == any capacity: Capacity { @daily(capacity) < other.daily(capacity) }

  @crew < other.crew or @guest < other.guest or @child < other.child
}

// A row of a category's table, which is in force until a later one starts.
pub data Rate is Json, Row { starts_on: Date, terms: Terms }

// Returns the rate that's in force on a day, from a table that's in order of date.
pub fn in_force(rates: [Rate], day: Date) -> read Rate? {
  claim (result is none) == rates.all(rate => rate.starts_on > day)
  claim if result is some(rate) and is_in_order(rates) { is_in_force(rate, rates, day) }

  rates.last_where(rate => rate.starts_on <= day)
}

pub spec fn is_in_order(rates: [Rate]) -> Bool {
  every later in 0..rates.size {
    every earlier in 0..later { rates[earlier].starts_on < rates[later].starts_on }
  }
}

// It has started by that day, and no later one has.
pub spec fn is_in_force(rate: Rate, rates: [Rate], day: Date) -> Bool {
  rates.has(rate)
    and rate.starts_on <= day
    and every other in rates { other.starts_on <= rate.starts_on or other.starts_on > day }
}

// The days that a person is aboard. With no last day, they stay until the yacht leaves.
pub data Presence is Row { capacity: Capacity, first_day: Date, last_day: Date? }

pub spec fn Presence.has(self, day: Int) -> Bool {
  @first_day.day_number() <= day and if @last_day is some(last) { day <= last.day_number() }
}

// `before` is none if the person moves on their first day.
pub data Split { before: Presence?, after: Presence }

// Divides a stay at the day of a move. Returns none if the person isn't aboard on that day.
pub fn Presence.split(self, first_day: Date) -> Split? {
  claim never panics
  claim (result is not none) == @has(first_day.day_number())

  // Each of the stay's days goes to one part, and the day of the move goes to the second.
  claim if result is some(parts) {
    every day: Int {
      (parts.before is some(before) and before.has(day))
          == (@has(day) and day < first_day.day_number())
        and parts.after.has(day) == (@has(day) and day >= first_day.day_number())
    }
  }

  if first_day < @first_day or (@last_day is some(last) and last < first_day) { return none }
  after = Presence { ..self, first_day }
  if first_day == @first_day { return Split { before: none, after } }
  last_day = first_day.plus_days(-1) else panic("the stay has an earlier day")
  Split { before: Presence { ..self, last_day }, after }
}

// Returns what a person earns of one category, up to and including the day `through`.
pub fn earned_by(person: Presence, rates: [Rate], through: Date) -> Int {
  claim result == earned_day_by_day(person, rates, through)
  claim result >= 0

  first = person.first_day.day_number()
  spec whole_end = end_of(person, through)

  // Each rate, from the latest back, takes the days that no later one has taken.
  var end = min((person.last_day else through).day_number(), through.day_number()) + 1, total = 0
  for at, rate in reverse rates {
    invariant total + sum_of_days(rates[..at], person.capacity, first, end)
      == sum_of_days(rates, person.capacity, first, whole_end)

    proof split_at_last_rate(rates[..at + 1], person.capacity, first, end)

    start = max(rate.starts_on.day_number(), first)
    if start < end {
      total += (end - start) * rate.terms.daily(person.capacity)
      end = start
    }
  }

  proof nothing_without_rates(rates[..0], person.capacity, first, end)
  total
}

fn Terms.daily(self, capacity: Capacity) -> Daily {
  match capacity {
    :crew => @crew
    :guest => @guest
    :child => @child
  }
}

// ## The same, a day at a time

pub spec fn earned_day_by_day(person: Presence, rates: [Rate], through: Date) -> Int {
  sum_of_days(rates, person.capacity, person.first_day.day_number(), end_of(person, through))
}

// The day after the last one that counts.
spec fn end_of(person: Presence, through: Date) -> Int {
  if person.last_day is some(last) and last.day_number() < through.day_number() {
    return last.day_number() + 1
  }

  through.day_number() + 1
}

spec fn sum_of_days(rates: [Rate], capacity: Capacity, first: Int, end: Int) -> Int {
  decreases max(end - first, 0)

  if end <= first { return 0 }
  sum_of_days(rates, capacity, first, end - 1) + earned_on(rates, capacity, end - 1)
}

// What the last rate that has started by `day` gives.
spec fn earned_on(rates: [Rate], capacity: Capacity, day: Int) -> Int {
  rate = rates.last() else return 0
  if rate.starts_on.day_number() > day { return earned_on(rates[..rates.size - 1], capacity, day) }
  match capacity {
    :crew => rate.terms.crew
    :guest => rate.terms.guest
    :child => rate.terms.child
  }
}

// Changing yachts neither gains nor loses a person any allowance.
pub proof fn a_move_changes_nothing(
  whole: Presence,
  before: Presence,
  after: Presence,
  rates: [Rate],
  through: Date,
) {
  require before == Presence { ..whole, last_day: before.last_day }
  require after == Presence { ..whole, first_day: after.first_day }
  require before.last_day is some(eve) and eve.day_number() + 1 == after.first_day.day_number()
  require whole.first_day.day_number() <= after.first_day.day_number()
  require if whole.last_day is some(last) { after.first_day.day_number() <= last.day_number() }
  claim earned_by(before, rates, through) + earned_by(after, rates, through)
    == earned_by(whole, rates, through)
}

// That holds of the two parts that `split` makes.
pub proof fn a_split_changes_nothing(whole: Presence, day: Date, rates: [Rate], through: Date) {
  claim if whole.split(day) is some(parts) {
    earned_by(whole, rates, through)
      == earned_by(parts.after, rates, through)
        + if parts.before is some(before) { earned_by(before, rates, through) } else { 0 }
  }
}

proof fn split_at_last_rate(rates: [Rate], capacity: Capacity, first: Int, end: Int) {
  require rates.size > 0
  decreases max(end - first, 0)

  spec rate = rates[rates.size - 1]
  spec start = max(rate.starts_on.day_number(), first)
  claim sum_of_days(rates, capacity, first, end)
    == sum_of_days(rates[..rates.size - 1], capacity, first, min(start, end))
      + max(end - start, 0) * rate.terms.daily(capacity)

  if first < end { split_at_last_rate(rates, capacity, first, end - 1) }
}

proof fn nothing_without_rates(rates: [Rate], capacity: Capacity, first: Int, end: Int) {
  require rates.size == 0
  decreases max(end - first, 0)
  claim sum_of_days(rates, capacity, first, end) == 0

  if first < end { nothing_without_rates(rates, capacity, first, end - 1) }
}
