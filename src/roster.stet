// A yacht's people, arranged so that a category takes a few searches for each of its rates.
// Going through every rate for every person would be too slow for a large yacht.
part of allowance

// When the people of one capacity join, and the first days on which they're gone.
type Headcount { joins: Marks, leaves: Marks }

fn Headcount.new(people: [Presence], capacity: Capacity) -> Headcount {
  claim result.is_for(people, capacity)

  var joins = List<Int>(), leaves = List<Int>()
  for person in people {
    if person.capacity != capacity { continue }
    first = person.first_day.day_number()
    joins.push(first)
    if person.last_day is some(last) { leaves.push(max(last.day_number() + 1, first)) }
  }

  Headcount { joins: Marks(joins), leaves: Marks(leaves) }
}

// All the days that they spend aboard before this one.
fn Headcount.days_before(self, day: Int) -> Int { @joins.days_until(day) - @leaves.days_until(day) }

pub type Roster {
  pub readonly people: List<Presence>,
  crew: Headcount,
  guests: Headcount,
  children: Headcount,
}
  claim @crew.is_for(@people, :crew)
  claim @guests.is_for(@people, :guest)
  claim @children.is_for(@people, :child)

pub fn Roster.new(take people: List<Presence>) -> Roster {
  claim result.people == people

  crew = Headcount(people, :crew)
  guests = Headcount(people, :guest)
  children = Headcount(people, :child)
  Roster { people, crew, guests, children }
}

// Returns what they all earn of one category, up to and including the day `through`.
pub fn Roster.earned(self, rates: [Rate], through: Date) -> Int {
  claim result == @people.sum(person => earned_day_by_day(person, rates, through))
  claim result >= 0

  // Each rate, from the latest back, takes the days that no later one has taken.
  var end = through.day_number() + 1, total = 0
  for at, rate in reverse rates {
    invariant total + all_days(@people, rates[..at], end)
      == all_days(@people, rates, through.day_number() + 1)

    proof split_all_at_last_rate(@people, rates[..at + 1], end)

    start = rate.starts_on.day_number()
    if start < end {
      total += @earned_before(end, rate.terms) - @earned_before(start, rate.terms)
      end = start
    }
  }

  proof none_without_rates(@people, rates[..0], end)
  total
}

// What they would earn before a day, if those terms had always been in force.
fn Roster.earned_before(self, day: Int, terms: Terms) -> Int {
  claim result == at_terms(@people, terms, day)

  proof by_capacity(@people, terms, day)
  @crew.days_before(day) * terms.crew
    + @guests.days_before(day) * terms.guest
    + @children.days_before(day) * terms.child
}

spec fn Headcount.is_for(self, people: [Presence], capacity: Capacity) -> Bool {
  every day: Int {
    @joins.elapsed(day) - @leaves.elapsed(day) == person_days(people, capacity, day)
  }
}

spec fn person_days(people: [Presence], capacity: Capacity, before: Int) -> Int {
  people.sum(person => if person.capacity == capacity { person.days_before(before) } else { 0 })
}

spec fn Presence.days_before(self, day: Int) -> Int {
  max(@end_by(day) - @first_day.day_number(), 0)
}

// The day after their last, unless `limit` is earlier.
spec fn Presence.end_by(self, limit: Int) -> Int {
  if @last_day is some(last) { min(last.day_number() + 1, limit) } else { limit }
}

spec fn at_terms(people: [Presence], terms: Terms, before: Int) -> Int {
  people.sum(person => person.days_before(before) * terms.daily(person.capacity))
}

proof fn by_capacity(people: [Presence], terms: Terms, before: Int) {
  claim at_terms(people, terms, before)
    == person_days(people, :crew, before) * terms.crew
      + person_days(people, :guest, before) * terms.guest
      + person_days(people, :child, before) * terms.child

  if people.size > 0 { by_capacity(people[..people.size - 1], terms, before) }
}

spec fn all_days(people: [Presence], rates: [Rate], end: Int) -> Int {
  people.sum(
    person => sum_of_days(rates, person.capacity, person.first_day.day_number(), person.end_by(end))
  )
}

proof fn split_all_at_last_rate(people: [Presence], rates: [Rate], end: Int) {
  require rates.size > 0

  spec rate = rates[rates.size - 1]
  spec start = min(rate.starts_on.day_number(), end)
  claim all_days(people, rates, end)
    == all_days(people, rates[..rates.size - 1], start)
      + at_terms(people, rate.terms, end)
      - at_terms(people, rate.terms, start)
  claim at_terms(people, rate.terms, end) >= at_terms(people, rate.terms, start)

  if people.last() is some(person) {
    split_all_at_last_rate(people[..people.size - 1], rates, end)
    first = person.first_day.day_number()
    split_at_last_rate(rates, person.capacity, first, person.end_by(end))
    prove sum_of_days(
      rates[..rates.size - 1],
      person.capacity,
      first,
      min(max(rate.starts_on.day_number(), first), person.end_by(end)),
    ) == sum_of_days(rates[..rates.size - 1], person.capacity, first, person.end_by(start))
    prove max(person.end_by(end) - max(rate.starts_on.day_number(), first), 0)
      == person.days_before(end) - person.days_before(start)
  }
}

proof fn none_without_rates(people: [Presence], rates: [Rate], end: Int) {
  require rates.size == 0
  claim all_days(people, rates, end) == 0

  if people.last() is some(person) {
    none_without_rates(people[..people.size - 1], rates, end)
    nothing_without_rates(rates, person.capacity, person.first_day.day_number(), person.end_by(end))
  }
}
