fn date(text: Str) -> Date { Date.parse(text) else panic("that's a date") }

fn rate(starts_on: Str, crew: Daily) -> Rate {
  Rate { starts_on: date(starts_on), terms: Terms { crew, guest: 7, child: 0, duty_per_1000: 1 } }
}

fn crew(first_day: Str, last_day: Str? = none) -> Presence {
  Presence { capacity: :crew, first_day: date(first_day), last_day: last_day.map(day => date(day)) }
}

fn earned_by_all(people: [Presence], rates: [Rate], through: Date) -> Int {
  people.sum(person => earned_by(person, rates, through))
}

test "each day is earned at the rate that's in force on it" {
  rates = [rate("2000-01-01", 100), rate("2028-02-28", 10), rate("2028-03-02", 1)]
  for (person, through, expected) in [
    (crew("2028-02-26"), "2028-02-25", 0),
    (crew("2028-02-26"), "2028-02-26", 100),
    (crew("2028-02-26"), "2028-03-03", 232),
    (crew("2028-02-26", "2028-02-29"), "2028-03-03", 220),
    (crew("2028-03-01", "2028-12-31"), "2028-03-02", 11),
    (Presence { ..crew("2028-02-26"), capacity: :guest }, "2028-03-03", 49),
    (Presence { ..crew("2028-02-26"), capacity: :child }, "2028-03-03", 0),
  ] {
    expect earned_by(person, rates, date(through)) == expected
    expect Roster([person]).earned(rates, date(through)) == expected
  }
}

test "the largest crew can stay until the end of the calendar" {
  people = List.filled(2_000, crew("2000-01-01"))
  (rates, through) = ([rate("2000-01-01", 1_000_000)], date("9999-12-31"))
  expect earned_by_all(people, rates, through) == 2_000 * 2_921_940 * 1_000_000
  expect Roster(people).earned(rates, through) == 2_000 * 2_921_940 * 1_000_000
}

test "a roster earns what its people do one by one" (
  people: List<Presence>,
  rates: List<Rate>,
  through: Date,
) {
  expect Roster(people).earned(rates, through) == earned_by_all(people, rates, through)
}
