// What a yacht owes on one category when it leaves.
import json { Json }
import sql { Row }
import time { Date }
import ./allowance { DutyRate, Money, Rate, Roster }
import ./stock { Stock }
import ./units { Quantity }

// Quantities are in base units.
pub data Assessment is Json, Row {
  should_remain: Quantity,
  counted: Quantity,
  gap: Int,  // What's missing from the lockers. It's negative if they hold more than the books say.
  earned: Int,
  may_release: Quantity,
  dutiable: Quantity,
  duty_per_1000: DutyRate,
  duty: Money,
}

// All that came aboard untaxed, and is neither there at the count nor with another yacht.
spec fn gone(books: Stock, counted: Quantity) -> Int {
  books.declared + books.delivered + books.transferred_in - books.transferred_out - counted
}

pub fn assess(books: Stock, counted: Quantity, earned: Int, rate: DutyRate) -> Assessment {
  require earned >= 0
  claim never panics
  claim result.should_remain == books.sealed() and result.gap == books.sealed() - counted
  claim result.counted == counted and result.earned == earned and result.duty_per_1000 == rate

  // Duty applies to just what's beyond both the allowance and the accepted losses. What was
  // released stays released, even if the count has more than the books.
  claim result.dutiable == max(max(books.released, gone(books, counted) - books.lost) - earned, 0)

  // All that was released beyond what was earned is charged, whatever is counted.
  claim result.dutiable >= books.released - earned

  // It's rounded down, by less than a cent.
  spec exact = result.dutiable * rate.units
  claim result.duty.units * 1_000 <= exact < (result.duty.units + 1) * 1_000

  // The office never owes the yacht, and a yacht that kept the rules owes nothing.
  claim result.duty >= 0
  claim if books.released <= earned and counted >= books.sealed() { result.duty == 0 }

  // What may still be released is really there, and taking it would bring no duty.
  claim result.may_release <= min(counted, books.sealed())
  claim result.may_release == 0
    or max(books.released, gone(books, counted) - books.lost) + result.may_release <= earned

  // And no more than that could be.
  claim result.may_release == min(counted, books.sealed())
    or max(books.released, gone(books, counted) - books.lost) + result.may_release >= earned

  gap = books.sealed() - counted
  shortfall = max(gap, 0)
  used = books.released + shortfall
  dutiable = if used > earned { used - earned } else { 0 }
  Assessment {
    should_remain: books.sealed(),
    counted,
    gap,
    earned,
    may_release: min(books.may_release(earned - shortfall), counted),
    dutiable,
    duty_per_1000: rate,
    duty: Money(rate).mul_div(dutiable, 1_000, :down) else panic("the most duty fits in Money"),
  }
}

// A yacht that leaves some of its stores out of its declaration pays no less on what it draws.
pub proof fn hiding_stores_saves_nothing(
  honest: Stock,
  hiding: Stock,
  earned: Int,
  rate: DutyRate,
) {
  require earned >= 0, hiding.released == honest.released
  claim assess(hiding, honest.sealed(), earned, rate).dutiable
    >= assess(honest, honest.sealed(), earned, rate).dutiable
}

// Assesses one category for a yacht that leaves on that day. Returns none if no rate had started.
pub fn assess_departure(
  books: Stock,
  counted: Quantity,
  roster: Roster,
  rates: [Rate],
  departs_on: Date,
) -> Assessment? {
  claim (result is none) == rates.all(rate => rate.starts_on > departs_on)
  claim if result is some(found) {
    found.earned
        == roster.people.sum(person => allowance.earned_day_by_day(person, rates, departs_on))
      and found == assess(books, counted, found.earned, found.duty_per_1000)
  }

  claim if result is some(found) and allowance.is_in_order(rates) {
    any rate in rates {
      allowance.is_in_force(rate, rates, departs_on)
        and found.duty_per_1000 == rate.terms.duty_per_1000
    }
  }

  rate = try allowance.in_force(rates, departs_on)
  earned = roster.earned(rates, departs_on)
  assess(books, counted, earned, rate.terms.duty_per_1000)
}
