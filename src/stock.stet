// One yacht's books for one category, and the only ways in which they change.
import json { Json }
import sql { Row }
import ./units { Quantity, max_quantity }

// Running totals in base units, all of them untaxed.
pub type Stock {
  pub readonly declared: Quantity = 0,
  pub readonly delivered: Quantity = 0,
  pub readonly transferred_in: Quantity = 0,
  pub readonly transferred_out: Quantity = 0,
  pub readonly released: Quantity = 0,
  pub readonly lost: Quantity = 0,
}
  // No more has left the lockers than went into them.
  claim @transferred_out + @released + @lost <= @declared + @delivered + @transferred_in
  claim @declared + @delivered + @transferred_in <= max_quantity

pub Stock is Json
pub Stock is Row

pub type Refusal = not_under_seal | not_released | over_allowance | too_large

pub const empty = Stock {}

// What should be in the lockers.
pub fn Stock.sealed(self) -> Quantity {
  claim result == @declared + @delivered + @transferred_in - @transferred_out - @released - @lost

  @taken_aboard() - @transferred_out - @released - @lost
}

fn Stock.taken_aboard(self) -> Quantity { @declared + @delivered + @transferred_in }

// Returns the most that can be released now, if the whole visit's allowance is `allowance`.
pub fn Stock.may_release(self, allowance: Int) -> Quantity {
  claim result <= @sealed()
  claim result == 0 or @released + result <= allowance
  claim result == @sealed() or @released + result >= allowance

  if allowance <= @released { 0 } else { min(allowance - @released, @sealed()) }
}

// ## Changes

// A quantity to record. A negative one takes back what was recorded before.
pub type Change = Int where -max_quantity <= it <= max_quantity

pub fn Stock.with_declared(self, change: Change) -> Stock {
  claim succeeds == (@sealed() + change >= 0 and @taken_aboard() + change <= max_quantity)
  claim if succeeds { result == Stock { ..self, declared: @declared + change } }

  @check_in(change)
  Stock { ..self, declared: @declared + change }
}

pub fn Stock.with_delivered(self, change: Change) -> Stock {
  claim succeeds == (@sealed() + change >= 0 and @taken_aboard() + change <= max_quantity)
  claim if succeeds { result == Stock { ..self, delivered: @delivered + change } }

  @check_in(change)
  Stock { ..self, delivered: @delivered + change }
}

pub fn Stock.with_lost(self, change: Change) -> Stock {
  claim succeeds == (change <= @sealed())
  claim if succeeds { result == Stock { ..self, lost: @lost + change } }

  @check_out(change)
  Stock { ..self, lost: @lost + change }
}

pub fn Stock.with_released(self, change: Quantity, allowance: Int) -> Stock {
  claim succeeds == (change <= @may_release(allowance))
  claim if succeeds { result == Stock { ..self, released: @released + change } }

  // However many unsealings there have been, they don't come to more than the allowance.
  claim if succeeds and change > 0 { result.released <= allowance }

  @check_out(change)
  if change > @may_release(allowance) { fail Refusal.over_allowance }
  Stock { ..self, released: @released + change }
}

// Takes released stores back under seal. Undoing that needs no allowance, since duty settles it.
pub fn Stock.with_put_back(self, change: Change) -> Stock {
  claim succeeds == (-@sealed() <= change <= @released)
  claim if succeeds { result == Stock { ..self, released: @released - change } }

  // No stores appear or vanish, and the lockers never hold more than came aboard and stayed.
  claim if succeeds { result.sealed() + result.released == @sealed() + @released }
  claim if succeeds {
    result.sealed() <= @taken_aboard() - @transferred_out - @lost
  }

  if change > @released { fail Refusal.not_released }
  @check_out(-change)
  Stock { ..self, released: @released - change }
}

// Returns the sender's books and the receiver's.
pub fn transfer(from: Stock, to: Stock, change: Change) -> (Stock, Stock) {
  claim succeeds
    == (-to.sealed() <= change <= from.sealed() and to.taken_aboard() + change <= max_quantity)
  claim if succeeds {
    result.0 == Stock { ..from, transferred_out: from.transferred_out + change }
      and result.1 == Stock { ..to, transferred_in: to.transferred_in + change }
  }

  // The stores stay under seal, and none appear or vanish on the way.
  claim if succeeds {
    result.0.sealed() + result.1.sealed() == from.sealed() + to.sealed()
  }

  from.check_out(change)
  to.check_in(change)
  (
    Stock { ..from, transferred_out: from.transferred_out + change },
    Stock { ..to, transferred_in: to.transferred_in + change },
  )
}

fn Stock.check_in(self, change: Change) {
  @check_out(-change)
  if @taken_aboard() + change > max_quantity { fail Refusal.too_large }
}

fn Stock.check_out(self, change: Change) {
  if change > @sealed() { fail Refusal.not_under_seal }
}
