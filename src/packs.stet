// Lists of goods as a request gives them, and as the books keep them.
import error
import json { Json }
import sql { Row }
import ./units { BaseUnit, PackCount, PackSize, Quantity, Unit }

// Such as 12 bottles of 0.75 l.
pub data Packs is Json { category_id: Int, count: PackCount, size: PackSize = 1, unit: Unit }

pub type Goods = List<Packs> where it.size <= 500, "can have up to 500 lines"

pub data Amount is Json, Row { category_id: Int, quantity: Quantity }

// Returns one amount for each category that the goods name, in order of id.
pub fn add_up(goods: [Packs], known: Map<Int, BaseUnit>) -> List<Amount> {
  claim succeeds == every packs in goods {
    fits(packs, known) and total_of(goods, packs.category_id) <= units.max_quantity * 1_000
  }

  // Each line is counted once, under its own category, and nothing is rounded.
  claim if succeeds {
    every amount in result {
      amount.quantity * 1_000 == total_of(goods, amount.category_id)
        and goods.any(packs => packs.category_id == amount.category_id)
    }
  }

  claim if succeeds {
    every packs in goods {
      result.count(amount => amount.category_id == packs.category_id) == 1
    }
  }

  var totals = Map<Int, Quantity>()
  for at, packs in goods {
    invariant every done in goods[..at] { fits(done, known) and totals.has(done.category_id) }
    invariant every id: Int { (totals.get(id) else 0) * 1_000 == total_of(goods[..at], id) }
    invariant every id, _ in totals { goods[..at].any(done => done.category_id == id) }

    base_unit = known.get(packs.category_id)
      else fail error.bad_request("goods[{at}] names no category", code: "unknown_category")
    quantity = units.to_base(packs.count, packs.size, packs.unit, base_unit) catch misfit {
      fail explain(misfit, at)
    }

    edit total = totals.get_or_insert(packs.category_id, 0)
    total = Quantity.of(total + quantity) else fail explain(:too_large, at)
  }

  totals
    .map((category_id, quantity) => Amount { category_id, quantity })
    .sorted_by(amount => amount.category_id)
}

// These amounts are in thousandths of a base unit.
spec fn exact(packs: Packs) -> Int { packs.count * packs.size.units * packs.unit.in_base }

spec fn total_of(goods: [Packs], category_id: Int) -> Int {
  goods.sum(packs => if packs.category_id == category_id { exact(packs) } else { 0 })
}

spec fn fits(packs: Packs, known: Map<Int, BaseUnit>) -> Bool {
  known.get(packs.category_id) is some(base_unit)
    and packs.unit.base == base_unit
    and exact(packs) % 1_000 == 0
}

fn explain(misfit: units.Misfit, at: Int) -> error.Error {
  match misfit {
    :wrong_unit =>
      error.bad_request("goods[{at}] has a unit that doesn't suit its category", code: "wrong_unit")
    :not_whole =>
      error.bad_request("goods[{at}] isn't a whole number of base units", code: "not_whole")
    :too_large =>
      error.bad_request("goods[{at}] is more than the books can hold", code: "too_large")
  }
}
