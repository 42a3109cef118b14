// How much one account can add to a visit's journal. Each account has its own quota, so that nobody
// can use up an officer's or a captain's.
import error
import sql { Row }
import server/db { Tx }
import server/row
import ./access { User }
import ./categories
import ./packs { Amount, Goods }

pub const max_entries_each = 2_000

// An amount is one category in one entry. The database checks each new entry against the visit's
// amounts, and other yachts' entries wait for that.
const max_amounts_each = 20_000

// The amounts of one more entry, which fit its author's quota. `entries.record` takes one of these,
// so no kind of entry can skip the quota.
pub check Admitted {
  pub readonly author: User,
  pub readonly visit_id: Int,
  pub readonly amounts: List<Amount>,
}

pub fn admit(author: User, edit tx: Tx, visit_id: Int, goods: Goods) -> Admitted {
  amounts = packs.add_up(goods, categories.base_units(edit tx))
  check_quota(author, edit tx, visit_id, amounts.size)
  Admitted { author, visit_id, amounts }
}

data Used is Row { entries: Int, amounts: Int }

// Entries count whatever their status. One with no amounts can't pass that limit, even for an
// account that was over it before there was one.
fn check_quota(user: User, edit tx: Tx, visit_id: Int, new_amounts: Int) {
  used = row.required(tx.one<Used>("""
    select count(*) as entries, coalesce(sum(
        (select count(*) from {access.entry_amounts(user)} where entry_id = entry.id)), 0)::bigint as amounts
    from {access.entries(user)} where visit_id = {visit_id} and recorded_by = {user.id}
    """))
  if used.entries >= max_entries_each {
    fail error.conflict(
      "an account can record {max_entries_each} entries for a visit",
      code: "over_quota",
    )
  }

  if new_amounts > 0 and used.amounts + new_amounts > max_amounts_each {
    fail error.conflict(
      "an account's entries for a visit can have {max_amounts_each} amounts in all",
      code: "over_quota",
    )
  }
}
