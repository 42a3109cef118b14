// Loads and saves the yachts' books. Its callers have checked who may reach the visit.
import error
import sql { Row }
import server/db { Tx }
import ./access
import ./packs { Amount }
import ./stock { Stock }

data StockRow is Row { visit_id: Int, category_id: Int, stock: Stock }

// One visit's books, for each category that it has ever had, in order of the categories' ids.
pub type Books = Map<Int, Stock>

// Returns the books of each of the visits, by its id.
pub fn load_all(edit tx: Tx, visit_ids: [Int]) -> Map<Int, Books> {
  var by_visit = Map.of(visit_ids, id => (id, Books()))
  rows = tx.all<StockRow>("""
    select * from {access.all_stock()} where {access.of_visits(visit_ids)}
    order by visit_id, category_id
    """)
  for found in rows { by_visit[found.visit_id][found.category_id] = found.stock }
  by_visit
}

pub fn load(edit tx: Tx, visit_id: Int) -> Books { load_all(edit tx, [visit_id])[visit_id] }

// Changes a visit's books for each amount. If one is refused, the whole transaction fails.
pub fn post(
  edit tx: Tx,
  visit_id: Int,
  amounts: [Amount],
  change: fn(Stock, Amount) -> Stock fails stock.Refusal,
) {
  books = load(edit tx, visit_id)
  for amount in amounts {
    after = change(books.get(amount.category_id) else stock.empty, amount) catch refusal {
      fail explain(refusal, amount.category_id)
    }

    save(edit tx, visit_id, amount.category_id, after)
  }
}

pub type Direction = forward | back

// Moves each amount from one visit's books to another's, or takes that move back.
pub fn transfer(edit tx: Tx, from_id: Int, to_id: Int, amounts: [Amount], direction: Direction) {
  require from_id != to_id

  (sender, receiver) = (load(edit tx, from_id), load(edit tx, to_id))
  for amount in amounts {
    id = amount.category_id
    (from, to) = (sender.get(id) else stock.empty, receiver.get(id) else stock.empty)
    change = if direction is :back { -amount.quantity } else { amount.quantity }
    (from_after, to_after) = stock.transfer(from, to, change) catch refusal {
      fail explain(refusal, id)
    }

    save(edit tx, from_id, id, from_after)
    save(edit tx, to_id, id, to_after)
  }
}

fn save(edit tx: Tx, visit_id: Int, category_id: Int, books: Stock) {
  tx.execute("""
    insert into {access.all_stock()}
      (visit_id, category_id, declared, delivered, transferred_in, transferred_out, released, lost)
    values ({visit_id}, {category_id}, {books.declared}, {books.delivered}, {books.transferred_in},
      {books.transferred_out}, {books.released}, {books.lost})
    on conflict (visit_id, category_id) do update set
      declared = excluded.declared, delivered = excluded.delivered,
      transferred_in = excluded.transferred_in, transferred_out = excluded.transferred_out,
      released = excluded.released, lost = excluded.lost
    """)
}

fn explain(refusal: stock.Refusal, category_id: Int) -> error.Error {
  match refusal {
    :not_under_seal => error.conflict(
      "that's more of category {category_id} than is under seal",
      code: "not_under_seal",
    )
    :not_released => error.conflict(
      "that's more of category {category_id} than has been released",
      code: "not_released",
    )
    :over_allowance => error.conflict(
      "that's more of category {category_id} than the allowance leaves",
      code: "over_allowance",
    )
    :too_large => error.conflict(
      "that's more of category {category_id} than the books can hold",
      code: "too_large",
    )
  }
}
