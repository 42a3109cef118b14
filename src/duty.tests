test "duty is charged on what's gone beyond the allowance and the accepted losses" {
  // 10 l came aboard, 3 l were released and 1 l was lost, so 6 l should remain.
  books = stock.empty.with_declared(10_000).with_released(3_000, 5_000).with_lost(1_000)
  for (counted, earned, gap, may_release, dutiable, cents) in [
    (6_000, 5_000, 0, 2_000, 0, 0),         // all in order
    (6_000, 3_000, 0, 0, 0, 0),             // the allowance is used exactly
    (6_000, 1_000, 0, 0, 2_000, 850),       // it left early
    (5_000, 5_000, 1_000, 1_000, 0, 0),     // unused allowance covers what's missing
    (3_001, 5_000, 2_999, 0, 999, 424),     // but only that much, and 4.24575 rounds down
    (8_000, 1_000, -2_000, 0, 2_000, 850),  // putting back what it drew saves nothing
    (50_000, 5_000, -44_000, 2_000, 0, 0),  // a surplus earns no refund
    (0, 0, 6_000, 0, 9_000, 3_825),
  ] {
    found = assess(books, counted, earned, 4.25)
    expect (found.gap, found.may_release, found.dutiable, found.duty.units)
      == (gap, may_release, dutiable, cents)
  }
}

test "the most stores at the highest rate don't overflow" {
  books = stock.empty.with_declared(units.max_quantity)
  expect assess(books, 0, 0, 100_000).duty == 100_000_000_000_000
}
