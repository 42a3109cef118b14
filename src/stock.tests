test "a release stops at the allowance, and at what's under seal" {
  stock = empty.with_declared(100).with_released(30, 50)
  expect [-1, 20, 30, 50, 500].map(allowance => stock.may_release(allowance)) == [0, 0, 0, 20, 70]
  expect stock.with_released(21, 50) fails :over_allowance
  expect stock.with_released(71, 500) fails :not_under_seal
}

test "a transfer can be taken back only while its stores are still under seal" {
  (from, to) = transfer(empty.with_delivered(100), empty, 40)
  expect from.sealed() == 60 and to.sealed() == 40
  expect transfer(from, to, -40) == (empty.with_delivered(100), empty)
  expect transfer(from, to.with_lost(1), -40) fails :not_under_seal
}

test "the totals have a limit" {
  expect empty.with_declared(max_quantity).with_delivered(1) fails :too_large
}
