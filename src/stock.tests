test "a release stops at the allowance, and at what's under seal" {
  stock = empty.with_declared(100).with_released(30, 50)
  expect [-1, 20, 30, 50, 500].map(allowance => stock.may_release(allowance)) == [0, 0, 0, 20, 70]
  expect stock.with_released(21, 50) fails :over_allowance
  expect stock.with_released(71, 500) fails :not_under_seal
}

test "a transfer can be taken back only while its stores are still under seal" {
  (from, to) = transfer(empty.with_delivered(100), empty, 40)
  expect from.sealed() == 60 and to.sealed() == 40
  expect transfer(from, to, -40) == (empty.with_delivered(100), empty)
  expect transfer(from, to.with_lost(1), -40) fails :not_under_seal
}

test "the totals have a limit" {
  expect empty.with_declared(max_quantity).with_delivered(1) fails :too_large
}

test "what's put back was released, and can only be undone while it's under seal" {
  stock = empty.with_declared(100).with_released(60, 60)
  expect stock.with_put_back(60) == empty.with_declared(100)
  expect stock.with_put_back(61) fails :not_released
  expect stock.with_put_back(-40).released == 100
  expect stock.with_put_back(-41) fails :not_under_seal
}
