fn meters(n: Int) -> Quantity { Quantity.whole(n).combine(:multiply, Quantity.meter()) }

test "a diagonal is a length" {
  found = diagonal([meters(2), meters(3), meters(6)])
  expect found.dimension == 1
  expect "{exact_value(found.amount)}" == "7/1"
}

test "only like quantities can be added or compared" {
  expect meters(1).combine(each(:add, :subtract), Quantity.whole(1)) fails :mismatch(1, 0)
  expect meters(1).combine(:multiply, meters(1)).measured_in(meters(1)) fails :mismatch(2, 1)
  expect meters(1).combine(:divide, meters(1)).measured_in(meters(1)) fails :mismatch(0, 1)
}

test "some square roots are refused" {
  expect meters(4).square_root() fails :root_of_odd_dimension(1)
  expect Quantity.whole(-4).square_root() fails :root_of_negative
  expect Quantity.whole(2).square_root().square_root() fails :root_of_irrational
  expect meters(1).combine(:divide, meters(0)).square_root() fails :division_by_zero
}

test "a sum of many parts counts each once" {
  count = each(1, 2, 3, 100)
  total = combine_all(:add, List.filled_by(count, n => Quantity.whole(n + 1)))
  expect "{exact_value(total.amount)}" == "{count * (count + 1) / 2}/1"
}
