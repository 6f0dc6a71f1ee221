fn written(numerator: Int, denominator: Int, places: Places) -> Text {
  "{Rounded.of(Fraction(Integer(numerator), Integer(denominator)), places)}"
}

test "a half rounds away from zero, and anything less doesn't" {
  expect [5, 3, 1, -1, -3, -5].map(halves => written(halves, 2, 0)).join(" ") == "3 2 1 -1 -2 -3"
  expect written(1, 8, 2) == "0.13" and written(-1, 8, 2) == "-0.13"
  expect written(124_999, 1_000_000, 2) == "0.12" and written(-124_999, 1_000_000, 2) == "-0.12"
}

test "there's a digit before the point, and every place after it" {
  expect written(1, 200, 5) == "0.00500"
  expect written(99_996, 10_000, 3) == "10.000"
  expect written(-2, 3, 20) == "-0.66666666666666666667"
  expect written(7, 1, 10_000) == "7." + "0".repeat(10_000)
}

test "a negative number that rounds to zero has no minus sign" {
  expect written(-1, 3, 0) == "0"
  expect written(-1, 201, 2) == "0.00"
  expect written(-1, 200, 2) == "-0.01"
}
