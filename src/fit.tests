const unsorted = [
  Row { ratio: 4, holds: 6 },
  Row { ratio: 2, holds: 2 },
  Row { ratio: 3, holds: 4 },
]

test "a ring between two rows gets the lower one" {
  expect find_row(unsorted, Dimensions { wire: 1, inner: 3.999999 }) == 2
  expect find_row(unsorted, Dimensions { wire: 1, inner: 50 }) == 0
}

test "a ring that's right on a row gets it, though floats would put it just below" {
  expect find_row(unsorted, Dimensions { wire: 1.1, inner: 3.3 }) == 2
}

test "a ring below the table has no row" {
  expect find_row(unsorted, Dimensions { wire: 1, inner: 1.999999 }) is none
  expect find_row([], Dimensions { wire: 1, inner: 3 }) is none
}

test "a ratio is shown rounded down" {
  expect Dimensions { wire: 1, inner: 2.999 }.ratio_text() == "2.99"
  expect Dimensions { wire: 0.0625, inner: 0.25 }.ratio_text() == "4.00"
  expect Dimensions { wire: 0.000001, inner: 9_000_000_000_000 }.ratio_text()
    == "9000000000000000000.00"
}
