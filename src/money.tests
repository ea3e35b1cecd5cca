test "a price has a point, a comma or no cents" {
  expect read_price("399") == 39_900
  expect read_price(each("399.90", "399,90", "399.9")) == 39_990
  expect read_price("0.01") == 1
  expect read_price("1000000000") == 100_000_000_000
}

test "what isn't plainly a price is refused" {
  expect read_price(each("", ".", "0", "0.00", "-5", "+5", "1e3", "5 euros")) is none
  expect read_price(each("1.200", "1,200", "1.200,00", "1..2")) is none
  expect read_price(each("1000000000.01", "99999999999999999999999")) is none
}

test "a printed price reads back" (price: Price) { expect read_price(euros(price)) == price }

expect euros(-5) == "-0.05"
expect split(1001, 3) == [334, 334, 333]
expect split(2, 4) == [1, 1, 0, 0]
expect remaining_value(40_000, 365, 1460) == 30_000
expect remaining_value(100, 1, 3) == 66
