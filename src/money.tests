test "an amount may have a decimal point or a decimal comma" {
  text = each("1234.50", "1234.5", "1234,50", "1.234,5", "R$ 1.234,50", "R$\u{a0}1.234,50")
  expect parse(text) == 1234.50
}

test "a dot before three digits marks thousands" {
  expect parse("150.000") == 150_000
  expect parse("1.500.000") == 1_500_000
}

test "what would have to be rounded or guessed isn't an amount" {
  expect parse(each("", "R$", "-1", "+1", "1e3", "1,", ",5", "1.", "1 000", "1,2,3")) is none
  expect parse(each("0.005", "1234.567", "150,000", "1,234.50", "12.34,50", "1.2.3")) is none
}

test "an amount that's too large to hold exactly is refused" {
  expect parse("92233720368547758.07")?.units == Int.max_value()
  expect parse("92233720368547758.08") is none
}

test "an amount reads back from both ways that it's written" (amount: Amount) {
  expect parse(show(amount)) == amount
  expect parse(amount.text()) == amount
}

expect show(1_234_567.05) == "R$ 1.234.567,05"
