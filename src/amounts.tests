test "an amount that could be misread is refused" {
  expect parse(each("1.200", "12,50", "0,500", "1.250,5", "1.2E+11", "$-5", "$", ".", "1.2.3"))
    is none
  expect parse("92233720368547758.08") is none
}

test "any amount reads back, with commas or without" (amount: Amount) {
  expect parse(amount.text()) == amount
  expect parse("${amount.text().with_commas()}") == amount
}
