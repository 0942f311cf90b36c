test "an amount is read exactly, or not at all" {
  expect parse("12.34") == 1234
  expect parse("12.5") == 1250
  expect parse("12.5000") == 1250
  expect parse("0") == 0
  expect parse("92233720368547758.07") == 0x7fff_ffff_ffff_ffff
  expect parse(
    each("", "12.345", "-0.01", "$5", "1,200.00", "92233720368547758.08")
  ) fails :malformed
  expect parse(each("12.500", "19.990", "0.000", ".990")) fails :three_places
  expect parse(each("1.2E+3", "1e2", "1.e0", "120e-2")) fails :exponent
}

test "an amount is written with both places and its sign" {
  expect plain(0) == "0.00"
  expect plain(-5) == "-0.05"
  expect plain(123_450) == "1234.50"
  expect grouped(-12_345_678) == "-123,456.78"
  expect grouped(100_000_000_000_000_000_000) == "1,000,000,000,000,000,000.00"
}

test "an amount reads back as it was written" (amount: Amount) {
  expect parse(plain(amount)) == amount
}
