test "every percentage from 0% to 100% is read exactly" {
  for rate in 0..=10_000 {
    expect parse("{rate / 100}.{(rate % 100).zero_pad(2)}%") == rate
    if rate % 10 == 0 { expect parse("{rate / 100}.{rate % 100 / 10}%") == rate }
    if rate % 100 == 0 { expect parse("{rate / 100}%") == rate }
  }

  expect parse("{"0".repeat(each(1, 30))}15%") == 1500
}

test "a percentage that's written any other way, or is over 100%, is refused" {
  expect parse(each("", "%", "15", "0.15", "15%%", "%15", " 15%", "15 %", "15% ", "１５%")) is none
  expect parse(each(".5%", "5.%", ".%", "1.500%", "1.2.%", "1..5%", "12,5%", "1e1%", "1_0%"))
    is none
  expect parse(each("+5%", "-5%", "-0%", "1.-5%", "1.+5%", "1. 5%", "1.é%")) is none
  expect parse(each("100.01%", "101%", "92233720368547758.08%", "18446744073709551631%")) is none
}
