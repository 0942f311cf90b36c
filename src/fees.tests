test "every percentage from 0% to 100% is read exactly" {
  for rate in 0..=10_000 {
    expect parse("{rate / 100}.{(rate % 100).zero_pad(2)}%") == rate
    if rate % 10 == 0 { expect parse("{rate / 100}.{rate % 100 / 10}%") == rate }
    if rate % 100 == 0 { expect parse("{rate / 100}%") == rate }
  }

  expect parse("{"0".repeat(each(1, 30))}15%") == 1500
}

test "a percentage that's written any other way, or is over 100%, is refused" {
  expect parse(each("", "%", "15", "0.15", "15%%", "%15", " 15%", "15 %", "15% ", "１５%")) is none
  expect parse(each(".5%", "5.%", ".%", "1.500%", "1.2.%", "1..5%", "12,5%", "1e1%", "1_0%"))
    is none
  expect parse(each("+5%", "-5%", "-0%", "1.-5%", "1.+5%", "1. 5%", "1.é%")) is none
  expect parse(each("100.01%", "101%", "92233720368547758.08%", "18446744073709551631%")) is none
}

// The table is sorted by spend with the fee, so an odd cent must never make or break a tie wrongly.
test "a fee keeps the order by spend and then name" (amounts: List<u8>, rate: Rate) {
  var spends = Map<Text, Cents>()
  for at, amount in amounts { spends["{at}"] = amount % 8 }
  shares = share_out(on(spends.values().sum(), rate), spends, rate)
  expect spends.keys().sorted_by(name => (-(spends[name] + shares[name]), name[..]))
    == spends.keys().sorted_by(name => (-spends[name], name[..]))
}
