// The percentage that an agency adds to what the platforms charge.
import ./money { Cents }

const hundred_percent = 10_000

// In hundredths of a percent.
pub type Rate = Int where 0 <= it <= hundred_percent

// Reads a percentage such as 15% or 12.5%, which has at most two digits after its point.
pub fn parse(text: Str) -> Rate? {
  (whole, fraction) = (try text.strip_suffix("%")).cut('.')
  places = fraction else "0"
  if whole.is_empty() or not (1 <= places.size <= 2) { return none }
  Rate.of(try "{whole}{places.pad_end(2, '0')}".parse_digits(10))
}

// The fee on this spend to the nearest cent, where half a cent rounds up.
pub spec fn rounded_fee(spend: Int, rate: Rate) -> Int {
  spend * rate / 10_000 + if spend * rate % 10_000 >= 5000 { 1 } else { 0 }
}

// Whether a fee is less than a cent from the exact one on this spend.
pub spec fn is_within_a_cent(fee: Int, spend: Int, rate: Rate) -> Bool {
  (fee - 1) * 10_000 < spend * rate < (fee + 1) * 10_000
}

pub proof fn fee_never_exceeds_spend(fee: Int, spend: Int, rate: Rate) {
  require spend >= 0, is_within_a_cent(fee, spend, rate)
  claim 0 <= fee <= spend
}

// The fee on this spend.
pub fn on(spend: Cents, rate: Rate) -> Cents {
  require spend >= 0
  claim result == rounded_fee(spend, rate)

  (spend * rate + hundred_percent / 2) / hundred_percent
}

// Divides a fee among those whose spend it's on. Their own nearest cents might not add up to it, so
// each gets its exact fee rounded down. Odd cents go to the largest fractions, and then by name.
pub fn share_out(fee: Cents, spends: Map<Text, Cents>, rate: Rate) -> Map<Text, Cents> {
  proved require every _, spend in spends { spend >= 0 }
  proved require is_within_a_cent(fee, spends.values().sum(), rate)
  claim every name: Text { result.has(name) == spends.has(name) }
  claim result.values().sum() == fee
  claim every name, spend in spends { is_within_a_cent(result[name], spend, rate) }

  // Each gets its own nearest cent, unless those don't add up.
  claim if spends.values().sum(spend => rounded_fee(spend, rate)) == fee {
    every name, spend in spends { result[name] == rounded_fee(spend, rate) }
  }

  ranked =
    spends.entry_list().sorted_by(each => (-(each.value * rate % hundred_percent), each.key[..]))
  odd_cents = fee - ranked.sum(each => each.value * rate / hundred_percent)

  // The lemmas below take a plain list of amounts. Ranking loses no spend, so that list has the
  // same sums as `spends`.
  spec amounts = ranked.map(each => Int(each.value))
  prove amounts.sum() == spends.values().sum()
  prove every amount in amounts { amount >= 0 }
  prove odd_cents == fee - amounts.sum(spend => spend * rate / 10_000)
  prove amounts.sum(spend => rounded_fee(spend, rate))
    == spends.values().sum(spend => rounded_fee(spend, rate))

  // It's sorted with the largest fraction first, as largest_come_first requires.
  prove every i in 0..amounts.size {
    every j in 0..i { fraction(amounts[j], rate) >= fraction(amounts[i], rate) }
  }

  // No name comes twice, so the loop never overwrites a share.
  prove every i in 0..ranked.size {
    every j in 0..i { ranked[i].key != ranked[j].key }
  }

  // The odd cents run out before the fractions do, so an exact fee is never raised. And if the
  // nearest cents add up, the odd cents go to just those whose fraction is half a cent or more.
  proof count_fractions(amounts, rate)
  proof largest_come_first(amounts, rate, 1)
  proof largest_come_first(amounts, rate, 5000)
  prove 0 <= odd_cents <= amounts.count(spend => fraction(spend, rate) >= 1)

  var shares = Map<Text, Cents>()
  for at, each in ranked {
    invariant every name: Text {
      shares.has(name) == ranked[..at].any(done => done.key == name)
    }

    invariant shares.values().sum()
      == ranked[..at].sum(done => done.value * rate / hundred_percent) + min(at, odd_cents)
    invariant every i in 0..at {
      shares[ranked[i].key] == amounts[i] * rate / 10_000 + if i < odd_cents { 1 } else { 0 }
    }

    shares[each.key] = each.value * rate / hundred_percent + if at < odd_cents { 1 } else { 0 }
  }

  shares
}

// What rounding down takes off the fee on this spend, in ten-thousandths of a cent.
spec fn fraction(spend: Int, rate: Rate) -> Int { spend * rate % 10_000 }

// Each fraction is under a cent, so there are never more odd cents than fractions.
proof fn count_fractions(spends: [Int], rate: Rate) {
  require every spend in spends { spend >= 0 }

  spec rounded_down = spends.sum(spend => spend * rate / 10_000)
  claim 0
    <= spends.sum() * rate - rounded_down * 10_000
    <= spends.count(spend => fraction(spend, rate) >= 1) * 10_000
  claim spends.sum(spend => rounded_fee(spend, rate))
    == rounded_down + spends.count(spend => fraction(spend, rate) >= 5000)

  if not spends.is_empty() { count_fractions(spends[..spends.size - 1], rate) }
}

// In a list that's sorted by fraction, those of at least `least` fill the first places.
proof fn largest_come_first(spends: [Int], rate: Rate, least: Int) {
  require every i in 0..spends.size {
    every j in 0..i { fraction(spends[j], rate) >= fraction(spends[i], rate) }
  }

  claim every at, spend in spends {
    (fraction(spend, rate) >= least) == (at < spends.count(each => fraction(each, rate) >= least))
  }

  if not spends.is_empty() { largest_come_first(spends[..spends.size - 1], rate, least) }
}
