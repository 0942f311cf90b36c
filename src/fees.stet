// The percentage that an agency adds to what the platforms charge.
import ./money { Cents }

const hundred_percent = 10_000

// In hundredths of a percent.
pub type Rate = Int where 0 <= it <= hundred_percent

// Reads a percentage such as 15% or 12.5%, which has at most two digits after its point.
pub fn parse(text: Str) -> Rate? {
  (whole, fraction) = (try text.strip_suffix("%")).cut('.')
  places = fraction else "0"
  if whole.is_empty() or not (1 <= places.size <= 2) { return none }
  Rate.of(try "{whole}{places.pad_end(2, '0')}".parse_digits(10))
}

// The fee on this spend, to the nearest cent. Half a cent rounds up.
pub fn on(spend: Cents, rate: Rate) -> Cents {
  require spend >= 0

  (spend * rate + hundred_percent / 2) / hundred_percent
}

// Divides a fee among those whose spend it's on. Their own nearest cents might not add up to it, so
// each gets its exact fee rounded down, and the odd cents go to the largest fractions, then by
// name.
pub fn share_out(fee: Cents, spends: Map<Text, Cents>, rate: Rate) -> Map<Text, Cents> {
  ranked =
    spends.entry_list().sorted_by(each => (-(each.value * rate % hundred_percent), each.key[..]))
  odd_cents = fee - ranked.sum(each => each.value * rate / hundred_percent)
  var shares = Map<Text, Cents>()
  for at, each in ranked {
    shares[each.key] = each.value * rate / hundred_percent + if at < odd_cents { 1 } else { 0 }
  }

  shares
}
