import ./samples { order }

// What's inferred from these claims, each for goods of 100 with this tax and shipping.
fn inferred(claims: [(u8, u8, Int)]) -> (Basis, Answer, Answer) {
  var bases = Bases.empty()
  for (tax, shipping, value) in claims {
    sold = Order { ..order("1", 100), tax, shipping, refunded: 30 }
    bases.observe("a", basis => if basis.value_of(sold) == value { 0s } else { none })
    bases.observe("another", basis => if basis is :with_shipping { 1m } else { none })
  }

  evidence = bases.evidence("a")
  (bases.of("a"), evidence.includes_tax(), evidence.includes_shipping())
}

test "each basis is recognized" {
  expect inferred([(20, 5, 100)]) == (:goods_only, :no, :no)
  expect inferred([(20, 5, 120)]) == (:with_tax, :yes, :no)
  expect inferred([(20, 5, 105)]) == (:with_shipping, :no, :yes)
  expect inferred([(20, 5, 125)]) == (:with_both, :yes, :yes)
}

test "most claims outvote a few" {
  expect inferred([(20, 5, 100), (20, 5, 125), (20, 5, 777), (20, 0, 120)])
    == (:with_both, :yes, :yes)
}

test "what the orders can't show is unclear" {
  expect inferred([(20, 0, 120)]) == (:with_tax, :yes, :unclear)
  expect inferred([(5, 5, 105)]) == (:with_tax, :unclear, :unclear)
  expect inferred([(20, 5, 777)]) == (:goods_only, :unclear, :unclear)
  expect inferred([]) == (:goods_only, :unclear, :unclear)
}

test "distance settles a tie, which is still unclear, but never outweighs a claim" {
  far = each(0s, 9000 * 365 * 24h)
  var bases = Bases.empty()
  for _ in 0..100 { bases.observe("a", _ => far) }

  bases.observe("a", basis => if basis is :with_both { far } else { far + 1us })
  expect (bases.of("a"), bases.evidence("a").includes_shipping()) == (:with_both, :unclear)

  bases.observe("a", basis => if basis is :with_tax { far } else { none })
  expect (bases.of("a"), bases.evidence("a").includes_shipping()) == (:with_tax, :no)
}
