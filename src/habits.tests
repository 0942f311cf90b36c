import ./samples { order }

// What's inferred from these claims, each for goods of 100 with this tax and shipping.
fn inferred(claims: [(u8, u8, Int)]) -> (Habit, Answer, Answer) {
  var habits = Habits.empty()
  for (tax, shipping, value) in claims {
    sold = Order { ..order("1", 100), tax, shipping, refunded: 30 }
    habits.observe("a", habit => if habit.value_of(sold) == value { 0s } else { none })
    habits.observe("another", habit => if habit is :with_shipping { 1m } else { none })
  }

  evidence = habits.evidence("a")
  (habits.of("a"), evidence.includes_tax(), evidence.includes_shipping())
}

test "each habit is recognized" {
  expect inferred([(20, 5, 100)]) == (:goods_only, :no, :no)
  expect inferred([(20, 5, 120)]) == (:with_tax, :yes, :no)
  expect inferred([(20, 5, 105)]) == (:with_shipping, :no, :yes)
  expect inferred([(20, 5, 125)]) == (:with_both, :yes, :yes)
}

test "most claims outvote a few" {
  expect inferred([(20, 5, 100), (20, 5, 125), (20, 5, 777), (20, 0, 120)])
    == (:with_both, :yes, :yes)
}

test "what the orders can't show is unclear" {
  expect inferred([(20, 0, 120)]) == (:with_tax, :yes, :unclear)
  expect inferred([(5, 5, 105)]) == (:with_tax, :unclear, :unclear)
  expect inferred([(20, 5, 777)]) == (:goods_only, :unclear, :unclear)
  expect inferred([]) == (:goods_only, :unclear, :unclear)
}

test "distance settles a tie, which is still unclear, but never outweighs a claim" {
  far = each(0s, 9000 * 365 * 24h)
  var habits = Habits.empty()
  for _ in 0..100 { habits.observe("a", _ => far) }

  habits.observe("a", habit => if habit is :with_both { far } else { far + 1us })
  expect (habits.of("a"), habits.evidence("a").includes_shipping()) == (:with_both, :unclear)

  habits.observe("a", habit => if habit is :with_tax { far } else { none })
  expect (habits.of("a"), habits.evidence("a").includes_shipping()) == (:with_tax, :no)
}
