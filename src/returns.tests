import ./conversions { Conversion }
import ./money { Amount }
import ./samples { clicked, order }
import ./windows { Windows }

// What the platform "a" earns alone from an order of this price.
fn earned_alone(price: Amount, claims: [Conversion]) -> Cents {
  of(
    audit.run([order("1", price)], claims, Windows {}, 10m),
    [],
  ).by_platform["a"].total.earned_alone
}

test "only another platform's good claim keeps an order from being earned alone" {
  own = clicked("a", 100)
  expect earned_alone(100, [own, own]) == 100
  expect earned_alone(100, [own, clicked("b", 100, lag: each(-1h, 999h))]) == 100
  expect earned_alone(100, [own, Conversion { ..clicked("b", 100), clicked_at: none }]) == 100
  expect earned_alone(100, [own, clicked("b", 100)]) == 0
}

test "an order isn't earned alone just because the other share is nothing" {
  expect earned_alone(1, [clicked("a", 1), clicked("b", 1, lag: 2h)]) == 0
}
