import random
import ./model { World }
import ./samples { clicked, noon, order }
import ./worlds { one_price_world, varied_world }

fn naming(reference: Str, conversion: Conversion) -> Conversion {
  Conversion { ..conversion, reference }
}

fn paired(orders: [Order], conversions: [Conversion]) -> Pairs {
  pair(orders, conversions, 10m).pairs
}

test "a reference pairs a claim, whatever its time and value" {
  orders = [order("a", 100), order("b", 200, after: 900h)]
  claims = [naming("b", clicked("x", 100)), naming("c", clicked("x", 100)), clicked("x", 100)]
  expect fitting.by_reference(orders, claims) == [1, none, none]
}

test "a claim with no reference, or an unknown one, is paired by time and value" {
  orders = [order("a", 100, after: -9m), order("b", 100, after: 2m), order("c", 101)]
  expect paired(orders, [clicked("x", 100), naming("?", clicked("y", 100)), clicked("x", 99)])
    == [1, 1, none]
}

test "the tolerance includes both of its ends, and nothing else" {
  expect paired([order("a", 100, after: each(-10m, 10m))], [clicked("x", 100)]) == [0]
  expect paired([order("a", 100, after: each(-10m - 1us, 10m + 1us))], [clicked("x", 100)])
    == [none]
  expect paired([], [clicked("x", 100)]) == [none]
}

test "a platform with no references still has its habit inferred, and is paired by it" {
  orders = [
    Order { ..order("a", 100), tax: 20, shipping: 5 },
    Order { ..order("b", 200), tax: 40, shipping: 5 },
    Order { ..order("c", 300), tax: 60, shipping: 5 },
  ]

  pairing = pair(orders, [clicked("x", 120), clicked("x", 240), clicked("x", 300)], 10m)
  expect pairing.habits.of("x") == :with_tax
  expect pairing.pairs == [0, 1, none]
}

test "customers who pay the same price at once aren't taken for duplicates" {
  orders = [order("a", 100), order("b", 100, after: 1m)]
  claims = [clicked("x", 100, lag: 3h), clicked("x", 100, lag: 2h), clicked("x", 100, lag: 1h)]
  expect paired(orders, claims) == [0, 1, 0]
  expect paired(orders, [claims[0], naming("a", claims[1])]) == [1, 0]
}

test "a repeated claim doesn't take another customer's order that's no nearer" {
  orders = [order("a", 100), order("b", 100, after: 1m)]
  halfway = Conversion { ..clicked("x", 100), converted_at: noon() + 30s }
  expect paired(orders, [clicked("x", 100), clicked("x", 100)]) == [0, 0]
  expect paired(orders, [halfway, naming("b", clicked("x", 100))]) == [1, 1]
  expect paired(orders, [naming("?", clicked("x", 100, lag: 2h)), naming("?", clicked("x", 100))])
    == [0, 0]
}

test "what looks like a repeat goes with the nearest unclaimed order, if that's strictly nearer" {
  side = each(-1, 1)
  claims = [naming("a", clicked("x", 100)), clicked("x", 100)]
  original = order("a", 100, after: each(-2m, 2m))
  nearer = order("b", 100, after: (2m - 1us) * side)
  expect paired([original, order("b", 100, after: 2m * side)], claims) == [0, 0]
  expect paired([original, nearer], claims) == [0, 1]
  expect paired([original, nearer, order("c", 100)], claims) == [0, 2]

  // Only its own platform's claims make an order claimed.
  expect paired([original, nearer], claims + [naming("b", clicked("y", 100, lag: 2h))])[1] == 1
  expect paired([original, nearer], claims + [naming("b", clicked("x", 100, lag: 2h))])[1] == 0
}

test "one click can lead to the same purchase again later" {
  orders = [order("a", 100), order("b", 100, after: 5h)]
  again = Conversion { ..clicked("x", 100), converted_at: noon() + 5h }
  expect paired(orders, [clicked("x", 100), again]) == [0, 1]
}

test "a repeat is recognized even if its click led to another purchase too" {
  orders = [order("a", 100), order("b", 100, after: 5h), order("another's", 100, after: 5m)]
  again = Conversion { ..clicked("x", 100), converted_at: noon() + 5h }
  expect paired(orders, [naming("a", clicked("x", 100)), naming("b", again), clicked("x", 100)])
    == [0, 1, 0]
}

fn distance(conversion: Conversion, sold: Order) -> Duration {
  (sold.placed_at - conversion.converted_at).abs()
}

fn are_alike(one: Conversion, other: Conversion) -> Bool {
  same_reference = one.reference is not none and one.reference == other.reference
  same_click = one.clicked_at is not none and one.clicked_at == other.clicked_at
  same_reference or same_click
}

test "a repeat wins its platform another order only if that's unclaimed and nearer" (seed: u64) {
  world = one_price_world(seed)
  World { orders, claims, .. } = world
  pairs = pair(orders, claims, world.tolerance).pairs
  is_named = claims.map(each => orders.any(sold => each.refers_to(sold)))

  for i, repeat in claims {
    if is_named[i] { continue }
    alike = List.filled_by(claims.size, j => j).filter(j => j != i and are_alike(claims[j], repeat))
    came_first = List
      .filled_by(claims.size, j => j)
      .filter(j => is_named[j] or claims[j].converted_at < repeat.converted_at)
    originals =
      alike.filter(j => pairs[j] is some(at) and distance(repeat, orders[at]) <= world.tolerance)
    if not originals.any(j => came_first.has(j)) or alike.any(j => pairs[j] == pairs[i]) {
      continue
    }

    won = pairs[i] else panic("an order fits it")
    expect not came_first.any(j => pairs[j] == won)
    expect originals.any(
      j => pairs[j] is some(at) and distance(repeat, orders[won]) < distance(repeat, orders[at])
    )
  }
}

test "a claim that could repeat several goes with the nearest of their orders that fits" {
  orders = [order("a", 100, after: -2m), order("b", 100, after: 5m), order("c", 999)]
  claims = ["a", "b", "c"].map(reference => naming(reference, clicked("x", 100)))
  expect paired(orders, claims + [clicked("x", 100)]) == [0, 1, 2, 0]
}

test "no claim passes over a nearer order that its platform hasn't claimed" (seed: u64) {
  world = if each(true, false) { one_price_world(seed) } else { varied_world(seed) }
  World { orders, claims, .. } = world
  Pairing { pairs, habits } = pair(orders, claims, world.tolerance)
  is_named = claims.map(each => orders.any(sold => each.refers_to(sold)))

  for i, conversion in claims {
    if is_named[i] { continue }
    at = pairs[i] else continue
    earlier = List.filled_by(claims.size, j => j).filter(j => {
      claims[j].platform == conversion.platform
        and (is_named[j] or claims[j].sort_key() <= conversion.sort_key())
    })

    for other, sold in orders {
      is_nearer = distance(conversion, sold) < distance(conversion, orders[at])
      if is_nearer and habits.of(conversion.platform).value_of(sold) == conversion.value {
        expect earlier.any(j => pairs[j] == other)
      }
    }
  }
}

test "prompt and honest claims get their own orders, whatever they have in common" (seed: u64) {
  var rng = random.new(seed), orders = List<Order>(), claims = List<Conversion>(), after = 0s
  for number in 0..rng.below(30) {
    // The orders are more than twice as far apart as any claim is late.
    after += rng.between(11, 600) * 1s
    sold = order("{number}", 2999, after)
    orders.push(sold)
    claims.push(Conversion {
      ..clicked("x", 2999, lag: rng.below(3) * 1h),
      reference: match rng.below(3) {
        0 => none
        1 => "(not set)"
        else => sold.reference
      },
      converted_at: sold.placed_at + rng.below(6) * 1s,
    })
  }

  for i, at in paired(orders, claims) { expect at == i }
}

test "prompt and honest claims get their own orders, whatever their habit" (seed: u64) {
  habit = each(Habit.all)
  var rng = random.new(seed), orders = List<Order>(), after = 0s
  for number in 0..rng.below(30) {
    // Prices differ by just the tax or the shipping, so a wrong habit often fits every claim too.
    after += rng.between(11, 120) * 1s
    sold = order("{number}", rng.between(4, 7) * 500, after)
    orders.push(Order { ..sold, tax: rng.below(3) * 500, shipping: rng.below(2) * 500 })
  }

  var own = List<Int>(), claims = List<Conversion>()
  for at, sold in orders {
    if rng.below(4) > 0 { continue }
    own.push(at)
    claims.push(Conversion {
      ..clicked("x", habit.value_of(sold)),
      converted_at: sold.placed_at + rng.between(-5, 5) * 1s,
    })
  }

  for i, at in paired(orders, claims) { expect at == own[i] }
}
