import random
import ./bridge { Step }
import ./model { Figures, World }
import ./money { Amount }
import ./samples { noon }

fn pick(edit rng: random.Rng, amounts: [Amount]) -> Amount { amounts[rng.below(amounts.size)] }

// A few orders and claims, so close in time and value that they compete and tie.
fn crowded_world(seed: u64) -> World {
  var rng = random.new(seed), orders = List<Order>(), claims = List<Conversion>()
  for number in 0..rng.below(8) {
    orders.push(Order {
      reference: "{number}",
      placed_at: noon() + rng.below(6) * 1m,
      goods: pick(edit rng, [100, 100, 111]),
      tax: pick(edit rng, [0, 11]),
      shipping: pick(edit rng, [0, 0, 5]),
      refunded: pick(edit rng, [0, 0, 33, 100]),
    })
  }

  for _ in 0..rng.below(20) {
    claims.push(Conversion {
      platform: ["a", "b", "c"][rng.below(3)],
      reference: if rng.below(2) == 0 { none } else { "{rng.below(10)}" },
      clicked_at: if rng.below(6) == 0 { none } else { noon() + (rng.below(8) - 5) * 1m },
      converted_at: noon() + rng.below(8) * 1m,
      value: pick(edit rng, [0, 100, 100, 100, 105, 111, 111, 116]),
    })
  }

  World { orders, claims, window_of_a: 3m, window_of_others: 7m, tolerance: rng.below(4) * 1m }
}

fn audited(world: World) -> Audit {
  by_platform: Map<Text, Duration> = Map.of_pairs([("a", world.window_of_a)])
  windows = Windows { general: world.window_of_others, by_platform }
  run(world.orders, world.claims, windows, world.tolerance)
}

fn figures(audit: Audit) -> Figures {
  var all = Figures()
  for platform, column in audit.statement.by_platform {
    all[(platform, "claimed")] = column.claimed
    for step in Step.all { all[(platform, "{step}")] = column.change(step) }
    all[(platform, "earned")] = column.earned
  }

  all.retain((_, amount) => amount != 0)
  all
}

test "every platform's figures match the plain model's" (seed: u64) {
  world = crowded_world(seed)
  expect figures(audited(world)) == model.figures(world)
}

test "the order of the rows changes no figure" (seed: u64) {
  world = crowded_world(seed)
  var shuffled = copy world, rng = random.new(seed)
  rng.shuffle(edit shuffled.orders)
  rng.shuffle(edit shuffled.claims)
  expect figures(audited(shuffled)) == figures(audited(world))
}

test "the largest amounts add up without overflow" {
  most: Amount = 0x7fff_ffff_ffff_ffff
  orders = ["1", "2"].map(reference => Order {
    reference,
    placed_at: noon(),
    goods: most,
    tax: most,
    shipping: most,
  })

  claims = ["a", "b", "c"].map(platform => samples.clicked(platform, most))
  result = run(orders, claims, Windows {}, 10m).statement
  expect (result.total.claimed, result.total.earned, result.real) == (3 * most, most, 2 * most)
}
