import random
import ./bridge { Step }
import ./model { Figures, World }
import ./money { Amount }
import ./samples { noon }
import ./worlds { crowded_world }

fn audited(world: World) -> Audit {
  by_platform: Map<Text, Duration> = Map.of_pairs([("a", world.window_of_a)])
  windows = Windows { general: world.window_of_others, by_platform }
  run(world.orders, world.claims, windows, world.tolerance)
}

fn figures(audit: Audit) -> Figures {
  var all = Figures()
  for platform, column in audit.statement.by_platform {
    all[(platform, "claimed")] = column.claimed
    for step in Step.all { all[(platform, "{step}")] = column.change(step) }
    all[(platform, "earned")] = column.earned
  }

  all.retain((_, amount) => amount != 0)
  all
}

test "every platform's figures match the plain model's" (seed: u64) {
  world = crowded_world(seed)
  expect figures(audited(world)) == model.figures(world)
}

test "the order of the rows changes no figure" (seed: u64) {
  world = crowded_world(seed)
  var shuffled = copy world, rng = random.new(seed)
  rng.shuffle(edit shuffled.orders)
  rng.shuffle(edit shuffled.claims)
  expect figures(audited(shuffled)) == figures(audited(world))
}

test "the largest amounts add up without overflow" {
  most: Amount = 0x7fff_ffff_ffff_ffff
  orders = ["1", "2"].map(reference => Order {
    reference,
    placed_at: noon(),
    goods: most,
    tax: most,
    shipping: most,
  })

  claims = ["a", "b", "c"].map(platform => samples.clicked(platform, most))
  result = run(orders, claims, Windows {}, 10m).statement
  expect (result.total.claimed, result.total.earned, result.real) == (3 * most, most, 2 * most)
}
