// Random shops for the other tests.
import random
import ./conversions { Conversion }
import ./model { World }
import ./money { Amount }
import ./orders { Order }
import ./samples { noon }
import ./spending { Spend }

fn pick(edit rng: random.Rng, amounts: [Amount]) -> Amount { amounts[rng.below(amounts.size)] }

// A few orders and claims, so close in time and value that they compete and tie.
pub fn crowded_world(seed: u64) -> World {
  var rng = random.new(seed), orders = List<Order>(), claims = List<Conversion>()
  for number in 0..rng.below(8) {
    order = Order {
      reference: "{number}",
      placed_at: noon() + rng.below(6) * 1m,
      goods: pick(edit rng, [100, 100, 111]),
      tax: pick(edit rng, [0, 11]),
      shipping: pick(edit rng, [0, 0, 5]),
    }

    paid = order.goods + order.tax + order.shipping
    orders.push(Order { ..order, refunded: pick(edit rng, [0, 0, 0, 33, 100, paid - 3, paid]) })
  }

  for _ in 0..rng.below(20) {
    claims.push(Conversion {
      platform: ["a", "b", "c"][rng.below(3)],
      reference: if rng.below(2) == 0 { none } else { "{rng.below(10)}" },
      clicked_at: if rng.below(6) == 0 { none } else { noon() + (rng.below(8) - 5) * 1m },
      converted_at: noon() + rng.below(8) * 1m,
      value: pick(edit rng, [0, 100, 100, 100, 105, 111, 111, 116]),
    })
  }

  World { orders, claims, window_of_a: 3m, window_of_others: 7m, tolerance: rng.below(4) * 1m }
}

// A crowded world with one platform and one price, so that most claims repeat several others.
pub fn one_price_world(seed: u64) -> World {
  world = crowded_world(seed)
  World {
    ..world,
    orders: world.orders.map(each => samples.order(each.reference, 100, each.placed_at - noon())),
    claims: world.claims.map(each => Conversion { ..each, platform: "x", value: 100 }),
  }
}

// A crowded world on any scale, so that amounts need commas, totals can pass 64 bits, and times run
// to days or fall between seconds.
pub fn varied_world(seed: u64) -> World {
  var world = crowded_world(seed), rng = random.new(seed +% 1)
  price = pick(edit rng, [1, 997, 123_456_789, 70_000_000_000_000_001])
  pace = [1, 61, 1440][rng.below(3)]
  for edit order in world.orders {
    order.placed_at = stretched(order.placed_at, pace)
    order.goods *= price
    order.tax *= price
    order.shipping *= price
    order.refunded *= price
  }

  for edit each in world.claims {
    early = [0s, 0s, 0s, 1us, 17s][rng.below(5)]
    each.clicked_at = each.clicked_at.map(click => stretched(click, pace) - early)
    each.converted_at = stretched(each.converted_at, pace)
    each.value *= price
  }

  world.window_of_a *= pace
  world.window_of_others *= pace
  world.tolerance *= pace
  world
}

fn stretched(moment: Moment, pace: Int) -> Moment { noon() + (moment - noon()) * pace }

const campaigns: List<Text> = ["(no campaign)", "brand", "#1", "winter sale"]

// A varied world with campaigns and spend. Some claims differ only in campaign, some rows of spend
// are identical, and the platform "ab" never claims.
pub fn campaign_world(seed: u64) -> World {
  world = varied_world(seed)
  var rng = random.new(seed +% 2), claims = List<Conversion>(), spent = List<Spend>()
  names = campaigns[..rng.between(1, campaigns.size)]
  for each in world.claims {
    for _ in 0..[1, 1, 2][rng.below(3)] {
      claims.push(Conversion { ..each, campaign: Frozen.of(names[rng.below(names.size)]) })
    }
  }

  for platform in world.platforms() + ["ab"] {
    for _ in 0..rng.between(1, 5) {
      amount = pick(edit rng, [0, 1, 100, 100, 123_456, 0x7fff_ffff_ffff_ffff])
      spent.push(Spend { platform, campaign: names[rng.below(names.size)], amount })
    }
  }

  World { ..world, claims, spent }
}
