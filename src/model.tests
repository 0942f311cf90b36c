// A slow, plain version of the rules in README.md and NOTES.md. It shares only the types of its
// inputs with the real code.
import ./conversions { Conversion }
import ./orders { Order }
import ./spending { Spend }

pub data World {
  orders: List<Order>,
  claims: List<Conversion>,
  window_of_a: Duration,
  window_of_others: Duration,
  tolerance: Duration,
  spent: List<Spend> = [],
}

// Those that have claims, in order.
pub fn World.platforms(self) -> List<Text> {
  Set.of(@claims.map(each => each.platform)).keys().sorted()
}

pub fn World.window(self, platform: Str) -> Duration {
  if platform == "a" { @window_of_a } else { @window_of_others }
}

// Maps a platform and the name of a line in the report to its amount. Zeros are left out.
pub type Figures = Map<(Text, Text), i128>

data Paired { conversion: Conversion, order: Order? }

pub fn figures(world: World) -> Figures {
  var all = Figures()
  paired = pair_all(world)
  for each in paired {
    add(edit all, each.conversion, "claimed", each.conversion.value)
    if each.order is none {
      add(edit all, each.conversion, "no_order", -each.conversion.value)
    }
  }

  for order in world.orders {
    claims = paired.filter(each => each.order == order).map(each => each.conversion)
    add_order(edit all, world, order, claims)
  }

  all.retain((_, amount) => amount != 0)
  all
}

// What became of a claim, in the words of the details.
pub data Outcome { conversion: Conversion, paired_with: Text, paired_by: Text, verdict: Text }

pub fn outcomes(world: World) -> List<Outcome> {
  paired = pair_all(world)
  var all = paired.filter(each => each.order is none).map(each => Outcome {
    conversion: each.conversion,
    paired_with: "",
    paired_by: "",
    verdict: "no_order",
  })

  for order in world.orders {
    claims = paired.filter(each => each.order == order).map(each => each.conversion)
    for (conversion, verdict) in judge(world, order, claims) {
      paired_by = if named(world, conversion) is none { "time_and_value" } else { "reference" }
      all.push(Outcome { conversion, paired_with: order.reference, paired_by, verdict })
    }
  }

  all
}

// What one claim or row of spend adds to its campaign.
data Posting {
  platform: Text,
  campaign: Text,
  spend: i128 = 0,
  claimed: i128 = 0,
  earned: i128 = 0,
  earned_alone: i128 = 0,
}

fn postings(world: World) -> List<Posting> {
  var all = world.claims.map(each => Posting { ..empty_posting(each), claimed: each.value })
  for row in world.spent {
    all.push(Posting { platform: row.platform, campaign: row.campaign, spend: row.amount })
  }

  paired = pair_all(world)
  for order in world.orders {
    claims = paired.filter(each => each.order == order).map(each => each.conversion)
    good = judge(world, order, claims).filter(((_, verdict)) => verdict is "earned" | "duplicate")
    earners = good.filter(((_, verdict)) => verdict == "earned")
    for rank, (each, _) in earners {
      earned = dealt(after_refunds(order), earners.size, rank)
      is_alone = good.all(((other, _)) => other.platform == each.platform)
      earned_alone = if is_alone { earned } else { 0 }
      all.push(Posting { ..empty_posting(each), earned, earned_alone })
    }
  }

  all
}

fn empty_posting(conversion: Conversion) -> Posting {
  Posting { platform: conversion.platform, campaign: conversion.campaign.value }
}

// A line under Return on spend. A campaign's label is indented.
pub data ReturnLine { label: Text, spend: i128, claimed: i128, earned: i128, earned_alone: i128 }

// The lines in order, with a fee of this many hundredths of a percent.
pub fn return_lines(world: World, rate: Int) -> List<ReturnLine> {
  all = postings(world)
  total = return_line("Total", raised(spend_of(all), rate), all)
  platforms = all.group_by(each => each.platform)
  var lines = List<ReturnLine>()
  for platform in lines_by_name(platforms, total.spend, rate) {
    lines.push(platform)
    campaigns = platforms[platform.label].group_by(each => "  {each.campaign}")
    if campaigns.keys() == ["  (no campaign)"] { continue }

    // They're in the order of their spend before the fee.
    by_name = lines_by_name(campaigns, platform.spend, rate)
    lines.append(by_name.sorted_by(line => -spend_of(campaigns[line.label])))
  }

  lines + [total]
}

// A line for each group, with a fee that brings their spends to this total.
fn lines_by_name(groups: Map<Text, List<Posting>>, total: i128, rate: Int) -> List<ReturnLine> {
  labels = groups.keys().sorted()
  costs = raised_to(total, labels.map(label => spend_of(groups[label])), rate)
  List.filled_by(labels.size, at => return_line(labels[at], costs[at], groups[labels[at]]))
}

fn return_line(label: Str, spend: i128, group: [Posting]) -> ReturnLine {
  ReturnLine {
    label,
    spend,
    claimed: group.sum(each => each.claimed),
    earned: group.sum(each => each.earned),
    earned_alone: group.sum(each => each.earned_alone),
  }
}

fn spend_of(group: [Posting]) -> i128 { group.sum(each => each.spend) }

// The time from click to order of each of a platform's paired claims that has a click.
pub fn lags(world: World, platform: Str) -> List<Duration> {
  pair_all(world)
    .filter(each => each.conversion.platform == platform)
    .filter_map(each => (try each.order).placed_at - (try each.conversion.clicked_at))
}

fn add(edit all: Figures, conversion: Conversion, line: Str, amount: i128) {
  all.get_or_insert((conversion.platform, line), 0) += amount
}

// The verdict on each of an order's claims, latest click first.
fn judge(world: World, order: Order, claims: [Conversion]) -> List<(Conversion, Text)> {
  var verdicts = List<(Conversion, Text)>(), have_earned = Set<Text>()
  for each in claims.sorted_by(
    c => (
      -click_micros(c),
      c.converted_at,
      c.value,
      c.platform[..],
      "{c.reference else ""}",
      c.campaign.value[..],
    )
  ) {
    click = each.clicked_at else {
      verdicts.push((each, "no_click"))
      continue
    }

    if order.placed_at < click or order.placed_at > click + world.window(each.platform) {
      verdicts.push((each, "outside_window"))
    } else if have_earned.has(each.platform) {
      verdicts.push((each, "duplicate"))
    } else {
      verdicts.push((each, "earned"))
      have_earned.add(each.platform)
    }
  }

  verdicts
}

fn add_order(edit all: Figures, world: World, order: Order, claims: [Conversion]) {
  var earners = List<Conversion>()
  for (each, verdict) in judge(world, order, claims) {
    match verdict {
      "earned" => earners.push(each)
      "duplicate" => add(edit all, each, "duplicates", -each.value)
      else => add(edit all, each, verdict, -each.value)
    }
  }

  for rank, each in earners {
    expected = values(order)[habit(world, each.platform)]
    goods = dealt(order.goods, earners.size, rank)
    kept = dealt(after_refunds(order), earners.size, rank)
    add(edit all, each, "overstated", min(expected - each.value, 0))
    add(edit all, each, "understated", max(expected - each.value, 0))
    add(edit all, each, "tax_and_shipping", order.goods - expected)
    add(edit all, each, "shared", goods - order.goods)
    add(edit all, each, "refunds", kept - goods)
    add(edit all, each, "earned", kept)
  }
}

pub fn after_refunds(order: Order) -> i128 {
  if order.goods == 0 { return 0 }
  max(order.goods * (order.goods + order.tax - order.refunded) / (order.goods + order.tax), 0)
}

// What one player gets when the cents are dealt like cards.
fn dealt(cents: i128, players: Int, player: Int) -> i128 {
  cents / players + if player < cents % players { 1 } else { 0 }
}

fn click_micros(conversion: Conversion) -> Int {
  conversion.clicked_at.map(click => click.micros()) else -1
}

fn values(order: Order) -> [i128; 4] {
  goods = order.goods
  [goods, goods + order.tax, goods + order.shipping, goods + order.tax + order.shipping]
}

fn named(world: World, conversion: Conversion) -> Order? {
  world.orders.first_where(order => conversion.reference == order.reference)
}

// The orders that fit a claim's time and value, nearest first.
fn candidates(world: World, conversion: Conversion, habit_at: Int) -> List<Order> {
  time = conversion.converted_at
  world.orders
    .filter(order => values(order)[habit_at] == conversion.value)
    .filter(order => time - world.tolerance <= order.placed_at <= time + world.tolerance)
    .sorted_by(order => ((order.placed_at - time).abs(), order.placed_at, order.reference[..]))
}

// How many of a platform's claims fit the goods alone, with tax, with shipping and with both.
pub fn votes(world: World, platform: Str) -> List<Int> {
  claims = world.claims.filter(each => each.platform == platform)
  [0, 1, 2, 3].map(at => claims.count(each => match named(world, each) {
    some(order) => values(order)[at] == each.value
    none => not candidates(world, each, at).is_empty()
  }))
}

fn habit(world: World, platform: Str) -> Int {
  counts = votes(world, platform)
  leaders = [0, 1, 2, 3].filter(at => counts[at] == counts.max())
  leaders.sorted_by(at => total_distance(world, platform, at))[0]
}

// The microseconds from each claim that names no order to the nearest order that fits it.
fn total_distance(world: World, platform: Str, habit_at: Int) -> i128 {
  var total: i128 = 0
  for each in world.claims {
    if each.platform != platform or named(world, each) is not none { continue }
    fitting = candidates(world, each, habit_at)
    nearest = fitting.first() else continue
    total += (nearest.placed_at - each.converted_at).abs().micros()
  }

  total
}

fn pair_all(world: World) -> List<Paired> {
  var paired = List<Paired>()
  in_turn = world.claims.sorted_by(
    c => (
      named(world, c) is none,
      c.converted_at,
      c.value,
      c.clicked_at is none,
      click_micros(c),
      "{c.reference else ""}",
      c.campaign.value[..],
    )
  )

  for conversion in in_turn {
    order = named(world, conversion) else by_time_and_value(world, conversion, paired)
    paired.push(Paired { conversion, order })
  }

  paired
}

fn by_time_and_value(world: World, new: Conversion, paired: [Paired]) -> Order? {
  fitting = candidates(world, new, habit(world, new.platform))
  earlier =
    paired.filter(each => each.conversion.platform == new.platform and each.order is not none)
  alike = earlier.filter(each => each.conversion.value == new.value)
  same_reference =
    alike.filter(each => new.reference is not none and each.conversion.reference == new.reference)
  same_click = alike.filter(
    each => new.clicked_at is not none and each.conversion.clicked_at == new.clicked_at
  )

  unclaimed = fitting.filter(order => not earlier.any(each => each.order == order))
  repeated = repeated_order(fitting, same_reference) else repeated_order(fitting, same_click)
  original = repeated else return unclaimed.first() else fitting.first()
  gap = (original.placed_at - new.converted_at).abs()
  unclaimed.first_where(order => (order.placed_at - new.converted_at).abs() < gap) else original
}

// The nearest order that fits and that one of these claims has. Of several that were placed at
// once, it's the last to have been paired.
fn repeated_order(fitting: [Order], originals: [Paired]) -> Order? {
  theirs = originals.filter_map(each => each.order).filter(order => fitting.has(order))
  nearest = try fitting.first_where(order => theirs.has(order))
  theirs.last_where(order => order.placed_at == nearest.placed_at)
}

// A spend with a fee of this many hundredths of a percent, to the nearest cent.
fn raised(spend: i128, rate: Int) -> i128 {
  exact = spend * (10_000 + rate)
  exact / 10_000 + if exact % 10_000 >= 5000 { 1 } else { 0 }
}

// The spends, which are in order of name, with a fee that brings them to this total. Each starts at
// its nearest cent. While they don't add up, the one that rounding moved furthest goes back a cent.
fn raised_to(total: i128, spends: [i128], rate: Int) -> List<i128> {
  var shown = spends.map(spend => raised(spend, rate))
  while shown.sum() != total {
    gains = List.filled_by(shown.size, at => shown[at] * 10_000 - spends[at] * (10_000 + rate))
    if shown.sum() < total {
      shown[gains.find_where(gain => gain == gains.min()) else panic("one lost the most")] += 1
    } else {
      shown[gains.find_last_where(gain => gain == gains.max()) else panic("one gained most")] -= 1
    }
  }

  shown
}
