import ./samples { noon, order }

type Few = Int where 0 <= it <= 5

test "the nearest order is the one that a plain search finds" (
  placed: List<(Bool, Few)>,
  searches: List<(Bool, Few)>,
) {
  orders = List.filled_by(placed.size, at => {
    order("{at}", if placed[at].0 { 100 } else { 200 }, after: placed[at].1 * 1m)
  })

  timeline = Timeline(orders, :goods_only)
  var taken = Taken.empty(), free = copy orders
  for (is_cheap, minutes) in searches {
    value = if is_cheap { 100 } else { 200 }
    time = noon() + minutes * 1m
    expected = free
      .filter(each => each.goods == value)
      .sorted_by(each => ((each.placed_at - time).abs(), each.placed_at, each.reference[..]))
    found = timeline.nearest(value, time, edit taken)
    expect found.map(at => orders[at]) == expected.first()

    at = found else continue
    timeline.mark_taken(at, edit taken)
    free.retain(each => each != orders[at])
  }
}
