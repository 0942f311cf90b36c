import ./samples { clicked, noon, order }

fn outcomes(sold: Order, conversions: [Conversion], windows: Windows = Windows {}) -> Text {
  settle(sold, conversions, windows).entries
    .map(entry => {
      outcome = if entry.verdict is :earned(share) { "{share.credit}" } else { "{entry.verdict}" }
      "{entry.conversion.platform} {outcome}"
    })
    .join(", ")
}

test "platforms share equally, and the odd cents go to the latest clicks" {
  claims = [clicked("a", 5, lag: 3h), clicked("b", 1001, lag: 1h), clicked("c", 9999, lag: 2h)]
  expect outcomes(order("1", 1001), claims) == "b 334, c 334, a 333"
  expect outcomes(order("1", 1), [clicked("b", 1), clicked("a", 1)]) == "a 1, b 0"
}

test "a refund comes out of the credit, down to nothing" {
  claims = [clicked("a", 1000), clicked("b", 1000)]
  expect outcomes(Order { ..order("1", 1000), refunded: 401 }, claims) == "a 300, b 299"
  expect outcomes(Order { ..order("1", 1000), tax: 200, refunded: 1200 }, claims) == "a 0, b 0"
}

test "the window includes both of its ends, and nothing else" {
  expect outcomes(order("1", 100), [clicked("a", 100, lag: each(0s, 168h))]) == "a 100"
  expect outcomes(order("1", 100), [clicked("a", 100, lag: each(-1us, 168h + 1us, -900_000h))])
    == "a outside_window"
  expect outcomes(order("1", 100), [Conversion { ..clicked("a", 100), clicked_at: none }])
    == "a no_click"
}

test "the window runs to the order, whenever the platform says that the sale was" {
  backdated = Conversion { ..clicked("a", 100, lag: 200h), converted_at: noon() - 200h }
  expect outcomes(order("1", 100), [backdated]) == "a outside_window"
}

test "a platform with a window of its own is judged by it" {
  windows = Windows { general: 24h, by_platform: Map.of_pairs([("a", 720h)]) }
  claims = [clicked("a", 100, lag: 25h), clicked("b", 100, lag: 25h)]
  expect outcomes(order("1", 100), claims, windows) == "a 100, b outside_window"
}

test "repeating a claim doesn't win a larger share" {
  claims = [clicked("a", 100), clicked("a", 100, lag: 2h), clicked("b", 100)]
  expect outcomes(order("1", 100), claims) == "a 50, b 50, a duplicate"
}

test "a claim that's out of time doesn't make a good one a duplicate" {
  claims = [clicked("a", 100, lag: -1h), clicked("a", 100)]
  expect outcomes(order("1", 100), claims) == "a 100, a outside_window"
}
