import ./conversions { Conversion }
import ./samples { clicked, order }
import ./windows { Windows }

test "each claim is counted by how it was paired, and by its lag" {
  claims = [
    Conversion { ..clicked("x", 100, lag: 200h), reference: "a" },
    Conversion { ..clicked("x", 100, lag: 1h), reference: "unknown" },
    clicked("x", 100, lag: 3h),
    clicked("x", 100, lag: 0s),
    clicked("x", 100, lag: -1s),
    Conversion { ..clicked("x", 100), clicked_at: none },
    clicked("x", 100, lag: 900h),
    clicked("y", 100),
  ]

  all = by_platform(
    ledger.build([order("a", 100)], claims, [0, 0, 0, 0, 0, 0, none, none], Windows {})
  )
  expect all["x"] is Statistics {
    by_reference: 1,
    by_time_and_value: 5,
    no_order: 1,
    too_late: 1,
    before_click: 1,
    ..,
  }

  expect (all["x"].median_lag(), all["x"].longest_lag()) == (1h, 200h)
  expect all["y"] == Statistics { no_order: 1 }
  expect all["y"].median_lag() is none
}
