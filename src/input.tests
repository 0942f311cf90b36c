const order_header = "order_ref,placed_at,subtotal,tax,shipping,refunded\n"

// Returns why these rows of orders are refused.
fn order_problem(rows: Str) -> Text {
  _ = parse_orders(order_header + rows) catch e { return "{e.line}: {e.reason}" }
  "accepted"
}

test "columns are found by name, whatever their order, case and company" {
  text = "\u{feff}Refunded, Order_Ref ,note,shipping,tax,subtotal,placed_at\r\n"
    + "1.5,#1001,\"a, b\",,2.00, 10 ,1970-01-01T02:00:00+01:00\r\n"
  expect parse_orders(text) == [
    Order {
      reference: "1001",
      placed_at: Moment.epoch() + 1h,
      goods: 1000,
      tax: 200,
      refunded: 150,
    },
  ]
}

test "a header alone has no orders, and a missing column is named" {
  expect parse_orders(order_header).is_empty()
  expect parse_orders("order_ref,placed_at,subtotal,taxes,shipping,refunds\n") fails BadInput {
    line: 1,
    reason: "the header lacks tax, refunded",
  }

  expect parse_orders("") fails BadInput { line: 1, .. }
}

test "an order that can't be understood is refused, with its line" {
  expect order_problem("#,2026-11-03T14:05:00Z,1,,,") == "2: order_ref is empty"
  expect order_problem("1,{each("2026-11-03T14:05:00", "2026-02-30T14:05:00Z", "")},1,,,")
    == "2: placed_at must be a time with its offset, like 2026-11-03T14:05:00Z"
  expect order_problem("1,2026-11-03T14:05:00Z,{each("", "-1", "1.005")},,,")
    == "2: subtotal must be an amount in whole cents, 0 or more, like 1234.50"
  expect order_problem("1,2026-11-03T14:05:00Z,1,n/a,,").starts_with("2: tax must be an amount")
  expect order_problem("1,2026-11-03T14:05:00Z,1").starts_with("2: ")
}

test "an order can't be listed twice" {
  expect order_problem("7,2026-11-03T14:05:00Z,1,,,\n\n#7,2026-11-04T14:05:00Z,2,,,")
    == "4: order_ref is the same as on line 2"
}

test "a refund may be all that was paid, and no more" {
  expect order_problem("1,2026-11-03T14:05:00Z,10,2,1,13") == "accepted"
  expect order_problem("1,2026-11-03T14:05:00Z,10,2,1,13.01")
    == "2: refunded is more than subtotal, tax and shipping together"
}
