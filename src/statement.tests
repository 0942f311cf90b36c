import ./samples { clicked, order }
import ./windows { Windows }

test "real revenue is what the platforms earned, and the orders that none of them did" {
  orders = [Order { ..order("a", 100), refunded: 20 }, order("b", 500), order("c", 7)]
  claims = [clicked("x", 100), clicked("y", 100), clicked("x", 500, lag: 999h), clicked("y", 3)]
  statement = of(ledger.build(orders, claims, [0, 0, 1, none], Windows {}), Habits.empty())
  expect statement.by_platform.map((name, column) => "{name} {column.claimed} {column.earned}")
    == ["x 600 40", "y 103 40"]
  expect (statement.total.earned, statement.unearned, statement.real) == (80, 507, 587)
}
