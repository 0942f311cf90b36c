import ./samples { clicked, order }

test "each claim goes under its order, or among the orphans" {
  orders = [order("a", 100), order("b", 200)]
  claims = [clicked("x", 1), clicked("y", 2), clicked("z", 3)]
  ledger = build(orders, claims, [1, none, 1], Windows {})
  expect ledger.sales.map(sale => sale.entries.map(entry => entry.conversion))
    == [[], [claims[0], claims[2]]]
  expect ledger.sales[1].entries.map(entry => entry.credit()) == [100, 100]
  expect ledger.orphans == [claims[1]]
}
