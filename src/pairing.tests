import ./samples { clicked, order }

fn naming(reference: Str, conversion: Conversion) -> Conversion {
  Conversion { ..conversion, reference }
}

test "a reference pairs a claim, whatever its time and value" {
  orders = [order("a", 100), order("b", 200, after: 900h)]
  claims = [naming("b", clicked("x", 100)), naming("c", clicked("x", 100)), clicked("x", 100)]
  expect by_reference(orders, claims) == [1, none, none]
}
