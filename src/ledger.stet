// Puts every claim either under its order, with a verdict, or among those with no order.
import ./conversions { Conversion }
import ./credit { Sale, claims_on, has_true_verdict, is_in_time }
import ./orders { Order }
import ./windows { Windows }

pub data Ledger { sales: List<Sale>, orphans: List<Conversion> }

pub spec fn claimed_on(sale: Sale) -> Int { sale.entries.sum(entry => entry.conversion.value) }

pub spec fn claimed_in(ledger: Ledger) -> Int {
  ledger.sales.sum(sale => claimed_on(sale)) + ledger.orphans.sum(each => each.value)
}

pub spec fn claims_in(ledger: Ledger) -> [Conversion] {
  ledger.sales.flat_map(sale => claims_on(sale)) + ledger.orphans
}

// The claims that were paired with the order at this position, or with none.
pub spec fn paired_with(position: Int?, conversions: [Conversion], pairs: [Size?]) -> [Conversion] {
  range_list(0, min(conversions.size, pairs.size))
    .filter(i => pairs[i] == position)
    .map(i => conversions[i])
}

// The claims on an order are just those that were paired with it.
pub proof fn holds_the_paired(ledger: Ledger, conversions: [Conversion], pairs: [Size?]) {
  require pairs.size == conversions.size
  require every at, sale in ledger.sales {
    is_permutation(claims_on(sale), paired_with(at, conversions, pairs))
  }

  claim every at, sale in ledger.sales {
    every i, conversion in conversions {
      if pairs[i] == at { claims_on(sale).has(conversion) }
    }
  }

  claim every at, sale in ledger.sales {
    every each in claims_on(sale) {
      any i, conversion in conversions { pairs[i] == at and conversion == each }
    }
  }
}

pub fn build(
  orders: [Order],
  conversions: [Conversion],
  pairs: [Size?],
  windows: Windows,
) -> Ledger {
  require pairs.size == conversions.size

  // Each order is there once, and so is each cent that was claimed.
  claim result.sales.map(sale => sale.order) == orders
  claim claimed_in(result) == conversions.sum(each => each.value)

  // Each claim is there once, as it was given, and nothing else is.
  claim is_permutation(claims_in(result), conversions)

  // A claim is judged on the order that it was paired with, and is an orphan only if it has none.
  claim every at, sale in result.sales {
    is_permutation(claims_on(sale), paired_with(at, conversions, pairs))
  }

  claim result.orphans == paired_with(none, conversions, pairs)

  // A claim outside the allowed time after a click earns nothing.
  claim every sale in result.sales {
    every entry in sale.entries {
      if not is_in_time(entry.conversion, sale.order, windows) { entry.credit() == 0 }
    }
  }

  // No claim is turned down for a reason that isn't true of it.
  claim every sale in result.sales {
    every entry in sale.entries { has_true_verdict(entry, sale.order, windows) }
  }

  var by_order = List.filled(orders.size, List<Conversion>()), orphans = List<Conversion>()
  for i, conversion in conversions {
    invariant by_order.sum(group => group.sum(each => each.value)) + orphans.sum(each => each.value)
      == conversions[..i].sum(each => each.value)
    invariant every one: Conversion {
      by_order.sum(group => group.count_of(one)) + orphans.count_of(one)
        == conversions[..i].count_of(one)
    }

    invariant every at, group in by_order { group == paired_with(at, conversions[..i], pairs) }
    invariant orphans == paired_with(none, conversions[..i], pairs)

    if pairs[i] is some(at) { by_order[at].push(conversion) } else { orphans.push(conversion) }
  }

  var sales = List<Sale>()
  for at, order in orders {
    invariant sales.sum(sale => claimed_on(sale))
      == by_order[..at].sum(group => group.sum(each => each.value))
    invariant every one: Conversion {
      sales.flat_map(sale => claims_on(sale)).count_of(one)
        == by_order[..at].sum(group => group.count_of(one))
    }

    sales.push(credit.settle(order, by_order[at], windows))
  }

  Ledger { sales, orphans }
}
