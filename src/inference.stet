// Infers whether each platform's values include tax and shipping, from the orders that they fit.
import ./basis { Bases, Basis, extras }
import ./conversions { Conversion }
import ./fitting { Finder, fits_order_spec, time_apart }
import ./orders { Order }

// A claim that names no order counts too, since some platforms never send a reference.
pub fn infer_bases(finder: Finder, conversions: [Conversion], named: [Size?]) -> Bases {
  proved require finder.is_indexed()
  proved require named.size == conversions.size
  proved require every i, conversion in conversions {
    finder.is_reference_lookup(conversion, named[i])
  }

  claim if have_own_references(finder.orders) { is_tally(finder, result, conversions) }

  var bases = Bases.empty()
  for i, conversion in conversions {
    invariant if have_own_references(finder.orders) { is_tally(finder, bases, conversions[..i]) }

    bases.observe(conversion.platform, basis => distance(finder, conversion, named[i], basis))
  }

  bases
}

// How far a claim is from its order on this basis, or none if it doesn't fit the basis.
fn distance(finder: Finder, conversion: Conversion, named: Size?, basis: Basis) -> Duration? {
  claim if finder.is_indexed()
      and finder.is_reference_lookup(conversion, named)
      and have_own_references(finder.orders) {
    (result is not none) == fits_basis(conversion, finder.orders, basis, finder.tolerance)
  }

  match named {
    some(at) => if basis.value_of(finder.orders[at]) == conversion.value { 0s } else { none }
    none =>
      finder.nearest_of_all(conversion, basis).map(at => time_apart(conversion, finder.orders[at]))
  }
}

pub spec fn have_own_references(orders: [Order]) -> Bool {
  every i, order in orders {
    every j in 0..i { orders[j].reference != order.reference }
  }
}

// Whether no other basis fits more of any platform's claims than its own does.
pub spec fn bases_fit_most_claims(
  bases: Bases,
  orders: [Order],
  conversions: [Conversion],
  tolerance: Duration,
) -> Bool {
  every platform: Text {
    every other: Basis {
      fit_count(orders, conversions, platform, other, tolerance)
        <= fit_count(orders, conversions, platform, bases.of(platform), tolerance)
    }
  }
}

spec fn fit_count(
  orders: [Order],
  conversions: [Conversion],
  platform: Str,
  basis: Basis,
  tolerance: Duration,
) -> Int {
  conversions.count(
    each => each.platform == platform and fits_basis(each, orders, basis, tolerance)
  )
}

// A claim fits a basis if it has the value of the order that it names, at any distance, or if it
// names none and fits any order.
spec fn fits_basis(
  conversion: Conversion,
  orders: [Order],
  basis: Basis,
  tolerance: Duration,
) -> Bool {
  if any order in orders { conversion.reference == order.reference } {
    any order in orders {
      conversion.reference == order.reference
        and conversion.value == order.goods + extras(basis, order)
    }
  } else {
    any order in orders { fits_order_spec(conversion, order, basis, tolerance) }
  }
}

// Whether the evidence counts just those of these claims that fit each basis.
spec fn is_tally(finder: Finder, bases: Bases, conversions: [Conversion]) -> Bool {
  every platform: Text {
    every basis: Basis {
      bases.evidence(platform).fits_of(basis)
        == fit_count(finder.orders, conversions, platform, basis, finder.tolerance)
    }
  }
}
