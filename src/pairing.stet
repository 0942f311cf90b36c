// Finds the order that each claim is about.
import ./basis { Bases }
import ./conversions { Conversion }
import ./orders { Order }

// For each claim, the position of its order, or none if it has no order.
pub type Pairs = List<Size?>

pub fn by_reference(orders: [Order], conversions: [Conversion]) -> Pairs {
  claim result.size == conversions.size

  // A claim is paired only with the order that it names.
  claim every i in 0..conversions.size {
    if result[i] is some(at) {
      at < orders.size and conversions[i].reference == orders[at].reference
    }
  }

  // A claim that names one of the orders is always paired.
  claim every i in 0..conversions.size {
    if result[i] is none {
      every order in orders { conversions[i].reference != order.reference }
    }
  }

  var positions = Map<Text, Size>()
  for at, order in orders {
    invariant every reference, i in positions { i < at and orders[i].reference == reference }
    invariant every i in 0..at { positions.has(orders[i].reference) }

    positions[order.reference] = at
  }

  conversions.map(conversion => positions.get(try conversion.reference))
}

pub fn infer_bases(orders: [Order], conversions: [Conversion], named: [Size?]) -> Bases {
  var bases = Bases.empty()
  for i, conversion in conversions {
    at = named[i] else continue
    bases.observe(conversion.platform, basis => basis.value_of(orders[at]) == conversion.value)
  }

  bases
}
