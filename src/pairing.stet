// Finds the order that each claim is about.
import ./conversions { Conversion }
import ./orders { Order }

// For each claim, the position of its order, or none if it has no order.
pub type Pairs = List<Size?>

pub fn by_reference(orders: [Order], conversions: [Conversion]) -> Pairs {
  claim result.size == conversions.size

  // A claim is paired only with the order that it names.
  claim every i in 0..conversions.size {
    if result[i] is some(at) {
      at < orders.size and conversions[i].reference == orders[at].reference
    }
  }

  // A claim that names one of the orders is always paired.
  claim every i in 0..conversions.size {
    if result[i] is none {
      every order in orders { conversions[i].reference != order.reference }
    }
  }

  var positions = Map<Text, Size>()
  for at, order in orders {
    invariant every reference, i in positions { i < at and orders[i].reference == reference }
    invariant every i in 0..at { positions.has(orders[i].reference) }

    positions[order.reference] = at
  }

  conversions.map(conversion => positions.get(try conversion.reference))
}
