// Finds the orders that a claim could be about: the one that it names, or those that fit its time
// and value.
import ./conversions { Conversion }
import ./habits { Habit, extras }
import ./orders { Order }
import ./timeline { Taken, Timeline }

// For each claim, the position of the order that it names, or none if it names none of these.
pub fn by_reference(orders: [Order], conversions: [Conversion]) -> List<Size?> {
  claim result.size == conversions.size

  // Only the order that a claim names is found for it.
  claim every i in 0..conversions.size {
    if result[i] is some(at) {
      at < orders.size and conversions[i].reference == orders[at].reference
    }
  }

  // That order is found whenever there is one.
  claim every i in 0..conversions.size {
    if result[i] is none {
      every order in orders { conversions[i].reference != order.reference }
    }
  }

  var positions = Map<Text, Size>()
  for at, order in orders {
    invariant every reference, i in positions { i < at and orders[i].reference == reference }
    invariant every i in 0..at { positions.has(orders[i].reference) }

    positions[order.reference] = at
  }

  conversions.map(conversion => positions.get(try conversion.reference))
}

// Whether a claim has exactly the order's value with this habit, and is within the tolerance of it.
pub spec fn fits_order_spec(
  conversion: Conversion,
  order: Order,
  habit: Habit,
  tolerance: Duration,
) -> Bool {
  gap = order.placed_at.micros() - conversion.converted_at.micros()
  conversion.value == order.goods + extras(habit, order)
    and -tolerance.micros() <= gap <= tolerance.micros()
}

// The same test as fits_order_spec, for the program to run. They're kept apart so that one slip
// can't change both.
pub fn fits_order(conversion: Conversion, order: Order, habit: Habit, tolerance: Duration) -> Bool {
  claim result == fits_order_spec(conversion, order, habit, tolerance)

  habit.value_of(order) == conversion.value and time_apart(conversion, order) <= tolerance
}

pub fn time_apart(conversion: Conversion, order: Order) -> Duration {
  (order.placed_at - conversion.converted_at).abs()
}

// Searches the orders by time and value.
pub type Finder {
  pub readonly orders: [Order],
  pub readonly timelines: List<Timeline>,  // one for each habit
  pub readonly tolerance: Duration,
}

pub fn Finder.new(orders: [Order], tolerance: Duration) -> Finder {
  Finder { orders, timelines: Habit.all.map(habit => Timeline(orders, habit)), tolerance }
}

// The position of the nearest order that fits a claim and isn't taken.
pub fn Finder.nearest_untaken(
  self,
  conversion: Conversion,
  habit: Habit,
  edit taken: Taken,
) -> Size? {
  at = try @timelines[Int(habit)].nearest(conversion.value, conversion.converted_at, edit taken)
  if fits_order(conversion, @orders[at], habit, @tolerance) { at } else { none }
}

pub fn Finder.nearest_of_all(self, conversion: Conversion, habit: Habit) -> Size? {
  var taken = Taken.empty()
  @nearest_untaken(conversion, habit, edit taken)
}

pub spec fn Finder.is_indexed(self) -> Bool {
  @timelines.size == Habit.all.size
    and every habit: Habit { @timelines[Int(habit)].is_of(@orders, habit) }
}

// Whether `named` is the position of the order that a claim names, or none if it names no order.
pub spec fn Finder.is_reference_lookup(self, conversion: Conversion, named: Size?) -> Bool {
  match named {
    some(at) => at < @orders.size and conversion.reference == @orders[at].reference
    none => every order in @orders { conversion.reference != order.reference }
  }
}
