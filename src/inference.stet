// Infers each platform's habit on tax and shipping, from the orders that its claims fit.
import ./conversions { Conversion }
import ./fitting { Finder, fits_order_spec, time_apart }
import ./habits { Habits, Habit, extras }
import ./orders { Order }

// A claim that names no order counts too, since some platforms never send a reference.
pub fn infer_habits(finder: Finder, conversions: [Conversion], named: [Size?]) -> Habits {
  proved require finder.is_indexed()
  proved require named.size == conversions.size
  proved require every i, conversion in conversions {
    finder.is_reference_lookup(conversion, named[i])
  }

  claim if have_own_references(finder.orders) { is_tally(finder, result, conversions) }

  var habits = Habits.empty()
  for i, conversion in conversions {
    invariant if have_own_references(finder.orders) { is_tally(finder, habits, conversions[..i]) }

    habits.observe(conversion.platform, habit => distance(finder, conversion, named[i], habit))
  }

  habits
}

// How far a claim is from its order with this habit, or none if it doesn't fit the habit.
fn distance(finder: Finder, conversion: Conversion, named: Size?, habit: Habit) -> Duration? {
  claim if finder.is_indexed()
      and finder.is_reference_lookup(conversion, named)
      and have_own_references(finder.orders) {
    (result is not none) == fits_habit(conversion, finder.orders, habit, finder.tolerance)
  }

  match named {
    some(at) => if habit.value_of(finder.orders[at]) == conversion.value { 0s } else { none }
    none =>
      finder.nearest_of_all(conversion, habit).map(at => time_apart(conversion, finder.orders[at]))
  }
}

pub spec fn have_own_references(orders: [Order]) -> Bool {
  every i, order in orders {
    every j in 0..i { orders[j].reference != order.reference }
  }
}

// Whether no other habit fits more of any platform's claims than its own does.
pub spec fn habits_fit_most_claims(
  habits: Habits,
  orders: [Order],
  conversions: [Conversion],
  tolerance: Duration,
) -> Bool {
  every platform: Text {
    every other: Habit {
      fit_count(orders, conversions, platform, other, tolerance)
        <= fit_count(orders, conversions, platform, habits.of(platform), tolerance)
    }
  }
}

spec fn fit_count(
  orders: [Order],
  conversions: [Conversion],
  platform: Str,
  habit: Habit,
  tolerance: Duration,
) -> Int {
  conversions.count(
    each => each.platform == platform and fits_habit(each, orders, habit, tolerance)
  )
}

// A claim fits a habit if it has the value of the order that it names, at any distance, or if it
// names none and fits any order.
spec fn fits_habit(
  conversion: Conversion,
  orders: [Order],
  habit: Habit,
  tolerance: Duration,
) -> Bool {
  if any order in orders { conversion.reference == order.reference } {
    any order in orders {
      conversion.reference == order.reference
        and conversion.value == order.goods + extras(habit, order)
    }
  } else {
    any order in orders { fits_order_spec(conversion, order, habit, tolerance) }
  }
}

// Whether the evidence counts just those of these claims that fit each habit.
spec fn is_tally(finder: Finder, habits: Habits, conversions: [Conversion]) -> Bool {
  every platform: Text {
    every habit: Habit {
      habits.evidence(platform).fits_of(habit)
        == fit_count(finder.orders, conversions, platform, habit, finder.tolerance)
    }
  }
}
