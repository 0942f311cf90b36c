// Decides which order each claim is about.
import ./conversions { Conversion }
import ./fitting { Finder, fits_order, fits_order_spec, time_apart }
import ./habits { Habits, Habit, extras }
import ./inference { habits_fit_most_claims, have_own_references }
import ./orders { Order }
import ./repeats { Repeats, clues }
import ./timeline { Taken, micros_apart }

// For each claim, the position of its order, or none if it has no order.
pub type Pairs = List<Size?>

pub data Pairing { pairs: Pairs, habits: Habits }

pub fn pair(orders: [Order], conversions: [Conversion], tolerance: Duration) -> Pairing {
  claim result.pairs.size == conversions.size

  // A claim that names one of the orders is paired with it.
  claim every i in 0..conversions.size {
    if orders.any(order => conversions[i].reference == order.reference) {
      result.pairs[i] is some(at) and conversions[i].reference == orders[at].reference
    }
  }

  // Any other is paired only with an order that fits its time and value.
  claim every i in 0..conversions.size {
    if result.pairs[i] is some(at) and conversions[i].reference != orders[at].reference {
      fits_order_spec(
        conversions[i],
        orders[at],
        result.habits.of(conversions[i].platform),
        tolerance,
      )
    }
  }

  // It passes over a nearer order that fits only if its platform has already claimed that one, by
  // naming it or in a claim that's no later.
  claim every i, conversion in conversions {
    if result.pairs[i] is some(at) and conversion.reference != orders[at].reference {
      every other, order in orders {
        if is_strictly_nearer(
          conversion,
          order,
          orders[at],
          result.habits.of(conversion.platform),
        ) {
          any j, earlier in conversions {
            result.pairs[j] == other
              and earlier.platform == conversion.platform
              and (earlier.reference == order.reference
                or earlier.converted_at <= conversion.converted_at)
          }
        }
      }
    }
  }

  // Each platform's habit is one that fits the most of its claims.
  claim if have_own_references(orders) {
    habits_fit_most_claims(result.habits, orders, conversions, tolerance)
  }

  named = fitting.by_reference(orders, conversions)
  finder = Finder(orders, tolerance)
  habits = inference.infer_habits(finder, conversions, named)
  pairs = pair_in_turn(finder, conversions, named, habits)
  Pairing { pairs, habits }
}

// The orders that one platform's claims have been paired with so far.
data History { taken: Taken = Taken.empty(), repeats: Repeats = Repeats.empty() }

// A claim that names an order keeps it, but takes a turn too, so that later claims know of it.
fn pair_in_turn(
  finder: Finder,
  conversions: [Conversion],
  named: [Size?],
  habits: Habits,
) -> Pairs {
  require named.size == conversions.size
  proved require finder.is_indexed()
  claim result.size == named.size
  claim every i in 0..named.size {
    may_pair(finder, conversions[i], named[i], habits, result[i])
  }

  claim every i in 0..named.size {
    passes_over_none(finder, conversions, named, habits, result, i)
  }

  var pairs = copy named, histories = Map<Text, History>()
  turns = pairing_order(conversions, named)
  for turn, i in turns {
    invariant pairs.size == named.size
    invariant every j in 0..named.size {
      may_pair(finder, conversions[j], named[j], habits, pairs[j])
    }

    invariant every j in 0..named.size { pairs[j] == named[j] or turns[..turn].has(j) }
    invariant every j in 0..named.size {
      passes_over_none(finder, conversions, named, habits, pairs, j)
    }

    // An order is marked as taken only if one of that platform's claims has it.
    invariant every platform, known in histories {
      every position in 0..finder.orders.size {
        if finder.timelines[Int(habits.of(platform))].is_taken(position, known.taken) {
          any j, earlier in conversions { pairs[j] == position and earlier.platform == platform }
        }
      }
    }

    conversion = conversions[i]
    habit = habits.of(conversion.platform)
    edit history = histories.get_or_insert_by(conversion.platform, () => History {})
    at = named[i] else choose_order(finder, conversion, habit, edit history) else continue
    pairs[i] = at
    finder.timelines[Int(habit)].mark_taken(at, edit history.taken)

    // A claim may name an order of another value, which its repeats wouldn't fit.
    if habit.value_of(finder.orders[at]) == conversion.value {
      history.repeats.remember(conversion, finder.orders[at].placed_at, at)
    }
  }

  pairs
}

// The claims that name an order go first, and then the earliest.
fn pairing_order(conversions: [Conversion], named: [Size?]) -> List<Int> {
  require named.size == conversions.size
  claim every i in result { 0 <= i < conversions.size }
  claim every turn, i in result {
    every j in result[..turn] {
      j != i
        and (named[j] is not none or conversions[j].converted_at <= conversions[i].converted_at)
    }
  }

  List
    .filled_by(conversions.size, i => i)
    .sorted_by(i => (named[i] is none, conversions[i].sort_key()))
}

// Two customers can pay the same price at nearly the same time, so a claim gets an order of its
// own where there is one, unless it repeats an earlier claim whose order is at least as near. A
// clue alone doesn't settle that, since it may be a placeholder or a rounded click time.
fn choose_order(
  finder: Finder,
  conversion: Conversion,
  habit: Habit,
  edit history: History,
) -> Size? {
  proved require finder.is_indexed()
  claim if result is some(at) {
    at < finder.orders.size and fits_order(conversion, finder.orders[at], habit, finder.tolerance)
  }

  claim if result is some(at) {
    every other, order in finder.orders {
      if is_strictly_nearer(conversion, order, finder.orders[at], habit) {
        finder.timelines[Int(habit)].is_taken(other, (old history).taken)
      }
    }
  }

  claim every position: Int {
    finder.timelines[Int(habit)].is_taken(position, history.taken)
      == finder.timelines[Int(habit)].is_taken(position, (old history).taken)
  }

  repeated = repeated_order(finder, conversion, habit, history)
  unclaimed = finder.nearest_untaken(conversion, habit, edit history.taken) else {
    return repeated else finder.nearest_of_all(conversion, habit)
  }

  original = repeated else return unclaimed
  is_nearer = time_apart(conversion, finder.orders[unclaimed])
    < time_apart(conversion, finder.orders[original])
  if is_nearer { unclaimed } else { original }
}

// The order of an earlier claim that this one looks like a repeat of, if it fits this one too.
fn repeated_order(finder: Finder, conversion: Conversion, habit: Habit, history: History) -> Size? {
  for clue in clues(conversion) {
    at = history.repeats.nearest_with(clue, conversion.converted_at) else continue
    if fits_order(conversion, finder.orders[at], habit, finder.tolerance) { return at }
  }

  none
}

// Whether an order has a claim's value with this habit, and is strictly nearer than the chosen one.
pub spec fn is_strictly_nearer(
  conversion: Conversion,
  order: Order,
  chosen: Order,
  habit: Habit,
) -> Bool {
  time = conversion.converted_at
  conversion.value == order.goods + extras(habit, order)
    and micros_apart(order.placed_at, time) < micros_apart(chosen.placed_at, time)
}

// Whether a claim is paired with the order that it names, or else with none or one that fits it.
spec fn may_pair(
  finder: Finder,
  conversion: Conversion,
  named: Size?,
  habits: Habits,
  paired: Size?,
) -> Bool {
  if paired == named { return true }
  named is none
    and paired is some(at)
    and at < finder.orders.size
    and fits_order(conversion, finder.orders[at], habits.of(conversion.platform), finder.tolerance)
}

// Whether claim i has passed over no nearer order that was still unclaimed.
spec fn passes_over_none(
  finder: Finder,
  conversions: [Conversion],
  named: [Size?],
  habits: Habits,
  pairs: [Size?],
  i: Int,
) -> Bool {
  conversion = conversions[i]
  if named[i] is not none { return true }
  at = pairs[i] else return true
  every other, order in finder.orders {
    if is_strictly_nearer(conversion, order, finder.orders[at], habits.of(conversion.platform)) {
      any j, earlier in conversions {
        pairs[j] == other
          and earlier.platform == conversion.platform
          and (named[j] == other or earlier.converted_at <= conversion.converted_at)
      }
    }
  }
}
