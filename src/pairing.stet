// Finds the order that each claim is about.
import ./basis { Bases, Basis, extras }
import ./conversions { Conversion }
import ./orders { Order }
import ./repeats { Repeats, clues }
import ./timeline { Taken, Timeline, micros_apart }

// For each claim, the position of its order, or none if it has no order.
pub type Pairs = List<Size?>

pub data Pairing { pairs: Pairs, bases: Bases }

pub fn pair(orders: [Order], conversions: [Conversion], tolerance: Duration) -> Pairing {
  claim result.pairs.size == conversions.size

  // A claim that names one of the orders is paired with it.
  claim every i in 0..conversions.size {
    if orders.any(order => conversions[i].reference == order.reference) {
      result.pairs[i] is some(at) and conversions[i].reference == orders[at].reference
    }
  }

  // Any other is paired only with an order that fits its time and value.
  claim every i in 0..conversions.size {
    if result.pairs[i] is some(at) and conversions[i].reference != orders[at].reference {
      fits_order_spec(
        conversions[i],
        orders[at],
        result.bases.of(conversions[i].platform),
        tolerance,
      )
    }
  }

  // It passes over a nearer order that fits only if its platform has already claimed that one, by
  // naming it or in a claim that's no later.
  claim every i, conversion in conversions {
    if result.pairs[i] is some(at) and conversion.reference != orders[at].reference {
      every other, order in orders {
        if is_strictly_nearer(conversion, order, orders[at], result.bases.of(conversion.platform)) {
          any j, earlier in conversions {
            result.pairs[j] == other
              and earlier.platform == conversion.platform
              and (earlier.reference == order.reference
                or earlier.converted_at <= conversion.converted_at)
          }
        }
      }
    }
  }

  // Each platform's basis is one that fits the most of its claims.
  claim if have_own_references(orders) {
    bases_fit_most_claims(result.bases, orders, conversions, tolerance)
  }

  named = by_reference(orders, conversions)
  finder = Finder { orders, timelines: Basis.all.map(basis => Timeline(orders, basis)), tolerance }
  bases = finder.infer_bases(conversions, named)
  pairs = finder.pair_in_turn(conversions, named, bases)
  Pairing { pairs, bases }
}

// Whether a claim has exactly the order's value on this basis, and is within the tolerance of it.
pub spec fn fits_order_spec(
  conversion: Conversion,
  order: Order,
  basis: Basis,
  tolerance: Duration,
) -> Bool {
  gap = order.placed_at.micros() - conversion.converted_at.micros()
  conversion.value == order.goods + extras(basis, order)
    and -tolerance.micros() <= gap <= tolerance.micros()
}

// Whether an order has a claim's value on this basis, and is strictly nearer than the chosen one.
pub spec fn is_strictly_nearer(
  conversion: Conversion,
  order: Order,
  chosen: Order,
  basis: Basis,
) -> Bool {
  time = conversion.converted_at
  conversion.value == order.goods + extras(basis, order)
    and micros_apart(order.placed_at, time) < micros_apart(chosen.placed_at, time)
}

pub spec fn have_own_references(orders: [Order]) -> Bool {
  every i, order in orders {
    every j in 0..i { orders[j].reference != order.reference }
  }
}

// Whether no other basis fits more of any platform's claims than its own does.
pub spec fn bases_fit_most_claims(
  bases: Bases,
  orders: [Order],
  conversions: [Conversion],
  tolerance: Duration,
) -> Bool {
  every platform: Text {
    every other: Basis {
      fit_count(orders, conversions, platform, other, tolerance)
        <= fit_count(orders, conversions, platform, bases.of(platform), tolerance)
    }
  }
}

spec fn fit_count(
  orders: [Order],
  conversions: [Conversion],
  platform: Str,
  basis: Basis,
  tolerance: Duration,
) -> Int {
  conversions.count(
    each => each.platform == platform and fits_basis(each, orders, basis, tolerance)
  )
}

// A claim fits a basis if it has the value of the order that it names, at any distance, or if it
// names none and fits any order.
spec fn fits_basis(
  conversion: Conversion,
  orders: [Order],
  basis: Basis,
  tolerance: Duration,
) -> Bool {
  if any order in orders { conversion.reference == order.reference } {
    any order in orders {
      conversion.reference == order.reference
        and conversion.value == order.goods + extras(basis, order)
    }
  } else {
    any order in orders { fits_order_spec(conversion, order, basis, tolerance) }
  }
}

// The same test as fits_order_spec, for the program to run. They're kept apart so that one slip
// can't change both.
fn fits_order(conversion: Conversion, order: Order, basis: Basis, tolerance: Duration) -> Bool {
  claim result == fits_order_spec(conversion, order, basis, tolerance)

  basis.value_of(order) == conversion.value and time_apart(conversion, order) <= tolerance
}

fn time_apart(conversion: Conversion, order: Order) -> Duration {
  (order.placed_at - conversion.converted_at).abs()
}

fn by_reference(orders: [Order], conversions: [Conversion]) -> Pairs {
  claim result.size == conversions.size

  // A claim is paired only with the order that it names.
  claim every i in 0..conversions.size {
    if result[i] is some(at) {
      at < orders.size and conversions[i].reference == orders[at].reference
    }
  }

  // A claim that names one of the orders is always paired.
  claim every i in 0..conversions.size {
    if result[i] is none {
      every order in orders { conversions[i].reference != order.reference }
    }
  }

  var positions = Map<Text, Size>()
  for at, order in orders {
    invariant every reference, i in positions { i < at and orders[i].reference == reference }
    invariant every i in 0..at { positions.has(orders[i].reference) }

    positions[order.reference] = at
  }

  conversions.map(conversion => positions.get(try conversion.reference))
}

// `timelines` has one for each basis.
data Finder { orders: [Order], timelines: List<Timeline>, tolerance: Duration }

spec fn Finder.is_indexed(self) -> Bool {
  @timelines.size == Basis.all.size
    and every basis: Basis { @timelines[Int(basis)].is_of(@orders, basis) }
}

// The orders that one platform's claims have been paired with so far.
data History { taken: Taken = Taken.empty(), repeats: Repeats = Repeats.empty() }

// A claim that names no order counts too, since some platforms never send a reference.
fn Finder.infer_bases(self, conversions: [Conversion], named: [Size?]) -> Bases {
  proved require @is_indexed()
  proved require named.size == conversions.size
  proved require every i, conversion in conversions { @is_reference_lookup(conversion, named[i]) }
  claim if have_own_references(@orders) { @is_tally(result, conversions) }

  var bases = Bases.empty()
  for i, conversion in conversions {
    invariant if have_own_references(@orders) { @is_tally(bases, conversions[..i]) }

    bases.observe(conversion.platform, basis => @distance(conversion, named[i], basis))
  }

  bases
}

spec fn Finder.is_tally(self, bases: Bases, conversions: [Conversion]) -> Bool {
  every platform: Text {
    every basis: Basis {
      bases.evidence(platform).fits_of(basis)
        == fit_count(@orders, conversions, platform, basis, @tolerance)
    }
  }
}

// Whether `named` is the position of the order that a claim names, or none if it names no order.
spec fn Finder.is_reference_lookup(self, conversion: Conversion, named: Size?) -> Bool {
  match named {
    some(at) => at < @orders.size and conversion.reference == @orders[at].reference
    none => every order in @orders { conversion.reference != order.reference }
  }
}

// How far a claim is from its order on this basis, or none if it doesn't fit the basis.
fn Finder.distance(self, conversion: Conversion, named: Size?, basis: Basis) -> Duration? {
  claim if @is_indexed()
      and @is_reference_lookup(conversion, named)
      and have_own_references(@orders) {
    (result is not none) == fits_basis(conversion, @orders, basis, @tolerance)
  }

  match named {
    some(at) => if basis.value_of(@orders[at]) == conversion.value { 0s } else { none }
    none => @nearest_of_all(conversion, basis).map(at => time_apart(conversion, @orders[at]))
  }
}

// A claim that names an order keeps it, but takes a turn too, so that later claims know of it.
fn Finder.pair_in_turn(self, conversions: [Conversion], named: [Size?], bases: Bases) -> Pairs {
  require named.size == conversions.size
  proved require @is_indexed()
  claim result.size == named.size
  claim every i in 0..named.size { @may_pair(conversions[i], named[i], bases, result[i]) }
  claim every i in 0..named.size { @passes_over_none(conversions, named, bases, result, i) }

  var pairs = copy named, histories = Map<Text, History>()
  turns = pairing_order(conversions, named)
  for turn, i in turns {
    invariant pairs.size == named.size
    invariant every j in 0..named.size { @may_pair(conversions[j], named[j], bases, pairs[j]) }
    invariant every j in 0..named.size { pairs[j] == named[j] or turns[..turn].has(j) }
    invariant every j in 0..named.size { @passes_over_none(conversions, named, bases, pairs, j) }

    // An order is marked as taken only if one of that platform's claims has it.
    invariant every platform, known in histories {
      every position in 0..@orders.size {
        if @timelines[Int(bases.of(platform))].is_taken(position, known.taken) {
          any j, earlier in conversions { pairs[j] == position and earlier.platform == platform }
        }
      }
    }

    conversion = conversions[i]
    basis = bases.of(conversion.platform)
    edit history = histories.get_or_insert_by(conversion.platform, () => History {})
    at = named[i] else @choose_order(conversion, basis, edit history) else continue
    pairs[i] = at
    @timelines[Int(basis)].mark_taken(at, edit history.taken)

    // A claim may name an order of another value, which its repeats wouldn't fit.
    if basis.value_of(@orders[at]) == conversion.value {
      history.repeats.remember(conversion, @orders[at].placed_at, at)
    }
  }

  pairs
}

spec fn Finder.may_pair(
  self,
  conversion: Conversion,
  named: Size?,
  bases: Bases,
  paired: Size?,
) -> Bool {
  if paired == named { return true }
  named is none
    and paired is some(at)
    and at < @orders.size
    and fits_order(conversion, @orders[at], bases.of(conversion.platform), @tolerance)
}

// Whether claim i has passed over no nearer order that was still unclaimed.
spec fn Finder.passes_over_none(
  self,
  conversions: [Conversion],
  named: [Size?],
  bases: Bases,
  pairs: [Size?],
  i: Int,
) -> Bool {
  conversion = conversions[i]
  if named[i] is not none { return true }
  at = pairs[i] else return true
  every other, order in @orders {
    if is_strictly_nearer(conversion, order, @orders[at], bases.of(conversion.platform)) {
      any j, earlier in conversions {
        pairs[j] == other
          and earlier.platform == conversion.platform
          and (named[j] == other or earlier.converted_at <= conversion.converted_at)
      }
    }
  }
}

// The claims that name an order go first, and then the earliest.
fn pairing_order(conversions: [Conversion], named: [Size?]) -> List<Int> {
  require named.size == conversions.size
  claim every i in result { 0 <= i < conversions.size }
  claim every turn, i in result {
    every j in result[..turn] {
      j != i
        and (named[j] is not none or conversions[j].converted_at <= conversions[i].converted_at)
    }
  }

  List
    .filled_by(conversions.size, i => i)
    .sorted_by(i => (named[i] is none, conversions[i].sort_key()))
}

// Two customers can pay the same price at nearly the same time, so a claim gets an order of its
// own where there is one, unless it repeats an earlier claim whose order is at least as near. A
// clue alone doesn't settle that, since it may be a placeholder or a rounded click time.
fn Finder.choose_order(self, conversion: Conversion, basis: Basis, edit history: History) -> Size? {
  proved require @is_indexed()
  claim if result is some(at) {
    at < @orders.size and fits_order(conversion, @orders[at], basis, @tolerance)
  }

  claim if result is some(at) {
    every other, order in @orders {
      if is_strictly_nearer(conversion, order, @orders[at], basis) {
        @timelines[Int(basis)].is_taken(other, (old history).taken)
      }
    }
  }

  claim every position: Int {
    @timelines[Int(basis)].is_taken(position, history.taken)
      == @timelines[Int(basis)].is_taken(position, (old history).taken)
  }

  repeated = @repeated_order(conversion, basis, history)
  unclaimed = @nearest_untaken(conversion, basis, edit history.taken) else {
    return repeated else @nearest_of_all(conversion, basis)
  }

  original = repeated else return unclaimed
  is_nearer = time_apart(conversion, @orders[unclaimed]) < time_apart(conversion, @orders[original])
  if is_nearer { unclaimed } else { original }
}

// The order of an earlier claim that this one looks like a repeat of, if it fits this one too.
fn Finder.repeated_order(self, conversion: Conversion, basis: Basis, history: History) -> Size? {
  for clue in clues(conversion) {
    at = history.repeats.nearest_with(clue, conversion.converted_at) else continue
    if fits_order(conversion, @orders[at], basis, @tolerance) { return at }
  }

  none
}

fn Finder.nearest_untaken(self, conversion: Conversion, basis: Basis, edit taken: Taken) -> Size? {
  at = try @timelines[Int(basis)].nearest(conversion.value, conversion.converted_at, edit taken)
  if fits_order(conversion, @orders[at], basis, @tolerance) { at } else { none }
}

fn Finder.nearest_of_all(self, conversion: Conversion, basis: Basis) -> Size? {
  var taken = Taken.empty()
  @nearest_untaken(conversion, basis, edit taken)
}
