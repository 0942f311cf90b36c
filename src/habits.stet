// A platform's habit is whether its values include tax and shipping. This weighs the evidence for
// each habit, which inference.stet gathers.
import ./money { Cents }
import ./orders { Order }

// What a platform adds to an order's goods. A tie that distance doesn't settle goes to the earlier
// row.
pub table Habit | has_tax: Bool | has_shipping: Bool {
  goods_only    | false         | false
  with_tax      | true          | false
  with_shipping | false         | true
  with_both     | true          | true
}

// What a platform with this habit adds to the order's goods.
pub spec fn extras(habit: Habit, order: Order) -> Int {
  match habit {
    :goods_only => 0
    :with_tax => order.tax
    :with_shipping => order.shipping
    :with_both => order.tax + order.shipping
  }
}

// What a platform with this habit should claim for the order. Platforms don't hear of refunds.
pub fn Habit.value_of(self, order: Order) -> Cents {
  claim result == order.goods + extras(self, order)

  tax = if @has_tax { order.tax } else { 0 }
  shipping = if @has_shipping { order.shipping } else { 0 }
  order.goods + tax + shipping
}

pub type Answer = yes | no | unclear

// How many of one platform's claims fit each habit, and how far they are from their orders in all.
// A claim can fit several, as when its order had free shipping.
pub type Evidence {
  fits: [Int; Habit.all.size] = [0; Habit.all.size],
  // In microseconds, since the total can be too long for a Duration.
  distances: [i128; Habit.all.size] = [0; Habit.all.size],
}

pub fn Evidence.fits_of(self, habit: Habit) -> Int { @fits[Int(habit)] }

fn Evidence.distance_of(self, habit: Habit) -> i128 { @distances[Int(habit)] }

pub fn Evidence.best(self) -> Habit {
  claim every habit: Habit { @fits_of(habit) <= @fits_of(result) }
  claim every habit: Habit {
    if @fits_of(habit) == @fits_of(result) {
      (@distance_of(result), Int(result)) <= (@distance_of(habit), Int(habit))
    }
  }

  var best = Habit.goods_only
  for habit in Habit.all {
    wins_tie = @fits_of(habit) == @fits_of(best) and @distance_of(habit) < @distance_of(best)
    if @fits_of(habit) > @fits_of(best) or wins_tie { best = habit }
  }

  best
}

pub fn Evidence.includes_tax(self) -> Answer { @consensus(habit => habit.has_tax) }

pub fn Evidence.includes_shipping(self) -> Answer { @consensus(habit => habit.has_shipping) }

// The answer is clear only if all the habits that fit the most claims agree on it, since distance
// gives no more than a guess.
fn Evidence.consensus(self, includes: fn(Habit) -> Bool) -> Answer {
  most = @fits_of(@best())
  leaders = Habit.all.filter(habit => @fits_of(habit) == most)
  if leaders.all(includes) { :yes } else if leaders.any(includes) { :unclear } else { :no }
}

// The evidence for each platform.
pub type Habits { by_platform: Map<Text, Evidence> = Map() }

pub fn Habits.empty() -> Habits { Habits {} }

// Counts one claim. `distance` says how far it is from its order with a habit, or none if it
// doesn't fit that habit.
pub fn Habits.observe(edit self, platform: Str, distance: fn(Habit) -> Duration?) {
  claim every other: Text {
    every habit: Habit {
      @evidence(other).fits_of(habit)
        == (old self).evidence(other).fits_of(habit)
          + Int(other == platform and distance(habit) is not none)
    }
  }

  edit evidence = @by_platform.get_or_insert(platform, Evidence {})
  spec before = evidence
  for at, habit in Habit.all {
    invariant every each: Habit {
      evidence.fits_of(each)
        == before.fits_of(each) + Int(Int(each) < at and distance(each) is not none)
    }

    gap = distance(habit) else continue
    evidence.fits[Int(habit)] += 1
    evidence.distances[Int(habit)] += gap.micros()
  }
}

pub fn Habits.evidence(self, platform: Str) -> Evidence {
  @by_platform.get(platform) else Evidence {}
}

pub fn Habits.of(self, platform: Str) -> Habit { @evidence(platform).best() }
