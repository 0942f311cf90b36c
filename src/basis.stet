// Infers whether a platform's values include tax and shipping.
import ./money { Cents }
import ./orders { Order }

// What a platform adds to an order's goods. A tie that distance doesn't settle goes to the earlier
// row.
pub table Basis | has_tax: Bool | has_shipping: Bool {
  goods_only    | false         | false
  with_tax      | true          | false
  with_shipping | false         | true
  with_both     | true          | true
}

// What a platform on this basis adds to the order's goods.
pub spec fn extras(basis: Basis, order: Order) -> Int {
  match basis {
    :goods_only => 0
    :with_tax => order.tax
    :with_shipping => order.shipping
    :with_both => order.tax + order.shipping
  }
}

// What a platform on this basis should claim for the order. Platforms don't hear of refunds.
pub fn Basis.value_of(self, order: Order) -> Cents {
  claim result == order.goods + extras(self, order)

  tax = if @has_tax { order.tax } else { 0 }
  shipping = if @has_shipping { order.shipping } else { 0 }
  order.goods + tax + shipping
}

pub type Answer = yes | no | unclear

// How many of one platform's claims fit each basis, and how far they are from their orders in all.
// A claim can fit several, as when its order had free shipping.
pub type Evidence {
  fits: [Int; Basis.all.size] = [0; Basis.all.size],
  // In microseconds, since the total can be too long for a Duration.
  distances: [i128; Basis.all.size] = [0; Basis.all.size],
}

pub fn Evidence.fits_of(self, basis: Basis) -> Int { @fits[Int(basis)] }

fn Evidence.distance_of(self, basis: Basis) -> i128 { @distances[Int(basis)] }

pub fn Evidence.best(self) -> Basis {
  claim every basis: Basis { @fits_of(basis) <= @fits_of(result) }
  claim every basis: Basis {
    if @fits_of(basis) == @fits_of(result) {
      (@distance_of(result), Int(result)) <= (@distance_of(basis), Int(basis))
    }
  }

  var best = Basis.goods_only
  for basis in Basis.all {
    wins_tie = @fits_of(basis) == @fits_of(best) and @distance_of(basis) < @distance_of(best)
    if @fits_of(basis) > @fits_of(best) or wins_tie { best = basis }
  }

  best
}

pub fn Evidence.includes_tax(self) -> Answer { @consensus(basis => basis.has_tax) }

pub fn Evidence.includes_shipping(self) -> Answer { @consensus(basis => basis.has_shipping) }

// The answer is clear only if all the bases that fit the most claims agree on it, since distance
// gives no more than a guess.
fn Evidence.consensus(self, includes: fn(Basis) -> Bool) -> Answer {
  most = @fits_of(@best())
  leaders = Basis.all.filter(basis => @fits_of(basis) == most)
  if leaders.all(includes) { :yes } else if leaders.any(includes) { :unclear } else { :no }
}

// The evidence for each platform.
pub type Bases { by_platform: Map<Text, Evidence> = Map() }

pub fn Bases.empty() -> Bases { Bases {} }

// Counts one claim. `distance` says how far it is from its order on a basis, or none if it
// doesn't fit that basis.
pub fn Bases.observe(edit self, platform: Str, distance: fn(Basis) -> Duration?) {
  claim every other: Text {
    every basis: Basis {
      @evidence(other).fits_of(basis)
        == (old self).evidence(other).fits_of(basis)
          + Int(other == platform and distance(basis) is not none)
    }
  }

  edit evidence = @by_platform.get_or_insert(platform, Evidence {})
  spec before = evidence
  for at, basis in Basis.all {
    invariant every each: Basis {
      evidence.fits_of(each)
        == before.fits_of(each) + Int(Int(each) < at and distance(each) is not none)
    }

    gap = distance(basis) else continue
    evidence.fits[Int(basis)] += 1
    evidence.distances[Int(basis)] += gap.micros()
  }
}

pub fn Bases.evidence(self, platform: Str) -> Evidence {
  @by_platform.get(platform) else Evidence {}
}

pub fn Bases.of(self, platform: Str) -> Basis { @evidence(platform).best() }
