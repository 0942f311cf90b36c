// Adds up a ledger into the figures that step from claimed to real revenue.
import ./bridge { Bridge, Figure, Step, entry_figure, orphan_figure }
import ./conversions { Conversion }
import ./credit { Entry, Sale, claims_on }
import ./habits { Habits }
import ./ledger { Ledger, claimed_in, claimed_on, claims_in }
import ./money { Cents }
import ./orders { Order }

pub type Statement {
  pub readonly by_platform: Map<Text, Bridge> = Map(),
  pub readonly total: Bridge = Bridge.empty(),
  pub readonly unearned: Cents = 0,  // the revenue of the orders that no platform earned
  pub readonly real: Cents = 0,
}
  // The platforms' figures add up to the total's.
  claim @by_platform.values().sum(column => column.claimed) == @total.claimed
  claim @by_platform.values().sum(column => column.earned) == @total.earned
  claim every step: Step {
    @by_platform.values().sum(column => column.change(step)) == @total.change(step)
  }

// The steps from claimed to real revenue add up exactly.
pub spec fn adds_up(statement: Statement) -> Bool {
  steps = Step.all.sum(step => statement.total.change(step))
  statement.total.claimed + steps + statement.unearned == statement.real
}

// The amount in a platform's column, which is 0 if it has no column.
pub spec fn Statement.figure(self, platform: Str, figure: Figure) -> Int {
  if @by_platform.get(platform) is some(column) { column.figure(figure) } else { 0 }
}

// What one platform's claims among these add to a figure.
pub spec fn entries_figure(
  entries: [Entry],
  order: Order,
  habits: Habits,
  platform: Str,
  figure: Figure,
) -> Int {
  entries.sum(entry => if entry.conversion.platform == platform {
    entry_figure(entry, order, habits.of(platform), figure)
  } else {
    0
  })
}

pub spec fn sales_figure(sales: [Sale], habits: Habits, platform: Str, figure: Figure) -> Int {
  sales.sum(sale => entries_figure(sale.entries, sale.order, habits, platform, figure))
}

pub spec fn orphans_figure(orphans: [Conversion], platform: Str, figure: Figure) -> Int {
  orphans.sum(each => if each.platform == platform { orphan_figure(each, figure) } else { 0 })
}

// Each amount in a platform's column is the sum over its own claims, and over no others.
pub spec fn has_own_figures(statement: Statement, ledger: Ledger, habits: Habits) -> Bool {
  every platform: Text {
    every figure: Figure {
      statement.figure(platform, figure)
        == sales_figure(ledger.sales, habits, platform, figure)
          + orphans_figure(ledger.orphans, platform, figure)
    }
  }
}

pub spec fn claimed_by(platform: Str, conversions: [Conversion]) -> Int {
  conversions.sum(each => if each.platform == platform { each.value } else { 0 })
}

pub proof fn claimed_is_own(
  ledger: Ledger,
  habits: Habits,
  conversions: [Conversion],
  platform: Str,
) {
  require is_permutation(claims_in(ledger), conversions)
  claim sales_figure(ledger.sales, habits, platform, :claimed)
      + orphans_figure(ledger.orphans, platform, :claimed)
    == claimed_by(platform, conversions)

  claimed_on_sales(ledger.sales, habits, platform)
  prove claimed_by(platform, claims_in(ledger)) == claimed_by(platform, conversions)
}

proof fn claimed_on_sales(sales: [Sale], habits: Habits, platform: Str) {
  claim sales_figure(sales, habits, platform, :claimed)
    == claimed_by(platform, sales.flat_map(sale => claims_on(sale)))

  last = sales.last() else return
  claimed_on_sales(sales[..sales.size - 1], habits, platform)
  prove entries_figure(last.entries, last.order, habits, platform, :claimed)
    == claimed_by(platform, claims_on(last))
}

pub fn of(ledger: Ledger, habits: Habits) -> Statement {
  claim result.total.claimed == claimed_in(ledger)
  claim result.real == ledger.sales.sum(sale => sale.order.revenue())
  claim result.total.earned == ledger.sales.sum(sale => sale.entries.sum(entry => entry.credit()))
  claim adds_up(result)
  claim has_own_figures(result, ledger, habits)

  var statement = Statement {}
  for at, sale in ledger.sales {
    // The prover can find these by itself, but only by a long search.
    invariant statement.total.claimed == ledger.sales[..at].sum(each => claimed_on(each))
      and statement.real == ledger.sales[..at].sum(each => each.order.revenue())
      and statement.total.earned
        == ledger.sales[..at].sum(each => each.entries.sum(entry => entry.credit()))
      and statement.total.earned + statement.unearned == statement.real
    invariant every platform: Text {
      every figure: Figure {
        statement.figure(platform, figure)
          == sales_figure(ledger.sales[..at], habits, platform, figure)
      }
    }

    statement.add_sale(sale, habits)
  }

  spec on_sales = statement.total
  for at, orphan in ledger.orphans {
    // An orphan adds to what was claimed, and earns nothing.
    invariant statement.total.claimed
        == on_sales.claimed + ledger.orphans[..at].sum(each => each.value)
      and statement.total.earned == on_sales.earned

    // Each column holds its platform's sales, and its orphans so far.
    invariant every platform: Text {
      every figure: Figure {
        statement.figure(platform, figure)
          == sales_figure(ledger.sales, habits, platform, figure)
            + orphans_figure(ledger.orphans[..at], platform, figure)
      }
    }

    statement.add_claim(orphan.platform, bridge.of_orphan(orphan))
  }

  statement
}

fn Statement.add_sale(edit self, sale: Sale, habits: Habits) {
  claim @total.claimed == old @total.claimed + claimed_on(sale)
  claim @total.earned == old @total.earned + sale.entries.sum(entry => entry.credit())
  claim @real == old @real + sale.order.revenue()
  claim @total.earned + @unearned == old @total.earned + old @unearned + sale.order.revenue()
  claim every platform: Text {
    every figure: Figure {
      @figure(platform, figure)
        == (old self).figure(platform, figure)
          + entries_figure(sale.entries, sale.order, habits, platform, figure)
    }
  }

  for at, entry in sale.entries {
    invariant every name: Text {
      every figure: Figure {
        @figure(name, figure)
          == (old self).figure(name, figure)
            + entries_figure(sale.entries[..at], sale.order, habits, name, figure)
      }
    }

    platform = entry.conversion.platform
    @add_claim(platform, bridge.of_entry(entry, sale.order, habits.of(platform)))
  }

  if not sale.is_earned() { @unearned += sale.order.revenue() }
  @real += sale.order.revenue()
}

fn Statement.add_claim(edit self, platform: Str, steps: Bridge) {
  claim @total.claimed == old @total.claimed + steps.claimed
  claim @total.earned == old @total.earned + steps.earned
  claim every other: Text {
    every figure: Figure {
      @figure(other, figure)
        == (old self).figure(other, figure)
          + if other == platform { steps.figure(figure) } else { 0 }
    }
  }

  @by_platform.get_or_insert(platform, Bridge.empty()).add(steps)
  @total.add(steps)
}
