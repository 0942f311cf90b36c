// Adds up a ledger into the figures that step from claimed to real revenue.
import ./basis { Bases }
import ./bridge { Bridge, Step }
import ./credit { Sale }
import ./ledger { Ledger, claimed_in, claimed_on }
import ./money { Cents }

pub type Statement {
  pub readonly by_platform: Map<Text, Bridge> = Map(),
  pub readonly total: Bridge = Bridge.empty(),
  pub readonly unearned: Cents = 0,  // the revenue of the orders that no platform earned
  pub readonly real: Cents = 0,
}
  // The platforms' figures add up to the total's.
  claim @by_platform.values().sum(column => column.claimed) == @total.claimed
  claim @by_platform.values().sum(column => column.earned) == @total.earned
  claim every step: Step {
    @by_platform.values().sum(column => column.change(step)) == @total.change(step)
  }

// The steps from claimed to real revenue add up exactly.
pub spec fn adds_up(statement: Statement) -> Bool {
  steps = Step.all.sum(step => statement.total.change(step))
  statement.total.claimed + steps + statement.unearned == statement.real
}

pub fn of(ledger: Ledger, bases: Bases) -> Statement {
  claim result.total.claimed == claimed_in(ledger)
  claim result.real == ledger.sales.sum(sale => sale.order.revenue())
  claim result.total.earned == ledger.sales.sum(sale => sale.entries.sum(entry => entry.credit()))
  claim adds_up(result)

  var statement = Statement {}
  for sale in ledger.sales { statement.add_sale(sale, bases) }
  for orphan in ledger.orphans {
    statement.add_claim(orphan.platform, bridge.of_orphan(orphan))
  }

  statement
}

fn Statement.add_sale(edit self, sale: Sale, bases: Bases) {
  claim @total.claimed == old @total.claimed + claimed_on(sale)
  claim @total.earned == old @total.earned + sale.entries.sum(entry => entry.credit())
  claim @real == old @real + sale.order.revenue()
  claim @total.earned + @unearned == old @total.earned + old @unearned + sale.order.revenue()

  for entry in sale.entries {
    platform = entry.conversion.platform
    @add_claim(platform, bridge.of_entry(entry, sale.order, bases.of(platform)))
  }

  if not sale.is_earned() { @unearned += sale.order.revenue() }
  @real += sale.order.revenue()
}

fn Statement.add_claim(edit self, platform: Str, steps: Bridge) {
  claim @total.claimed == old @total.claimed + steps.claimed
  claim @total.earned == old @total.earned + steps.earned

  @by_platform.get_or_insert(platform, Bridge.empty()).add(steps)
  @total.add(steps)
}
