// The whole job, from orders and claims to the figures in the report.
import ./basis { Bases }
import ./conversions { Conversion }
import ./credit { is_in_time }
import ./ledger { Ledger }
import ./orders { Order }
import ./pairing { Pairing }
import ./statement { Statement }
import ./windows { Windows }

pub data Audit { bases: Bases, ledger: Ledger, statement: Statement }

pub fn run(
  orders: [Order],
  conversions: [Conversion],
  windows: Windows,
  tolerance: Duration,
) -> Audit {
  // The steps start at all that was claimed, end at all that was sold, and add up exactly.
  claim result.statement.total.claimed == conversions.sum(each => each.value)
  claim result.statement.real == orders.sum(order => order.revenue())
  claim statement.adds_up(result.statement)

  // The ledger holds each claim once, with its own platform, reference, times and value.
  claim is_permutation(ledger.claims_in(result.ledger), conversions)

  // The platforms together are never credited with more than the shop sold.
  claim result.statement.total.earned <= result.statement.real

  // Each order is settled once, and no claim on it earns anything unless it's in time.
  claim result.ledger.sales.map(sale => sale.order) == orders
  claim every sale in result.ledger.sales {
    every entry in sale.entries {
      if not is_in_time(entry.conversion, sale.order, windows) { entry.credit() == 0 }
    }
  }

  Pairing { pairs, bases } = pairing.pair(orders, conversions, tolerance)
  settled = ledger.build(orders, conversions, pairs, windows)
  figures = statement.of(settled, bases)
  Audit { bases, ledger: settled, statement: figures }
}
