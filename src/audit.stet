// The whole job, from orders and claims to the figures in the report.
import ./conversions { Conversion }
import ./credit { claims_on, has_true_verdict, is_in_time }
import ./fitting { fits_order_spec }
import ./habits { Habits }
import ./inference
import ./ledger { Ledger }
import ./orders { Order }
import ./pairing { Pairing, is_strictly_nearer }
import ./statement { Statement, claimed_by }
import ./windows { Windows }

// Only `run` makes one.
pub type Audit {
  pub readonly habits: Habits,
  pub readonly ledger: Ledger,
  pub readonly statement: Statement,
}
  // Each claim's money is in its own platform's column, in the step that its verdict calls for.
  claim statement.has_own_figures(@statement, @ledger, @habits)

spec fn names_any(conversion: Conversion, orders: [Order]) -> Bool {
  orders.any(order => conversion.reference == order.reference)
}

pub fn run(
  orders: [Order],
  conversions: [Conversion],
  windows: Windows,
  tolerance: Duration,
) -> Audit {
  // The steps start at all that was claimed, end at all that was sold, and add up exactly.
  claim result.statement.total.claimed == conversions.sum(each => each.value)
  claim result.statement.real == orders.sum(order => order.revenue())
  claim statement.adds_up(result.statement)

  // The ledger holds each claim once, with its own platform, reference, times and value.
  claim is_permutation(ledger.claims_in(result.ledger), conversions)

  // A platform's column starts at what it claimed.
  claim every platform: Text {
    result.statement.figure(platform, :claimed) == claimed_by(platform, conversions)
  } by {
    statement.claimed_is_own(result.ledger, result.habits, conversions, platform)
  }

  // The platforms together are never credited with more than the shop sold.
  claim result.statement.total.earned <= result.statement.real

  // Each order is settled once, and no claim on it earns anything unless it's in time.
  claim result.ledger.sales.map(sale => sale.order) == orders
  claim every sale in result.ledger.sales {
    every entry in sale.entries {
      if not is_in_time(entry.conversion, sale.order, windows) { entry.credit() == 0 }
    }
  }

  // No claim is turned down for a reason that isn't true of it.
  claim every sale in result.ledger.sales {
    every entry in sale.entries { has_true_verdict(entry, sale.order, windows) }
  }

  // A claim that names one of the shop's orders is judged on that order. Any other is judged only
  // on an order that fits its time and value.
  claim every sale in result.ledger.sales {
    every each in claims_on(sale) {
      if names_any(each, orders) {
        each.reference == sale.order.reference
      } else {
        fits_order_spec(each, sale.order, result.habits.of(each.platform), tolerance)
      }
    }
  }

  claim every orphan in result.ledger.orphans { not names_any(orphan, orders) }

  // A claim that's paired by time and value passes over a nearer order only if its platform has
  // claimed that one too, by naming it or in a claim that's no later.
  claim every sale in result.ledger.sales {
    every each in claims_on(sale) {
      every other in result.ledger.sales {
        if each.reference != sale.order.reference
            and is_strictly_nearer(each, other.order, sale.order, result.habits.of(each.platform)) {
          any earlier in claims_on(other) {
            earlier.platform == each.platform
              and (earlier.reference == other.order.reference
                or earlier.converted_at <= each.converted_at)
          }
        }
      }
    }
  }

  // A platform's habit is one that fits the most of its claims.
  claim if inference.have_own_references(orders) {
    inference.habits_fit_most_claims(result.habits, orders, conversions, tolerance)
  }

  Pairing { pairs, habits } = pairing.pair(orders, conversions, tolerance)
  settled = ledger.build(orders, conversions, pairs, windows)
  proof ledger.holds_the_paired(settled, conversions, pairs)
  figures = statement.of(settled, habits)
  Audit { habits, ledger: settled, statement: figures }
}
