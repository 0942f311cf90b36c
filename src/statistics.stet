// Counts how each platform's claims were paired, and how long after a click it takes credit.
import ./credit { Entry }
import ./ledger { Ledger }
import ./orders { Order }

pub data Statistics {
  by_reference: Int = 0,
  by_time_and_value: Int = 0,
  no_order: Int = 0,
  too_late: Int = 0,
  before_click: Int = 0,      // claims on an order that was placed before the click
  lags: List<Duration> = [],  // from click to order, for the claims whose click came first
}

pub fn by_platform(ledger: Ledger) -> Map<Text, Statistics> {
  var all = Map<Text, Statistics>()
  for sale in ledger.sales {
    for entry in sale.entries {
      all.get_or_insert(entry.conversion.platform, Statistics {}).add(entry, sale.order)
    }
  }

  for orphan in ledger.orphans {
    all.get_or_insert(orphan.platform, Statistics {}).no_order += 1
  }

  all
}

fn Statistics.add(edit self, entry: Entry, order: Order) {
  if entry.conversion.refers_to(order) { @by_reference += 1 } else { @by_time_and_value += 1 }

  click = entry.conversion.clicked_at else return
  if click > order.placed_at {
    @before_click += 1
    return
  }

  @lags.push(order.placed_at - click)
  if entry.verdict is :outside_window { @too_late += 1 }
}

// Of two middle lags, this is the shorter.
pub fn Statistics.median_lag(self) -> Duration? {
  if @lags.is_empty() { none } else { @lags.sorted()[(@lags.size - 1) / 2] }
}

pub fn Statistics.longest_lag(self) -> Duration? { @lags.max() }
