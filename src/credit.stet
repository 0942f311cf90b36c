// Decides what each of the claims on one order earns.
import ./conversions { Conversion }
import ./money { Amount, Cents }
import ./orders { Order }
import ./windows { Windows }

// A platform's part of an order's goods, before refunds and after them.
pub data Share { goods: Amount, credit: Amount }

pub type Verdict = no_click | outside_window | duplicate | earned(Share)

pub data Entry { conversion: Conversion, verdict: Verdict }

pub fn Entry.credit(self) -> Amount {
  if @verdict is :earned(share) { share.credit } else { 0 }
}

spec fn goods_share(entry: Entry) -> Int {
  if entry.verdict is :earned(share) { share.goods } else { 0 }
}

// An order, with a verdict for each claim on it. Only `settle` makes one.
pub type Sale { pub readonly order: Order, pub readonly entries: List<Entry> }
  // The credit shared among platforms never exceeds the order's value after refunds.
  claim @entries.sum(entry => entry.credit()) <= @order.revenue() <= @order.goods
  // If any platform earns it, all of it is shared out.
  claim @entries.sum(entry => entry.credit())
    == if @entries.any(entry => entry.verdict is :earned(_)) { @order.revenue() } else { 0 }
  // So are its goods before refunds, so the Refunds step is just what the refund took off them.
  claim @entries.sum(entry => goods_share(entry))
    == if @entries.any(entry => entry.verdict is :earned(_)) { @order.goods } else { 0 }
  // A refund never adds to a platform's credit, so with no refund, each one's Refunds step is 0.
  claim every entry in @entries { entry.credit() <= goods_share(entry) }
  // No platform earns twice from it.
  claim every i in 0..@entries.size {
    every j in 0..i {
      if @entries[i].verdict is :earned(_) and @entries[j].verdict is :earned(_) {
        @entries[i].conversion.platform != @entries[j].conversion.platform
      }
    }
  }
  // A claim is only a duplicate if another from its platform earned the order.
  claim every entry in @entries {
    if entry.verdict is :duplicate {
      any other in @entries {
        other.verdict is :earned(_) and other.conversion.platform == entry.conversion.platform
      }
    }
  }
  // No platform's credit is more than a cent above another's.
  claim every one in @entries {
    every other in @entries {
      if other.verdict is :earned(_) { one.credit() <= other.credit() + 1 }
    }
  }

pub fn Sale.is_earned(self) -> Bool { @entries.any(entry => entry.verdict is :earned(_)) }

pub spec fn claims_on(sale: Sale) -> [Conversion] { sale.entries.map(entry => entry.conversion) }

// The time runs to when the shop took the order. The platform's own time for the sale isn't
// trusted, since some report it as the time of the click.
pub spec fn is_in_time(conversion: Conversion, order: Order, windows: Windows) -> Bool {
  conversion.clicked_at is some(click)
    and 0
      <= order.placed_at.micros() - click.micros()
      <= windows.allowed(conversion.platform).micros()
}

// Whether the verdict tells the truth about the claim's click.
pub spec fn has_true_verdict(entry: Entry, order: Order, windows: Windows) -> Bool {
  match entry.verdict {
    :no_click => entry.conversion.clicked_at is none
    :outside_window =>
      entry.conversion.clicked_at is not none and not is_in_time(entry.conversion, order, windows)
    :duplicate | :earned(_) => is_in_time(entry.conversion, order, windows)
  }
}

fn timing_fault(conversion: Conversion, order: Order, windows: Windows) -> Verdict? {
  claim (result is none) == is_in_time(conversion, order, windows)

  click = conversion.clicked_at else return :no_click
  lag = order.placed_at - click
  if 0s <= lag <= windows.allowed(conversion.platform) { none } else { :outside_window }
}

pub fn settle(take order: Order, conversions: [Conversion], windows: Windows) -> Sale {
  claim result.order == old order

  // Each claim gets one entry, and is kept as it was given.
  claim is_permutation(claims_on(result), conversions)

  // So no claimed money is lost. That follows, but ledger.build's proof of its total needs it said.
  claim result.entries.sum(entry => entry.conversion.value) == conversions.sum(each => each.value)

  // The order is earned if any claim on it is in time.
  claim result.is_earned() == conversions.any(each => is_in_time(each, result.order, windows))

  // A claim outside the allowed time after a click earns nothing.
  claim every entry in result.entries {
    if not is_in_time(entry.conversion, result.order, windows) { entry.verdict is not :earned(_) }
  }

  // No claim is turned down for a reason that isn't true of it.
  claim every entry in result.entries { has_true_verdict(entry, result.order, windows) }

  ranked = latest_click_first(conversions)
  var earners = List<Conversion>(), rejected = List<Entry>(), have_earned = Set<Text>()
  for at, conversion in ranked {
    invariant earners.sum(each => each.value) + rejected.sum(entry => entry.conversion.value)
      == ranked[..at].sum(each => each.value)
    invariant is_permutation(earners + rejected.map(entry => entry.conversion), ranked[..at])
    invariant every entry in rejected { entry.verdict is not :earned(_) }
    invariant every entry in rejected { has_true_verdict(entry, order, windows) }
    invariant every entry in rejected {
      if entry.verdict is :duplicate {
        earners.any(earner => earner.platform == entry.conversion.platform)
      }
    }

    // Only earners get a share, so this is why a claim that's out of time earns nothing.
    invariant every earner in earners { is_in_time(earner, order, windows) }
    invariant earners.is_empty() == not ranked[..at].any(each => is_in_time(each, order, windows))
    invariant every i in 0..earners.size {
      every j in 0..i { earners[i].platform != earners[j].platform }
    }

    invariant every platform: Text {
      have_earned.has(platform) == earners.any(earner => earner.platform == platform)
    }

    if timing_fault(conversion, order, windows) is some(verdict) {
      rejected.push(Entry { conversion, verdict })
    } else if have_earned.has(conversion.platform) {
      rejected.push(Entry { conversion, verdict: :duplicate })
    } else {
      earners.push(conversion)
      have_earned.add(conversion.platform)
    }
  }

  entries = share_out(order, earners) + rejected
  Sale { order, entries }
}

fn latest_click_first(conversions: [Conversion]) -> List<Conversion> {
  claim is_permutation(result, conversions)

  conversions.sorted_by(
    each => (-(each.clicked_at else each.converted_at).micros(), each.sort_key())
  )
}

// The shares are equal, and any odd cents go to the first earners.
fn share_out(order: Order, earners: [Conversion]) -> List<Entry> {
  claim result.map(entry => entry.conversion) == earners
  claim every entry in result { entry.verdict is :earned(_) }
  claim result.sum(entry => entry.credit()) == if earners.is_empty() { 0 } else { order.revenue() }
  claim result.sum(entry => goods_share(entry)) == if earners.is_empty() { 0 } else { order.goods }
  claim every entry in result { entry.credit() <= goods_share(entry) }
  claim every entry in result {
    order.revenue() / earners.size <= entry.credit() <= order.revenue() / earners.size + 1
  }

  spec least = order.revenue() / max(earners.size, 1)
  var entries = List<Entry>(), goods_left = order.goods, credit_left = order.revenue()
  for at, conversion in earners {
    invariant entries.sum(entry => entry.credit()) + credit_left == order.revenue()
    invariant entries.sum(entry => goods_share(entry)) + goods_left == order.goods
    invariant credit_left <= goods_left

    // What's left always gives each of the rest `least` or a cent more, so the shares are equal.
    invariant if earners.size > 0 {
      least * (earners.size - at) <= credit_left <= (least + 1) * (earners.size - at)
    }

    sharers = earners.size - at
    share = Share {
      goods: next_share(goods_left, sharers),
      credit: next_share(credit_left, sharers),
    }

    proof stays_even(credit_left, sharers, least)
    goods_left -= share.goods
    credit_left -= share.credit
    entries.push(Entry { conversion, verdict: :earned(share) })
  }

  entries
}

fn next_share(left: Amount, sharers: Int) -> Amount {
  require sharers >= 1

  (left + sharers - 1) / sharers
}

// If what's left gives each sharer `least` or a cent more, that's still so after the next share.
proof fn stays_even(left: Int, sharers: Int, least: Int) {
  require sharers >= 1, least >= 0, least * sharers <= left <= (least + 1) * sharers

  spec share = (left + sharers - 1) / sharers
  claim least <= share <= least + 1
  claim least * (sharers - 1) <= left - share <= (least + 1) * (sharers - 1)
}
