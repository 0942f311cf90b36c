// The steps from what was claimed to what was earned, for one claim or for many.
import ./conversions { Conversion }
import ./credit { Entry }
import ./habits { Habit, extras }
import ./money { Cents }
import ./orders { Order }

// In the order of the report.
pub table Step     | label: Str {
  duplicates       | "Duplicates"
  no_order         | "Claims with no order"
  no_click         | "Claims with no click"
  outside_window   | "Outside the click window"
  tax_and_shipping | "Tax and shipping"
  overstated       | "Values overstated"
  understated      | "Values understated"
  shared           | "Credit shared with other platforms"
  refunds          | "Refunds"
}

const step_count = Step.all.size

pub type Bridge {
  pub readonly claimed: Cents = 0,
  changes: [Cents; step_count] = [0; step_count],
  pub readonly earned: Cents = 0,
}
  // The steps add up exactly.
  claim @claimed + Step.all.sum(step => @changes[Int(step)]) == @earned

pub fn Bridge.empty() -> Bridge { Bridge {} }

// What the step adds to the claimed revenue, which is usually negative.
pub fn Bridge.change(self, step: Step) -> Cents {
  claim result == @figure(:change(step))

  @changes[Int(step)]
}

// One of the amounts in a column of the report, or in a row of the details.
pub type Figure = claimed | change(Step) | earned

pub spec fn Bridge.figure(self, figure: Figure) -> Int {
  match figure {
    :claimed => @claimed
    :change(step) => @changes[Int(step)]
    :earned => @earned
  }
}

// What a claim with no order adds to a figure.
pub spec fn orphan_figure(conversion: Conversion, figure: Figure) -> Int {
  match figure {
    :claimed => conversion.value
    :change(:no_order) => -conversion.value
    else => 0
  }
}

// What a claim on an order adds to a figure.
pub spec fn entry_figure(entry: Entry, order: Order, habit: Habit, figure: Figure) -> Int {
  value = entry.conversion.value
  excess = value - order.goods - extras(habit, order)
  match (entry.verdict, figure) {
    (_, :claimed) => value
    (:duplicate, :change(:duplicates)) => -value
    (:no_click, :change(:no_click)) => -value
    (:outside_window, :change(:outside_window)) => -value
    (:earned(_), :change(:tax_and_shipping)) => -extras(habit, order)
    (:earned(_), :change(:overstated)) => -max(excess, 0)
    (:earned(_), :change(:understated)) => max(-excess, 0)
    (:earned(share), :change(:shared)) => share.goods - order.goods
    (:earned(share), :change(:refunds)) => share.credit - share.goods
    (:earned(share), :earned) => share.credit
    else => 0
  }
}

pub fn Bridge.add(edit self, other: Bridge) {
  claim @claimed == old @claimed + other.claimed and @earned == old @earned + other.earned
  claim every step: Step {
    @change(step) == (old self).change(step) + other.change(step)
  }

  @claimed += other.claimed
  for step in Step.all { @changes[Int(step)] += other.change(step) }
  @earned += other.earned
}

pub fn of_orphan(conversion: Conversion) -> Bridge {
  claim every figure: Figure { result.figure(figure) == orphan_figure(conversion, figure) }

  written_off(conversion, :no_order)
}

pub fn of_entry(entry: Entry, order: Order, habit: Habit) -> Bridge {
  claim every figure: Figure {
    result.figure(figure) == entry_figure(entry, order, habit, figure)
  }

  // This follows, but without it the proof of Statement.add_sale's totals needs a long search.
  claim result.claimed == entry.conversion.value and result.earned == entry.credit()

  match entry.verdict {
    :duplicate => written_off(entry.conversion, :duplicates)
    :no_click => written_off(entry.conversion, :no_click)
    :outside_window => written_off(entry.conversion, :outside_window)
    :earned(share) => {
      value = entry.conversion.value
      expected = habit.value_of(order)
      var changes: [Cents; step_count] = [0; step_count]
      misstated: Step = if value > expected { :overstated } else { :understated }
      changes[Int(misstated)] = expected - value
      changes[Int(Step.tax_and_shipping)] = order.goods - expected
      changes[Int(Step.shared)] = share.goods - order.goods
      changes[Int(Step.refunds)] = share.credit - share.goods
      Bridge { claimed: value, changes, earned: share.credit }
    }
  }
}

fn written_off(conversion: Conversion, step: Step) -> Bridge {
  var changes: [Cents; step_count] = [0; step_count]
  changes[Int(step)] = -conversion.value
  Bridge { claimed: conversion.value, changes, earned: 0 }
}
