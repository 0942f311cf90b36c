// The shop's real orders.
import ./money { Amount }

pub data Order {
  reference: Text,
  placed_at: Moment,
  goods: Amount,  // after discounts, and before tax and shipping
  tax: Amount = 0,
  shipping: Amount = 0,
  refunded: Amount = 0,  // may include tax and shipping
}

// The order's value after refunds. The shop doesn't say what a refund was for, so it falls on goods
// and tax in proportion, and on shipping last.
pub fn Order.revenue(self) -> Amount {
  claim result <= @goods
  claim never panics  // The product only just fits, for the largest amounts.

  // The shop keeps the same part of the goods as of the goods and tax together, rounded down.
  spec whole = @goods + @tax
  claim if @refunded < whole {
    result * whole <= @goods * (whole - @refunded) < (result + 1) * whole
  } else {
    result == 0
  }

  with_tax = @goods + @tax
  if @refunded >= with_tax { 0 } else { @goods * (with_tax - @refunded) / with_tax }
}

pub proof fn refunding_more_never_adds(order: Order, refunded: Amount) {
  require refunded >= order.refunded
  claim Order { ..order, refunded }.revenue() <= order.revenue()
}
