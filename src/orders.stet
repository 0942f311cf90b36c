// The shop's real orders.
import ./money { Amount }

pub data Order {
  reference: Text,
  placed_at: Moment,
  goods: Amount,  // after discounts, and before tax and shipping
  tax: Amount = 0,
  shipping: Amount = 0,
  refunded: Amount = 0,  // may include tax and shipping
}

// The order's value after refunds. A refund comes off the goods first, since the shop doesn't say
// how much of it was tax or shipping.
pub fn Order.revenue(self) -> Amount {
  claim result <= @goods

  // The shop keeps the same part of the goods as of the goods and tax together, rounded down.
  spec taxed = @goods + @tax
  claim if @refunded < taxed {
    result * taxed <= @goods * (taxed - @refunded) < (result + 1) * taxed
  } else {
    result == 0
  }

  if @refunded >= @goods { 0 } else { @goods - @refunded }
}

pub proof fn refunding_more_never_adds(order: Order, refunded: Amount) {
  require refunded >= order.refunded
  claim Order { ..order, refunded }.revenue() <= order.revenue()
}
