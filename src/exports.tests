// Writes orders and claims as a shop or a platform might export them.
import time
import ./conversions { Conversion }
import ./money { Amount }
import ./orders { Order }

// The header, and then the rows.
pub type Sheet = List<List<Text>>

pub fn of_orders(orders: [Order]) -> Sheet {
  var sheet: Sheet = [["order_ref", "placed_at", "subtotal", "tax", "shipping", "refunded"]]
  for order in orders {
    sheet.push([
      "#{order.reference}",
      time.format(order.placed_at),
      amount(order.goods),
      amount(order.tax),
      amount(order.shipping),
      if order.refunded == 0 { "" } else { amount(order.refunded) },
    ])
  }

  sheet
}

pub fn of_claims(claims: [Conversion]) -> Sheet {
  var sheet: Sheet = [["platform", "order_ref", "clicked_at", "converted_at", "value"]]
  for each in claims {
    sheet.push([
      each.platform,
      each.reference else "",
      each.clicked_at.map(time.format) else "",
      time.format(each.converted_at),
      amount(each.value),
    ])
  }

  sheet
}

pub fn text(sheet: Sheet) -> Text { sheet.map(cells => cells.join(",")).join("\n") }

fn amount(cents: Amount) -> Text { "{cents / 100}.{cents / 10 % 10}{cents % 10}" }
