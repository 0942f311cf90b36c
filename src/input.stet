// Reads orders, claims and spend from their CSV files. A row that can't be understood fails the
// whole file, since a report that skipped it would look right and be wrong.
import time
import ./conversions { Conversion }
import ./csv_table { Columns, Reader, row_count }
import ./money { Amount }
import ./names
import ./orders { Order }
import ./spending { Spend }

// A column is required even if its cells may be empty, so that a misspelled heading can't make all
// the refunds vanish.
const order_columns = Columns {
  required: ["order_ref", "placed_at", "subtotal", "tax", "shipping", "refunded"],
}

const conversion_columns = Columns {
  required: ["platform", "order_ref", "clicked_at", "converted_at", "value"],
}

const campaign_conversion_columns = Columns { ..conversion_columns, optional: ["campaign"] }

const spend_columns = Columns { required: ["platform", "spend"], optional: ["campaign"] }

pub fn parse_orders(text: Str) -> List<Order> {
  // No row is skipped, and no two orders have one reference.
  claim if succeeds { result.size == row_count(text) }
  claim if succeeds {
    every i in 0..result.size {
      every j in 0..i { result[i].reference != result[j].reference }
    }
  }

  var orders = List<Order>(), first_lines = Map<Text, Int>()
  var reader = csv_table.open(text, order_columns)
  while reader.next_row() {
    invariant orders.size + reader.rows_left() == row_count(text)
    invariant every each in orders { first_lines.has(each.reference) }

    order = parse_order(reader)
    if first_lines.get(order.reference) is some(line) {
      fail reader.problem("order_ref is the same as on line {line}")
    }

    first_lines[order.reference] = reader.line()
    orders.push(order)
  }

  orders
}

fn parse_order(reader: Reader) -> Order {
  order = Order {
    reference: reference(reader) else fail reader.problem("order_ref is empty"),
    placed_at: moment(reader, "placed_at"),
    goods: amount(reader, "subtotal"),
    tax: amount_or_zero(reader, "tax"),
    shipping: amount_or_zero(reader, "shipping"),
    refunded: amount_or_zero(reader, "refunded"),
  }

  if order.refunded > order.goods + order.tax + order.shipping {
    fail reader.problem("refunded is more than subtotal, tax and shipping together")
  }

  order
}

pub fn parse_conversions(text: Str, with_campaigns: Bool = false) -> List<Conversion> {
  // No row is skipped.
  claim if succeeds { result.size == row_count(text) }

  columns = if with_campaigns { campaign_conversion_columns } else { conversion_columns }
  var conversions = List<Conversion>(), reader = csv_table.open(text, columns)
  unnamed: Frozen<Text> = Frozen.of(names.no_campaign)
  while reader.next_row() {
    invariant conversions.size + reader.rows_left() == row_count(text)

    conversions.push(parse_conversion(reader, unnamed))
  }

  conversions
}

// If there's no column of campaigns, all the claims share `unnamed`, which saves memory.
fn parse_conversion(reader: Reader, unnamed: Frozen<Text>) -> Conversion {
  Conversion {
    campaign: campaign_name(reader).map(name => Frozen.of(name)) else unnamed,
    platform: platform_name(reader),
    reference: reference(reader),
    clicked_at: moment_or_none(reader, "clicked_at"),
    converted_at: moment(reader, "converted_at"),
    value: amount(reader, "value"),
  }
}

pub fn parse_spend(text: Str) -> List<Spend> {
  // No row is skipped.
  claim if succeeds { result.size == row_count(text) }

  var spent = List<Spend>(), reader = csv_table.open(text, spend_columns)
  while reader.next_row() {
    invariant spent.size + reader.rows_left() == row_count(text)

    spent.push(Spend {
      platform: platform_name(reader),
      campaign: campaign_name(reader) else names.no_campaign,
      amount: amount(reader, "spend"),
    })
  }

  spent
}

fn platform_name(reader: Reader) -> Text {
  name = names.platform(reader.cell("platform"))
  if name.is_empty() { fail reader.problem("platform is empty") }
  name
}

fn campaign_name(reader: Reader) -> Text? { names.campaign(try reader.optional_cell("campaign")) }

fn reference(reader: Reader) -> Text? {
  bare = names.reference(reader.cell("order_ref"))
  if bare.is_empty() { none } else { bare }
}

// The offset is required, since shops and platforms often keep different time zones.
fn moment(reader: Reader, column: Str) -> Moment {
  time.parse(reader.cell(column))
    else fail reader.problem("{column} must be a time with its offset, like 2026-11-03T14:05:00Z")
}

fn moment_or_none(reader: Reader, column: Str) -> Moment? {
  if reader.cell(column).is_empty() { none } else { moment(reader, column) }
}

fn amount(reader: Reader, column: Str) -> Amount {
  written = reader.cell(column)
  money.parse(written) catch fault { fail reader.problem("{column} {fault.reason}") }
}

fn amount_or_zero(reader: Reader, column: Str) -> Amount {
  if reader.cell(column).is_empty() { 0 } else { amount(reader, column) }
}
