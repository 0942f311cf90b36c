// Reads the CSV files. A row that can't be understood fails the whole file, since a report that
// skipped it would look right and be wrong.
import csv
import time
import unicode
import ./conversions { Conversion }
import ./money { Amount }
import ./orders { Order }

pub data BadInput { line: Int, reason: Text }

const order_columns: List<Text> = [
  "order_ref", "placed_at", "subtotal", "tax", "shipping", "refunded",
]

const conversion_columns: List<Text> = [
  "platform", "order_ref", "clicked_at", "converted_at", "value",
]

pub fn parse_orders(text: Str) -> List<Order> {
  var orders = List<Order>(), first_lines = Map<Text, Int>()
  for_each_row(text, order_columns, row => {
    order = parse_order(row)
    if first_lines.get(order.reference) is some(line) {
      fail problem(row, "order_ref is the same as on line {line}")
    }

    first_lines[order.reference] = row.line
    orders.push(order)
  })

  orders
}

fn parse_order(row: csv.Reader) -> Order {
  order = Order {
    reference: reference(row) else fail problem(row, "order_ref is empty"),
    placed_at: moment(row, "placed_at"),
    goods: amount(row, "subtotal"),
    tax: amount_or_zero(row, "tax"),
    shipping: amount_or_zero(row, "shipping"),
    refunded: amount_or_zero(row, "refunded"),
  }

  if order.refunded > order.goods + order.tax + order.shipping {
    fail problem(row, "refunded is more than subtotal, tax and shipping together")
  }

  order
}

pub fn parse_conversions(text: Str) -> List<Conversion> {
  var conversions = List<Conversion>()
  for_each_row(text, conversion_columns, row => conversions.push(parse_conversion(row)))
  conversions
}

fn parse_conversion(row: csv.Reader) -> Conversion {
  platform = unicode.name_key(cell(row, "platform"))
  if platform.is_empty() { fail problem(row, "platform is empty") }

  Conversion {
    platform,
    reference: reference(row),
    clicked_at: if cell(row, "clicked_at").is_empty() { none } else { moment(row, "clicked_at") },
    converted_at: moment(row, "converted_at"),
    value: amount(row, "value"),
  }
}

// Every column is required, even one whose cells may be empty, so that a misspelled heading can't
// make all the refunds vanish.
fn for_each_row(text: Str, columns: [Text], handle: fn(csv.Reader) fails BadInput) {
  {
    var reader = csv.named_reader(text, ',')
    reader.rename_columns(name => unicode.trim(name).lower_ascii())
    missing = columns.filter(column => not reader.names.has(column))
    if not missing.is_empty() {
      fail problem(reader, "the header lacks {missing.join(", ")}")
    }

    while reader.next() { handle(reader) }
  } catch csv.ParseError(e) {
    fail BadInput { line: e.line, reason: "{e.kind.message()}" }
  }
}

fn problem(row: csv.Reader, reason: Str) -> BadInput { BadInput { line: row.line, reason } }

fn cell(row: csv.Reader, column: Str) -> Text {
  unicode.trim(row.get(column) else panic("the header was checked for each column"))
}

// Shops write #1001 where their tracking tags send 1001.
fn reference(row: csv.Reader) -> Text? {
  written = cell(row, "order_ref")
  bare = written.trim_prefix("#")
  if bare.is_empty() { none } else { bare }
}

// The offset is required, since shops and platforms often keep different time zones.
fn moment(row: csv.Reader, column: Str) -> Moment {
  time.parse(cell(row, column))
    else fail problem(row, "{column} must be a time with its offset, like 2026-11-03T14:05:00Z")
}

fn amount(row: csv.Reader, column: Str) -> Amount {
  money.parse(cell(row, column))
    else fail problem(row, "{column} must be an amount in whole cents, 0 or more, like 1234.50")
}

fn amount_or_zero(row: csv.Reader, column: Str) -> Amount {
  if cell(row, column).is_empty() { 0 } else { amount(row, column) }
}
