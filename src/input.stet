// Reads the CSV files. A row that can't be understood fails the whole file, since a report that
// skipped it would look right and be wrong.
import csv
import time
import unicode
import ./conversions { Conversion }
import ./money { Amount }
import ./names
import ./orders { Order }
import ./spending { Spend }
import ./stray_quotes

pub data BadInput { line: Int, reason: Text }

// A file, at one of its rows. csv.named_reader won't do, since it refuses any repeated heading.
type Reader {
  csv: csv.Reader,
  width: Size,               // how many columns the header has
  columns: Map<Text, Size>,  // the position of each one that's read
}

const order_columns: List<Text> = [
  "order_ref", "placed_at", "subtotal", "tax", "shipping", "refunded",
]

const conversion_columns: List<Text> = [
  "platform", "order_ref", "clicked_at", "converted_at", "value",
]

const spend_columns: List<Text> = ["platform", "spend"]

// How many rows follow the header. A blank line isn't a row.
spec fn row_count(text: Str) -> Int { csv.table_of(csv.without_bom(text, true), ',').size - 1 }

spec fn rows_left(reader: Reader) -> Int { csv.table_of(reader.csv.remaining(), ',').size }

pub fn parse_orders(text: Str) -> List<Order> {
  // No row is skipped, and no two orders have one reference.
  claim if succeeds { result.size == row_count(text) }
  claim if succeeds {
    every i in 0..result.size {
      every j in 0..i { result[i].reference != result[j].reference }
    }
  }

  var orders = List<Order>(), first_lines = Map<Text, Int>()
  var row = read_header(text, order_columns)
  while next_row(edit row) {
    invariant orders.size + rows_left(row) == row_count(text)
    invariant every each in orders { first_lines.has(each.reference) }

    order = parse_order(row)
    if first_lines.get(order.reference) is some(line) {
      fail problem(row, "order_ref is the same as on line {line}")
    }

    first_lines[order.reference] = row.csv.line
    orders.push(order)
  }

  orders
}

fn parse_order(row: Reader) -> Order {
  order = Order {
    reference: reference(row) else fail problem(row, "order_ref is empty"),
    placed_at: moment(row, "placed_at"),
    goods: amount(row, "subtotal"),
    tax: amount_or_zero(row, "tax"),
    shipping: amount_or_zero(row, "shipping"),
    refunded: amount_or_zero(row, "refunded"),
  }

  if order.refunded > order.goods + order.tax + order.shipping {
    fail problem(row, "refunded is more than subtotal, tax and shipping together")
  }

  order
}

pub fn parse_conversions(text: Str, with_campaigns: Bool = false) -> List<Conversion> {
  // No row is skipped.
  claim if succeeds { result.size == row_count(text) }

  var conversions = List<Conversion>()
  var row = read_header(text, conversion_columns, with_campaigns)
  reads_campaign = row.columns.has("campaign")
  unnamed: Frozen<Text> = Frozen.of(names.no_campaign)
  while next_row(edit row) {
    invariant conversions.size + rows_left(row) == row_count(text)

    campaign = if reads_campaign { Frozen.of(campaign_name(row)) } else { unnamed }
    conversions.push(parse_conversion(row, campaign))
  }

  conversions
}

fn parse_conversion(row: Reader, take campaign: Frozen<Text>) -> Conversion {
  Conversion {
    platform: platform_name(row),
    reference: reference(row),
    clicked_at: if cell(row, "clicked_at").is_empty() { none } else { moment(row, "clicked_at") },
    converted_at: moment(row, "converted_at"),
    value: amount(row, "value"),
    campaign,
  }
}

pub fn parse_spend(text: Str) -> List<Spend> {
  // No row is skipped.
  claim if succeeds { result.size == row_count(text) }

  var spent = List<Spend>()
  var row = read_header(text, spend_columns, with_campaigns: true)
  reads_campaign = row.columns.has("campaign")
  while next_row(edit row) {
    invariant spent.size + rows_left(row) == row_count(text)

    spent.push(Spend {
      platform: platform_name(row),
      campaign: if reads_campaign { campaign_name(row) } else { names.no_campaign },
      amount: amount(row, "spend"),
    })
  }

  spent
}

// Each of these columns is required, even one whose cells may be empty, so that a misspelled
// heading can't make all the refunds vanish.
fn read_header(text: Str, required: [Text], with_campaigns: Bool = false) -> Reader {
  claim if succeeds {
    not result.csv.is_exact() and result.csv.separator_byte() == ','
  }

  claim if succeeds and required.size > 0 { rows_left(result) == row_count(text) }

  var rows = csv.reader(text, ',')
  _ = rows.next() catch e { fail malformed(e) }
  width = rows.row.size
  rows.max_cells = width

  var header = Reader { csv: rows, width, columns: Map() }
  optional: List<Text> = if with_campaigns { ["campaign"] } else { [] }
  header.columns = find_columns(header, optional + required)
  missing = required.filter(column => not header.columns.has(column))
  if not missing.is_empty() {
    fail problem(header, "the header lacks {missing.join(", ")}")
  }

  if with_campaigns and not header.columns.has("campaign") { refuse_lost_campaigns(header) }
  refuse_hidden_rows(header)
  header
}

fn find_columns(header: Reader, wanted: [Text]) -> Map<Text, Size> {
  claim if succeeds {
    every _, at in result { at < header.csv.row.size }
  }

  var columns = Map<Text, Size>()
  for at, heading in header.csv.row {
    name = column_name(heading)
    if not wanted.has(name) { continue }
    if columns.has(name) {
      fail problem(header, "more than one column is called {name}")
    }

    columns[name] = at
  }

  columns
}

// The column is optional, so nothing else would notice campaigns under another heading, or rows
// that stray quotes joined to theirs.
fn refuse_lost_campaigns(header: Reader) {
  heading = header.csv.row.first_where(each => column_name(each).contains("campaign")) else return
  (shown, hint) = stray_quotes.describe_heading(seen_heading(heading))
  fail problem(
    header,
    "the header lacks campaign but has \"{shown}\", so rename or remove it{hint}",
  )
}

fn column_name(heading: Str) -> Text { seen_heading(heading).lower_ascii() }

fn seen_heading(heading: Str) -> Text { stray_quotes.trim_heading(names.visible(heading)) }

fn next_row(edit reader: Reader) -> Bool {
  has_row = reader.csv.next() catch e { fail malformed(e) }
  if not has_row { return false }
  if reader.csv.row.size != reader.width {
    fail malformed(csv.ParseError { line: reader.csv.line, kind: :wrong_cell_count })
  }

  refuse_hidden_rows(reader)
  true
}

// This is for the ignored columns, which go by number since their headings may be empty or
// repeated. `cell` is stricter with the others.
fn refuse_hidden_rows(row: Reader) {
  for at, written in row.csv.row {
    if stray_quotes.are_in_ignored_cell(written, row.width) and not row.columns.values().has(at) {
      fail problem(row, stray_quotes.reason("column {at + 1}"))
    }
  }
}

// The only limit on a row's cells is the header's width.
fn malformed(error: csv.ParseError) -> BadInput {
  kind = if error.kind is :too_many_cells { csv.ErrorKind.wrong_cell_count } else { error.kind }
  BadInput { line: error.line, reason: "{kind.message()}" }
}

fn problem(row: Reader, reason: Str) -> BadInput { BadInput { line: row.csv.line, reason } }

fn cell(row: Reader, column: Str) -> Text {
  at = row.columns.get(column) else panic("the header was checked for each column")
  written = row.csv.row[at]
  if stray_quotes.are_in_read_cell(written) { fail problem(row, stray_quotes.reason(column)) }
  unicode.trim(written)
}

fn platform_name(row: Reader) -> Text {
  name = names.platform(cell(row, "platform"))
  if name.is_empty() { fail problem(row, "platform is empty") }
  name
}

fn campaign_name(row: Reader) -> Text { names.campaign(cell(row, "campaign")) }

fn reference(row: Reader) -> Text? {
  bare = names.reference(cell(row, "order_ref"))
  if bare.is_empty() { none } else { bare }
}

// The offset is required, since shops and platforms often keep different time zones.
fn moment(row: Reader, column: Str) -> Moment {
  time.parse(cell(row, column))
    else fail problem(row, "{column} must be a time with its offset, like 2026-11-03T14:05:00Z")
}

fn amount(row: Reader, column: Str) -> Amount {
  written = cell(row, column)
  money.parse(written) catch fault { fail problem(row, "{column} {fault.reason}") }
}

fn amount_or_zero(row: Reader, column: Str) -> Amount {
  if cell(row, column).is_empty() { 0 } else { amount(row, column) }
}
