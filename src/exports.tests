// Writes orders, claims and spend as a shop or a platform might export them.
import random
import time
import ./conversions { Conversion }
import ./money { Amount }
import ./orders { Order }
import ./spending { Spend }

// The header, and then the rows.
pub type Sheet = List<List<Text>>

pub fn of_orders(orders: [Order]) -> Sheet {
  var sheet: Sheet = [["order_ref", "placed_at", "subtotal", "tax", "shipping", "refunded"]]
  for order in orders {
    sheet.push([
      "#{order.reference}",
      time.format(order.placed_at),
      amount(order.goods),
      amount(order.tax),
      amount(order.shipping),
      if order.refunded == 0 { "" } else { amount(order.refunded) },
    ])
  }

  sheet
}

pub fn of_claims(claims: [Conversion]) -> Sheet {
  var sheet: Sheet = [["platform", "order_ref", "clicked_at", "converted_at", "value"]]
  for each in claims {
    sheet.push([
      each.platform,
      each.reference else "",
      each.clicked_at.map(time.format) else "",
      time.format(each.converted_at),
      amount(each.value),
    ])
  }

  sheet
}

pub fn of_campaign_claims(claims: [Conversion]) -> Sheet {
  var sheet = of_claims(claims)
  sheet[0].push("campaign")
  for at, each in claims { sheet[at + 1].push(campaign(each.campaign)) }
  sheet
}

pub fn of_spend(spent: [Spend]) -> Sheet {
  var sheet: Sheet = [["platform", "campaign", "spend"]]
  for row in spent {
    sheet.push([row.platform, campaign(row.campaign), amount(row.amount)])
  }

  sheet
}

fn campaign(name: Str) -> Text {
  if name == "(no campaign)" { "" } else { name }
}

// Adds a column in any place. Its cells would pass for names or amounts.
pub fn add_column(edit sheet: Sheet, heading: Str, edit rng: random.Rng) {
  at = rng.below(sheet[0].size + 1)
  for number, edit row in sheet {
    row.insert(at, if number == 0 { heading } else { "77" })
  }
}

pub fn text(sheet: Sheet) -> Text { sheet.map(cells => cells.join(",")).join("\n") }

// `lines` has the line that each row starts on, counting the header as row 0.
pub data File { text: Text, lines: List<Int> }

// Writes the sheet in a way of its own: with the columns in any order, one more that holds notes,
// headings in either case and with invisible characters, spaces, quotes, blank lines and either
// line ending.
pub fn untidy(sheet: Sheet, edit rng: random.Rng) -> File {
  var columns = List.filled_by(sheet[0].size + 1, at => at)
  rng.shuffle(edit columns)
  ending = ["\n", "\r\n"][rng.below(2)]
  var written: Text = ["", "\u{feff}"][rng.below(2)], lines = List<Int>()
  for number, row in sheet {
    if number > 0 { written += ending.repeat(1 + rng.below(2)) }
    lines.push(written.count("\n") + 1)
    note = if number == 0 { "note" } else { ["", "a, b", "two\nlines", `6" pot`][rng.below(4)] }
    var cells = List<Text>()
    for at in columns {
      cell = row.get(at) else note
      spelled = if number == 0 { untidy_heading(cell, edit rng) } else { cell }
      cells.push(dressed(spelled, edit rng))
    }

    written += cells.join(",")
  }

  File { text: written + ending.repeat(rng.below(3)), lines }
}

fn untidy_heading(heading: Str, edit rng: random.Rng) -> Text {
  cased = if rng.below(2) == 0 { heading.upper_ascii() } else { heading }
  if rng.below(2) == 0 { with_invisibles(" {cased} ", edit rng) } else { cased }
}

fn dressed(cell: Str, edit rng: random.Rng) -> Text {
  padding = ["", " ", "\u{a0}\t"]
  padded = "{padding[rng.below(3)]}{cell}{padding[rng.below(3)]}"
  needs_quotes = cell.has(',') or cell.has('"') or cell.has('\n')
  if needs_quotes or rng.below(3) == 0 { "\"{padded.replace("\"", "\"\"")}\"" } else { padded }
}

const invisible = [
  "\u{ad}",
  "\u{61c}",
  "\u{200b}",
  "\u{200d}",
  "\u{200e}",
  "\u{202a}",
  "\u{2060}",
  "\u{fe0f}",
  "\u{feff}",
]

pub fn with_invisibles(seen: Str, edit rng: random.Rng) -> Text {
  var written = ""
  for letter in seen.chars {
    if rng.below(4) == 0 { written += invisible[rng.below(invisible.size)] }
    written.push_char(letter)
  }

  written
}

const spaces = [" ", "  ", "\t", "\u{a0}", "\u{202f}", " \u{200b} "]

// Spells a name in another way that a person would read as the same.
pub fn disguised(name: Str, edit rng: random.Rng) -> Text {
  var written = ""
  for letter in " {name} ".replace("é", ["é", "e\u{301}"][rng.below(2)]).chars {
    if letter == ' ' {
      written += spaces[rng.below(spaces.size)]
    } else {
      written.push_char(letter)
    }
  }

  with_invisibles(written, edit rng)
}

// Puts something that can't be understood in one cell of this row, and returns its column.
pub fn spoil(edit sheet: Sheet, row: Int, edit rng: random.Rng) -> Text {
  columns = sheet[0].filter(column => not bad_cells(column, sheet[0]).is_empty())
  column = columns[rng.below(columns.size)]
  choices = bad_cells(column, sheet[0])
  at = sheet[0].find(column) else panic("it's from the header")
  sheet[row][at] = choices[rng.below(choices.size)]
  column
}

fn bad_cells(column: Str, header: [Text]) -> List<Text> {
  times: List<Text> = [
    "monday",
    "2026-11-10",
    "2026-11-10T12:00:00",
    "2026-11-31T12:00:00Z",
    "2026-11-10T24:00:00Z",
    "11/10/2026 12:00 +00:00",
    "1794312000",
  ]

  amounts: List<Text> = [
    "n/a", "-", "-0.01", "(5.00)", "0.001", "$5", "5 EUR", "1,200.00", "12,50", "1 200", "1.2.3",
    "NaN", "92233720368547758.08",
  ]

  match column {
    "platform" => [""]
    "campaign" => []
    "order_ref" => if header.has("platform") { [] } else { ["", "#"] }
    "clicked_at" => times
    "placed_at" | "converted_at" => times + [""]
    "subtotal" | "value" | "spend" => amounts + [""]
    else => amounts
  }
}

fn amount(cents: Amount) -> Text { "{cents / 100}.{cents / 10 % 10}{cents % 10}" }
