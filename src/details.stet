// A CSV row for each claim, so that a figure in the report can be traced to the claims behind it.
import csv
import printf
import time
import ./audit { Audit }
import ./bridge { Bridge, Figure, Step }
import ./conversions { Conversion }
import ./credit { Sale, Verdict, claims_on }
import ./habits { Habits }
import ./ledger { Ledger, claims_in }
import ./money
import ./statement { entries_figure, orphans_figure, sales_figure }

spec data Row { conversion: Conversion, steps: Bridge }

// `rows` is what has been written so far. Only the proofs keep it.
type Sheet { text: Text, with_campaigns: Bool, rows: ProofOnly<List<Row>> = proof_only([]) }

fn Sheet.add(edit self, conversion: Conversion, outcome: [Text], steps: Bridge) {
  claim @rows == old @rows + [Row { conversion, steps }]

  var cells = claim_cells(conversion) + outcome + amount_cells(steps)
  if @with_campaigns { cells.push(safe(conversion.campaign)) }
  @text += csv_line(cells)
  @rows = proof_only(@rows + [Row { conversion, steps }])
}

spec fn rows_figure(rows: [Row], platform: Str, figure: Figure) -> Int {
  rows.sum(row => if row.conversion.platform == platform { row.steps.figure(figure) } else { 0 })
}

pub fn text(audit: Audit, with_campaigns: Bool) -> Text {
  sheet = sheet_of(audit, with_campaigns)
  take sheet.text
}

// The claims on one order are next to each other, and those with no order come last.
fn sheet_of(audit: Audit, with_campaigns: Bool) -> Sheet {
  // Each claim has one row, and each platform's rows add up to its column in the report.
  claim result.rows.map(row => row.conversion) == claims_in(audit.ledger)
  claim every platform: Text {
    every figure: Figure {
      rows_figure(result.rows, platform, figure) == audit.statement.figure(platform, figure)
    }
  }

  Ledger { sales, orphans } = audit.ledger
  var sheet = Sheet { text: csv_line(header(with_campaigns)), with_campaigns }
  for at, sale in sales {
    invariant sheet.rows.map(row => row.conversion) == sales[..at].flat_map(each => claims_on(each))
    invariant every platform: Text {
      every figure: Figure {
        rows_figure(sheet.rows, platform, figure)
          == sales_figure(sales[..at], audit.habits, platform, figure)
      }
    }

    sheet.add_sale(sale, audit.habits)
  }

  for at, orphan in orphans {
    invariant sheet.rows.map(row => row.conversion)
      == sales.flat_map(each => claims_on(each)) + orphans[..at]
    invariant every platform: Text {
      every figure: Figure {
        rows_figure(sheet.rows, platform, figure)
          == sales_figure(sales, audit.habits, platform, figure)
            + orphans_figure(orphans[..at], platform, figure)
      }
    }

    sheet.add(orphan, ["", "", "no_order"], bridge.of_orphan(orphan))
  }

  sheet
}

fn Sheet.add_sale(edit self, sale: Sale, habits: Habits) {
  claim @rows.map(row => row.conversion) == (old @rows).map(row => row.conversion) + claims_on(sale)
  claim every platform: Text {
    every figure: Figure {
      rows_figure(@rows, platform, figure)
        == rows_figure(old @rows, platform, figure)
          + entries_figure(sale.entries, sale.order, habits, platform, figure)
    }
  }

  for entry in sale.entries {
    conversion = entry.conversion
    paired_by = if conversion.refers_to(sale.order) { "reference" } else { "time_and_value" }
    outcome: List<Text> = [safe(sale.order.reference), paired_by, verdict_name(entry.verdict)]
    @add(conversion, outcome, bridge.of_entry(entry, sale.order, habits.of(conversion.platform)))
  }
}

fn header(with_campaigns: Bool) -> List<Text> {
  first: List<Text> = [
    "platform", "order_ref", "clicked_at", "converted_at", "paired_with", "paired_by", "verdict",
    "claimed",
  ]

  last: List<Text> = if with_campaigns { ["earned", "campaign"] } else { ["earned"] }
  first + Step.all.map(step => "{step}") + last
}

table verdict_name(verdict: Verdict) -> Str {
  :no_click       => "no_click"
  :outside_window => "outside_window"
  :duplicate      => "duplicate"
  :earned(_)      => "earned"
}

fn claim_cells(conversion: Conversion) -> List<Text> {
  [
    safe(conversion.platform),
    conversion.reference.map(safe) else "",
    conversion.clicked_at.map(time.format) else "",
    time.format(conversion.converted_at),
  ]
}

fn amount_cells(steps: Bridge) -> List<Text> {
  changes = Step.all.map(step => money.plain(steps.change(step)))
  [money.plain(steps.claimed)] + changes + [money.plain(steps.earned)]
}

fn csv_line(cells: [Text]) -> Text {
  if is_quoted_only_for_placeholders(cells) { bare_line(cells) } else { escaped_line(cells) }
}

// The library quotes a whole row if any cell starts with a bracket. A placeholder is harmless, so
// this asks the library whether the row would need quotes without its placeholders.
fn is_quoted_only_for_placeholders(cells: [Text]) -> Bool {
  if not cells.any(is_placeholder) { return false }
  others = cells.filter(cell => not is_placeholder(cell))
  escaped_line(others) == bare_line(others)
}

// Words in brackets, such as (not set).
fn is_placeholder(cell: Str) -> Bool {
  opened = cell.strip_prefix("(") else return false
  words = opened.strip_suffix(")") else return false
  words.bytes.all(byte => byte.is_letter() or byte == ' ')
}

fn bare_line(cells: [Text]) -> Text { "{cells.join(",")}\n" }

// Quotes what has to be quoted, and keeps a spreadsheet from running any cell as a formula.
fn escaped_line(cells: [Text]) -> Text {
  var writer = csv.Writer.for_people(',', line_ending: :lf)
  writer.write_row(cells)
  writer.take_text()
}

// Anyone can send a platform a reference, and this may be printed on a terminal.
fn safe(cell: Str) -> Text { printf.replace_control_chars(cell) }
