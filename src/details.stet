// A CSV row for each claim, so that a figure in the report can be traced to the claims behind it.
import csv
import printf
import time
import ./audit { Audit }
import ./bridge { Bridge, Step }
import ./conversions { Conversion }
import ./credit { Verdict }
import ./money

// The claims on one order are next to each other, and those with no order come last.
pub fn text(audit: Audit) -> Text {
  var writer = csv.Writer.for_people(',', line_ending: :lf)
  writer.write_row(header())
  for sale in audit.ledger.sales {
    for entry in sale.entries {
      conversion = entry.conversion
      paired_by = if conversion.names(sale.order) { "reference" } else { "time_and_value" }
      outcome: List<Text> = [safe(sale.order.reference), paired_by, verdict_name(entry.verdict)]
      steps = bridge.of_entry(entry, sale.order, audit.bases.of(conversion.platform))
      writer.write_row(claim_cells(conversion) + outcome + amount_cells(steps))
    }
  }

  for orphan in audit.ledger.orphans {
    outcome: List<Text> = ["", "", "no_order"]
    writer.write_row(claim_cells(orphan) + outcome + amount_cells(bridge.of_orphan(orphan)))
  }

  writer.take_text()
}

fn header() -> List<Text> {
  first: List<Text> = [
    "platform", "order_ref", "clicked_at", "converted_at", "paired_with", "paired_by", "verdict",
    "claimed",
  ]

  first + Step.all.map(step => "{step}") + ["earned"]
}

table verdict_name(verdict: Verdict) -> Str {
  :no_click       => "no_click"
  :outside_window => "outside_window"
  :duplicate      => "duplicate"
  :earned(_)      => "earned"
}

fn claim_cells(conversion: Conversion) -> List<Text> {
  [
    safe(conversion.platform),
    conversion.reference.map(safe) else "",
    conversion.clicked_at.map(time.format) else "",
    time.format(conversion.converted_at),
  ]
}

fn amount_cells(steps: Bridge) -> List<Text> {
  changes = Step.all.map(step => money.plain(steps.change(step)))
  [money.plain(steps.claimed)] + changes + [money.plain(steps.earned)]
}

// Anyone can send a platform a reference, and this may be printed on a terminal.
fn safe(cell: Str) -> Text { printf.replace_control_chars(cell) }
