// The report that a person reads.
import unicode { Align }
import ./audit { Audit }
import ./bridge { Step }
import ./habits { Habits }
import ./money { Cents, grouped }
import ./names { no_campaign }
import ./returns { Account, Returns, Tally, ratio }
import ./spans
import ./statement { Statement }
import ./statistics { Statistics }
import ./windows { Windows }

pub fn text(audit: Audit, windows: Windows, on_spend: Returns?) -> Text {
  platforms = audit.statement.by_platform.keys().sorted()
  var sections: List<Text> = [
    headline(audit.statement.total.claimed, audit.statement.real),
    steps_table(audit.statement, platforms),
  ]

  if not platforms.is_empty() {
    all_statistics = statistics.by_platform(audit.ledger)
    sections.push(pairing_table(all_statistics, platforms))
    sections.push(habit_table(audit.habits, platforms))
    sections.push(lag_table(all_statistics, windows, platforms))
  }

  if on_spend is some(figures) { sections.push(returns_table(figures)) }
  sections.join("\n")
}

fn headline(claimed: Cents, real: Cents) -> Text {
  comparison = if claimed > real {
    "{grouped(claimed - real)} more than"
  } else if claimed < real {
    "{grouped(real - claimed)} less than"
  } else {
    "exactly"
  }

  "The platforms claim {grouped(claimed)}, which is {comparison} the {grouped(real)} really sold.\n"
}

// Has a column for each platform, and one for the total.
fn steps_table(statement: Statement, platforms: [Text]) -> Text {
  var columns = platforms.map(platform => statement.by_platform[platform])
  columns.push(statement.total)
  blanks: List<Text> = List.filled(platforms.size, "")

  var rows: List<List<Text>> = [row("From claimed to real revenue", platforms + ["Total"])]
  rows.push(row("Claimed revenue", columns.map(column => grouped(column.claimed))))
  for step in Step.all {
    rows.push(row("  {step.label}", columns.map(column => signed(column.change(step)))))
  }

  rows.push(row("Earned by the platforms", columns.map(column => grouped(column.earned))))
  rows.push(row("  Orders that no platform earned", blanks + [signed(statement.unearned)]))
  rows.push(row("Real revenue", blanks + [grouped(statement.real)]))
  tabulate(rows)
}

fn pairing_table(all_statistics: Map<Text, Statistics>, platforms: [Text]) -> Text {
  columns = platforms.map(platform => all_statistics[platform])
  tabulate([
    row("How the claims were paired", platforms),
    row("  By order reference", columns.map(column => column.by_reference.with_commas())),
    row("  By time and value", columns.map(column => column.by_time_and_value.with_commas())),
    row("  With no order", columns.map(column => column.no_order.with_commas())),
  ])
}

fn habit_table(habits: Habits, platforms: [Text]) -> Text {
  columns = platforms.map(platform => habits.evidence(platform))
  tabulate([
    row("What the values include", platforms),
    row("  Tax", columns.map(column => "{column.includes_tax()}")),
    row("  Shipping", columns.map(column => "{column.includes_shipping()}")),
    row(
      "  Claims that fit this",
      columns.map(column => column.fits_of(column.best()).with_commas()),
    ),
  ])
}

fn lag_table(all_statistics: Map<Text, Statistics>, windows: Windows, platforms: [Text]) -> Text {
  columns = platforms.map(platform => all_statistics[platform])
  tabulate([
    row("Time from click to order", platforms),
    row("  Allowed", platforms.map(platform => spans.text(windows.allowed(platform)))),
    row("  Median", columns.map(column => column.median_lag().map(spans.text) else "-")),
    row("  Longest", columns.map(column => column.longest_lag().map(spans.text) else "-")),
    row("  Claims that were too late", columns.map(column => column.too_late.with_commas())),
    row("  Clicks after the order", columns.map(column => column.before_click.with_commas())),
  ])
}

fn returns_table(figures: Returns) -> Text {
  spend = if figures.has_fee { "Spend with fee" } else { "Spend" }
  var rows: List<List<Text>> = [
    [
      "Return on spend",
      spend,
      "Claimed",
      "Earned",
      "Earned alone",
      "Claimed return",
      "Real return",
    ],
  ]

  for platform in figures.by_platform.keys().sorted() {
    account = figures.by_platform[platform]
    rows.push(tally_row(platform, account.total))
    rows.append(campaign_rows(account))
  }

  rows.push(tally_row("Total", figures.total))
  tabulate(rows)
}

fn campaign_rows(account: Account) -> List<List<Text>> {
  if account.by_campaign.size == 1 and account.by_campaign.has(no_campaign) { return [] }
  account.by_campaign.entry_list()
    .sorted_by(entry => (-entry.value.spend, entry.key[..]))
    .map(entry => tally_row("  {entry.key}", entry.value))
}

fn tally_row(label: Str, tally: Tally) -> List<Text> {
  amounts = [tally.spend, tally.claimed, tally.earned, tally.earned_alone].map(grouped)
  ratios = [tally.claimed, tally.earned].map(revenue => ratio(revenue, tally.spend))
  row(label, amounts + ratios.map(hundredths => hundredths.map(grouped) else "-"))
}

fn signed(change: Cents) -> Text {
  if change > 0 { "+{grouped(change)}" } else { grouped(change) }
}

fn row(label: Str, cells: [Text]) -> List<Text> { ["{label}"] + cells }

// The first row is the heading. The labels are aligned left, and the rest right.
fn tabulate(rows: [List<Text>]) -> Text {
  alignments = List.filled_by(rows[0].size, at => if at == 0 { Align.left } else { Align.right })
  unicode.format_table(rows, alignments)
}
