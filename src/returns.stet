// Adds up what each campaign cost, claimed and earned. An agency's fee is added afterwards, in
// returns_fee.stet.
import ./audit { Audit }
import ./conversions { Conversion }
import ./credit { Entry, Sale }
import ./fees { Rate, is_within_a_cent, rounded_fee }
import ./habits { Habits }
import ./money { Cents }
import ./spending { Spend }
import ./statement { entries_figure, orphans_figure, sales_figure }

part returns_fee

// The money in one row of the table.
pub type Tally {
  pub readonly spend: Cents = 0,
  pub readonly claimed: Cents = 0,
  pub readonly earned: Cents = 0,
  pub readonly earned_alone: Cents = 0,  // from orders on which no other platform has a good claim
}
  claim @spend >= 0 and @claimed >= 0 and 0 <= @earned_alone <= @earned

type Column = spend | claimed | earned | earned_alone

spec fn Tally.figure(self, column: Column) -> Int {
  match column {
    :spend => @spend
    :claimed => @claimed
    :earned => @earned
    :earned_alone => @earned_alone
  }
}

fn Tally.add(edit self, other: Tally) {
  @spend += other.spend
  @claimed += other.claimed
  @earned += other.earned
  @earned_alone += other.earned_alone
}

// Revenue divided by spend, in hundredths, rounded down.
pub fn ratio(revenue: Cents, spend: Cents) -> i128? {
  require revenue >= 0, spend >= 0
  claim (result is none) == (spend == 0)
  claim if result is some(hundredths) {
    hundredths * spend <= 100 * revenue < (hundredths + 1) * spend
  }

  // A loss never looks like breaking even, nor the other way round.
  claim if result is some(hundredths) { (hundredths < 100) == (revenue < spend) }

  if spend == 0 { none } else { revenue * 100 / spend }
}

// One platform's campaigns.
pub type Account {
  pub readonly by_campaign: Map<Text, Tally> = Map(),
  pub readonly total: Tally = Tally {},
}
  // The campaigns add up to their platform.
  claim every column: Column {
    @by_campaign.values().sum(tally => tally.figure(column)) == @total.figure(column)
  }

fn Account.add(edit self, campaign: Str, tally: Tally) {
  @by_campaign.get_or_insert(campaign, Tally {}).add(tally)
  @total.add(tally)
}

pub type Returns {
  pub readonly by_platform: Map<Text, Account> = Map(),
  pub readonly total: Tally = Tally {},
  pub readonly has_fee: Bool = false,  // whether the spend includes one
}
  // The platforms add up to the total.
  claim every column: Column {
    @by_platform.values().sum(account => account.total.figure(column)) == @total.figure(column)
  }

// A row of the table: one of a platform's campaigns, or with none, the whole platform.
data Row { platform: Text, campaign: Text? }

spec fn Row.covers(self, platform: Str, campaign: Str) -> Bool {
  @platform == platform and (@campaign is none or @campaign == campaign)
}

// An amount in the table, which is 0 if there's no such row.
spec fn Returns.figure(self, row: Row, column: Column) -> Int {
  account = @by_platform.get(row.platform) else return 0
  campaign = row.campaign else return account.total.figure(column)
  if account.by_campaign.get(campaign) is some(tally) { tally.figure(column) } else { 0 }
}

spec fn from_spend(spent: [Spend], row: Row, column: Column) -> Int {
  spent.sum(each => {
    if column is :spend and row.covers(each.platform, each.campaign) { each.amount } else { 0 }
  })
}

spec fn from_orphans(orphans: [Conversion], row: Row, column: Column) -> Int {
  orphans.sum(each => {
    if column is :claimed and row.covers(each.platform, each.campaign) { each.value } else { 0 }
  })
}

spec fn from_sales(sales: [Sale], row: Row, column: Column) -> Int {
  sales.sum(sale => sale.entries.sum(entry => from_entry(entry, sale, row, column)))
}

spec fn from_entry(entry: Entry, sale: Sale, row: Row, column: Column) -> Int {
  platform = entry.conversion.platform
  if not row.covers(platform, entry.conversion.campaign) { return 0 }
  match (entry.verdict, column) {
    (_, :claimed) => entry.conversion.value
    (:earned(share), :earned) => share.credit
    (:earned(share), :earned_alone) if is_alone(platform, sale) => share.credit
    else => 0
  }
}

// Whether no other platform has a good claim on the order.
spec fn is_alone(platform: Str, sale: Sale) -> Bool {
  every entry in sale.entries {
    if entry.verdict is :earned(_) | :duplicate { entry.conversion.platform == platform }
  }
}

pub fn of(audit: Audit, spent: [Spend]) -> Returns {
  // Each row of spend and each claim counts once, in its own campaign and platform, and no other.
  claim every row: Row {
    every column: Column {
      result.figure(row, column)
        == from_spend(spent, row, column)
          + from_sales(audit.ledger.sales, row, column)
          + from_orphans(audit.ledger.orphans, row, column)
    }
  }

  // Each platform claims and earns the same as in the steps.
  claim every row: Row {
    if row.campaign is none {
      result.figure(row, :claimed) == audit.statement.figure(row.platform, :claimed)
        and result.figure(row, :earned) == audit.statement.figure(row.platform, :earned)
    }
  } by {
    // Both tables are sums over the ledger, and each sale and each orphan adds the same to both.
    same_as_steps(audit.ledger.sales, audit.habits, row)
    spec orphans = audit.ledger.orphans
    prove from_orphans(orphans, row, :claimed) == orphans_figure(orphans, row.platform, :claimed)
    prove from_orphans(orphans, row, :earned) == orphans_figure(orphans, row.platform, :earned)
  }

  var returns = Returns {}
  for each in spent {
    returns.add(each.platform, each.campaign, Tally { spend: each.amount })
  }

  for sale in audit.ledger.sales { returns.add_sale(sale) }
  for orphan in audit.ledger.orphans {
    returns.add(orphan.platform, orphan.campaign, Tally { claimed: orphan.value })
  }

  returns
}

// It's by induction: the sales before the last agree, and so do the last one's entries.
proof fn same_as_steps(sales: [Sale], habits: Habits, row: Row) {
  require row.campaign is none
  claim from_sales(sales, row, :claimed) == sales_figure(sales, habits, row.platform, :claimed)
  claim from_sales(sales, row, :earned) == sales_figure(sales, habits, row.platform, :earned)

  last = sales.last() else return
  same_as_steps(sales[..sales.size - 1], habits, row)
  prove last.entries.sum(entry => from_entry(entry, last, row, :claimed))
    == entries_figure(last.entries, last.order, habits, row.platform, :claimed)
  prove last.entries.sum(entry => from_entry(entry, last, row, :earned))
    == entries_figure(last.entries, last.order, habits, row.platform, :earned)
}

// Each platform that has a good claim has just one that earns, so it's enough to count those.
fn has_several_earners(sale: Sale) -> Bool {
  claim every at, entry in sale.entries {
    if entry.verdict is :earned(_) { result == not is_alone(entry.conversion.platform, sale) }
  } by {
    alone_if_only_earner(sale, at)
  }

  sale.entries.count(entry => entry.verdict is :earned(_)) > 1
}

proof fn alone_if_only_earner(sale: Sale, at: Int) {
  require 0 <= at < sale.entries.size, sale.entries[at].verdict is :earned(_)
  claim is_alone(sale.entries[at].conversion.platform, sale)
    == (sale.entries.count(entry => entry.verdict is :earned(_)) <= 1)
}

fn Returns.add_sale(edit self, sale: Sale) {
  claim every row: Row {
    every column: Column {
      @figure(row, column)
        == (old self).figure(row, column)
          + sale.entries.sum(entry => from_entry(entry, sale, row, column))
    }
  }

  is_shared = has_several_earners(sale)
  for entry in sale.entries {
    @add(entry.conversion.platform, entry.conversion.campaign, Tally {
      claimed: entry.conversion.value,
      earned: entry.credit(),
      earned_alone: if is_shared { 0 } else { entry.credit() },
    })
  }
}

fn Returns.add(edit self, platform: Str, campaign: Str, tally: Tally) {
  claim every row: Row {
    every column: Column {
      @figure(row, column)
        == (old self).figure(row, column)
          + if row.covers(platform, campaign) { tally.figure(column) } else { 0 }
    }
  }

  @by_platform.get_or_insert_by(platform, () => Account {}).add(campaign, tally)
  @total.add(tally)
}
