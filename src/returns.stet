// Adds up what each campaign cost, claimed and earned.
import ./audit { Audit }
import ./conversions { Conversion }
import ./credit { Entry, Sale }
import ./fees { Rate, is_within_a_cent, rounded_fee }
import ./habits { Habits }
import ./money { Cents }
import ./spending { Spend }
import ./statement { entries_figure, orphans_figure, sales_figure }

// The money in one row of the table.
pub type Tally {
  pub readonly spend: Cents = 0,
  pub readonly claimed: Cents = 0,
  pub readonly earned: Cents = 0,
  pub readonly earned_alone: Cents = 0,  // from orders on which no other platform has a good claim
}
  claim @spend >= 0 and @claimed >= 0 and 0 <= @earned_alone <= @earned

type Column = spend | claimed | earned | earned_alone

spec fn Tally.figure(self, column: Column) -> Int {
  match column {
    :spend => @spend
    :claimed => @claimed
    :earned => @earned
    :earned_alone => @earned_alone
  }
}

fn Tally.add(edit self, other: Tally) {
  @spend += other.spend
  @claimed += other.claimed
  @earned += other.earned
  @earned_alone += other.earned_alone
}

// Revenue divided by spend, in hundredths, rounded down.
pub fn ratio(revenue: Cents, spend: Cents) -> i128? {
  require revenue >= 0, spend >= 0
  claim (result is none) == (spend == 0)
  claim if result is some(hundredths) {
    hundredths * spend <= 100 * revenue < (hundredths + 1) * spend
  }

  // A loss never looks like breaking even, nor the other way round.
  claim if result is some(hundredths) { (hundredths < 100) == (revenue < spend) }

  if spend == 0 { none } else { revenue * 100 / spend }
}

// With the same revenue, a higher cost never shows a higher return.
pub proof fn cost_never_raises_return(revenue: Cents, spend: Cents, with_fee: Cents) {
  require revenue >= 0, 0 < spend <= with_fee
  claim ratio(revenue, spend) is some(plain)
    and ratio(revenue, with_fee) is some(raised)
    and raised <= plain
}

// One platform's campaigns.
pub type Account {
  pub readonly by_campaign: Map<Text, Tally> = Map(),
  pub readonly total: Tally = Tally {},
}
  // The campaigns add up to their platform.
  claim every column: Column {
    @by_campaign.values().sum(tally => tally.figure(column)) == @total.figure(column)
  }

fn Account.add(edit self, campaign: Str, tally: Tally) {
  @by_campaign.get_or_insert(campaign, Tally {}).add(tally)
  @total.add(tally)
}

// Whether only the spend has changed, by its fee to within a cent.
spec fn Tally.is_raised_from(self, before: Tally, rate: Rate) -> Bool {
  is_within_a_cent(@spend - before.spend, before.spend, rate)
    and @claimed == before.claimed
    and @earned == before.earned
    and @earned_alone == before.earned_alone
}

// The same for a platform and its campaigns, which get their nearest cents if those add up to it.
spec fn Account.is_raised_from(self, before: Account, rate: Rate) -> Bool {
  @total.is_raised_from(before.total, rate)
    and (every name: Text { @by_campaign.has(name) == before.by_campaign.has(name) })
    and (every name, tally in before.by_campaign { @by_campaign[name].is_raised_from(tally, rate) })
    and if before.by_campaign.values().sum(tally => rounded_fee(tally.spend, rate))
        == @total.spend - before.total.spend {
          every name, tally in before.by_campaign {
            @by_campaign[name].spend == tally.spend + rounded_fee(tally.spend, rate)
          }
        }
}

fn Account.add_fee(edit self, fee: Cents, rate: Rate) {
  proved require is_within_a_cent(fee, @total.spend, rate)
  claim @total.spend == old @total.spend + fee
  claim @is_raised_from(old self, rate)

  spec before = self
  spends = Map.of(@by_campaign.entry_list(), each => (each.key, each.value.spend))
  prove spends.values() == @by_campaign.values().map(tally => tally.spend)
  prove spends.values().sum() == @by_campaign.values().sum(tally => tally.figure(:spend))
  prove every name: Text { spends.has(name) == @by_campaign.has(name) }
  shares = fees.share_out(fee, spends, rate)
  for campaign, share in shares {
    invariant @total.spend + _rest.entry_list().sum(each => each.value) == before.total.spend + fee
    invariant every name: Text { @by_campaign.has(name) == before.by_campaign.has(name) }
    invariant every name, tally in before.by_campaign {
      if _rest.has(name) {
        @by_campaign[name] == tally
      } else {
        @by_campaign[name].is_raised_from(tally, rate)
          and @by_campaign[name].spend == tally.spend + shares[name]
      }
    }

    @add(campaign, Tally { spend: share })
  }
}

pub type Returns {
  pub readonly by_platform: Map<Text, Account> = Map(),
  pub readonly total: Tally = Tally {},
  pub readonly has_fee: Bool = false,  // whether the spend includes one
}
  // The platforms add up to the total.
  claim every column: Column {
    @by_platform.values().sum(account => account.total.figure(column)) == @total.figure(column)
  }

// A row of the table: one of a platform's campaigns, or with none, the whole platform.
data Row { platform: Text, campaign: Text? }

spec fn Row.covers(self, platform: Str, campaign: Str) -> Bool {
  @platform == platform and (@campaign is none or @campaign == campaign)
}

// An amount in the table, which is 0 if there's no such row.
spec fn Returns.figure(self, row: Row, column: Column) -> Int {
  account = @by_platform.get(row.platform) else return 0
  campaign = row.campaign else return account.total.figure(column)
  if account.by_campaign.get(campaign) is some(tally) { tally.figure(column) } else { 0 }
}

spec fn from_spend(spent: [Spend], row: Row, column: Column) -> Int {
  spent.sum(each => {
    if column is :spend and row.covers(each.platform, each.campaign) { each.amount } else { 0 }
  })
}

spec fn from_orphans(orphans: [Conversion], row: Row, column: Column) -> Int {
  orphans.sum(each => {
    if column is :claimed and row.covers(each.platform, each.campaign) { each.value } else { 0 }
  })
}

spec fn from_sales(sales: [Sale], row: Row, column: Column) -> Int {
  sales.sum(sale => sale.entries.sum(entry => from_entry(entry, sale, row, column)))
}

spec fn from_entry(entry: Entry, sale: Sale, row: Row, column: Column) -> Int {
  platform = entry.conversion.platform
  if not row.covers(platform, entry.conversion.campaign) { return 0 }
  match (entry.verdict, column) {
    (_, :claimed) => entry.conversion.value
    (:earned(share), :earned) => share.credit
    (:earned(share), :earned_alone) if is_alone(platform, sale) => share.credit
    else => 0
  }
}

// Whether no other platform has a good claim on the order.
spec fn is_alone(platform: Str, sale: Sale) -> Bool {
  every entry in sale.entries {
    if entry.verdict is :earned(_) | :duplicate { entry.conversion.platform == platform }
  }
}

pub fn of(audit: Audit, spent: [Spend]) -> Returns {
  // Each row of spend and each claim counts once, in its own campaign and platform, and no other.
  claim every row: Row {
    every column: Column {
      result.figure(row, column)
        == from_spend(spent, row, column)
          + from_sales(audit.ledger.sales, row, column)
          + from_orphans(audit.ledger.orphans, row, column)
    }
  }

  // Each platform claims and earns the same as in the steps.
  claim every row: Row {
    if row.campaign is none {
      result.figure(row, :claimed) == audit.statement.figure(row.platform, :claimed)
        and result.figure(row, :earned) == audit.statement.figure(row.platform, :earned)
    }
  } by {
    same_as_steps(audit.ledger.sales, audit.habits, row)
    spec orphans = audit.ledger.orphans
    prove from_orphans(orphans, row, :claimed) == orphans_figure(orphans, row.platform, :claimed)
    prove from_orphans(orphans, row, :earned) == orphans_figure(orphans, row.platform, :earned)
  }

  var returns = Returns {}
  for each in spent {
    returns.add(each.platform, each.campaign, Tally { spend: each.amount })
  }

  for sale in audit.ledger.sales { returns.add_sale(sale) }
  for orphan in audit.ledger.orphans {
    returns.add(orphan.platform, orphan.campaign, Tally { claimed: orphan.value })
  }

  returns
}

proof fn same_as_steps(sales: [Sale], habits: Habits, row: Row) {
  require row.campaign is none
  claim from_sales(sales, row, :claimed) == sales_figure(sales, habits, row.platform, :claimed)
  claim from_sales(sales, row, :earned) == sales_figure(sales, habits, row.platform, :earned)

  last = sales.last() else return
  same_as_steps(sales[..sales.size - 1], habits, row)
  prove last.entries.sum(entry => from_entry(entry, last, row, :claimed))
    == entries_figure(last.entries, last.order, habits, row.platform, :claimed)
  prove last.entries.sum(entry => from_entry(entry, last, row, :earned))
    == entries_figure(last.entries, last.order, habits, row.platform, :earned)
}

// Each platform that has a good claim has just one that earns, so it's enough to count those.
fn has_several_earners(sale: Sale) -> Bool {
  claim every at, entry in sale.entries {
    if entry.verdict is :earned(_) { result == not is_alone(entry.conversion.platform, sale) }
  } by {
    alone_if_only_earner(sale, at)
  }

  sale.entries.count(entry => entry.verdict is :earned(_)) > 1
}

proof fn alone_if_only_earner(sale: Sale, at: Int) {
  require 0 <= at < sale.entries.size, sale.entries[at].verdict is :earned(_)
  claim is_alone(sale.entries[at].conversion.platform, sale)
    == (sale.entries.count(entry => entry.verdict is :earned(_)) <= 1)
}

fn Returns.add_sale(edit self, sale: Sale) {
  claim every row: Row {
    every column: Column {
      @figure(row, column)
        == (old self).figure(row, column)
          + sale.entries.sum(entry => from_entry(entry, sale, row, column))
    }
  }

  is_shared = has_several_earners(sale)
  for entry in sale.entries {
    @add(entry.conversion.platform, entry.conversion.campaign, Tally {
      claimed: entry.conversion.value,
      earned: entry.credit(),
      earned_alone: if is_shared { 0 } else { entry.credit() },
    })
  }
}

fn Returns.add(edit self, platform: Str, campaign: Str, tally: Tally) {
  claim every row: Row {
    every column: Column {
      @figure(row, column)
        == (old self).figure(row, column)
          + if row.covers(platform, campaign) { tally.figure(column) } else { 0 }
    }
  }

  @by_platform.get_or_insert_by(platform, () => Account {}).add(campaign, tally)
  @total.add(tally)
}

// The fee is worked out on the total, and shared out from there, so that the rows still add up.
pub fn Returns.add_fee(edit self, rate: Rate) {
  spec before = (old self)
  claim @total.spend == before.total.spend + rounded_fee(before.total.spend, rate)
  claim @total.is_raised_from(before.total, rate)
  claim every name: Text { @by_platform.has(name) == before.by_platform.has(name) }
  claim every name, account in before.by_platform {
    @by_platform[name].is_raised_from(account, rate)
  }

  // Each platform gets its own nearest cent, unless those don't add up.
  claim if before.by_platform.values().sum(account => rounded_fee(account.total.spend, rate))
      == rounded_fee(before.total.spend, rate) {
    every name, account in before.by_platform {
      @by_platform[name].total.spend == account.total.spend + rounded_fee(account.total.spend, rate)
    }
  }

  // A fee never lowers a cost, and at most doubles it, so what cost nothing still costs nothing.
  claim every row: Row {
    before.figure(row, :spend) <= @figure(row, :spend) <= 2 * before.figure(row, :spend)
  } by {
    row_is_raised(before, self, row, rate)
    fees.is_within_spend(
      @figure(row, :spend) - before.figure(row, :spend),
      before.figure(row, :spend),
      rate,
    )
  }

  spends = Map.of(@by_platform.entry_list(), each => (each.key, each.value.total.spend))
  prove spends.size == @by_platform.size
  prove spends.values() == @by_platform.values().map(account => account.total.spend)
  prove spends.values().sum() == @by_platform.values().sum(account => account.total.figure(:spend))
  prove spends.values().sum(spend => rounded_fee(spend, rate))
    == @by_platform.values().sum(account => rounded_fee(account.total.spend, rate))
  prove every name: Text { spends.has(name) == @by_platform.has(name) }
  prove every name, account in @by_platform { spends[name] == account.total.spend }
  shares = fees.share_out(fees.on(@total.spend, rate), spends, rate)
  for platform, share in shares {
    invariant @total.spend + _rest.entry_list().sum(each => each.value)
      == before.total.spend + rounded_fee(before.total.spend, rate)
    invariant @total.claimed == before.total.claimed
      and @total.earned == before.total.earned
      and @total.earned_alone == before.total.earned_alone
    invariant every name: Text { @by_platform.has(name) == before.by_platform.has(name) }
    invariant every name, account in before.by_platform {
      if _rest.has(name) {
        identical(@by_platform[name], account)
      } else {
        @by_platform[name].is_raised_from(account, rate)
          and @by_platform[name].total.spend == account.total.spend + shares[name]
      }
    }

    @by_platform[platform].add_fee(share, rate)
    @total.add(Tally { spend: share })
  }

  @has_fee = true
}

proof fn row_is_raised(before: Returns, after: Returns, row: Row, rate: Rate) {
  require every name: Text { after.by_platform.has(name) == before.by_platform.has(name) }
  require every name, account in before.by_platform {
    after.by_platform[name].is_raised_from(account, rate)
  }

  claim before.figure(row, :spend) >= 0
  claim is_within_a_cent(
    after.figure(row, :spend) - before.figure(row, :spend),
    before.figure(row, :spend),
    rate,
  )
}
