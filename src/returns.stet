// Adds up what each campaign cost, claimed and earned.
import ./audit { Audit }
import ./credit { Sale }
import ./money { Cents }
import ./spending { Spend }

// The money in one row of the table.
pub data Tally {
  spend: Cents = 0,
  claimed: Cents = 0,
  earned: Cents = 0,
  earned_alone: Cents = 0,  // from orders on which no other platform has a good claim
}

fn Tally.add(edit self, other: Tally) {
  @spend += other.spend
  @claimed += other.claimed
  @earned += other.earned
  @earned_alone += other.earned_alone
}

// Revenue divided by spend, in hundredths. It's rounded down, so a loss never looks like breaking
// even.
pub fn ratio(revenue: Cents, spend: Cents) -> i128? {
  require revenue >= 0, spend >= 0

  if spend == 0 { none } else { revenue * 100 / spend }
}

// One platform's campaigns.
pub type Account {
  pub readonly by_campaign: Map<Text, Tally> = Map(),
  pub readonly total: Tally = Tally {},
}

fn Account.add(edit self, campaign: Str, tally: Tally) {
  @by_campaign.get_or_insert(campaign, Tally {}).add(tally)
  @total.add(tally)
}

pub type Returns {
  pub readonly by_platform: Map<Text, Account> = Map(),
  pub readonly total: Tally = Tally {},
}

pub fn of(audit: Audit, spent: [Spend]) -> Returns {
  var returns = Returns {}
  for row in spent {
    returns.add(row.platform, row.campaign, Tally { spend: row.amount })
  }

  for sale in audit.ledger.sales { returns.add_sale(sale) }
  for orphan in audit.ledger.orphans {
    returns.add(orphan.platform, orphan.campaign, Tally { claimed: orphan.value })
  }

  returns
}

fn Returns.add_sale(edit self, sale: Sale) {
  // Each platform that has a good claim has just one that earns.
  is_shared = sale.entries.count(entry => entry.verdict is :earned(_)) > 1
  for entry in sale.entries {
    @add(entry.conversion.platform, entry.conversion.campaign, Tally {
      claimed: entry.conversion.value,
      earned: entry.credit(),
      earned_alone: if is_shared { 0 } else { entry.credit() },
    })
  }
}

fn Returns.add(edit self, platform: Str, campaign: Str, tally: Tally) {
  @by_platform.get_or_insert_by(platform, () => Account {}).add(campaign, tally)
  @total.add(tally)
}
