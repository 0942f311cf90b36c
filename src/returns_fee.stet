// Adds an agency's fee to the spend in a finished table of returns.
part of returns

// The fee is worked out on the total, and shared out from there, so that the rows still add up.
pub fn Returns.add_fee(edit self, rate: Rate) {
  spec before = (old self)
  claim @total.spend == before.total.spend + rounded_fee(before.total.spend, rate)
  claim @total.is_raised_from(before.total, rate)
  claim every name: Text { @by_platform.has(name) == before.by_platform.has(name) }
  claim every name, account in before.by_platform {
    @by_platform[name].is_raised_from(account, rate)
  }

  // Each platform gets its own nearest cent, unless those don't add up.
  claim if before.by_platform.values().sum(account => rounded_fee(account.total.spend, rate))
      == rounded_fee(before.total.spend, rate) {
    every name, account in before.by_platform {
      @by_platform[name].total.spend == account.total.spend + rounded_fee(account.total.spend, rate)
    }
  }

  // A fee never lowers a cost, and at most doubles it, so what cost nothing still costs nothing.
  claim every row: Row {
    before.figure(row, :spend) <= @figure(row, :spend) <= 2 * before.figure(row, :spend)
  } by {
    every_row_gets_its_fee(before, self, row, rate)
    fees.fee_never_exceeds_spend(
      @figure(row, :spend) - before.figure(row, :spend),
      before.figure(row, :spend),
      rate,
    )
  }

  spends = Map.of(@by_platform.entry_list(), each => (each.key, each.value.total.spend))

  // share_out knows only of `spends`. These steps show that they add up to the total's spend, as it
  // requires, and that what it claims of their nearest cents holds of the platforms'.
  prove spends.size == @by_platform.size
  prove spends.values() == @by_platform.values().map(account => account.total.spend)
  prove spends.values().sum() == @by_platform.values().sum(account => account.total.figure(:spend))
  prove spends.values().sum(spend => rounded_fee(spend, rate))
    == @by_platform.values().sum(account => rounded_fee(account.total.spend, rate))

  // So each platform gets a share, which is worked out from its own spend.
  prove every name: Text { spends.has(name) == @by_platform.has(name) }
  prove every name, account in @by_platform { spends[name] == account.total.spend }

  shares = fees.share_out(fees.on(@total.spend, rate), spends, rate)
  for platform, share in shares {
    // The shares that are left make up the rest of the fee, and only the platforms that have had
    // theirs have changed.
    invariant @total.spend + _rest.entry_list().sum(each => each.value)
      == before.total.spend + rounded_fee(before.total.spend, rate)
    invariant @total.claimed == before.total.claimed
      and @total.earned == before.total.earned
      and @total.earned_alone == before.total.earned_alone
    invariant every name: Text { @by_platform.has(name) == before.by_platform.has(name) }
    invariant every name, account in before.by_platform {
      if _rest.has(name) {
        identical(@by_platform[name], account)
      } else {
        @by_platform[name].is_raised_from(account, rate)
          and @by_platform[name].total.spend == account.total.spend + shares[name]
      }
    }

    @by_platform[platform].add_fee(share, rate)

    // A fee is a cost that earns nothing, so it's added as a row of spend would be. The total gets
    // each share along with its platform, so that the table adds up after every turn.
    @total.add(Tally { spend: share })
  }

  @has_fee = true
}

// Shares one platform's fee among its campaigns.
fn Account.add_fee(edit self, fee: Cents, rate: Rate) {
  proved require is_within_a_cent(fee, @total.spend, rate)
  claim @total.spend == old @total.spend + fee
  claim @is_raised_from(old self, rate)

  spec before = self
  spends = Map.of(@by_campaign.entry_list(), each => (each.key, each.value.spend))

  // As for the platforms: `spends` adds up to this platform's spend, and has every campaign.
  prove spends.values() == @by_campaign.values().map(tally => tally.spend)
  prove spends.values().sum() == @by_campaign.values().sum(tally => tally.figure(:spend))
  prove every name: Text { spends.has(name) == @by_campaign.has(name) }

  shares = fees.share_out(fee, spends, rate)
  for campaign, share in shares {
    invariant @total.spend + _rest.entry_list().sum(each => each.value) == before.total.spend + fee
    invariant every name: Text { @by_campaign.has(name) == before.by_campaign.has(name) }
    invariant every name, tally in before.by_campaign {
      if _rest.has(name) {
        @by_campaign[name] == tally
      } else {
        @by_campaign[name].is_raised_from(tally, rate)
          and @by_campaign[name].spend == tally.spend + shares[name]
      }
    }

    // Adding it as spend raises the campaign and its platform together.
    @add(campaign, Tally { spend: share })
  }
}

// Whether only the spend has changed, by its fee to within a cent.
spec fn Tally.is_raised_from(self, before: Tally, rate: Rate) -> Bool {
  is_within_a_cent(@spend - before.spend, before.spend, rate)
    and @claimed == before.claimed
    and @earned == before.earned
    and @earned_alone == before.earned_alone
}

// The same for a platform and its campaigns, which get their nearest cents if those add up to it.
spec fn Account.is_raised_from(self, before: Account, rate: Rate) -> Bool {
  @total.is_raised_from(before.total, rate)
    and (every name: Text { @by_campaign.has(name) == before.by_campaign.has(name) })
    and (every name, tally in before.by_campaign { @by_campaign[name].is_raised_from(tally, rate) })
    and if before.by_campaign.values().sum(tally => rounded_fee(tally.spend, rate))
        == @total.spend - before.total.spend {
          every name, tally in before.by_campaign {
            @by_campaign[name].spend == tally.spend + rounded_fee(tally.spend, rate)
          }
        }
}

// What's known of each platform and campaign holds of any row, even one that the table lacks.
proof fn every_row_gets_its_fee(before: Returns, after: Returns, row: Row, rate: Rate) {
  require every name: Text { after.by_platform.has(name) == before.by_platform.has(name) }
  require every name, account in before.by_platform {
    after.by_platform[name].is_raised_from(account, rate)
  }

  claim before.figure(row, :spend) >= 0
  claim is_within_a_cent(
    after.figure(row, :spend) - before.figure(row, :spend),
    before.figure(row, :spend),
    rate,
  )
}

// With the same revenue, a higher cost never shows a higher return.
pub proof fn cost_never_raises_return(revenue: Cents, spend: Cents, with_fee: Cents) {
  require revenue >= 0, 0 < spend <= with_fee
  claim ratio(revenue, spend) is some(plain)
    and ratio(revenue, with_fee) is some(raised)
    and raised <= plain
}
