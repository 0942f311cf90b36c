// Each platform's habit on tax and shipping, and the order that each claim is paired with.
import server/scenarios { run_command, write_file }
import ../main { details_of, output_for, output_of, refused, report_line, with_tool, write_csv }
import ../model
import ../printed
import ../worlds { varied_world }

test "a sale that's claimed twice is shared, though a later order has the same value"
    with scenarios {
  with_tool(() => {
    write_csv("orders.csv", :orders, [
      "1,2026-11-10T12:00:00Z,20.00,,5.00,", "2,2026-11-10T12:09:00Z,25.00,,5.00,",
    ])
    write_csv("claims.csv", :claims, [
      "google,1,2026-11-10T10:00:00Z,2026-11-10T12:00:00Z,20.00",
      "meta,,2026-11-10T11:00:00Z,2026-11-10T12:00:00Z,25.00",
    ])
    files = "orders.csv claims.csv"
    expect report_line(files, "Earned") == "Earned by the platforms 10.00 10.00 20.00"
    expect report_line(files, "Tax and shipping") == "Tax and shipping 0.00 -5.00 -5.00"
    expect report_line(files, "Orders") == "Orders that no platform earned +25.00"
    expect report_line(files, "Shipping") == "Shipping no unclear"
  })
}

test "a habit wins by most claims, then by least total distance, then by coming first"
    with scenarios {
  with_tool(() => {
    write_csv("orders.csv", :orders, [
      "1,2026-11-10T12:00:00Z,20.00,,5.00,",
      "2,2026-11-10T12:08:00Z,25.00,,5.00,",
      "3,2026-11-10T15:00:00Z,40.00,,5.00,",
      "4,2026-11-10T15:08:00Z,45.00,,5.00,",
    ])
    write_csv("claims.csv", :claims, [
      "bing,,2026-11-10T09:00:00Z,2026-11-10T12:00:00Z,25.00",
      "bing,3,2026-11-10T09:30:00Z,2026-11-10T15:00:00Z,40.00",
      "meta,,2026-11-10T10:00:00Z,2026-11-10T12:04:00Z,25.00",
      "tiktok,,2026-11-10T11:00:00Z,2026-11-10T12:00:00Z,25.00",
      "tiktok,,2026-11-10T09:15:00Z,2026-11-10T15:07:00Z,45.00",
    ])
    files = "orders.csv claims.csv"
    expect report_line(files, "Earned") == "Earned by the platforms 32.50 12.50 40.00 85.00"
    expect report_line(files, "Tax and shipping") == "Tax and shipping 0.00 0.00 -10.00 -10.00"
    expect report_line(files, "Shipping") == "Shipping no unclear unclear"
    expect report_line(files, "Claims that fit") == "Claims that fit this 2 1 2"
  })
}

// What the report should say of an extra, given the most votes with it and the most without it.
fn answer(votes_for: Int, votes_against: Int) -> Str {
  if votes_for > votes_against {
    "yes"
  } else if votes_for < votes_against {
    "no"
  } else {
    "unclear"
  }
}

test "the printed habits on tax and shipping are the plain model's" (seed: u64) with scenarios {
  with_tool(() => {
    world = varied_world(seed)
    report = output_for(world)
    for platform in world.platforms() {
      shown = printed.table_in(report, "What the values include")
      [neither, tax, shipping, both] = model.votes(world, platform) else panic("there are four")
      expect shown.cell("Tax", platform) == answer(max(tax, both), max(neither, shipping))
      expect shown.cell("Shipping", platform) == answer(max(shipping, both), max(neither, tax))
      expect shown.count("Claims that fit this", platform) == [neither, tax, shipping, both].max()
    }
  })
}

test "the tolerance is ten minutes unless it's given" with scenarios {
  with_tool(() => {
    write_file(
      "edge.csv",
      """
        platform,order_ref,clicked_at,converted_at,value
        a,,,2026-11-11T12:10:00Z,50.00
        b,,,2026-11-11T12:10:01Z,50.00
        """,
    )
    label = "Claims with no order"
    expect report_line("orders.csv edge.csv", label) == "{label} 0.00 -50.00 -50.00"
    expect report_line("orders.csv edge.csv --tolerance 11m", label) == "{label} 0.00 0.00 0.00"
    expect run_command("orders.csv edge.csv --tolerance 5")
      == refused("--tolerance 5: expected a time like 10m or 2h")
  })
}

test "the last tolerance wins, and is measured across time zones" with scenarios {
  with_tool(() => {
    write_csv("orders.csv", :orders, [
      "#1001,2026-11-10T13:00:00+01:00,40.00,,,",
      "#1002,2026-11-11T13:00:00+01:00,60.00,,,",
    ])
    write_csv("meta.csv", :claims, [
      "meta,,2026-11-10T03:00:00-08:00,2026-11-10T05:00:00-08:00,40.00",
      "meta,,2026-11-11T03:00:00-08:00,2026-11-11T05:00:01-08:00,60.00",
    ])
    expect output_of("--details --tolerance 1s --tolerance 1h orders.csv meta.csv").lines()[1..]
      == [
        "meta,,2026-11-10T11:00:00.000Z,2026-11-10T13:00:00.000Z,1001,time_and_value,earned,"
          + "40.00,0.00,0.00,0.00,0.00,0.00,0.00,0.00,0.00,0.00,40.00",
        `"meta","","2026-11-11T11:00:00.000Z","2026-11-11T13:00:01.000Z","","","no_order",`
          + `"60.00","0.00","-60.00","0.00","0.00","0.00","0.00","0.00","0.00","0.00","0.00"`,
      ]
  })
}

test "a placeholder or a rounded click doesn't make an honest claim a duplicate" with scenarios {
  with_tool(() => {
    (first, second) = each(
      ("(not set),2026-11-03T10:10:00Z", "(not set),2026-11-03T11:20:00Z"),
      (",2026-11-03T11:00:00Z", ",2026-11-03T11:00:00Z"),
    )
    write_csv("orders.csv", :orders, [
      "1,2026-11-03T12:00:00Z,29.99,,,", "2,2026-11-03T12:05:00Z,29.99,,,",
    ])
    write_csv("meta.csv", :claims, [
      "meta,{first},2026-11-03T12:00:05Z,29.99",
      "meta,{second},2026-11-03T12:05:05Z,29.99",
    ])
    expect details_of("orders.csv meta.csv", ["paired_with", "paired_by", "verdict", "earned"])
      == ["1 time_and_value earned 29.99", "2 time_and_value earned 29.99"]
  })
}

test "a claim stays a repeat if an unclaimed order is only as near" with scenarios {
  with_tool(() => {
    write_csv("orders.csv", :orders, [
      "1,2026-11-03T12:00:00Z,29.99,,,",
      "2,2026-11-03T12:04:00Z,29.99,,,",
      "3,2026-11-03T12:08:00Z,29.99,,,",
    ])
    write_csv("meta.csv", :claims, [
      "meta,,2026-11-03T11:00:00Z,2026-11-03T12:00:05Z,29.99",
      "meta,,2026-11-03T11:00:00Z,2026-11-03T12:02:00Z,29.99",
      "meta,,2026-11-03T11:00:00Z,2026-11-03T12:08:05Z,29.99",
    ])
    expect details_of("orders.csv meta.csv", ["paired_with", "verdict", "duplicates", "earned"])
      == ["1 earned 0.00 29.99", "1 duplicate -29.99 0.00", "3 earned 0.00 29.99"]
  })
}

test "of claims that differ only in campaign, the first by name is paired first" with scenarios {
  with_tool(() => {
    write_csv("orders.csv", :orders, [
      "1,2026-11-10T12:00:00Z,50.00,,,", "2,2026-11-10T12:01:00Z,50.00,,,",
    ])
    campaigns = each(["Video", "brand"], ["brand", "Video"])
    write_csv(
      "meta.csv",
      :campaign_claims,
      campaigns.map(name => "meta,{name},,2026-11-10T09:00:00Z,2026-11-10T12:00:00Z,50.00"),
    )
    write_csv(
      "seen.csv",
      :campaign_claims,
      campaigns.map(name => "meta,{name},,,2026-11-10T12:00:00Z,50.00"),
    )
    write_csv("spend.csv", :spend, ["meta,,0"])
    columns: List<Text> = ["paired_with", "campaign", "verdict"]
    expect details_of("--spend spend.csv orders.csv meta.csv", columns)
      == ["1 brand earned", "1 video duplicate"]
    expect details_of("--spend spend.csv orders.csv seen.csv", columns)
      == ["1 brand no_click", "2 video no_click"]
  })
}

test "the printed counts of pairings are the plain model's" (seed: u64) with scenarios {
  with_tool(() => {
    world = varied_world(seed)
    report = output_for(world)
    for platform in world.platforms() {
      shown = printed.table_in(report, "How the claims were paired")
      own = model.outcomes(world).filter(each => each.conversion.platform == platform)
      counts = ["By order reference", "By time and value", "With no order"].map(
        label => shown.count(label, platform)
      )
      expect counts
        == ["reference", "time_and_value", ""].map(way => own.count(each => each.paired_by == way))
      expect counts.sum() == world.claims.count(each => each.platform == platform)
    }
  })
}
