// The rows that --details prints.
import csv
import time
import server/scenarios { CommandResult, run_command, write_file }
import ../conversions { Conversion }
import ../main { output_for, output_of, with_tool, write_csv }
import ../model { Outcome, World }
import ../printed
import ../worlds { campaign_world, varied_world }

test "the details trace each claim from what it claimed to what it earned" with scenarios {
  with_tool(() => {
    output = run_command("orders.csv google.csv meta.csv --details").stdout
    expect csv.rows(output, ',').map(cells => cells.join(",")) == [
      "platform,order_ref,clicked_at,converted_at,paired_with,paired_by,verdict,claimed,"
        + "duplicates,no_order,no_click,outside_window,tax_and_shipping,overstated,understated,"
        + "shared,refunds,earned",
      "meta,1,2026-11-10T09:00:00.000Z,2026-11-10T12:00:02.000Z,1,reference,earned,"
        + "1205.00,0.00,0.00,0.00,0.00,-205.00,0.00,0.00,-500.00,0.00,500.00",
      "google,1,2026-11-09T12:00:00.000Z,2026-11-10T12:00:05.000Z,1,reference,earned,"
        + "1000.00,0.00,0.00,0.00,0.00,0.00,0.00,0.00,-500.00,0.00,500.00",
      "google,1,2026-11-09T12:00:00.000Z,2026-11-10T12:03:00.000Z,1,reference,duplicate,"
        + "1000.00,-1000.00,0.00,0.00,0.00,0.00,0.00,0.00,0.00,0.00,0.00",
      "google,2,2026-11-01T12:00:00.000Z,2026-11-11T12:00:05.000Z,2,reference,outside_window,"
        + "50.00,0.00,0.00,0.00,-50.00,0.00,0.00,0.00,0.00,0.00,0.00",
      "meta,,2026-11-12T11:30:00.000Z,2026-11-12T12:00:02.000Z,3,time_and_value,earned,"
        + "41.00,0.00,0.00,0.00,0.00,-11.00,0.00,0.00,0.00,-30.00,0.00",
      "meta,,2026-11-13T11:00:00.000Z,2026-11-13T12:00:00.000Z,,,no_order,"
        + "99.00,0.00,-99.00,0.00,0.00,0.00,0.00,0.00,0.00,0.00,0.00",
    ]
  })
}

test "the details give a placeholder's row without quotes" with scenarios {
  with_tool(() => {
    write_csv("orders.csv", :orders, [
      "1,2026-11-03T12:00:00Z,29.99,,,", "2,2026-11-03T12:05:00Z,29.99,,,",
    ])
    write_csv("meta.csv", :claims, [
      "meta,(not set),2026-11-03T10:10:00Z,2026-11-03T12:00:05Z,29.99",
      "meta,(not set),2026-11-03T11:20:00Z,2026-11-03T12:05:05Z,29.99",
    ])
    rest = "time_and_value,earned,29.99,0.00,0.00,0.00,0.00,0.00,0.00,0.00,0.00,0.00,29.99"
    expect run_command("--details orders.csv meta.csv").stdout.lines()[1..] == [
      "meta,(not set),2026-11-03T10:10:00.000Z,2026-11-03T12:00:05.000Z,1,{rest}",
      "meta,(not set),2026-11-03T11:20:00.000Z,2026-11-03T12:05:05.000Z,2,{rest}",
    ]
  })
}

test "with spend, and only then, the details end with each claim's campaign" with scenarios {
  with_tool(() => {
    write_csv("orders.csv", :orders, [
      "1,2026-11-10T12:00:00Z,100.01,,,", "2,2026-11-11T12:00:00Z,50.00,,,",
    ])
    write_csv("google.csv", :campaign_claims, [
      "google,Shopping,1,2026-11-10T09:00:00Z,2026-11-10T12:00:00Z,100.01",
      "google,Brand,1,2026-11-10T09:00:00Z,2026-11-10T12:00:00Z,100.01",
    ])
    write_csv("meta.csv", :claims, ["meta,,2026-11-11T09:00:00Z,2026-11-11T12:00:00Z,50.00"])
    write_csv("spend.csv", :spend, ["google,brand,10.00", "meta,,20.00"])

    header = "platform,order_ref,clicked_at,converted_at,paired_with,paired_by,verdict,claimed,"
      + "duplicates,no_order,no_click,outside_window,tax_and_shipping,overstated,understated,"
      + "shared,refunds,earned"
    kept = "google,1,2026-11-10T09:00:00.000Z,2026-11-10T12:00:00.000Z,1,reference,earned,"
      + "100.01,0.00,0.00,0.00,0.00,0.00,0.00,0.00,0.00,0.00,100.01"
    duplicate = `"google","1","2026-11-10T09:00:00.000Z","2026-11-10T12:00:00.000Z","1",`
      + `"reference","duplicate","100.01","-100.01","0.00","0.00","0.00","0.00","0.00","0.00",`
      + `"0.00","0.00","0.00"`
    unnamed = "meta,,2026-11-11T09:00:00.000Z,2026-11-11T12:00:00.000Z,2,time_and_value,earned,"
      + "50.00,0.00,0.00,0.00,0.00,0.00,0.00,0.00,0.00,0.00,50.00"
    arguments = "--details orders.csv google.csv meta.csv"
    expect run_command(arguments)
      == CommandResult { stdout: "{header}\n{kept}\n{duplicate}\n{unnamed}\n" }
    expect run_command("--spend spend.csv {arguments}") == CommandResult {
      stdout: "{header},campaign\n{kept},brand\n{duplicate},\"shopping\"\n{unnamed},(no campaign)\n",
    }
  })
}

test "the details show equal shares, whatever value each platform claimed" with scenarios {
  with_tool(() => {
    write_csv("orders.csv", :orders, ["1,2026-11-10T12:00:00Z,100.00,,,"])
    write_csv("claims.csv", :campaign_claims, [
      "bing,=sale,1,2026-11-10T09:00:00Z,2026-11-10T12:00:00Z,100.00",
      "google,brand,1,2026-11-10T10:00:00Z,2026-11-10T12:00:00Z,130.00",
      "meta,video,# 1,2026-11-10T11:00:00Z,2026-11-10T12:00:00Z,7.50",
    ])
    write_file("spend.csv", "platform,spend\nbing,1\ngoogle,1\nmeta,1\n")
    expect output_of("--details --spend spend.csv orders.csv claims.csv").lines()[1..] == [
      `"meta","1","2026-11-10T11:00:00.000Z","2026-11-10T12:00:00.000Z","1","reference",`
        + `"earned","7.50","0.00","0.00","0.00","0.00","0.00","0.00","92.50","-66.66","0.00",`
        + `"33.34","video"`,
      `"google","1","2026-11-10T10:00:00.000Z","2026-11-10T12:00:00.000Z","1","reference",`
        + `"earned","130.00","0.00","0.00","0.00","0.00","0.00","-30.00","0.00","-66.67","0.00",`
        + `"33.33","brand"`,
      `"bing","1","2026-11-10T09:00:00.000Z","2026-11-10T12:00:00.000Z","1","reference",`
        + `"earned","100.00","0.00","0.00","0.00","0.00","0.00","0.00","0.00","-66.67","0.00",`
        + `"33.33","'=sale"`,
    ]
  })
}

test "the rows of the details add up to the report's columns" (seed: u64) with scenarios {
  with_tool(() => {
    world = varied_world(seed)
    steps = printed.steps_in(output_for(world))
    rows = printed.details(output_for(world, "--details"))
    for (label, name) in printed.steps {
      amounts = world.platforms().map(platform => {
        rows.filter(row => row["platform"] == platform).sum(row => printed.cents(row[name]))
      })

      expect steps.amounts(label) == amounts + [amounts.sum()]
    }

    for row in rows {
      amounts = printed.steps.map(((_, name)) => printed.cents(row[name]))
      expect amounts[..amounts.size - 1].sum() == amounts.last()
    }
  })
}

// Without spend, a row has no campaign.
fn outcome_in(row: Map<Text, Text>) -> Outcome {
  conversion = Conversion {
    platform: row["platform"],
    reference: if row["order_ref"].is_empty() { none } else { row["order_ref"] },
    clicked_at: time.parse(row["clicked_at"]),
    converted_at: time.parse(row["converted_at"]) else panic("every claim has a time"),
    value: printed.cents(row["claimed"]),
    campaign: Frozen.of(row.get("campaign") else "(no campaign)"),
  }

  Outcome {
    conversion,
    paired_with: row["paired_with"],
    paired_by: row["paired_by"],
    verdict: row["verdict"],
  }
}

fn expect_details_as_modeled(world: World) {
  rows = printed.details(output_for(world, "--details"))
  expect rows.all(row => row.has("campaign") == not world.spent.is_empty())

  listed = rows.map(outcome_in)
  expected = model.outcomes(world)
  expect listed.size == expected.size == world.claims.size
  for outcome in expected {
    expect listed.count(each => each == outcome) == expected.count(each => each == outcome)
  }
}

test "the details list each claim once, with the model's order and verdict" (seed: u64)
    with scenarios {
  with_tool(() => expect_details_as_modeled(varied_world(seed)))
}

test "the details give each campaign's claims the model's order and verdict" (seed: u64)
    with scenarios {
  with_tool(() => expect_details_as_modeled(campaign_world(seed)))
}
