// Helpers that run the real main on a simulated machine. The tests that use them are in scenes/,
// by subject.
import csv
import time
import server/scenarios { CommandResult, run_command, write_file }
import ./exports
import ./model { Outcome, World }
import ./printed
import ./worlds { campaign_world, varied_world }

pub const orders_csv = """
  order_ref,placed_at,subtotal,tax,shipping,refunded
  #1,2026-11-10T12:00:00Z,1000.00,200.00,5.00,
  #2,2026-11-11T12:00:00Z,50.00,10.00,5.00,20.00
  #3,2026-11-12T12:00:00Z,30.00,6.00,5.00,41.00
  """

const google_csv = """
  platform,order_ref,clicked_at,converted_at,value
  Google,1,2026-11-09T12:00:00Z,2026-11-10T12:00:05Z,1000.00
  Google,1,2026-11-09T12:00:00Z,2026-11-10T12:03:00Z,1000.00
  Google,2,2026-11-01T12:00:00Z,2026-11-11T12:00:05Z,50.00
  """

pub const meta_csv = """
  platform,order_ref,clicked_at,converted_at,value
  Meta,1,2026-11-10T09:00:00Z,2026-11-10T12:00:02Z,1205.00
  Meta,,2026-11-12T11:30:00Z,2026-11-12T12:00:02Z,41.00
  Meta,,2026-11-13T11:00:00Z,2026-11-13T12:00:00Z,99.00
  """

pub fn with_tool(scene: fn()) {
  scenarios.run(
    main,
    autostart: false,
    files: [("orders.csv", orders_csv), ("google.csv", google_csv), ("meta.csv", meta_csv)],
    scene,
  )
}

pub fn refused(message: Str) -> CommandResult {
  CommandResult { exit_code: 2, stderr: "claimed-twice: {message}\n" }
}

pub table Layout  | header: Str {
  orders          | "order_ref,placed_at,subtotal,tax,shipping,refunded"
  claims          | "platform,order_ref,clicked_at,converted_at,value"
  campaign_claims | "platform,campaign,order_ref,clicked_at,converted_at,value"
  spend           | "platform,campaign,spend"
}

pub fn write_csv(name: Str, layout: Layout, rows: [Text]) {
  write_file("./{name}", (["{layout.header}"] + rows).join("\n") + "\n")
}

// What's printed by a run that has to succeed.
pub fn output_of(arguments: Str) -> Text {
  result = run_command(arguments)
  expect (result.exit_code, result.stderr) == (0, "")
  result.stdout
}

// The report's line with this label, with single spaces.
pub fn report_line(arguments: Str, label: Str) -> Text {
  lines = output_of(arguments).lines().map(line => line.words().list().join(" "))
  lines.first_where(line => line.starts_with(label)) else panic("the report has no {label}")
}

// These columns of each row of the details.
pub fn details_of(files: Str, columns: [Text]) -> List<Text> {
  rows = printed.details(output_of("--details {files}"))
  rows.map(row => columns.map(column => row[column]).join(" "))
}

// What these options add to the end of the report, which must otherwise stay as it is.
pub fn added_by(options: Str, files: Str) -> Text {
  output = output_of("{options} {files}")
  output.strip_prefix(output_of(files)) else panic("the other tables changed")
}

// What's printed for this world, with its own tolerance and windows. Its claims are split between
// two files, and so is its spend. If it has no spend, the files have no campaigns either.
pub fn output_for(world: World, options: Str = "") -> Text {
  write_file("shop.csv", exports.text(exports.of_orders(world.orders)))
  var arguments = "shop.csv ads1.csv ads2.csv {options} --tolerance {world.tolerance.seconds()}s"
  arguments += " --window {world.window_of_others.seconds()}s"
  if world.platforms().has("a") { arguments += " --window a={world.window_of_a.seconds()}s" }

  if world.spent.is_empty() {
    write_halves("ads", exports.of_claims(world.claims))
  } else {
    write_halves("ads", exports.of_campaign_claims(world.claims))
    write_halves("spend", exports.of_spend(world.spent))
    arguments += " --spend spend1.csv --spend spend2.csv"
  }

  output_of(arguments)
}

fn write_halves(name: Str, sheet: exports.Sheet) {
  middle = 1 + (sheet.size - 1) / 2
  write_file("./{name}1.csv", exports.text(sheet[..middle]))

  // The line break keeps this from being a copy, if the halves happen to be equal.
  write_file("./{name}2.csv", exports.text(sheet[..1] + sheet[middle..]) + "\n")
}

test "the claims in all the files are compared with the orders" with scenarios {
  with_tool(() => {
    expect run_command("orders.csv google.csv meta.csv") == CommandResult {
      stdout: """
        The platforms claim 3,395.00, which is 2,361.67 more than the 1,033.33 really sold.

        From claimed to real revenue             google      meta      Total
        Claimed revenue                        2,050.00  1,345.00   3,395.00
          Duplicates                          -1,000.00      0.00  -1,000.00
          Claims with no order                     0.00    -99.00     -99.00
          Claims with no click                     0.00      0.00       0.00
          Outside the click window               -50.00      0.00     -50.00
          Tax and shipping                         0.00   -216.00    -216.00
          Values overstated                        0.00      0.00       0.00
          Values understated                       0.00      0.00       0.00
          Credit shared with other platforms    -500.00   -500.00  -1,000.00
          Refunds                                  0.00    -30.00     -30.00
        Earned by the platforms                  500.00    500.00   1,000.00
          Orders that no platform earned                              +33.33
        Real revenue                                                1,033.33

        How the claims were paired  google  meta
          By order reference             3     1
          By time and value              0     1
          With no order                  0     1

        What the values include  google  meta
          Tax                        no   yes
          Shipping                   no   yes
          Claims that fit this        3     2

        Time from click to order     google  meta
          Allowed                        7d    7d
          Median                         1d   30m
          Longest                       10d    3h
          Claims that were too late       1     0
          Clicks after the order          0     0

        """,
    }
  })
}

test "with no claims, every order is unearned" with scenarios {
  with_tool(() => {
    write_file("empty.csv", "platform,order_ref,clicked_at,converted_at,value\n")
    expect report_line("orders.csv empty.csv", "Orders")
      == "Orders that no platform earned +1,033.33"
  })
}

test "the details trace each claim from what it claimed to what it earned" with scenarios {
  with_tool(() => {
    output = run_command("orders.csv google.csv meta.csv --details").stdout
    expect csv.rows(output, ',').map(cells => cells.join(",")) == [
      "platform,order_ref,clicked_at,converted_at,paired_with,paired_by,verdict,claimed,"
        + "duplicates,no_order,no_click,outside_window,tax_and_shipping,overstated,understated,"
        + "shared,refunds,earned",
      "meta,1,2026-11-10T09:00:00.000Z,2026-11-10T12:00:02.000Z,1,reference,earned,"
        + "1205.00,0.00,0.00,0.00,0.00,-205.00,0.00,0.00,-500.00,0.00,500.00",
      "google,1,2026-11-09T12:00:00.000Z,2026-11-10T12:00:05.000Z,1,reference,earned,"
        + "1000.00,0.00,0.00,0.00,0.00,0.00,0.00,0.00,-500.00,0.00,500.00",
      "google,1,2026-11-09T12:00:00.000Z,2026-11-10T12:03:00.000Z,1,reference,duplicate,"
        + "1000.00,-1000.00,0.00,0.00,0.00,0.00,0.00,0.00,0.00,0.00,0.00",
      "google,2,2026-11-01T12:00:00.000Z,2026-11-11T12:00:05.000Z,2,reference,outside_window,"
        + "50.00,0.00,0.00,0.00,-50.00,0.00,0.00,0.00,0.00,0.00,0.00",
      "meta,,2026-11-12T11:30:00.000Z,2026-11-12T12:00:02.000Z,3,time_and_value,earned,"
        + "41.00,0.00,0.00,0.00,0.00,-11.00,0.00,0.00,0.00,-30.00,0.00",
      "meta,,2026-11-13T11:00:00.000Z,2026-11-13T12:00:00.000Z,,,no_order,"
        + "99.00,0.00,-99.00,0.00,0.00,0.00,0.00,0.00,0.00,0.00,0.00",
    ]
  })
}

test "the printed steps add up, down each column and across each line" (seed: u64) with scenarios {
  with_tool(() => {
    world = varied_world(seed)
    steps = printed.steps_in(output_for(world))
    labels = steps.lines.map(line => line[0])
    earned_at = labels.find("Earned by the platforms") else panic("that line is missing")
    lines = labels[1..earned_at].map(label => steps.amounts(label))
    earned = steps.amounts(labels[earned_at])
    for column, amount in earned { expect lines.sum(line => line[column]) == amount }

    total_at = earned.size - 1
    for line in lines { expect line[..total_at].sum() == line[total_at] }

    unearned = steps.amounts("Orders that no platform earned")[0]
    expect steps.amounts("Real revenue") == [earned[total_at] + unearned]
    expect unearned >= 0
  })
}

test "the printed amounts are the plain model's" (seed: u64) with scenarios {
  with_tool(() => {
    world = varied_world(seed)
    report = output_for(world)
    steps = printed.steps_in(report)
    expect steps.headings() == world.platforms() + ["Total"]

    figures = model.figures(world)
    for (label, name) in printed.steps {
      amounts = world.platforms().map(platform => figures.get((platform, name)) else 0)
      expect steps.amounts(label) == amounts + [amounts.sum()]
    }

    claimed = world.claims.sum(each => i128(each.value))
    real = world.orders.sum(model.after_refunds)
    expect steps.amounts("Real revenue") == [real]

    headline = report.lines()[0].replace(",", "").words().filter(word => word[0].is_digit())
    gap: List<i128> = if claimed == real { [] } else { [(claimed - real).abs()] }
    expect headline.map(printed.cents) == [claimed] + gap + [real]
  })
}

test "the rows of the details add up to the report's columns" (seed: u64) with scenarios {
  with_tool(() => {
    world = varied_world(seed)
    steps = printed.steps_in(output_for(world))
    rows = printed.details(output_for(world, "--details"))
    for (label, name) in printed.steps {
      amounts = world.platforms().map(platform => {
        rows.filter(row => row["platform"] == platform).sum(row => printed.cents(row[name]))
      })

      expect steps.amounts(label) == amounts + [amounts.sum()]
    }

    for row in rows {
      amounts = printed.steps.map(((_, name)) => printed.cents(row[name]))
      expect amounts[..amounts.size - 1].sum() == amounts.last()
    }
  })
}

// Without spend, a row has no campaign.
fn outcome_in(row: Map<Text, Text>) -> Outcome {
  conversion = Conversion {
    platform: row["platform"],
    reference: if row["order_ref"].is_empty() { none } else { row["order_ref"] },
    clicked_at: time.parse(row["clicked_at"]),
    converted_at: time.parse(row["converted_at"]) else panic("every claim has a time"),
    value: printed.cents(row["claimed"]),
    campaign: Frozen.of(row.get("campaign") else "(no campaign)"),
  }

  Outcome {
    conversion,
    paired_with: row["paired_with"],
    paired_by: row["paired_by"],
    verdict: row["verdict"],
  }
}

fn expect_details_as_modeled(world: World) {
  rows = printed.details(output_for(world, "--details"))
  expect rows.all(row => row.has("campaign") == not world.spent.is_empty())

  listed = rows.map(outcome_in)
  expected = model.outcomes(world)
  expect listed.size == expected.size == world.claims.size
  for outcome in expected {
    expect listed.count(each => each == outcome) == expected.count(each => each == outcome)
  }
}

test "the details list each claim once, with the model's order and verdict" (seed: u64)
    with scenarios {
  with_tool(() => expect_details_as_modeled(varied_world(seed)))
}

test "the details give each campaign's claims the model's order and verdict" (seed: u64)
    with scenarios {
  with_tool(() => expect_details_as_modeled(campaign_world(seed)))
}

test "the details give a placeholder's row without quotes" with scenarios {
  with_tool(() => {
    write_csv("orders.csv", :orders, [
      "1,2026-11-03T12:00:00Z,29.99,,,", "2,2026-11-03T12:05:00Z,29.99,,,",
    ])
    write_csv("meta.csv", :claims, [
      "meta,(not set),2026-11-03T10:10:00Z,2026-11-03T12:00:05Z,29.99",
      "meta,(not set),2026-11-03T11:20:00Z,2026-11-03T12:05:05Z,29.99",
    ])
    rest = "time_and_value,earned,29.99,0.00,0.00,0.00,0.00,0.00,0.00,0.00,0.00,0.00,29.99"
    expect run_command("--details orders.csv meta.csv").stdout.lines()[1..] == [
      "meta,(not set),2026-11-03T10:10:00.000Z,2026-11-03T12:00:05.000Z,1,{rest}",
      "meta,(not set),2026-11-03T11:20:00.000Z,2026-11-03T12:05:05.000Z,2,{rest}",
    ]
  })
}

test "with spend, and only then, the details end with each claim's campaign" with scenarios {
  with_tool(() => {
    write_csv("orders.csv", :orders, [
      "1,2026-11-10T12:00:00Z,100.01,,,", "2,2026-11-11T12:00:00Z,50.00,,,",
    ])
    write_csv("google.csv", :campaign_claims, [
      "google,Shopping,1,2026-11-10T09:00:00Z,2026-11-10T12:00:00Z,100.01",
      "google,Brand,1,2026-11-10T09:00:00Z,2026-11-10T12:00:00Z,100.01",
    ])
    write_csv("meta.csv", :claims, ["meta,,2026-11-11T09:00:00Z,2026-11-11T12:00:00Z,50.00"])
    write_csv("spend.csv", :spend, ["google,brand,10.00", "meta,,20.00"])

    header = "platform,order_ref,clicked_at,converted_at,paired_with,paired_by,verdict,claimed,"
      + "duplicates,no_order,no_click,outside_window,tax_and_shipping,overstated,understated,"
      + "shared,refunds,earned"
    kept = "google,1,2026-11-10T09:00:00.000Z,2026-11-10T12:00:00.000Z,1,reference,earned,"
      + "100.01,0.00,0.00,0.00,0.00,0.00,0.00,0.00,0.00,0.00,100.01"
    duplicate = `"google","1","2026-11-10T09:00:00.000Z","2026-11-10T12:00:00.000Z","1",`
      + `"reference","duplicate","100.01","-100.01","0.00","0.00","0.00","0.00","0.00","0.00",`
      + `"0.00","0.00","0.00"`
    unnamed = "meta,,2026-11-11T09:00:00.000Z,2026-11-11T12:00:00.000Z,2,time_and_value,earned,"
      + "50.00,0.00,0.00,0.00,0.00,0.00,0.00,0.00,0.00,0.00,50.00"
    arguments = "--details orders.csv google.csv meta.csv"
    expect run_command(arguments)
      == CommandResult { stdout: "{header}\n{kept}\n{duplicate}\n{unnamed}\n" }
    expect run_command("--spend spend.csv {arguments}") == CommandResult {
      stdout: "{header},campaign\n{kept},brand\n{duplicate},\"shopping\"\n{unnamed},(no campaign)\n",
    }
  })
}
