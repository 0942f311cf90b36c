// Spend, and the table of each campaign's return on it.
import random
import server/scenarios { run_command, write_file }
import ../main { added_by, output_for, output_of, refused, report_line, with_tool, write_csv }
import ../model { World }
import ../printed
import ../worlds { campaign_world }

test "a platform that has claims needs a row of spend, if only of 0" with scenarios {
  with_tool(() => {
    arguments = "--spend spend.csv orders.csv meta.csv {each("", "--details")}"
    lacking = "--spend: there are claims but no row of spend for"
    write_csv("spend.csv", :spend, each(["facebook,brand,20.00"], []))
    expect run_command(arguments) == refused("{lacking} meta")
    expect run_command("{arguments} google.csv") == refused("{lacking} google, meta")

    write_csv("more.csv", :spend, ["META,,0"])
    expect run_command("{arguments} --spend more.csv").exit_code == 0
  })
}

test "a platform that has only spend can't have a window" with scenarios {
  with_tool(() => {
    write_csv("spend.csv", :spend, each(["meta,,1", "bing,,1"], ["meta,brand,10", "bing,brand,5"]))
    expect run_command("--spend spend.csv orders.csv meta.csv --window bing=1d")
      == refused("--window bing=1d: no claim is from that platform")
  })
}

test "the report ends with each campaign's return on its spend" with scenarios {
  with_tool(() => {
    write_csv("orders.csv", :orders, [
      "1,2026-11-10T12:00:00Z,200.00,40.00,5.00,",
      "2,2026-11-11T12:00:00Z,100.00,20.00,5.00,60.00",
      "3,2026-11-12T12:00:00Z,300.00,60.00,,",
      "4,2026-11-13T12:00:00Z,80.00,16.00,5.00,",
    ])
    write_csv("google.csv", :campaign_claims, [
      "google,Brand,1,2026-11-10T11:00:00Z,2026-11-10T12:00:00Z,200.00",
      "google,Shopping,1,2026-11-09T11:00:00Z,2026-11-10T12:00:00Z,200.00",
      "google,Shopping,2,2026-11-11T09:00:00Z,2026-11-11T12:00:00Z,100.00",
      "google,Shopping,4,2026-11-01T09:00:00Z,2026-11-13T12:00:00Z,80.00",
    ])
    write_csv("meta.csv", :campaign_claims, [
      "meta,Retargeting,,2026-11-10T08:00:00Z,2026-11-10T12:00:05Z,245.00",
      "meta,Retargeting,,,2026-11-11T12:00:05Z,125.00",
      "meta,Brand,,2026-11-11T20:00:00Z,2026-11-12T12:00:05Z,360.00",
    ])
    write_file(
      "google-spend.csv",
      """
        Day,Platform,Campaign,Spend
        2026-11-09,Google,Shopping,45.00
        2026-11-10,Google,Shopping,45.00
        2026-11-10,Google, BRAND ,30.00
        """,
    )
    write_csv("meta-spend.csv", :spend, ["meta,Brand,70.00", "meta,Retargeting,120.00"])
    added =
      added_by("--spend google-spend.csv --spend meta-spend.csv", "orders.csv google.csv meta.csv")
    expect added == """

      Return on spend   Spend   Claimed  Earned  Earned alone  Claimed return  Real return
      google           120.00    580.00  150.00         50.00            4.83         1.25
        shopping        90.00    380.00   50.00         50.00            4.22         0.55
        brand           30.00    200.00  100.00          0.00            6.66         3.33
      meta             190.00    730.00  400.00        300.00            3.84         2.10
        retargeting    120.00    370.00  100.00          0.00            3.08         0.83
        brand           70.00    360.00  300.00        300.00            5.14         4.28
      Total            310.00  1,310.00  550.00        350.00            4.22         1.77

      """
  })
}

test "every campaign is listed, by spend and then name, and returns are rounded down"
    with scenarios {
  with_tool(() => {
    write_csv("orders.csv", :orders, [
      "1,2026-11-10T12:00:00Z,999.99,,,",
      "2,2026-11-11T12:00:00Z,50.00,,,",
      "3,2026-11-12T12:00:00Z,20.00,,,",
      "4,2026-11-13T12:00:00Z,10.00,,,",
    ])
    write_csv("claims.csv", :campaign_claims, [
      "google,Winter  Sale,1,2026-11-10T11:00:00Z,2026-11-10T12:00:00Z,999.99",
      "google,Test,2,2026-11-11T11:00:00Z,2026-11-11T12:00:00Z,50.00",
      "google,Paused,3,2026-11-12T11:00:00Z,2026-11-12T12:00:00Z,20.00",
      "google,,4,2026-11-13T11:00:00Z,2026-11-13T12:00:00Z,10.00",
      "google,Paused,9,2026-11-14T11:00:00Z,2026-11-14T12:00:00Z,7.00",
    ])
    write_csv("spend.csv", :spend, [
      "google,winter sale,500.00",
      "google,winter sale,500.00",
      "google,video,1000.00",
      "google,test,0.01",
      "bing,brand,25.00",
    ])
    added = added_by("--spend spend.csv", "orders.csv claims.csv")
    expect added == """

      Return on spend     Spend   Claimed    Earned  Earned alone  Claimed return  Real return
      bing                25.00      0.00      0.00          0.00            0.00         0.00
        brand             25.00      0.00      0.00          0.00            0.00         0.00
      google           2,000.01  1,086.99  1,079.99      1,079.99            0.54         0.53
        video          1,000.00      0.00      0.00          0.00            0.00         0.00
        winter sale    1,000.00    999.99    999.99        999.99            0.99         0.99
        test               0.01     50.00     50.00         50.00        5,000.00     5,000.00
        (no campaign)      0.00     10.00     10.00         10.00               -            -
        paused             0.00     27.00     20.00         20.00               -            -
      Total            2,025.01  1,086.99  1,079.99      1,079.99            0.53         0.53

      """
  })
}

test "a platform that names no campaign has just its own row" with scenarios {
  with_tool(() => {
    write_csv("orders.csv", :orders, [
      "1,2026-11-10T12:00:00Z,100.01,,,",
      "2,2026-11-11T12:00:00Z,50.00,,,",
    ])
    write_csv("claims.csv", :claims, [
      "google,1,2026-11-10T09:00:00Z,2026-11-10T12:00:00Z,100.01",
      "email,1,2026-11-10T11:00:00Z,2026-11-10T12:00:00Z,100.01",
      "google,2,2026-11-11T09:00:00Z,2026-11-11T12:00:00Z,50.00",
    ])
    write_file("spend.csv", "platform,spend\ngoogle,40.00\nemail,0\n")
    added = added_by("--spend spend.csv", "orders.csv claims.csv")
    expect added == """

      Return on spend  Spend  Claimed  Earned  Earned alone  Claimed return  Real return
      email             0.00   100.01   50.01          0.00               -            -
      google           40.00   150.01  100.00         50.00            3.75         2.50
      Total            40.00   250.02  150.01         50.00            6.25         3.75

      """
  })
}

test "spend is shown even if nothing was claimed" with scenarios {
  with_tool(() => {
    write_csv("empty.csv", :claims, [])
    arguments = "--spend spend.csv orders.csv empty.csv"
    write_csv("spend.csv", :spend, ["bing,,5"])
    expect report_line(arguments, "Total") == "Total 5.00 0.00 0.00 0.00 0.00 0.00"
    write_csv("spend.csv", :spend, [])
    expect report_line(arguments, "Total") == "Total 0.00 0.00 0.00 0.00 - -"
  })
}

test "campaigns of equal spend are sorted by their characters' codes" with scenarios {
  with_tool(() => {
    write_csv("orders.csv", :orders, ["1,2026-11-10T12:00:00Z,100.00,,,"])
    write_csv("claims.csv", :claims, [])
    write_csv("spend.csv", :spend, ["bing,sale 9,5.00", "bing,sale 10,5.00"])
    expect output_of("--spend spend.csv orders.csv claims.csv") == """
      The platforms claim 0.00, which is 100.00 less than the 100.00 really sold.

      From claimed to real revenue            Total
      Claimed revenue                          0.00
        Duplicates                             0.00
        Claims with no order                   0.00
        Claims with no click                   0.00
        Outside the click window               0.00
        Tax and shipping                       0.00
        Values overstated                      0.00
        Values understated                     0.00
        Credit shared with other platforms     0.00
        Refunds                                0.00
      Earned by the platforms                  0.00
        Orders that no platform earned      +100.00
      Real revenue                           100.00

      Return on spend  Spend  Claimed  Earned  Earned alone  Claimed return  Real return
      bing             10.00     0.00    0.00          0.00            0.00         0.00
        sale 10         5.00     0.00    0.00          0.00            0.00         0.00
        sale 9          5.00     0.00    0.00          0.00            0.00         0.00
      Total            10.00     0.00    0.00          0.00            0.00         0.00

      """
  })
}

test "returns are exact for the largest amounts" with scenarios {
  with_tool(() => {
    most = "92233720368547758.07"
    write_csv(
      "orders.csv",
      :orders,
      [1, 2].map(number => "{number},2026-11-03T12:00:00Z,{most},,,"),
    )
    write_csv(
      "meta.csv",
      :claims,
      [1, 2].map(number => "meta,{number},2026-11-03T11:00:00Z,2026-11-03T12:00:05Z,{most}"),
    )
    arguments = "--spend spend.csv orders.csv meta.csv"
    revenues = " 184,467,440,737,095,516.14".repeat(3)

    write_csv("spend.csv", :spend, ["meta,,0.01"])
    expect report_line(arguments, "Total")
      == "Total 0.01{revenues}{" 18,446,744,073,709,551,614.00".repeat(2)}"

    write_csv("spend.csv", :spend, ["meta,,{most}", "meta,,{most}", "meta,,0.01"])
    expect report_line(arguments, "Total") == "Total 184,467,440,737,095,516.15{revenues} 0.99 0.99"
  })
}

// `rate` is the fee that the report was printed with, or 0 if it had none.
pub fn expect_returns_as_modeled(report: Str, world: World, rate: Int) {
  shown = printed.table_in(report, "Return on spend").lines[1..]
  expected = model.return_lines(world, rate)
  expect shown.size == expected.size
  for at, line in expected {
    expect report.lines().last_items(expected.size)[at].starts_with("{line.label}  ")
    expect shown[at][0] == line.label.trim()
    expect shown[at][1..5].map(printed.cents)
      == [line.spend, line.claimed, line.earned, line.earned_alone]

    ratios = shown[at][5..]
    if line.spend == 0 {
      expect ratios == ["-", "-"]
    } else {
      expect ratios.map(printed.cents)
        == [line.claimed, line.earned].map(revenue => 100 * revenue / line.spend)
    }
  }
}

test "the printed returns are the plain model's" (seed: u64) with scenarios {
  with_tool(() => {
    world = campaign_world(seed)
    expect_returns_as_modeled(output_for(world), world, 0)
  })
}

test "neither campaigns nor spend change the other tables" (seed: u64) with scenarios {
  with_tool(() => {
    world = campaign_world(seed)
    expect output_for(world).cut_text("\nReturn on spend").0
      == output_for(World { ..world, spent: [] })
  })
}

test "the order of the rows changes no return" (seed: u64) with scenarios {
  with_tool(() => {
    world = campaign_world(seed)
    var shuffled = copy world, rng = random.new(seed)
    rng.shuffle(edit shuffled.orders)
    rng.shuffle(edit shuffled.claims)
    rng.shuffle(edit shuffled.spent)
    expect output_for(shuffled) == output_for(world)
  })
}
