// The agency's fee: its option, and what it does to Return on spend.
import random
import server/scenarios { run_command, write_file }
import ../main { added_by, output_for, refused, with_tool, write_csv }
import ../printed
import ../worlds { campaign_world }
import ./spend { expect_returns_as_modeled }

// One order that google earns, and two days of its spend.
fn write_small_shop() {
  write_csv("orders.csv", :orders, ["1,2026-11-10T12:00:00Z,22.54,,,"])
  write_csv("claims.csv", :claims, ["google,1,2026-11-10T11:00:00Z,2026-11-10T12:00:00Z,22.54"])
  write_file("spend.csv", "day,platform,spend\n2026-11-09,google,10.02\n2026-11-10,google,10.02\n")
}

test "a fee that's wrong, given twice or without spend is refused" with scenarios {
  with_tool(() => {
    write_small_shop()
    files = "orders.csv claims.csv {each("", "--details")}"
    for written in ["0.15", "50", "100.01%", "-5%"] {
      expect run_command("--fee {written} --spend spend.csv {files}")
        == refused("--fee {written}: expected a percentage from 0% to 100%, like 15% or 7.25%")
    }

    repeats = [
      "--fee 15% --fee 15%",
      "--fee 15% --fee=15%",
      "--fee=x --fee 15%",
      "--fee 5% --window 1d --fee=15%",
    ]

    for twice in repeats {
      expect run_command("{twice} --spend spend.csv {files}")
        == refused("--fee: that option is given twice")
    }

    for written in ["15%", "0%"] {
      expect run_command("--fee {written} {files}")
        == refused("--fee: there's no --spend to add it to")
    }

    for empty in ["--fee", "--fee="] {
      result = run_command("--spend spend.csv {files} {empty}")
      expect (result.exit_code, result.stdout) == (2, "") and result.stderr.contains("--fee")
    }
  })
}

test "neither a file called --fee nor another repeated option is a second fee" with scenarios {
  with_tool(() => {
    write_small_shop()
    write_csv("--fee", :claims, [])
    rest = each("-- --fee", "--tolerance 1m --tolerance 2m")
    expect run_command("--fee=15% --spend spend.csv orders.csv claims.csv {rest}").exit_code == 0
  })
}

test "a fee changes nothing in the details" with scenarios {
  with_tool(() => {
    write_small_shop()
    arguments = "--details --spend spend.csv orders.csv claims.csv"
    result = run_command("--fee 7.25% {arguments}")
    expect result == run_command(arguments)
    expect result.stdout.lines()[1..] == [
      "google,1,2026-11-10T11:00:00.000Z,2026-11-10T12:00:00.000Z,1,reference,earned,"
        + "22.54,0.00,0.00,0.00,0.00,0.00,0.00,0.00,0.00,0.00,22.54,(no campaign)",
    ]
  })
}

test "a fee raises each spend, and lowers both returns" with scenarios {
  with_tool(() => {
    write_csv("orders.csv", :orders, [
      "1,2026-11-10T12:00:00Z,212.00,42.40,5.00,",
      "2,2026-11-11T12:00:00Z,100.00,20.00,5.00,60.00",
      "3,2026-11-12T12:00:00Z,300.00,60.00,,",
    ])
    write_csv("google.csv", :campaign_claims, [
      "google,Shopping,1,2026-11-10T11:00:00Z,2026-11-10T12:00:00Z,212.00",
      "google,Brand,2,2026-11-11T09:00:00Z,2026-11-11T12:00:00Z,100.00",
    ])
    write_csv("meta.csv", :campaign_claims, [
      "meta,Retargeting,2,2026-11-11T08:00:00Z,2026-11-11T12:00:05Z,125.00",
      "meta,Prospecting,3,2026-11-11T20:00:00Z,2026-11-12T12:00:05Z,360.00",
    ])
    write_csv("spend.csv", :spend, [
      "google,Shopping,120.00",
      "google,Shopping,80.00",
      "google,Brand,20.00",
      "meta,Retargeting,140.00",
      "meta,Video,60.00",
    ])
    added = added_by("--fee 15% --spend spend.csv", "orders.csv google.csv meta.csv")
    expect added == """

      Return on spend  Spend with fee  Claimed  Earned  Earned alone  Claimed return  Real return
      google                   253.00   312.00  237.00        212.00            1.23         0.93
        shopping               230.00   212.00  212.00        212.00            0.92         0.92
        brand                   23.00   100.00   25.00          0.00            4.34         1.08
      meta                     230.00   485.00  325.00        300.00            2.10         1.41
        retargeting            161.00   125.00   25.00          0.00            0.77         0.15
        video                   69.00     0.00    0.00          0.00            0.00         0.00
        prospecting              0.00   360.00  300.00        300.00               -            -
      Total                    483.00   797.00  562.00        512.00            1.65         1.16

      """
  })
}

test "a fee is on the whole period's spend, and half a cent rounds up" with scenarios {
  with_tool(() => {
    write_small_shop()
    added = added_by("--fee 12.5% --spend spend.csv", "orders.csv claims.csv")
    expect added == """

      Return on spend  Spend with fee  Claimed  Earned  Earned alone  Claimed return  Real return
      google                    22.55    22.54   22.54         22.54            0.99         0.99
      Total                     22.55    22.54   22.54         22.54            0.99         0.99

      """
  })
}

test "a fee of 0% changes only the heading" with scenarios {
  with_tool(() => {
    write_small_shop()
    added = added_by("--fee 0% --spend spend.csv", "orders.csv claims.csv")
    expect added == """

      Return on spend  Spend with fee  Claimed  Earned  Earned alone  Claimed return  Real return
      google                    20.04    22.54   22.54         22.54            1.12         1.12
      Total                     20.04    22.54   22.54         22.54            1.12         1.12

      """
  })
}

test "a fee is exact for the largest amounts" with scenarios {
  with_tool(() => {
    write_small_shop()
    write_csv("spend.csv", :spend, [
      "google,Brand,92233720368547758.07",
      "google,Brand,92233720368547758.07",
      "google,Video,0.01",
      "tiktok,,0",
    ])
    added = added_by("--fee 100% --spend spend.csv", "orders.csv claims.csv")
    expect added == """

      Return on spend              Spend with fee  Claimed  Earned  Earned alone  Claimed return  Real return
      google           368,934,881,474,191,032.30    22.54   22.54         22.54            0.00         0.00
        brand          368,934,881,474,191,032.28     0.00    0.00          0.00            0.00         0.00
        video                                0.02     0.00    0.00          0.00            0.00         0.00
        (no campaign)                        0.00    22.54   22.54         22.54               -            -
      tiktok                                 0.00     0.00    0.00          0.00               -            -
      Total            368,934,881,474,191,032.30    22.54   22.54         22.54            0.00         0.00

      """
  })
}

// The label and the spend of each row under Return on spend, for these rows of spend and no claims.
fn spend_with_fee(fee: Str, rows: [Text]) -> Text {
  write_csv("empty.csv", :claims, [])
  write_csv("spend.csv", :spend, rows)
  report = run_command("--fee {fee} --spend spend.csv orders.csv empty.csv").stdout
  lines = printed.table_in(report, "Return on spend").lines
  lines[1..].map(line => "{line[0]} {line[1]}").join(", ")
}

test "the rows add up with a fee, even where their nearest cents wouldn't" with scenarios {
  with_tool(() => {
    // Each would round up, from 0.115.
    expect spend_with_fee("15%", ["p,b,0.10", "p,a,0.10"]) == "p 0.23, a 0.12, b 0.11, Total 0.23"
    expect spend_with_fee("15%", ["q,,0.10", "p,,0.10"]) == "p 0.12, q 0.11, Total 0.23"

    // Each would round down, and b is the nearest to another cent.
    expect spend_with_fee("10%", ["p,a,1.03", "p,b,0.04", "p,c,0"])
      == "p 1.18, a 1.13, b 0.05, c 0.00, Total 1.18"

    // A platform that gives up a cent takes it from one of its campaigns.
    expect spend_with_fee("15%", ["p,,0.10", "q,a,0.10", "q,b,1.00"])
      == "p 0.12, q 1.26, b 1.15, a 0.11, Total 1.38"
    expect spend_with_fee("15%", []) == "Total 0.00"
  })
}

test "of equal spends, the first by name get a fee's odd cents" with scenarios {
  with_tool(() => {
    write_csv("orders.csv", :orders, ["1,2026-11-10T12:00:00Z,100.00,,,"])
    write_csv("claims.csv", :campaign_claims, [
      "google,brand,1,2026-11-10T11:00:00Z,2026-11-10T12:00:00Z,100.00",
    ])
    write_csv("spend.csv", :spend, [
      "google,shopping,100.10",
      "google,brand,100.10",
      "meta,video,100.10",
      "tiktok,,100.10",
    ])
    expect added_by("--fee 15% --spend spend.csv", "orders.csv claims.csv") == """

      Return on spend  Spend with fee  Claimed  Earned  Earned alone  Claimed return  Real return
      google                   230.23   100.00  100.00        100.00            0.43         0.43
        brand                  115.12   100.00  100.00        100.00            0.86         0.86
        shopping               115.11     0.00    0.00          0.00            0.00         0.00
      meta                     115.12     0.00    0.00          0.00            0.00         0.00
        video                  115.12     0.00    0.00          0.00            0.00         0.00
      tiktok                   115.11     0.00    0.00          0.00            0.00         0.00
      Total                    460.46   100.00  100.00        100.00            0.21         0.21

      """
  })
}

// In hundredths of a percent. The round ones make ties and half cents common.
fn random_rate(seed: u64) -> Int {
  var rng = random.new(seed +% 3)
  [0, 1, 1250, 1550, 5000, 9999, 10_000, rng.below(10_001), rng.below(10_001)][rng.below(9)]
}

fn fee_option(rate: Int) -> Text { "--fee {rate / 100}.{(rate % 100).zero_pad(2)}%" }

test "the printed returns with a fee are the plain model's" (seed: u64) with scenarios {
  with_tool(() => {
    world = campaign_world(seed)
    rate = random_rate(seed)
    expect_returns_as_modeled(output_for(world, fee_option(rate)), world, rate)
  })
}

test "a fee never flatters a row, and changes only its spend and returns" (seed: u64)
    with scenarios {
  with_tool(() => {
    world = campaign_world(seed)
    plain = output_for(world)
    with_fee = output_for(world, fee_option(random_rate(seed)))
    expect with_fee.cut_text("\nReturn on spend").0 == plain.cut_text("\nReturn on spend").0

    before = printed.table_in(plain, "Return on spend").lines[1..]
    after = printed.table_in(with_fee, "Return on spend").lines[1..]
    expect after.size == before.size
    for at, was in before {
      now = after[at]
      expect now[0] == was[0] and now[2..5] == was[2..5]
      if was[1] == "0.00" {
        expect now == was
      } else {
        for column in [5, 6] {
          expect printed.cents(now[column]) <= printed.cents(was[column])
        }

        expect printed.cents(now[1]) >= printed.cents(was[1])
      }
    }
  })
}

test "the order of the rows moves no cent of a fee" (seed: u64) with scenarios {
  with_tool(() => {
    world = campaign_world(seed)
    var shuffled = copy world, rng = random.new(seed)
    rng.shuffle(edit shuffled.spent)
    fee = fee_option(random_rate(seed))
    expect output_for(shuffled, fee) == output_for(world, fee)
  })
}
