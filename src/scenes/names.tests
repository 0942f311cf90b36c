// Names and references that are spelled oddly, or meant to do harm.
import random
import server/scenarios { run_command, write_file }
import ../main {
  added_by, meta_csv, orders_csv, output_of, refused, report_line, with_tool, write_csv,
}
import ../samples { england, scotland, wales }

test "a character that can't be seen doesn't make a second platform" with scenarios {
  with_tool(() => {
    name = each("google\u{a0}ads", "google ads\u{200e}", "\u{feff}google ads")
    rest = "1,2026-11-10T09:00:00Z,2026-11-10T12:00:00Z,1000.00"
    write_file("ads.csv", "{meta_csv}\ngoogle ads,{rest}\n{name},{rest}")
    expect report_line("orders.csv ads.csv", "Earned")
      == "Earned by the platforms 500.00 500.00 1,000.00"
  })
}

test "a character that can't be seen doesn't make a second order" with scenarios {
  with_tool(() => {
    reference = each("\u{feff}#3", "3\u{200b}", "# 3")
    write_file("twice.csv", "{orders_csv}\n{reference},2026-11-12T12:00:00Z,30.00,,,")
    expect run_command("twice.csv meta.csv")
      == refused("twice.csv: line 5: order_ref is the same as on line 4")
  })
}

test "the flags of England, Scotland and Wales tell campaigns apart" with scenarios {
  with_tool(() => {
    write_csv("orders.csv", :orders, ["1,2026-11-10T12:00:00Z,100.00,,,"])
    write_csv("meta.csv", :campaign_claims, [
      "meta,sale {england},1,2026-11-10T11:00:00Z,2026-11-10T12:00:00Z,100.00",
    ])
    write_csv("spend.csv", :spend, [
      "meta,sale {england},10",
      "meta,sale {scotland},50",
      "meta,sale {wales},3",
      "meta,Sale \u{200e}{wales},2",
    ])
    expect added_by("--spend spend.csv", "orders.csv meta.csv") == """

      Return on spend  Spend  Claimed  Earned  Earned alone  Claimed return  Real return
      meta             65.00   100.00  100.00        100.00            1.53         1.53
        sale {scotland}        50.00     0.00    0.00          0.00            0.00         0.00
        sale {england}        10.00   100.00  100.00        100.00           10.00        10.00
        sale {wales}         5.00     0.00    0.00          0.00            0.00         0.00
      Total            65.00   100.00  100.00        100.00            1.53         1.53

      """
  })
}

// What's printed if nothing but these flags tells platforms, campaigns and references apart.
fn output_with_flags(flags: [Str], seed: u64, options: Str) -> Text {
  var rng = random.new(seed), claims = List<Text>(), spend = List<Text>()
  for platform in flags {
    for _ in 0..rng.between(1, 4) {
      campaign = "{platform},sale {flags[rng.below(flags.size)]}"
      reference = flags[rng.below(flags.size)]
      claims.push("{campaign},{reference},2026-11-10T11:00:00Z,2026-11-10T12:00:00Z,100")
      spend.push("{campaign},{rng.below(50)}")
    }
  }

  write_csv("orders.csv", :orders, flags.map(flag => "#{flag},2026-11-10T12:00:00Z,100,,,"))
  write_csv("ads.csv", :campaign_claims, claims)
  write_csv("spend.csv", :spend, spend)
  output_of("orders.csv ads.csv --spend spend.csv --window {flags[0]}=1m {options}")
}

test "those flags are counted, printed and lined up as other flags are" (seed: u64) with scenarios {
  with_tool(() => {
    options = each("", "--details")
    usual = output_with_flags(["🇩🇪", "🇫🇷", "🇮🇹"], seed, options)
    expect output_with_flags([england, scotland, wales], seed, options)
      == usual.replace("🇩🇪", england).replace("🇫🇷", scotland).replace("🇮🇹", wales)
  })
}

test "a hostile name can't run as a formula or control the terminal" with scenarios {
  with_tool(() => {
    write_file("odd.csv", "{meta_csv}\n\u{1b}[2j,=cmd(),,2026-11-10T12:00:00Z,1")
    expect run_command("orders.csv odd.csv --details").stdout.contains("'=cmd()")
    expect not run_command("orders.csv odd.csv {each("", "--details")}").stdout.contains("\u{1b}")
  })
}

test "a hostile campaign can't run as a formula or control the terminal" with scenarios {
  with_tool(() => {
    write_csv("odd.csv", :campaign_claims, ["meta,=cmd()\u{1b}[2j,,,2026-11-10T12:00:00Z,1"])
    write_csv("spend.csv", :spend, ["meta,,0"])
    arguments = "--spend spend.csv orders.csv odd.csv"
    expect run_command("{arguments} --details").stdout.contains("'=cmd()")
    expect not run_command("{arguments} {each("", "--details")}").stdout.contains("\u{1b}")
  })
}
