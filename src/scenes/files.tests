// Which files are read, and which are refused.
import random
import server/scenarios { CommandResult, run_command, write_file }
import ../conversions { Conversion }
import ../exports
import ../main {
  added_by, details_of, meta_csv, orders_csv, refused, report_line, with_tool, write_csv,
}
import ../printed
import ../worlds { varied_world }

test "a file that's missing or wrong gives no report" with scenarios {
  with_tool(() => {
    write_file("bad.csv", orders_csv.replace("50.00", "fifty"))
    expect run_command("orders.csv").exit_code == 2
    expect run_command("meta.csv orders.csv")
      == refused("meta.csv: line 1: the header lacks placed_at, subtotal, tax, shipping, refunded")
    expect run_command("orders.csv meta.csv x.csv") == refused("x.csv: no such file or folder")
    expect run_command("bad.csv meta.csv") == refused(
      "bad.csv: line 3: subtotal must be an amount in whole cents, 0 or more, like 1234.50"
    )
  })
}

test "two orders with one reference are refused, with both their lines" with scenarios {
  with_tool(() => {
    write_csv("orders.csv", :orders, [
      "1,2026-11-10T12:00:00Z,100.00,,,",
      "",
      "#1,2026-11-11T12:00:00Z,50.00,,,",
    ])
    expect run_command("orders.csv meta.csv")
      == refused("orders.csv: line 4: order_ref is the same as on line 2")
  })
}

test "an amount that may mean something else is refused, and pointed out" with scenarios {
  with_tool(() => {
    (subtotal, value, place) = each(
      ("19.990", "19990", "orders.csv: line 2: subtotal"),
      ("1234.50", "1.2E+3", "meta.csv: line 2: value"),
    )
    write_csv("orders.csv", :orders, ["1,2026-11-03T12:00:00Z,{subtotal},,,"])
    write_csv("meta.csv", :claims, ["meta,1,2026-11-03T11:00:00Z,2026-11-03T12:00:05Z,{value}"])
    result = run_command("orders.csv meta.csv")
    expect (result.exit_code, result.stdout) == (2, "")
    expect result.stderr.starts_with("claimed-twice: {place} ")
  })
}

test "one bad cell in any file stops the report, and is pointed out" (seed: u64) with scenarios {
  with_tool(() => {
    world = varied_world(seed)
    var rng = random.new(seed)
    var sheets = [
      exports.of_orders(world.orders),
      exports.of_claims(world.claims),
      exports.of_claims(world.claims),
    ]
    bad = rng.below(sheets.size)
    if sheets[bad].size == 1 { return }
    row = rng.between(1, sheets[bad].size - 1)
    column = exports.spoil(edit sheets[bad], row, edit rng)

    var files = List<exports.File>()
    for at, sheet in sheets {
      files.push(exports.untidy(sheet, edit rng))
      write_file("./{at}.csv", files[at].text)
    }

    result = run_command("0.csv 1.csv 2.csv {each("", "--details")}")
    expect (result.exit_code, result.stdout) == (2, "")
    expect result.stderr.starts_with(
      "claimed-twice: {bad}.csv: line {files[bad].lines[row]}: {column} "
    )
  })
}

test "a file that's named twice is refused, so that its claims don't count twice" with scenarios {
  with_tool(() => {
    again = each("meta.csv", "./meta.csv")
    expect run_command("orders.csv meta.csv google.csv {again}")
      == refused("{again}: that file is already given, as meta.csv")

    // Exports that differ at all may hold the same rows, and those are the platform's duplicates.
    write_file("other.csv", "{meta_csv}\n")
    expect report_line("orders.csv meta.csv other.csv", "Claimed")
      == "Claimed revenue 2,690.00 2,690.00"
  })
}

test "a second download of a claims file is refused" with scenarios {
  with_tool(() => {
    write_csv("orders.csv", :orders, ["1,2026-11-03T12:00:00Z,29.99,,,"])
    for name in ["meta.csv", "download.csv"] {
      write_csv(name, :claims, ["meta,1,2026-11-03T11:00:00Z,2026-11-03T12:00:05Z,29.99"])
    }

    expect run_command("orders.csv meta.csv download.csv")
      == refused("download.csv: that file is a copy of meta.csv")
  })
}

test "separate files may hold the same header alone" with scenarios {
  with_tool(() => {
    write_csv("orders.csv", :orders, ["1,2026-11-03T12:00:00Z,120.0000,24.0,5,"])
    write_csv("meta.csv", :claims, ["meta,1,2026-11-03T11:00:00Z,2026-11-03T12:00:05Z,149"])
    write_csv("google.csv", :claims, [])
    write_csv("tiktok.csv", :claims, [])
    columns: List<Text> = ["claimed", "tax_and_shipping", "earned"]
    expect details_of("orders.csv meta.csv google.csv tiktok.csv", columns)
      == ["149.00 -29.00 120.00"]
  })
}

test "every file's claims are counted, unless two files are copies" (seed: u64) with scenarios {
  with_tool(() => {
    claims = varied_world(seed).claims
    var rng = random.new(seed), files = List<(Text, List<Conversion>)>(), names = ""
    for at in 0..rng.between(2, 5) {
      // The files are often empty, equal, overlapping or only a byte apart.
      rows = copy claims.first_items(rng.below(4)).last_items(2)
      text = exports.text(exports.of_claims(rows)) + "\n".repeat(rng.below(2))
      write_file("./{at}.csv", text)
      files.push((text, rows))
      names += " {at}.csv"
    }

    for at, (text, rows) in files {
      if not rows.is_empty() and files[..at].find_where(file => file.0 == text) is some(first) {
        expect run_command("orders.csv{names} {each("", "--details")}")
          == refused("{at}.csv: that file is a copy of {first}.csv")
        return
      }
    }

    claimed = printed.steps_in(run_command("orders.csv{names}").stdout).amounts("Claimed revenue")
    expect claimed.last() == files.flat_map(file => file.1).sum(each => i128(each.value))
  })
}

test "a file of spend that's missing, wrong, given twice or a copy is refused" with scenarios {
  with_tool(() => {
    arguments = "orders.csv meta.csv {each("", "--details")} --spend spend.csv --spend"
    for name in ["spend.csv", "download.csv"] {
      write_csv(name, :spend, ["google,brand,10.00", "meta,,20.00"])
    }

    write_csv("costs.csv", :spend, ["meta,brand,20.00", "meta,video,19.990"])
    expect run_command("{arguments} x.csv") == refused("x.csv: no such file or folder")
    expect run_command("{arguments} costs.csv") == refused(
      "costs.csv: line 3: spend has three digits after a point that may mark thousands, "
        + "so write it like 1234.50"
    )
    expect run_command("{arguments} ./spend.csv")
      == refused("./spend.csv: that file is already given, as spend.csv")
    expect run_command("{arguments} download.csv")
      == refused("download.csv: that file is a copy of spend.csv")

    for name in ["bing.csv", "tiktok.csv"] { write_csv(name, :spend, []) }
    expect run_command("{arguments} bing.csv --spend tiktok.csv").exit_code == 0
  })
}

test "a heading may be repeated, unless its column is read" with scenarios {
  with_tool(() => {
    header = "order_ref,placed_at,subtotal,tax,shipping,refunded"
    row = "1,2026-11-10T12:00:00Z,100.00,20.00,,"
    write_file("orders.csv", "{header}\n{row}\n")
    write_file("noted.csv", "{header},{each("Note,note", "note,note", " , ")}\n{row},gift,x\n")
    expect run_command("noted.csv meta.csv")
      == CommandResult { stdout: run_command("orders.csv meta.csv").stdout }

    write_file("taxed.csv", "{header},Tax\n{row},5.00\n")
    expect run_command("taxed.csv meta.csv")
      == refused("taxed.csv: line 1: more than one column is called tax")
  })
}

test "a heading that's nearly campaign is refused, where campaigns are read" with scenarios {
  with_tool(() => {
    reason = `line 1: the header lacks campaign but has "Campaign name", so rename or remove it`
    options = "--spend spend.csv {each("", "--details")}"
    write_file("spend.csv", "platform,Campaign name,spend\nmeta,a,10\n")
    expect run_command("orders.csv meta.csv {options}") == refused("spend.csv: {reason}")

    write_csv("spend.csv", :spend, ["meta,a,10"])
    write_file("ads.csv", "Campaign name,{meta_csv.replace("\n", "\na,")}")
    expect run_command("orders.csv ads.csv {options}") == refused("ads.csv: {reason}")
    expect run_command("orders.csv ads.csv") == run_command("orders.csv meta.csv")
  })
}

test "a campaign keeps its cost, under a heading with a direction mark" with scenarios {
  with_tool(() => {
    write_file(
      "orders.csv",
      "order_ref,placed_at,subtotal,tax,shipping,refunded,Note,note,utm_campaign\n"
        + "1,2026-11-10T12:00:00Z,100.00,,,,\"\nFlat 2, High Street\n\",gift,x\n",
    )
    write_csv("meta.csv", :campaign_claims, [
      "meta,a,1,2026-11-10T11:00:00Z,2026-11-10T12:00:00Z,100.00",
    ])
    write_file("spend.csv", "platform,\u{200e}campaign,campaign_id,spend, , \nmeta,a,77,40,,\n")
    expect added_by("--spend spend.csv", "orders.csv meta.csv") == """

      Return on spend  Spend  Claimed  Earned  Earned alone  Claimed return  Real return
      meta             40.00   100.00  100.00        100.00            2.50         2.50
        a              40.00   100.00  100.00        100.00            2.50         2.50
      Total            40.00   100.00  100.00        100.00            2.50         2.50

      """
  })
}

test "ditto marks in an ignored column don't hide spend or orders" with scenarios {
  with_tool(() => {
    reason = "runs on into another row, so look for a stray quote"
    write_file(
      "spend.csv",
      "day,platform,campaign,spend\nmon,meta,a,10\n\",meta,a,500\n\",meta,a,10\n",
    )
    expect run_command("orders.csv meta.csv --spend spend.csv")
      == refused("spend.csv: line 3: column 1 {reason}")

    write_file(
      "orders.csv",
      """
        order_ref,placed_at,subtotal,tax,shipping,refunded,note
        1,2026-11-10T12:00:00Z,100.00,,,,gift
        2,2026-11-10T13:00:00Z,500.00,,,,\"
        3,2026-11-10T14:00:00Z,10.00,,,,\"
        """,
    )
    expect run_command("orders.csv meta.csv") == refused("orders.csv: line 3: column 7 {reason}")
  })
}
