// What a claim earns, given its window and the order's refunds.
import time
import server/scenarios { run_command }
import ../main { details_of, output_for, output_of, refused, report_line, with_tool, write_csv }
import ../model
import ../printed
import ../worlds { varied_world }

test "the windows decide what's earned" with scenarios {
  with_tool(() => {
    files = "orders.csv google.csv meta.csv"
    expect report_line("{files} --window 10d", "Earned")
      == "Earned by the platforms 533.33 500.00 1,033.33"
    expect report_line("{files} --window meta=1h", "Earned")
      == "Earned by the platforms 1,000.00 0.00 1,000.00"
    expect run_command("{files} --window bing=1d")
      == refused("--window bing=1d: no claim is from that platform")
  })
}

test "each platform's window runs from the click to the order, to the second" with scenarios {
  with_tool(() => {
    write_csv("orders.csv", :orders, [
      "1,2026-11-20T12:00:00Z,100.00,,,",
      "2,2026-11-21T12:00:00Z,50.00,,,",
      "3,2026-11-22T12:00:00Z,30.00,,,",
    ])
    write_csv("claims.csv", :claims, [
      "google,1,2026-11-10T12:00:00Z,2026-11-20T12:00:00Z,100.00",
      "meta,1,2026-11-19T12:00:00Z,2026-11-20T12:00:00Z,100.00",
      "meta,2,2026-11-20T11:59:59Z,2026-11-21T12:00:00Z,50.00",
      "google,3,2026-11-22T12:00:01Z,2026-11-22T12:00:05Z,30.00",
    ])
    expect output_of("--window Meta=1d --window 10d orders.csv claims.csv") == """
      The platforms claim 280.00, which is 100.00 more than the 180.00 really sold.

      From claimed to real revenue          google    meta    Total
      Claimed revenue                       130.00  150.00   280.00
        Duplicates                            0.00    0.00     0.00
        Claims with no order                  0.00    0.00     0.00
        Claims with no click                  0.00    0.00     0.00
        Outside the click window            -30.00  -50.00   -80.00
        Tax and shipping                      0.00    0.00     0.00
        Values overstated                     0.00    0.00     0.00
        Values understated                    0.00    0.00     0.00
        Credit shared with other platforms  -50.00  -50.00  -100.00
        Refunds                               0.00    0.00     0.00
      Earned by the platforms                50.00   50.00   100.00
        Orders that no platform earned                       +80.00
      Real revenue                                           180.00

      How the claims were paired  google  meta
        By order reference             2     2
        By time and value              0     0
        With no order                  0     0

      What the values include   google     meta
        Tax                    unclear  unclear
        Shipping               unclear  unclear
        Claims that fit this         2        2

      Time from click to order     google   meta
        Allowed                       10d     1d
        Median                        10d     1d
        Longest                       10d  1d 1s
        Claims that were too late       0      1
        Clicks after the order          1      0

      """
  })
}

test "the printed click times are the plain model's" (seed: u64) with scenarios {
  with_tool(() => {
    world = varied_world(seed)
    report = output_for(world)
    for platform in world.platforms() {
      shown = printed.table_in(report, "Time from click to order")
      window = world.window(platform)
      lags = model.lags(world, platform)
      expect printed.seconds(shown.cell("Allowed", platform)) == window.seconds()
      expect shown.count("Claims that were too late", platform) == lags.count(lag => lag > window)
      expect shown.count("Clicks after the order", platform) == lags.count(lag => lag < 0s)

      waits = lags.filter(lag => lag >= 0s).map(lag => (lag.micros() + 999_999) / 1_000_000)
      median = waits.filter(wait => 2 * waits.count(other => other <= wait) >= waits.size).min()
      expect printed.seconds(shown.cell("Median", platform)) == median
      expect printed.seconds(shown.cell("Longest", platform)) == waits.max()
    }
  })
}

test "a refund falls on goods and tax in proportion, and on shipping last" with scenarios {
  with_tool(() => {
    write_csv("orders.csv", :orders, [
      "1,2026-11-03T12:00:00Z,100.00,20.00,5.00,60.00",
      "2,2026-11-03T13:00:00Z,100.00,20.00,5.00,120.00",
      "3,2026-11-03T14:00:00Z,10.00,2.00,,1.03",
      "4,2026-11-03T15:00:00Z,100.00,,5.00,30.00",
      "5,2026-11-03T16:00:00Z,0.00,,5.00,5.00",
      "6,2026-11-03T17:00:00Z,10.00,2.00,,1.01",
    ])
    write_csv("google.csv", :claims, [
      "google,1,2026-11-03T11:00:00Z,2026-11-03T12:00:05Z,100.00",
      "google,2,2026-11-03T11:00:00Z,2026-11-03T13:00:05Z,100.00",
      "google,3,2026-11-03T11:00:00Z,2026-11-03T14:00:05Z,10.00",
      "google,4,2026-11-03T11:00:00Z,2026-11-03T15:00:05Z,100.00",
      "google,5,2026-11-03T11:00:00Z,2026-11-03T16:00:05Z,0.00",
      "google,6,2026-11-03T11:00:00Z,2026-11-03T17:00:05Z,10.00",
    ])
    write_csv("meta.csv", :claims, ["meta,6,2026-11-03T11:30:00Z,2026-11-03T17:00:09Z,12.00"])
    columns: List<Text> = ["paired_with", "tax_and_shipping", "shared", "refunds", "earned"]
    expect details_of("orders.csv google.csv meta.csv", columns) == [
      "1 0.00 0.00 -50.00 50.00",
      "2 0.00 0.00 -100.00 0.00",
      "3 0.00 0.00 -0.86 9.14",
      "4 0.00 0.00 -30.00 70.00",
      "5 0.00 0.00 0.00 0.00",
      "6 -2.00 -5.00 -0.42 4.58",
      "6 0.00 -5.00 -0.43 4.57",
    ]

    // The orders are worth the same whether or not a platform earned them.
    write_csv("empty.csv", :claims, [])
    expect report_line("orders.csv empty.csv", "Orders") == "Orders that no platform earned +138.29"
    expect report_line("orders.csv {each("empty.csv", "google.csv")}", "Real")
      == "Real revenue 138.29"
  })
}

test "a refund is divided exactly, even for the largest amounts" with scenarios {
  with_tool(() => {
    most = "92233720368547758.07"
    (refunded, expected) = each(
      (most, "-46116860184273879.04 46116860184273879.03"),
      ("0.01", "-0.01 92233720368547758.06"),
      ("0", "0.00 92233720368547758.07"),
    )
    write_csv("orders.csv", :orders, ["1,2026-11-03T12:00:00Z,{most},{most},,{refunded}"])
    write_csv("meta.csv", :claims, ["meta,1,2026-11-03T11:00:00Z,2026-11-03T12:00:05Z,{most}"])
    expect details_of("orders.csv meta.csv", ["refunds", "earned"]) == [expected]
  })
}

test "the details credit no order with more than was kept, or for a late click" (seed: u64)
    with scenarios {
  with_tool(() => {
    world = varied_world(seed)
    paid = printed.details(output_for(world, "--details")).filter(row => row["earned"] != "0.00")
    for row in paid {
      order = world.orders.first_where(each => each.reference == row["paired_with"])
        else panic("only an order earns credit")
      click = time.parse(row["clicked_at"]) else panic("only a click earns credit")
      expect click <= order.placed_at <= click + world.window(row["platform"])

      sharers = paid.filter(other => other["paired_with"] == order.reference)
      expect sharers.sum(other => printed.cents(other["earned"])) <= model.after_refunds(order)
      expect sharers.count(other => other["platform"] == row["platform"]) == 1
    }
  })
}
