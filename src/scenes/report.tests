// The report as a whole, and its steps from claimed to real revenue.
import server/scenarios { CommandResult, run_command, write_file }
import ../main { output_for, report_line, with_tool }
import ../model
import ../printed
import ../worlds { varied_world }

test "the claims in all the files are compared with the orders" with scenarios {
  with_tool(() => {
    expect run_command("orders.csv google.csv meta.csv") == CommandResult {
      stdout: """
        The platforms claim 3,395.00, which is 2,361.67 more than the 1,033.33 really sold.

        From claimed to real revenue             google      meta      Total
        Claimed revenue                        2,050.00  1,345.00   3,395.00
          Duplicates                          -1,000.00      0.00  -1,000.00
          Claims with no order                     0.00    -99.00     -99.00
          Claims with no click                     0.00      0.00       0.00
          Outside the click window               -50.00      0.00     -50.00
          Tax and shipping                         0.00   -216.00    -216.00
          Values overstated                        0.00      0.00       0.00
          Values understated                       0.00      0.00       0.00
          Credit shared with other platforms    -500.00   -500.00  -1,000.00
          Refunds                                  0.00    -30.00     -30.00
        Earned by the platforms                  500.00    500.00   1,000.00
          Orders that no platform earned                              +33.33
        Real revenue                                                1,033.33

        How the claims were paired  google  meta
          By order reference             3     1
          By time and value              0     1
          With no order                  0     1

        What the values include  google  meta
          Tax                        no   yes
          Shipping                   no   yes
          Claims that fit this        3     2

        Time from click to order     google  meta
          Allowed                        7d    7d
          Median                         1d   30m
          Longest                       10d    3h
          Claims that were too late       1     0
          Clicks after the order          0     0

        """,
    }
  })
}

test "with no claims, every order is unearned" with scenarios {
  with_tool(() => {
    write_file("empty.csv", "platform,order_ref,clicked_at,converted_at,value\n")
    expect report_line("orders.csv empty.csv", "Orders")
      == "Orders that no platform earned +1,033.33"
  })
}

test "the printed steps add up, down each column and across each line" (seed: u64) with scenarios {
  with_tool(() => {
    world = varied_world(seed)
    steps = printed.steps_in(output_for(world))
    labels = steps.lines.map(line => line[0])
    earned_at = labels.find("Earned by the platforms") else panic("that line is missing")
    lines = labels[1..earned_at].map(label => steps.amounts(label))
    earned = steps.amounts(labels[earned_at])
    for column, amount in earned { expect lines.sum(line => line[column]) == amount }

    total_at = earned.size - 1
    for line in lines { expect line[..total_at].sum() == line[total_at] }

    unearned = steps.amounts("Orders that no platform earned")[0]
    expect steps.amounts("Real revenue") == [earned[total_at] + unearned]
    expect unearned >= 0
  })
}

test "the printed amounts are the plain model's" (seed: u64) with scenarios {
  with_tool(() => {
    world = varied_world(seed)
    report = output_for(world)
    steps = printed.steps_in(report)
    expect steps.headings() == world.platforms() + ["Total"]

    figures = model.figures(world)
    for (label, name) in printed.steps {
      amounts = world.platforms().map(platform => figures.get((platform, name)) else 0)
      expect steps.amounts(label) == amounts + [amounts.sum()]
    }

    claimed = world.claims.sum(each => i128(each.value))
    real = world.orders.sum(model.after_refunds)
    expect steps.amounts("Real revenue") == [real]

    headline = report.lines()[0].replace(",", "").words().filter(word => word[0].is_digit())
    gap: List<i128> = if claimed == real { [] } else { [(claimed - real).abs()] }
    expect headline.map(printed.cents) == [claimed] + gap + [real]
  })
}
