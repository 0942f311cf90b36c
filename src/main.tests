// These tests run the real main on a simulated machine.
import server/scenarios { CommandResult, run_command, write_file }

const orders_csv = """
  order_ref,placed_at,subtotal,tax,shipping,refunded
  #1,2026-11-10T12:00:00Z,1000.00,200.00,5.00,
  #2,2026-11-11T12:00:00Z,50.00,10.00,5.00,20.00
  #3,2026-11-12T12:00:00Z,30.00,6.00,5.00,41.00
  """

fn with_tool(scene: fn()) {
  scenarios.run(main, autostart: false, files: [("orders.csv", orders_csv)], scene)
}

fn refused(message: Str) -> CommandResult {
  CommandResult { exit_code: 2, stderr: "claimed-twice: {message}\n" }
}

test "real revenue is the goods, after refunds" with scenarios {
  with_tool(() => {
    expect run_command("orders.csv") == CommandResult { stdout: "Real revenue: 1,030.00\n" }
  })
}

test "a file that's missing or wrong gives no report" with scenarios {
  with_tool(() => {
    write_file("bad.csv", orders_csv.replace("50.00", "fifty"))
    expect run_command("x.csv") == refused("x.csv: no such file or folder")
    expect run_command("bad.csv") == refused(
      "bad.csv: line 3: subtotal must be an amount in whole cents, 0 or more, like 1234.50"
    )
  })
}
