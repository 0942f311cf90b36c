// Helpers that run the real main on a simulated machine. The tests that use them are in scenes/,
// by subject.
import server/scenarios { CommandResult, run_command, write_file }
import ./exports
import ./model { World }
import ./printed

pub const orders_csv = """
  order_ref,placed_at,subtotal,tax,shipping,refunded
  #1,2026-11-10T12:00:00Z,1000.00,200.00,5.00,
  #2,2026-11-11T12:00:00Z,50.00,10.00,5.00,20.00
  #3,2026-11-12T12:00:00Z,30.00,6.00,5.00,41.00
  """

const google_csv = """
  platform,order_ref,clicked_at,converted_at,value
  Google,1,2026-11-09T12:00:00Z,2026-11-10T12:00:05Z,1000.00
  Google,1,2026-11-09T12:00:00Z,2026-11-10T12:03:00Z,1000.00
  Google,2,2026-11-01T12:00:00Z,2026-11-11T12:00:05Z,50.00
  """

pub const meta_csv = """
  platform,order_ref,clicked_at,converted_at,value
  Meta,1,2026-11-10T09:00:00Z,2026-11-10T12:00:02Z,1205.00
  Meta,,2026-11-12T11:30:00Z,2026-11-12T12:00:02Z,41.00
  Meta,,2026-11-13T11:00:00Z,2026-11-13T12:00:00Z,99.00
  """

pub fn with_tool(scene: fn()) {
  scenarios.run(
    main,
    autostart: false,
    files: [("orders.csv", orders_csv), ("google.csv", google_csv), ("meta.csv", meta_csv)],
    scene,
  )
}

pub fn refused(message: Str) -> CommandResult {
  CommandResult { exit_code: 2, stderr: "claimed-twice: {message}\n" }
}

pub table Layout  | header: Str {
  orders          | "order_ref,placed_at,subtotal,tax,shipping,refunded"
  claims          | "platform,order_ref,clicked_at,converted_at,value"
  campaign_claims | "platform,campaign,order_ref,clicked_at,converted_at,value"
  spend           | "platform,campaign,spend"
}

pub fn write_csv(name: Str, layout: Layout, rows: [Text]) {
  write_file("./{name}", (["{layout.header}"] + rows).join("\n") + "\n")
}

// What's printed by a run that has to succeed.
pub fn output_of(arguments: Str) -> Text {
  result = run_command(arguments)
  expect (result.exit_code, result.stderr) == (0, "")
  result.stdout
}

// The report's line with this label, with single spaces.
pub fn report_line(arguments: Str, label: Str) -> Text {
  lines = output_of(arguments).lines().map(line => line.words().list().join(" "))
  lines.first_where(line => line.starts_with(label)) else panic("the report has no {label}")
}

// These columns of each row of the details.
pub fn details_of(files: Str, columns: [Text]) -> List<Text> {
  rows = printed.details(output_of("--details {files}"))
  rows.map(row => columns.map(column => row[column]).join(" "))
}

// What these options add to the end of the report, which must otherwise stay as it is.
pub fn added_by(options: Str, files: Str) -> Text {
  output = output_of("{options} {files}")
  output.strip_prefix(output_of(files)) else panic("the other tables changed")
}

// What's printed for this world, with its own tolerance and windows. Its claims are split between
// two files, and so is its spend. If it has no spend, the files have no campaigns either.
pub fn output_for(world: World, options: Str = "") -> Text {
  write_file("shop.csv", exports.text(exports.of_orders(world.orders)))
  var arguments = "shop.csv ads1.csv ads2.csv {options} --tolerance {world.tolerance.seconds()}s"
  arguments += " --window {world.window_of_others.seconds()}s"
  if world.platforms().has("a") { arguments += " --window a={world.window_of_a.seconds()}s" }

  if world.spent.is_empty() {
    write_halves("ads", exports.of_claims(world.claims))
  } else {
    write_halves("ads", exports.of_campaign_claims(world.claims))
    write_halves("spend", exports.of_spend(world.spent))
    arguments += " --spend spend1.csv --spend spend2.csv"
  }

  output_of(arguments)
}

fn write_halves(name: Str, sheet: exports.Sheet) {
  middle = 1 + (sheet.size - 1) / 2
  write_file("./{name}1.csv", exports.text(sheet[..middle]))

  // The line break keeps this from being a copy, if the halves happen to be equal.
  write_file("./{name}2.csv", exports.text(sheet[..1] + sheet[middle..]) + "\n")
}
