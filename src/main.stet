// claimed-twice [OPTIONS] ORDERS CLAIMS...
//
// Reads the command line and the files, and prints the report. No other module uses a port.
import cli
import io
import system
import ./audit
import ./conversions { Conversion }
import ./csv_table { BadInput }
import ./details
import ./fees { Rate }
import ./input
import ./orders { Order }
import ./report
import ./returns
import ./spans
import ./spending { Spend }
import ./windows

// Compares the sales that advertising platforms claim with a shop's real orders.
data Options {
  orders: cli.File,  // the shop's orders, as CSV
  claims: Files,     // the platforms' claims, in one CSV file or several
  // the time allowed after a click: 30d for all, or meta=1d for one (default 7d)
  window: List<Text>,
  tolerance: Text = "10m",  // how far a claim may be from an order that it's paired with by time
  details: Bool,            // print a CSV row for each claim, in place of the report
  spend: List<cli.File>,    // what each campaign cost, as CSV, to show its return
  fee: Text?,               // the agency's fee on top of all spend, such as 15% or 12.5%
}

type Files = List<cli.File> where it.size > 0

Options is cli.Cli {
  orders as "ORDERS",
  claims as "CLAIMS",
  window as "--window TIME",
  tolerance as "--tolerance TIME",
  spend as "--spend FILE",
  fee as "--fee PERCENT"
}

// Why there's no report, in words for the user.
data Refusal { message: Text }

fn text_of(file: cli.File) -> Text {
  io.read_text(file.path()) catch e { fail Refusal { message: e.unquoted() } }
}

fn bad_file(file: cli.File, problem: BadInput) -> Refusal {
  Refusal { message: "{file}: line {problem.line}: {problem.reason}" }
}

fn load_orders(file: cli.File) -> List<Order> {
  text = text_of(file)
  input.parse_orders(text) catch e { fail bad_file(file, e) }
}

// Each file is read only once, since it may be a pipe.
fn load_rows<T: Owned>(files: [cli.File], parse: fn(Str) -> List<T> fails BadInput) -> List<T> {
  var loaded = List<T>(), names_by_text = Map<Text, Text>()
  for file in files {
    text = text_of(file)
    rows = parse(text) catch e { fail bad_file(file, e) }
    if not rows.is_empty() { refuse_copy(file, text, edit names_by_text) }
    loaded.append(rows)
  }

  loaded
}

// A second download of a file would double what its platform claimed or spent.
fn refuse_copy(file: cli.File, take text: Text, edit names_by_text: Map<Text, Text>) {
  if names_by_text.get(text) is some(name) {
    fail Refusal { message: "{file}: that file is a copy of {name}" }
  }

  names_by_text[text] = "{file}"
}

// Overlapping patterns in a shell can name a file twice, and its rows would then count twice.
fn refuse_repeats(files: [cli.File]) {
  var first_names = Map<(Int, Int), Text>()
  for file in files {
    found = io.stat(file.path()) catch e { fail Refusal { message: e.unquoted() } }
    stat = found else continue  // Reading it will say that it's missing.
    if first_names.get((stat.device, stat.inode)) is some(name) {
      fail Refusal { message: "{file}: that file is already given, as {name}" }
    }

    first_names[(stat.device, stat.inode)] = "{file}"
  }
}

// A platform that seemed to cost nothing would flatter the total return.
fn refuse_missing_spend(platforms: Set<Text>, spent: [Spend]) {
  missing = spending.unlisted(platforms, spent)
  if not missing.is_empty() {
    fail Refusal {
      message: "--spend: there are claims but no row of spend for {missing.join(", ")}",
    }
  }
}

fn fee_rate(options: Options) -> Rate? {
  written = try options.fee
  if is_fee_repeated() {
    fail Refusal { message: "--fee: that option is given twice" }
  }

  rate = fees.parse(written) else fail Refusal {
    message: "--fee {written}: expected a percentage from 0% to 100%, like 15% or 7.25%",
  }

  if options.spend.is_empty() {
    fail Refusal { message: "--fee: there's no --spend to add it to" }
  }

  rate
}

// std/cli keeps only an option's last value. It can refuse repeats only of every option at once,
// and its help would say of a List that it can be repeated.
fn is_fee_repeated() -> Bool {
  words = Env.args()
  options_end = words.find_where(word => word == "--") else words.size
  words[..options_end].count(word => word == "--fee" or word.starts_with("--fee=")) > 1
}

fn run(options: Options) -> Text {
  tolerance = spans.parse(options.tolerance)
    else fail Refusal { message: "--tolerance {options.tolerance}: expected a time like 10m or 2h" }
  fee = fee_rate(options)
  has_spend = not options.spend.is_empty()
  refuse_repeats(options.claims)
  refuse_repeats(options.spend)
  placed = load_orders(options.orders)
  claimed =
    load_rows(options.claims, text => input.parse_conversions(text, with_campaigns: has_spend))
  spent = load_rows(options.spend, input.parse_spend)

  platforms = Set.of(claimed.map(conversion => conversion.platform))
  allowed = windows.parse(options.window, platforms) catch e {
    fail Refusal { message: "--window {e.setting}: {e.fault.reason}" }
  }

  if has_spend { refuse_missing_spend(platforms, spent) }

  findings = audit.run(placed, claimed, allowed, tolerance)
  if options.details { return details.text(findings, with_campaigns: has_spend) }
  if not has_spend { return report.text(findings, allowed, none) }

  var on_spend = returns.of(findings, spent)
  if fee is some(rate) { on_spend.add_fee(rate) }
  report.text(findings, allowed, on_spend)
}

fn main() -> u8 {
  // Nothing is printed once a file or the fee has been refused.
  claim before io.write_stdout(_) {
    io.read_text never failed
      and input.parse_orders never failed
      and input.parse_conversions never failed
      and input.parse_spend never failed
      and refuse_repeats never failed
      and refuse_copy never failed
      and refuse_missing_spend never failed
      and fee_rate never failed
  }

  // That's the only way to print, apart from --help.
  claim never uses Console except [io.write_stdout, cli.read, cli.report]

  options = cli.read<Options>("claimed-twice") catch e { return cli.report(e) }
  output = run(options) catch e {
    return io.report(2, "claimed-twice: {system.unquoted_line(e.message)}")
  }

  io.write_stdout(output) catch e { return io.report(3, "claimed-twice: output was lost: {e}") }

  0
}
