// claimed-twice ORDERS CLAIMS...
//
// Reads the command line and the files, and prints the report. No other module uses a port.
import cli
import io
import system
import ./audit
import ./conversions { Conversion }
import ./input
import ./pairing
import ./report
import ./windows { Windows }

// Compares the sales that advertising platforms claim with a shop's real orders.
data Options {
  orders: cli.File,  // the shop's orders, as CSV
  claims: Files,     // the platforms' claims, in one CSV file or several
}

type Files = List<cli.File> where it.size > 0

Options is cli.Cli { orders as "ORDERS", claims as "CLAIMS" }

// Why there's no report, in words for the user.
data Refusal { message: Text }

fn load<T: Owned>(file: cli.File, parse: fn(Str) -> List<T> fails input.BadInput) -> List<T> {
  text = io.read_text(file.path()) catch e { fail Refusal { message: e.unquoted() } }
  parse(text) catch e {
    fail Refusal { message: "{file}: line {e.line}: {e.reason}" }
  }
}

fn run(options: Options) -> Text {
  placed = load(options.orders, input.parse_orders)
  var claimed = List<Conversion>()
  for file in options.claims { claimed.append(load(file, input.parse_conversions)) }

  report.text(audit.run(placed, claimed, Windows {}, pairing.default_tolerance))
}

fn main() -> u8 {
  options = cli.read<Options>("claimed-twice") catch e { return cli.report(e) }
  output = run(options) catch e {
    return io.report(2, "claimed-twice: {system.unquoted_line(e.message)}")
  }

  io.write_stdout(output) catch e { return io.report(3, "claimed-twice: output was lost: {e}") }

  0
}
