// Lengths of time as the user writes and reads them. Windows are given in days, which the standard
// format lacks.

table Unit | suffix: Str | length: Duration {
  day      | "d"         | 24h
  hour     | "h"         | 1h
  minute   | "m"         | 1m
  second   | "s"         | 1s
}

// Reads a whole number and a unit, such as 7d.
pub fn parse(text: Str) -> Duration? {
  for unit in Unit.all {
    digits = text.strip_suffix(unit.suffix) else continue
    count = try Int.of(try digits.to_u64())
    return Duration.checked_from_micros(try count.checked_mul(unit.length.micros()))
  }

  none
}

// Writes a span as in 7d 3h 20m. It's rounded up to a second, so that a lag just past a window
// never looks equal to it.
pub fn text(span: Duration) -> Text {
  require span >= 0s

  var parts = List<Text>(), seconds = span.micros().ceil_div(1_000_000)
  for unit in Unit.all {
    count = seconds / unit.length.seconds()
    if count > 0 { parts.push("{count}{unit.suffix}") }
    seconds %= unit.length.seconds()
  }

  if parts.is_empty() { "0s" } else { parts.join(" ") }
}
