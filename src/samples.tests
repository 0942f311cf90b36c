// Orders and claims for the other tests.
import ./conversions { Conversion }
import ./money { Amount }
import ./orders { Order }

pub fn noon() -> Moment { Moment.from_seconds(1_794_312_000) }  // 2026-11-10T12:00:00Z

// An order that was placed this long after noon.
pub fn order(reference: Str, goods: Amount, after: Duration = 0s) -> Order {
  Order { reference, placed_at: noon() + after, goods }
}

// A claim of a sale at noon, whose click was `lag` earlier.
pub fn clicked(platform: Str, value: Amount, lag: Duration = 1h) -> Conversion {
  Conversion { platform, clicked_at: noon() - lag, converted_at: noon(), value }
}

// The emoji of three flags.
pub const england = "\u{1f3f4}\u{e0067}\u{e0062}\u{e0065}\u{e006e}\u{e0067}\u{e007f}"
pub const scotland = "\u{1f3f4}\u{e0067}\u{e0062}\u{e0073}\u{e0063}\u{e0074}\u{e007f}"
pub const wales = "\u{1f3f4}\u{e0067}\u{e0062}\u{e0077}\u{e006c}\u{e0073}\u{e007f}"
