// Gives each platform, campaign and reference one spelling, so that what reads the same is the
// same. It drops invisible characters from those, and from a table's headings too.
import unicode

pub const no_campaign = "(no campaign)"

// Each is a black flag, and then characters that would be invisible anywhere else.
const flags = [
  "\u{1f3f4}\u{e0067}\u{e0062}\u{e0065}\u{e006e}\u{e0067}\u{e007f}",  // England
  "\u{1f3f4}\u{e0067}\u{e0062}\u{e0073}\u{e0063}\u{e0074}\u{e007f}",  // Scotland
  "\u{1f3f4}\u{e0067}\u{e0062}\u{e0077}\u{e006c}\u{e0073}\u{e007f}",  // Wales
]

pub fn platform(written: Str) -> Text { unicode.name_key(as_seen(written)) }

pub fn campaign(written: Str) -> Text {
  name = platform(written)
  if name.is_empty() { no_campaign } else { name }
}

// Shops write #1001 where their tracking tags send 1001.
pub fn reference(written: Str) -> Text {
  seen = as_seen(written)
  seen.trim_prefix("#").trim_start()
}

fn as_seen(written: Str) -> Text { unicode.nfc(unicode.words(visible(written)).join(" ")) }

// Text that's been through a web page or a spreadsheet picks up characters that nobody can see.
pub fn visible(written: Str) -> Text {
  var seen = "", flag_end = 0
  for (at, letter) in unicode.char_indices(written) {
    for flag in flags {
      if written[at..].starts_with(flag) { flag_end = at + flag.size }
    }

    if at < flag_end or not unicode.is_default_ignorable(letter) { seen.push_char(letter) }
  }

  seen
}
