// Gives each platform, campaign and reference one spelling, so that what reads the same is the
// same.
import unicode

pub const no_campaign = "(no campaign)"

pub fn platform(written: Str) -> Text { unicode.name_key(as_seen(written)) }

pub fn campaign(written: Str) -> Text {
  name = platform(written)
  if name.is_empty() { no_campaign } else { name }
}

// Shops write #1001 where their tracking tags send 1001.
pub fn reference(written: Str) -> Text {
  seen = as_seen(written)
  seen.trim_prefix("#").trim_start()
}

fn as_seen(written: Str) -> Text { unicode.nfc(unicode.words(visible(written)).join(" ")) }

// Text that's been through a web page or a spreadsheet picks up characters that nobody can see.
pub fn visible(written: Str) -> Text {
  unicode.split_where(written, unicode.is_default_ignorable).join("")
}
