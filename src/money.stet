// Amounts of money, counted in whole cents.

// A total or a difference. It's wide enough that no file's amounts can overflow it.
pub type Cents = i128

// An amount as it's written in a file.
pub type Amount = Cents where 0 <= it <= 0x7fff_ffff_ffff_ffff

type Written = Decimal(2)

// Returns none for a negative amount, and for a fraction of a cent, which is never rounded.
pub fn parse(text: Str) -> Amount? {
  claim every amount: Amount {
    if text == fixed_point_text(amount, 2) { result == amount }
  }

  written = try Written.read(text)
  Amount.of(written.units)
}

// Writes an amount as -1234.50.
pub fn plain(cents: Cents) -> Text {
  claim result == fixed_point_text(cents, 2)

  sign = if cents < 0 { "-" } else { "" }
  size = cents.abs()
  "{sign}{size / 100}.{Int(size % 100).zero_pad(2)}"
}

// Writes an amount as -1,234.50.
pub fn grouped(cents: Cents) -> Text { plain(cents).with_commas() }
