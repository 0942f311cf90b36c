// Amounts of money, counted in whole cents.

// A total or a difference. It's wide enough that no file's amounts can overflow it.
pub type Cents = i128

// An amount as it's written in a file.
pub type Amount = Cents where 0 <= it <= 0x7fff_ffff_ffff_ffff

type Written = Decimal(2)

pub table Fault | reason: Str {
  malformed     | "must be an amount in whole cents, 0 or more, like 1234.50"
  exponent      | "has an exponent and may have been rounded, so write it in full, like 1234.50"
  three_places  | "has three digits after a point that may mark thousands, so write it like 1234.50"
}

// Refuses a negative amount, a fraction of a cent, which is never rounded, and a spelling that may
// stand for another amount.
pub fn parse(text: Str) -> Amount {
  claim every amount: Amount {
    if text == fixed_point_text(amount, 2) { succeeds and result == amount }
  }

  written = Written.read(text) else fail Fault.malformed
  cents = Amount.of(written.units) else fail Fault.malformed
  if text.has('e') or text.has('E') { fail Fault.exponent }
  if text.cut('.').1?.size == 3 { fail Fault.three_places }

  cents
}

// Writes an amount as -1234.50.
pub fn plain(cents: Cents) -> Text {
  claim result == fixed_point_text(cents, 2)

  sign = if cents < 0 { "-" } else { "" }
  size = cents.abs()
  "{sign}{size / 100}.{Int(size % 100).zero_pad(2)}"
}

// Writes an amount as -1,234.50.
pub fn grouped(cents: Cents) -> Text { plain(cents).with_commas() }
