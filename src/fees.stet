// The percentage that an agency adds to what the platforms charge.

const hundred_percent = 10_000

// In hundredths of a percent.
pub type Rate = Int where 0 <= it <= hundred_percent

// Reads a percentage such as 15% or 12.5%, which has at most two digits after its point.
pub fn parse(text: Str) -> Rate? {
  (whole, fraction) = (try text.strip_suffix("%")).cut('.')
  places = fraction else "0"
  if whole.is_empty() or not (1 <= places.size <= 2) { return none }
  Rate.of(try "{whole}{places.pad_end(2, '0')}".parse_digits(10))
}
