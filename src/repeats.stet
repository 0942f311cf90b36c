// Remembers which orders one platform's claims went with, so that a repeat can be recognized.
import sorted { SortedMap }
import ./conversions { Conversion }
import ./money { Cents }

// Something that two claims of one platform have in common if they report the same sale.
pub type Clue = reference(Text, Cents) | click(Moment, Cents)

// The stronger clue comes first.
pub fn clues(conversion: Conversion) -> List<Clue> {
  var found = List<Clue>()
  if conversion.reference is some(reference) { found.push(:reference(reference, conversion.value)) }
  if conversion.clicked_at is some(click) { found.push(:click(click, conversion.value)) }
  found
}

pub type Repeats {
  clue_ids: Map<Clue, Size> = Map(),
  by_clue: SortedMap<(Size, Moment), Size> = SortedMap(),  // by a clue's id and the order's time
}

pub fn Repeats.empty() -> Repeats { Repeats {} }

// `placed_at` and `position` are those of the order that the claim went with.
pub fn Repeats.remember(edit self, conversion: Conversion, placed_at: Moment, position: Size) {
  for clue in clues(conversion) {
    next_id = @clue_ids.size
    id = @clue_ids.get_or_insert(clue, next_id)
    _ = @by_clue.put((id, placed_at), position)
  }
}

// Of the orders that claims with this clue were paired with, returns the nearest to this time. A
// tie goes to the earlier.
pub fn Repeats.nearest_with(self, clue: Clue, time: Moment) -> Size? {
  id = try @clue_ids.get(clue)
  var earlier = @by_clue.iter().at_most((id, time)).descending()
  var later = @by_clue.iter().greater_than((id, time))
  neighbors = [earlier.next(), later.next()].filter_map(found => {
    entry = try found
    if entry.key.0 == id { ((entry.key.1 - time).abs(), entry.value) } else { none }
  })

  (_, at) = try neighbors.min_by(((gap, _)) => gap)
  at
}
