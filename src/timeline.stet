// An index of the orders by value and time, for pairing the claims that name no order.
import ./basis { Basis }
import ./money { Cents }
import ./orders { Order }

// `position` is the order's place in the shop's list.
data Slot { value: Cents, placed_at: Moment, position: Size }

pub type Timeline {
  slots: List<Slot>,    // sorted by value, then time, then reference
  slot_of: List<Size>,  // for each order
}

// The slots of one timeline that searches pass over. Each points to a later or an earlier slot to
// try next, so that a rush of orders at one price isn't walked again for each claim.
pub type Taken { later: Map<Int, Int> = Map(), earlier: Map<Int, Int> = Map() }

pub fn Taken.empty() -> Taken { Taken {} }

pub fn Timeline.new(orders: [Order], basis: Basis) -> Timeline {
  var slots = List.filled_by(orders.size, position => Slot {
    value: basis.value_of(orders[position]),
    placed_at: orders[position].placed_at,
    position,
  })

  slots.sort_by(slot => (slot.value, slot.placed_at, orders[slot.position].reference[..]))
  var slot_of: List<Size> = List.filled(orders.size, 0)
  for at, slot in slots { slot_of[slot.position] = at }
  Timeline { slots, slot_of }
}

pub fn Timeline.mark_taken(self, position: Size, edit taken: Taken) {
  at = @slot_of[position]
  _ = taken.later.get_or_insert(at, at + 1)
  _ = taken.earlier.get_or_insert(at, at - 1)
}

// Returns the position of the order of this value that's nearest in time and isn't taken. A tie
// goes to the earlier order, and then to the lower reference.
pub fn Timeline.nearest(self, value: Cents, time: Moment, edit taken: Taken) -> Size? {
  split = @first_from(value, time)
  after = @slot_worth(value, skip(edit taken.later, split))
  before = @slot_worth(value, skip(edit taken.earlier, split - 1)) else return after?.position
  if after is some(slot) and slot.placed_at - time < time - before.placed_at {
    return slot.position
  }

  // Searching backward found the last of the orders that were placed at that moment.
  @slots[skip(edit taken.later, @first_from(value, before.placed_at))].position
}

fn Timeline.first_from(self, value: Cents, time: Moment) -> Int {
  @slots.partition_point(slot => (slot.value, slot.placed_at) < (value, time))
}

fn Timeline.slot_worth(self, value: Cents, at: Int) -> Slot? {
  slot = try @slots.get(at)
  if slot.value == value { slot } else { none }
}

// Follows the links to the first slot that has none, and points those on the way straight at it.
fn skip(edit links: Map<Int, Int>, start: Int) -> Int {
  var end = start
  while links.get(end) is some(next) { end = next }

  var at = start
  while at != end { at = replace(edit links[at], end) }
  end
}
