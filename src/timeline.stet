// An index of the orders by value and time, for pairing the claims that name no order.
import ./habits { Habit }
import ./money { Cents }
import ./orders { Order }

// `position` is the order's place in the shop's list.
data Slot { value: Cents, placed_at: Moment, position: Size }

pub type Timeline {
  slots: List<Slot>,    // sorted by value, then time, then reference
  slot_of: List<Size>,  // for each order
}
  claim every i in 0..@slots.size {
    every j in 0..i {
      (@slots[j].value, @slots[j].placed_at) <= (@slots[i].value, @slots[i].placed_at)
    }
  }

// Whether each of these orders has one slot, with its own value and time, and there are no others.
pub spec fn Timeline.is_of(self, orders: [Order], habit: Habit) -> Bool {
  @slot_of.size == orders.size
    and every position, at in @slot_of { at < @slots.size and @slots[at].position == position }
    and every at, slot in @slots {
      slot.position < orders.size
        and @slot_of[slot.position] == at
        and slot.value == habit.value_of(orders[slot.position])
        and slot.placed_at == orders[slot.position].placed_at
    }
}

pub spec fn Timeline.is_taken(self, position: Int, taken: Taken) -> Bool {
  @slot_of.get(position) is some(at) and taken.later.has(at)
}

pub spec fn micros_apart(one: Moment, other: Moment) -> Int {
  max(one.micros() - other.micros(), other.micros() - one.micros())
}

// The slots of one timeline that searches pass over. Each points to a later or an earlier slot to
// try next, so that a rush of orders at one price isn't walked again for each claim.
pub type Taken { later: Map<Int, Int> = Map(), earlier: Map<Int, Int> = Map() }
  claim every at: Int { @later.has(at) == @earlier.has(at) }
  claim are_sound(@later, true) and are_sound(@earlier, false)

// Whether `end` lies in this direction, and all the slots on the way to it are taken.
spec fn leads_to(links: Map<Int, Int>, is_forward: Bool, start: Int, end: Int) -> Bool {
  if is_forward {
    start <= end and every at in start..end { links.has(at) }
  } else {
    end <= start and every at in end + 1..start + 1 { links.has(at) }
  }
}

spec fn are_sound(links: Map<Int, Int>, is_forward: Bool) -> Bool {
  every at, next in links { leads_to(links, is_forward, at, next) }
}

pub fn Taken.empty() -> Taken { Taken {} }

pub fn Timeline.new(orders: [Order], habit: Habit) -> Timeline {
  claim result.is_of(orders, habit)

  var slots = List.filled_by(orders.size, position => Slot {
    value: habit.value_of(orders[position]),
    placed_at: orders[position].placed_at,
    position,
  })

  slots.sort_by(slot => (slot.value, slot.placed_at, orders[slot.position].reference[..]))
  var slot_of: List<Size> = List.filled(orders.size, 0)
  for at, slot in slots { slot_of[slot.position] = at }
  Timeline { slots, slot_of }
}

pub fn Timeline.mark_taken(self, position: Size, edit taken: Taken) {
  at = @slot_of[position]
  _ = taken.later.get_or_insert(at, at + 1)
  _ = taken.earlier.get_or_insert(at, at - 1)
}

// Returns the position of the order of this value that's nearest in time and isn't taken. A tie
// goes to the earlier order, and then to the lower reference.
pub fn Timeline.nearest(self, value: Cents, time: Moment, edit taken: Taken) -> Size? {
  claim every at: Int { taken.later.has(at) == (old taken).later.has(at) }
  claim every at, free in @slots {
    if free.value == value and not taken.later.has(at) {
      any found in @slots {
        result == found.position
          and found.value == value
          and micros_apart(found.placed_at, time) <= micros_apart(free.placed_at, time)
      }
    }
  }

  split = @first_from(value, time)
  after = @slot_worth(value, skip(edit taken.later, split))
  before = @slot_worth(value, skip(edit taken.earlier, split - 1)) else return after?.position
  if after is some(slot) and slot.placed_at - time < time - before.placed_at {
    return slot.position
  }

  // Searching backward found the last of the orders that were placed at that moment.
  @slots[skip(edit taken.later, @first_from(value, before.placed_at))].position
}

fn Timeline.first_from(self, value: Cents, time: Moment) -> Int {
  claim 0 <= result <= @slots.size
  claim every at, slot in @slots {
    (at < result) == ((slot.value, slot.placed_at) < (value, time))
  }

  @slots.partition_point(slot => (slot.value, slot.placed_at) < (value, time))
}

fn Timeline.slot_worth(self, value: Cents, at: Int) -> Slot? {
  slot = try @slots.get(at)
  if slot.value == value { slot } else { none }
}

// Follows the links to the first slot that has none, and points those on the way straight at it.
fn skip(edit links: Map<Int, Int>, start: Int) -> Int {
  claim every at: Int { links.has(at) == (old links).has(at) }
  claim not links.has(result)
  claim every way: Bool {
    if are_sound(old links, way) {
      are_sound(links, way) and leads_to(links, way, start, result)
    }
  }

  var end = start
  while links.get(end) is some(next) {
    invariant every way: Bool {
      if are_sound(links, way) { leads_to(links, way, start, end) }
    }

    end = next
  }

  var at = start
  while at != end {
    invariant every key: Int { links.has(key) == (old links).has(key) }
    invariant every way: Bool {
      if are_sound(old links, way) { are_sound(links, way) and leads_to(links, way, at, end) }
    }

    at = replace(edit links[at], end)
  }

  end
}
