// A Robin Hood hash table of radar contacts, keyed by contact number. It takes all of its memory
// when it's made.

pub module

import masks
import ./hashes { Hash }
import ./marks { Mark, max_distance }

pub type ContactNumber = u32

// No table needs more slots than there are contact numbers.
pub type Capacity = Int where 1 <= it <= 1 << 32

// Where a contact is, measured from the radar, and how it's moving.
pub data Contact { east_cm: i32, north_cm: i32, east_cm_per_s: i16, north_cm_per_s: i16 }

// How many slots a table's entries are from home. Both are 0 if it's empty.
pub data Distances { mean: F64, greatest: Int }

pub type Refusal =
  | full               // The table holds as many contacts as its capacity.
  | distance_overflow  // Some entry would end up more than 254 slots from its home.

Refusal is Shown {
  fn text(self) -> Text {
    match self {
      :full => "the contact table is full"
      :distance_overflow => "a contact would be more than {max_distance} slots from its home"
    }
  }
}

// A slot is the same position in each of the lists, and the rest of it only means something while
// its mark isn't empty. `lows` and `highs` have the halves of its number's hash. A table that's
// large enough to work out the high half from the home leaves `highs` empty.
//
// Robin Hood's rule keeps the entries in the order of their homes, each as early as it can be. Only
// the first `capacity` slots are homes. The rest take what spills past the last of them, so that a
// run of entries never wraps around, and always ends at an empty slot with a whole row after it.
pub type Table {
  pub readonly capacity: Capacity,
  pub readonly size: Size,
  marks: List<Mark>,
  lows: List<u16>,
  highs: List<u16>,
  contacts: List<Contact>,
}
  where size <= capacity,
    marks.size == capacity + spare_slots,
    lows.size == marks.size,
    highs.size == if stores_highs(capacity) { marks.size } else { 0 },
    contacts.size == marks.size
  tested claim @has_true_distances()

const spare_slots = max_distance + 1 + marks.row_size

// How many slots a search compares at once. At 90% load, few need more than this.
const search_width = 16

// Where a search ended: at the number's slot, or at the one that it would be inserted in.
data Probe { slot: Size, is_found: Bool }

pub fn Table.new(capacity: Capacity) -> Table {
  claim result.capacity == capacity and result.size == 0

  slots = capacity + spare_slots
  unused = Contact { east_cm: 0, north_cm: 0, east_cm_per_s: 0, north_cm_per_s: 0 }
  Table {
    capacity,
    size: 0,
    marks: List.filled(slots, marks.empty),
    lows: List.filled(slots, u16(0)),
    highs: List.filled(if stores_highs(capacity) { slots } else { 0 }, u16(0)),
    contacts: List.filled(slots, unused),
  }
}

// Returns the contact itself and not a copy, so "if edit table.get(number) is some(contact)" can
// change it in place.
pub simd fn Table.get(self, number: ContactNumber) -> edit Contact? {
  probe = @search(hashes.of(number))
  if probe.is_found { @contacts[probe.slot] } else { none }
}

// Stores a contact. If its number was already in use, this replaces that contact and returns it,
// and is never refused.
pub simd fn Table.insert(edit self, number: ContactNumber, contact: Contact) -> Contact?
    fails Refusal {
  tested claim if fails { identical(self, old self) }
  tested claim if fails :full { @size == @capacity }
  tested claim if succeeds { result == old @get(number) and @get(number) == contact }
  claim never allocates

  hash = hashes.of(number)
  home = hashes.home(hash, @capacity)
  Probe { slot, is_found } = @search(hash)
  if is_found { return replace(edit @contacts[slot], contact) }

  // Every reason to refuse is ruled out before anything moves.
  if @size == @capacity { fail :full }
  if slot - home > max_distance { fail :distance_overflow }
  gap = marks.find_gap(@marks, slot) else fail :distance_overflow

  // The search stopped at the first entry that's closer to home than this one would be. That entry
  // and the rest of its run are displaced by one slot.
  marks.shift_forward(edit @marks, slot, gap)
  @lows.copy_items(slot, slot + 1, gap - slot)
  @contacts.copy_items(slot, slot + 1, gap - slot)

  @marks[slot] = marks.at_distance(slot - home)
  @lows[slot] = hashes.low_half(hash)
  if stores_highs(@capacity) {
    @highs.copy_items(slot, slot + 1, gap - slot)
    @highs[slot] = hashes.high_half(hash)
  }

  @contacts[slot] = contact
  @size += 1
  none
}

// Takes a contact out and returns it. The entries after it move back toward their homes, so it
// leaves no tombstone.
pub simd fn Table.remove(edit self, number: ContactNumber) -> Contact? {
  tested claim if result is none { identical(self, old self) }
  tested claim result == old @get(number) and @get(number) is none
  claim never allocates

  Probe { slot, is_found } = @search(hashes.of(number))
  if not is_found { return none }

  removed = @contacts[slot]
  gap = marks.shift_back(edit @marks, slot)
  @lows.copy_items(slot + 1, slot, gap - slot)
  if stores_highs(@capacity) { @highs.copy_items(slot + 1, slot, gap - slot) }
  @contacts.copy_items(slot + 1, slot, gap - slot)
  @size -= 1
  removed
}

// Calls visit with each contact and its number, in no particular order. It stops at the first call
// that fails.
pub fn Table.each<E>(self, visit: fn(ContactNumber, Contact) fails E) fails E {
  for slot, mark in @marks {
    if mark != marks.empty { visit(@number_at(slot), @contacts[slot]) }
  }
}

// Measures how far the entries are from home, by reading every slot's byte.
pub fn Table.distances(self) -> Distances {
  claim never allocates

  var total = 0, greatest = 0
  for mark in @marks {
    if marks.distance(mark) is some(distance) {
      total += distance
      greatest = max(greatest, distance)
    }
  }

  Distances { mean: if @size == 0 { 0.0 } else { F64(total) / F64(@size) }, greatest }
}

// A search for a missing number stops at the first slot that's empty or whose entry is closer to
// home, since the number would have displaced that entry.
inline fn Table.search(self, hash: Hash) -> Probe {
  home = hashes.home(hash, @capacity)
  for first in 0..=max_distance by search_width {
    start = home + first
    nearby = @marks[start..][..search_width]

    // Each has a bit for each of these slots.
    stops = masks.bitmask_x16(lane => not marks.is_at_least(nearby[lane], u8(first) + u8(lane)))
    var matches = masks.bitmask_x16(lane => nearby[lane] -% 1 == u8(first) + u8(lane))
    matches &= ~stops & lanes_with(@lows, start, hashes.low_half(hash))
    if stores_highs(@capacity) { matches &= lanes_with(@highs, start, hashes.high_half(hash)) }

    if matches != 0 {
      return Probe { slot: start + matches.trailing_zeros(), is_found: true }
    }

    if stops != 0 {
      return Probe { slot: start + stops.trailing_zeros(), is_found: false }
    }
  }

  panic("no entry is further from home than max_distance")
}

inline fn lanes_with(halves: [u16], start: Size, half: u16) -> u16 {
  nearby = halves[start..][..search_width]
  masks.bitmask_x16(lane => nearby[lane] == half)
}

fn stores_highs(capacity: Capacity) -> Bool { capacity < hashes.homes_for_half }

// The number of the entry in a slot that's occupied.
fn Table.number_at(self, slot: Size) -> ContactNumber {
  hashes.number_of(
    if stores_highs(@capacity) {
      hashes.from_halves(@highs[slot], @lows[slot])
    } else {
      hashes.from_home(slot - (@marks[slot] - 1), @capacity, @lows[slot])
    }
  )
}

spec fn Table.has_true_distances(self) -> Bool {
  every slot, mark in @marks {
    mark == 0 or mark - 1 == slot - hashes.home(hashes.of(@number_at(slot)), @capacity)
  }
}
