// A Robin Hood hash table of radar contacts, keyed by contact number. It takes all of its memory
// when it's made.

pub module

import hint
import masks
import ./hashes { Hash }
import ./marks { Mark, max_distance }

pub type ContactNumber = u32

// No table needs more slots than there are contact numbers.
pub type Capacity = Int where 1 <= it <= 1 << 32

// Where a contact is, measured from the radar, and how it's moving.
pub data Contact { east_cm: i32, north_cm: i32, east_cm_per_s: i16, north_cm_per_s: i16 }

// How many slots a table's entries are from home. Both are 0 if it's empty.
pub data Distances { mean: F64, greatest: Int }

pub type Refusal =
  | full               // The table holds as many contacts as its capacity.
  | distance_overflow  // Some entry would end up more than 254 slots from its home.

Refusal is Shown {
  fn text(self) -> Text {
    match self {
      :full => "the contact table is full"
      :distance_overflow => "a contact would be more than {max_distance} slots from its home"
    }
  }
}

// A slot is the same position in each of the lists, and the rest of it only means something while
// its mark isn't empty. `lows` and `highs` have the halves of its number's hash. A table that's
// large enough to work out the high half from the home leaves `highs` empty.
//
// Robin Hood's rule keeps the entries in the order of their homes, each as early as it can be. Only
// the first `capacity` slots are homes. The rest take what spills past the last of them, so that a
// run of entries never wraps around, and always ends at an empty slot with a whole row after it.
pub type Table {
  pub readonly capacity: Capacity,
  pub readonly size: Size,
  marks: List<Mark>,
  lows: List<u16>,
  highs: List<u16>,
  contacts: List<Contact>,
}
  where size <= capacity,
    marks.size == capacity + spare_slots,
    lows.size == marks.size,
    highs.size == if stores_highs(capacity) { marks.size } else { 0 },
    contacts.size == marks.size
  tested claim @has_true_distances()

const spare_slots = max_distance + 1 + marks.row_size

// How many slots a search compares at once. At 90% load, few need more than this.
const search_width = 16

pub fn Table.new(capacity: Capacity) -> Table {
  claim result.capacity == capacity and result.size == 0

  slots = capacity + spare_slots
  unused = Contact { east_cm: 0, north_cm: 0, east_cm_per_s: 0, north_cm_per_s: 0 }
  Table {
    capacity,
    size: 0,
    marks: List.filled(slots, marks.empty),
    lows: List.filled(slots, u16(0)),
    highs: List.filled(if stores_highs(capacity) { slots } else { 0 }, u16(0)),
    contacts: List.filled(slots, unused),
  }
}

// Returns the contact itself and not a copy, so "if edit table.get(number) is some(contact)" can
// change it in place.
pub simd fn Table.get(self, number: ContactNumber) -> edit Contact? {
  if @find(hashes.of(number)) is some(slot) { @contacts[slot] } else { none }
}

// Stores a contact. If its number was already in use, this replaces that contact and returns it,
// and is never refused.
pub inline fn Table.insert(edit self, number: ContactNumber, contact: Contact) -> Contact?
    fails Refusal {
  tested claim if fails { identical(self, old self) }
  tested claim if fails :full { @size == @capacity }
  tested claim if succeeds { result == old @get(number) and @get(number) == contact }
  claim never allocates

  hash = hashes.of(number)
  if @find(hash) is some(slot) { return replace(edit @contacts[slot], contact) }
  @add(hash, contact)
  none
}

// Adds a contact whose number isn't in use. It's kept out of line, since insert is inlined.
simd fn Table.add(edit self, hash: Hash, contact: Contact) fails Refusal {
  hint.no_inline()
  home = hashes.home(hash, @capacity)
  slot = marks.find_closer(@marks, home)

  // Every reason to refuse is ruled out before anything moves.
  if @size == @capacity { fail :full }
  if slot - home > max_distance { fail :distance_overflow }
  gap = marks.find_gap(@marks, slot) else fail :distance_overflow

  // The first entry that's closer to home than this one would be, and the rest of its run, are
  // displaced by one slot.
  marks.shift_forward(edit @marks, slot, gap)
  @lows.copy_items(slot, slot + 1, gap - slot)
  @contacts.copy_items(slot, slot + 1, gap - slot)

  @marks[slot] = marks.at_distance(slot - home)
  @lows[slot] = hashes.low_half(hash)
  if stores_highs(@capacity) {
    @highs.copy_items(slot, slot + 1, gap - slot)
    @highs[slot] = hashes.high_half(hash)
  }

  @contacts[slot] = contact
  @size += 1
}

// Takes a contact out and returns it. The entries after it move back toward their homes, so it
// leaves no tombstone.
pub simd fn Table.remove(edit self, number: ContactNumber) -> Contact? {
  tested claim if result is none { identical(self, old self) }
  tested claim result == old @get(number) and @get(number) is none
  claim never allocates

  slot = try @find(hashes.of(number))
  removed = @contacts[slot]
  gap = marks.shift_back(edit @marks, slot)
  @lows.copy_items(slot + 1, slot, gap - slot)
  if stores_highs(@capacity) { @highs.copy_items(slot + 1, slot, gap - slot) }
  @contacts.copy_items(slot + 1, slot, gap - slot)
  @size -= 1
  removed
}

// Calls visit with each contact and its number, in no particular order. It stops at the first call
// that fails.
pub fn Table.each<E>(self, visit: fn(ContactNumber, Contact) fails E) fails E {
  for slot, mark in @marks {
    if mark != marks.empty { visit(@number_at(slot), @contacts[slot]) }
  }
}

// Measures how far the entries are from home, by reading every slot's byte.
pub fn Table.distances(self) -> Distances {
  claim never allocates

  var total = 0, greatest = 0
  for mark in @marks {
    if marks.distance(mark) is some(distance) {
      total += distance
      greatest = max(greatest, distance)
    }
  }

  Distances { mean: if @size == 0 { 0.0 } else { F64(total) / F64(@size) }, greatest }
}

// Returns the slot of the entry that has this hash. It gives up where a slot is empty or its entry
// is closer to home, since the entry that's wanted would have displaced that one.
inline fn Table.find(self, hash: Hash) -> Size? {
  home = hashes.home(hash, @capacity)
  @contacts.prefetch(home + 1)
  if @find_in_window(hash, home, 0) is some(slot) { return slot }
  if not marks.is_at_least(@marks[home + search_width], search_width) { return none }

  // The windows overlap by a slot here, so that the last one ends at max_distance.
  hint.cold_path()
  for first in search_width - 1..max_distance by search_width {
    if @find_in_window(hash, home, first) is some(slot) { return slot }
    if not marks.is_at_least(@marks[home + first + search_width], u8(first + search_width)) {
      break
    }
  }

  none
}

// Looks among the `search_width` slots that start at this distance from home.
inline fn Table.find_in_window(self, hash: Hash, home: Size, first: Size) -> Size? {
  start = home + first
  nearby = @marks[start..][..search_width]
  var matches = masks.bitmask_x16(lane => nearby[lane] == marks.at_distance(first) + u8(lane))
  matches &= lanes_with(@lows, start, hashes.low_half(hash))
  if stores_highs(@capacity) { matches &= lanes_with(@highs, start, hashes.high_half(hash)) }
  if matches == 0 { none } else { start + matches.trailing_zeros() }
}

inline fn lanes_with(halves: [u16], start: Size, half: u16) -> u16 {
  nearby = halves[start..][..search_width]
  masks.bitmask_x16(lane => nearby[lane] == half)
}

fn stores_highs(capacity: Capacity) -> Bool { capacity < hashes.homes_for_half }

// The number of the entry in a slot that's occupied.
fn Table.number_at(self, slot: Size) -> ContactNumber {
  hashes.number_of(
    if stores_highs(@capacity) {
      hashes.from_halves(@highs[slot], @lows[slot])
    } else {
      hashes.from_home(slot - (@marks[slot] - 1), @capacity, @lows[slot])
    }
  )
}

spec fn Table.has_true_distances(self) -> Bool {
  every slot, mark in @marks {
    mark == 0 or mark - 1 == slot - hashes.home(hashes.of(@number_at(slot)), @capacity)
  }
}
