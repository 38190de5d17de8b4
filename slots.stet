// A table's memory. Each job that's done on it has a file in slots/.

part slots/searching, slots/adding, slots/shifting, slots/compacting
part slot_rules, proofs/slots

import masks
import ./hashes { Hash }
import ./marks { Mark, max_distance, window_size }
import ./rows { Part, row_size }
import ./sweeps { Age, just_heard }

// A slot is the same position in each of the lists, and the rest of it only means something while
// its mark isn't empty. `lows` and `highs` have the halves of its hash. With enough homes, the high
// half can be worked out from the home, and `highs` is left empty.
pub type Slots<Item: Plain> {
  pub readonly homes: Int,
  pub readonly marks: List<Mark>,
  pub readonly lows: List<u16>,
  pub readonly highs: List<u16>,
  pub items: List<Item>,
  pub ages: List<Age>,
  // The whole hash that each entry was stored with. Claims judge the marks and the halves by this,
  // since a hash that's worked out from a mark would agree with that mark even if it was wrong.
  pub readonly whole_hashes: ProofOnly<List<Hash>>,
}
  where 1 <= homes <= 1 << 32,
    marks.size == homes + spare_slots,
    lows.size == marks.size,
    highs.size == if stores_highs(homes) { marks.size } else { 0 },
    items.size == marks.size,
    ages.size == marks.size
  claim @whole_hashes.size == @marks.size

// After the last home come the slots that its entries can reach, the backstop and the margin.
const spare_slots = max_distance + 1 + marks.margin

pub fn stores_highs(homes: Int) -> Bool { homes < hashes.homes_for_half }

pub fn Slots.new(homes: Int, unused: Item) -> Slots<Item> {
  require 1 <= homes <= 1 << 32
  claim result.homes == homes
  claim every mark in result.marks { mark == marks.empty }

  count = homes + spare_slots
  Slots {
    homes,
    marks: List.filled(count, marks.empty),
    lows: List.filled(count, u16(0)),
    highs: List.filled(if stores_highs(homes) { count } else { 0 }, u16(0)),
    items: List.filled(count, unused),
    ages: List.filled(count, just_heard),
    whole_hashes: proof_only(range_list(0, count).map(_ => Hash(0))),
  }
}

// What `hash_at` needs to work out a high half, or none if the slots store both halves.
pub fn Slots.span(self) -> hashes.Span? {
  if stores_highs(@homes) { none } else { hashes.span(@homes) }
}

// Works out an entry's whole hash from what its slot stores.
pub inline fn Slots.hash_at(self, slot: Size, span: hashes.Span?) -> Hash {
  require slot < @marks.size and @marks[slot] != marks.empty
  require span is not none or stores_highs(@homes)
  claim if @is_valid() and span == @span() { result == @whole_hashes[slot] }

  known = span else return hashes.from_halves(@highs[slot], @lows[slot])
  proof if span == @span() { hashes.comes_back_from_home(@whole_hashes[slot], @homes) }
  hashes.from_home(u32.wrap(slot + 1 - @marks[slot]), known, @lows[slot])
}
