// A plain list of contacts, written from the spec's words, for the table to be compared with. It
// calls nothing of the table's. The spec leaves the hash open, so it's told each number's home.
import ./radar { Contact, Refusal }

pub data Entry { number: u32, home: Int, contact: Contact }
pub data Placement { slot: Int, distance: Int }
pub data Model { capacity: Int, entries: List<Entry> = [] }

pub fn Model.get(self, number: u32) -> Contact? {
  @entries.first_where(entry => entry.number == number)?.contact
}

pub fn Model.insert(edit self, entry: Entry) -> Contact? fails Refusal {
  if edit @entries.first_where(other => other.number == entry.number) is some(existing) {
    return replace(edit existing.contact, entry.contact)
  }

  if @entries.size == @capacity { fail :full }

  // A byte has 256 values, and one of them stands for an empty slot.
  homes = @entries.map(other => other.home) + [entry.home]
  if layout(homes).any(placement => placement.distance >= 255) { fail :distance_overflow }
  @entries.push(entry)
  none
}

pub fn Model.remove(edit self, number: u32) -> Contact? {
  position = try @entries.find_where(entry => entry.number == number)
  @entries.remove(position).contact
}

pub fn Model.placements(self) -> List<Placement> { layout(@entries.map(entry => entry.home)) }

// In the order of their homes, entries take the first free slot at or after home. No other
// arrangement has a smaller greatest distance.
fn layout(homes: [Int]) -> List<Placement> {
  var placements = List<Placement>(), first_free = 0
  for home in homes.sorted() {
    slot = max(home, first_free)
    placements.push(Placement { slot, distance: slot - home })
    first_free = slot + 1
  }

  placements
}
