// A plain list of contacts, written from the spec's words, for the table to be compared with. It
// calls nothing of the table's. The spec leaves the hash open, so it's told each number's home.
import ./radar { Contact, Loss, Refusal, RenumberRefusal, Tally }

pub data Entry { number: u32, home: Int, contact: Contact, is_heard: Bool = true, misses: Int = 0 }
pub data Placement { slot: Int, distance: Int }
pub data Model { capacity: Int, entries: List<Entry> = [] }

pub fn Model.get(self, number: u32) -> Contact? {
  @entries.first_where(entry => entry.number == number)?.contact
}

pub fn Model.misses(self, number: u32) -> Int? {
  @entries.first_where(entry => entry.number == number)?.misses
}

pub fn Model.insert(edit self, entry: Entry) -> Contact? fails Refusal {
  if edit @entries.first_where(other => other.number == entry.number) is some(existing) {
    return replace(edit existing, entry).contact
  }

  if @entries.size == @capacity { fail :full }

  // A byte has 256 values, and one of them stands for an empty slot.
  homes = @entries.map(other => other.home) + [entry.home]
  if layout(homes).any(placement => placement.distance >= 255) { fail :distance_overflow }
  @entries.push(entry)
  none
}

pub fn Model.remove(edit self, number: u32) -> Contact? {
  position = try @entries.find_where(entry => entry.number == number)
  @entries.remove(position).contact
}

pub fn Model.renumber(edit self, old_number: u32, new_number: u32, new_home: Int)
    fails RenumberRefusal {
  position = @entries.find_where(entry => entry.number == old_number) else fail :unknown
  if old_number == new_number { return }
  if @entries.any(entry => entry.number == new_number) { fail :taken }

  var homes = @entries.map(entry => entry.home)
  homes[position] = new_home
  if layout(homes).any(placement => placement.distance >= 255) { fail :distance_overflow }
  @entries[position].number = new_number
  @entries[position].home = new_home
}

pub fn Model.close_sweep(
  edit self,
  length_ms: Int,
  allowance: Int,
  report: fn(u32, Loss, Contact),
) -> Tally {
  var kept = List<Entry>(), tally = Tally { heard: 0, coasted: 0, lost: 0 }
  for entry in @entries {
    east = entry.contact.east_cm + travel(entry.contact.east_cm_per_s, length_ms)
    north = entry.contact.north_cm + travel(entry.contact.north_cm_per_s, length_ms)
    if entry.is_heard {
      kept.push(Entry { ..entry, is_heard: false })
      tally.heard += 1
    } else if entry.misses + 1 > allowance {
      report(entry.number, :silent, entry.contact)
      tally.lost += 1
    } else if min(east, north) < -2_147_483_648 or max(east, north) > 2_147_483_647 {
      report(entry.number, :out_of_range, entry.contact)
      tally.lost += 1
    } else {
      contact = Contact { ..entry.contact, east_cm: i32(east), north_cm: i32(north) }
      kept.push(Entry { ..entry, contact, misses: entry.misses + 1 })
      tally.coasted += 1
    }
  }

  @entries = kept
  tally
}

// A float holds the product and any half exactly, and `round` takes halves away from zero.
fn travel(speed: Int, length_ms: Int) -> Int {
  (F64(speed * length_ms) / 1000.0).round().to_int() else panic("it's under two million")
}

pub fn Model.placements(self) -> List<Placement> { layout(@entries.map(entry => entry.home)) }

// In the order of their homes, entries take the first free slot at or after home. No other
// arrangement has a smaller greatest distance.
fn layout(homes: [Int]) -> List<Placement> {
  var placements = List<Placement>(), first_free = 0
  for home in homes.sorted() {
    slot = max(home, first_free)
    placements.push(Placement { slot, distance: slot - home })
    first_free = slot + 1
  }

  placements
}
