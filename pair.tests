// A table and the plain list of model.tests, which take the same steps and have to give the same
// answers.
import random
import ./checks/helpers { Closing, Report, close, contact_at, contents, draw_one }
import ./homes { home_of }
import ./model { Entry, Model, Placement }
import ./radar {
  Allowance, Capacity, Contact, ContactNumber, Refusal, RenumberRefusal, SweepMs, Table, contact_in,
  is_same, marks_of,
}

// A table this small is often full after a few drawn steps.
pub type SmallCapacity = Int where 1 <= it <= 12

pub type Pair { pub readonly table: Table, model: Model, inserts: i32 = 0 }

pub fn Pair.new(capacity: Capacity) -> Pair {
  Pair { table: Table(capacity), model: Model { capacity } }
}

// Every call stores a different contact, so that a stale or misplaced one shows.
pub fn Pair.insert(edit self, number: ContactNumber) -> Refusal? {
  @inserts += 1
  @store(number, contact_at(@inserts))
}

// Some contacts start near an edge, and a few sweeps take them past it. Each has its own north
// speed, so that no two are ever the same.
pub fn Pair.insert_drawn(edit self, edit rng: random.Rng, number: ContactNumber) {
  @inserts += 1
  edges = [0, 0, 0, i32.min_value() + 20_000, i32.max_value() - 20_000]
  _ = @store(number, Contact {
    east_cm: draw_one(edit rng, edges),
    north_cm: draw_one(edit rng, edges),
    east_cm_per_s: i16(rng.between(-2_000, 2_000)),
    north_cm_per_s: i16(if rng.below(2) == 0 { @inserts } else { -@inserts }),
  })
}

fn Pair.store(edit self, number: ContactNumber, contact: Contact) -> Refusal? {
  entry = Entry { number, home: home_of(number, @table.capacity), contact }
  replaced = @model.insert(entry) catch expected {
    before = copy @table
    _ = @table.insert(number, contact) catch refusal {
      expect refusal == expected and is_same(@table, before)
      return refusal
    }

    panic("number {number} should have been refused: {expected}")
  }

  expect @table.insert(number, contact) == replaced
  none
}

// Inserts each number, none of which may be refused.
pub fn Pair.fill(edit self, numbers: [ContactNumber]) {
  for number in numbers { expect @insert(number) is none }
}

pub fn Pair.remove(edit self, number: ContactNumber) {
  expect @table.remove(number) == @model.remove(number)
  expect @table.get(number) is none
}

pub fn Pair.renumber(
  edit self,
  old_number: ContactNumber,
  new_number: ContactNumber,
) -> RenumberRefusal? {
  _ = @model.renumber(old_number, new_number, home_of(new_number, @table.capacity)) catch expected {
    before = copy @table
    _ = @table.renumber(old_number, new_number) catch refusal {
      expect refusal == expected and is_same(@table, before)
      return refusal
    }

    panic("renumbering {old_number} to {new_number} should have been refused: {expected}")
  }

  expect @table.renumber(old_number, new_number) succeeds
  @look_up(old_number)
  @look_up(new_number)
  none
}

pub fn Pair.look_up(self, number: ContactNumber) {
  expect @table.get(number) == @model.get(number)
  expect @table.misses(number) == @model.misses(number)
}

pub fn Pair.change(edit self, number: ContactNumber, east_cm: i32) {
  if edit @table.get(number) is some(contact) { contact.east_cm = east_cm }
  for edit entry in @model.entries {
    if entry.number == number { entry.contact.east_cm = east_cm }
  }
}

pub fn Pair.close_sweep(edit self, length_ms: SweepMs, allowance: Allowance) {
  var reports = List<Report>()
  tally = @model.close_sweep(length_ms, allowance, (number, loss, contact) => {
    reports.push(Report { number, loss, contact })
  })

  expect close(edit @table, length_ms, allowance).outcome() == Closing { tally, reports }.outcome()
}

// This goes by the slot's contact. A number that was worked out from its mark would always agree
// with it.
pub fn Pair.number_at(self, slot: Size) -> ContactNumber {
  contact = contact_in(@table, slot)
  @model.entries.first_where(entry => entry.contact == contact)?.number
    else panic("the contact in slot {slot} isn't in the list")
}

// Checks every contact, a whole visit and every slot's distance against the list.
pub fn Pair.compare(self) {
  expect @table.size == @model.entries.size
  for entry in @model.entries {
    expect @table.get(entry.number) == entry.contact and @table.misses(entry.number) == entry.misses
  }

  listed = @model.entries.map(entry => (entry.number, entry.contact))
  expect contents(@table) == listed.sorted_by(((number, _)) => number)

  // The model lays its contacts out from nothing, so this also shows that history leaves no trace.
  var expected_marks = List.filled(marks_of(@table).size, u8(0))
  for Placement { slot, distance } in @model.placements() {
    expected_marks[slot] = u8(distance + 1)
    expect slot - home_of(@number_at(slot), @table.capacity) == distance
  }

  expect marks_of(@table) == expected_marks
}
