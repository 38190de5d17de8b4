// The table's everyday calls. Each larger subject has a file of its own, which AGENTS.md lists.
import ./checks/helpers { contact_at }
import ./homes { numbers_at }
import ./marks { Mark }
import ./pair { Pair, SmallCapacity }

// Only this file can read a table's private fields, so it does that for the other tests.

// A table has no `==`, since part of it only exists in proofs. This compares all the rest.
pub fn is_same(a: Table, b: Table) -> Bool {
  (a.capacity, a.size, a.seed, a.slots.homes) == (b.capacity, b.size, b.seed, b.slots.homes)
    and a.slots.marks == b.slots.marks
    and a.slots.lows == b.slots.lows
    and a.slots.highs == b.slots.highs
    and a.slots.items == b.slots.items
    and a.slots.ages == b.slots.ages
}

pub fn marks_of(table: Table) -> [Mark] { table.slots.marks }

pub fn contact_in(table: Table, slot: Size) -> Contact { table.slots.items[slot] }

test "a contact is found by its number, and can be replaced or changed in place" {
  var table = Table(10)
  expect table.insert(7, contact_at(1)) is none
  expect table.get(7) == contact_at(1) and table.get(8) is none
  expect table.insert(7, contact_at(2)) == contact_at(1)
  if edit table.get(7) is some(contact) { contact.east_cm += 1 }
  expect table.get(7) == contact_at(3) and table.size == 1
}

test "a contact starts with no misses, and a number that isn't there has none to give" {
  var table = Table(each(1, 100_000))
  expect table.misses(7) is none
  expect table.insert(7, contact_at(1)) is none
  expect table.misses(7) == 0 and table.misses(8) is none
  _ = table.remove(7)
  expect table.misses(7) is none
}

test "no number is reserved for empty slots" {
  number = each(ContactNumber(0), ContactNumber.max_value())
  var table = Table(each(1, 100, 100_000))
  expect table.get(number) is none
  expect table.insert(number, contact_at(1)) is none
  expect table.get(number) == contact_at(1)
}

test "a full table refuses a new number, but not one that it has" {
  var pair = Pair(3)
  pair.fill([1, 2, 3])
  expect pair.insert(4) == :full
  expect pair.insert(2) is none
  pair.compare()
}

test "distances are summed up over the occupied slots" {
  var pair = Pair(10)
  expect pair.table.distances() == Distances { mean: 0.0, greatest: 0 }
  pair.fill(numbers_at(2, 10, 3) + numbers_at(9, 10, 2))
  expect pair.table.distances() == Distances { mean: 0.8, greatest: 2 }
}

test "each refusal says what went wrong" {
  too_far = "a contact would be more than 254 slots from its home"
  expect Refusal.full.text() == "the contact table is full"
  expect Refusal.distance_overflow.text() == too_far
  expect RenumberRefusal.unknown.text() == "no contact has the old number"
  expect RenumberRefusal.taken.text() == "another contact has the new number"
  expect RenumberRefusal.distance_overflow.text() == too_far
}

type FewNumbers = u32 where it < 16

type Step =
  | insert(FewNumbers)
  | remove(FewNumbers)
  | look_up(ContactNumber)
  | renumber(FewNumbers, FewNumbers)

test "a small table agrees with a plain list" (capacity: SmallCapacity, steps: List<Step>) {
  var pair = Pair(capacity)
  for step in steps {
    match step {
      :insert(number) => _ = pair.insert(number)
      :remove(number) => pair.remove(number)
      :look_up(number) => pair.look_up(number)
      :renumber(old_number, new_number) => _ = pair.renumber(old_number, new_number)
    }

    pair.compare()
  }
}
