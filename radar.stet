// A Robin Hood hash table of radar contacts, keyed by contact number. It allocates all of its
// memory when it's made.

pub module

must not panic

part proofs/radar

import ./closing
import ./hashes { Hash }
import ./marks { max_distance }
import ./slots { Slots }
import ./sweeps { Fate, Sweep, just_heard }
import ./tours { Seed }
import ./walks

pub type ContactNumber = u32

// No table needs more slots than there are contact numbers.
pub type Capacity = Int where 1 <= it <= 1 << 32

// Where a contact is, measured from the radar, and how it's moving.
pub data Contact { east_cm: i32, north_cm: i32, east_cm_per_s: i16, north_cm_per_s: i16 }

// How many slots a table's entries are from home. Both are 0 if it's empty.
pub data Distances { mean: F64, greatest: Int }

pub type SweepMs = sweeps.SweepMs
pub type Allowance = sweeps.Allowance
pub type Loss = sweeps.Loss
pub type Tally = closing.Tally

pub type Refusal =
  | full               // The table holds as many contacts as its capacity.
  | distance_overflow  // Some entry would end up more than 254 slots from its home.

Refusal is Shown {
  fn text(self) -> Text {
    match self {
      :full => "the contact table is full"
      :distance_overflow => "a contact would be more than {max_distance} slots from its home"
    }
  }
}

pub type RenumberRefusal =
  | unknown            // The old number isn't in the table.
  | taken              // Another contact has the new number.
  | distance_overflow  // Some entry would end up more than 254 slots from its home.

RenumberRefusal is Shown {
  fn text(self) -> Text {
    match self {
      :unknown => "no contact has the old number"
      :taken => "another contact has the new number"
      :distance_overflow => Refusal.distance_overflow.text()
    }
  }
}

// Robin Hood's rule keeps the entries in the order of their homes, each as early as it can be. Only
// the first `capacity` slots are homes. The rest take what spills past the last of them, so that a
// run of entries never wraps around, and always ends at an empty slot.
pub type Table {
  pub readonly capacity: Capacity,
  pub readonly size: Size,
  slots: Slots<Contact>,
  // Picks the order of a visit and of reports. Each call that moves entries has to change it.
  seed: Seed,
} where size <= capacity, slots.homes == capacity
  claim @slots.is_valid()
  claim @size == marks.occupied(@slots.marks)
  claim every pub method except [get] { @capacity == old @capacity }

pub fn Table.new(capacity: Capacity) -> Table {
  claim result.capacity == capacity and result.size == 0
  claim every number: ContactNumber { result.get(number) is none }

  unused = Contact { east_cm: 0, north_cm: 0, east_cm_per_s: 0, north_cm_per_s: 0 }
  Table { capacity, size: 0, slots: Slots(capacity, unused), seed: 0 }
}

// Returns the contact itself and not a copy, so "if edit table.get(number) is some(contact)" can
// change it in place.
pub simd fn Table.get(self, number: ContactNumber) -> edit Contact? {
  if @slots.find(hashes.of(number)) is some(slot) { @slots.items[slot] } else { none }
}

// How many sweeps in a row have been closed without this contact being heard, or none if the number
// isn't in the table.
pub simd fn Table.misses(self, number: ContactNumber) -> Int? {
  claim (result is none) == (@get(number) is none)
  claim if result is some(count) { 0 <= count <= 100 and (count == 0 or not @was_heard(number)) }
  claim never allocates
  claim terminates

  slot = try @slots.find(hashes.of(number))
  sweeps.misses(@slots.ages[slot])
}

// Whether an insertion has stored this contact since the last closing.
pub spec fn Table.was_heard(self, number: ContactNumber) -> Bool {
  @slots.age_for(hashes.of(number)) == just_heard
}

// Whether this number's misses, and whether it was heard, are the same in both tables.
pub spec fn Table.has_hearing_of(self, earlier: Table, number: ContactNumber) -> Bool {
  @misses(number) == earlier.misses(number) and @was_heard(number) == earlier.was_heard(number)
}

// Stores a contact, which counts as hearing it. If its number was already in use, this replaces
// that contact and returns it, and is never refused.
pub inline fn Table.insert(edit self, number: ContactNumber, contact: Contact) -> Contact?
    fails Refusal {
  claim if fails { identical(self, old self) }
  claim (fails :full) == (old @get(number) is none and old @size == @capacity)
  claim (fails :distance_overflow)
    == (old @get(number) is none
      and old @size < @capacity
      and (old @slots).is_crowded_around(hashes.home(hashes.of(number), @capacity)))
  claim if succeeds { result == old @get(number) and @get(number) == contact }
  claim if succeeds {
    @size == old @size + if result is none { 1 } else { 0 }
  }

  claim every other: ContactNumber { other == number or @get(other) == (old self).get(other) }
  claim if succeeds { @was_heard(number) and @misses(number) == 0 }
  claim every other: ContactNumber { other == number or @has_hearing_of(old self, other) }
  claim never allocates
  claim terminates

  hash = hashes.of(number)
  if @slots.find(hash) is some(slot) {
    replaced = replace(edit @slots.items[slot], contact)
    @slots.ages[slot] = just_heard
    proof @slots.after_edit(old @slots)
    return replaced
  }

  if @size == @capacity { fail :full }
  if not @slots.add(hash, contact, just_heard) { fail :distance_overflow }
  @size += 1
  @seed = tours.stir(@seed, hash)
  proof @keeps_all_but(old self, number, number)
  none
}

// Takes a contact out and returns it. The entries after it move back toward their homes, so it
// leaves no tombstone.
pub inline fn Table.remove(edit self, number: ContactNumber) -> Contact? {
  claim if result is none { identical(self, old self) }
  claim result == old @get(number) and @get(number) is none
  claim @size == old @size - if result is none { 0 } else { 1 }
  claim every other: ContactNumber { other == number or @get(other) == (old self).get(other) }
  claim every other: ContactNumber { other == number or @has_hearing_of(old self, other) }
  claim if result is not none {
    every home in 0..@capacity {
      @slots.is_crowded_around(home)
        == (old @slots).is_crowded_apart_from(hashes.home(hashes.of(number), @capacity), home)
    }
  }

  claim never allocates
  claim terminates

  slot = try @slots.find(hashes.of(number))
  removed = @slots.items[slot]
  @slots.shift_back(slot)
  proof @slots.after_removal(old @slots, slot, hashes.of(number))
  proof @slots.crowded_after_removal(old @slots, slot)
  @size -= 1
  @seed = tours.stir(@seed, hashes.of(number))
  proof @keeps_all_but(old self, number, number)
  removed
}

// Gives a contact a new number. It keeps its misses and whether it was heard, and the table may
// be full.
pub simd fn Table.renumber(edit self, old_number: ContactNumber, new_number: ContactNumber)
    fails RenumberRefusal {
  spec is_known = old @get(old_number) is not none
  spec is_free = old @get(new_number) is none
  claim (fails :unknown) == not is_known
  claim (fails :taken) == (is_known and new_number != old_number and not is_free)
  claim (fails :distance_overflow)
    == (is_known
      and is_free
      and (old @slots).is_crowded_apart_from(
        hashes.home(hashes.of(old_number), @capacity),
        hashes.home(hashes.of(new_number), @capacity),
      ))
  claim if fails or new_number == old_number { identical(self, old self) }
  claim if succeeds {
    @get(new_number) == old @get(old_number)
      and @misses(new_number) == old @misses(old_number)
      and @was_heard(new_number) == (old self).was_heard(old_number)
  }

  claim if succeeds and new_number != old_number { @get(old_number) is none }
  claim @size == old @size
  claim every other: ContactNumber {
    other == old_number
      or other == new_number
      or (@get(other) == (old self).get(other) and @has_hearing_of(old self, other))
  }

  claim never allocates
  claim terminates

  slot = @slots.find(hashes.of(old_number)) else fail :unknown
  if new_number == old_number { return }
  hash = hashes.of(new_number)
  if @slots.find(hash) is not none { fail :taken }

  // This is settled before anything moves, so that a refusal can't lose the contact.
  if not @slots.fits_without(slot, hashes.home(hash, @capacity)) { fail :distance_overflow }

  contact = @slots.items[slot]
  age = @slots.ages[slot]
  @slots.shift_back(slot)
  proof @slots.after_removal(old @slots, slot, hashes.of(old_number))

  // The removal has left the new home just as crowded as `fits_without` foresaw.
  proof @slots.crowded_after_removal(old @slots, slot)
  if not @slots.add(hash, contact, age) { panic("the new number was found to fit") }
  @seed = tours.stir(@seed, hash)
  proof @keeps_all_but(old self, old_number, new_number)
}

// Ends a sweep. A contact that was heard in it stays as it is. Any other coasts along its course
// and gains a miss, unless that would take it over the allowance or out of range, and then it's
// lost.
//
// `report` is given each lost contact as it was before this closing, in a shuffled order.
pub fn Table.close_sweep(
  edit self,
  length_ms: SweepMs,
  allowance: Allowance,
  report: fn(ContactNumber, Loss, Contact),
) -> Tally {
  spec rules = Sweep { length_ms, allowance }
  claim every number: ContactNumber { @has_closed(old self, rules, number) }
  claim closing.is_tally_of(result, old @slots, rules, old @slots.marks.size)
  claim result.heard + result.coasted + result.lost == old @size
  claim @size == old @size - result.lost

  // Each contact that leaves is reported once, with its reason and as it was, and no other is.
  claim before walks.call_report(number, loss, contact, _) {
    (old self).fate_of(rules, number) == :lost(loss) and (old self).get(number) == contact
  }

  claim every number: ContactNumber {
    walks.call_report(number: number).calls.size
      == Int((old self).get(number) is not none and @get(number) is none)
  }

  sweep = Sweep { length_ms, allowance }
  walks.report_losses(@slots, sweep, @seed, report)
  @apply_fates(sweep)
}

// This is apart from `close_sweep`, since claims can't rule out a panic in a function that's built
// anew for each caller's closure.
fn Table.apply_fates(edit self, sweep: Sweep) -> Tally {
  tally = closing.apply(edit @slots, sweep)
  @size -= tally.lost

  // There's no hash to stir in, since those of the lost entries were stirred in when they came.
  @seed = tours.advance(@seed)
  tally
}

// What a closing has to do with this number, or none if it isn't in the table.
spec fn Table.fate_of(self, sweep: Sweep, number: ContactNumber) -> Fate? {
  contact = @get(number) else return none
  missed = @misses(number) else return none
  sweep.ruling(contact, @was_heard(number), missed)
}

// Whether it has done that, and has left the number unheard for the next sweep.
spec fn Table.has_closed(self, earlier: Table, sweep: Sweep, number: ContactNumber) -> Bool {
  not @was_heard(number) and match earlier.fate_of(sweep, number) {
    some(:heard) => @get(number) == earlier.get(number) and @misses(number) == 0
    some(:coasted(moved)) => @get(number) == moved
      and @misses(number) is some(count)
      and earlier.misses(number) == count - 1
    some(:lost(_)) | none => @get(number) is none
  }
}

// Calls visit with each contact and its number, in a shuffled order. It stops at the first call
// that fails.
pub fn Table.each<E>(self, visit: fn(ContactNumber, Contact) fails E) fails E {
  // Each number in the table is visited once, with its own contact, and no other number is.
  claim before walks.call_visit(number, contact, _) { @get(number) == contact }
  claim if succeeds {
    every number: ContactNumber {
      walks.call_visit(number: number).calls.size == Int(@get(number) is not none)
    }
  }

  // It stops at the first failure, and only then.
  claim before walks.call_visit { not walks.call_visit failed }
  claim fails == walks.call_visit failed

  walks.visit_entries(@slots, @seed, visit)
}

// Measures how far the entries are from home, by reading every slot's byte.
pub fn Table.distances(self) -> Distances {
  claim result.greatest >= 0 and every mark in @slots.marks { mark <= result.greatest + 1 }
  claim result.greatest == 0 or any mark in @slots.marks { mark == result.greatest + 1 }
  claim identical(
    result.mean,
    if @size == 0 { 0.0 } else { F64(marks.total_distance(@slots.marks)) / F64(@size) },
  )
  claim never allocates
  claim terminates

  var total = 0, greatest = 0
  for mark in @slots.marks {
    if marks.distance(mark) is some(distance) {
      total += distance
      greatest = max(greatest, distance)
    }
  }

  Distances { mean: if @size == 0 { 0.0 } else { F64(total) / F64(@size) }, greatest }
}

// Probes don't lengthen with use. Whatever has come and gone, a table's distances are those of any
// other with the same capacity and numbers, such as a new one.
pub proof fn history_leaves_no_trace(a: Table, b: Table) {
  require a.capacity == b.capacity
  require every number: ContactNumber { (a.get(number) is none) == (b.get(number) is none) }
  claim a.slots.marks == b.slots.marks
  claim identical(a.distances(), b.distances())

  a.has_hashes_of(b)
  a.slots.has_marks_of(b.slots, a.slots.marks.size)
}
