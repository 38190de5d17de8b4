// Walks over the entries in a tour's order, for a visit or for a closing's reports. Both need the
// shuffle, since a caller that only kept the first few in the slots' own order would crowd a table.
//
// `Walk` decides the order, which slots are skipped and each entry's number. Only the loops
// themselves are written twice, with the invariants that count each function's calls. Handing one
// loop a closure would lose those counts, since a closure's invariant can't name calls. With an
// iterator in place of the loops, a visit takes about a fifth longer.

part walk_rules

import ./closing { fate_for }
import ./hashes
import ./marks
import ./radar { Contact, ContactNumber }
import ./slots { Slots }
import ./sweeps { Loss, Sweep }
import ./tours { Seed, Tour, leg_size }

// Calls visit with each entry's number and contact.
pub fn visit_entries<E>(
  entries: Slots<Contact>,
  seed: Seed,
  visit: fn(ContactNumber, Contact) fails E,
) fails E {
  claim before call_visit(number, contact, _) {
    if entries.is_valid() { entries.item_for(hashes.of(number)) == contact }
  }

  claim if succeeds and entries.is_valid() {
    every number: ContactNumber {
      call_visit(number: number).calls.size == Int(entries.slot_of(hashes.of(number)) is not none)
    }
  }

  claim before call_visit { not call_visit failed }
  claim fails == call_visit failed

  walk = Walk(entries, seed)
  for leg in 0..walk.tour.legs() {
    invariant if entries.is_valid() { walk.has_visited_before(leg * leg_size) }

    for lane, slot in walk.slots_in(leg) {
      invariant if entries.is_valid() { walk.has_visited_before(leg * leg_size + lane) }

      if not walk.stops_at(slot) { continue }
      call_visit(walk.number_at(slot), entries.items[slot], visit)
    }
  }
}

// Reports each entry that `closing.apply` is going to drop.
pub fn report_losses(
  entries: Slots<Contact>,
  sweep: Sweep,
  seed: Seed,
  report: fn(ContactNumber, Loss, Contact),
) {
  claim before call_report(number, loss, contact, _) {
    if entries.is_valid() {
      fate_for(entries, sweep, number) == :lost(loss)
        and entries.item_for(hashes.of(number)) == contact
    }
  }

  claim if entries.is_valid() {
    every number: ContactNumber {
      call_report(number: number).calls.size
        == Int(fate_for(entries, sweep, number) is some(:lost(_)))
    }
  }

  walk = Walk(entries, seed)
  for leg in 0..walk.tour.legs() {
    invariant if entries.is_valid() { walk.has_reported_before(sweep, leg * leg_size) }

    for lane, slot in walk.slots_in(leg) {
      invariant if entries.is_valid() { walk.has_reported_before(sweep, leg * leg_size + lane) }

      if not walk.stops_at(slot) { continue }
      if sweep.fate(entries.items[slot], entries.ages[slot]) is :lost(loss) {
        call_report(walk.number_at(slot), loss, entries.items[slot], report)
      }
    }
  }
}

// A claim can't name a closure's calls, so it names those of this and of `call_report`.
pub inline fn call_visit<E>(
  number: ContactNumber,
  contact: Contact,
  visit: fn(ContactNumber, Contact) fails E,
) fails E {
  visit(number, contact)
}

pub inline fn call_report(
  number: ContactNumber,
  loss: Loss,
  contact: Contact,
  report: fn(ContactNumber, Loss, Contact),
) {
  report(number, loss, contact)
}

type Walk { entries: read Slots<Contact>, tour: Tour, span: hashes.Span? }
  claim @span == @entries.span()

inline fn Walk.new(entries: Slots<Contact>, seed: Seed) -> Walk {
  Walk { entries, tour: Tour(entries.marks.size, seed), span: entries.span() }
}

// The tour's slots for this leg, each of which has its turn here and nowhere else.
inline fn Walk.slots_in(self, leg: Size) -> [Size; leg_size] {
  require leg < @tour.legs()
  claim every lane, slot in result {
    every other in 0..@tour.length() {
      (@tour.turn_of(other) == leg * leg_size + lane) == (other == slot)
    }
  } by {
    @tour.takes_turns(leg, lane)
  }

  @tour.slots_in(leg)
}

// A walk skips the slots that are empty, and those of the tour's grid that are past the last one.
inline fn Walk.stops_at(self, slot: Size) -> Bool {
  slot < @entries.marks.size and @entries.marks[slot] != marks.empty
}

// This is apart from `stops_at`, so that a closing only works out the numbers that it reports.
inline fn Walk.number_at(self, slot: Size) -> ContactNumber {
  require @stops_at(slot), @span is not none or slots.stores_highs(@entries.homes)
  claim if @entries.is_valid() {
    every number: ContactNumber {
      (@entries.slot_of(hashes.of(number)) == slot) == (number == result)
    }
  }

  found = hashes.number_of(@entries.hash_at(slot, @span))
  proof if @entries.is_valid() { @entries.is_only_number_at(slot, found) }
  found
}
