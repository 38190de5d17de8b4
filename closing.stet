// Closes a sweep over all of a table's slots.

import ./hashes { Hash }
import ./marks
import ./radar { Contact, ContactNumber }
import ./slots { Slots }
import ./sweeps { Fate, Loss, Sweep }
import ./tours { Tour }

// What a closing did with the contacts. These add up to the table's size before it.
pub data Tally { heard: Size, coasted: Size, lost: Size }

// Reports each entry that `apply` is going to drop. It takes a tour, as a visit does. In the slots'
// own order, a caller that only had room to keep the first reports would crowd a table with them.
pub fn report_losses(
  entries: Slots<Contact>,
  sweep: Sweep,
  report: fn(ContactNumber, Loss, Contact),
) {
  proved require entries.is_valid()
  claim before call_report(number, loss, contact, _) {
    fate_for(entries, sweep, number) == :lost(loss)
      and entries.item_for(hashes.of(number)) == contact
  }

  claim every number: ContactNumber {
    call_report(number: number).calls.size
      == Int(fate_for(entries, sweep, number) is some(:lost(_)))
  }

  span = entries.span()
  tour = Tour(entries.marks.size)
  var slot: Size = 0
  for turn in 0..tour.length {
    invariant slot < tour.length and (turn == tour.length or tour.turn_of(slot) == turn)
    invariant every number: ContactNumber {
      call_report(number: number).calls.size
        == Int(is_lost_before(entries, sweep, number, tour, turn))
    }

    proof tour.takes_turns(slot)
    if slot < entries.marks.size and entries.marks[slot] != marks.empty {
      if sweep.fate(entries.items[slot], entries.ages[slot]) is :lost(loss) {
        number = hashes.number_of(entries.hash_at(slot, span))
        proof entries.is_only_number_at(slot, number)
        call_report(number, loss, entries.items[slot], report)
      }
    }

    slot = tour.next(slot)
  }
}

// A claim can't name a closure's calls, so it names these.
pub inline fn call_report(
  number: ContactNumber,
  loss: Loss,
  contact: Contact,
  report: fn(ContactNumber, Loss, Contact),
) {
  report(number, loss, contact)
}

// Gives each entry its fate, in one pass. Those that stay move back over those that are lost, so no
// entry moves twice. Removing the lost ones one by one would shift the rest of a run for each.
pub fn apply(edit entries: Slots<Contact>, sweep: Sweep) -> Tally {
  spec before = old entries
  proved require entries.is_valid()
  claim entries.homes == before.homes and entries.is_valid()
  claim every hash: Hash { has_met_fate(entries, before, sweep, hash) }
  claim is_tally_of(result, before, sweep, before.marks.size)
  claim marks.occupied(entries.marks) == marks.occupied(before.marks) - result.lost
  claim result.heard + result.coasted + result.lost == marks.occupied(before.marks)

  proof entries.before_pass()
  var heard: Size = 0, coasted: Size = 0, lost: Size = 0, first_free: Size = 0
  for slot in 0..entries.marks.size {
    invariant entries.homes == before.homes and entries.is_same_from(before, slot)
    invariant entries.is_valid_around(first_free, slot)
    invariant every hash: Hash {
      if before.slot_of(hash) is some(at) and at < slot {
        has_met_fate(entries, before, sweep, hash)
      } else {
        entries.agrees_on(before, hash)
      }
    }

    invariant is_tally_of(Tally { heard, coasted, lost }, before, sweep, slot)
    invariant marks.occupied(entries.marks) == marks.occupied(before.marks) - lost
    invariant heard + coasted + lost == marks.occupied(before.marks[..slot])

    if entries.marks[slot] == marks.empty { continue }
    contact = entries.items[slot]
    age = entries.ages[slot]
    match sweep.fate(contact, age) {
      :heard => {
        first_free = entries.settle(slot, first_free, contact, age + 1) + 1
        heard += 1
      }

      :coasted(moved) => {
        first_free = entries.settle(slot, first_free, moved, age + 1) + 1
        coasted += 1
      }

      :lost(_) => {
        entries.vacate(slot, proof_only(first_free))
        lost += 1
      }
    }
  }

  proof entries.after_pass(first_free)
  Tally { heard, coasted, lost }
}

// This is none for an empty slot.
pub spec fn fate_at(entries: Slots<Contact>, sweep: Sweep, slot: Int) -> Fate? {
  if 0 <= slot < entries.marks.size and entries.marks[slot] != marks.empty {
    sweep.fate(entries.items[slot], entries.ages[slot])
  } else {
    none
  }
}

pub spec fn fate_for(entries: Slots<Contact>, sweep: Sweep, number: ContactNumber) -> Fate? {
  if entries.slot_of(hashes.of(number)) is some(slot) {
    fate_at(entries, sweep, slot)
  } else {
    none
  }
}

// Whether this number is lost, and the tour reaches its slot before this turn.
spec fn is_lost_before(
  entries: Slots<Contact>,
  sweep: Sweep,
  number: ContactNumber,
  tour: Tour,
  turn: Int,
) -> Bool {
  require entries.marks.size <= tour.length

  entries.slot_of(hashes.of(number)) is some(slot)
    and fate_at(entries, sweep, slot) is some(:lost(_))
    and tour.turn_of(slot) < turn
}

pub spec fn has_met_fate(
  entries: Slots<Contact>,
  before: Slots<Contact>,
  sweep: Sweep,
  hash: Hash,
) -> Bool {
  slot = before.slot_of(hash) else return entries.slot_of(hash) is none
  is_older = entries.age_for(hash) is some(age) and age == before.ages[slot] + 1
  match sweep.fate(before.items[slot], before.ages[slot]) {
    :heard => is_older and entries.item_for(hash) == before.items[slot]
    :coasted(moved) => is_older and entries.item_for(hash) == moved
    :lost(_) => entries.slot_of(hash) is none
  }
}

// Whether it counts the fates of the entries before this slot.
pub spec fn is_tally_of(tally: Tally, entries: Slots<Contact>, sweep: Sweep, end: Int) -> Bool {
  tally.heard == range_list(0, end).count(slot => fate_at(entries, sweep, slot) is some(:heard))
    and tally.coasted
      == range_list(0, end).count(slot => fate_at(entries, sweep, slot) is some(:coasted(_)))
    and tally.lost
      == range_list(0, end).count(slot => fate_at(entries, sweep, slot) is some(:lost(_)))
}
