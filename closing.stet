// Closes a sweep over all of a table's slots.

part closing_rules

import ./hashes { Hash }
import ./marks
import ./radar { Contact, ContactNumber }
import ./slots { Slots }
import ./sweeps { Fate, Loss, Sweep }
import ./tours { Seed, Tour, leg_size }

// What a closing did with the contacts. These add up to the table's size before it.
pub data Tally { heard: Size, coasted: Size, lost: Size }

// Reports each entry that `apply` is going to drop. It takes a tour, as a visit does. In the slots'
// own order, a caller that only had room to keep the first reports would crowd a table with them.
pub fn report_losses(
  entries: Slots<Contact>,
  sweep: Sweep,
  seed: Seed,
  report: fn(ContactNumber, Loss, Contact),
) {
  claim before call_report(number, loss, contact, _) {
    if entries.is_valid() {
      fate_for(entries, sweep, number) == :lost(loss)
        and entries.item_for(hashes.of(number)) == contact
    }
  }

  claim if entries.is_valid() {
    every number: ContactNumber {
      call_report(number: number).calls.size
        == Int(fate_for(entries, sweep, number) is some(:lost(_)))
    }
  }

  span = entries.span()
  tour = Tour(entries.marks.size, seed)
  for leg in 0..tour.legs() {
    invariant if entries.is_valid() { has_reported_before(entries, sweep, tour, leg * leg_size) }

    for lane, slot in tour.slots_in(leg) {
      invariant if entries.is_valid() {
        has_reported_before(entries, sweep, tour, leg * leg_size + lane)
      }

      proof tour.takes_turns(leg, lane)
      if slot < entries.marks.size and entries.marks[slot] != marks.empty {
        if sweep.fate(entries.items[slot], entries.ages[slot]) is :lost(loss) {
          number = hashes.number_of(entries.hash_at(slot, span))
          proof if entries.is_valid() { entries.is_only_number_at(slot, number) }
          call_report(number, loss, entries.items[slot], report)
        }
      }
    }
  }
}

// A claim can't name a closure's calls, so it names these.
pub inline fn call_report(
  number: ContactNumber,
  loss: Loss,
  contact: Contact,
  report: fn(ContactNumber, Loss, Contact),
) {
  report(number, loss, contact)
}

// Gives each entry its fate, in one pass. Those that stay move back over those that are lost, so no
// entry moves twice. Removing the lost ones one by one would shift the rest of a run for each.
pub fn apply(edit entries: Slots<Contact>, sweep: Sweep) -> Tally {
  spec before = old entries
  claim entries.homes == before.homes
  claim if before.is_valid() {
    entries.is_valid() and every hash: Hash { has_met_fate(entries, before, sweep, hash) }
  }

  claim if before.is_valid() {
    is_tally_of(result, before, sweep, before.marks.size)
      and result.heard + result.coasted + result.lost == marks.occupied(before.marks)
      and marks.occupied(entries.marks) == marks.occupied(before.marks) - result.lost
  }

  proof if before.is_valid() { entries.before_pass() }
  var heard: Size = 0, coasted: Size = 0, lost: Size = 0, first_free: Size = 0
  for slot in 0..entries.marks.size {
    invariant entries.homes == before.homes
    invariant if before.is_valid() {
      entries.is_valid_around(first_free, slot) and has_applied_before(entries, before, sweep, slot)
    }

    invariant if before.is_valid() {
      is_tally_of(Tally { heard, coasted, lost }, before, sweep, slot)
        and heard + coasted + lost == marks.occupied(before.marks[..slot])
        and marks.occupied(entries.marks) == marks.occupied(before.marks) - lost
    }

    if entries.marks[slot] == marks.empty { continue }
    contact = entries.items[slot]
    age = entries.ages[slot]
    match sweep.fate(contact, age) {
      :heard => {
        first_free = entries.settle(slot, first_free, contact, age + 1) + 1
        heard += 1
      }

      :coasted(moved) => {
        first_free = entries.settle(slot, first_free, moved, age + 1) + 1
        coasted += 1
      }

      :lost(_) => {
        entries.vacate(slot, proof_only(first_free))
        lost += 1
      }
    }
  }

  proof if before.is_valid() { entries.after_pass(first_free) }
  Tally { heard, coasted, lost }
}
