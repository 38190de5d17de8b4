// Closes a sweep over all of a table's slots, once walks.stet has reported its losses.

part closing_rules

import ./hashes { Hash }
import ./marks
import ./radar { Contact, ContactNumber }
import ./slots { Slots }
import ./sweeps { Fate, Sweep }

// What a closing did with the contacts. These add up to the table's size before it.
pub data Tally { heard: Size, coasted: Size, lost: Size }

// Gives each entry its fate, in one pass. Those that stay move back over those that are lost, so no
// entry moves twice. Removing the lost ones one by one would shift the rest of a run for each.
pub fn apply(edit entries: Slots<Contact>, sweep: Sweep) -> Tally {
  spec before = old entries
  claim entries.homes == before.homes
  claim if before.is_valid() {
    entries.is_valid() and every hash: Hash { has_met_fate(entries, before, sweep, hash) }
  }

  claim if before.is_valid() {
    is_tally_of(result, before, sweep, before.marks.size)
      and result.heard + result.coasted + result.lost == marks.occupied(before.marks)
      and marks.occupied(entries.marks) == marks.occupied(before.marks) - result.lost
  }

  proof if before.is_valid() { entries.before_pass() }
  var heard: Size = 0, coasted: Size = 0, lost: Size = 0, first_free: Size = 0
  for slot in 0..entries.marks.size {
    invariant entries.homes == before.homes
    invariant if before.is_valid() {
      entries.is_valid_around(first_free, slot) and has_applied_before(entries, before, sweep, slot)
    }

    invariant if before.is_valid() {
      is_tally_of(Tally { heard, coasted, lost }, before, sweep, slot)
        and heard + coasted + lost == marks.occupied(before.marks[..slot])
        and marks.occupied(entries.marks) == marks.occupied(before.marks) - lost
    }

    if entries.marks[slot] == marks.empty { continue }
    contact = entries.items[slot]
    age = entries.ages[slot]
    match sweep.fate(contact, age) {
      :heard => {
        first_free = entries.settle(slot, first_free, contact, age + 1) + 1
        heard += 1
      }

      :coasted(moved) => {
        first_free = entries.settle(slot, first_free, moved, age + 1) + 1
        coasted += 1
      }

      :lost(_) => {
        entries.vacate(slot, proof_only(first_free))
        lost += 1
      }
    }
  }

  proof if before.is_valid() { entries.after_pass(first_free) }
  Tally { heard, coasted, lost }
}
