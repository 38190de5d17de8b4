// Closes a sweep over all of a table's slots.

import ./hashes
import ./marks
import ./radar { Contact, ContactNumber }
import ./slots { Slots }
import ./sweeps { Loss, Sweep }
import ./tours { Tour }

// What a closing did with the contacts. These add up to the table's size before it.
pub data Tally { heard: Size, coasted: Size, lost: Size }

// Reports each entry that `apply` is going to drop. It takes a tour, as a visit does. In the slots'
// own order, a caller that only had room to keep the first reports would crowd a table with them.
pub fn report_losses(
  entries: Slots<Contact>,
  sweep: Sweep,
  report: fn(ContactNumber, Loss, Contact),
) {
  span = entries.span()
  tour = Tour(entries.marks.size)
  var slot: Size = 0
  for _ in 0..tour.length {
    if slot < entries.marks.size and entries.marks[slot] != marks.empty {
      if sweep.fate(entries.items[slot], entries.ages[slot]) is :lost(loss) {
        report(hashes.number_of(entries.hash_at(slot, span)), loss, entries.items[slot])
      }
    }

    slot = tour.next(slot)
  }
}

// Gives each entry its fate, in one pass. Those that stay move back over those that are lost, so no
// entry moves twice. Removing the lost ones one by one would shift the rest of a run for each.
pub fn apply(edit entries: Slots<Contact>, sweep: Sweep) -> Tally {
  var heard = 0, coasted = 0, lost = 0, first_free: Size = 0
  for slot in 0..entries.marks.size {
    if entries.marks[slot] == marks.empty { continue }
    contact = entries.items[slot]
    age = entries.ages[slot]
    match sweep.fate(contact, age) {
      :heard => {
        first_free = entries.settle(slot, first_free, contact, age + 1) + 1
        heard += 1
      }

      :coasted(moved) => {
        first_free = entries.settle(slot, first_free, moved, age + 1) + 1
        coasted += 1
      }

      :lost(_) => {
        entries.vacate(slot)
        lost += 1
      }
    }
  }

  Tally { heard, coasted, lost }
}
