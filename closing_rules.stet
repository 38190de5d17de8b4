// The terms that the claims about a closing are written in. None of this is compiled.

part of closing

// This is none for an empty slot.
pub spec fn fate_at(entries: Slots<Contact>, sweep: Sweep, slot: Int) -> Fate? {
  if 0 <= slot < entries.marks.size and entries.marks[slot] != marks.empty {
    sweep.fate(entries.items[slot], entries.ages[slot])
  } else {
    none
  }
}

pub spec fn fate_for(entries: Slots<Contact>, sweep: Sweep, number: ContactNumber) -> Fate? {
  if entries.slot_of(hashes.of(number)) is some(slot) {
    fate_at(entries, sweep, slot)
  } else {
    none
  }
}

pub spec fn has_met_fate(
  entries: Slots<Contact>,
  before: Slots<Contact>,
  sweep: Sweep,
  hash: Hash,
) -> Bool {
  slot = before.slot_of(hash) else return entries.slot_of(hash) is none
  is_older = entries.age_for(hash) is some(age) and age == before.ages[slot] + 1
  match sweep.fate(before.items[slot], before.ages[slot]) {
    :heard => is_older and entries.item_for(hash) == before.items[slot]
    :coasted(moved) => is_older and entries.item_for(hash) == moved
    :lost(_) => entries.slot_of(hash) is none
  }
}

// Whether the entries that were before this slot have met their fates, and the rest are untouched.
spec fn has_applied_before(
  entries: Slots<Contact>,
  before: Slots<Contact>,
  sweep: Sweep,
  end: Int,
) -> Bool {
  require entries.homes == before.homes, 0 <= end

  entries.is_same_from(before, end) and every hash: Hash {
    if before.slot_of(hash) is some(slot) and slot < end {
      has_met_fate(entries, before, sweep, hash)
    } else {
      entries.agrees_on(before, hash)
    }
  }
}

// Whether it counts the fates of the entries before this slot.
pub spec fn is_tally_of(tally: Tally, entries: Slots<Contact>, sweep: Sweep, end: Int) -> Bool {
  tally.heard == range_list(0, end).count(slot => fate_at(entries, sweep, slot) is some(:heard))
    and tally.coasted
      == range_list(0, end).count(slot => fate_at(entries, sweep, slot) is some(:coasted(_)))
    and tally.lost
      == range_list(0, end).count(slot => fate_at(entries, sweep, slot) is some(:lost(_)))
}
