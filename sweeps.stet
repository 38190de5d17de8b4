// What closing a sweep does to one contact.

import ./radar { Contact }

pub type SweepMs = Int where 1 <= it <= 60_000

const max_misses = 100

// How many sweeps in a row a contact may miss, and still be kept.
pub type Allowance = Int where 0 <= it <= max_misses

// How many sweeps have been closed since a contact was heard. The first of them is the one that it
// was heard in, and the rest are its misses, so one byte tells both.
pub type Age = u8 where it <= max_misses + 1

pub const just_heard: Age = 0

pub fn misses(age: Age) -> Int { max(Int(age) - 1, 0) }

pub type Loss =
  | silent        // One more miss would have taken it over the allowance.
  | out_of_range  // Coasting would have taken it further than a Contact can hold.

pub type Fate = heard | coasted(Contact) | lost(Loss)

pub data Sweep { length_ms: SweepMs, allowance: Allowance }

pub inline fn Sweep.fate(self, contact: Contact, age: Age) -> Fate {
  claim result == @ruling(contact, age == just_heard, misses(age))

  // A contact that's still being heard is never lost, and none jumps or turns back as it coasts.
  claim if age == just_heard { result is :heard }
  claim if result is :coasted(moved) {
    is_on_course(moved.east_cm - contact.east_cm, contact.east_cm_per_s)
      and is_on_course(moved.north_cm - contact.north_cm, contact.north_cm_per_s)
  }

  if age == just_heard { return :heard }
  if misses(age) + 1 > @allowance { return :lost(:silent) }
  east_cm =
    i32.of(contact.east_cm + @step_cm(contact.east_cm_per_s)) else return :lost(:out_of_range)
  north_cm =
    i32.of(contact.north_cm + @step_cm(contact.north_cm_per_s)) else return :lost(:out_of_range)
  :coasted(Contact { ..contact, east_cm, north_cm })
}

// How far this speed goes in the sweep, to the nearest centimetre, with halves away from zero.
pub inline fn Sweep.step_cm(self, cm_per_s: i16) -> Int {
  spec exact = cm_per_s * @length_ms
  spec error = 1_000 * result - exact
  claim if exact >= 0 { -500 < error <= 500 } else { -500 <= error < 500 }

  thousandths = Int(cm_per_s) * @length_ms
  (thousandths + 500 * thousandths.sign()) / 1_000
}

// The four rules of a closing, in terms of what a caller can know, and with exact sums.
pub spec fn Sweep.ruling(self, contact: Contact, was_heard: Bool, missed: Int) -> Fate {
  east = contact.east_cm + @step_cm(contact.east_cm_per_s)
  north = contact.north_cm + @step_cm(contact.north_cm_per_s)
  if was_heard {
    :heard
  } else if missed + 1 > @allowance {
    :lost(:silent)
  } else if min(east, north) < -(1 << 31) or max(east, north) >= 1 << 31 {
    :lost(:out_of_range)
  } else {
    :coasted(Contact { ..contact, east_cm: i32(east), north_cm: i32(north) })
  }
}

// No sweep is longer than a minute.
spec fn is_on_course(moved_cm: Int, cm_per_s: Int) -> Bool {
  min(0, 60 * cm_per_s) <= moved_cm <= max(0, 60 * cm_per_s)
}
