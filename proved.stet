// This file is only here for its proofs, and the package's users can't import it.
import ./radar { Allowance, Contact, ContactNumber, Loss, SweepMs, Table }
import ./walks

// `get` lends a place, so it can't have claims of its own.
pub fn look_up(table: Table, number: ContactNumber) -> Contact? {
  claim never allocates
  claim terminates

  table.get(number)
}

// Writing to that place changes that contact, and nothing else.
pub fn change_in_place(edit table: Table, number: ContactNumber, changed: Contact) {
  claim table.get(number) == if (old table).get(number) is none { none } else { changed }
  claim every other: ContactNumber {
    other == number or table.get(other) == (old table).get(other)
  }

  claim every any_number: ContactNumber { table.has_hearing_of(old table, any_number) }
  claim table.size == old table.size and table.capacity == old table.capacity
  claim never allocates
  claim terminates

  if edit table.get(number) is some(contact) { contact = changed }
  proof table.after_edit(old table, number)
}

// A contact can be given any free number that a removal and an insertion could give it, and no
// other.
pub fn renumbers_as_reinserting_would(
  table: Table,
  old_number: ContactNumber,
  new_number: ContactNumber,
) -> Bool {
  claim if table.get(old_number) is not none and table.get(new_number) is none { result }

  var renumbered = copy table, reinserted = copy table, is_renumbered = true, is_reinserted = true
  renumbered.renumber(old_number, new_number) catch _ { is_renumbered = false }
  contact = reinserted.remove(old_number) else return false
  _ = reinserted.insert(new_number, contact) catch _ { is_reinserted = false }
  is_renumbered == is_reinserted
}

// `each` allocates only if its closure does.
pub fn count_eastbound(table: Table) -> Int {
  claim never allocates
  claim terminates

  var count = 0
  table.each((_, contact) => if contact.east_cm_per_s > 0 { count += 1 })
  count
}

pub data Found { number: ContactNumber }

// This has the claims of `each` proved for a closure that can fail.
pub fn find_eastbound(table: Table) -> ContactNumber? {
  claim if result is some(number) {
    table.get(number) is some(contact) and contact.east_cm_per_s > 0
  }

  claim never allocates
  claim terminates

  table.each((number, contact) => if contact.east_cm_per_s > 0 {
    fail Found { number }
  }) catch found {
    return found.number
  }

  none
}

// The claims of `each` count this helper's calls. Each one is a call of the closure.
pub fn calls_through_helper(
  number: ContactNumber,
  contact: Contact,
) -> List<(ContactNumber, Contact)> {
  claim result == [(number, contact)]

  var calls = List<(ContactNumber, Contact)>()
  walks.call_visit(number, contact, (given, item) => calls.push((given, item)))
  calls
}

// The helper passes the closure's failure on.
pub fn fails_through_helper(number: ContactNumber, contact: Contact) {
  claim fails Found { number }

  walks.call_visit(number, contact, (given, _) => fail Found { number: given })
}

// A closing allocates only if its closure does.
pub fn count_silent(edit table: Table, length_ms: SweepMs, allowance: Allowance) -> Int {
  claim never allocates
  claim terminates

  var count = 0
  _ = table.close_sweep(length_ms, allowance, (_, loss, _) => if loss is :silent { count += 1 })
  count
}

// The claims of `close_sweep` count this helper's calls. Each one is a call of the closure.
pub fn reports_through_helper(
  number: ContactNumber,
  loss: Loss,
  contact: Contact,
) -> List<(ContactNumber, Loss, Contact)> {
  claim result == [(number, loss, contact)]

  var calls = List<(ContactNumber, Loss, Contact)>()
  walks.call_report(number, loss, contact, (given, why, last) => calls.push((given, why, last)))
  calls
}
