// This file is only here for its proofs, and the package's users can't import it.
import ./radar { Contact, ContactNumber, Table }

// `get` lends a place, so it can't have claims of its own.
pub fn look_up(table: Table, number: ContactNumber) -> Contact? {
  claim never allocates

  table.get(number)
}

// `each` allocates only if its closure does.
pub fn count_eastbound(table: Table) -> Int {
  claim never allocates

  var count = 0
  table.each((_, contact) => if contact.east_cm_per_s > 0 { count += 1 })
  count
}
