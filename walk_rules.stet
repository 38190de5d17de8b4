// The terms that the claims about a walk are written in. None of this is compiled.

part of walks

// Whether this number has an entry, and the walk comes to it before this turn.
spec fn Walk.reaches_before(self, number: ContactNumber, turn: Int) -> Bool {
  require @entries.marks.size <= @tour.length()

  @entries.slot_of(hashes.of(number)) is some(slot) and @tour.turn_of(slot) < turn
}

// Whether each of those numbers has been visited once, and no other has.
spec fn Walk.has_visited_before(self, turn: Int) -> Bool {
  every number: ContactNumber {
    call_visit(number: number).calls.size == Int(@reaches_before(number, turn))
  }
}

// Whether each of those that's lost has been reported once, and no other has. This can't be merged
// with the one above, since a claim has to name the function whose calls it counts.
spec fn Walk.has_reported_before(self, sweep: Sweep, turn: Int) -> Bool {
  every number: ContactNumber {
    call_report(number: number).calls.size
      == Int(@reaches_before(number, turn) and fate_for(@entries, sweep, number) is some(:lost(_)))
  }
}
