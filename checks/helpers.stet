// Short ways to make a table's calls, and to collect what they give to their closures. The tests
// share these with choices.stet, which is a program and so can't import a .tests file.
import radar { Allowance, Contact, ContactNumber, Loss, SweepMs, Table }
import random

pub fn at(east_cm: i32, north_cm: i32, east_cm_per_s: i16, north_cm_per_s: i16) -> Contact {
  Contact { east_cm, north_cm, east_cm_per_s, north_cm_per_s }
}

// For a test that only has to tell its contacts apart.
pub fn contact_at(east_cm: i32) -> Contact { at(east_cm, 7, -3, 5) }

pub const still = at(0, 0, 0, 0)
pub const eastbound = at(0, 0, 100, 0)

pub fn numbers_from(first: Int, count: Size, step: Int = 1) -> List<ContactNumber> {
  List.filled_by(count, i => ContactNumber(first + i * step))
}

// Inserts the same contact under each of the numbers.
pub fn hear(edit table: Table, numbers: [ContactNumber], contact: Contact = eastbound) {
  for number in numbers { _ = table.insert(number, contact) }
}

// Returns the numbers in the order that a visit gives them.
pub fn visit(table: Table) -> List<ContactNumber> {
  var visited = List<ContactNumber>()
  table.each((number, _) => visited.push(number))
  visited
}

// Returns all that a visit gives, in the order of the numbers.
pub fn contents(table: Table) -> List<(ContactNumber, Contact)> {
  var visited = List<(ContactNumber, Contact)>()
  table.each((number, contact) => visited.push((number, contact)))
  visited.sorted_by(((number, _)) => number)
}

pub data Report { number: ContactNumber, loss: Loss, contact: Contact }

pub fn silent(number: ContactNumber, contact: Contact) -> Report {
  Report { number, loss: :silent, contact }
}

// The reports are in the order that the closing made them.
pub data Closing { tally: radar.Tally, reports: List<Report> }

pub fn close(edit table: Table, length_ms: SweepMs = 2_500, allowance: Allowance = 2) -> Closing {
  var reports = List<Report>()
  tally = table.close_sweep(length_ms, allowance, (number, loss, contact) => {
    reports.push(Report { number, loss, contact })
  })

  Closing { tally, reports }
}

// Returns how many were heard, coasted and lost.
pub fn Closing.counts(self) -> (Int, Int, Int) { (@tally.heard, @tally.coasted, @tally.lost) }

// Returns the counts, and the reports in the order of their numbers.
pub fn Closing.outcome(self) -> ((Int, Int, Int), List<Report>) {
  (@counts(), @reports.sorted_by(report => report.number))
}

// Returns the numbers in the order that they were reported.
pub fn Closing.lost_numbers(self) -> List<ContactNumber> { @reports.map(report => report.number) }

pub fn draw_one<T: Copy>(edit rng: random.Rng, options: [T]) -> T {
  rng.choice(options) else panic("there's nothing to draw from")
}
