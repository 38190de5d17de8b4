// Helpers for the worked cases, which only use the table's public calls.
import ./radar { Contact, ContactNumber, Loss, Table }

pub data Report { number: ContactNumber, loss: Loss, contact: Contact }

pub fn at(east_cm: i32, north_cm: i32, east_cm_per_s: i16, north_cm_per_s: i16) -> Contact {
  Contact { east_cm, north_cm, east_cm_per_s, north_cm_per_s }
}

// Returns how many were heard, coasted and lost, and the reports in the order of their numbers.
pub fn close(
  edit table: Table,
  length_ms: radar.SweepMs = 2_500,
  allowance: radar.Allowance = 2,
) -> ((Int, Int, Int), List<Report>) {
  var reports = List<Report>()
  tally = table.close_sweep(length_ms, allowance, (number, loss, contact) => {
    reports.push(Report { number, loss, contact })
  })

  ((tally.heard, tally.coasted, tally.lost), reports.sorted_by(report => report.number))
}

pub fn silent(number: ContactNumber, contact: Contact) -> Report {
  Report { number, loss: :silent, contact }
}

pub fn hear(edit table: Table, numbers: [ContactNumber]) {
  for number in numbers { _ = table.insert(number, at(0, 0, 100, 0)) }
}
