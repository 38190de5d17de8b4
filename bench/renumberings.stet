// Times renumbering every contact of a table that's 90% full, beside removing and inserting each.
import radar { Contact, ContactNumber, Table }
import ./timing { median }

// Every round gives out new numbers, and they mustn't run out.
type Capacity = Int where 10 <= it <= 400_000_000

const rounds = 9

// The table has lost this contact, or has mixed it up with another.
data Disagreement { number: ContactNumber }

data Times { renumbering: Duration, reinserting: Duration }

fn main() -> u8 {
  capacity = usable_capacity(Env.args().map(argument => argument.to_int())) else {
    Log.line("usage: renumberings [CAPACITY]")
    return 2
  }

  count = capacity * 9 / 10
  times = time_rounds(capacity, ContactNumber(count))
  Console.print("renumber: {times.renumbering.micros() * 1_000 / count} ns")
  Console.print("remove and insert: {times.reinserting.micros() * 1_000 / count} ns")
  0
}

fn usable_capacity(arguments: [Int?]) -> Capacity? {
  Capacity.of(try timing.parse_capacity(arguments))
}

// Two tables take turns to make the same changes. Returns the median round of each.
fn time_rounds(capacity: Capacity, count: ContactNumber) -> Times {
  var renumbered = Table(capacity)
  for number in 0..count { _ = renumbered.insert(number, first_seen_as(number)) }

  var reinserted = copy renumbered, renumbering = List<Duration>(), reinserting = List<Duration>()
  var first: ContactNumber = 0
  for _ in 0..rounds {
    start = Clock.monotonic()
    for number in first..first + count { renumbered.renumber(number, number + count) }
    middle = Clock.monotonic()
    for number in first..first + count {
      contact = reinserted.remove(number) else fail Disagreement { number }
      _ = reinserted.insert(number + count, contact)
    }

    reinserting.push(Clock.monotonic() - middle)
    renumbering.push(middle - start)
    first += count
  }

  for number in 0..count {
    if renumbered.get(first + number) != first_seen_as(number) { fail Disagreement { number } }
  }

  Times { renumbering: median(renumbering), reinserting: median(reinserting) }
}

fn first_seen_as(number: ContactNumber) -> Contact {
  Contact { east_cm: i32(number), north_cm: 0, east_cm_per_s: 0, north_cm_per_s: 0 }
}
