// Times a day of lookups, insertions, removals and visits. Its sweeps only pace the traffic, and
// none is closed. What it prints doesn't depend on where the table keeps its contacts, so two
// builds have to print the same. The time goes to the log.
import radar { ContactNumber }
import ./tracker { Tracker }
import ./waters { Waters, max_sweeps }

const sweeps_between_visits = 10

// Events are drawn this many at a time, so that the clock can leave the drawing out.
const batch_size = 2_000

data Load { capacity: radar.Capacity, sweeps: Size, number_step: ContactNumber }

data Outcome { operations: Int, visits: Int, checksum: u64, table_time: Duration }

fn main() -> u8 {
  load = parse_load(Env.args().map(argument => argument.to_int())) else {
    Log.line("usage: operations [CAPACITY SWEEPS NUMBER_STEP]")
    Log.line("The capacity has to be at least 10, and the step mustn't make a number repeat.")
    return 2
  }

  Outcome { operations, visits, checksum, table_time } = run(load)
  Console.print("{operations.with_commas()} operations and {visits.with_commas()} contacts visited")
  Console.print("checksum {checksum.hex(16)}")
  Log.line("{table_time.ms()} ms in the table")
  0
}

fn parse_load(arguments: [Int?]) -> Load? {
  load = match arguments {
    [] => Load { capacity: 100_000, sweeps: 1_000, number_step: 1 }
    [some(capacity), some(sweeps), some(step)] if capacity >= 10 => Load {
      capacity: try radar.Capacity.of(capacity),
      sweeps: try Size.of(sweeps),
      number_step: try ContactNumber.of(step),
    }

    else => return none
  }

  if load.sweeps <= max_sweeps(load.capacity / 10, load.number_step) { load } else { none }
}

fn run(load: Load) -> Outcome {
  var waters = Waters(load.capacity / 10, load.number_step), tracker = Tracker(load.capacity)
  var events = waters.first_arrivals(), operations = 0, table_time = 0s
  tracker.handle(events)

  for sweep in 1..=load.sweeps {
    waters.start_sweep()
    while not waters.is_sweep_over() {
      waters.draw(edit events, batch_size)
      start = Clock.monotonic()
      tracker.handle(events)
      table_time += Clock.monotonic() - start
      operations += events.size
    }

    if sweep % sweeps_between_visits == 0 {
      start = Clock.monotonic()
      tracker.visit_all()
      table_time += Clock.monotonic() - start
    }
  }

  Outcome { operations, visits: tracker.visits, checksum: tracker.checksum, table_time }
}
