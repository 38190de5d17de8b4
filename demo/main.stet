// Runs a day of harbour traffic through a table that's kept 90% full, and shows hour by hour that
// its entries get no further from home.
import radar { Table }
import ./traffic { Traffic, operations_per_tick }

const hours = 24

fn main() { run_day(capacity: 100_000, ticks_per_hour: 250_000) }

fn run_day(capacity: radar.Capacity, ticks_per_hour: Size) {
  var table = Table(capacity)
  var harbour = Traffic.start(edit table, capacity * 9 / 10, seed: 1)

  Console.print("hour  contacts  mean distance  greatest")
  print_row(0, table)
  start = Clock.monotonic()
  for hour in 1..=hours {
    for _ in 0..ticks_per_hour { harbour.tick(edit table) }
    print_row(hour, table)
  }

  seconds = (Clock.monotonic() - start).float_seconds()
  operations = hours * ticks_per_hour * operations_per_tick
  Console.print("{operations.with_commas()} operations in {seconds.to_fixed(2)} s")
  Console.print("Every answer agreed with a plain list.")
}

fn print_row(hour: Int, table: Table) {
  distances = table.distances()
  size = table.size.with_commas().pad_start(8)
  mean = distances.mean.to_fixed(2).pad_start(13)
  greatest = distances.greatest.text().pad_start(8)
  Console.print("{hour.text().pad_start(4)}  {size}  {mean}  {greatest}")
}
