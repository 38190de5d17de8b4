// Runs trackers that choose contacts by their places in a visit or among a closing's reports, at
// full size and for thousands of sweeps. No call may be refused, and no table may end up crowded.
import radar { Table }
import random
import ./harbour { Harbour }
import ./helpers { close, hear, numbers_from, visit }

type End = first | last
type Change = renumber | reinsert

fn main() -> u8 {
  var verdicts: List<Bool> = [
    check("first ten of each visit", 1.0, () => keep_from_visits()),
    check("first ten reports", 8.0, () => keep_from_reports(:first, 10)),
    check("last ten reports", 8.0, () => keep_from_reports(:last, 10)),
    check("first report", 1.0, () => keep_from_reports(:first, 1)),
    check("first of each new table", 1.0, () => keep_from_new_tables()),
    check("every 147th renumbered", 8.0, () => change_every_nth(:renumber, 100_000, 147, 1_000)),
    check("every 147th reinserted", 8.0, () => change_every_nth(:reinsert, 100_000, 147, 1_000)),
    check("every 237th renumbered", 8.0, () => change_every_nth(:renumber, 100_000, 237, 1_000)),
    check("every 1,000th", 8.0, () => change_every_nth(:renumber, 100_000, 1_000, 3_000)),
    check("every 100th of 110,000", 8.0, () => change_every_nth(:renumber, 110_000, 100, 2_000)),
    check("every 500th of 131,072", 8.0, () => change_every_nth(:renumber, 131_072, 500, 2_000)),
  ]

  // Which spacings would do harm depends on the capacity, so both are drawn.
  var rng = random.new(1)
  for _ in 0..12 {
    capacity = rng.between(50_000, 150_000)
    spacing = rng.between(2, 500)
    verdicts.push(check("one in {spacing} of {capacity}", 8.0, () => {
      change_every_nth(:renumber, capacity, spacing, 500)
    }))
  }

  if verdicts.has(false) { 1 } else { 0 }
}

// Whether the tracker runs to its end, and gives a mean distance that's under the limit.
fn check<E: Shown>(name: Str, limit: F64, track: fn() -> F64 fails E) -> Bool {
  mean = track() catch refusal {
    Console.print("{name}: refused, since {refusal}")
    return false
  }

  Console.print("{name}: a mean distance of {mean.to_fixed(2)}, where the limit is {limit}")
  mean < limit
}

fn keep_from_visits() -> F64 {
  var table = Table(100_000), kept = Table(100_000)
  for sweep in 0..1_000 {
    hear(edit table, numbers_from(8_000 * sweep, 80_000))
    _ = close(edit table, allowance: 0)
    hear(edit kept, visit(table)[..10])
  }

  kept.distances().mean
}

fn keep_from_reports(end: End, count: Size) -> F64 {
  var table = Table(1_000), kept = Table(100_000)
  for sweep in 0..9_000 {
    hear(edit table, numbers_from(80 * sweep, 800))
    reported = close(edit table, allowance: 0).lost_numbers()
    if reported.size != if sweep == 0 { 0 } else { 80 } { panic("sweep {sweep} lost {reported}") }
    hear(edit kept, match end {
      :first => reported.first_items(count)
      :last => reported.last_items(count)
    })
  }

  if kept.size != 8_999 * count { panic("{kept.size} were kept") }
  kept.distances().mean
}

fn keep_from_new_tables() -> F64 {
  var kept = Table(100_000)
  for batch in 0..9_000 {
    var table = Table(1_000)
    hear(edit table, numbers_from(900 * batch, 900))
    hear(edit kept, visit(table)[..1])
  }

  if kept.size != 9_000 { panic("{kept.size} were kept") }
  kept.distances().mean
}

// Returns the worst mean distance that any round leaves.
fn change_every_nth(change: Change, capacity: radar.Capacity, spacing: Int, rounds: Int) -> F64 {
  size = capacity * 9 / 10
  var harbour = Harbour(capacity, size), worst = 0.0
  for _ in 0..rounds {
    visited = visit(harbour.table)
    for place in spacing - 1..visited.size by spacing {
      match change {
        :renumber => harbour.renumber([visited[place]])
        :reinsert => harbour.turn_over([visited[place]])
      }
    }

    if harbour.table.size != size { panic("a round left {harbour.table.size} contacts") }
    worst = max(worst, harbour.table.distances().mean)
  }

  if harbour.last_number != size + rounds * (size / spacing) {
    panic("the last number was {harbour.last_number}")
  }

  worst
}
