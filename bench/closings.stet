// Times the closing of a sweep on a table that's 90% full, for each mix of fates.
import radar { Contact, ContactNumber, Table }
import random
import ./timing { median, parse_capacity }

// Each contact's fate is drawn by these chances in a hundred, and the rest are lost.
data Mix { name: Text, heard: Int, coasted: Int }

const mixes: List<Mix> = [
  Mix { name: "all heard", heard: 100, coasted: 0 },
  Mix { name: "all coasted", heard: 0, coasted: 100 },
  Mix { name: "all lost", heard: 0, coasted: 0 },
  Mix { name: "mostly heard", heard: 90, coasted: 8 },
  Mix { name: "a third each", heard: 34, coasted: 33 },
]

const rounds = 9
const length_ms = 2_500

// The closing's counts or its reports weren't those of the fates that were drawn.
data Disagreement {}

fn main() -> u8 {
  capacity = parse_capacity(Env.args().map(argument => argument.to_int())) else {
    Log.line("usage: closings [CAPACITY]")
    return 2
  }

  var rng = random.new(1)
  for mix in mixes {
    var times = List<Duration>()
    for _ in 0..rounds { times.push(time_closing(edit rng, capacity, mix)) }
    Console.print("{mix.name}: {median(times).micros()} us")
  }

  0
}

fn time_closing(edit rng: random.Rng, capacity: radar.Capacity, mix: Mix) -> Duration {
  draws = List.filled_by(capacity * 9 / 10, _ => u8(rng.below(100)))
  heard = draws.count(draw => draw < mix.heard)
  kept = draws.count(draw => draw < mix.heard + mix.coasted)

  // With an allowance of 1, a contact that was last heard two closings ago is lost in the next.
  var table = Table(capacity)
  for share in [100, mix.heard + mix.coasted] {
    insert_share(edit table, edit rng, draws, share)
    _ = table.close_sweep(length_ms, 1, (_, _, _) => {})
  }

  insert_share(edit table, edit rng, draws, mix.heard)
  var reported: ContactNumber = 0
  start = Clock.monotonic()
  tally = table.close_sweep(length_ms, 1, (number, _, _) => reported = reported +% (number +% 1))
  time = Clock.monotonic() - start

  if tally != radar.Tally { heard, coasted: kept - heard, lost: draws.size - kept } {
    fail Disagreement {}
  }

  for number, draw in draws {
    if draw >= mix.heard + mix.coasted { reported = reported -% ContactNumber(number + 1) }
  }

  if reported != 0 or table.size != kept { fail Disagreement {} }
  time
}

// Inserts each number whose draw is below the share.
fn insert_share(edit table: Table, edit rng: random.Rng, draws: [u8], share: Int) {
  for number, draw in draws {
    if draw >= share { continue }
    _ = table.insert(ContactNumber(number), Contact {
      east_cm: 0,
      north_cm: 0,
      east_cm_per_s: i16(rng.between(-1_500, 1_500)),
      north_cm_per_s: i16(rng.between(-1_500, 1_500)),
    })
  }
}
