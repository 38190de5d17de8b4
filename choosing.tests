// Trackers that only have time for some contacts, and choose them by their places in a visit or
// among a closing's reports. checks/choices.stet runs more of them, at full size.
import random
import ./checks/harbour { Harbour }
import ./checks/helpers { close, draw_one, hear, still, visit }
import ./radar { ContactNumber, Table }

// Draws `count` of `size` places: the first few, the last few, any at all, or every nth.
fn draw_places(edit rng: random.Rng, size: Int, count: Int) -> List<Int> {
  match rng.below(5) {
    0 => List.filled_by(count, i => i)
    1 => List.filled_by(count, i => size - count + i)
    2 => rng.sample(List.filled_by(size, i => i), count)
    else => {
      spacing = rng.between(1, size / count)
      latest = size - 1 - (count - 1) * spacing
      anywhere = rng.between(0, latest)
      first = draw_one(edit rng, [0, spacing - 1, anywhere, latest])
      List.filled_by(count, i => first + i * spacing)
    }
  }
}

fn at_places(numbers: [ContactNumber], places: [Int]) -> List<ContactNumber> {
  places.map(place => numbers[place])
}

// Random numbers have a mean distance of about 1.5 in a table that they fill to three quarters.
fn expect_spread(numbers: [ContactNumber]) {
  var table = Table(numbers.size * 4 / 3)
  expect hear(edit table, numbers) succeeds
  expect table.distances().mean < 5.0
}

// `each` can't remove, so a program with fixed memory collects the stale contacts in a buffer.
test "a tracker that drops the first thousand stale contacts of each visit is never refused" {
  var harbour = Harbour(100_000, 90_000), rng = random.new(1)
  for _ in 0..20 {
    var stale = List<ContactNumber>()
    for number in visit(harbour.table) {
      if stale.size < 1_000 and rng.below(50) == 0 { stale.push(number) }
    }

    harbour.turn_over(stale)
  }

  expect harbour.table.distances().mean < 5.5
}

// Random homes give a mean distance of 4.5, and seldom over 9 in a table as small as these.
test "choosing contacts by their places in a visit doesn't crowd a table" (seed: u32) {
  set_time_limit(120s)
  var rng = random.new(seed)
  capacity = rng.between(3_000, 6_000)
  var harbour = Harbour(capacity, capacity * 9 / 10, seed)
  places = draw_places(edit rng, harbour.table.size, rng.between(100, 1_000))
  for _ in 0..10 {
    chosen = at_places(visit(harbour.table), places)

    // They're spread out enough for a table of their own, and so are those that they leave behind.
    var smaller = Table(2 * chosen.size)
    for number in chosen { expect smaller.insert(number, still) is none }
    expect smaller.distances().mean < 4.5
    harbour.turn_over(chosen)
    expect harbour.table.distances().mean < 20.0
  }
}

// A program with fixed memory may only have room to deal with some of the reports.
test "the first thousand contacts that a closing reports don't crowd a table" {
  var harbour = Harbour(100_000, 90_000), remembered = Table(2_000)
  expect close(edit harbour.table, allowance: 0).reports.is_empty()
  reported = close(edit harbour.table, allowance: 0).lost_numbers()
  expect reported.size == 90_000
  for number in reported[..1_000] { expect remembered.insert(number, still) is none }
  expect remembered.distances().mean < 1.0
}

// What brings other contacts to the same places, from one round to the next.
type Turnover = new_table | renumbering | reinsertion

test "contacts that are kept from the same places of many visits spread like any others" (
  turnover: Turnover,
  seed: u32,
) {
  set_time_limit(120s)
  var rng = random.new(seed)
  capacity = rng.between(2, draw_one(edit rng, [10, 300]))
  size = rng.between(2, capacity)
  places = draw_places(edit rng, size, rng.between(1, min(size - 1, 10)))
  var harbour = Harbour(capacity, size, seed), kept = List<ContactNumber>()
  while kept.size < 1_000 {
    chosen = at_places(visit(harbour.table), places)
    kept.extend(chosen)
    match turnover {
      :new_table => harbour = Harbour(capacity, size, harbour.last_number)
      :renumbering => harbour.renumber(chosen)
      :reinsertion => harbour.turn_over(chosen)
    }
  }

  expect_spread(kept)
}

test "contacts that are kept from the same places of many closings spread like any others" (
  seed: u32,
) {
  set_time_limit(120s)
  var rng = random.new(seed)
  capacity = rng.between(4, draw_one(edit rng, [10, 300]))
  lost = rng.between(2, capacity / 2)
  places = draw_places(edit rng, lost, rng.between(1, min(lost - 1, 10)))
  var harbour = Harbour(capacity, lost, seed), kept = List<ContactNumber>()
  _ = close(edit harbour.table, allowance: 0)
  while kept.size < 1_000 {
    harbour.admit(lost)
    reported = close(edit harbour.table, allowance: 0).lost_numbers()
    kept.extend(at_places(reported, places))
  }

  expect_spread(kept)
}

// Nothing arrives here, but each removal moves the next contact of a run into the same slot.
test "contacts that are taken from the same places of an emptying table spread like any others" (
  seed: u32,
) {
  set_time_limit(120s)
  var rng = random.new(seed)
  capacity = rng.between(3_000, 4_000)
  places = draw_places(edit rng, capacity / 2, rng.between(2, 4))
  var harbour = Harbour(capacity, capacity * 9 / 10, seed), taken = List<ContactNumber>()
  while taken.size < 400 {
    chosen = at_places(visit(harbour.table), places)
    taken.extend(chosen)
    harbour.remove(chosen)
  }

  expect_spread(taken)
}
