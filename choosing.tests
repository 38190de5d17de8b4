// Trackers that only have time for some contacts, and choose them by their places in a visit or
// among a closing's reports. These only use the table's public calls.
import random
import ./checks/helpers { Closing, close, hear, numbers_from, still, visit }
import ./radar { Capacity, ContactNumber, Table }

// A table whose contacts are numbered as they appear.
type Tracker { table: Table, next: ContactNumber }

fn Tracker.new(capacity: Capacity, size: Int, first: ContactNumber) -> Tracker {
  var tracker = Tracker { table: Table(capacity), next: first }
  tracker.admit(size)
  tracker
}

fn Tracker.new_number(edit self) -> ContactNumber {
  @next = @next +% 1
  @next
}

fn Tracker.admit(edit self, count: Int) {
  for _ in 0..count { hear(edit @table, [@new_number()]) }
}

fn Tracker.renumber(edit self, numbers: [ContactNumber]) {
  for number in numbers { expect @table.renumber(number, @new_number()) succeeds }
}

fn Tracker.remove(edit self, numbers: [ContactNumber]) {
  for number in numbers { expect @table.remove(number) is not none }
}

// Some of this many places: the first few, the last few, every nth, or any at all.
fn draw_places(edit rng: random.Rng, size: Int, count: Int) -> List<Int> {
  spacing = rng.between(1, size / count)
  match rng.below(4) {
    0 => List.filled_by(count, i => i)
    1 => List.filled_by(count, i => size - count + i)
    2 => List.filled_by(count, i => (i + 1) * spacing - 1)
    else => rng.sample(List.filled_by(size, i => i), count)
  }
}

// Random numbers have a mean distance of about 1.5 in a table that they fill to three quarters.
fn expect_spread(numbers: [ContactNumber]) {
  var table = Table(numbers.size * 4 / 3)
  expect hear(edit table, numbers) succeeds
  expect table.distances().mean < 5.0
}

// What brings other contacts to the same places, from one round to the next.
type Turnover = new_table | renumbering | reinsertion

test "contacts that are kept from the same places of many visits spread like any others" (
  turnover: Turnover,
  seed: u32,
) {
  set_time_limit(120s)
  var rng = random.new(seed)
  capacity = rng.between(2, [10, 300][rng.below(2)])
  size = rng.between(2, capacity)
  places = draw_places(edit rng, size, rng.between(1, min(size - 1, 10)))
  var tracker = Tracker(capacity, size, seed), kept = List<ContactNumber>()
  while kept.size < 1_000 {
    visited = visit(tracker.table)
    chosen = places.map(place => visited[place])
    kept.extend(chosen)
    match turnover {
      :new_table => tracker = Tracker(capacity, size, tracker.next)
      :renumbering => tracker.renumber(chosen)
      :reinsertion => {
        tracker.remove(chosen)
        tracker.admit(chosen.size)
      }
    }
  }

  expect_spread(kept)
}

test "contacts that are kept from the same places of many closings spread like any others" (
  seed: u32,
) {
  set_time_limit(120s)
  var rng = random.new(seed)
  capacity = rng.between(4, [10, 300][rng.below(2)])
  lost = rng.between(2, capacity / 2)
  places = draw_places(edit rng, lost, rng.between(1, min(lost - 1, 10)))
  var tracker = Tracker(capacity, lost, seed), kept = List<ContactNumber>()
  _ = close(edit tracker.table, allowance: 0)
  while kept.size < 1_000 {
    tracker.admit(lost)
    reported = close(edit tracker.table, allowance: 0).lost_numbers()
    kept.extend(places.map(place => reported[place]))
  }

  expect_spread(kept)
}

// Nothing arrives here, but each removal moves the next contact of a run into the same slot.
test "contacts that are taken from the same places of an emptying table spread like any others" (
  seed: u32,
) {
  set_time_limit(120s)
  var rng = random.new(seed)
  capacity = rng.between(3_000, 4_000)
  places = draw_places(edit rng, capacity / 2, rng.between(2, 4))
  var tracker = Tracker(capacity, capacity * 9 / 10, seed), taken = List<ContactNumber>()
  while taken.size < 400 {
    visited = visit(tracker.table)
    chosen = places.map(place => visited[place])
    taken.extend(chosen)
    tracker.remove(chosen)
  }

  expect_spread(taken)
}

type Call = insert | remove | renumber | close_sweep

// Otherwise a tracker that only ever made that one call would keep choosing the same slots.
test "each call that moves entries shuffles the contacts that it leaves alone" {
  var tracker = Tracker(100_000, 20, 0)
  _ = close(edit tracker.table, allowance: 0)
  others = visit(tracker.table).filter(number => number != 1)
  match each(Call.all) {
    :insert => tracker.admit(1)
    :remove => tracker.remove([1])
    :renumber => tracker.renumber([1])
    :close_sweep => {
      hear(edit tracker.table, others)
      expect close(edit tracker.table, allowance: 0).lost_numbers() == [1]
    }
  }

  expect visit(tracker.table).filter(number => others.has(number)) != others
}

// Returns a visit, and the closing after it.
fn orders_after_some_calls() -> (List<ContactNumber>, Closing) {
  var table = Table(1_000)
  hear(edit table, numbers_from(1, 900), still)
  _ = close(edit table, allowance: 0)
  hear(edit table, numbers_from(2, 450, step: 2), still)
  table.renumber(2, 5_000)
  visited = visit(table)
  (visited, close(edit table, allowance: 0))
}

test "the same calls give the same visit and the same reports" {
  (visited, closed) = orders_after_some_calls()
  expect orders_after_some_calls() == (visited, closed)
  expect visited.sorted() == [1] + numbers_from(3, 898) + [5_000]
  expect closed.counts() == (450, 0, 450)
  expect closed.lost_numbers().sorted() == numbers_from(1, 450, step: 2)
}
