// Closing a sweep: worked cases, and then drawn comparisons with a plain list. One contact's fate
// is tested in sweeps.tests, and the order of the reports in visiting.tests.
import random
import ./checks/helpers {
  Report, at, close, draw_one, eastbound, hear, numbers_from, silent, visit,
}
import ./homes { draw_crowd }
import ./pair { Pair, SmallCapacity }
import ./radar { Capacity, Table }

test "a contact that isn't heard again coasts for its allowance, and is then lost" {
  var table = Table(10)
  expect close(edit table).outcome() == ((0, 0, 0), [])
  _ = table.insert(7, at(1000, -500, 600, -3))
  expect close(edit table).outcome() == ((1, 0, 0), [])
  expect table.get(7) == at(1000, -500, 600, -3) and table.misses(7) == 0
  expect close(edit table).outcome() == ((0, 1, 0), [])
  expect table.get(7) == at(2500, -508, 600, -3) and table.misses(7) == 1
  expect close(edit table).outcome() == ((0, 1, 0), [])
  expect table.get(7) == at(4000, -516, 600, -3) and table.misses(7) == 2
  expect close(edit table).outcome() == ((0, 0, 1), [silent(7, at(4000, -516, 600, -3))])
  expect table.size == 0 and table.get(7) is none and table.misses(7) is none
}

test "a replacement hears a contact, but a lookup, a visit and a change in place don't" {
  var table = Table(10)
  hear(edit table, [1, 2])
  for _ in 0..3 { _ = close(edit table) }
  expect table.insert(1, at(480, 0, 90, 0)) == at(500, 0, 100, 0)
  expect table.get(2) == at(500, 0, 100, 0)
  expect visit(table).size == 2
  if edit table.get(2) is some(contact) { contact.east_cm = 9 }
  expect table.misses(1) == 0 and table.misses(2) == 2
  expect close(edit table).outcome() == ((1, 0, 1), [silent(2, at(9, 0, 100, 0))])
  expect table.get(1) == at(480, 0, 90, 0)
}

test "it's the step that's rounded away from zero, and not the position" {
  var table = Table(10)
  _ = table.insert(1, at(-10, 10, 1, -1))
  _ = close(edit table)
  _ = close(edit table, length_ms: 499)
  expect table.get(1) == at(-10, 10, 1, -1) and table.misses(1) == 1
  _ = close(edit table, length_ms: 500)
  expect table.get(1) == at(-9, 9, 1, -1) and table.misses(1) == 2
}

test "a contact that would coast out of range is reported unmoved" {
  first = at(2_147_482_647, 0, 400, 0)
  second = at(2_147_482_648, 0, 400, 0)
  third = at(5, -2_147_483_648, 400, -1)
  var table = Table(10)
  for i, contact in [first, second, third] { _ = table.insert(ContactNumber(i + 1), contact) }
  _ = close(edit table)

  var strict = copy table
  expect close(edit strict, allowance: 0).outcome()
    == ((0, 0, 3), [silent(1, first), silent(2, second), silent(3, third)])

  reports = [
    Report { number: 2, loss: :out_of_range, contact: second },
    Report { number: 3, loss: :out_of_range, contact: third },
  ]

  expect close(edit table).outcome() == ((0, 1, 2), copy reports[..])
  expect table.get(1) == at(2_147_483_647, 0, 400, 0)
}

test "a refused insertion hears nothing, and a lost contact's room is free at once" {
  var table = Table(2)
  hear(edit table, [1, 2])
  _ = close(edit table)
  hear(edit table, [1])
  expect table.insert(3, eastbound) fails :full
  expect table.misses(3) is none
  expect close(edit table, allowance: 0).outcome() == ((1, 0, 1), [silent(2, eastbound)])
  expect table.insert(3, eastbound) is none
}

test "a number that's removed and inserted again has none of its old misses" {
  var table = Table(10)
  hear(edit table, [1, 2])
  for _ in 0..3 { _ = close(edit table) }
  expect table.misses(1) == 2 and table.misses(2) == 2
  expect table.remove(1) == at(500, 0, 100, 0)
  expect table.insert(1, at(7, 0, 100, 0)) is none
  hear(edit table, [3])
  expect table.remove(3) is not none
  expect table.remove(2) is not none
  expect close(edit table).outcome() == ((1, 0, 0), [])
  expect table.size == 1 and table.misses(1) == 0
}

test "a still contact in the corner of the range is only lost by silence" {
  corner = at(2_147_483_647, -2_147_483_648, 0, 0)
  var table = Table(1)
  expect table.insert(0, corner) is none
  expect table.insert(1, eastbound) fails :full
  expect close(edit table, allowance: 1).outcome() == ((1, 0, 0), [])
  expect close(edit table, allowance: 1).outcome() == ((0, 1, 0), [])
  expect table.renumber(0, 4_294_967_295) succeeds
  expect close(edit table, allowance: 1).outcome() == ((0, 0, 1), [silent(4_294_967_295, corner)])
  expect table.insert(1, eastbound) is none
}

test "the fastest contact coasts through a hundred of the longest sweeps" {
  var table = Table(10)
  _ = table.insert(1, at(0, 0, 32_767, -32_768))
  _ = close(edit table)
  for _ in 0..5 { _ = close(edit table, 60_000, 100) }

  // An allowance may drop below the misses that a contact already has.
  var strict = copy table
  expect close(edit strict, 60_000, 3).outcome()
    == ((0, 0, 1), [silent(1, at(9_830_100, -9_830_400, 32_767, -32_768))])

  for _ in 5..100 { _ = close(edit table, 60_000, 100) }
  last = at(196_602_000, -196_608_000, 32_767, -32_768)
  expect table.get(1) == last and table.misses(1) == 100
  expect close(edit table, 60_000, 100).outcome() == ((0, 0, 1), [silent(1, last)])
}

test "a table that's 90% full loses half of its contacts, and then the rest" {
  odds = numbers_from(1, 45_000, step: 2)
  evens = odds.map(number => number + 1)
  passing = numbers_from(90_001, 5_000)
  var table = Table(100_000)
  hear(edit table, numbers_from(1, 90_000))
  _ = close(edit table)
  hear(edit table, evens)
  expect close(edit table).outcome() == ((45_000, 45_000, 0), [])

  hear(edit table, passing)
  for number in passing { expect table.remove(number) is not none }
  expect odds.all(number => table.misses(number) == 1)
  expect evens.all(number => table.misses(number) == 0)

  hear(edit table, evens)
  reports = odds.map(number => silent(number, at(250, 0, 100, 0)))
  expect close(edit table, allowance: 1).outcome() == ((45_000, 0, 45_000), reports)

  var fresh = Table(100_000)
  hear(edit fresh, evens)
  expect table.distances() == fresh.distances()

  expect close(edit table, allowance: 0).counts() == (0, 0, 45_000)
  expect table.size == 0 and evens.all(number => table.get(number) is none)
  expect table.distances() == Table(100_000).distances()
}

// Each sweep hears its own share of the numbers, from none to all, so that a closing can lose
// anything from one entry of a run to the whole table.
fn compare_over_sweeps(edit rng: random.Rng, capacity: Capacity, numbers: [ContactNumber]) {
  var pair = Pair(capacity)
  for sweep in 0..8 {
    tenths_heard = if sweep == 0 { 10 } else { rng.between(0, 10) }
    for number in numbers {
      if rng.below(10) < tenths_heard { pair.insert_drawn(edit rng, number) }
      other = draw_one(edit rng, numbers)
      match rng.below(20) {
        0 => pair.remove(other)
        1 => pair.change(other, i32(rng.between(-1_000, 1_000)))
        2 => _ = pair.renumber(number, other)
        else => pair.look_up(other)
      }
    }

    pair.close_sweep(rng.between(1, 20_000), rng.between(0, 3))
    pair.compare()
  }
}

test "closings of a small table agree with a plain list" (capacity: SmallCapacity, seed: u32) {
  var rng = random.new(seed)
  compare_over_sweeps(edit rng, capacity, List.filled_by(16, i => seed +% ContactNumber(i)))
}

test "closings of a crowded table agree with a plain list" (seed: u32) {
  set_time_limit(120s)
  var rng = random.new(seed)
  capacity = draw_one(edit rng, [320, hashes.homes_for_half + 3])
  crowd = draw_crowd(edit rng, capacity, [1, 4, 40, 200, 320], [:start, :end])
  compare_over_sweeps(edit rng, capacity, crowd)
}
