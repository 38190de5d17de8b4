// Giving a contact a new number: worked cases, and then crowded tables beside a plain list.
import random
import ./checks/helpers { at, close, contents, draw_one, hear, numbers_from, silent }
import ./hashes
import ./homes { draw_crowd, draw_numbers, home_of, numbers_at }
import ./pair { Pair }
import ./radar { ContactNumber, Table, is_same }

test "a renumbered contact is only known by its new number, and still counts as heard" {
  ferry = at(1000, -500, 600, -3)
  var table = Table(10)
  _ = table.insert(7, ferry)
  expect table.renumber(7, 235_012_345) succeeds
  expect table.get(7) is none and table.misses(7) is none and table.size == 1
  expect contents(table) == [(235_012_345, ferry)]
  expect close(edit table).outcome() == ((1, 0, 0), [])
  expect table.get(235_012_345) == ferry and table.misses(235_012_345) == 0
}

// Contact 7 misses a sweep, and then becomes 8.
fn renumbered_after_a_miss() -> Table {
  var table = Table(10)
  _ = table.insert(7, at(1000, -500, 600, -3))
  for _ in 0..2 { _ = close(edit table) }
  expect table.renumber(7, 8) succeeds
  table
}

test "a renumbered contact keeps its misses, and is lost no later" {
  var table = renumbered_after_a_miss()
  expect table.get(8) == at(2500, -508, 600, -3) and table.misses(8) == 1
  expect close(edit table).outcome() == ((0, 1, 0), [])
  expect table.get(8) == at(4000, -516, 600, -3) and table.misses(8) == 2
  expect close(edit table).outcome() == ((0, 0, 1), [silent(8, at(4000, -516, 600, -3))])
}

test "the old number is free at once for another contact" {
  var table = renumbered_after_a_miss()
  expect table.insert(7, at(0, 900, 0, 0)) is none
  expect table.size == 2 and table.misses(7) == 0 and table.misses(8) == 1
  expect close(edit table, allowance: 1).outcome()
    == ((1, 0, 1), [silent(8, at(2500, -508, 600, -3))])
  expect table.get(7) == at(0, 900, 0, 0)
}

test "a refusal, or the same number, changes nothing and hears nothing" {
  var table = Table(10)
  _ = table.insert(1, at(1, 0, 0, 0))
  _ = table.insert(2, at(2, 0, 0, 0))
  _ = close(edit table)
  expect table.renumber(1, 2) fails :taken
  for new_number in [ContactNumber(4), 2, 3] { expect table.renumber(3, new_number) fails :unknown }
  expect table.renumber(1, 1) succeeds
  expect close(edit table).outcome() == ((0, 2, 0), [])
  expect table.get(1) == at(1, 0, 0, 0) and table.misses(1) == 1
  expect table.get(2) == at(2, 0, 0, 0) and table.misses(2) == 1
}

test "a table that holds its capacity can still renumber" {
  var table = Table(2)
  _ = table.insert(1, at(1, 0, 0, 0))
  _ = table.insert(2, at(2, 0, 0, 0))
  expect table.renumber(1, 4_294_967_295) succeeds
  expect table.renumber(2, 1) succeeds
  expect table.renumber(4_294_967_295, 0) succeeds
  expect table.get(0) == at(1, 0, 0, 0) and table.get(1) == at(2, 0, 0, 0)
  expect table.get(2) is none and table.get(4_294_967_295) is none
  expect table.insert(3, at(3, 0, 0, 0)) fails :full
}

test "every contact of a table that's 90% full is renumbered, and leaves no trace" {
  numbers = numbers_from(1, 90_000)
  var table = Table(100_000)
  hear(edit table, numbers)
  _ = close(edit table)
  hear(edit table, numbers.filter(number => number % 2 == 0))
  _ = close(edit table)

  for number in numbers { expect table.renumber(number, number + 1_000_000) succeeds }
  expect table.size == 90_000 and numbers.all(number => table.get(number) is none)

  new_numbers = numbers.map(number => number + 1_000_000)
  odds = new_numbers.filter(number => number % 2 == 1)
  evens = new_numbers.filter(number => number % 2 == 0)
  expect odds.all(number => table.get(number) == at(250, 0, 100, 0) and table.misses(number) == 1)
  expect evens.all(number => table.get(number) == at(0, 0, 100, 0) and table.misses(number) == 0)

  var fresh = Table(100_000)
  hear(edit fresh, new_numbers)
  expect table.distances() == fresh.distances()

  reports = odds.map(number => silent(number, at(250, 0, 100, 0)))
  expect close(edit table, allowance: 1).outcome() == ((0, 45_000, 45_000), reports)
}

test "a contact keeps its old number if the new one's home is too crowded" {
  capacity = each(256, 300, 100_000)
  crowd = numbers_at(each(0, capacity - 1), capacity, 256)
  outsider = numbers_at(if home_of(crowd[0], capacity) == 0 { 255 } else { 0 }, capacity, 1)[0]
  var pair = Pair(capacity)
  pair.fill(crowd[..255] + [outsider])
  for _ in 0..2 { pair.close_sweep(2_500, 2) }
  expect pair.renumber(outsider, crowd[255]) == :distance_overflow
  expect pair.renumber(outsider, crowd[0]) == :taken
  expect pair.table.misses(outsider) == 1
  pair.compare()
}

// Homes 10 and 11 take every slot within their reach. Home 9 is just before them, and home 12's
// contact is just after them, as far from home as it can be.
test "a renumbering can use the slot that its old number leaves, if that's within reach" {
  capacity = each(300, 100_000)
  var pair = Pair(capacity)
  for (home, count) in [(9, 1), (10, 100), (11, 156), (12, 1)] {
    pair.fill(numbers_at(home, capacity, count))
  }

  old_home = each(9, 10, 11, 12)
  new_home = each(8, 9, 10, 11, 12, 13)
  refusal =
    pair.renumber(numbers_at(old_home, capacity, 1)[0], numbers_at(new_home, capacity, 200)[199])
  is_crowded = match old_home {
    9 => 10 <= new_home <= 12
    12 => 9 <= new_home <= 11
    else => false
  }

  expect refusal == if is_crowded { :distance_overflow } else { none }
  pair.compare()
}

test "renumbering a contact to its own number doesn't even move it" {
  crowd = numbers_at(3, 300, 255)
  var pair = Pair(300)
  pair.fill(crowd)
  before = copy pair.table
  expect pair.renumber(crowd[0], crowd[0]) is none and is_same(pair.table, before)
}

// Insertions keep the stretch at its limit, so whether a new number fits depends on where the old
// one was. Some of the numbers have their homes anywhere in the table.
test "renumberings in a crowded table agree with a plain list" (seed: u32) {
  set_time_limit(120s)
  var rng = random.new(seed)
  capacity = draw_one(edit rng, [300, 400, hashes.homes_for_half + 3])
  numbers = draw_numbers(edit rng, capacity, 0, capacity)[..40]
    + draw_crowd(edit rng, capacity, [1, 4, 40, 80], [:start, :near_start, :end])
  var pair = Pair(capacity)
  for i, number in numbers[20..360] {
    pair.insert_drawn(edit rng, number)
    if i % 100 == 0 { pair.close_sweep(1, 100) }
  }

  for _ in 0..100 {
    _ = pair.renumber(draw_one(edit rng, numbers), draw_one(edit rng, numbers))
    pair.insert_drawn(edit rng, draw_one(edit rng, numbers))
  }

  pair.compare()
  pair.close_sweep(1, 1)
}
