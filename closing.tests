// Worked cases, which only use the table's public calls.
import ./checks/helpers { Report, at, close, eastbound, hear, numbers_from, silent, visit }
import ./radar { Table }

test "a contact that isn't heard again coasts for its allowance, and is then lost" {
  var table = Table(10)
  expect close(edit table).outcome() == ((0, 0, 0), [])
  _ = table.insert(7, at(1000, -500, 600, -3))
  expect close(edit table).outcome() == ((1, 0, 0), [])
  expect table.get(7) == at(1000, -500, 600, -3) and table.misses(7) == 0
  expect close(edit table).outcome() == ((0, 1, 0), [])
  expect table.get(7) == at(2500, -508, 600, -3) and table.misses(7) == 1
  expect close(edit table).outcome() == ((0, 1, 0), [])
  expect table.get(7) == at(4000, -516, 600, -3) and table.misses(7) == 2
  expect close(edit table).outcome() == ((0, 0, 1), [silent(7, at(4000, -516, 600, -3))])
  expect table.size == 0 and table.get(7) is none and table.misses(7) is none
}

test "a replacement hears a contact, but a lookup, a visit and a change in place don't" {
  var table = Table(10)
  hear(edit table, [1, 2])
  for _ in 0..3 { _ = close(edit table) }
  expect table.insert(1, at(480, 0, 90, 0)) == at(500, 0, 100, 0)
  expect table.get(2) == at(500, 0, 100, 0)
  expect visit(table).size == 2
  if edit table.get(2) is some(contact) { contact.east_cm = 9 }
  expect table.misses(1) == 0 and table.misses(2) == 2
  expect close(edit table).outcome() == ((1, 0, 1), [silent(2, at(9, 0, 100, 0))])
  expect table.get(1) == at(480, 0, 90, 0)
}

test "it's the step that's rounded away from zero, and not the position" {
  var table = Table(10)
  _ = table.insert(1, at(-10, 10, 1, -1))
  _ = close(edit table)
  _ = close(edit table, length_ms: 499)
  expect table.get(1) == at(-10, 10, 1, -1) and table.misses(1) == 1
  _ = close(edit table, length_ms: 500)
  expect table.get(1) == at(-9, 9, 1, -1) and table.misses(1) == 2
}

test "a contact that would coast out of range is reported unmoved" {
  first = at(2_147_482_647, 0, 400, 0)
  second = at(2_147_482_648, 0, 400, 0)
  third = at(5, -2_147_483_648, 400, -1)
  var table = Table(10)
  for i, contact in [first, second, third] { _ = table.insert(ContactNumber(i + 1), contact) }
  _ = close(edit table)

  var strict = copy table
  expect close(edit strict, allowance: 0).outcome()
    == ((0, 0, 3), [silent(1, first), silent(2, second), silent(3, third)])

  reports = [
    Report { number: 2, loss: :out_of_range, contact: second },
    Report { number: 3, loss: :out_of_range, contact: third },
  ]

  expect close(edit table).outcome() == ((0, 1, 2), copy reports[..])
  expect table.get(1) == at(2_147_483_647, 0, 400, 0)
}

test "a refused insertion hears nothing, and a lost contact's room is free at once" {
  var table = Table(2)
  hear(edit table, [1, 2])
  _ = close(edit table)
  hear(edit table, [1])
  expect table.insert(3, eastbound) fails :full
  expect table.misses(3) is none
  expect close(edit table, allowance: 0).outcome() == ((1, 0, 1), [silent(2, eastbound)])
  expect table.insert(3, eastbound) is none
}

test "the fastest contact coasts through a hundred of the longest sweeps" {
  var table = Table(10)
  _ = table.insert(1, at(0, 0, 32_767, -32_768))
  _ = close(edit table)
  for _ in 0..5 { _ = close(edit table, 60_000, 100) }

  // An allowance may drop below the misses that a contact already has.
  var strict = copy table
  expect close(edit strict, 60_000, 3).outcome()
    == ((0, 0, 1), [silent(1, at(9_830_100, -9_830_400, 32_767, -32_768))])

  for _ in 5..100 { _ = close(edit table, 60_000, 100) }
  last = at(196_602_000, -196_608_000, 32_767, -32_768)
  expect table.get(1) == last and table.misses(1) == 100
  expect close(edit table, 60_000, 100).outcome() == ((0, 0, 1), [silent(1, last)])
}

test "a table that's 90% full loses half of its contacts, and then the rest" {
  odds = numbers_from(1, 45_000, step: 2)
  evens = odds.map(number => number + 1)
  passing = numbers_from(90_001, 5_000)
  var table = Table(100_000)
  hear(edit table, numbers_from(1, 90_000))
  _ = close(edit table)
  hear(edit table, evens)
  expect close(edit table).outcome() == ((45_000, 45_000, 0), [])

  hear(edit table, passing)
  for number in passing { expect table.remove(number) is not none }
  expect odds.all(number => table.misses(number) == 1)
  expect evens.all(number => table.misses(number) == 0)

  hear(edit table, evens)
  reports = odds.map(number => silent(number, at(250, 0, 100, 0)))
  expect close(edit table, allowance: 1).outcome() == ((45_000, 0, 45_000), reports)

  var fresh = Table(100_000)
  hear(edit fresh, evens)
  expect table.distances() == fresh.distances()

  expect close(edit table, allowance: 0).counts() == (0, 0, 45_000)
  expect table.size == 0 and evens.all(number => table.get(number) is none)
  expect table.distances() == Table(100_000).distances()
}
