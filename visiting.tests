// Visits, and the order of a visit and of a closing's reports. How well that order spreads the
// contacts is tested in choosing.tests.
import ./checks/harbour { Harbour }
import ./checks/helpers { Closing, close, contact_at, contents, hear, numbers_from, still, visit }
import ./homes { numbers_at }
import ./radar { ContactNumber, Table }

test "a large table visits the contacts in its last spare slots" {
  capacity = each(65_536, 65_539)
  var table = Table(capacity)
  listed =
    numbers_at(capacity - 1, capacity, 255).map(number => (number, contact_at(i32.wrap(number))))
  for (number, contact) in listed { expect table.insert(number, contact) is none }
  expect contents(table) == listed.sorted_by(((number, _)) => number)
}

data Stopped {}

test "each stops at its closure's first failure" {
  var table = Table(10), calls = 0
  hear(edit table, [1, 2, 3])
  expect table.each((_, _) => {
    calls += 1
    fail Stopped {}
  }) fails Stopped {}

  expect calls == 1
}

fn table_of_a_hundred() -> Table {
  var table = Table(100)
  hear(edit table, numbers_from(1, 100), still)
  table
}

data StoppedAt { number: ContactNumber }

test "a visit that fails partway has the failure of that call" {
  table = table_of_a_hundred()
  third = visit(table)[2]
  var calls = 0
  expect table.each((number, _) => {
    calls += 1
    if calls == 3 { fail StoppedAt { number } }
  }) fails StoppedAt { number: third }

  expect calls == 3
}

test "a visit of an empty table never calls its closure" {
  expect visit(Table(each(1, 100, 100_000))).is_empty()
}

test "calls that move no entry leave the order of a visit as it was" {
  var table = table_of_a_hundred()
  before = visit(table)
  expect table.insert(5, contact_at(5)) == still
  edit sixth = table.get(6) else panic("the table has 1 to 100")
  sixth.east_cm = 6
  expect table.insert(101, still) fails :full
  expect table.remove(101) is none
  expect table.renumber(7, 7) succeeds
  expect table.renumber(7, 8) fails :taken
  expect visit(table) == before
}

test "a copy has the same order, and closing it doesn't touch the original" {
  var original = table_of_a_hundred(), copied = copy original
  order = visit(original)
  expect visit(copied) == order
  for _ in 0..2 { _ = close(edit copied, allowance: 0) }
  expect copied.size == 0 and visit(copied).is_empty()
  expect original.size == 100 and visit(original) == order
  expect close(edit original).counts() == (100, 0, 0)
}

type Call = insert | remove | renumber | close_sweep

// Otherwise a tracker that only ever made that one call would keep choosing the same slots.
test "each call that moves entries shuffles the contacts that it leaves alone" {
  var harbour = Harbour(100_000, 20)
  _ = close(edit harbour.table, allowance: 0)
  others = visit(harbour.table).filter(number => number != 1)
  match each(Call.all) {
    :insert => harbour.admit(1)
    :remove => harbour.remove([1])
    :renumber => harbour.renumber([1])
    :close_sweep => {
      hear(edit harbour.table, others)
      expect close(edit harbour.table, allowance: 0).lost_numbers() == [1]
    }
  }

  expect visit(harbour.table).filter(number => others.has(number)) != others
}

// Returns a visit, and the closing after it.
fn orders_after_some_calls() -> (List<ContactNumber>, Closing) {
  var table = Table(1_000)
  hear(edit table, numbers_from(1, 900), still)
  _ = close(edit table, allowance: 0)
  hear(edit table, numbers_from(2, 450, step: 2), still)
  table.renumber(2, 5_000)
  visited = visit(table)
  (visited, close(edit table, allowance: 0))
}

test "the same calls give the same visit and the same reports" {
  (visited, closed) = orders_after_some_calls()
  expect orders_after_some_calls() == (visited, closed)
  expect visited.sorted() == [1] + numbers_from(3, 898) + [5_000]
  expect closed.counts() == (450, 0, 450)
  expect closed.lost_numbers().sorted() == numbers_from(1, 450, step: 2)
}
