// Visits, and the order of a visit and of a closing's reports. How well that order spreads the
// contacts is tested in choosing.tests.
import ./checks/harbour { Harbour }
import ./checks/helpers { Closing, close, contact_at, contents, hear, numbers_from, still, visit }
import ./checks/homes { numbers_at }
import ./radar { ContactNumber, Table }

test "a large table visits the contacts in its last spare slots" {
  capacity = each(65_536, 65_539)
  var table = Table(capacity)
  listed =
    numbers_at(capacity - 1, capacity, 255).map(number => (number, contact_at(i32.wrap(number))))
  for (number, contact) in listed { expect table.insert(number, contact) is none }
  expect contents(table) == listed.sorted_by(((number, _)) => number)
}

data Stopped {}

test "each stops at its closure's first failure" {
  var table = Table(10), calls = 0
  hear(edit table, [1, 2, 3])
  expect table.each((_, _) => {
    calls += 1
    fail Stopped {}
  }) fails Stopped {}

  expect calls == 1
}

type Call = insert | remove | renumber | close_sweep

// Otherwise a tracker that only ever made that one call would keep choosing the same slots.
test "each call that moves entries shuffles the contacts that it leaves alone" {
  var harbour = Harbour(100_000, 20)
  _ = close(edit harbour.table, allowance: 0)
  others = visit(harbour.table).filter(number => number != 1)
  match each(Call.all) {
    :insert => harbour.admit(1)
    :remove => harbour.remove([1])
    :renumber => harbour.renumber([1])
    :close_sweep => {
      hear(edit harbour.table, others)
      expect close(edit harbour.table, allowance: 0).lost_numbers() == [1]
    }
  }

  expect visit(harbour.table).filter(number => others.has(number)) != others
}

// Returns a visit, and the closing after it.
fn orders_after_some_calls() -> (List<ContactNumber>, Closing) {
  var table = Table(1_000)
  hear(edit table, numbers_from(1, 900), still)
  _ = close(edit table, allowance: 0)
  hear(edit table, numbers_from(2, 450, step: 2), still)
  table.renumber(2, 5_000)
  visited = visit(table)
  (visited, close(edit table, allowance: 0))
}

test "the same calls give the same visit and the same reports" {
  (visited, closed) = orders_after_some_calls()
  expect orders_after_some_calls() == (visited, closed)
  expect visited.sorted() == [1] + numbers_from(3, 898) + [5_000]
  expect closed.counts() == (450, 0, 450)
  expect closed.lost_numbers().sorted() == numbers_from(1, 450, step: 2)
}
