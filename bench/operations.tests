test "a short day has 13 operations a sweep for every ten slots" {
  outcome = run(Load { capacity: 200, sweeps: 20, number_step: 1 })
  expect outcome.operations == 20 * 260 and outcome.visits == 2 * 180
}

test "a load is three numbers, or none for the full day" {
  expect parse_load([])?.capacity == 100_000
  expect parse_load([50, 2, 7]) == Load { capacity: 50, sweeps: 2, number_step: 7 }
  expect parse_load([9, 2, 7]) is none and parse_load([50, none, 7]) is none
}

test "a load whose numbers would come round again is refused" {
  (sweeps, step) = each((200, 4_096), (10, 65_536), (10, 0))
  expect parse_load([100_000, sweeps, step]) is none
}

type SmallCapacity = Int where 10 <= it <= 100
type FewSweeps = Int where 0 <= it <= 30
type Shift = Int where 20 <= it <= 31

// The more zeros a step ends with, the sooner its numbers wrap.
test "no load that's accepted blames the table" (
  capacity: SmallCapacity,
  sweeps: FewSweeps,
  step: ContactNumber,
  shift: Shift,
) {
  if parse_load([capacity, sweeps, Int(step <<% shift)]) is some(load) {
    expect run(load).operations == sweeps * 13 * (capacity / 10)
  }

  expect parse_load([capacity, sweeps, Int((step | 1) <<% 20)]) is not none
}
