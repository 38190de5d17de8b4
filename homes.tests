// Makes up numbers whose homes are where a test wants them.
import random
import ./checks/helpers { draw_one }
import ./hashes { Hash }
import ./radar { Capacity, ContactNumber }

pub fn home_of(number: ContactNumber, capacity: Capacity) -> Size {
  hashes.home(hashes.of(number), capacity)
}

// A few numbers that have this home.
pub fn numbers_at(home: Int, capacity: Capacity, count: Int) -> List<ContactNumber> {
  first = (home << 32).ceil_div(capacity)
  found = List.filled_by(count, i => hashes.number_of(Hash(first + i)))
  expect found.all(number => home_of(number, capacity) == home)
  found
}

// Draws 400 numbers whose homes are in this stretch of the table.
pub fn draw_numbers(
  edit rng: random.Rng,
  capacity: Capacity,
  first_home: Int,
  width: Int,
) -> List<ContactNumber> {
  var numbers = List<ContactNumber>()
  while numbers.size < 400 {
    hash = rng.between((first_home << 32) / capacity, ((first_home + width) << 32) / capacity - 1)
    number = hashes.number_of(Hash(hash))
    if 0 <= home_of(number, capacity) - first_home < width { numbers.push(number) }
  }

  numbers
}

// Where a stretch of homes lies in its table.
pub type Position = start | near_start | end

// Draws a stretch with one of these widths and positions, and then its numbers. Generated steps are
// too few to make long runs or to overflow a distance, but a narrow stretch nearly always does.
pub fn draw_crowd(
  edit rng: random.Rng,
  capacity: Capacity,
  widths: [Int],
  positions: [Position],
) -> List<ContactNumber> {
  width = draw_one(edit rng, widths)
  first_home = match draw_one(edit rng, positions) {
    :start => 0
    :near_start => rng.between(0, 100)
    :end => capacity - width
  }

  draw_numbers(edit rng, capacity, first_home, width)
}
