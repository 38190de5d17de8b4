// A table whose contacts are numbered as they appear, for the checks of choosing by place.
import radar { Capacity, ContactNumber, Table }
import ./helpers { still }

pub data Harbour { table: Table, last_number: ContactNumber }

// Starts with `size` contacts, whose numbers follow `last_number`.
pub fn Harbour.new(capacity: Capacity, size: Int, last_number: ContactNumber = 0) -> Harbour {
  var harbour = Harbour { table: Table(capacity), last_number }
  harbour.admit(size)
  harbour
}

pub fn Harbour.admit(edit self, count: Int) {
  for _ in 0..count {
    number = @new_number()
    if @table.insert(number, still) is not none { panic("{number} was in the table already") }
  }
}

pub fn Harbour.remove(edit self, numbers: [ContactNumber]) {
  for number in numbers {
    if @table.remove(number) is none { panic("{number} wasn't in the table") }
  }
}

// These contacts leave, and as many new ones arrive.
pub fn Harbour.turn_over(edit self, numbers: [ContactNumber]) {
  @remove(numbers)
  @admit(numbers.size)
}

pub fn Harbour.renumber(edit self, numbers: [ContactNumber]) {
  for number in numbers { @table.renumber(number, @new_number()) }
}

// Numbers wrap, since a test may start them anywhere.
fn Harbour.new_number(edit self) -> ContactNumber {
  @last_number = @last_number +% 1
  @last_number
}
