test "the capacity is optional, and has to be in range" {
  expect parse_capacity([]) == 100_000 and parse_capacity([50]) == 50
  expect parse_capacity([0]) is none and parse_capacity([none]) is none
}

test "the median is the middle time, whatever their order" { expect median([9s, 1ms, 2ms]) == 2ms }
