test "every contact comes through all of the rounds" { expect time_rounds(200, 180) succeeds }

test "the capacity is optional, and has to be in range" {
  expect parse_capacity([]) == 100_000 and parse_capacity([50]) == 50
  expect parse_capacity([9]) is none and parse_capacity([none]) is none
}
