test "every contact comes through all of the rounds" { expect time_rounds(200, 180) succeeds }

test "the capacity has to be at least 10" {
  expect usable_capacity([10]) == 10 and usable_capacity([9]) is none
}
