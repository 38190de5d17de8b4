fn step(cm_per_s: i16, length_ms: SweepMs) -> Int {
  Sweep { length_ms, allowance: 0 }.step_cm(cm_per_s)
}

test step {
  0, 60_000       => 0
  1, 499          => 0
  -1, 499         => 0
  1, 500          => 1
  -1, 500         => -1
  1, 2_500        => 3
  -3, 2_500       => -8
  32_767, 1       => 33
  32_767, 60_000  => 1_966_020
  -32_768, 60_000 => -1_966_080
}

const one_second = Sweep { length_ms: 1_000, allowance: 2 }

test "a contact may coast to any edge of the range, but not past it" {
  (edge, speed) = each((i32.max_value(), i16(1)), (i32.min_value(), i16(-1)))
  still = Contact { east_cm: 0, north_cm: 0, east_cm_per_s: 0, north_cm_per_s: 0 }
  eastward = Contact { ..still, east_cm: edge, east_cm_per_s: speed }
  northward = Contact { ..still, north_cm: edge, north_cm_per_s: speed }
  (near, at_edge) = each(
    (Contact { ..eastward, east_cm: edge - speed }, eastward),
    (Contact { ..northward, north_cm: edge - speed }, northward),
  )

  expect one_second.fate(near, age: 1) == :coasted(at_edge)
  expect one_second.fate(at_edge, age: 2) == :lost(:out_of_range)
}

test "being heard comes before silence, and silence before the range" {
  leaving = Contact { east_cm: i32.max_value(), north_cm: 0, east_cm_per_s: 1, north_cm_per_s: 0 }
  strict = Sweep { ..one_second, allowance: 0 }
  expect strict.fate(leaving, just_heard) == :heard
  expect strict.fate(leaving, age: 1) == :lost(:silent)
  expect one_second.fate(leaving, age: 3) == :lost(:silent)
}
