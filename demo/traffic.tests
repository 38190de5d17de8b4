test "traffic notices a table that has lost a contact" {
  var table = Table(10)
  var harbour = Traffic.start(edit table, 1, seed: 1)
  _ = table.remove(1)
  expect harbour.tick(edit table) fails Disagreement { number: 1 }
}
