import ./records

test "water goes round a ring until both sides are closed" {
  ring = records.parse("floor 0\nsupply S\nvalve L R\napartment A\npipe S L A R S")
  expect flood(ring, [0], []) == [true, true, true, true]
  expect flood(ring, [0], [1]) == [true, false, true, true]
  expect flood(ring, [0], [1, 2]) == [true, false, false, false]
  expect flood(ring, [], []) == [false, false, false, false]
}
