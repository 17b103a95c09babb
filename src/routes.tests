import ./records
import ./samples { id_of, names }

const ring = "floor 0\nsupply S\nvalve L R\njunction J\napartment A\npipe A J L S R A"

fn way_round(closed: [Str]) -> Text? {
  building = records.parse(ring)
  shut = closed.map(name => id_of(building, name))
  route = try shortest(building, [id_of(building, "A")], shut, building.ids_of(:supply))
  names(building, route)
}

test "the route takes the short way round a ring, and the long way if that's closed" {
  expect way_round([]) == "A R S"
  expect way_round(["R"]) == "A J L S"
  expect way_round(["R", "L"]) is none
}

fn way_from(names_of_starts: [Str]) -> Text? {
  building = records.parse(ring)
  starts = names_of_starts.map(name => id_of(building, name))
  names(building, try shortest(building, starts, [], building.ids_of(:supply)))
}

test "the route is from the nearest start, or in a tie the first" {
  expect way_from(["A", "L"]) == "L S"
  expect way_from(["A", "J"]) == "A R S" and way_from(["J", "A", "J"]) == "J L S"
  expect way_from([]) is none
}
