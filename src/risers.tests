import random
import ./records
import ./samples

const three_floors = """
  floor 0
    supply S
    junction H
  floor 1
    junction A1
  floor 2
    junction A2
    apartment Top
  pipe S H
  pipe A2 Top

  """

fn found_in(text: Str) -> Text {
  building = records.parse(text)
  identify(building).summary(building)
}

test "pipes from floor to floor make one riser" {
  expect found_in(three_floors + "pipe A2 A1 H") == "Riser 1 (Floor 0 to Floor 2): H, A1, A2\n"
}

test "a riser goes on through its valves, and through tees on one floor" {
  expect found_in(
    three_floors.replace("junction A1", "junction A1\nvalve V W") + "pipe H V A1 W A2"
  ) == "Riser 1 (Floor 0 to Floor 2): H, V, A1, W, A2\n"
  expect found_in(three_floors.replace("junction A1", "junction A1 B1 C1") + "pipe H A1 B1 C1 A2")
    == "Riser 1 (Floor 0 to Floor 2): H, A1, B1, C1, A2\n"
}

test "a spur to an apartment upstairs doesn't take the riser's place" {
  text = three_floors.replace("junction A1", "junction A1\nvalve V\napartment Spur")
  expect found_in(text + "pipe H V Spur\npipe H A1 A2")
    == "Riser 1 (Floor 0 to Floor 2): H, A1, A2\nRiser 2 (Floor 0 to Floor 1)\n"
}

test "a riser may run from apartment to apartment" {
  expect found_in(
    "floor 0\nsupply S\napartment A\nfloor 1\napartment B\nfloor 2\napartment C\npipe S A B C"
  ) == "Riser 1 (Floor 0 to Floor 2): A, B, C\n"
}

test "a building with one floor has no risers" {
  expect found_in("floor 0\nsupply S\napartment A\npipe S A") == ""
}

test "no pipe is lost or added, and a riser never goes down" (seed: u32) {
  var rng = random.new(seed)
  building = samples.tangle(edit rng, 20, 1 + Int(seed % 4), Int(seed % 7))
  work = identify(building)
  var owners = Set<Owner>(), on_risers = Set<Size>()
  for id, point in work.points {
    expect point.shape is not :elbow or not point.beside.is_empty()
    for other in point.beside {
      expect work.points[other].level == point.level
      owners.add(work.owner_between(id, other))
    }
  }

  for riser in work.risers {
    expect work.bottom(riser) < work.top(riser)
    expect riser.stops.map(id => work.points[id].level).is_sorted()
    for id in riser.stops { expect on_risers.add(id) }
    for at in 1..riser.stops.size {
      owners.add(work.owner_between(riser.stops[at - 1], riser.stops[at]))
    }
  }

  owners.retain(owner => owner is :pipe(_))
  expect owners == Set.of(building.pipes.map(pipe => Owner.pipe(pipe)))
}
