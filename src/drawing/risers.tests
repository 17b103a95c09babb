import random
import ../records
import ../samples

const three_floors = """
  floor 0
    supply S
    junction H
  floor 1
    junction A1
  floor 2
    junction A2
    apartment Top
  pipe S H
  pipe A2 Top

  """

fn found_in(text: Str) -> Text {
  building = records.parse(text)
  work = identify(building)
  summary(building, work.risers.map(riser => work.outline(riser)))
}

test "pipes from floor to floor make one riser" {
  expect found_in(three_floors + "pipe A2 A1 H") == "Riser 1 (Floor 0 to Floor 2): H, A1, A2\n"
}

test "a riser goes on through its valves, and through tees on one floor" {
  expect found_in(
    three_floors.replace("junction A1", "junction A1\nvalve V W") + "pipe H V A1 W A2"
  ) == "Riser 1 (Floor 0 to Floor 2): H, V, A1, W, A2\n"
  expect found_in(three_floors.replace("junction A1", "junction A1 B1 C1") + "pipe H A1 B1 C1 A2")
    == "Riser 1 (Floor 0 to Floor 2): H, A1, B1, C1, A2\n"
}

test "a spur to an apartment upstairs doesn't take the riser's place" {
  text = three_floors.replace("junction A1", "junction A1\nvalve V\napartment Spur")
  expect found_in(text + "pipe H V Spur\npipe H A1 A2")
    == "Riser 1 (Floor 0 to Floor 2): H, A1, A2\nRiser 2 (Floor 0 to Floor 1)\n"
}

test "a riser may run from apartment to apartment" {
  expect found_in(
    "floor 0\nsupply S\napartment A\nfloor 1\napartment B\nfloor 2\napartment C\npipe S A B C"
  ) == "Riser 1 (Floor 0 to Floor 2): A, B, C\n"
}

test "a building with one floor has no risers" {
  expect found_in("floor 0\nsupply S\napartment A\npipe S A") == ""
}

test "no pipe is lost or added, and a riser never goes down" (seed: u32) {
  var rng = random.new(seed)
  building = samples.tangle(edit rng, 20, 1 + Int(seed % 4), Int(seed % 7))
  work = identify(building)
  var owners = Set<Owner>(), on_risers = Set<Size>()
  for id, point in work.points {
    expect point.shape is not :elbow or not point.beside.is_empty()
    for other in point.beside {
      expect work.points[other].level == point.level
      owners.add(work.owner_between(id, other))
    }
  }

  for riser in work.risers {
    expect work.bottom(riser) < work.top(riser)
    expect riser.stops.map(id => work.points[id].level).is_sorted()
    for id in riser.stops { expect on_risers.add(id) }
    for at in 1..riser.stops.size {
      owners.add(work.owner_between(riser.stops[at - 1], riser.stops[at]))
    }
  }

  owners.retain(owner => owner is :pipe(_))
  expect owners == Set.of(building.pipes.map(pipe => Owner.pipe(pipe)))
}

// Two ways lead up from F, to L and to R.
const fork = """
  floor 0
    supply S
    junction F
  floor 1
    junction L R
    apartment A B
  pipe S F
  pipe L A
  pipe R B

  """

// The part that comes after F on its riser.
fn way_taken(text: Str) -> Text {
  (_, rest) = found_in(text).cut_text(": F, ")
  (rest else "").split_in(ascii_set(",\n")).first() else ""
}

test "a way's climb goes on along floors, but not after it has gone down" {
  text = fork + "pipe F L\npipe F R\n"
  expect way_taken(text + "junction K\nfloor 2\napartment C\npipe R K C") == "R"
  expect way_taken(text + "floor -1\njunction K\nfloor 2\napartment C\npipe R K C") == "L"
}

test "of ways that climb equally high, the riser is the shorter, and then the first listed" {
  expect way_taken(fork + "floor 2\njunction T\napartment C D\npipe F T C\npipe F L D\npipe F R")
    == "L"
  expect way_taken(fork + "pipe F R\npipe F L") == "R"

  with_valve = fork.replace("junction F", "junction F\nvalve V")
  expect way_taken(with_valve + "pipe F V R\npipe F L") == "V"
  expect way_taken(with_valve + "pipe F L\npipe F V R") == "L"
}

// The model follows each way outward from its junction, as the rule is worded. This gives the parts
// that it meets, up to the first that isn't a valve.
fn walk(building: Building, junction: Size, first: Size) -> List<Size> {
  var parts: List<Size> = [junction, first]
  while parts[parts.size - 2..] is [before, here] and building.parts[here].kind.is_valve() {
    parts.push(building.neighbors[here].first_where(id => id != before) else break)
  }

  parts
}

fn highest_from(building: Building, start: Size, heights: [Int]) -> Int {
  var reached = Set.of([start])
  for _ in building.parts {
    for id in reached.keys() {
      reached.extend(building.neighbors[id].filter(other => heights[other] >= heights[id]))
    }
  }

  reached.keys().map(id => heights[id]).max() else panic("the start is reached")
}

// The pipe by which the riser should leave this junction.
fn best_way(building: Building, junction: Size, heights: [Int]) -> Pipe? {
  ranked = building.neighbors[junction].filter_map(first => {
    parts = walk(building, junction, first)
    at = try parts.find_where(id => heights[id] != heights[junction])
    length = heights[parts[at]] - heights[junction]
    if length < 0 { return none }
    leads_on = building.neighbors[parts[parts.size - 1]].size > 1
    listed = try building.pipes.find(pipe_between(parts[at - 1], parts[at]))
    (not leads_on, -highest_from(building, parts[at], heights), length, listed, first)
  })

  pipe_between(junction, (try ranked.min()).4)
}

fn pipe_between(a: Size, b: Size) -> Pipe { Pipe { from: min(a, b), to: max(a, b) } }

test "at every junction, the riser follows the way that a plain model picks" (seed: u32) {
  var rng = random.new(seed)
  building = samples.tangle(edit rng, 30, 2 + Int(seed % 4), Int(seed % 13))
  work = identify(building)
  for step in [1, -1] {
    var taken = Map<Size, Owner>()
    for riser in work.risers {
      for at, id in riser.stops {
        if work.points[id].owner is :part(part) and riser.stops.get(at + step) is some(next) {
          taken[part] = work.owner_between(id, next)
        }
      }
    }

    heights = building.parts.map(part => part.level * step)
    for id, part in building.parts {
      if part.kind.is_valve() or building.neighbors[id].size < 2 { continue }
      if best_way(building, id, heights) is some(pipe) { expect taken.get(id) == Owner.pipe(pipe) }
    }
  }
}
