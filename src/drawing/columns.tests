import random
import ../records
import ../samples
import ./risers

const unit = Extent { left: 1, right: 1 }

fn columns_of(building: Building, sketch: Sketch) -> Columns {
  place(building, sketch, ties.prune(building, sketch), sketch.work.points.map(_ => unit), unit)
}

// The names on one floor, from left to right.
fn across(text: Str, level: Size) -> Text {
  building = records.parse(text)
  columns = columns_of(building, runs.sketch(risers.identify(building)))
  ids: List<Size> = List.filled_by(building.parts.size, id => id)
  samples.names(
    building,
    ids.filter(id => building.parts[id].level == level).sorted_by(id => columns.points[id]),
  )
}

test "branches go to both sides of a riser, with a cross-connection beyond them" {
  text = """
    floor 0
      supply S
      valve Main
      junction A0 B0
    floor 1
      junction A1 B1
      valve V1 V2 V3 Cross
      apartment 1 2 3
    pipe S Main A0 B0 B1 V3 3
    pipe A0 A1 V1 1
    pipe A1 V2 2
    pipe A1 Cross B1
    """
  expect across(text, 0) == "S Main A0 B0"
  expect across(text, 1) == "1 V1 A1 V2 2 Cross B1 V3 3"
}

test "a corridor is drawn from its supply, one apartment after another" {
  text = "floor 0\napartment 1 2 3\njunction J K\nsupply S\npipe S J K 3\npipe J 1\npipe K 2"
  expect across(text, 0) == "S J 1 K 2 3"
}

test "nothing shares a column, and a valve is between the ends of its run" (seed: u32) {
  var rng = random.new(seed)
  building = samples.tangle(edit rng, 25, 1 + Int(seed % 4), Int(seed % 9))
  sketch = runs.sketch(risers.identify(building))
  columns = columns_of(building, sketch)
  var taken = Set<(Size, Int)>()
  for riser in sketch.work.risers {
    column = columns.points[riser.stops[0]]
    for level in sketch.work.bottom(riser)..=sketch.work.top(riser) {
      expect taken.add((level, column))
    }

    for id in riser.stops { expect columns.points[id] == column }
  }

  for id, point in sketch.work.points {
    expect 0 < columns.points[id] < columns.width
    if sketch.riser_of[id] is none { expect taken.add((point.level, columns.points[id])) }
  }

  for run in sketch.runs {
    (from, to) = (columns.points[run.from], columns.points[run.to])
    expect from != to
    if run.valve is some(id) { expect min(from, to) < columns.points[id] < max(from, to) }
  }
}
