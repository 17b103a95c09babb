// Turns a building into the places of symbols and straight lines on a page.
//
// Start here to read this folder. Its modules are stages, which this one runs in this order:
//
// 1. `risers` sorts the pipes into risers and lines along the floors, which make a Pipework. It
//    asks `forks` which way a riser follows where there are several.
// 2. `ordering` decides which riser is to the left of which, on the floors that they share.
// 3. `runs` divides the lines along the floors into level runs, which make a Sketch.
// 4. `ties` prunes each floor of the sketch down to a few cores, and finds its loops.
// 5. `columns` puts those cores in order, and gives every point its x.
// 6. `rows` uses the columns and the loops to give each run a depth below its ceiling.
// 7. `floors` makes each floor tall enough for those depths, which gives every point its y.
// 8. This module joins the points by lines, and numbers the risers.
import unicode
import ../building { Building }
import ./columns { Extent }
import ./floors { Band, Mark }
import ./ordering
import ./risers { Outline, Owner, Pipework, Point }
import ./rows { Rows }
import ./runs { Sketch }
import ./ties

// Names are set in a fixed-width font, so that the room they need is known.
pub const name_size = 11
pub const junction_name_size = 9
pub const valve_radius = 10
pub const box_height = 24
pub const riser_label_width = 64

pub data Spot { x: Int, y: Int }

// A level line from left to right, or an upright one from top to bottom. `hops` are where a level
// one goes over an upright one without joining it.
pub data Line { from: Spot, to: Spot, owner: Owner, hops: List<Int> = [] }

pub data Symbol { at: Spot, is_on_riser: Bool }

// A dot where three or four lines join.
pub data Tee { at: Spot, owner: Owner }

pub data LabeledRiser { label: Spot, outline: Outline }

pub data Layout {
  width: Int,
  bands: List<Band>,      // For each level.
  symbols: List<Symbol>,  // For each part.
  lines: List<Line>,
  tees: List<Tee>,
  risers: List<LabeledRiser>,  // In the order of their numbers.
}

pub fn text_width(text: Str, font_size: Int) -> Int {
  (unicode.display_width(text) * font_size * 61).ceil_div(100)
}

// The width of an apartment's or a supply's box.
pub fn box_width(name: Str) -> Int { max(text_width(name, name_size) + 20, 44) }

pub fn Layout.new(building: Building) -> Layout {
  draw_up(building, ordering.arrange(risers.identify(building)))
}

// The stages that follow once the risers are in order.
fn draw_up(building: Building, take work: Pipework) -> Layout {
  // Each part is inside the band of its own floor, clear of the edges, and the bands are in order.
  claim result.bands.size == building.floors.size and floors.are_stacked(result.bands)
  claim result.symbols.size == building.parts.size
  claim every id, part in building.parts {
    band = result.bands[part.level]
    band.top + box_height < result.symbols[id].at.y < band.bottom - box_height
  }

  // The risers are numbered from the left, and within a column from the bottom.
  claim every at, riser in result.risers {
    every earlier in result.risers[..at] {
      earlier.label.x < riser.label.x
        or (earlier.label.x == riser.label.x and earlier.label.y >= riser.label.y)
    }
  }

  sketch = runs.sketch(work)
  riser_extent = Extent { left: riser_label_width / 2 + 2, right: riser_label_width / 2 + 2 }
  extents = sketch.work.points.map(point => extent_of(building, point))
  pruned = ties.prune(building, sketch)
  across = columns.place(building, sketch, pruned, extents, riser_extent)
  down = rows.place(sketch, pruned.loops, across.points)
  joints = find_joints(sketch, down)

  part_marks = List.filled_by(building.parts.size, id => Mark {
    level: building.parts[id].level,
    depth: joints[id].symbol_depth(),
  })

  run_marks = List.filled_by(sketch.runs.size, at => Mark {
    level: sketch.level_of(sketch.runs[at]),
    depth: down.runs[at],
  })

  bands = floors.stack(building.floors.size, part_marks + run_marks)
  symbols = List.filled_by(building.parts.size, id => Symbol {
    at: Spot { x: across.points[id], y: part_marks[id].y(bands) },
    is_on_riser: sketch.riser_of[id] is not none,
  })

  grid = Grid { sketch, xs: across.points, joints, bands }
  uprights = grid.upright_lines()
  Layout {
    width: across.width,
    bands,
    symbols,
    lines: uprights + grid.level_lines(down).map(line => with_hops(line, uprights)),
    tees: grid.tees(),
    risers: grid.number_risers(),
  }
}

fn extent_of(building: Building, point: Point) -> Extent {
  name: Str = if point.owner is :part(id) { building.parts[id].name } else { "" }
  match point.shape {
    :terminal => both_sides(box_width(name) / 2 + 8)
    :junction => Extent { left: 12, right: text_width(name, junction_name_size) + 12 }
    :tap | :elbow => both_sides(12)

    // An upright valve has its name beside it, and a level one has it above.
    :valve if point.beside.is_empty() => Extent {
      left: 20,
      right: max(text_width(name, name_size), 28) + 26,
    }
    :valve => both_sides(max(text_width(name, name_size) / 2 + 4, 20))
  }
}

fn both_sides(room: Int) -> Extent { Extent { left: room, right: room } }

// Where lines meet a point. `depths` has one for each of its runs, from the top down, or else the
// point's own. A point whose runs are in different lanes is drawn as an upright bar between them.
data Joint {
  depths: List<Size> = [],
  has_runs: Bool = true,
  goes_up: Bool = false,
  goes_down: Bool = false,
}

fn find_joints(sketch: Sketch, down: Rows) -> List<Joint> {
  var joints = List.filled(sketch.work.points.size, Joint {})
  for id, depth in down.points { joints[id] = Joint { depths: [depth], has_runs: false } }
  for index, run in sketch.runs {
    joints[run.from].depths.push(down.runs[index])
    joints[run.to].depths.push(down.runs[index])
    if run.valve is some(id) { joints[id].depths.push(down.runs[index]) }
  }

  for riser in sketch.work.risers {
    for at in 1..riser.stops.size {
      joints[riser.stops[at - 1]].goes_up = true
      joints[riser.stops[at]].goes_down = true
    }
  }

  for edit joint in joints { joint.depths.sort() }
  joints
}

fn Joint.highest(self) -> Size { @depths[0] }

fn Joint.lowest(self) -> Size { @depths[@depths.size - 1] }

fn Joint.tee_depths(self) -> List<Size> {
  if not @has_runs { return [] }
  Set.of(@depths)
    .filter(depth => {
      uprights = Int(@goes_up or depth > @highest()) + Int(@goes_down or depth < @lowest())
      uprights + @depths.count(other => other == depth) >= 3
    })
    .keys()
}

fn Joint.symbol_depth(self) -> Size { @tee_depths().last() else @lowest() }

data Grid { sketch: Sketch, xs: List<Int>, joints: List<Joint>, bands: List<Band> }

fn Grid.spot(self, id: Size, depth: Size) -> Spot {
  Spot { x: @xs[id], y: Mark { level: @sketch.work.points[id].level, depth }.y(@bands) }
}

fn Grid.upright_lines(self) -> List<Line> {
  var lines = List<Line>()
  for id, joint in @joints {
    if joint.highest() == joint.lowest() { continue }
    owner = @sketch.work.points[id].owner
    lines.push(Line { from: @spot(id, joint.highest()), to: @spot(id, joint.lowest()), owner })
  }

  for riser in @sketch.work.risers {
    for at in 1..riser.stops.size {
      (lower, upper) = (riser.stops[at - 1], riser.stops[at])
      lines.push(Line {
        from: @spot(upper, @joints[upper].lowest()),
        to: @spot(lower, @joints[lower].highest()),
        owner: @sketch.work.owner_between(lower, upper),
      })
    }
  }

  lines
}

// A run with a valve is two lines, since one side may be dry while the other isn't.
fn Grid.level_lines(self, down: Rows) -> List<Line> {
  var lines = List<Line>()
  for index, run in @sketch.runs {
    var ids: List<Size> = [run.from, run.to]
    if run.valve is some(valve) { ids.push(valve) }
    ids.sort_by(id => @xs[id])
    for at in 1..ids.size {
      lines.push(Line {
        from: @spot(ids[at - 1], down.runs[index]),
        to: @spot(ids[at], down.runs[index]),
        owner: @sketch.work.owner_between(ids[at - 1], ids[at]),
      })
    }
  }

  lines
}

fn with_hops(line: Line, uprights: [Line]) -> Line {
  crossed = uprights.filter(upright => {
    line.from.x < upright.from.x < line.to.x and upright.from.y < line.from.y < upright.to.y
  })

  Line { ..line, hops: crossed.map(upright => upright.from.x).sorted() }
}

fn Grid.tees(self) -> List<Tee> {
  var tees = List<Tee>()
  for id, joint in @joints {
    for depth in joint.tee_depths() {
      tees.push(Tee { at: @spot(id, depth), owner: @sketch.work.points[id].owner })
    }
  }

  tees
}

// A riser is labeled where it goes through the ceiling of its lowest floor. The numbers go by where
// the labels have ended up, since risers that share no floor needn't have kept their order.
fn Grid.number_risers(self) -> List<LabeledRiser> {
  labeled = @sketch.work.risers.map(riser => LabeledRiser {
    label: Spot { x: @xs[riser.stops[0]], y: @bands[@sketch.work.bottom(riser)].top },
    outline: @sketch.work.outline(riser),
  })

  labeled.sorted_by(riser => (riser.label.x, -riser.label.y))
}
