// Identifies the risers, and sorts all the pipework into two kinds: what runs up a riser, and what
// runs along a floor.
//
// To make that possible, it adds points that aren't parts. A pipe gets an *elbow* where it has to
// turn. An apartment or a supply with several pipes, or with one from another floor, gets a *tap*
// that they lead to, so that its own symbol is always at the end of a level line.
import ../building { Building, Kind, Pipe }
import ./forks { Direction, is_dead_end }

pub type Shape = junction | valve | terminal | tap | elbow

// What a point or a line of the drawing stands for.
pub type Owner = part(Size) | pipe(Pipe)

pub data Point {
  level: Size,
  shape: Shape,
  owner: Owner,
  beside: List<Size> = [],  // The points that it's joined to along its floor.
}

// The points on a riser, from the bottom up.
pub data Riser { stops: List<Size> }

pub data Stop { riser: Size, point: Size }

// The first points are the building's parts, with the same ids.
pub data Pipework { points: List<Point>, risers: List<Riser> }

// What the line between two joined points stands for.
pub fn Pipework.owner_between(self, a: Size, b: Size) -> Owner {
  match (@points[a].owner, @points[b].owner) {
    (:pipe(pipe), _) | (_, :pipe(pipe)) => :pipe(pipe)
    (:part(one), :part(other)) => if one == other {
      :part(one)
    } else {
      :pipe(Pipe { from: min(one, other), to: max(one, other) })
    }
  }
}

pub fn Pipework.bottom(self, riser: Riser) -> Size { @points[riser.stops[0]].level }

pub fn Pipework.top(self, riser: Riser) -> Size { @points[riser.stops[riser.stops.size - 1]].level }

// For each point, the stop that's closest to it along its floor, if pipes there lead to any.
pub fn Pipework.nearest_stops(self) -> List<Stop?> {
  var nearest = List<Stop?>.filled(@points.size, none), pending = Deque<Size>()
  for index, riser in @risers {
    for point in riser.stops {
      nearest[point] = Stop { riser: index, point }
      pending.push_back(point)
    }
  }

  while pending.pop_front() is some(id) {
    for next in @points[id].beside {
      if nearest[next] is not none { continue }
      nearest[next] = nearest[id]
      pending.push_back(next)
    }
  }

  nearest
}

// Adds an elbow partway along the line between two points of a floor, and returns it.
pub fn Pipework.bend(edit self, a: Size, b: Size) -> Size {
  elbow = @points.size
  @points.push(Point { level: @points[a].level, shape: :elbow, owner: @owner_between(a, b) })
  @unlink(a, b)
  @link(a, elbow)
  @link(elbow, b)
  elbow
}

fn Pipework.link(edit self, a: Size, b: Size) {
  @points[a].beside.push(b)
  @points[b].beside.push(a)
}

fn Pipework.unlink(edit self, a: Size, b: Size) {
  @points[a].beside.retain(id => id != b)
  @points[b].beside.retain(id => id != a)
}

table shape_of(kind: Kind) -> Shape {
  :junction              => :junction
  :valve or :stuck_valve => :valve
  :supply or :apartment  => :terminal
}

type Survey {
  work: Pipework,
  straight_on: Map<(Size, Direction), Pipe>,   // The pipe that a riser follows from each part.
  next: Map<(Size, Direction), Size> = Map(),  // The point above or below another on its riser.
}

pub fn identify(building: Building) -> Pipework {
  var survey = Survey {
    work: Pipework { points: [], risers: [] },
    straight_on: forks.choose(building),
  }

  inlets = survey.add_parts(building)

  var climbing = List<Pipe>()
  for pipe in building.pipes {
    if building.parts[pipe.from].level == building.parts[pipe.to].level {
      survey.add_level_pipe(inlets[pipe.from], inlets[pipe.to])
    } else {
      climbing.push(pipe)
    }
  }

  for pipe in climbing.sorted_by(pipe => elbow_order(building, pipe)) {
    survey.add_climbing_pipe(pipe, inlets[pipe.from], inlets[pipe.to])
  }

  survey.extend_through_valves()
  survey.join_across_floors()
  survey.finish()
}

// The order in which pipes get their elbows' ids, which later stages go by when all else is equal.
// It has no say in which way a riser follows, since `forks` has already chosen that.
fn elbow_order(building: Building, pipe: Pipe) -> (Int, Int) {
  dead_ends =
    Int(is_dead_end(building, pipe.from, pipe.to)) + Int(is_dead_end(building, pipe.to, pipe.from))
  (dead_ends, (building.parts[pipe.from].level - building.parts[pipe.to].level).abs())
}

// Returns the point that each part's pipes lead to, which is its tap if it has one.
fn Survey.add_parts(edit self, building: Building) -> List<Size> {
  for id, part in building.parts {
    @work.points.push(Point { level: part.level, shape: shape_of(part.kind), owner: :part(id) })
  }

  var inlets = List<Size>()
  for id, part in building.parts {
    others = building.neighbors[id]
    needs_tap = others.size > 1 or others.any(other => building.parts[other].level != part.level)
    if shape_of(part.kind) is :terminal and needs_tap {
      inlets.push(@add_beside(id, :tap, :part(id)))
    } else {
      inlets.push(id)
    }
  }

  inlets
}

fn Survey.add_beside(edit self, neighbor: Size, shape: Shape, owner: Owner) -> Size {
  added = @work.points.size
  @work.points.push(Point { level: @work.points[neighbor].level, shape, owner })
  @work.link(neighbor, added)
  added
}

// Two valves are kept apart by an elbow, so that a straight line never has to hold more than one.
fn Survey.add_level_pipe(edit self, a: Size, b: Size) {
  @work.link(a, b)
  if @work.points[a].shape is :valve and @work.points[b].shape is :valve { _ = @work.bend(a, b) }
}

fn Survey.add_climbing_pipe(edit self, pipe: Pipe, a: Size, b: Size) {
  (low, high) = if @work.points[a].level < @work.points[b].level { (a, b) } else { (b, a) }
  foot = @outlet(low, :up, pipe)
  head = @outlet(high, :down, pipe)
  @stack(foot, head, :up)
}

// The point where a pipe leaves its floor: the given one if it can, or else an elbow beside it.
fn Survey.outlet(edit self, id: Size, direction: Direction, pipe: Pipe) -> Size {
  if @can_turn(id, direction, pipe) { id } else { @add_beside(id, :elbow, :pipe(pipe)) }
}

// Whether the riser that `pipe` is part of may leave from this point.
fn Survey.can_turn(self, id: Size, direction: Direction, pipe: Pipe) -> Bool {
  point = @work.points[id]
  match point.owner {
    :part(part) => point.shape is :junction | :tap and @straight_on.get((part, direction)) == pipe
    :pipe(_) => not @next.has((id, direction))
  }
}

fn Survey.stack(edit self, from: Size, to: Size, direction: Direction) {
  @next[(from, direction)] = to
  @next[(to, direction.opposite())] = from
}

fn Survey.is_on_riser(self, id: Size) -> Bool { @next.has((id, :up)) or @next.has((id, :down)) }

// Whether a riser ends here, for someone who follows it in this direction.
fn Survey.is_end(self, id: Size, direction: Direction) -> Bool {
  @is_on_riser(id) and not @next.has((id, direction))
}

// Turns a path along a floor into a stretch of riser.
fn Survey.stand_up(edit self, path: [Size], direction: Direction) {
  for at in 1..path.size {
    @work.unlink(path[at - 1], path[at])
    @stack(path[at - 1], path[at], direction)
  }
}

// A riser that ends in an elbow goes on through the valves next to it, as far as a junction.
fn Survey.extend_through_valves(edit self) {
  for id in 0..@work.points.size {
    :pipe(pipe) = @work.points[id].owner else continue  // Only an elbow stands for a pipe.
    for direction in Direction.all {
      if not @is_end(id, direction) { continue }
      path = @path_through_valves(id)
      if path.size > 1 and @can_turn(path[path.size - 1], direction.opposite(), pipe) {
        @stand_up(path, direction)
      }
    }
  }
}

fn Survey.path_through_valves(self, start: Size) -> List<Size> {
  var path: List<Size> = [start], before = start, here = start
  while @work.points[here].beside.first_where(id => id != before) is some(next) {
    path.push(next)
    if @work.points[next].shape is not :valve | :elbow or @is_on_riser(next) { break }
    before = here
    here = next
  }

  path
}

// If one riser ends on a floor and is piped to another that begins there, they're one riser. The
// closest pairs are joined first.
fn Survey.join_across_floors(edit self) {
  var tops = List<(Size, Size)>()
  for id in 0..@work.points.size {
    if @is_end(id, :up) and @path_to_a_foot(id) is some(path) { tops.push((path.size, id)) }
  }

  for (_, top) in tops.sorted() {
    if @path_to_a_foot(top) is some(path) { @stand_up(path, :up) }
  }
}

// The shortest path along the floor to where a riser begins, that meets no other riser.
fn Survey.path_to_a_foot(self, start: Size) -> List<Size>? {
  var paths = Deque<List<Size>>(), seen = Set.of([start])
  paths.push_back([start])
  while paths.pop_front() is some(path) {
    for next in @work.points[path[path.size - 1]].beside {
      if @is_end(next, :down) { return path + [next] }
      if not @is_on_riser(next) and seen.add(next) { paths.push_back(path + [next]) }
    }
  }

  none
}

// Lists the risers' stops, and drops the elbows that have been straightened out.
fn Survey.finish(self) -> Pipework {
  var points = List<Point>(), new_ids = Map<Size, Size>()
  for id, point in @work.points {
    if point.shape is :elbow and point.beside.is_empty() { continue }
    new_ids[id] = points.size
    points.push(point)
  }

  for edit point in points { point.beside = point.beside.map(id => new_ids[id]) }

  var risers = List<Riser>()
  for foot in 0..@work.points.size {
    if not @is_end(foot, :down) { continue }
    var stops: List<Size> = [foot]
    while @next.get((stops[stops.size - 1], :up)) is some(above) { stops.push(above) }
    risers.push(Riser { stops: stops.filter_map(id => new_ids.get(id)) })
  }

  Pipework { points, risers }
}

// What the printed list says of a riser: its lowest and highest levels, and its parts going up.
pub data Outline { bottom: Size, top: Size, parts: List<Size> }

pub fn Pipework.outline(self, riser: Riser) -> Outline {
  parts = riser.stops.filter_map(id => if @points[id].owner is :part(part) { part } else { none })
  Outline { bottom: @bottom(riser), top: @top(riser), parts }
}

// One line for each riser, numbered in this order.
pub fn summary(building: Building, outlines: [Outline]) -> Text {
  var text = ""
  for index, riser in outlines {
    (bottom, top) = (building.floors[riser.bottom], building.floors[riser.top])
    text.add("{label(index)} ({bottom.title()} to {top.title()})")
    names = riser.parts.map(id => building.parts[id].title())
    text.add(if names.is_empty() { "\n" } else { ": {names.join(", ")}\n" })
  }

  text
}

pub fn label(index: Size) -> Text { "Riser {index + 1}" }
