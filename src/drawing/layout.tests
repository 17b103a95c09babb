// These look only at the geometry, as a reader of the picture would.
import graph
import random
import ../building { Pipe }
import ../records
import ../samples
import ./ordinary { Block, Distribution }

fn Line.is_level(self) -> Bool { @from.y == @to.y }

fn Line.is_near(self, at: Spot, x_room: Int, y_room: Int) -> Bool {
  @from.x - x_room <= at.x <= @to.x + x_room and @from.y - y_room <= at.y <= @to.y + y_room
}

fn Line.has(self, at: Spot) -> Bool { @is_near(at, 0, 0) }

// Where two lines touch, if they do. They must never run along each other.
fn meeting(a: Line, b: Line) -> Spot? {
  first = Spot { x: max(a.from.x, b.from.x), y: max(a.from.y, b.from.y) }
  last = Spot { x: min(a.to.x, b.to.x), y: min(a.to.y, b.to.y) }
  if first.x > last.x or first.y > last.y { return none }
  expect first == last
  first
}

fn is_hop(a: Line, b: Line, at: Spot) -> Bool { a.hops.has(at.x) or b.hops.has(at.x) }

// The groups of parts that are joined without going through a valve, with the valves around them.
fn groups_in_picture(building: Building, layout: Layout) -> Set<List<Size>> {
  valve_spots = Set.of(
    all_ids(building)
      .filter(id => building.parts[id].kind.is_valve())
      .map(id => layout.symbols[id].at)
  )
  var joined = graph.UnionFind.new()
  for i, a in layout.lines {
    for j, b in layout.lines[..i] {
      if meeting(a, b) is some(at) and not is_hop(a, b, at) and not valve_spots.has(at) {
        _ = joined.union(i, j)
      }
    }
  }

  var groups = Map<Size, Set<Size>>()
  for index, line in layout.lines {
    touched = all_ids(building).filter(id => line.has(layout.symbols[id].at))
    groups.get_or_insert(joined.find(index), Set()).extend(touched)
  }

  Set.of(groups.map((_, ids) => ids.keys().sorted()))
}

fn groups_in_records(building: Building) -> Set<List<Size>> {
  var joined = graph.UnionFind.new()
  for i, a in building.pipes {
    for j, b in building.pipes[..i] {
      if [a.from, a.to].any(
        id => (id == b.from or id == b.to) and not building.parts[id].kind.is_valve()
      ) {
        _ = joined.union(i, j)
      }
    }
  }

  var groups = Map<Size, Set<Size>>()
  for index, pipe in building.pipes {
    groups.get_or_insert(joined.find(index), Set()).extend([pipe.from, pipe.to])
  }

  Set.of(groups.map((_, ids) => ids.keys().sorted()))
}

fn all_ids(building: Building) -> List<Size> { List.filled_by(building.parts.size, id => id) }

fn tangle(seed: u32) -> Building {
  var rng = random.new(seed)
  samples.tangle(edit rng, 30, 1 + Int(seed % 5), Int(seed % 13))
}

test "following the lines gives the same connections as the records" (seed: u32) {
  building = tangle(seed)
  layout = Layout(building)
  expect groups_in_picture(building, layout) == groups_in_records(building)

  drawn = layout.lines.filter_map(line => if line.owner is :pipe(pipe) { pipe } else { none })
  expect Set<Pipe>.of(drawn) == Set.of(building.pipes)
}

test "lines are level or upright, and a tee has a dot but a hop doesn't" (seed: u32) {
  layout = Layout(tangle(seed))
  dots = Set.of(layout.tees.map(tee => tee.at))
  for i, a in layout.lines {
    expect if a.is_level() { a.from.x < a.to.x } else { a.from.x == a.to.x and a.from.y < a.to.y }
    for b in layout.lines[..i] {
      at = meeting(a, b) else continue
      arms = layout.lines.sum(line => if line.from == at or line.to == at {
        1
      } else {
        2 * Int(line.has(at))
      })

      expect dots.has(at) == (arms >= 3 and not is_hop(a, b, at))
    }
  }
}

test "a symbol has room, and only its own pipes come near it" (seed: u32) {
  building = tangle(seed)
  layout = Layout(building)
  for id, part in building.parts {
    at = layout.symbols[id].at
    half_width = match part.kind {
      :apartment | :supply => box_width(part.name) / 2
      :valve | :stuck_valve => valve_radius
      :junction => 4
    }

    expect half_width <= at.x <= layout.width - half_width
    for line in layout.lines.filter(line => line.is_near(at, half_width + 4, box_height)) {
      expect line.owner == :part(id)
        or (line.owner is :pipe(pipe) and (pipe.from == id or pipe.to == id))
    }
  }
}

test "a pipe along a floor stays on that floor" (seed: u32) {
  building = tangle(seed)
  layout = Layout(building)
  for line in layout.lines {
    ends = match line.owner {
      :part(id) => [id, id]
      :pipe(pipe) => [pipe.from, pipe.to]
    }

    levels = ends.map(id => building.parts[id].level).sorted()
    expect layout.bands[levels[1]].top < line.from.y and line.to.y < layout.bands[levels[0]].bottom
  }
}

test "a manifold, a corridor and a ring main are drawn with no crossing" {
  layout = Layout(records.parse("""
    floor 0
      supply S
      junction M
      valve VA VB VC VD
    floor 1
      junction A1 B1 C1 D1 J K
      apartment 1 2 3 4 5 6
    floor 2
      junction A2 B2 C2 D2
    pipe S M
    pipe M VA A1 A2 D2
    pipe M VB B1 B2
    pipe M VC C1 C2
    pipe M VD D1 D2
    pipe A1 J K 3
    pipe J 1
    pipe K 2
    pipe 4 B1 5
    pipe B1 6
    """))
  expect layout.lines.all(line => line.hops.is_empty())
}

// test/checks.py makes sure that the saved lines cross only at hops.
fn Layout.crossings(self) -> Int { @lines.sum(line => line.hops.size) }

test "an ordinary building with no cross-connections is drawn with no crossing" (
  seed: u32,
  distribution: Distribution,
) {
  var rng = random.new(seed)
  block = Block(edit rng, distribution, 2 + Int(seed % 15))
  expect Layout(block.shuffled(edit rng)).crossings() == 0
}

// Laid out as it's built, such a building has no crossing.
test "cross-connections between neighboring risers add no crossing to 400 buildings" {
  var rng = random.new(1), crossings = 0
  for index in 0..400 {
    riser_count = 2 + rng.below(9)
    var block = Block(edit rng, Distribution.all[index % 4], riser_count)
    for _ in 0..=rng.below(6) {
      left = rng.below(riser_count - 1)
      block.cross_connect(edit rng, left, left + 1)
    }

    crossings += Layout(block.shuffled(edit rng)).crossings()
  }

  expect crossings == 0
}

test "with cross-connections anywhere, the drawing is nearly as good as in the best order" {
  var rng = random.new(1), crossings = 0, fewest = 0
  for index in 0..100 {
    var block = Block(edit rng, Distribution.all[index % 4], 5)
    for _ in 0..3 {
      left = rng.below(4)
      block.cross_connect(edit rng, left, left + 1 + rng.below(4 - left))
    }

    building = block.shuffled(edit rng)
    work = risers.identify(building)
    expect work.risers.size == 5
    drawn = Layout(building).crossings()
    best = samples.all_orders(5)
        .map(order => {
          draw_up(building, Pipework { ..work, risers: order.map(at => work.risers[at]) })
            .crossings()
        })
        .min()
      else panic("there are orders")
    expect drawn <= best + 1
    crossings += drawn
    fewest += best
  }

  // These are today's totals, which README.md quotes. The first catches a worse order, and the
  // second a worse layout.
  expect crossings <= 53 and fewest <= 42
}

test "a main that leads to three manifolds is drawn with no crossing" {
  var text = "floor 0\nsupply S\njunction Tee A B C\npipe S Tee\nfloor 1\n"
  for manifold in ["A", "B", "C"] {
    text.add("pipe Tee {manifold}\n")
    for n in 1..=3 {
      text.add("apartment {manifold}{n}\npipe {manifold} {manifold}{n}\n")
    }
  }

  expect Layout(records.parse(text)).crossings() == 0
}

test "a ring main on a single floor doesn't cross the pipe from its supply" {
  layout = Layout(records.parse("""
    floor 0
      junction B A C D
      supply S
      apartment 1
    pipe A S
    pipe B C D A B 1
    """))
  expect layout.crossings() == 0
}

test "a main that forks to manifolds, or rings one floor, has no crossing" (seed: u32) {
  var rng = random.new(seed)
  size = 2 + rng.below(6)
  for block in [Block.with_manifolds(edit rng, size), Block.on_one_floor(edit rng, size)] {
    expect Layout(block.shuffled(edit rng)).crossings() == 0
  }
}

// Each of these could be drawn with none, but the order of the risers doesn't always allow that.
test "headers that branch anywhere have few crossings in 200 buildings" {
  var rng = random.new(1), crossings = 0
  for index in 0..200 {
    block = Block.with_branching_header(edit rng, 2 + index % 15)
    crossings += Layout(block.shuffled(edit rng)).crossings()
  }

  expect crossings <= 25  // This is today's total, which README.md quotes.
}

test "the sides of a corridor loop between two risers don't cross" {
  expect Layout(records.parse(samples.corridor_loop)).crossings() == 0
}

test "corridor loops between neighboring risers add no crossing" (
  seed: u32,
  distribution: Distribution,
) {
  var rng = random.new(seed)
  riser_count = 2 + Int(seed % 3)
  var block = Block(edit rng, distribution, riser_count)
  for right in 1..riser_count { block.add_loops(edit rng, right - 1, right, 20) }
  expect Layout(block.shuffled(edit rng)).crossings() == 0
}

test "loops with hundreds of tees have no crossing either" {
  var rng = random.new(each(0..8))
  var block = Block(edit rng, :header, 2)
  block.add_loops(edit rng, 0, 1, 600)
  expect Layout(block.shuffled(edit rng)).crossings() == 0
}

test "loops in a row or inside each other have no crossing" (
  seed: u32,
  distribution: Distribution,
) {
  check_nested_loops(seed, distribution)
}

test "nested loops don't cross where they step to another tier beside a shared tee" {
  check_nested_loops(each(15, 67, 108, 128, 324), each(Distribution.all))
}

fn check_nested_loops(seed: u32, distribution: Distribution) {
  var rng = random.new(seed)
  var block = Block(edit rng, distribution, 2)
  block.add_nested_loops(edit rng, 0, 1)
  building = block.shuffled(edit rng)
  layout = Layout(building)
  expect layout.crossings() == 0
  expect groups_in_picture(building, layout) == groups_in_records(building)
}

// The east riser has three tees on the floor, so each way to an upper one has to step up.
test "the sides of a loop don't cross as they step up to a higher tee" {
  pipes = each(
    "pipe W Low\npipe W A High\npipe W B C D Middle\npipe B D",
    "pipe W A Low\npipe A B High\npipe W C High\npipe W D High",
    "pipe W C High\npipe W D High\npipe W A Low\npipe A B High",
  )
  text = """
    floor 0
      supply S
      junction W0 E0
    floor 1
      junction W Low Middle High A B C D
      apartment 1
    floor 2
      apartment 2 3
    pipe S W0 E0 Low Middle High 3
    pipe W0 W 2
    pipe Low 1
    {pipes}
    """
  expect Layout(records.parse(text)).crossings() == 0
}
