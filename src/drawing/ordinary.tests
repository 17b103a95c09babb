// Ordinary buildings, made at random: a row of risers, with apartments off them on every floor.
import random
import ../building { Building, Floor, Kind, Part, Pipe }

// How the risers get their water. A ring main is a header whose ends are joined.
pub type Distribution = header | manifold | ring_main | roof_header

// `risers` has each riser's junctions, in the order that the risers really stand in. They go up
// from level 1, above the basement. The last level is the roof.
pub type Block { parts: List<Part> = [], pipes: List<Pipe> = [], risers: List<List<Size>> = [] }

const roof = 9

pub fn Block.new(edit rng: random.Rng, distribution: Distribution, riser_count: Size) -> Block {
  var block = Block {}
  for _ in 0..riser_count { block.add_riser(edit rng, 2 + rng.below(roof - 2)) }
  block.add_distribution(distribution)
  block
}

// A main that forks in the basement, each of whose ends is a manifold for three risers.
pub fn Block.with_manifolds(edit rng: random.Rng, manifold_count: Size) -> Block {
  var block = Block {}
  fork = block.add_main(0)
  for _ in 0..manifold_count {
    manifold = block.extend(block.extend(fork, :valve, 0), :junction, 0)
    for _ in 0..3 { block.connect_new_riser(edit rng, manifold) }
  }

  block
}

// A header in the basement, where each riser's tee branches from any earlier one.
pub fn Block.with_branching_header(edit rng: random.Rng, riser_count: Size) -> Block {
  var block = Block {}
  var tees: List<Size> = [block.add_main(0)]
  for at in 0..riser_count {
    tees.push(block.extend(tees[rng.below(at + 1)], :junction, 0))
    block.connect_new_riser(edit rng, tees[at + 1])
  }

  block
}

// A ring main with no risers, and apartments all around it.
pub fn Block.on_one_floor(edit rng: random.Rng, tee_count: Size) -> Block {
  var block = Block {}
  first = block.add_main(0)
  var tee = first
  for _ in 0..tee_count {
    tee = block.extend(tee, :junction, 0)
    block.add_apartments(edit rng, tee)
  }

  block.join(tee, first)
  block
}

// Returns the junction that the main leads to.
fn Block.add_main(edit self, level: Size) -> Size {
  @extend(@extend(@add(:supply, level), :valve, level), :junction, level)
}

fn Block.connect_new_riser(edit self, edit rng: random.Rng, tee: Size) {
  @add_riser(edit rng, 2 + rng.below(roof - 2))
  @join(@extend(tee, :valve, 0), @risers[@risers.size - 1][0])
}

fn Block.add(edit self, kind: Kind, level: Size) -> Size {
  @parts.push(Part { name: "p{@parts.size}", kind, level })
  @parts.size - 1
}

fn Block.join(edit self, a: Size, b: Size) { @pipes.push(Pipe { from: a, to: b }) }

// Adds a part at the end of a pipe from another one.
fn Block.extend(edit self, from: Size, kind: Kind, level: Size) -> Size {
  added = @add(kind, level)
  @join(from, added)
  added
}

fn Block.add_riser(edit self, edit rng: random.Rng, top: Size) {
  var tees: List<Size> = [@add(:junction, 1)]
  for level in 2..=top {
    var below = tees[level - 2]
    if rng.below(5) == 0 { below = @extend(below, :valve, level - rng.below(2)) }
    tees.push(@extend(below, :junction, level))
  }

  for tee in tees { @add_apartments(edit rng, tee) }
  @risers.push(tees)
}

// They branch from the riser itself, or one after another along a corridor.
fn Block.add_apartments(edit self, edit rng: random.Rng, tee: Size) {
  level = @parts[tee].level
  has_corridor = rng.below(4) == 0
  var from = tee
  for _ in 0..rng.below(5) {
    if has_corridor { from = @extend(from, :junction, level) }
    _ = @extend(@extend(from, :valve, level), :apartment, level)
  }
}

fn Block.add_distribution(edit self, distribution: Distribution) {
  level: Size = if distribution is :roof_header { roof } else { 0 }
  first = @add_main(level)
  var tee = first
  for index, riser in copy @risers {
    if index > 0 and distribution is not :manifold { tee = @extend(tee, :junction, level) }
    @join(
      @extend(tee, :valve, level),
      riser[if distribution is :roof_header { riser.size - 1 } else { 0 }],
    )
  }

  if distribution is :ring_main { @join(@extend(tee, :valve, level), first) }
}

// Joins two risers through a valve, on a floor that they both reach.
pub fn Block.cross_connect(edit self, edit rng: random.Rng, one: Size, other: Size) {
  at = rng.below(min(@risers[one].size, @risers[other].size))
  @join(@extend(@risers[one][at], :valve, at + 1), @risers[other][at])
}

// Joins two risers by a corridor loop, on one of the floors that they both reach or on each.
pub fn Block.add_loops(edit self, edit rng: random.Rng, one: Size, other: Size, max_tees: Size) {
  floor_count = min(@risers[one].size, @risers[other].size)
  (only, is_on_each) = (rng.below(floor_count), rng.below(2) == 0)
  for at in 0..floor_count {
    if at != only and not is_on_each { continue }
    west = @add_loop_end(edit rng, @risers[one][at])
    east = @add_loop_end(edit rng, @risers[other][at])
    for _ in 0..2 { @add_side(edit rng, west, east, rng.below(max_tees + 1)) }
  }
}

// Joins two risers on one floor by loops that follow each other, or are inside each other's sides.
pub fn Block.add_nested_loops(edit self, edit rng: random.Rng, one: Size, other: Size) {
  at = rng.below(min(@risers[one].size, @risers[other].size))
  west = @add_loop_end(edit rng, @risers[one][at])
  east = @add_loop_end(edit rng, @risers[other][at])
  var sides: List<(Size, Size)> = [(west, east)]
  for _ in 0..8 {
    (from, to) = sides.remove(rng.below(sides.size))
    if rng.below(2) == 0 {
      sides.extend([(from, to), (from, to)])
    } else {
      tee = @add(:junction, at + 1)
      sides.extend([(from, tee), (tee, to)])
      if rng.below(3) == 0 { @add_side(edit rng, tee, tee, 2 + rng.below(10)) }
    }
  }

  for (from, to) in sides { @add_side(edit rng, from, to, rng.below(6)) }
}

// A loop shares this tee of a riser, or has its own above or below. It may be fed through a valve.
fn Block.add_loop_end(edit self, edit rng: random.Rng, tee: Size) -> Size {
  level = @parts[tee].level
  inlet = @pipes.find_where(pipe => pipe.to == tee and @parts[pipe.from].level != level)
  outlet = @pipes.find_where(pipe => pipe.from == tee and @parts[pipe.to].level != level)
  var end = tee
  if [inlet, outlet, none, none][rng.below(4)] is some(at) {
    pipe = @pipes.remove(at)
    end = @extend(pipe.from, :junction, level)
    @join(end, pipe.to)
  }

  if rng.below(2) == 0 { end } else { @extend(@extend(end, :valve, level), :junction, level) }
}

// A side with no tees has a valve, so that it's never the same pipe as the other side.
fn Block.add_side(edit self, edit rng: random.Rng, from: Size, to: Size, tee_count: Size) {
  level = @parts[from].level
  share = rng.below(3)  // None of the tees has an apartment, or half, or all.
  var last = if tee_count == 0 { @extend(from, :valve, level) } else { from }
  for _ in 0..tee_count {
    if rng.below(8) == 0 { last = @extend(last, :valve, level) }
    last = @extend(last, :junction, level)
    if rng.below(2) < share { _ = @extend(@extend(last, :valve, level), :apartment, level) }
  }

  @join(last, to)
}

// The parts and the pipes are listed in a random order, which gives no hint of the real one.
pub fn Block.shuffled(self, edit rng: random.Rng) -> Building {
  var ids: List<Size> = List.filled_by(@parts.size, id => id), parts = copy @parts
  rng.shuffle(edit ids)
  for id, part in @parts { parts[ids[id]] = part }
  var pipes = @pipes.map(pipe => Pipe {
    from: min(ids[pipe.from], ids[pipe.to]),
    to: max(ids[pipe.from], ids[pipe.to]),
  })

  rng.shuffle(edit pipes)
  Building("Block", List.filled_by(roof + 1, number => Floor { number, name: "" }), parts, pipes)
}
