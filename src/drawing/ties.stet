// Simplifies each floor's pipework, so that there's less to put in order across the page.
//
// What's left are *cores*, and the *ties* between them. Every other point is on a tie, or on a
// *branch* that hangs from a core.
import ../building { Building }
import ./risers { Pipework }
import ./runs { Sketch }

// A riser on one of its floors, or a point on a ring or on the way between risers.
pub type Core = riser(Size) | point(Size)

// Some pipework with its points in the order that they're drawn, from where it's attached. `runs`
// has positions in the sketch's.
pub data Branch { points: List<Size> = [], runs: List<Size> = [] }

// `between` is attached at both ends, and begins at `from`. If the tie stands for a whole loop,
// `loop_id` is that one's position in `Pruned.loops`.
pub data Tie { from: Size, to: Size, between: Branch, loop_id: Size? = none }

// Several ties that led from one core to the same other, with their branches and any loops in them.
// They're to be drawn one above another, with the first lowest.
pub data Loop { sides: List<Tie> }

pub data Pruned {
  branches: List<List<Branch>>,  // For each point, those that hang from it.
  ties: List<List<Tie>>,         // For each point, those that lead from it.
  is_core: List<Bool>,
  loops: List<Loop> = [],  // One that's inside another comes before it.
}

pub fn Branch.last_point(self) -> Size { @points[@points.size - 1] }

pub fn Branch.has_supply(self, building: Building) -> Bool {
  @points.any(id => is_supply(building, id))
}

fn Branch.extend(edit self, other: Branch) {
  @points.extend(other.points)
  @runs.extend(other.runs)
}

fn Tie.reversed(self) -> Tie {
  between = Branch { ..@between, points: @between.points.reversed() }
  Tie { from: @to, to: @from, between, loop_id: @loop_id }
}

// This is the same from either end.
fn Tie.key(self) -> Size { @between.runs[0] }

fn is_supply(building: Building, id: Size) -> Bool {
  building.parts.get(id) is some(part) and part.kind == :supply
}

pub fn prune(building: Building, sketch: Sketch) -> Pruned {
  points = sketch.work.points
  var pruned = Pruned {
    branches: List.filled(points.size, List<Branch>()),
    ties: List.filled(points.size, List<Tie>()),
    is_core: points.map(point => not runs.is_inline(point)),
  }

  for index, run in sketch.runs {
    var between = Branch { runs: [index] }
    if run.valve is some(valve) { between.points.push(valve) }
    pruned.add_tie(Tie { from: run.from, to: run.to, between })
  }

  joining = between_risers(sketch.work)
  loop {
    pruned.take_off_dead_ends(building, sketch)
    found = pruned.find_loops(sketch, joining)
    if found.is_empty() { return pruned }
    for chains in found { pruned.merge(sketch, chains) }
  }
}

fn Pruned.add_tie(edit self, take tie: Tie) {
  @ties[tie.to].push(tie.reversed())
  @ties[tie.from].push(tie)
}

fn Pruned.remove_tie(edit self, tie: Tie) {
  for id in [tie.from, tie.to] { @ties[id].retain(other => other.key() != tie.key()) }
}

// Returns the core with all that hangs from it. Short branches come first, so that a long one
// passes over them once.
fn Pruned.remove_core(edit self, id: Size) -> Branch {
  @is_core[id] = false
  hanging = replace(edit @branches[id], [])
  var whole = Branch { points: [id] }
  for branch in hanging.sorted_by(branch => (branch.points.size, branch.last_point())) {
    whole.extend(branch)
  }

  whole
}

// Leaves only risers, rings and the ways between them. Pipework that meets no riser keeps its
// supply, so that it's drawn from there.
fn Pruned.take_off_dead_ends(edit self, building: Building, sketch: Sketch) {
  nearest = sketch.work.nearest_stops()
  var pending: List<Size> = List.filled_by(@ties.size, id => id)
  while pending.pop() is some(id) {
    is_root = sketch.riser_of[id] is not none or (nearest[id] is none and is_supply(building, id))
    if is_root or @ties[id].size != 1 { continue }
    tie = @ties[id][0].reversed()
    @remove_tie(tie)
    var branch = tie.between
    branch.extend(@remove_core(id))
    @branches[tie.from].push(branch)
    pending.push(tie.from)
  }
}

// The points from which pipes along their floor lead to more than one riser.
fn between_risers(work: Pipework) -> List<Size> {
  nearest = work.nearest_stops()
  var met = Set<Size>(), pending = List<Size>()
  for id, point in work.points {
    if point.beside.any(other => nearest[other]?.riser != nearest[id]?.riser) { pending.push(id) }
  }

  while pending.pop() is some(id) {
    if met.add(id) { pending.extend(work.points[id].beside) }
  }

  met.keys().sorted()
}

fn core_of(sketch: Sketch, id: Size) -> Core {
  if sketch.riser_of[id] is some(index) { :riser(index) } else { :point(id) }
}

// Ties that follow one another, through cores that have no others.
type Chain = List<Tie>

fn end_of(chain: [Tie]) -> Size { chain[chain.size - 1].to }

// Each group of chains that have the same two ends, among these points.
fn Pruned.find_loops(self, sketch: Sketch, points: [Size]) -> List<List<Chain>> {
  var walked = Set<Size>(), found = List<List<Chain>>()
  ends = points.filter(id => @is_core[id] and not @is_partway(sketch, id))
  for _, ids in ends.group_by(id => (sketch.work.points[id].level, core_of(sketch, id))) {
    firsts = ids.flat_map(id => @ties[id])
    chains = firsts.filter_map(first => @walk(sketch, first, edit walked))
    groups = chains.group_by(chain => core_of(sketch, end_of(chain)))
    found.append(groups.values().filter(group => group.size > 1))
  }

  found
}

fn Pruned.is_partway(self, sketch: Sketch, id: Size) -> Bool {
  sketch.riser_of[id] is none and @ties[id].size == 2
}

// Follows the ties that haven't been walked yet. It stops short of coming back to its start, so
// that a ring's last tie is left to be its other side.
fn Pruned.walk(self, sketch: Sketch, first: Tie, edit walked: Set<Size>) -> Chain? {
  if not walked.add(first.key()) { return none }
  var chain: Chain = [first], here = first.to
  while @is_partway(sketch, here) {
    next = @ties[here].first_where(tie => not walked.has(tie.key())) else break
    if core_of(sketch, next.to) == core_of(sketch, first.from) { break }
    walked.add(next.key())
    chain.push(next)
    here = next.to
  }

  chain
}

// Replaces the sides of a loop by a single tie, so that they can't be woven together.
fn Pruned.merge(edit self, sketch: Sketch, chains: [Chain]) {
  var sides = List<Tie>()
  for chain in chains {
    // An earlier loop with the same ends only gains sides, which may belong among its own.
    if chain is [tie] and tie.loop_id is some(id) {
      sides.append(@open_loop(tie, id))
    } else {
      sides.push(@remove_chain(chain))
    }
  }

  sides.sort_by(side => sketch.tiers[side.from] + sketch.tiers[side.to])

  // Of two sides that step to another tier, the one that's nearer to it has to step first.
  var between = Branch {}
  for side in reverse sides {
    if side.climbs(sketch) { between.extend(side.between) }
  }

  for side in sides {
    if not side.climbs(sketch) { between.extend(side.between) }
  }

  @add_tie(Tie { from: sides[0].from, to: sides[0].to, between, loop_id: @loops.size })
  @loops.push(Loop { sides })
}

// Returns the sides of the loop that this tie stands for, going as it does. The loop is left empty.
fn Pruned.open_loop(edit self, tie: Tie, id: Size) -> List<Tie> {
  @remove_tie(tie)
  sides = replace(edit @loops[id].sides, [])
  if sides[0].from == tie.from { sides } else { sides.map(side => side.reversed()) }
}

// Returns a tie that has all that was on the chain.
fn Pruned.remove_chain(edit self, chain: [Tie]) -> Tie {
  var between = Branch {}
  for at, tie in chain {
    @remove_tie(tie)
    if at > 0 { between.extend(@remove_core(tie.from)) }
    between.extend(tie.between)
  }

  Tie { from: chain[0].from, to: end_of(chain), between }
}

fn Tie.climbs(self, sketch: Sketch) -> Bool { sketch.tiers[@from] < sketch.tiers[@to] }
