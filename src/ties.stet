// Simplifies each floor's pipework, so that there's less to put in order across the page.
//
// What's left are *cores*, which are points, and the *ties* between them. Every other point is on
// a tie, or on a *branch* that hangs from a core.
import ./building { Building }
import ./runs { Sketch }

// Some pipework with its points in the order that they're drawn, from where it's attached. `runs`
// has positions in the sketch's.
pub data Branch { points: List<Size> = [], runs: List<Size> = [] }

// `between` is attached at both ends, and begins at `from`.
pub data Tie { from: Size, to: Size, between: Branch }

// For each point, the branches that hang from it, and the ties that lead from it.
pub data Pruned { branches: List<List<Branch>>, ties: List<List<Tie>>, is_core: List<Bool> }

pub fn Branch.last_point(self) -> Size { @points[@points.size - 1] }

pub fn Branch.has_supply(self, building: Building) -> Bool {
  @points.any(id => is_supply(building, id))
}

fn Branch.extend(edit self, other: Branch) {
  @points.extend(other.points)
  @runs.extend(other.runs)
}

fn Tie.reversed(self) -> Tie {
  Tie { from: @to, to: @from, between: Branch { ..@between, points: @between.points.reversed() } }
}

// This is the same from either end.
fn Tie.key(self) -> Size { @between.runs[0] }

fn is_supply(building: Building, id: Size) -> Bool {
  building.parts.get(id) is some(part) and part.kind == :supply
}

pub fn prune(building: Building, sketch: Sketch) -> Pruned {
  points = sketch.work.points
  var pruned = Pruned {
    branches: List.filled(points.size, List<Branch>()),
    ties: List.filled(points.size, List<Tie>()),
    is_core: points.map(point => not runs.is_inline(point)),
  }

  for index, run in sketch.runs {
    var between = Branch { runs: [index] }
    if run.valve is some(valve) { between.points.push(valve) }
    pruned.add_tie(Tie { from: run.from, to: run.to, between })
  }

  pruned.take_off_dead_ends(building, sketch)
  pruned
}

fn Pruned.add_tie(edit self, take tie: Tie) {
  @ties[tie.to].push(tie.reversed())
  @ties[tie.from].push(tie)
}

fn Pruned.remove_tie(edit self, tie: Tie) {
  for id in [tie.from, tie.to] { @ties[id].retain(other => other.key() != tie.key()) }
}

// Returns the core with all that hangs from it. Short branches come first, so that a long one
// passes over them once.
fn Pruned.remove_core(edit self, id: Size) -> Branch {
  @is_core[id] = false
  hanging = replace(edit @branches[id], [])
  var whole = Branch { points: [id] }
  for branch in hanging.sorted_by(branch => (branch.points.size, branch.last_point())) {
    whole.extend(branch)
  }

  whole
}

// Leaves only risers, rings and the ways between them. Pipework that meets no riser keeps its
// supply, so that it's drawn from there.
fn Pruned.take_off_dead_ends(edit self, building: Building, sketch: Sketch) {
  nearest = sketch.work.nearest_stops()
  var pending: List<Size> = List.filled_by(@ties.size, id => id)
  while pending.pop() is some(id) {
    is_root = sketch.riser_of[id] is not none or (nearest[id] is none and is_supply(building, id))
    if is_root or @ties[id].size != 1 { continue }
    tie = @ties[id][0].reversed()
    @remove_tie(tie)
    var branch = tie.between
    branch.extend(@remove_core(id))
    @branches[tie.from].push(branch)
    pending.push(tie.from)
  }
}
