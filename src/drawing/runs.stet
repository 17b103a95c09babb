// Divides the pipework along the floors into runs, each of which is drawn as one level line.
//
// A riser may have several stops on one floor, one above another. So a floor is divided into
// *tiers*, which hold one stop of each riser at most. They count upward, and the usual one is 0.
import ./risers { Pipework, Point }

pub data Run { from: Size, to: Size, valve: Size? }

pub data Sketch {
  work: Pipework,
  runs: List<Run>,
  riser_of: List<Size?>,  // For each point, the riser that it's a stop of.
  tiers: List<Int>,       // For each point.
}

// Whether this is a valve in the middle of a run.
pub fn is_inline(point: Point) -> Bool { point.shape is :valve and point.beside.size == 2 }

pub fn Sketch.level_of(self, run: Run) -> Size { @work.points[run.from].level }

// A run that meets a riser has to be in the tier of that stop.
pub fn Sketch.tier_of(self, run: Run) -> Int {
  @tiers[if @riser_of[run.to] is none { run.from } else { run.to }]
}

pub fn sketch(take work: Pipework) -> Sketch {
  stop_tiers = find_stop_tiers(work)
  for run in runs_to_bend(work, stop_tiers) { _ = work.bend(run.valve else run.from, run.to) }

  nearest = work.nearest_stops()
  tiers = nearest.map(stop => if stop is some(found) { stop_tiers[found.point] } else { 0 })
  var riser_of = List<Size?>.filled(work.points.size, none)
  for index, riser in work.risers {
    for id in riser.stops { riser_of[id] = index }
  }

  Sketch { runs: find_runs(work), work, riser_of, tiers }
}

// A line between stops in different tiers can't be level. It may step at a tee on the way, unless
// it has none or is one side of a loop, whose sides may share that tee. Then it needs an elbow.
fn runs_to_bend(work: Pipework, stop_tiers: Map<Size, Int>) -> List<Run> {
  nearest = work.nearest_stops()
  steps = find_runs(work).filter_map(run => {
    (one, other) = (try nearest[run.from]?.point, try nearest[run.to]?.point)
    if stop_tiers[one] == stop_tiers[other] { return none }
    Step { run, stops: (min(one, other), max(one, other)) }
  })

  alongside = steps.group_by(step => step.stops)
  steps.filter_map(step => {
    has_no_tee = stop_tiers.has(step.run.from) and stop_tiers.has(step.run.to)
    if has_no_tee or alongside[step.stops].size > 1 { step.run } else { none }
  })
}

// A run whose ends are nearest to these two stops, which are in different tiers.
data Step { run: Run, stops: (Size, Size) }

// On each floor, a riser's lowest stop that has a branch is in tier 0.
fn find_stop_tiers(work: Pipework) -> Map<Size, Int> {
  var tiers = Map<Size, Int>()
  for riser in work.risers {
    for stops in riser.stops.chunks_by(id => work.points[id].level) {
      first_branch = stops.find_where(id => not work.points[id].beside.is_empty()) else 0
      for at, id in stops { tiers[id] = at - first_branch }
    }
  }

  tiers
}

fn find_runs(work: Pipework) -> List<Run> {
  var runs = List<Run>()
  for id, point in work.points {
    if is_inline(point) {
      runs.push(Run { from: point.beside[0], to: point.beside[1], valve: id })
      continue
    }

    for other in point.beside {
      if id < other and not is_inline(work.points[other]) {
        runs.push(Run { from: id, to: other, valve: none })
      }
    }
  }

  runs
}
