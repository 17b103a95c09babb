// Decides how far below its floor's ceiling each run goes.
//
// Runs that overlap get different lanes, with the shorter ones nested inside the longer. So the
// branches of a tree never cross each other.
import ./runs { Sketch }

const lane_height = 36

// Depths below a ceiling. A point that has runs is drawn at theirs, and has none of its own.
pub data Rows { runs: List<Size>, points: Map<Size, Size> }

// What's in one tier of a floor. `bare` are the points that have no run, such as a riser's valves.
data Tier { runs: List<Size> = [], bare: List<Size> = [] }

data Span { left: Int, right: Int }

pub fn place(sketch: Sketch, xs: [Int]) -> Rows {
  var tiers = Map<(Size, Int), Tier>()
  for index, run in sketch.runs {
    tiers.get_or_insert((sketch.level_of(run), sketch.tier_of(run)), Tier {}).runs.push(index)
  }

  for id, point in sketch.work.points {
    if point.beside.is_empty() {
      tiers.get_or_insert((point.level, sketch.tiers[id]), Tier {}).bare.push(id)
    }
  }

  var rows = Rows { runs: List.filled(sketch.runs.size, 0), points: Map() }
  var used = Map<Size, Size>()
  for (level, number) in reverse tiers.keys().sorted() {
    tier = tiers[(level, number)]
    edit depth = used.get_or_insert(level, 0)

    // These get a row to themselves, since a run may cross their riser in any lane.
    for id in tier.bare { rows.points[id] = depth }
    if not tier.bare.is_empty() { depth += lane_height }

    spans = tier.runs.map(index => span_of(sketch.runs[index], xs))
    lanes = nest(spans)
    outermost = lanes.max() else continue
    is_hanging = should_hang(sketch, xs, level, spans)
    for at, index in tier.runs {
      rows.runs[index] = depth
        + lane_height * if is_hanging { lanes[at] } else { outermost - lanes[at] }
    }

    depth += lane_height * (outermost + 1)
  }

  rows
}

fn span_of(run: runs.Run, xs: [Int]) -> Span {
  Span { left: min(xs[run.from], xs[run.to]), right: max(xs[run.from], xs[run.to]) }
}

// Gives each span the lane just outside all the shorter ones that it overlaps.
fn nest(spans: [Span]) -> List<Size> {
  var lanes = List<Size>.filled(spans.size, 0)
  order = List.filled_by(spans.size, at => at).sorted_by(at => spans[at].right - spans[at].left)
  for done, at in order {
    for inner in order[..done] {
      if spans[inner].left < spans[at].right and spans[at].left < spans[inner].right {
        lanes[at] = max(lanes[at], lanes[inner] + 1)
      }
    }
  }

  lanes
}

// Long runs usually go above short ones, which takes them over the risers that end on this floor.
// If they pass more that begin here, as in a basement, they go below.
fn should_hang(sketch: Sketch, xs: [Int], level: Size, spans: [Span]) -> Bool {
  var balance = 0
  for riser in sketch.work.risers {
    vote = Int(sketch.work.bottom(riser) == level) - Int(sketch.work.top(riser) == level)
    x = xs[riser.stops[0]]
    if vote != 0 {
      balance += vote * spans.count(span => span.left < x < span.right)
    }
  }

  balance > 0
}
