// Decides how far below its floor's ceiling each run goes.
//
// Runs that overlap get different lanes, with the shorter ones nested inside the longer. So the
// branches of a tree never cross each other. The sides of a loop can't be nested, so each has lanes
// of its own.
import ./runs { Sketch }
import ./ties { Loop }

const lane_height = 36

// Depths below a ceiling. A point that has runs is drawn at theirs, and has none of its own.
pub data Rows { runs: List<Size>, points: Map<Size, Size> }

// What's in one tier of a floor. `bare` are the points that have no run, such as a riser's valves.
data Tier { runs: List<Size> = [], bare: List<Size> = [], loops: List<Loop> = [] }

data Span { left: Int, right: Int }

// Runs that are placed together. `lanes` has each one's, counting from the strip's top.
data Strip { span: Span, height: Size = 0, lanes: Map<Size, Size> = Map() }

pub fn place(sketch: Sketch, loops: [Loop], xs: [Int]) -> Rows {
  var tiers = Map<(Size, Int), Tier>()
  for index, run in sketch.runs {
    tiers.get_or_insert((sketch.level_of(run), sketch.tier_of(run)), Tier {}).runs.push(index)
  }

  for found in loops {
    members = found.sides.flat_map(side => side.between.runs.map(index => sketch.runs[index]))
    for key in Set.of(members.map(run => (sketch.level_of(run), sketch.tier_of(run)))) {
      tiers[key].loops.push(found)
    }
  }

  for id, point in sketch.work.points {
    if point.beside.is_empty() {
      tiers.get_or_insert((point.level, sketch.tiers[id]), Tier {}).bare.push(id)
    }
  }

  var rows = Rows { runs: List.filled(sketch.runs.size, 0), points: Map() }
  var used = Map<Size, Size>()
  for (level, number) in reverse tiers.keys().sorted() {
    tier = tiers[(level, number)]
    edit depth = used.get_or_insert(level, 0)

    // These get a row to themselves, since a run may cross their riser in any lane.
    for id in tier.bare { rows.points[id] = depth }
    if not tier.bare.is_empty() { depth += lane_height }

    if tier.runs.is_empty() { continue }
    spans = tier.runs.map(index => span_of(sketch.runs[index], xs))
    whole = tier.arrange(spans, should_hang(sketch, xs, level, spans))
    for index, lane in whole.lanes { rows.runs[index] = depth + lane_height * lane }
    depth += lane_height * whole.height
  }

  rows
}

fn span_of(run: runs.Run, xs: [Int]) -> Span {
  Span { left: min(xs[run.from], xs[run.to]), right: max(xs[run.from], xs[run.to]) }
}

// `spans` has one for each of the tier's runs.
fn Tier.arrange(self, spans: [Span], is_hanging: Bool) -> Strip {
  var strips = Map<Size, Strip>()  // By one of their runs.
  for at, index in @runs {
    strips[index] = Strip { span: spans[at], height: 1, lanes: Map.of_pairs([(index, 0)]) }
  }

  for found in @loops {
    sides =
      found.sides.map(side => side.between.runs.filter_map(index => strips.swap_remove(index)))
    whole = pile(sides.filter(side => not side.is_empty()).map(side => nest(side, is_hanging)))
    strips[whole.lanes.keys()[0]] = whole
  }

  nest(strips.values(), is_hanging)
}

// Puts each strip above the one before it.
fn pile(strips: [Strip]) -> Strip {
  var whole = Strip { span: strips[0].span }
  for strip in reverse strips { whole.add(strip, whole.height) }
  whole
}

// Puts each strip just outside all the shorter ones that it overlaps.
fn nest(strips: [Strip], is_hanging: Bool) -> Strip {
  spans = strips.map(strip => strip.span)
  var reach = strips.map(strip => strip.height)  // How many lanes out each one's far edge is.
  order = List.filled_by(spans.size, at => at).sorted_by(at => spans[at].right - spans[at].left)
  for done, at in order {
    for inner in order[..done] {
      if spans[inner].left < spans[at].right and spans[at].left < spans[inner].right {
        reach[at] = max(reach[at], reach[inner] + strips[at].height)
      }
    }
  }

  height = reach.max() else panic("there's a strip to nest")
  var whole = Strip { span: spans[0] }
  for at, strip in strips {
    whole.add(strip, if is_hanging { reach[at] - strip.height } else { height - reach[at] })
  }

  whole
}

fn Strip.add(edit self, other: Strip, top: Size) {
  @span = Span { left: min(@span.left, other.span.left), right: max(@span.right, other.span.right) }
  @height = max(@height, top + other.height)
  for index, lane in other.lanes { @lanes[index] = top + lane }
}

// Long runs usually go above short ones, which takes them over the risers that end on this floor.
// If they pass more that begin here, as in a basement, they go below.
fn should_hang(sketch: Sketch, xs: [Int], level: Size, spans: [Span]) -> Bool {
  var balance = 0
  for riser in sketch.work.risers {
    vote = Int(sketch.work.bottom(riser) == level) - Int(sketch.work.top(riser) == level)
    x = xs[riser.stops[0]]
    if vote != 0 {
      balance += vote * spans.count(span => span.left < x < span.right)
    }
  }

  balance > 0
}
