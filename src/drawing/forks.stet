// Decides which way a riser follows, where several lead up or down from one junction.
//
// A *way* leaves a junction's floor by one pipe, either straight from the junction or after some
// valves on that floor. An apartment or a supply with several pipes counts as a junction.
import ../building { Building, Pipe }

pub table Direction | sign: Int {
  up                | 1
  down              | -1
}

pub fn Direction.opposite(self) -> Direction {
  if self is :up { :down } else { :up }
}

// For each junction and direction that has a way, the pipe by which the riser leaves the floor.
pub fn choose(building: Building) -> Map<(Size, Direction), Pipe> {
  var chosen = Map<(Size, Direction), Pipe>()
  for direction in Direction.all {
    // Going down is the mirror image of going up, so the rest only speaks of climbing.
    heights = building.parts.map(part => part.level * direction.sign)
    peaks = find_peaks(building, heights)

    var ways = Map<Size, List<Way>>()
    for pipe in building.pipes {
      climb = heights[pipe.to] - heights[pipe.from]
      if climb == 0 { continue }
      (low, high) = if climb > 0 { (pipe.from, pipe.to) } else { (pipe.to, pipe.from) }
      junction = junction_behind(building, low, high) else continue
      ways.get_or_insert(junction, []).push(Way {
        pipe,
        is_dead_end: is_dead_end(building, low, high),
        peak: peaks[high],
        length: climb.abs(),
      })
    }

    // Of equal ways, this takes the first listed.
    for junction, rivals in ways {
      best = rivals.min_by(way => way.rank()) else panic("it's listed because it has a way")
      chosen[(junction, direction)] = best.pipe
    }
  }

  chosen
}

data Way { pipe: Pipe, is_dead_end: Bool, peak: Int, length: Int }

fn Way.rank(self) -> (Bool, Int, Int) { (@is_dead_end, -@peak, @length) }

// Follows a pipe back from its end at `near`, through the valves of that floor, to another part.
fn junction_behind(building: Building, near: Size, far: Size) -> Size? {
  var before = far, here = near
  while building.parts[here].kind.is_valve() {
    next = try building.neighbors[here].first_where(id => id != before)
    if building.parts[next].level != building.parts[near].level { return none }
    before = here
    here = next
  }

  here
}

pub fn is_dead_end(building: Building, from: Size, to: Size) -> Bool {
  var before = from, here = to
  loop {
    next = building.neighbors[here].first_where(id => id != before) else return true
    if not building.parts[here].kind.is_valve() or next == to { return false }
    before = here
    here = next
  }
}

// For each part, the greatest height that pipes lead to from it, without ever going down.
fn find_peaks(building: Building, heights: [Int]) -> List<Int> {
  var peaks = copy heights, is_done = List.filled(heights.size, false)

  // Working back from the highest parts first, each part only has to be visited once.
  for top in List.filled_by(heights.size, id => id).sorted_by(id => -heights[id]) {
    var pending: List<Size> = [top]
    while pending.pop() is some(id) {
      if is_done[id] { continue }
      is_done[id] = true
      peaks[id] = heights[top]
      pending.append(building.neighbors[id].filter(other => heights[other] <= heights[id]))
    }
  }

  peaks
}
