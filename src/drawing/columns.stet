// Decides how far across the page each point goes.
//
// A riser has one column on all its floors. Every other point has a column to itself on its floor,
// so whichever heights the runs get, no upright line can go through a symbol or along another line.
import ../building { Building }
import ./risers { Pipework }
import ./runs { Sketch }
import ./ties { Branch, Core, Pruned }

// The room that something needs on each side of its column.
pub data Extent { left: Int, right: Int }

pub data Columns { points: List<Int>, width: Int }

const smoothing_passes = 200
const max_move = 32  // In sites. Without a limit, a floor with a large mesh of pipes is slow.

// A core with the points that hang from it, which are listed outward.
data Site {
  level: Size,
  position: F64,  // On a scale that has each riser at its index.
  core: Core,
  anchors: List<Size>,  // The points of the core.
  left: List<Size> = [],
  right: List<Size> = [],
}

// `extents` has one for each point, and `riser_extent` is the least that a riser needs.
pub fn place(
  building: Building,
  sketch: Sketch,
  pruned: Pruned,
  extents: [Extent],
  riser_extent: Extent,
) -> Columns {
  var sites = find_sites(sketch, pruned)
  var site_of = Map<Size, Size>()
  for index, site in sites {
    for id in site.anchors { site_of[id] = index }
  }

  for index, edit site in sites {
    is_tied_left = site.anchors.any(id => pruned.ties[id].any(tie => site_of[tie.to] < index))
    site.hang(building, site.anchors.flat_map(id => pruned.branches[id]), is_tied_left)
  }

  // What's on a tie goes next to the end with fewer ties, which a valve is likelier to be for.
  for id, onward in pruned.ties {
    for tie in onward {
      if (onward.size, tie.to) > (pruned.ties[tie.to].size, id) { continue }
      edit site = sites[site_of[id]]
      edit side = if site_of[tie.to] < site_of[id] { site.left } else { site.right }
      side.extend(tie.between.points)
    }
  }

  pack(sketch, sites, extents, riser_extent)
}

// The sites of each floor in turn, from left to right.
fn find_sites(sketch: Sketch, pruned: Pruned) -> List<Site> {
  work = sketch.work
  var sites = List<Site>()
  for index, riser in work.risers {
    for level in work.bottom(riser)..=work.top(riser) {
      anchors = riser.stops.filter(id => work.points[id].level == level)
      sites.push(Site { level, position: F64(index), core: :riser(index), anchors })
    }
  }

  loose = loose_cores(sketch, pruned)
  positions = smooth_positions(sketch, pruned, loose)
  for id in loose {
    sites.push(Site {
      level: work.points[id].level,
      position: positions[id],
      core: :point(id),
      anchors: [id],
    })
  }

  sites.sort_by(site => (site.level, site.position))
  sites.chunks_by(site => site.level).flat_map(floor => untangle(copy floor, sketch.work, pruned))
}

// The rubber band takes no heed of crossings. So each loose core of a floor in turn moves to the
// nearest place where its ties cross the least.
fn untangle(take floor: List<Site>, work: Pipework, pruned: Pruned) -> List<Site> {
  for core in floor.map(site => site.core) {
    if core is :riser(_) { continue }
    from = floor.find_where(site => site.core == core) else panic("a move loses no site")
    ends = far_ends(floor, pruned)

    // Gap n is just before site n.
    var gap = from, fewest = crossings_at(floor, work, ends, from, from)
    for step in 1..=max_move {
      for other in [from - step, from + 1 + step] {
        if fewest == 0 or not 0 <= other <= floor.size { continue }
        count = crossings_at(floor, work, ends, from, other)
        if count < fewest { (gap, fewest) = (other, count) }
      }
    }

    if gap == from { continue }
    floor.insert(gap, Site { ..floor[from], position: floor[max(gap - 1, 0)].position })
    _ = floor.remove(if from < gap { from } else { from + 1 })
  }

  floor
}

// For each site of a floor, the sites that it's tied to.
fn far_ends(floor: [Site], pruned: Pruned) -> List<List<Size>> {
  var site_of = Map<Size, Size>()
  for at, site in floor {
    for id in site.anchors { site_of[id] = at }
  }

  floor.map(site => {
    site.anchors.flat_map(id => pruned.ties[id].map(tie => site_of[tie.to]))
  })
}

// How many risers and other ties the ties of one site would cross, if it were in this gap.
fn crossings_at(floor: [Site], work: Pipework, ends: [List<Size>], moving: Size, gap: Size) -> Int {
  var count = 0
  for end in ends[moving] {
    (first, last) = if end < gap { (end + 1, gap) } else { (gap, end) }
    for passed in first..last {
      if passed == moving { continue }
      count += ends[passed].count(far => far != moving and far != end and not first <= far < last)
      if floor[passed].core is :riser(index) {
        riser = work.risers[index]
        count += Int(work.bottom(riser) < floor[passed].level < work.top(riser))
      }
    }
  }

  count
}

// The cores that aren't on a riser, in the order that a walk along their ties meets them.
fn loose_cores(sketch: Sketch, pruned: Pruned) -> List<Size> {
  var met = Set<Size>(), pending = List<Size>()
  for id in reverse 0..pruned.is_core.size {
    if pruned.is_core[id] { pending.push(id) }
  }

  for riser in sketch.work.risers { pending.extend(riser.stops) }
  while pending.pop() is some(id) {
    if met.add(id) { pending.append(pruned.ties[id].map(tie => tie.to)) }
  }

  met.keys().filter(id => sketch.riser_of[id] is none)
}

// Lets each loose core settle between its neighbors, as on a rubber band that's tied to the risers.
// Those that aren't tied to any go on the far right.
fn smooth_positions(sketch: Sketch, pruned: Pruned, loose: [Size]) -> List<F64> {
  var positions =
    sketch.work.nearest_stops().map(stop => F64(stop?.riser else sketch.work.risers.size))
  for _ in 0..smoothing_passes {
    for id in loose {
      onward = pruned.ties[id]
      if onward.is_empty() { continue }
      positions[id] = onward.sum(tie => positions[tie.to]) / F64(onward.size)
    }
  }

  positions
}

// Shares the branches between the two sides, so that they read in the order of the records. One
// with a supply goes where it won't be in the way of a header.
fn Site.hang(edit self, building: Building, branches: [Branch], is_tied_left: Bool) {
  var others = List<Branch>(), to_supplies = List<Size>()
  for branch in branches.sorted_by(branch => branch.last_point()) {
    if branch.has_supply(building) {
      to_supplies.extend(branch.points)
    } else {
      others.push(branch)
    }
  }

  half = others.size / 2
  for branch in reverse others[..half] { @left.extend(branch.points) }
  for branch in others[half..] { @right.extend(branch.points) }
  if is_tied_left { @right.extend(to_supplies) } else { @left.extend(to_supplies) }
}

// The points that keep close to a riser on one floor, from left to right.
data Cluster { level: Size, before: List<Size>, stops: List<Size>, after: List<Size> }

// Puts each riser as far left as all its floors allow.
fn pack(sketch: Sketch, sites: [Site], extents: [Extent], riser_extent: Extent) -> Columns {
  var clusters = List.filled(sketch.work.risers.size, List<Cluster>())
  var columns = Columns { points: List.filled(extents.size, 0), width: 0 }
  for floor in sites.chunks_by(site => site.level) {
    if floor.any(site => site.core is :riser(_)) {
      gather(floor, edit clusters)
    } else {
      _ = columns.line_up(floor.flat_map(site => site.in_order()), extents, 0)
    }
  }

  var used = Map<Size, Int>()
  for floors in clusters {
    var x = 0
    for cluster in floors {
      x = max(x, (used.get(cluster.level) else 0) + cluster.reach_left(extents, riser_extent))
    }

    for cluster in floors {
      _ = columns.line_up(cluster.before, extents, x - cluster.reach_left(extents, riser_extent))
      for id in cluster.stops { columns.points[id] = x }
      used[cluster.level] =
        columns.line_up(cluster.after, extents, x + cluster.extent(extents, riser_extent).right)
    }
  }

  columns
}

fn Site.in_order(self) -> List<Size> { @left.reversed() + @anchors + @right }

// Gives each site of a floor to the cluster of the nearest riser.
fn gather(floor: [Site], edit clusters: List<List<Cluster>>) {
  var previous: Size? = none, waiting = List<Size>()
  for at, site in floor {
    if site.core is :riser(index) {
      before = replace(edit waiting, []) + site.left.reversed()
      clusters[index].push(Cluster {
        level: site.level,
        before,
        stops: site.anchors,
        after: site.right,
      })

      previous = index
      continue
    }

    next = floor[at..].first_where(other => other.core is :riser(_))?.position else F64.infinity()
    if previous is some(index) and site.position - F64(index) <= next - site.position {
      clusters[index][clusters[index].size - 1].after.append(site.in_order())
    } else {
      waiting.append(site.in_order())
    }
  }
}

// The room that the riser itself needs on this floor.
fn Cluster.extent(self, extents: [Extent], least: Extent) -> Extent {
  var extent = least
  for id in @stops {
    extent = Extent {
      left: max(extent.left, extents[id].left),
      right: max(extent.right, extents[id].right),
    }
  }

  extent
}

fn Cluster.reach_left(self, extents: [Extent], least: Extent) -> Int {
  @extent(extents, least).left + @before.sum(id => extents[id].left + extents[id].right)
}

// Places points side by side from `start`, and returns where they end.
fn Columns.line_up(edit self, ids: [Size], extents: [Extent], start: Int) -> Int {
  var x = start
  for id in ids {
    @points[id] = x + extents[id].left
    x += extents[id].left + extents[id].right
  }

  @width = max(@width, x)
  x
}
