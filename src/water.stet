// Where water can get to. The spec functions say what that means, in terms of the listed pipes.
import ./building { Building, joins }

pub spec data Route { parts: List<Size> }

// Whether `route` follows pipes from one of `starts` to `end`, and meets nothing that's closed.
pub spec fn is_open(
  route: Route,
  building: Building,
  starts: [Size],
  closed: [Size],
  end: Size,
) -> Bool {
  parts = route.parts
  parts.size > 0
    and starts.has(parts[0])
    and parts[parts.size - 1] == end
    and every at in 0..parts.size { not closed.has(parts[at]) }
    and every at in 1..parts.size { joins(building.pipes, parts[at - 1], parts[at]) }
}

pub spec fn reaches(building: Building, starts: [Size], closed: [Size], end: Size) -> Bool {
  any route: Route { is_open(route, building, starts, closed, end) }
}

pub spec fn has_water(building: Building, closed: [Size], id: Size) -> Bool {
  reaches(building, building.ids_of(:supply), closed, id)
}

pub spec fn loses_water(building: Building, valves: [Size], id: Size) -> Bool {
  has_water(building, [], id) and not has_water(building, valves, id)
}

// For each part, whether water that's let in at `starts` gets to it. A closed valve counts as dry.
pub fn flood(building: Building, starts: [Size], closed: [Size]) -> List<Bool> {
  require every id in starts { id < building.parts.size }
  require every id in closed { id < building.parts.size }
  claim never panics
  claim terminates
  claim result.size == building.parts.size
  claim every id in 0..result.size { result[id] == reaches(building, starts, closed, id) }

  is_closed = flags(building.parts.size, closed)
  var is_wet = List.filled(building.parts.size, false), pending = List<Size>()
  for at, start in starts {
    invariant every id in starts[..at] { is_wet[id] or closed.has(id) }

    if is_closed[start] { continue }
    is_wet[start] = true
    pending.push(start)
  }

  prove every id in pending { reaches(building, starts, closed, id) } by {
    reaches_start(building, starts, closed, id)
  }

  var done = 0
  while done < pending.size {
    invariant every id in 0..is_wet.size { is_wet[id] == pending.has(id) }
    invariant every id in pending { id < is_wet.size and reaches(building, starts, closed, id) }

    // Once every wet part is done, no open pipe leads out of them, so none has been missed.
    invariant every id in pending[..done] { has_spread(building, closed, is_wet, id) }
    decreases pending.size - done + is_wet.count(wet => not wet)

    part = pending[done]
    spec work_left = pending.size + is_wet.count(wet => not wet)
    for at, next in building.neighbors[part] {
      invariant pending.size + is_wet.count(wet => not wet) == work_left
      invariant every id in pending[..done] { has_spread(building, closed, is_wet, id) }
      invariant every id in building.neighbors[part][..at] { is_wet[id] or closed.has(id) }

      if is_wet[next] or is_closed[next] { continue }
      proof reaches_next(building, starts, closed, part, next)
      is_wet[next] = true
      pending.push(next)
    }

    done += 1
  }

  proof stays_inside(building, starts, closed, is_wet)
  is_wet
}

// For each of `count` ids, whether it's among `ids`.
pub fn flags(count: Size, ids: [Size]) -> List<Bool> {
  proved require every id in ids { id < count }
  claim result.size == count
  claim every id in 0..count { result[id] == ids.has(id) }

  var is_listed = List.filled(count, false)
  for id in ids { is_listed[id] = true }
  is_listed
}

pub spec fn has_spread(building: Building, closed: [Size], is_wet: [Bool], id: Size) -> Bool {
  id < building.neighbors.size and every next in building.neighbors[id] {
    (next < is_wet.size and is_wet[next]) or closed.has(next)
  }
}

pub proof fn reaches_start(building: Building, starts: [Size], closed: [Size], start: Size) {
  require starts.has(start), not closed.has(start)
  claim reaches(building, starts, closed, start)
  prove is_open(Route { parts: [start] }, building, starts, closed, start)
}

pub proof fn reaches_next(
  building: Building,
  starts: [Size],
  closed: [Size],
  from: Size,
  to: Size,
) {
  require reaches(building, starts, closed, from), joins(building.pipes, from, to)
  require not closed.has(to)
  claim reaches(building, starts, closed, to)
  prove every route: Route {
    if is_open(route, building, starts, closed, from) { reaches(building, starts, closed, to) }
  } by {
    prove is_open(Route { parts: route.parts + [to] }, building, starts, closed, to)
  }
}

// Whether `inside` holds all the starts, and no open pipe leads out of it.
pub spec fn is_sealed(building: Building, starts: [Size], closed: [Size], inside: [Bool]) -> Bool {
  inside.size == building.parts.size
    and (every id in starts { id < inside.size and (inside[id] or closed.has(id)) })
    and every id in 0..inside.size {
      if inside[id] { has_spread(building, closed, inside, id) }
    }
}

pub proof fn stays_inside(building: Building, starts: [Size], closed: [Size], inside: [Bool]) {
  require is_sealed(building, starts, closed, inside)
  claim every id in 0..inside.size {
    if reaches(building, starts, closed, id) { inside[id] }
  }
}

// What `flood` returns, for a proof to use.
pub spec fn wet_parts(building: Building, starts: [Size], closed: [Size]) -> [Bool] {
  claim result.size == building.parts.size
  claim every id in 0..result.size { result[id] == reaches(building, starts, closed, id) }

  range_list(0, building.parts.size).map(id => reaches(building, starts, closed, id))
}

pub proof fn flood_is_sealed(building: Building, starts: [Size], closed: [Size], wet: [Bool]) {
  require wet.size == building.parts.size, every id in starts { id < wet.size }
  require every id in 0..wet.size { wet[id] == reaches(building, starts, closed, id) }
  claim is_sealed(building, starts, closed, wet)
  claim every id in 0..wet.size {
    if wet[id] { not closed.has(id) }
  }

  prove every id in starts {
    if not closed.has(id) { wet[id] }
  } by {
    reaches_start(building, starts, closed, id)
  }

  prove every id in 0..wet.size {
    every next in building.neighbors[id] {
      if wet[id] and not closed.has(next) { wet[next] }
    }
  } by {
    reaches_next(building, starts, closed, id, next)
  }
}

pub proof fn opening_adds_water(building: Building, starts: [Size], closed: [Size], fewer: [Size]) {
  require every id in fewer { closed.has(id) }
  claim every id in 0..building.parts.size {
    if reaches(building, starts, closed, id) { reaches(building, starts, fewer, id) }
  }
}
