// Puts the risers in an order in which the pipes between them rarely cross one.
//
// The risers of any one floor are drawn from left to right in this order. It doesn't give their
// numbers, since a later riser may fit to the left of an earlier one if they share no floor.
//
// Finding the best order is NP-hard, so this improves a few good guesses and takes the cheapest.
import ./risers { Pipework }

const crossing_cost = 1000  // One crossing is worse than many detours.
const interlock_cost = 100  // It's a crossing too, but one that leaves the risers clear.
const detour_cost = 1
const max_guesses = 12

// A connection along a floor to another riser.
data Bridge { other: Size, level: Size }

// What the order needs to know about a riser.
data Stack { bottom: Size, top: Size, bridges: List<Bridge> = [] }

pub fn arrange(take work: Pipework) -> Pipework {
  order = best_order(find_stacks(work))
  work.risers = order.map(index => work.risers[index])
  work
}

// Each point counts as part of its nearest riser, so a bridge is a line whose ends have different
// ones.
fn find_stacks(work: Pipework) -> List<Stack> {
  var stacks = work.risers.map(riser => Stack { bottom: work.bottom(riser), top: work.top(riser) })
  nearest = work.nearest_stops()
  for id, point in work.points {
    here = nearest[id] else continue
    for other in point.beside {
      if nearest[other] is some(there) and there.riser != here.riser {
        stacks[here.riser].bridges.push(Bridge { other: there.riser, level: point.level })
      }
    }
  }

  stacks
}

// What it costs for a bridge on this level to go past the stack. It can go round a stack's end.
fn Stack.toll(self, level: Size) -> Int {
  if @bottom < level < @top { crossing_cost } else { detour_cost }
}

fn best_order(stacks: [Stack]) -> List<Size> {
  listed = listed_order(stacks)
  starts = listed.sorted_by(index => Set.of(stacks[index].bridges.map(bridge => bridge.other)).size)
  var best = improve(stacks, listed)
  for start in starts.first_items(max_guesses) {
    order = improve(stacks, follow_bridges(stacks, start))
    if full_cost(stacks, order) < full_cost(stacks, best) { best = order }
  }

  // A mirror image costs the same, so take the one that's closer to the order of the records.
  if best.size > 1 and best[0] > best[best.size - 1] { best.reverse() }
  best
}

fn listed_order(stacks: [Stack]) -> List<Size> { List.filled_by(stacks.size, index => index) }

// The stacks in the order that a walk along the bridges meets them.
fn follow_bridges(stacks: [Stack], start: Size) -> List<Size> {
  var met = Set<Size>()
  var pending = listed_order(stacks).reversed() + [start]
  while pending.pop() is some(index) {
    if not met.add(index) { continue }
    for bridge in reverse stacks[index].bridges { pending.push(bridge.other) }
  }

  met.keys()
}

fn positions(count: Size, order: [Size]) -> List<Size> {
  var position = List<Size>.filled(count, 0)
  for at, index in order { position[index] = at }
  position
}

fn cost(stacks: [Stack], order: [Size]) -> Int {
  position = positions(stacks.size, order)
  var total = 0
  for at, index in order {
    for bridge in stacks[index].bridges {
      for between in at + 1..position[bridge.other] {
        total += stacks[order[between]].toll(bridge.level)
      }
    }
  }

  total
}

// The moves leave out interlocks, which are slow to count, so these only decide among the guesses.
fn full_cost(stacks: [Stack], order: [Size]) -> Int {
  cost(stacks, order) + interlock_cost * count_interlocks(stacks, order)
}

// Two bridges on one floor cross each other if just one end of each is between the other's ends.
fn count_interlocks(stacks: [Stack], order: [Size]) -> Int {
  position = positions(stacks.size, order)
  var right_ends = Map<Size, List<Size>>(), count = 0
  for at, index in order {
    onward = stacks[index].bridges.filter(bridge => position[bridge.other] > at)
    for bridge in onward {
      count += right_ends.get_or_insert(bridge.level, [])
        .count(end => at < end < position[bridge.other])
    }

    for bridge in onward { right_ends[bridge.level].push(position[bridge.other]) }
  }

  count
}

// Moves one stack at a time to its cheapest place, until no move helps.
fn improve(stacks: [Stack], take order: List<Size>) -> List<Size> {
  var has_moved = true
  while has_moved {
    has_moved = false
    for index in 0..stacks.size {
      was_at = order.find(index) else panic("an order has every stack")
      _ = order.remove(was_at)
      costs = insertion_costs(stacks, order, index)
      cheapest = costs.find_min_by(total => total) else panic("there's always a place")
      is_better = costs[cheapest] < costs[was_at]
      order.insert(if is_better { cheapest } else { was_at }, index)
      has_moved = has_moved or is_better
    }
  }

  order
}

// For each place among `others`, how much more it costs to put `moving` there than on the left.
fn insertion_costs(stacks: [Stack], others: [Size], moving: Size) -> List<Int> {
  position = positions(stacks.size, others)
  var costs: List<Int> = [0], total = 0
  for at, passed in others {
    // When the two change places, only their own bridges come to span more or fewer stacks.
    for bridge in stacks[moving].bridges {
      if bridge.other != passed {
        total += (at - position[bridge.other]).sign() * stacks[passed].toll(bridge.level)
      }
    }

    for bridge in stacks[passed].bridges {
      if bridge.other != moving {
        total += (position[bridge.other] - at).sign() * stacks[moving].toll(bridge.level)
      }
    }

    costs.push(total)
  }

  costs
}
