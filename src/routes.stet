// Finds a shortest way through the pipes, by a breadth-first search.
part proofs/routes

import ./building { Building, joins }
import ./water { Route, is_open, reaches }

// `order` has the parts that were reached, nearest first. The other lists have an item for each
// part, which means nothing unless it was reached.
data Search {
  order: List<Size>,
  is_reached: List<Bool>,
  distances: List<Size>,
  came_from: List<Size>,
}

// Whether `route` follows pipes from one of `starts` to one of `goals`, past nothing that's closed.
pub spec fn leads_to(
  route: Route,
  building: Building,
  starts: [Size],
  closed: [Size],
  goals: [Size],
) -> Bool {
  any goal in goals { is_open(route, building, starts, closed, goal) }
}

pub fn shortest(building: Building, starts: [Size], closed: [Size], goals: [Size]) -> List<Size>? {
  require every id in starts { id < building.parts.size and not closed.has(id) }
  require every id in closed { id < building.parts.size }
  claim never panics
  claim terminates
  claim if result is none {
    every goal in goals { not reaches(building, starts, closed, goal) }
  }

  claim if result is some(parts) { leads_to(Route { parts }, building, starts, closed, goals) }
  claim if result is some(parts) {
    every other: Route {
      if leads_to(other, building, starts, closed, goals) { parts.size <= other.parts.size }
    }
  }

  search = search_from(building, starts, closed)
  proof no_route_is_shorter(building, starts, closed, search)
  goal = try search.order.first_where(id => goals.has(id))

  var route = List<Size>.filled(search.distances[goal] + 1, goal)
  for at in reverse 0..route.size - 1 {
    invariant route[route.size - 1] == goal
    invariant every step in at..route.size {
      route[step] < building.parts.size
        and search.is_reached[route[step]]
        and search.distances[route[step]] == step
    }

    invariant every step in at + 1..route.size { route[step - 1] == search.came_from[route[step]] }

    route[at] = search.came_from[route[at + 1]]
  }

  prove is_open(Route { parts: route }, building, starts, closed, goal)
  route
}

fn search_from(building: Building, starts: [Size], closed: [Size]) -> Search {
  proved require every id in starts { id < building.parts.size and not closed.has(id) }
  proved require every id in closed { id < building.parts.size }
  claim never panics
  claim terminates
  claim is_partial_search(building, starts, closed, result)
  claim every id in result.order { is_expanded(building, closed, result, id) }

  count = building.parts.size
  is_closed = water.flags(count, closed)
  var search = Search {
    order: [],
    is_reached: List.filled(count, false),
    distances: List.filled(count, 0),
    came_from: List.filled(count, 0),
  }

  for start in starts {
    if search.is_reached[start] { continue }
    search.order.push(start)
    search.is_reached[start] = true
  }

  var done = 0
  while done < search.order.size {
    invariant is_partial_search(building, starts, closed, search)
    invariant every id in search.order[..done] { is_expanded(building, closed, search, id) }
    invariant done == search.order.size or every id in search.order {
      search.distances[id] <= search.distances[search.order[done]] + 1
    }

    decreases count - done

    part = search.order[done]
    for at, next in building.neighbors[part] {
      invariant is_partial_search(building, starts, closed, search)
      invariant done < search.order.size and search.order[done] == part
      invariant every id in search.order[..done] { is_expanded(building, closed, search, id) }
      invariant every id in search.order { search.distances[id] <= search.distances[part] + 1 }
      invariant every id in building.neighbors[part][..at] {
        search.is_reached[id] or closed.has(id)
      }

      if search.is_reached[next] or is_closed[next] { continue }
      search.order.push(next)
      search.is_reached[next] = true
      search.distances[next] = search.distances[part] + 1
      search.came_from[next] = part
    }

    done += 1
  }

  search
}
