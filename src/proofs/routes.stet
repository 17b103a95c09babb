// Why a breadth-first search finds a shortest route.
part of routes

// What holds all through the search: each part was reached from one that's a step nearer.
spec fn is_partial_search(
  building: Building,
  starts: [Size],
  closed: [Size],
  search: Search,
) -> Bool {
  count = building.parts.size
  search.is_reached.size == count
    and search.distances.size == count
    and search.came_from.size == count
    and (every id in starts {
      id < count and search.is_reached[id] and search.distances[id] == 0
    })
    and search.order.size == search.is_reached.count(flag => flag)
    and (every id in search.order { id < count and search.distances[id] < search.order.size })
    and (every id in 0..count { search.is_reached[id] == search.order.has(id) })
    and (every far in 0..search.order.size {
      every near in 0..far {
        search.distances[search.order[near]] <= search.distances[search.order[far]]
      }
    })
    and every id in 0..count {
      if search.is_reached[id] {
        before = search.came_from[id]
        not closed.has(id)
          and (starts.has(id)
            or (before < count
              and search.is_reached[before]
              and search.distances[id] == search.distances[before] + 1
              and joins(building.pipes, before, id)))
      }
    }
}

// Whether each open neighbor of this part has been reached, at most one step further out.
spec fn is_expanded(building: Building, closed: [Size], search: Search, id: Size) -> Bool {
  every next in building.neighbors[id] {
    closed.has(next)
      or (search.is_reached[next] and search.distances[next] <= search.distances[id] + 1)
  }
}

proof fn no_route_is_shorter(building: Building, starts: [Size], closed: [Size], search: Search) {
  require is_partial_search(building, starts, closed, search)
  require every id in search.order { is_expanded(building, closed, search, id) }
  claim every route: Route {
    every end: Size {
      if is_open(route, building, starts, closed, end) {
        search.order.has(end) and search.distances[end] < route.parts.size
      }
    }
  }

  prove every route: Route {
    every end: Size {
      if is_open(route, building, starts, closed, end) {
        search.order.has(end) and search.distances[end] < route.parts.size
      }
    }
  } by {
    search_keeps_up(building, starts, closed, search, route, end, route.parts.size - 1)
  }
}

proof fn search_keeps_up(
  building: Building,
  starts: [Size],
  closed: [Size],
  search: Search,
  route: Route,
  end: Size,
  at: Int,
) {
  require is_partial_search(building, starts, closed, search)
  require every id in search.order { is_expanded(building, closed, search, id) }
  require is_open(route, building, starts, closed, end), 0 <= at < route.parts.size
  claim search.order.has(route.parts[at]) and search.distances[route.parts[at]] <= at

  if at > 0 {
    search_keeps_up(building, starts, closed, search, route, end, at - 1)
  }
}
