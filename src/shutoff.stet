// Chooses the valves that shut off an apartment, and finds who else loses water.
part proofs/shutoff, proofs/remedy

import ./building { Building, joins }
import ./routes
import ./water { Route, flood, reaches }

pub data Shutoff { valves: List<Size>, also_dry: List<Size> }

// What it would take to get a shutoff. Each list is in the order of the records.
pub type Remedy =
  | free_valves(List<Size>)
  | valveless(List<Size>)  // Water gets in from these supplies past no valve at all.

// How water gets in past no working valve. The route goes from the apartment to the supply, and
// `stuck` has the stuck valves on it.
pub data OpenFeed { supply: Size, route: List<Size>, stuck: List<Size>, remedy: Remedy }

pub type Outcome =
  | shutoff(Shutoff)
  | unstoppable(OpenFeed)  // Water would still get in with every working valve closed.
  | no_supply              // No pipes lead there from a supply, so the records must be missing one.

pub spec fn has_water(building: Building, closed: [Size], id: Size) -> Bool {
  reaches(building, building.ids_of(:supply), closed, id)
}

pub spec fn all_work(building: Building, valves: [Size]) -> Bool {
  every id in valves {
    id < building.parts.size and building.parts[id].kind == :valve
  }
}

// Whether these are all working valves, and closing them leaves the apartment with no water.
pub spec fn isolates(building: Building, valves: [Size], apartment: Size) -> Bool {
  all_work(building, valves) and not has_water(building, valves, apartment)
}

pub spec fn loses_water(building: Building, valves: [Size], id: Size) -> Bool {
  has_water(building, [], id) and not has_water(building, valves, id)
}

// Whether pipes lead from the apartment to the valve without passing another working valve.
pub spec fn is_nearest(building: Building, valve: Size, apartment: Size) -> Bool {
  any id in 0..building.parts.size {
    joins(building.pipes, valve, id) and reaches(building, [apartment], building.ids_of(:valve), id)
  }
}

// Whether the route follows pipes from the apartment to a supply, past no working valve.
pub spec fn is_unvalved(building: Building, route: Route, apartment: Size) -> Bool {
  routes.leads_to(route, building, apartment, building.ids_of(:valve), building.ids_of(:supply))
}

// Whether the apartment could be left with no water, if `freed` worked too. Closing more valves
// never adds water, so it's enough to try closing them all.
pub spec fn has_shutoff(building: Building, freed: [Size], apartment: Size) -> Bool {
  not has_water(building, building.ids_of(:valve) + freed, apartment)
}

// Whether pipes lead from the apartment to this part past no valve, working or stuck.
pub spec fn is_valveless(building: Building, id: Size, apartment: Size) -> Bool {
  reaches(building, [apartment], building.ids_of(:valve) + building.ids_of(:stuck_valve), id)
}

// The stuck valves that pipes lead to from the apartment past no other valve.
pub spec fn nearest_stuck(building: Building, apartment: Size) -> [Size] {
  building.ids_of(:stuck_valve).filter(valve => any id in 0..building.parts.size {
    joins(building.pipes, valve, id) and is_valveless(building, id, apartment)
  })
}

pub spec fn without(ids: [Size], left_out: Size) -> [Size] { ids.filter(id => id != left_out) }

pub spec fn is_in_order(ids: [Size]) -> Bool {
  every late in 0..ids.size {
    every early in 0..late { ids[early] < ids[late] }
  }
}

pub fn plan(building: Building, apartment: Size) -> Outcome {
  require apartment < building.parts.size, building.parts[apartment].kind == :apartment
  claim never panics
  claim terminates

  claim (result is :no_supply) == not has_water(building, [], apartment)

  // It only gives up if no choice of working valves would do.
  claim if result is :unstoppable(_) {
    every valves: List<Size> { not isolates(building, valves, apartment) }
  }

  // It then gives a shortest way that water gets in, with its supply and just its stuck valves.
  claim if result is :unstoppable(feed) {
    is_unvalved(building, Route { parts: feed.route }, apartment)
      and feed.route.last() == feed.supply
      and every other: Route {
        if is_unvalved(building, other, apartment) { feed.route.size <= other.parts.size }
      }
  }

  claim if result is :unstoppable(feed) {
    every id: Size {
      feed.stuck.has(id) == (feed.route.has(id) and building.ids_of(:stuck_valve).has(id))
    }
  }

  claim if result is :unstoppable(feed) { feed.remedy == find_remedy(building, apartment) }

  // The valves all work, and they cut every supply.
  claim if result is :shutoff(found) { isolates(building, found.valves, apartment) }

  // The notice lists exactly the other apartments that lose water.
  claim if result is :shutoff(found) {
    every id: Size {
      found.also_dry.has(id)
        == (id < building.parts.size
          and building.parts[id].kind == :apartment
          and id != apartment
          and loses_water(building, found.valves, id))
    }
  }

  // Each valve is a nearest one, and none can be left open.
  claim if result is :shutoff(found) {
    every valve in found.valves { is_nearest(building, valve, apartment) }
  }

  claim if result is :shutoff(found) {
    every fewer: List<Size> {
      if (every id in fewer { found.valves.has(id) }) and isolates(building, fewer, apartment) {
        every valve in found.valves { fewer.has(valve) }
      }
    }
  }

  // Nobody loses water who could have kept it with some other choice of valves.
  claim if result is :shutoff(found) {
    every valves: List<Size> {
      if isolates(building, valves, apartment) {
        every id in found.also_dry { loses_water(building, valves, id) }
      }
    }
  }

  supplies = building.ids_of(:supply)
  had_water = flood(building, supplies, [])
  if not had_water[apartment] { return :no_supply }

  // The zone is all that no working valve can separate from the apartment.
  working = building.ids_of(:valve)
  zone = flood(building, [apartment], working)
  proof zone_shares_water(building, apartment, zone)
  if supplies.first_where(id => zone[id]) is some(supply) {
    proof supply_has_water(building, supply)
    route =
      routes.shortest(building, apartment, working, supplies) else panic("the zone has a supply")
    stuck = route.filter(id => building.parts[id].kind == :stuck_valve)
    remedy = find_remedy(building, apartment)
    return :unstoppable(OpenFeed { supply: route[route.size - 1], route, stuck, remedy })
  }

  // Of the valves around the zone, those that only lead on to dry pipes can stay open.
  border = touching(building, working, zone)
  keeps_water = flood(building, supplies, border)
  valves = touching(building, border, keeps_water)
  also_dry = building.ids_of(:apartment)
    .filter(id => id != apartment and had_water[id] and not keeps_water[id])

  proof border_is_nearest(building, apartment, zone, border)
  proof border_is_best(building, apartment, zone, border, keeps_water)
  proof wet_border_is_enough(building, border, keeps_water, valves)
  proof wet_border_is_needed(building, apartment, zone, border, keeps_water, valves)
  :shutoff(Shutoff { valves, also_dry })
}

fn find_remedy(building: Building, apartment: Size) -> Remedy {
  require apartment < building.parts.size, building.parts[apartment].kind == :apartment
  claim never panics
  claim terminates

  // Freeing the valves gives a shutoff, and leaving out any one of them doesn't.
  claim if result is :free_valves(valves) {
    has_shutoff(building, valves, apartment)
      and every id in valves { not has_shutoff(building, without(valves, id), apartment) }
  }

  // They're just the nearest stuck valves that freeing all the others wouldn't make up for.
  claim if result is :free_valves(valves) {
    candidates = nearest_stuck(building, apartment)
    is_in_order(valves) and every id: Size {
      valves.has(id)
        == (candidates.has(id) and not has_shutoff(building, without(candidates, id), apartment))
    }
  }

  // It says that freeing valves won't do exactly if there'd be no shutoff with all of them working.
  claim (result is :valveless(_))
    == not has_shutoff(building, building.ids_of(:stuck_valve), apartment)
  claim if result is :valveless(sources) {
    not sources.is_empty() and is_in_order(sources) and every id: Size {
      sources.has(id)
        == (building.ids_of(:supply).has(id) and is_valveless(building, id, apartment))
    }
  }

  supplies = building.ids_of(:supply)
  working = building.ids_of(:valve)
  stuck = building.ids_of(:stuck_valve)

  // The inner zone is all that no valve could separate from the apartment, even if it were freed.
  inner_zone = flood(building, [apartment], working + stuck)
  valveless = supplies.filter(id => inner_zone[id])
  if not valveless.is_empty() {
    proof freeing_is_useless(building, apartment, inner_zone, valveless[0])
    return :valveless(valveless)
  }

  // A nearest valve is needed if water would still get to it with the others closed.
  nearest = touching(building, stuck, inner_zone)
  keeps_water = flood(building, supplies, working + nearest)
  needed = touching(building, nearest, keeps_water)

  proof nearest_are_found(building, apartment, inner_zone, nearest)
  proof needed_are_exact(building, apartment, inner_zone, nearest, keeps_water, needed)
  :free_valves(needed)
}

// Those of `valves` that have a pipe to a part of `region`.
fn touching(building: Building, valves: [Size], region: [Bool]) -> List<Size> {
  proved require region.size == building.parts.size, every id in valves { id < region.size }
  claim are_touching(building, valves, region, result)
  claim if is_in_order(valves) { is_in_order(result) }

  valves.filter(valve => building.neighbors[valve].any(id => region[id]))
}
