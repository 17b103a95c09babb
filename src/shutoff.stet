// Chooses the valves that shut off a job's feeds, and finds who else loses water.
part proofs/shutoff, proofs/remedy

import ./building { Building, joins }
import ./jobs { Job }
import ./losses { Losses }
import ./routes
import ./water { Route, flood, has_water, loses_water, reaches }

pub data Shutoff { valves: List<Size>, losses: Losses }

// What it would take to get a shutoff. Each list is in the order of the records.
pub type Remedy =
  | free_valves(List<Size>)
  | valveless(List<Size>)  // Water gets in from these supplies past no valve at all.

// How water gets in past no working valve. The route goes from a feed to the supply, and
// `stuck` has the stuck valves on it.
pub data OpenWay { supply: Size, route: List<Size>, stuck: List<Size>, remedy: Remedy }

pub type Outcome =
  | shutoff(Shutoff)
  | unstoppable(OpenWay)  // Water would still get in with every working valve closed.
  | no_supply(Size)       // No supply leads to this feed, so the records must be missing a pipe.

pub spec fn all_work(building: Building, valves: [Size]) -> Bool {
  every id in valves {
    id < building.parts.size and building.parts[id].kind == :valve
  }
}

// Whether these are all working valves, and closing them leaves the feeds with no water.
pub spec fn isolates(building: Building, valves: [Size], feeds: [Size]) -> Bool {
  all_work(building, valves) and every id in feeds { not has_water(building, valves, id) }
}

// Whether pipes lead from the feeds to the valve without passing another working valve.
pub spec fn is_nearest(building: Building, valve: Size, feeds: [Size]) -> Bool {
  any id in 0..building.parts.size {
    joins(building.pipes, valve, id) and reaches(building, feeds, building.ids_of(:valve), id)
  }
}

// Whether the route follows pipes from the feeds to a supply, past no working valve.
pub spec fn is_unvalved(building: Building, route: Route, feeds: [Size]) -> Bool {
  routes.leads_to(route, building, feeds, building.ids_of(:valve), building.ids_of(:supply))
}

// Whether the feeds could be left with no water, if `freed` worked too. Closing more valves
// never adds water, so it's enough to try closing them all.
pub spec fn has_shutoff(building: Building, freed: [Size], feeds: [Size]) -> Bool {
  every id in feeds { not has_water(building, building.ids_of(:valve) + freed, id) }
}

// Whether pipes lead from the feeds to this part past no valve, working or stuck.
pub spec fn is_valveless(building: Building, id: Size, feeds: [Size]) -> Bool {
  reaches(building, feeds, building.ids_of(:valve) + building.ids_of(:stuck_valve), id)
}

// The stuck valves that pipes lead to from the feeds past no other valve.
pub spec fn nearest_stuck(building: Building, feeds: [Size]) -> [Size] {
  building.ids_of(:stuck_valve).filter(valve => any id in 0..building.parts.size {
    joins(building.pipes, valve, id) and is_valveless(building, id, feeds)
  })
}

pub spec fn without(ids: [Size], left_out: Size) -> [Size] { ids.filter(id => id != left_out) }

pub spec fn is_in_order(ids: [Size]) -> Bool {
  every late in 0..ids.size {
    every early in 0..late { ids[early] < ids[late] }
  }
}

pub fn plan(building: Building, job: Job) -> Outcome {
  require job.is_in(building)
  claim never panics
  claim terminates

  // If no supply leads to some feed, it names the first such feed.
  claim (result is :no_supply(_)) == any id in job.feeds { not has_water(building, [], id) }
  claim if result is :no_supply(first) {
    not has_water(building, [], first) and any at in 0..job.feeds.size {
      job.feeds[at] == first and every id in job.feeds[..at] { has_water(building, [], id) }
    }
  }

  // It only gives up if no choice of working valves would do.
  claim if result is :unstoppable(_) {
    every valves: List<Size> { not isolates(building, valves, job.feeds) }
  }

  // It then gives a shortest way that water gets in, with its supply and just its stuck valves.
  claim if result is :unstoppable(way) {
    is_unvalved(building, Route { parts: way.route }, job.feeds)
      and way.route.last() == way.supply
      and every other: Route {
        if is_unvalved(building, other, job.feeds) { way.route.size <= other.parts.size }
      }
  }

  claim if result is :unstoppable(way) {
    every id: Size {
      way.stuck.has(id) == (way.route.has(id) and building.ids_of(:stuck_valve).has(id))
    }
  }

  claim if result is :unstoppable(way) { way.remedy == find_remedy(building, job.feeds) }

  // The valves all work, and they cut every supply.
  claim if result is :shutoff(found) { isolates(building, found.valves, job.feeds) }

  // The losses are those that closing these valves would cause.
  claim if result is :shutoff(found) { found.losses == losses.find(building, job, found.valves) }

  // Each valve is a nearest one, and none can be left open.
  claim if result is :shutoff(found) {
    every valve in found.valves { is_nearest(building, valve, job.feeds) }
  }

  claim if result is :shutoff(found) {
    every fewer: List<Size> {
      if (every id in fewer { found.valves.has(id) }) and isolates(building, fewer, job.feeds) {
        every valve in found.valves { fewer.has(valve) }
      }
    }
  }

  // Nobody loses water who could have kept it with some other choice of valves.
  claim if result is :shutoff(found) {
    every valves: List<Size> {
      if isolates(building, valves, job.feeds) {
        every id in 0..building.parts.size {
          if loses_water(building, found.valves, id) { loses_water(building, valves, id) }
        }
      }
    }
  }

  supplies = building.ids_of(:supply)
  had_water = flood(building, supplies, [])
  if job.feeds.first_where(id => not had_water[id]) is some(id) { return :no_supply(id) }

  // The zone is all that no working valve can separate from the feeds.
  working = building.ids_of(:valve)
  zone = flood(building, job.feeds, working)
  proof zone_shares_water(building, job.feeds, zone)
  if supplies.first_where(id => zone[id]) is some(supply) {
    proof supply_has_water(building, supply)
    route =
      routes.shortest(building, job.feeds, working, supplies) else panic("the zone has a supply")
    stuck = route.filter(id => building.parts[id].kind == :stuck_valve)
    remedy = find_remedy(building, job.feeds)
    return :unstoppable(OpenWay { supply: route[route.size - 1], route, stuck, remedy })
  }

  // Of the valves around the zone, those that only lead on to dry pipes can stay open.
  border = touching(building, working, zone)
  keeps_water = flood(building, supplies, border)
  valves = touching(building, border, keeps_water)

  proof border_is_nearest(building, job.feeds, zone, border)
  proof border_is_best(building, job.feeds, zone, border, keeps_water)
  proof wet_border_is_enough(building, border, keeps_water, valves)
  proof wet_border_is_needed(building, job.feeds, zone, border, keeps_water, valves)
  :shutoff(Shutoff { valves, losses: losses.find(building, job, valves) })
}

fn find_remedy(building: Building, feeds: [Size]) -> Remedy {
  require feeds.all(id => id < building.parts.size and building.parts[id].kind == :apartment)
  claim never panics
  claim terminates

  // Freeing the valves gives a shutoff, and leaving out any one of them doesn't.
  claim if result is :free_valves(valves) {
    has_shutoff(building, valves, feeds)
      and every id in valves { not has_shutoff(building, without(valves, id), feeds) }
  }

  // They're just the nearest stuck valves that freeing all the others wouldn't make up for.
  claim if result is :free_valves(valves) {
    candidates = nearest_stuck(building, feeds)
    is_in_order(valves) and every id: Size {
      valves.has(id)
        == (candidates.has(id) and not has_shutoff(building, without(candidates, id), feeds))
    }
  }

  // It says that freeing valves won't do exactly if there'd be no shutoff with all of them working.
  claim (result is :valveless(_)) == not has_shutoff(building, building.ids_of(:stuck_valve), feeds)
  claim if result is :valveless(sources) {
    not sources.is_empty() and is_in_order(sources) and every id: Size {
      sources.has(id) == (building.ids_of(:supply).has(id) and is_valveless(building, id, feeds))
    }
  }

  supplies = building.ids_of(:supply)
  working = building.ids_of(:valve)
  stuck = building.ids_of(:stuck_valve)

  // The inner zone is all that no valve could separate from the feeds, even if it were freed.
  inner_zone = flood(building, feeds, working + stuck)
  valveless = supplies.filter(id => inner_zone[id])
  if not valveless.is_empty() {
    proof freeing_is_useless(building, feeds, inner_zone, valveless[0])
    return :valveless(valveless)
  }

  // A nearest valve is needed if water would still get to it with the others closed.
  nearest = touching(building, stuck, inner_zone)
  keeps_water = flood(building, supplies, working + nearest)
  needed = touching(building, nearest, keeps_water)

  proof nearest_are_found(building, feeds, inner_zone, nearest)
  proof needed_are_exact(building, feeds, inner_zone, nearest, keeps_water, needed)
  :free_valves(needed)
}

// Those of `valves` that have a pipe to a part of `region`.
fn touching(building: Building, valves: [Size], region: [Bool]) -> List<Size> {
  proved require region.size == building.parts.size, every id in valves { id < region.size }
  claim are_touching(building, valves, region, result)
  claim if is_in_order(valves) { is_in_order(result) }

  valves.filter(valve => building.neighbors[valve].any(id => region[id]))
}
