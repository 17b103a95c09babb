// Why the claims of `find_remedy` hold.
part of shutoff

spec fn all_valves(building: Building) -> [Size] {
  building.ids_of(:valve) + building.ids_of(:stuck_valve)
}

spec fn is_inner_zone(building: Building, feeds: [Size], zone: [Bool]) -> Bool {
  are_feeds(building, feeds) and is_flood(building, feeds, all_valves(building), zone)
}

// Whatever valves leave the feeds dry leave their whole inner zone dry.
proof fn inner_zone_is_dry(building: Building, feeds: [Size], zone: [Bool], freed: [Size]) {
  require is_inner_zone(building, feeds, zone)
  require every id in freed { building.ids_of(:stuck_valve).has(id) }
  claim if has_shutoff(building, freed, feeds) {
    every id in 0..zone.size {
      if zone[id] { not has_water(building, building.ids_of(:valve) + freed, id) }
    }
  }

  spec supplies = building.ids_of(:supply)
  spec closed = building.ids_of(:valve) + freed
  spec valves = all_valves(building)
  spec wet = water.wet_parts(building, supplies, closed)
  spec dry = range_list(0, zone.size).map(id => not wet[id] and not valves.has(id))
  water.flood_is_sealed(building, supplies, closed, wet)
  if has_shutoff(building, freed, feeds) { water.stays_inside(building, feeds, valves, dry) }
}

proof fn freeing_is_useless(building: Building, feeds: [Size], zone: [Bool], supply: Size) {
  require is_inner_zone(building, feeds, zone)
  require building.ids_of(:supply).has(supply), zone[supply]
  claim not has_shutoff(building, building.ids_of(:stuck_valve), feeds)

  water.reaches_start(building, building.ids_of(:supply), all_valves(building), supply)
  inner_zone_is_dry(building, feeds, zone, building.ids_of(:stuck_valve))
}

proof fn nearest_are_found(building: Building, feeds: [Size], zone: [Bool], nearest: [Size]) {
  require is_inner_zone(building, feeds, zone)
  require are_touching(building, building.ids_of(:stuck_valve), zone, nearest)
  claim every id: Size { nearest_stuck(building, feeds).has(id) == nearest.has(id) }
}

// What `find_remedy` has worked out, when no supply is in the inner zone.
spec fn are_needed(
  building: Building,
  feeds: [Size],
  zone: [Bool],
  nearest: [Size],
  wet: [Bool],
  needed: [Size],
) -> Bool {
  is_inner_zone(building, feeds, zone)
    and (every id in building.ids_of(:supply) { not zone[id] })
    and are_touching(building, building.ids_of(:stuck_valve), zone, nearest)
    and is_flood(building, building.ids_of(:supply), building.ids_of(:valve) + nearest, wet)
    and are_touching(building, nearest, wet, needed)
}

// Closing the nearest valves dries the inner zone, and those with no water at them can stay open.
proof fn needed_are_enough(
  building: Building,
  feeds: [Size],
  zone: [Bool],
  nearest: [Size],
  wet: [Bool],
  needed: [Size],
) {
  require are_needed(building, feeds, zone, nearest, wet, needed)
  claim has_shutoff(building, needed, feeds)

  spec supplies = building.ids_of(:supply)
  spec closed = building.ids_of(:valve) + nearest
  water.flood_is_sealed(building, feeds, all_valves(building), zone)

  spec outside = range_list(0, zone.size).map(id => not zone[id] and not closed.has(id))
  water.stays_inside(building, supplies, closed, outside)
  water.flood_is_sealed(building, supplies, closed, wet)
  water.stays_inside(building, supplies, building.ids_of(:valve) + needed, wet)
}

// Each needed valve has water on one side and the inner zone on the other.
proof fn all_must_be_freed(
  building: Building,
  feeds: [Size],
  zone: [Bool],
  nearest: [Size],
  wet: [Bool],
  needed: [Size],
  freed: [Size],
) {
  require are_needed(building, feeds, zone, nearest, wet, needed)
  require every id in freed { nearest.has(id) }
  claim if has_shutoff(building, freed, feeds) {
    every id in needed { freed.has(id) }
  }

  spec supplies = building.ids_of(:supply)
  spec closed = building.ids_of(:valve) + freed
  inner_zone_is_dry(building, feeds, zone, freed)
  water.flood_is_sealed(building, feeds, all_valves(building), zone)
  water.opening_adds_water(building, supplies, building.ids_of(:valve) + nearest, closed)
  water.flood_is_sealed(building, supplies, closed, water.wet_parts(building, supplies, closed))
}

proof fn freeing_more_is_harmless(
  building: Building,
  feeds: [Size],
  needed: [Size],
  freed: [Size],
) {
  require are_feeds(building, feeds), has_shutoff(building, needed, feeds)
  claim if (every id in needed { freed.has(id) }) { has_shutoff(building, freed, feeds) }
}

proof fn needed_are_exact(
  building: Building,
  feeds: [Size],
  zone: [Bool],
  nearest: [Size],
  wet: [Bool],
  needed: [Size],
) {
  require are_needed(building, feeds, zone, nearest, wet, needed)
  require every id: Size { nearest_stuck(building, feeds).has(id) == nearest.has(id) }

  spec candidates = nearest_stuck(building, feeds)
  claim has_shutoff(building, needed, feeds)
  claim every id in needed { not has_shutoff(building, without(needed, id), feeds) }
  claim every id: Size {
    has_shutoff(building, without(candidates, id), feeds) == not needed.has(id)
  }

  needed_are_enough(building, feeds, zone, nearest, wet, needed)
  prove every id in needed { not has_shutoff(building, without(needed, id), feeds) } by {
    all_must_be_freed(building, feeds, zone, nearest, wet, needed, without(needed, id))
  }

  prove every id: Size {
    has_shutoff(building, without(candidates, id), feeds) == not needed.has(id)
  } by {
    all_must_be_freed(building, feeds, zone, nearest, wet, needed, without(candidates, id))
    freeing_more_is_harmless(building, feeds, needed, without(candidates, id))
  }
}
