// Why the claims of `find_remedy` hold.
part of shutoff

spec fn all_valves(building: Building) -> [Size] {
  building.ids_of(:valve) + building.ids_of(:stuck_valve)
}

spec fn is_inner_zone(building: Building, apartment: Size, zone: [Bool]) -> Bool {
  apartment < building.parts.size
    and building.parts[apartment].kind == :apartment
    and is_flood(building, [apartment], all_valves(building), zone)
}

// Whatever valves leave the apartment dry leave its whole inner zone dry.
proof fn inner_zone_is_dry(building: Building, apartment: Size, zone: [Bool], freed: [Size]) {
  require is_inner_zone(building, apartment, zone)
  require every id in freed { building.ids_of(:stuck_valve).has(id) }
  claim if has_shutoff(building, freed, apartment) {
    every id in 0..zone.size {
      if zone[id] { not has_water(building, building.ids_of(:valve) + freed, id) }
    }
  }

  spec supplies = building.ids_of(:supply)
  spec closed = building.ids_of(:valve) + freed
  spec valves = all_valves(building)
  spec wet = water.wet_parts(building, supplies, closed)
  spec dry = range_list(0, zone.size).map(id => not wet[id] and not valves.has(id))
  water.flood_is_sealed(building, supplies, closed, wet)
  if has_shutoff(building, freed, apartment) {
    water.stays_inside(building, [apartment], valves, dry)
  }
}

proof fn freeing_is_useless(building: Building, apartment: Size, zone: [Bool], supply: Size) {
  require is_inner_zone(building, apartment, zone)
  require building.ids_of(:supply).has(supply), zone[supply]
  claim not has_shutoff(building, building.ids_of(:stuck_valve), apartment)

  water.reaches_start(building, building.ids_of(:supply), all_valves(building), supply)
  inner_zone_is_dry(building, apartment, zone, building.ids_of(:stuck_valve))
}

proof fn nearest_are_found(building: Building, apartment: Size, zone: [Bool], nearest: [Size]) {
  require is_inner_zone(building, apartment, zone)
  require are_touching(building, building.ids_of(:stuck_valve), zone, nearest)
  claim every id: Size {
    nearest_stuck(building, apartment).has(id) == nearest.has(id)
  }
}

// What `find_remedy` has worked out, when no supply is in the inner zone.
spec fn are_needed(
  building: Building,
  apartment: Size,
  zone: [Bool],
  nearest: [Size],
  wet: [Bool],
  needed: [Size],
) -> Bool {
  is_inner_zone(building, apartment, zone)
    and (every id in building.ids_of(:supply) { not zone[id] })
    and are_touching(building, building.ids_of(:stuck_valve), zone, nearest)
    and is_flood(building, building.ids_of(:supply), building.ids_of(:valve) + nearest, wet)
    and are_touching(building, nearest, wet, needed)
}

// Closing the nearest valves dries the inner zone, and those with no water at them can stay open.
proof fn needed_are_enough(
  building: Building,
  apartment: Size,
  zone: [Bool],
  nearest: [Size],
  wet: [Bool],
  needed: [Size],
) {
  require are_needed(building, apartment, zone, nearest, wet, needed)
  claim has_shutoff(building, needed, apartment)

  spec supplies = building.ids_of(:supply)
  spec closed = building.ids_of(:valve) + nearest
  water.reaches_start(building, [apartment], all_valves(building), apartment)
  water.flood_is_sealed(building, [apartment], all_valves(building), zone)

  spec outside = range_list(0, zone.size).map(id => not zone[id] and not closed.has(id))
  water.stays_inside(building, supplies, closed, outside)
  water.flood_is_sealed(building, supplies, closed, wet)
  water.stays_inside(building, supplies, building.ids_of(:valve) + needed, wet)
}

// Each needed valve has water on one side and the inner zone on the other.
proof fn all_must_be_freed(
  building: Building,
  apartment: Size,
  zone: [Bool],
  nearest: [Size],
  wet: [Bool],
  needed: [Size],
  freed: [Size],
) {
  require are_needed(building, apartment, zone, nearest, wet, needed)
  require every id in freed { nearest.has(id) }
  claim if has_shutoff(building, freed, apartment) {
    every id in needed { freed.has(id) }
  }

  spec supplies = building.ids_of(:supply)
  spec closed = building.ids_of(:valve) + freed
  inner_zone_is_dry(building, apartment, zone, freed)
  water.flood_is_sealed(building, [apartment], all_valves(building), zone)
  water.opening_adds_water(building, supplies, building.ids_of(:valve) + nearest, closed)
  water.flood_is_sealed(building, supplies, closed, water.wet_parts(building, supplies, closed))
}

proof fn freeing_more_is_harmless(
  building: Building,
  apartment: Size,
  needed: [Size],
  freed: [Size],
) {
  require apartment < building.parts.size, has_shutoff(building, needed, apartment)
  claim if (every id in needed { freed.has(id) }) { has_shutoff(building, freed, apartment) }
}

proof fn needed_are_exact(
  building: Building,
  apartment: Size,
  zone: [Bool],
  nearest: [Size],
  wet: [Bool],
  needed: [Size],
) {
  require are_needed(building, apartment, zone, nearest, wet, needed)
  require every id: Size {
    nearest_stuck(building, apartment).has(id) == nearest.has(id)
  }

  spec candidates = nearest_stuck(building, apartment)
  claim has_shutoff(building, needed, apartment)
  claim every id in needed { not has_shutoff(building, without(needed, id), apartment) }
  claim every id: Size {
    has_shutoff(building, without(candidates, id), apartment) == not needed.has(id)
  }

  needed_are_enough(building, apartment, zone, nearest, wet, needed)
  prove every id in needed { not has_shutoff(building, without(needed, id), apartment) } by {
    all_must_be_freed(building, apartment, zone, nearest, wet, needed, without(needed, id))
  }

  prove every id: Size {
    has_shutoff(building, without(candidates, id), apartment) == not needed.has(id)
  } by {
    all_must_be_freed(building, apartment, zone, nearest, wet, needed, without(candidates, id))
    freeing_more_is_harmless(building, apartment, needed, without(candidates, id))
  }
}
