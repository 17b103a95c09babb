// Why the claims of `plan` hold.
part of shutoff

spec fn is_flood(building: Building, starts: [Size], closed: [Size], wet: [Bool]) -> Bool {
  wet.size == building.parts.size
    and every id in 0..wet.size { wet[id] == reaches(building, starts, closed, id) }
}

spec fn are_feeds(building: Building, feeds: [Size]) -> Bool {
  every id in feeds {
    id < building.parts.size and building.parts[id].kind == :apartment
  }
}

spec fn is_zone(building: Building, feeds: [Size], zone: [Bool]) -> Bool {
  are_feeds(building, feeds) and is_flood(building, feeds, building.ids_of(:valve), zone)
}

spec fn touches(building: Building, valve: Size, region: [Bool]) -> Bool {
  valve < building.neighbors.size
    and any id in building.neighbors[valve] { id < region.size and region[id] }
}

spec fn are_touching(building: Building, valves: [Size], region: [Bool], found: [Size]) -> Bool {
  every id: Size {
    found.has(id) == (valves.has(id) and touches(building, id, region))
  }
}

proof fn supply_has_water(building: Building, supply: Size) {
  require building.ids_of(:supply).has(supply)
  claim every valves: List<Size> {
    if all_work(building, valves) { has_water(building, valves, supply) }
  }

  prove every valves: List<Size> {
    if all_work(building, valves) { has_water(building, valves, supply) }
  } by {
    water.reaches_start(building, building.ids_of(:supply), valves, supply)
  }
}

// Whatever isolates the feeds leaves their whole zone dry.
proof fn zone_shares_water(building: Building, feeds: [Size], zone: [Bool]) {
  require is_zone(building, feeds, zone)
  claim every id in feeds { zone[id] }
  claim every valves: List<Size> {
    if isolates(building, valves, feeds) {
      every id in 0..zone.size {
        if zone[id] { not has_water(building, valves, id) }
      }
    }
  }

  water.flood_is_sealed(building, feeds, building.ids_of(:valve), zone)
  prove every valves: List<Size> {
    if isolates(building, valves, feeds) {
      every id in 0..zone.size {
        if zone[id] { not has_water(building, valves, id) }
      }
    }
  } by {
    zone_is_dry(building, feeds, zone, valves)
  }
}

proof fn zone_is_dry(building: Building, feeds: [Size], zone: [Bool], valves: [Size]) {
  require is_zone(building, feeds, zone), isolates(building, valves, feeds)
  claim every id in 0..zone.size {
    if zone[id] { not has_water(building, valves, id) }
  }

  spec supplies = building.ids_of(:supply)
  spec working = building.ids_of(:valve)
  spec wet = water.wet_parts(building, supplies, valves)
  spec dry = range_list(0, zone.size).map(id => not wet[id] and not working.has(id))
  water.flood_is_sealed(building, supplies, valves, wet)
  water.stays_inside(building, feeds, working, dry)
}

// Closing the border dries the zone, and nothing that another choice could have kept wet.
proof fn border_is_best(
  building: Building,
  feeds: [Size],
  zone: [Bool],
  border: [Size],
  wet: [Bool],
) {
  require is_zone(building, feeds, zone), every id in building.ids_of(:supply) { not zone[id] }
  require are_touching(building, building.ids_of(:valve), zone, border)
  require is_flood(building, building.ids_of(:supply), border, wet)
  claim every id in feeds { not wet[id] }
  claim every valves: List<Size> {
    if isolates(building, valves, feeds) {
      every id in 0..wet.size {
        if has_water(building, valves, id) { wet[id] }
      }
    }
  }

  water.flood_is_sealed(building, feeds, building.ids_of(:valve), zone)
  border_dries_zone(building, feeds, zone, border)
  prove every valves: List<Size> {
    if isolates(building, valves, feeds) {
      every id in 0..wet.size {
        if has_water(building, valves, id) { wet[id] }
      }
    }
  } by {
    border_is_dry(building, feeds, zone, border, valves)
    closing_dry_valves_is_harmless(building, valves, border, wet)
  }
}

proof fn border_dries_zone(building: Building, feeds: [Size], zone: [Bool], border: [Size]) {
  require is_zone(building, feeds, zone), every id in building.ids_of(:supply) { not zone[id] }
  require are_touching(building, building.ids_of(:valve), zone, border)
  claim every id in 0..zone.size {
    if zone[id] { not has_water(building, border, id) }
  }

  water.flood_is_sealed(building, feeds, building.ids_of(:valve), zone)

  spec outside = range_list(0, zone.size).map(id => not zone[id] and not border.has(id))
  water.stays_inside(building, building.ids_of(:supply), border, outside)
}

// A valve of the border that had water and was open would let it into the zone.
proof fn border_is_dry(
  building: Building,
  feeds: [Size],
  zone: [Bool],
  border: [Size],
  valves: [Size],
) {
  require is_zone(building, feeds, zone), isolates(building, valves, feeds)
  require are_touching(building, building.ids_of(:valve), zone, border)
  claim every valve in border { not has_water(building, valves, valve) }

  spec supplies = building.ids_of(:supply)
  zone_is_dry(building, feeds, zone, valves)
  water.flood_is_sealed(building, feeds, building.ids_of(:valve), zone)
  water.flood_is_sealed(building, supplies, valves, water.wet_parts(building, supplies, valves))
}

proof fn closing_dry_valves_is_harmless(
  building: Building,
  valves: [Size],
  border: [Size],
  wet: [Bool],
) {
  require is_flood(building, building.ids_of(:supply), border, wet)
  require every valve in border { not has_water(building, valves, valve) }
  claim every id in 0..wet.size {
    if has_water(building, valves, id) { wet[id] }
  }

  spec supplies = building.ids_of(:supply)
  spec other = water.wet_parts(building, supplies, valves)
  water.flood_is_sealed(building, supplies, border, wet)
  water.stays_inside(
    building,
    supplies,
    valves,
    range_list(0, wet.size).map(id => wet[id] and other[id]),
  )
}

// Opening the valves that have no water on either side changes nothing.
proof fn wet_border_is_enough(building: Building, border: [Size], wet: [Bool], valves: [Size]) {
  require all_work(building, border), is_flood(building, building.ids_of(:supply), border, wet)
  require are_touching(building, border, wet, valves)
  claim every id in 0..wet.size { has_water(building, valves, id) == wet[id] }

  spec supplies = building.ids_of(:supply)
  water.flood_is_sealed(building, supplies, border, wet)
  water.stays_inside(building, supplies, valves, wet)
}

// Each of the others has water on one side and the zone on the other.
proof fn wet_border_is_needed(
  building: Building,
  feeds: [Size],
  zone: [Bool],
  border: [Size],
  wet: [Bool],
  valves: [Size],
) {
  require is_zone(building, feeds, zone), is_flood(building, building.ids_of(:supply), border, wet)
  require are_touching(building, building.ids_of(:valve), zone, border)
  require are_touching(building, border, wet, valves)
  claim every fewer: List<Size> {
    if (every id in fewer { valves.has(id) }) and isolates(building, fewer, feeds) {
      every valve in valves { fewer.has(valve) }
    }
  }

  spec supplies = building.ids_of(:supply)
  water.flood_is_sealed(building, feeds, building.ids_of(:valve), zone)
  prove every fewer: List<Size> {
    if (every id in fewer { valves.has(id) }) and isolates(building, fewer, feeds) {
      every valve in valves { fewer.has(valve) }
    }
  } by {
    zone_is_dry(building, feeds, zone, fewer)
    water.opening_adds_water(building, supplies, border, fewer)
    water.flood_is_sealed(building, supplies, fewer, water.wet_parts(building, supplies, fewer))
  }
}

proof fn border_is_nearest(building: Building, feeds: [Size], zone: [Bool], border: [Size]) {
  require is_zone(building, feeds, zone),
    are_touching(building, building.ids_of(:valve), zone, border)
  claim every valve in border { is_nearest(building, valve, feeds) }
}
