// Decides what a picture says about each part and pipe.
import ./building { Building }
import ./drawing/risers { Owner }
import ./shutoff { Outcome }
import ./water { has_water, loses_water }

pub type Flow =
  | wet
  | dry         // The shutoff cuts it off.
  | unvalved    // It's on the way by which water gets to an apartment that can't be shut off.
  | unsupplied  // The records show no supply for it.

pub data Highlight {
  flows: List<Flow>,        // For each part.
  feeds: List<Size> = [],   // Those that are being shut off.
  valves: List<Size> = [],  // Those to close.
  to_free: List<Size> = [],
}

pub spec fn usual_flow(building: Building, id: Size) -> Flow {
  if has_water(building, [], id) { :wet } else { :unsupplied }
}

// The building with all its valves open.
pub fn everyday(building: Building) -> Highlight {
  claim result.feeds.is_empty() and result.valves.is_empty() and result.to_free.is_empty()
  claim result.flows.size == building.parts.size
  claim every id, flow in result.flows { flow == usual_flow(building, id) }

  wet_parts = water.flood(building, building.ids_of(:supply), [])
  Highlight { flows: wet_parts.map(is_wet => if is_wet { Flow.wet } else { :unsupplied }) }
}

pub fn for_outcome(building: Building, feeds: [Size], outcome: Outcome) -> Highlight {
  claim result.feeds == feeds
  claim if outcome is :shutoff(found) {
    result.valves == found.valves
  } else {
    result.valves.is_empty()
  }

  claim if outcome is :unstoppable(way) and way.remedy is :free_valves(valves) {
    result.to_free == valves
  } else {
    result.to_free.is_empty()
  }

  claim result.flows.size == building.parts.size
  claim every id, flow in result.flows {
    flow == match outcome {
      :shutoff(found) if loses_water(building, found.valves, id) => Flow.dry
      :unstoppable(way) if way.route.has(id) => :unvalved
      else => usual_flow(building, id)
    }
  }

  // A plumber may cut into a pipe that's shown as dry, so that has to mean that both its ends are.
  claim every pipe in building.pipes {
    (result.flow_in(:pipe(pipe)) == :dry)
      == (outcome is :shutoff(found)
        and loses_water(building, found.valves, pipe.from)
        and loses_water(building, found.valves, pipe.to))
  }

  // Nor may one look empty in the other way, unless no supply leads to it.
  claim every pipe in building.pipes {
    if result.flow_in(:pipe(pipe)) == :unsupplied {
      not has_water(building, [], pipe.from) and not has_water(building, [], pipe.to)
    }
  }

  var highlight = Highlight { ..everyday(building), feeds }
  match outcome {
    :shutoff(found) => {
      highlight.valves = found.valves
      for id, is_wet in water.flood(building, building.ids_of(:supply), found.valves) {
        if not is_wet and highlight.flows[id] is :wet { highlight.flows[id] = :dry }
      }
    }
    :unstoppable(way) => {
      for id in way.route { highlight.flows[id] = :unvalved }
      if way.remedy is :free_valves(valves) { highlight.to_free = valves }
    }
    :no_supply(_) => {}
  }

  highlight
}

pub fn Highlight.flow_in(self, owner: Owner) -> Flow {
  match owner {
    :part(id) => @flows[id]

    // The ends differ at a closed valve, or where a pipe leaves an unvalved route.
    :pipe(pipe) => if @flows[pipe.from] == @flows[pipe.to] { @flows[pipe.from] } else { :wet }
  }
}
