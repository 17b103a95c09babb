// Decides what a picture says about each part and pipe.
import ./building { Building }
import ./risers { Owner }
import ./shutoff { Outcome }
import ./water

pub type Flow =
  | wet
  | dry         // The shutoff cuts it off.
  | unvalved    // It's on the way by which water gets to an apartment that can't be shut off.
  | unsupplied  // The records show no supply for it.

pub data Highlight {
  flows: List<Flow>,  // For each part.
  apartment: Size? = none,
  valves: List<Size> = [],  // Those to close.
}

// The building with all its valves open.
pub fn everyday(building: Building) -> Highlight {
  has_water = water.flood(building, building.ids_of(:supply), [])
  Highlight { flows: has_water.map(is_wet => if is_wet { Flow.wet } else { :unsupplied }) }
}

pub fn for_outcome(building: Building, apartment: Size, outcome: Outcome) -> Highlight {
  var highlight = Highlight { ..everyday(building), apartment }
  match outcome {
    :shutoff(found) => {
      highlight.valves = found.valves
      for id, is_wet in water.flood(building, building.ids_of(:supply), found.valves) {
        if not is_wet and highlight.flows[id] is :wet { highlight.flows[id] = :dry }
      }
    }
    :unstoppable(feed) => for id in feed.route { highlight.flows[id] = :unvalved }
    :no_supply => {}
  }

  highlight
}

pub fn Highlight.flow_in(self, owner: Owner) -> Flow {
  match owner {
    :part(id) => @flows[id]

    // The ends differ at a closed valve, or where a pipe leaves an unvalved route.
    :pipe(pipe) => if @flows[pipe.from] == @flows[pipe.to] { @flows[pipe.from] } else { :wet }
  }
}
