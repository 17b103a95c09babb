// Sorts the feeds that a shutoff leaves dry by whose they are.
import ./building { Building }
import ./jobs { Job }
import ./water { flood }

pub data PartialLoss { apartment: Size, feeds: List<Size> }

// Apartments are positions in the building's `apartments`. Each list is in the records' order.
pub data Losses {
  own_feeds: List<Size> = [],       // Those in the job's apartment that the job isn't for.
  total: List<Size> = [],           // The other apartments that had water, and are left with none.
  partial: List<PartialLoss> = [],  // Those that lose a feed but keep another.
}

pub fn find(building: Building, job: Job, valves: [Size]) -> Losses {
  supplies = building.ids_of(:supply)
  had_water = flood(building, supplies, [])
  keeps_water = flood(building, supplies, valves)
  var losses = Losses {}
  for at, apartment in building.apartments {
    lost = apartment.feeds.filter(id => had_water[id] and not keeps_water[id])
    if lost.is_empty() { continue }
    if at == job.apartment {
      losses.own_feeds = lost.filter(id => not job.feeds.has(id))
    } else if apartment.feeds.any(id => keeps_water[id]) {
      losses.partial.push(PartialLoss { apartment: at, feeds: lost })
    } else {
      losses.total.push(at)
    }
  }

  losses
}
