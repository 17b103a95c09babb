// Sorts the feeds that a shutoff leaves dry by whose they are.
import ./building { Building }
import ./jobs { Job }
import ./water { flood, has_water, loses_water }

pub data PartialLoss { apartment: Size, feeds: List<Size> }

// Apartments are positions in the building's `apartments`. Each list is in the records' order.
pub data Losses {
  own_feeds: List<Size> = [],       // Those in the job's apartment that the job isn't for.
  total: List<Size> = [],           // The other apartments that had water, and are left with none.
  partial: List<PartialLoss> = [],  // Those that lose a feed but keep another.
}

// Whether someone in this apartment would learn from the notice that this feed is off.
pub spec fn is_warned(losses: Losses, apartment: Size, feed: Size) -> Bool {
  losses.own_feeds.has(feed)
    or losses.total.has(apartment)
    or any loss in losses.partial { loss.apartment == apartment and loss.feeds.has(feed) }
}

pub spec fn loses_a_feed(building: Building, valves: [Size], apartment: Size) -> Bool {
  apartment < building.apartments.size
    and any id in building.apartments[apartment].feeds { loses_water(building, valves, id) }
}

pub spec fn keeps_a_feed(building: Building, valves: [Size], apartment: Size) -> Bool {
  apartment < building.apartments.size
    and any id in building.apartments[apartment].feeds { has_water(building, valves, id) }
}

pub spec fn is_also_off(building: Building, job: Job, valves: [Size], feed: Size) -> Bool {
  building.apartments[job.apartment].feeds.has(feed)
    and not job.feeds.has(feed)
    and loses_water(building, valves, feed)
}

pub spec fn is_total(building: Building, valves: [Size], apartment: Size) -> Bool {
  loses_a_feed(building, valves, apartment) and not keeps_a_feed(building, valves, apartment)
}

// Whether the apartment loses just these feeds, and keeps another.
pub spec fn is_partial(building: Building, valves: [Size], loss: PartialLoss) -> Bool {
  loses_a_feed(building, valves, loss.apartment)
    and keeps_a_feed(building, valves, loss.apartment)
    and every id: Size {
      loss.feeds.has(id)
        == (building.apartments[loss.apartment].feeds.has(id) and loses_water(building, valves, id))
    }
}

pub fn find(building: Building, job: Job, valves: [Size]) -> Losses {
  proved require job.is_in(building), every id in valves { id < building.parts.size }
  claim never panics
  claim terminates

  // Nobody's water goes off without a warning, and nobody is told that a live feed is off.
  claim every at, apartment in building.apartments {
    every id in apartment.feeds {
      if loses_water(building, valves, id) { job.feeds.has(id) or is_warned(result, at, id) }
    }
  }

  claim every at, apartment in building.apartments {
    every id in apartment.feeds {
      if has_water(building, valves, id) { not is_warned(result, at, id) }
    }
  }

  // Each list has just what it should. So no apartment is on both, and the job's is on neither.
  claim every id: Size {
    result.own_feeds.has(id) == is_also_off(building, job, valves, id)
  }

  claim every at: Size {
    result.total.has(at) == (at != job.apartment and is_total(building, valves, at))
  }

  claim every loss in result.partial {
    loss.apartment != job.apartment and is_partial(building, valves, loss)
  }

  claim every loss in result.partial { not result.total.has(loss.apartment) }

  supplies = building.ids_of(:supply)
  had_water = flood(building, supplies, [])
  keeps_water = flood(building, supplies, valves)
  var losses = Losses {}
  for at, apartment in building.apartments {
    invariant every id: Size {
      losses.own_feeds.has(id) == (job.apartment < at and is_also_off(building, job, valves, id))
    }

    invariant every other: Size {
      losses.total.has(other)
        == (other < at and other != job.apartment and is_total(building, valves, other))
    }

    invariant every loss in losses.partial {
      loss.apartment != job.apartment and is_partial(building, valves, loss)
    }

    invariant every other in 0..at {
      if other != job.apartment and loses_a_feed(building, valves, other) {
        losses.total.has(other) or any loss in losses.partial { loss.apartment == other }
      }
    }

    lost = apartment.feeds.filter(id => had_water[id] and not keeps_water[id])
    if lost.is_empty() { continue }
    if at == job.apartment {
      losses.own_feeds = lost.filter(id => not job.feeds.has(id))
    } else if apartment.feeds.any(id => keeps_water[id]) {
      losses.partial.push(PartialLoss { apartment: at, feeds: lost })
    } else {
      losses.total.push(at)
    }
  }

  losses
}
