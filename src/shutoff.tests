import random
import ./building { Kind }
import ./losses { PartialLoss }
import ./records
import ./samples { names }

// Two risers, each with a valve at its foot, and a cross-connection between their tops.
const twins = """
  floor 0
    supply Street
    valve Main VA VB
    junction Header
  floor 1
    junction A B
    valve V1 V2 V3 Cross
    apartment 1 2 3
  pipe Street Main Header
  pipe Header VA A V1 1
  pipe A V2 2
  pipe Header VB B V3 3
  pipe A Cross B

  """

fn job_for(building: Building, name: Str) -> Job {
  jobs.named(building, name) else panic("the test lists that name")
}

// The apartments that are left with no water, and then the feeds that others lose.
fn dry_names(building: Building, found: Losses) -> Text {
  total = found.total.map(at => building.apartments[at].name)
  (total + found.partial.map(loss => names(building, loss.feeds))).join(" ")
}

fn outcome_for(text: Str, apartment: Str) -> Text {
  building = records.parse(text)
  match plan(building, job_for(building, apartment)) {
    :shutoff(found) =>
      "close {names(building, found.valves)}; dry {dry_names(building, found.losses)}"
    :unstoppable(way) => "fed by {names(building, way.route)}; stuck {names(building, way.stuck)}"
    :no_supply(feed) => "no supply to {names(building, [feed])}"
  }
}

test "an apartment's own valve bothers nobody else" {
  expect outcome_for(twins, "1") == "close V1; dry "
}

test "past a stuck valve, the cross-connection is closed too" {
  expect outcome_for(twins + "stuck V1", "1") == "close VA Cross; dry 2"
  expect outcome_for(twins + "stuck V1 Cross", "1") == "close VA VB; dry 2 3"
  expect outcome_for(twins + "stuck V1 VA", "1") == "close Main; dry 2 3"
  expect outcome_for(twins + "stuck V1 VA Main", "1")
    == "fed by 1 V1 A VA Header Main Street; stuck V1 VA Main"
}

test "a second supply has to be cut, and keeps the others in water" {
  tank = twins + "floor 2\nsupply Tank\npipe Tank B\n"
  expect outcome_for(tank + "stuck V1 VA", "1") == "close Main VB Cross; dry 2"
  expect outcome_for(tank + "stuck V3", "3") == "fed by 3 V3 B Tank; stuck V3"
}

test "water passes through an apartment" {
  expect outcome_for(twins + "pipe 2 3", "2") == "close V2 V3; dry 3"
}

test "an apartment that never had water has no shutoff, and is on no notice" {
  island = twins + "apartment 4\nvalve V4\npipe V4 4\nstuck V1\n"
  expect outcome_for(island, "4") == "no supply to 4"
  expect outcome_for(island, "1") == "close VA Cross; dry 2"
}

// Apartment 4 has a feed on each riser.
const split = twins + "apartment 4\nfeeds 4 a b\nvalve V4 W4\npipe A V4 4:a\npipe B W4 4:b\n"

test "water doesn't pass between feeds, except by a pipe" {
  expect outcome_for(split + "stuck V3 W4", "3") == "close VB Cross; dry 4:b"
  expect outcome_for(split + "stuck V3 W4\npipe 4:a 4:b", "3") == "close VB Cross V4; dry 4"
}

test "one feed's valve stays open if the others' make it needless" {
  expect outcome_for(split, "4") == "close V4 W4; dry "
  expect outcome_for(split + "stuck V4 W4", "4") == "close VA VB; dry 1 2 3"
  expect outcome_for(split + "stuck V4 VA", "4") == "close Main; dry 1 2 3"
}

test "the way in is a shortest one to any feed" {
  expect outcome_for(split + "stuck V4 VA Main\npipe Header 4:b", "4")
    == "fed by 4:b Header Main Street; stuck Main"
}

// The model: the feeds that have water, found by going over the pipes again and again.
fn served(building: Building, closed: [Size]) -> List<Size> {
  var wet = building.parts.map(part => part.kind == :supply)
  for _ in building.parts {
    for pipe in building.pipes {
      if wet[pipe.from] and not closed.has(pipe.to) { wet[pipe.to] = true }
      if wet[pipe.to] and not closed.has(pipe.from) { wet[pipe.from] = true }
    }
  }

  building.ids_of(:apartment).filter(id => wet[id])
}

fn losses_between(building: Building, job: Job, before: [Size], after: [Size]) -> Losses {
  var expected = Losses {}
  for at, apartment in building.apartments {
    had = before.filter(id => apartment.feeds.has(id))
    lost = had.filter(id => not after.has(id))
    if at == job.apartment {
      expected.own_feeds = lost.filter(id => not job.feeds.has(id))
      continue
    }

    if 0 < lost.size < had.size {
      expected.partial.push(PartialLoss { apartment: at, feeds: lost })
    }

    if 0 < lost.size and lost == had { expected.total.push(at) }
  }

  expected
}

fn subsets(ids: [Size]) -> List<List<Size>> {
  var sets: List<List<Size>> = [[]]
  for id in ids { sets += sets.map(set => set + [id]) }
  sets
}

test "agrees with trying every choice of working valves" (seed: u32) {
  var rng = random.new(seed)
  tangle = samples.tangle(edit rng, 12, 1, Int(seed % 6))
  building = each(tangle, samples.with_feeds(edit rng, tangle))
  choices = subsets(building.ids_of(:valve)).map(valves => served(building, valves))
  before = served(building, [])
  for job in jobs.all(building) {
    feeds = job.feeds
    cuts = choices.filter(left => not feeds.any(id => left.has(id)))
    unsupplied = feeds.first_where(id => not before.has(id))
    match plan(building, job) {
      :no_supply(feed) => expect unsupplied == feed
      :unstoppable(_) => expect unsupplied is none and cuts.is_empty()
      :shutoff(found) => {
        after = served(building, found.valves)
        expect unsupplied is none and cuts.max_by(left => left.size) == after
        expect found.losses == losses_between(building, job, before, after)
        for valve in found.valves {
          expect building.parts[valve].kind == :valve
          expect served(building, found.valves.filter(id => id != valve)).any(id => feeds.has(id))
        }
      }
    }
  }
}

fn remedy_for(text: Str, apartment: Str) -> Text {
  building = records.parse(text)
  :unstoppable(way) = plan(building, job_for(building, apartment)) else return "none"
  match way.remedy {
    :free_valves(valves) => "free {names(building, valves)}"
    :valveless(supplies) => "no valve from {names(building, supplies)}"
  }
}

test "the nearest valves are to be freed, though one further out would do alone" {
  expect remedy_for(twins + "pipe 1 A\nstuck V1 VA VB Cross Main", "1") == "free VA Cross"
}

test "a valve isn't to be freed if there's a working one behind it, or just a neighbor" {
  expect remedy_for(twins + "pipe 1 A\nstuck V2 VA Cross Main", "1") == "free VA"
}

test "a supply behind a stuck valve isn't among those with no valve" {
  text = twins + "supply Well Tank\npipe 1 Tank Well\nstuck V1 VA Main"
  expect remedy_for(text, "1") == "no valve from Well Tank"
}

fn with_kind(building: Building, ids: [Size], kind: Kind) -> Building {
  var parts = copy building.parts
  for id in ids { parts[id].kind = kind }
  Building(building.name, building.floors, parts, building.pipes)
}

fn has_shutoff_once_freed(building: Building, valves: [Size], job: Job) -> Bool {
  plan(with_kind(building, valves, :valve), job) is :shutoff(_)
}

test "freeing the named valves gives a shutoff, and leaving one out doesn't" (seed: u32) {
  var rng = random.new(seed)
  plain = samples.tangle(edit rng, 24, 1, Int(seed % 9))
  tangle = each(plain, samples.with_feeds(edit rng, plain))
  building = with_kind(tangle, tangle.ids_of(:valve).filter(_ => rng.below(4) > 0), :stuck_valve)
  for job in jobs.all(building) {
    :unstoppable(way) = plan(building, job) else continue
    match way.remedy {
      :valveless(_) =>
        expect not has_shutoff_once_freed(building, building.ids_of(:stuck_valve), job)
      :free_valves(valves) => {
        expect has_shutoff_once_freed(building, valves, job)
        for valve in valves {
          expect not has_shutoff_once_freed(building, valves.filter(id => id != valve), job)
        }
      }
    }
  }
}
