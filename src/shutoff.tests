import random
import ./building { Kind }
import ./records
import ./samples { id_of, names }

// Two risers, each with a valve at its foot, and a cross-connection between their tops.
const twins = """
  floor 0
    supply Street
    valve Main VA VB
    junction Header
  floor 1
    junction A B
    valve V1 V2 V3 Cross
    apartment 1 2 3
  pipe Street Main Header
  pipe Header VA A V1 1
  pipe A V2 2
  pipe Header VB B V3 3
  pipe A Cross B

  """

fn outcome_for(text: Str, apartment: Str) -> Text {
  building = records.parse(text)
  match plan(building, id_of(building, apartment)) {
    :shutoff(found) =>
      "close {names(building, found.valves)}; dry {names(building, found.also_dry)}"
    :unstoppable(feed) =>
      "fed by {names(building, feed.route)}; stuck {names(building, feed.stuck)}"
    :no_supply => "no supply"
  }
}

test "an apartment's own valve bothers nobody else" {
  expect outcome_for(twins, "1") == "close V1; dry "
}

test "past a stuck valve, the cross-connection is closed too" {
  expect outcome_for(twins + "stuck V1", "1") == "close VA Cross; dry 2"
  expect outcome_for(twins + "stuck V1 Cross", "1") == "close VA VB; dry 2 3"
  expect outcome_for(twins + "stuck V1 VA", "1") == "close Main; dry 2 3"
  expect outcome_for(twins + "stuck V1 VA Main", "1")
    == "fed by 1 V1 A VA Header Main Street; stuck V1 VA Main"
}

test "a second supply has to be cut, and keeps the others in water" {
  tank = twins + "floor 2\nsupply Tank\npipe Tank B\n"
  expect outcome_for(tank + "stuck V1 VA", "1") == "close Main VB Cross; dry 2"
  expect outcome_for(tank + "stuck V3", "3") == "fed by 3 V3 B Tank; stuck V3"
}

test "water passes through an apartment" {
  expect outcome_for(twins + "pipe 2 3", "2") == "close V2 V3; dry 3"
}

test "an apartment that never had water has no shutoff, and is on no notice" {
  island = twins + "apartment 4\nvalve V4\npipe V4 4\nstuck V1\n"
  expect outcome_for(island, "4") == "no supply"
  expect outcome_for(island, "1") == "close VA Cross; dry 2"
}

// The model: the apartments that have water, found by going over the pipes again and again.
fn served(building: Building, closed: [Size]) -> List<Size> {
  var wet = building.parts.map(part => part.kind == :supply)
  for _ in building.parts {
    for pipe in building.pipes {
      if wet[pipe.from] and not closed.has(pipe.to) { wet[pipe.to] = true }
      if wet[pipe.to] and not closed.has(pipe.from) { wet[pipe.from] = true }
    }
  }

  building.ids_of(:apartment).filter(id => wet[id])
}

fn subsets(ids: [Size]) -> List<List<Size>> {
  var sets: List<List<Size>> = [[]]
  for id in ids { sets += sets.map(set => set + [id]) }
  sets
}

test "agrees with trying every choice of working valves" (seed: u32) {
  var rng = random.new(seed)
  building = samples.tangle(edit rng, 12, 1, Int(seed % 6))
  choices = subsets(building.ids_of(:valve)).map(valves => served(building, valves))
  before = served(building, [])
  for apartment in building.ids_of(:apartment) {
    cuts = choices.filter(left => not left.has(apartment))
    match plan(building, apartment) {
      :no_supply => expect not before.has(apartment)
      :unstoppable(_) => expect cuts.is_empty()
      :shutoff(found) => {
        after = served(building, found.valves)
        expect before.has(apartment) and cuts.max_by(left => left.size) == after
        expect found.also_dry == before.filter(id => id != apartment and not after.has(id))
        for valve in found.valves {
          expect building.parts[valve].kind == :valve
          expect served(building, found.valves.filter(id => id != valve)).has(apartment)
        }
      }
    }
  }
}

fn remedy_for(text: Str, apartment: Str) -> Text {
  building = records.parse(text)
  :unstoppable(feed) = plan(building, id_of(building, apartment)) else return "none"
  match feed.remedy {
    :free_valves(valves) => "free {names(building, valves)}"
    :valveless(supplies) => "no valve from {names(building, supplies)}"
  }
}

test "the nearest valves are to be freed, though one further out would do alone" {
  expect remedy_for(twins + "pipe 1 A\nstuck V1 VA VB Cross Main", "1") == "free VA Cross"
}

test "a valve isn't to be freed if there's a working one behind it, or just a neighbor" {
  expect remedy_for(twins + "pipe 1 A\nstuck V2 VA Cross Main", "1") == "free VA"
}

test "a supply behind a stuck valve isn't among those with no valve" {
  text = twins + "supply Well Tank\npipe 1 Tank Well\nstuck V1 VA Main"
  expect remedy_for(text, "1") == "no valve from Well Tank"
}

fn with_kind(building: Building, ids: [Size], kind: Kind) -> Building {
  var parts = copy building.parts
  for id in ids { parts[id].kind = kind }
  Building(building.name, building.floors, parts, building.pipes)
}

fn has_shutoff_once_freed(building: Building, valves: [Size], apartment: Size) -> Bool {
  plan(with_kind(building, valves, :valve), apartment) is :shutoff(_)
}

test "freeing the named valves gives a shutoff, and leaving one out doesn't" (seed: u32) {
  var rng = random.new(seed)
  tangle = samples.tangle(edit rng, 24, 1, Int(seed % 9))
  building = with_kind(tangle, tangle.ids_of(:valve).filter(_ => rng.below(4) > 0), :stuck_valve)
  for apartment in building.ids_of(:apartment) {
    :unstoppable(feed) = plan(building, apartment) else continue
    match feed.remedy {
      :valveless(_) =>
        expect not has_shutoff_once_freed(building, building.ids_of(:stuck_valve), apartment)
      :free_valves(valves) => {
        expect has_shutoff_once_freed(building, valves, apartment)
        for valve in valves {
          expect not has_shutoff_once_freed(building, valves.filter(id => id != valve), apartment)
        }
      }
    }
  }
}
