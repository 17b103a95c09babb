import random
import ./records
import ./samples { id_of, names }

// Two risers, each with a valve at its foot, and a cross-connection between their tops.
const twins = """
  floor 0
    supply Street
    valve Main VA VB
    junction Header
  floor 1
    junction A B
    valve V1 V2 V3 Cross
    apartment 1 2 3
  pipe Street Main Header
  pipe Header VA A V1 1
  pipe A V2 2
  pipe Header VB B V3 3
  pipe A Cross B

  """

fn outcome_for(text: Str, apartment: Str) -> Text {
  building = records.parse(text)
  match plan(building, id_of(building, apartment)) {
    :shutoff(found) =>
      "close {names(building, found.valves)}; dry {names(building, found.also_dry)}"
    :unstoppable(feed) =>
      "fed by {names(building, feed.route)}; stuck {names(building, feed.stuck)}"
    :no_supply => "no supply"
  }
}

test "an apartment's own valve bothers nobody else" {
  expect outcome_for(twins, "1") == "close V1; dry "
}

test "past a stuck valve, the cross-connection is closed too" {
  expect outcome_for(twins + "stuck V1", "1") == "close VA Cross; dry 2"
  expect outcome_for(twins + "stuck V1 Cross", "1") == "close VA VB; dry 2 3"
  expect outcome_for(twins + "stuck V1 VA", "1") == "close Main; dry 2 3"
  expect outcome_for(twins + "stuck V1 VA Main", "1")
    == "fed by 1 V1 A VA Header Main Street; stuck V1 VA Main"
}

test "a second supply has to be cut, and keeps the others in water" {
  tank = twins + "floor 2\nsupply Tank\npipe Tank B\n"
  expect outcome_for(tank + "stuck V1 VA", "1") == "close Main VB Cross; dry 2"
  expect outcome_for(tank + "stuck V3", "3") == "fed by 3 V3 B Tank; stuck V3"
}

test "water passes through an apartment" {
  expect outcome_for(twins + "pipe 2 3", "2") == "close V2 V3; dry 3"
}

test "an apartment that never had water has no shutoff, and is on no notice" {
  island = twins + "apartment 4\nvalve V4\npipe V4 4\nstuck V1\n"
  expect outcome_for(island, "4") == "no supply"
  expect outcome_for(island, "1") == "close VA Cross; dry 2"
}

// The model: the apartments that have water, found by going over the pipes again and again.
fn served(building: Building, closed: [Size]) -> List<Size> {
  var wet = building.parts.map(part => part.kind == :supply)
  for _ in building.parts {
    for pipe in building.pipes {
      if wet[pipe.from] and not closed.has(pipe.to) { wet[pipe.to] = true }
      if wet[pipe.to] and not closed.has(pipe.from) { wet[pipe.from] = true }
    }
  }

  building.ids_of(:apartment).filter(id => wet[id])
}

fn subsets(ids: [Size]) -> List<List<Size>> {
  var sets: List<List<Size>> = [[]]
  for id in ids { sets += sets.map(set => set + [id]) }
  sets
}

test "agrees with trying every choice of working valves" (seed: u32) {
  var rng = random.new(seed)
  building = samples.tangle(edit rng, 12, 1, Int(seed % 6))
  choices = subsets(building.ids_of(:valve)).map(valves => served(building, valves))
  before = served(building, [])
  for apartment in building.ids_of(:apartment) {
    cuts = choices.filter(left => not left.has(apartment))
    match plan(building, apartment) {
      :no_supply => expect not before.has(apartment)
      :unstoppable(_) => expect cuts.is_empty()
      :shutoff(found) => {
        after = served(building, found.valves)
        expect before.has(apartment) and cuts.max_by(left => left.size) == after
        expect found.also_dry == before.filter(id => id != apartment and not after.has(id))
        for valve in found.valves {
          expect building.parts[valve].kind == :valve
          expect served(building, found.valves.filter(id => id != valve)).has(apartment)
        }
      }
    }
  }
}
