import ../records

test "a bypass around a riser's valve is bent into two runs, one in each stop's tier" {
  building = records.parse("""
    floor 0
      supply S
    floor 1
      junction Low High
      valve V Bypass
    floor 2
      apartment A
    pipe S Low V High A
    pipe Low Bypass High
    """)
  found = sketch(risers.identify(building))
  expect found.tiers[1..4] == [0, 2, 1]
  on_floor_1 = found.runs.filter(run => found.level_of(run) == 1)
  expect on_floor_1.map(run => found.tier_of(run)).sorted() == [0, 2]
}
