#!/usr/bin/env python3
# Runs the built program on small houses with a riser for each kind of feed, in full and with --only,
# and checks every notice and picture.
from buildings import Building
from runner import check_random_buildings, count_matches

# Patterns for the kinds of notice that have to come up.
CASES = [
    "loses some water:", "lose some water:", r"some water: .*\([^)]*,", "water: .*\n.*some water:", "Also off.*,",
    "Also off.*\n  No other", "Also off.*\n.*water:", "no pipe", "for feed .*\n  Water gets in", r"free \d+ valves:",
]


def house(rng):
    building = Building()
    join = building.join
    stuck_share = rng.choice([0.3, 0.7])

    def add(kind, floor):
        is_stuck = kind == "valve" and rng.random() < stuck_share
        return building.add("stuck_valve" if is_stuck else kind, f"p{len(building.kinds)}", floor)

    header = add("junction", 0)
    join(add("supply", 0), add("valve", 0), header)
    tops = {use: add("valve", 0) for use in ["kitchen", "bath", "hot"]}
    for valve in tops.values():
        join(header, valve)

    for floor in range(1, 4):
        feed = None
        for use in rng.sample(list(tops), rng.randint(2, 3)):
            tee = add("junction", floor)
            join(tops[use], tee)
            tops[use] = tee
            previous, feed = feed, building.add_feed(f"Flat{floor}", use, floor)
            if rng.random() < 0.04:
                join(add("valve", floor), feed)  # The records have missed its pipe to the riser.
            elif previous and rng.random() < 0.4:
                join(previous, feed)
            else:
                join(tee, add("valve", floor), feed)
    return building


def count_cases(building, notices, overview):
    return count_matches(CASES, notices)


check_random_buildings([house] * 120, count_cases, at_least=20)
