#!/usr/bin/env python3
# Runs the built program on small buildings that are piped at random, and checks every notice and
# picture. Some have separate feeds, and each of their apartments and feeds is tried with --only too.
# To search further, give it a larger number of buildings as its argument.
import sys
from functools import partial
from itertools import cycle, islice
from unicodedata import bidirectional

from buildings import FITTINGS, Building
from model import find_loose_ends
from runner import check_random_buildings, count_matches

KINDS = ["supply"] + ["junction"] * 8 + ["valve"] * 4 + ["stuck_valve"] * 2 + ["apartment"] * 7

# Some of these have to be escaped, in XML or in a file's name, and some take a lot of room.
PREFIXES = ["", "", "p", "#", "2/", "2%2F", "Ü", "<b>&'", "東棟", "behind-the-boiler-"]

# Some names end in one of the characters that a viewer lays out from right to left.
REVERSED = [c for c in map(chr, range(0x20000)) if bidirectional(c) in ("R", "AL", "AN") and c.isprintable()]

# Patterns for the kinds of notice that have to come up.
CASES = [
    "Close 1 valve:", r"Close \d+ valves:", "lose water:", r"working valve\.\n  Freeing", "on the way: .*,.*,", "no pipe",
    "free 1 valve:", r"free \d+ valves:", "on the way: .*\n  Freeing", "at all from: .*,",
    "some water:", "supply to .*:", "for feed .*\n  Close", "for feed .*\n  Water gets in",
]


# Any parts on any floors. They're joined as a tree with a few gaps, and then by some more pipes.
def tangle(rng, supply_count, has_feeds):
    building = Building()
    floors = rng.sample(range(-3, 13), rng.randint(1, 5))
    stuck_share = rng.choice([0.1, 0.9])

    def maybe_reversed():
        return rng.choice(REVERSED) if rng.random() < 0.2 else ""

    building.name = f"7 Elm Street{maybe_reversed()}"
    building.floor_names = {floor: f"{floor} stairs up{maybe_reversed()}" for floor in floors if rng.random() < 0.5}

    def new_name():
        return f"{rng.choice(PREFIXES)}{len(building.kinds)}{maybe_reversed()}"

    def add(kind):
        return building.add(kind, new_name(), rng.choice(floors))

    def add_with_feeds(kind):
        if not has_feeds or kind != "apartment" or rng.random() < 0.4:
            return [add(kind)]
        apartment, floor = new_name(), rng.choice(floors)
        return [building.add_feed(apartment, new_name(), floor) for _ in range(rng.randint(2, 4))]

    def has_room(name):
        return "valve" not in building.kinds[name] or len(building.neighbors[name]) < 2

    def join_to_one_of(name, others):
        free = [other for other in others if has_room(other) and other not in [name] + building.neighbors[name]]
        if free and has_room(name):
            other = rng.choice(free)

            # Without these valves, few apartments could be shut off.
            is_main = "supply" in (building.kinds[name], building.kinds[other])
            if rng.random() < (0.9 if is_main else 0.3):
                are_stuck = [rng.random() < stuck_share for _ in range(rng.choice([1, 1, 2]))]
                valves = [add("stuck_valve" if is_stuck else "valve") for is_stuck in are_stuck]
                building.join(name, *valves, other)
            else:
                building.join(name, other)

    kinds = ["supply"] * supply_count + ["apartment"] + rng.choices(KINDS, k=rng.randint(1, 25))
    names = [name for kind in kinds for name in add_with_feeds(kind)]
    for index, name in enumerate(names):
        if rng.random() < 0.85:
            join_to_one_of(name, names[:index])
    for name in names:
        if not building.neighbors[name]:
            join_to_one_of(name, names)
    for name in rng.choices(names, k=rng.randint(0, 10)):
        join_to_one_of(name, names)
    return building


def count_cases(building, notices, overview):
    loose_kinds = [building.kinds[name] for name in find_loose_ends(building)]
    return {
        "hops": sum(len(line.hops) for line in overview.lines),
        **{f"loose {kind}": loose_kinds.count(kind) for kind in FITTINGS},
        **count_matches(CASES, notices),
    }


# How many of each kind of building to try. A longer search goes through them again, with new seeds.
# Some are given four supplies, since a tangle seldom has several by chance.
MAKERS = (
    300 * [partial(tangle, supply_count=1, has_feeds=False)]
    + 200 * [partial(tangle, supply_count=4, has_feeds=False)]
    + 25 * [partial(tangle, supply_count=4, has_feeds=True)]
    + 45 * [partial(tangle, supply_count=1, has_feeds=True)]
)

count = int(sys.argv[1]) if len(sys.argv) > 1 else len(MAKERS)
check_random_buildings(islice(cycle(MAKERS), count), count_cases, at_least=50)
