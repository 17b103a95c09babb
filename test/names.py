#!/usr/bin/env python3
# Runs the built program on buildings whose plain file names often clash, in full and with --only, and
# checks that each apartment's and feed's picture is in a file of its own, and each clash is warned of.
from buildings import Building
from model import file_for, find_clashes, folded, plain
from runner import check_random_buildings

FIRSTS = ["2", "2", "2", "..", "½"]
MIDDLES = ["-", "-", "/", ":", "\\", "%", "#", "?", "°", "_", "\u0301"]
LASTS = ["a", "A", "ü", "U\u0308", "a~3a", "रसोई"]


def house(rng):
    building = Building()
    supply = building.add("supply", "Street", 0)

    def connect(name):
        building.join(supply, building.add("valve", f"V{len(building.kinds)}", 0), name)

    for feed in ["a", "ü", "b/c", "b-c"]:
        connect(building.add_feed("2", feed, 0))
    for _ in range(16):
        name = rng.choice(FIRSTS) + rng.choice(MIDDLES) + rng.choice(LASTS)
        if folded(name) not in map(folded, building.kinds):
            connect(building.add("apartment", name, 0))
    return building


def count_cases(building, notices, overview):
    clashes = find_clashes(building)
    files = {job: file_for(building, job) for job in building.jobs()}
    return {
        "several clashes": len(clashes) > 1,
        "a clash of three": sum(len(names) > 2 for names in clashes),
        "an apartment's ending": sum(files[job] != f"shutoff-{plain(job)}.svg" for job in building.apartments),
        "a feed that gives way": "~" in files["2:a"],
        "a taken ending": sum(file.endswith("~.svg") for file in files.values()),
    }


check_random_buildings([house] * 30, count_cases, at_least=10)
