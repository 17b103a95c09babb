#!/usr/bin/env python3
# Runs the built program on buildings whose plain file names often clash, in full and with --only, and
# checks that each apartment's and feed's picture is in a file of its own, and each clash is warned of.
import random
import shutil
import sys
from collections import Counter

from buildings import Building
from model import file_for, find_clashes, folded, plain
from runner import check_jobs, check_run

FIRSTS = ["2", "2", "2", "..", "½"]
MIDDLES = ["-", "-", "/", ":", "\\", "%", "#", "?", "°", "_", "\u0301"]
LASTS = ["a", "A", "ü", "U\u0308", "a~3a", "रसोई"]


def house(rng):
    building = Building()
    supply = building.add("supply", "Street", 0)

    def connect(name):
        building.join(supply, building.add("valve", f"V{len(building.kinds)}", 0), name)

    for feed in ["a", "ü", "b/c", "b-c"]:
        connect(building.add_feed("2", feed, 0))
    for _ in range(16):
        name = rng.choice(FIRSTS) + rng.choice(MIDDLES) + rng.choice(LASTS)
        if folded(name) not in map(folded, building.kinds):
            connect(building.add("apartment", name, 0))
    return building


seen = Counter()
for seed in range(30):
    rng = random.Random(seed)
    building = house(rng)
    try:
        _, notices, overview = check_run(building, "out", rng)
        check_jobs(building, "out", notices, overview)
        files = {job: file_for(building, job) for job in building.jobs()}
        assert len(set(map(folded, files.values()))) == len(files), files
    except Exception:
        print(f"building {seed}:\n{open('records', encoding='utf-8').read()}", file=sys.stderr)
        raise
    shutil.rmtree("out")
    clashes = find_clashes(building)
    seen["several clashes"] += len(clashes) > 1
    seen["a clash of three"] += sum(len(names) > 2 for names in clashes)
    for job, file in files.items():
        seen["an apartment's ending"] += job in building.apartments and file != f"shutoff-{plain(job)}.svg"
        seen["a feed that gives way"] += job == "2:a" and "~" in file
        seen["a taken ending"] += file.endswith("~.svg")

assert min(seen.values()) >= 10, f"too few of some kind of case were tried: {seen}"
