#!/usr/bin/env python3
# Runs the built program on a tower of 300 apartments, and checks every notice and picture.
import random

from buildings import Building
from runner import check_run

RISERS, FLOORS = 6, 25

rng = random.Random(1)
tower = Building()
join = tower.join


def add(kind, name, floor):
    is_stuck = kind == "valve" and name not in ("Main", "TankValve") and rng.random() < 0.2
    return tower.add("stuck_valve" if is_stuck else kind, name, floor)


header = add("valve", "Main", -1)
join(add("supply", "Street", -1), header)
for riser in range(RISERS):
    below = add("junction", f"H{riser}", -1)
    join(header, below)
    header = below
    for floor in range(FLOORS):
        tee = add("junction", f"J{riser}-{floor}", floor)
        if floor % 8 == 0:
            join(below, add("valve", f"Z{riser}-{floor}", floor - 1), tee)
        else:
            join(below, tee)
        below = tee
        for side in "ab":
            name = f"{riser}-{floor}{side}"
            join(tee, add("valve", f"V{name}", floor), add("apartment", name, floor))
        if riser > 0 and rng.random() < 0.1:
            join(tee, add("valve", f"X{riser}-{floor}", floor), f"J{rng.randrange(riser)}-{floor}")
join(add("supply", "Tank", FLOORS), add("valve", "TankValve", FLOORS), below)

heading, notices, overview = check_run(tower, "out", rng)
assert all(notice.startswith("Shutoff") for notice in notices)
assert heading.count("\nRiser ") == len(overview.riser_labels) == RISERS
assert any(line.hops for line in overview.lines), "the tower should have some crossings to check"
