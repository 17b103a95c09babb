#!/usr/bin/env python3
# Runs the built program on a tower of 300 apartments, and reads every SVG back with an XML parser.
# What the pictures say is compared with the records, by a search that's written separately here.
import os
import random
import re
import subprocess
import xml.etree.ElementTree as xml

RISERS, FLOORS = 6, 25
SVG = "{http://www.w3.org/2000/svg}"

rng = random.Random(1)
kinds, floors, pipes, stuck = {}, {}, [], set()


def add(kind, name, floor):
    kinds[name], floors[name] = kind, floor
    if kind == "valve" and name not in ("Main", "TankValve") and rng.random() < 0.2:
        stuck.add(name)
    return name


def join(*names):
    pipes.extend(zip(names, names[1:]))


header = add("valve", "Main", -1)
join(add("supply", "Street", -1), header)
for riser in range(RISERS):
    below = add("junction", f"H{riser}", -1)
    join(header, below)
    header = below
    for floor in range(FLOORS):
        tee = add("junction", f"J{riser}-{floor}", floor)
        if floor % 8 == 0:
            join(below, add("valve", f"Z{riser}-{floor}", floor - 1), tee)
        else:
            join(below, tee)
        below = tee
        for side in "ab":
            name = f"{riser}-{floor}{side}"
            join(tee, add("valve", f"V{name}", floor), add("apartment", name, floor))
        if riser > 0 and rng.random() < 0.1:
            join(tee, add("valve", f"X{riser}-{floor}", floor), f"J{rng.randrange(riser)}-{floor}")
join(add("supply", "Tank", FLOORS), add("valve", "TankValve", FLOORS), below)

with open("records", "w") as records:
    for floor in rng.sample(range(-1, FLOORS + 1), FLOORS + 2):
        print("floor", floor, file=records)
        for name in kinds:
            if floors[name] == floor:
                print(kinds[name], name, file=records)
    for pipe in pipes:
        print("pipe", *pipe, file=records)
    print("stuck", *sorted(stuck), file=records)

neighbors = {name: [] for name in kinds}
for a, b in pipes:
    neighbors[a].append(b)
    neighbors[b].append(a)
apartments = {name for name in kinds if kinds[name] == "apartment"}


def dry_apartments(closed):
    wet, pending = set(), ["Street", "Tank"]
    while pending:
        name = pending.pop()
        if name not in wet and name not in closed:
            wet.add(name)
            pending += neighbors[name]
    return apartments - wet


# Checks that each part is drawn once, on its floor. Returns the parts by class, and the notice.
def read_picture(path):
    root = xml.parse(path).getroot()
    bands, by_class, drawn = {}, {}, []
    for group in root.iter(SVG + "g"):
        if group.get("class", "").startswith("floor"):
            top, height = int(group[0].get("y")), int(group[0].get("height"))
            bands[int(group[1].text.removeprefix("Floor "))] = range(top + 1, top + height)
    assert list(bands) == sorted(bands, key=lambda floor: -bands[floor].start) == sorted(bands)

    for group in root.find(".//*[@id='pipework']").findall(SVG + "g"):
        if group.get("class") != "riser":
            name = group.find(SVG + "text").text
            y = int(re.fullmatch(r"translate\(\d+ (\d+)\)", group.get("transform"))[1])
            assert y in bands[floors[name]], f"{name} is off its floor in {path}"
            by_class.setdefault(group.get("class"), set()).add(name)
            drawn.append(name)
    assert sorted(drawn) == sorted(kinds), path
    return by_class, " ".join(row.text for row in root.findall(f"*[@id='notice']/{SVG}text"))


run = subprocess.run([os.environ["PROGRAM"], "records", "out"], capture_output=True, text=True)
assert run.returncode == 0 and run.stderr == "", run.stderr
assert len(os.listdir("out")) == len(apartments) + 1
overview, *notices = run.stdout.split("\n\n")
assert overview.count("\nRiser ") == RISERS and len(notices) == len(apartments)
assert read_picture("out/building.svg")[0]["stuck_valve wet"] == stuck

for notice in notices:
    title, valves_line, others_line = notice.splitlines()
    apartment = title.split()[3]
    closed = set(re.findall(r"(\S+) \(Floor", valves_line))
    others = set(others_line.partition(": ")[2].replace(",", " ").split())
    assert all(kinds[name] == "valve" and name not in stuck for name in closed), notice
    assert apartment not in others and dry_apartments(closed) == others | {apartment}, notice

    by_class, caption = read_picture(f"out/shutoff-{apartment}.svg")
    assert caption.split() == notice.split(), notice
    assert by_class["apartment chosen"] == {apartment} and by_class["valve chosen"] == closed, notice
    assert by_class.get("apartment dry", set()) == others, notice
