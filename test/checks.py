# Runs the built program on a building, and compares all that it saves and prints with the records.
# What's right is worked out here, by code that shares nothing with the program.
import os
import re
import subprocess
from collections import Counter

from pictures import Picture, ends_of, find_stretches, is_inside, join_up, overlap


class Building:
    def __init__(self):
        self.kinds, self.floors, self.pipes, self.neighbors = {}, {}, [], {}

    def add(self, kind, name, floor):
        self.kinds[name], self.floors[name], self.neighbors[name] = kind, floor, []
        return name

    def join(self, *names):
        for a, b in zip(names, names[1:]):
            self.pipes.append((a, b))
            self.neighbors[a].append(b)
            self.neighbors[b].append(a)

    def named(self, *kinds):
        return {name for name, kind in self.kinds.items() if kind in kinds}

    def reached(self, starts, closed):
        found, pending = set(), list(starts)
        while pending:
            name = pending.pop()
            if name not in found and name not in closed:
                found.add(name)
                pending += self.neighbors[name]
        return found

    def wet(self, closed=()):
        return self.reached(self.named("supply"), closed)

    # The floors are listed in a random order.
    def write(self, path, rng):
        floors = sorted(set(self.floors.values()))
        rng.shuffle(floors)
        with open(path, "w", encoding="utf-8") as records:
            for floor in floors:
                print("floor", floor, file=records)
                for name, kind in self.kinds.items():
                    if self.floors[name] == floor:
                        print(kind.removeprefix("stuck_"), name, file=records)
            for pipe in self.pipes:
                print("pipe", *pipe, file=records)
            for name in sorted(self.named("stuck_valve")):
                print("stuck", name, file=records)


# Each part is drawn once, as what it is, on its floor. The floors are in order, and on the page.
def check_parts(building, picture):
    numbers = sorted(set(building.floors.values()))
    assert [title for title, _ in picture.floors] == [f"Floor {number}" for number in numbers]
    bands = [box for _, box in picture.floors]
    assert all(upper[3] == lower[1] for lower, upper in zip(bands, bands[1:]))
    x, y = picture.corner
    assert all(is_inside((x + a, y + b, x + c, y + d), picture.page) for a, b, c, d in bands)

    assert sorted(symbol[:2] for symbol in picture.symbols) == sorted(building.kinds.items())
    for name, _, at, box in picture.symbols:
        left, top, right, bottom = bands[numbers.index(building.floors[name])]
        assert is_inside(box or at * 2, (left, top + 1, right, bottom - 1)), f"{name} is off its floor"


def check_pipes(building, picture):
    stretches = find_stretches(picture)
    name_at = {symbol.at: symbol.name for symbol in picture.symbols}
    assert len(name_at) == len(picture.symbols), "two symbols are in one place"

    def names_on(group):
        return {name_at[at] for at in ends_of(group) if at in name_at}

    # Each pipe can be followed from one of its parts to the other, without passing a third.
    between_symbols = [names_on(group) for group in join_up(stretches, name_at)]
    for a, b in building.pipes:
        assert any(a in names and b in names for names in between_symbols), f"no line joins {a} to {b}"

    # Between the valves, the lines join the same parts as the pipes do, with as many rings.
    def rings(group):
        return len(group) - len(ends_of(group)) + 1

    valves = building.named("valve", "stuck_valve")
    drawn = join_up(stretches, {at for at, name in name_at.items() if name in valves})
    listed = join_up(building.pipes, valves)
    assert sorted((sorted(names_on(group)), rings(group)) for group in drawn) == sorted(
        (sorted(ends_of(group)), rings(group)) for group in listed
    ), "the lines don't join what the pipes join"

    arms = Counter(end for stretch in stretches for end in stretch[:2])
    assert sorted(picture.dots) == sorted(at for at in arms if arms[at] >= 3), "the dots aren't at the tees"
    assert all(at in name_at for at in arms if arms[at] == 1), "a line ends at nothing"

    # A box hides what's under it, so it may only be on its own line.
    for box in picture.riser_labels + [symbol.box for symbol in picture.symbols if symbol.box]:
        assert sum(bool(overlap(box, line.start + line.end)) for line in picture.lines) == 1, box


def check_shutoff(building, apartment, notice, picture):
    title, valves_line, others_line = notice.splitlines()
    closed = set(re.findall(r"(\S+) \(Floor", valves_line))
    others = set(others_line.partition(": ")[2].replace(",", " ").split())
    apartments = building.named("apartment")
    assert closed <= building.named("valve"), notice
    assert apartment not in others and apartments - building.wet(closed) == others | {apartment}, notice
    assert {name for name in building.kinds if picture.states[name] == "chosen"} == closed | {apartment}
    assert {name for name in apartments if picture.states[name] == "dry"} == others, notice


# Returns what's printed above the notices, and the picture of the building.
def check_run(building, folder, rng):
    building.write("records", rng)
    run = subprocess.run([os.environ["PROGRAM"], "records", folder], capture_output=True, text=True)
    assert run.returncode == 0 and run.stderr == "", run.stderr
    heading, *notices = run.stdout.split("\n\n")
    assert len(os.listdir(folder)) - 1 == len(notices) == len(building.named("apartment"))

    overview = Picture(f"{folder}/building.svg")
    check_parts(building, overview)
    check_pipes(building, overview)
    assert all(overview.states[name] == "wet" for name in building.kinds)
    for notice in notices:
        apartment = notice.split()[3]
        picture = Picture(f"{folder}/shutoff-{apartment}.svg")
        check_parts(building, picture)
        assert picture.shapes() == overview.shapes(), f"{apartment}'s picture has other pipework"
        assert picture.notice.split() == notice.split(), notice
        check_shutoff(building, apartment, notice, picture)
    return heading, overview
