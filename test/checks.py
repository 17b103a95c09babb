# Runs the built program on a building, and compares all that it saves and prints with the records.
# What's right is worked out here, by code that shares nothing with the program.
import os
import re
import shutil
import subprocess
from collections import Counter, defaultdict
from functools import cache
from pathlib import Path
from unicodedata import category, normalize

from pictures import Picture, as_read, ends_of, find_stretches, is_inside, join_up, overlap

FITTINGS = "valve", "stuck_valve", "junction"


class Building:
    def __init__(self):
        self.kinds, self.floors, self.pipes, self.neighbors = {}, {}, [], {}
        self.name, self.floor_names = "Building", {}
        self.feeds = {}  # For each feed's full name, its apartment and its short name.

    def add(self, kind, name, floor):
        self.kinds[name], self.floors[name], self.neighbors[name] = kind, floor, []
        return name

    def add_feed(self, apartment, feed, floor):
        self.feeds[f"{apartment}:{feed}"] = apartment, feed
        return self.add("apartment", f"{apartment}:{feed}", floor)

    def apartment_of(self, name):
        return self.feeds[name][0] if name in self.feeds else name

    def join(self, *names):
        for a, b in zip(names, names[1:]):
            self.pipes.append((a, b))
            self.neighbors[a].append(b)
            self.neighbors[b].append(a)

    def named(self, *kinds):
        return {name for name, kind in self.kinds.items() if kind in kinds}

    def reached(self, starts, closed):
        found, pending = set(), list(starts)
        while pending:
            name = pending.pop()
            if name not in found and name not in closed:
                found.add(name)
                pending += self.neighbors[name]
        return found

    def wet(self, closed=()):
        return self.reached(self.named("supply"), closed)

    def floor_title(self, floor):
        return self.floor_names.get(floor, f"Floor {floor}")

    def located(self, name):
        return f"{name} ({self.floor_title(self.floors[name])})"

    # In the order of the records, once they've been written.
    def in_order(self, names):
        return [name for name in self.listed if name in names]

    def loose_ends(self):
        return [name for name in self.in_order(self.named(*FITTINGS)) if len(self.neighbors[name]) == 1]

    def jobs(self):
        return [*self.apartments, *self.feeds]

    # The parts that a notice for this apartment or feed has to cut off.
    def targets(self, job):
        return self.apartments.get(job, [job])

    def short_names(self, feeds):
        return [self.feeds[name][1] for name in feeds]

    def all_names(self):
        return {self.name, *self.floor_names.values(), *self.kinds, *self.apartments, *self.short_names(self.feeds)}

    # The floors are listed in a random order, some pipes are listed twice, and the `feeds` lines go anywhere.
    def write(self, path, rng):
        floors = sorted(set(self.floors.values()))
        rng.shuffle(floors)
        self.listed = sorted(self.kinds, key=lambda name: floors.index(self.floors[name]))
        self.apartments = {}
        for name in self.in_order(self.named("apartment")):
            self.apartments.setdefault(self.apartment_of(name), []).append(name)

        lines = [("building", self.name)]
        for floor in floors:
            lines.append(("floor", floor, self.floor_names.get(floor, "")))
            here = [name for name in self.listed if self.floors[name] == floor]
            lines += dict.fromkeys((self.kinds[name].removeprefix("stuck_"), self.apartment_of(name)) for name in here)
        lines += [("pipe", *pipe) for pipe in self.pipes]
        lines += [("pipe", b, a) for a, b in self.pipes[::3]]
        lines += [("stuck", name) for name in sorted(self.named("stuck_valve"))]
        for apartment, feeds in self.apartments.items():
            if feeds != [apartment]:
                lines.insert(rng.randint(0, len(lines)), ("feeds", apartment, *self.short_names(feeds)))
        with open(path, "w", encoding="utf-8") as records:
            for line in lines:
                print(*line, file=records)


# Each part is drawn once, as what it is, on its floor. The floors are in order, and on the page.
def check_parts(building, picture):
    numbers = sorted(set(building.floors.values()))
    assert [title for title, _ in picture.floors] == [building.floor_title(number) for number in numbers]
    bands = [box for _, box in picture.floors]
    assert all(upper[3] == lower[1] for lower, upper in zip(bands, bands[1:]))
    x, y = picture.corner
    assert all(is_inside((x + a, y + b, x + c, y + d), picture.page) for a, b, c, d in bands)

    assert sorted(symbol[:2] for symbol in picture.symbols) == sorted(building.kinds.items())
    for name, _, at, box, _ in picture.symbols:
        left, top, right, bottom = bands[numbers.index(building.floors[name])]
        assert is_inside(box or at * 2, (left, top + 1, right, bottom - 1)), f"{name} is off its floor"


def check_pipes(building, picture, stretches):
    name_at = {symbol.at: symbol.name for symbol in picture.symbols}
    assert len(name_at) == len(picture.symbols), "two symbols are in one place"

    def names_on(group):
        return {name_at[at] for at in ends_of(group) if at in name_at}

    # Each pipe can be followed from one of its parts to the other, without passing a third.
    between_symbols = [names_on(group) for group in join_up(stretches, name_at)]
    for a, b in building.pipes:
        assert any(a in names and b in names for names in between_symbols), f"no line joins {a} to {b}"

    # Between the valves, the lines join the same parts as the pipes do, with as many rings.
    def rings(group):
        return len(group) - len(ends_of(group)) + 1

    valves = building.named("valve", "stuck_valve")
    drawn = join_up(stretches, {at for at, name in name_at.items() if name in valves})
    listed = join_up(building.pipes, valves)
    assert sorted((sorted(names_on(group)), rings(group)) for group in drawn) == sorted(
        (sorted(ends_of(group)), rings(group)) for group in listed
    ), "the lines don't join what the pipes join"

    arms = Counter(end for stretch in stretches for end in stretch[:2])
    assert sorted(picture.dots) == sorted(at for at in arms if arms[at] >= 3), "the dots aren't at the tees"
    assert all(at in name_at for at in arms if arms[at] == 1), "a line ends at nothing"

    # A valve points along its pipes, so it's plain which side it cuts off from which.
    for symbol in picture.symbols:
        if symbol.name in valves:
            lines = [line for a, b, line in stretches if symbol.at in (a, b)]
            assert len(lines) == len(building.neighbors[symbol.name]), symbol
            assert all((line.start[0] == line.end[0]) == symbol.is_upright for line in lines), symbol

    # A box hides what's under it, so it may only be on its own line.
    for box in [*picture.riser_labels] + [symbol.box for symbol in picture.symbols if symbol.box]:
        assert sum(bool(overlap(box, line.start + line.end)) for line in picture.lines) == 1, box


# The labels count up from the left, and each is on the pipe that the printed list gives its number.
def check_risers(building, picture, stretches, heading):
    boxes = sorted(picture.riser_labels, key=lambda box: (box[0], -box[1]))
    assert [picture.riser_labels[box] for box in boxes] == [f"Riser {n + 1}" for n in range(len(boxes))], "misnumbered"

    uprights = join_up([stretch for stretch in stretches if stretch[0][0] == stretch[1][0]], ())
    for box, line in zip(boxes, heading.split("\n")[1:], strict=True):
        (riser,) = [group for group in uprights if any(overlap(box, a + b) for a, b, _ in group)]
        spots = sorted(ends_of(riser), reverse=True)
        floors = [title for _, y in spots for title, band in picture.floors if band[1] < y < band[3]]
        title, _, names = line.partition(": ")
        assert title == f"{picture.riser_labels[box]} ({floors[0]} to {floors[-1]})", line

        # An apartment or a supply is drawn beside its riser.
        drawn = [symbol.name for at in spots for symbol in picture.symbols if symbol.at == at]
        assert drawn == [name for name in names.split(", ") if name in building.named(*FITTINGS)], line


MEANINGS = {"dry": "loses water", "unvalved": "no working valve", "unsupplied": "no recorded supply"}


# Lets water into the drawn lines at the drawn supplies, and compares where it gets to with the
# colors. `route` has the parts on the way to an apartment that can't be shut off.
def check_colors(building, picture, stretches, targets=(), closed=(), route=(), to_free=()):
    name_at = {symbol.at: symbol.name for symbol in picture.symbols}
    supplies = {symbol.at for symbol in picture.symbols if symbol.kind == "supply"}

    def fed(shut):
        groups = join_up(stretches, {at for at, name in name_at.items() if name in shut})
        return {stretch for group in groups if ends_of(group) & supplies for stretch in group}

    def color(thing, before, after):
        return "wet" if thing in after else "dry" if thing in before else "unsupplied"

    before, after = fed(()), fed(closed)
    marked = [stretch for stretch in stretches if picture.states[stretch[2]] == "unvalved"]
    for stretch in set(stretches) - set(marked):
        assert picture.states[stretch[2]] == color(stretch, before, after), stretch
    assert {name_at[at] for at in ends_of(marked) if at in name_at} == set(route), route
    assert len(join_up(marked, ())) == (1 if route else 0), route

    # A dot has the color of its lines. Where a marked route meets others, it has the route's.
    colors_at = defaultdict(set)
    for a, b, line in stretches:
        colors_at[a].add(picture.states[line])
        colors_at[b].add(picture.states[line])
    for at in picture.dots:
        assert colors_at[at] == {picture.states[at]} or picture.states[at] == "unvalved" in colors_at[at], at

    before, after = building.wet(), building.wet(closed)
    for name, kind in building.kinds.items():
        is_chosen = name in targets or name in closed
        state = "chosen" if is_chosen else "unvalved" if name in route else color(name, before, after)
        usual_remarks = ["stuck"] if kind == "stuck_valve" else []
        remarks = ["CLOSE"] if name in closed else ["FREE"] if name in to_free else usual_remarks
        assert (picture.states[name], picture.remarks[name]) == (state, remarks), name

    # Each color that's used has a stroke of its own, and the legend says what it means.
    used = {picture.states[line] for line in picture.lines} - {"wet"}
    rules = [".pipe"] + [f".pipe.{state}" for state in used]
    strokes = {re.search(re.escape(rule) + r" \{[^}]*stroke: (#\w+)", picture.style)[1] for rule in rules}
    assert len(strokes) == len(rules)
    assert all(picture.legend[MEANINGS[state]] == f"pipe {state}" for state in used)


def counted(names, one, many):
    return f"{len(names)} {one if len(names) == 1 else many}"


# Returns the lines of a notice that say who else loses water.
def find_losses(building, job, closed):
    kept = building.wet(closed)
    lost = building.wet() - kept - set(building.targets(job))
    lines, others = [], {"water": [], "some water": []}
    for apartment, feeds in building.apartments.items():
        dry = [name for name in feeds if name in lost]
        if dry and apartment == building.apartment_of(job):
            lines.append(f"Also off in apartment {apartment}: {', '.join(building.short_names(dry))}")
        elif dry and kept.isdisjoint(feeds):
            others["water"].append(apartment)
        elif dry:
            others["some water"].append(f"{apartment} ({', '.join(building.short_names(dry))})")
    for what, names in others.items():
        if names:
            lines.append(f"{counted(names, 'other apartment loses', 'other apartments lose')} {what}: {', '.join(names)}")
    return lines if any(others.values()) else lines + ["No other apartment loses water."]


# Returns the lines that the notice should have under its title. The valves are read from the picture.
def check_shutoff(building, job, picture, stretches):
    targets = set(building.targets(job))
    closed = {name for name, remarks in picture.remarks.items() if remarks == ["CLOSE"]}
    check_colors(building, picture, stretches, targets, closed)
    working = building.named("valve")
    zone = building.reached(targets, working)
    assert closed <= working and not targets & building.wet(closed), closed
    for valve in closed:
        assert zone & set(building.neighbors[valve]), f"{valve} isn't a nearest valve"
        assert targets & building.wet(closed - {valve}), f"{valve} could stay open"

    valves = ", ".join(map(building.located, building.in_order(closed)))
    return [f"Close {counted(closed, 'valve', 'valves')}: {valves}"] + find_losses(building, job, closed)


# Returns the valves to free, and the last line of a notice that has no shutoff.
def find_remedy(building, targets):
    working, stuck = building.named("valve"), building.named("stuck_valve")
    valveless = [s for s in building.named("supply") if targets & building.reached([s], working | stuck)]
    if valveless:
        sources = ", ".join(map(building.located, building.in_order(valveless)))
        return set(), f"Freeing valves won't do. Water gets in past no valve at all from: {sources}"

    nearest = {valve for valve in stuck if valve in building.reached(targets, working | stuck - {valve})}
    needed = {valve for valve in nearest if targets & building.wet(working | nearest - {valve})}
    valves = ", ".join(map(building.located, building.in_order(needed)))
    return needed, f"To get a shutoff, free {counted(needed, 'valve', 'valves')}: {valves}"


# Like check_shutoff, where there's no shutoff. The route is read from the picture.
def check_open_way(building, targets, picture, stretches):
    marked = {name for name in building.kinds if picture.states[name] == "unvalved"}
    working, supplies = building.named("valve"), building.named("supply")
    marked_ends = ends_of(stretch for stretch in stretches if picture.states[stretch[2]] == "unvalved")
    (start,) = targets & {symbol.name for symbol in picture.symbols if symbol.at in marked_ends}
    route, nearby = [start], set(targets)
    while not nearby & supplies:
        (step,) = marked & set(building.neighbors[route[-1]]) - set(route)
        route.append(step)
        nearby |= {other for name in nearby for other in building.neighbors[name]} - working
    assert route[-1] in supplies and not working & set(route), f"{route} isn't a shortest open route"
    to_free, last_line = find_remedy(building, targets)
    check_colors(building, picture, stretches, targets, route=route, to_free=to_free)

    stuck = [building.located(name) for name in route if building.kinds[name] == "stuck_valve"]
    return [
        f"Water gets in from {building.located(route[-1])} without passing a working valve.",
    ] + ([f"Stuck on the way: {', '.join(stuck)}"] if stuck else []) + [last_line]


# Checks the notice for an apartment or a feed, and its picture. Returns whether it has a shutoff.
def check_notice(building, job, notice, folder, overview, stretches):
    picture = Picture(f"{folder}/{file_for(building, job)}", building.all_names())
    check_parts(building, picture)
    assert picture.shapes() == overview.shapes(), f"{job}'s picture has other pipework"

    targets = set(building.targets(job))
    if unsupplied := building.in_order(targets - building.wet()):
        check_colors(building, picture, stretches, targets)
        first = "it" if targets == {job} else unsupplied[0]
        verdict, lines = "NO SHUTOFF", [f"The records show no pipe from a supply to {first}. Don't assume that it's dry."]
    elif targets & building.wet(building.named("valve")):
        verdict, lines = "NO SHUTOFF", check_open_way(building, targets, picture, stretches)
    else:
        verdict, lines = "Shutoff", check_shutoff(building, job, picture, stretches)

    floor = building.floor_title(building.floors[min(targets)])
    title = f"{verdict} for {'feed' if job in building.feeds else 'apartment'} {job} ({floor})"
    assert notice == "\n  ".join([title] + lines), (notice, title, lines)
    assert picture.notice.split() == notice.split(), notice
    return verdict == "Shutoff"


@cache
def plain(job):
    kinds = "".join(category(c)[0] for c in job)
    kept = {at for run in re.finditer("LM*|N", kinds) for at in range(*run.span())}
    return "".join(c if at in kept or c in "._~" else "-" for at, c in enumerate(job))


def folded(name):
    return normalize("NFD", name).casefold()


# The jobs whose plain names are the same as this one's, which is among them.
def namesakes(building, job):
    return [name for name in building.jobs() if folded(plain(name)) == folded(plain(job))]


def find_clashes(building):
    return [names for job in building.jobs() if len(names := namesakes(building, job)) > 1 and names[0] == job]


def file_for(building, job):
    clashing, stem = namesakes(building, job), plain(job)
    spelled_so = [name for name in clashing if plain(name) == name]
    apartments = [name for name in clashing if name in building.apartments]
    if (spelled_so or apartments or clashing) != [job]:
        stem += "~" + "".join(c for c, shown in zip(job, stem) if shown == "-").encode().hex()
        while folded(stem) in {folded(plain(name)) for name in building.jobs()}:
            stem += "~"
    return f"shutoff-{stem}.svg"


def run_program(*args):
    run = subprocess.run([os.environ["PROGRAM"], *args], capture_output=True, encoding="utf-8")
    assert run.returncode in (0, 1), run.stderr
    return run


# The warnings are for the whole building, whichever jobs were run.
def check_stderr_and_exit_code(building, run, left_out):
    lines = [
        f"warning: a pipe may be missing at {building.located(name)}, which has only one"
        for name in building.loose_ends()
    ]
    for names in find_clashes(building):
        files = ", ".join(f"{name} has {file_for(building, name)}" for name in names)
        lines.append(f"warning: file names clash, so check old links: {files}")
    if left_out:
        lines.append(f"there's no shutoff for {', '.join(left_out)}")
    assert as_read(run.stderr, building.all_names()) == "".join(f"risers: {line}\n" for line in lines), (run.stderr, lines)
    assert run.returncode == (1 if left_out else 0)


# Returns what's printed above the notices, the notices, and the picture of the building.
def check_run(building, folder, rng):
    building.write("records", rng)
    run = run_program("records", folder)
    heading, *notices = as_read(run.stdout, building.all_names()).removesuffix("\n").split("\n\n")
    assert len(os.listdir(folder)) - 1 == len(notices) == len(building.apartments)

    overview = Picture(f"{folder}/building.svg", building.all_names())
    check_parts(building, overview)
    stretches = find_stretches(overview)
    check_pipes(building, overview, stretches)
    check_risers(building, overview, stretches, heading)
    check_colors(building, overview, stretches)

    left_out = []
    for apartment, notice in zip(building.apartments, notices):
        if not check_notice(building, apartment, notice, folder, overview, stretches):
            left_out.append(apartment)
    check_stderr_and_exit_code(building, run, left_out)
    return heading, notices, overview


# Tries --only on each apartment and feed, after a full run into `folder`. Returns the feeds' notices.
def check_jobs(building, folder, notices, overview):
    stretches = find_stretches(overview)
    feed_notices = []
    for index, job in enumerate(building.jobs()):
        run = run_program("records", "job", "--only", job.swapcase())
        notice = as_read(run.stdout, building.all_names()).removesuffix("\n")
        assert os.listdir("job") == [file_for(building, job)]
        if job in building.feeds:
            check_notice(building, job, notice, "job", overview, stretches)
            feed_notices.append(notice)
        else:
            assert notice == notices[index], notice
            assert Path("job", file_for(building, job)).read_bytes() == Path(folder, file_for(building, job)).read_bytes(), job
        check_stderr_and_exit_code(building, run, [job] if notice.startswith("NO SHUTOFF") else [])
        shutil.rmtree("job")
    return feed_notices
