# Compares a picture, and the notice that goes with it, with the building and the model.
import re
from collections import Counter, defaultdict

from buildings import FITTINGS
from model import counted, file_for, find_losses, find_remedy
from pictures import Picture, ends_of, is_inside, join_up, overlap


# Each part is drawn once, as what it is, on its floor. The floors are in order, and on the page.
def check_parts(building, picture):
    numbers = sorted(set(building.floors.values()))
    assert [title for title, _ in picture.floors] == [building.floor_title(number) for number in numbers]
    bands = [box for _, box in picture.floors]
    assert all(upper[3] == lower[1] for lower, upper in zip(bands, bands[1:]))
    x, y = picture.corner
    assert all(is_inside((x + a, y + b, x + c, y + d), picture.page) for a, b, c, d in bands)

    assert sorted(symbol[:2] for symbol in picture.symbols) == sorted(building.kinds.items())
    for name, _, at, box, _ in picture.symbols:
        left, top, right, bottom = bands[numbers.index(building.floors[name])]
        assert is_inside(box or at * 2, (left, top + 1, right, bottom - 1)), f"{name} is off its floor"


def check_pipes(building, picture, stretches):
    name_at = {symbol.at: symbol.name for symbol in picture.symbols}
    assert len(name_at) == len(picture.symbols), "two symbols are in one place"

    def names_on(group):
        return {name_at[at] for at in ends_of(group) if at in name_at}

    # Each pipe can be followed from one of its parts to the other, without passing a third.
    between_symbols = [names_on(group) for group in join_up(stretches, name_at)]
    for a, b in building.pipes:
        assert any(a in names and b in names for names in between_symbols), f"no line joins {a} to {b}"

    # Between the valves, the lines join the same parts as the pipes do, with as many rings.
    def rings(group):
        return len(group) - len(ends_of(group)) + 1

    valves = building.named("valve", "stuck_valve")
    drawn = join_up(stretches, {at for at, name in name_at.items() if name in valves})
    listed = join_up(building.pipes, valves)
    assert sorted((sorted(names_on(group)), rings(group)) for group in drawn) == sorted(
        (sorted(ends_of(group)), rings(group)) for group in listed
    ), "the lines don't join what the pipes join"

    arms = Counter(end for stretch in stretches for end in stretch[:2])
    assert sorted(picture.dots) == sorted(at for at in arms if arms[at] >= 3), "the dots aren't at the tees"
    assert all(at in name_at for at in arms if arms[at] == 1), "a line ends at nothing"

    # A valve points along its pipes, so it's plain which side it cuts off from which.
    for symbol in picture.symbols:
        if symbol.name in valves:
            lines = [line for a, b, line in stretches if symbol.at in (a, b)]
            assert len(lines) == len(building.neighbors[symbol.name]), symbol
            assert all((line.start[0] == line.end[0]) == symbol.is_upright for line in lines), symbol

    # A box hides what's under it, so it may only be on its own line.
    for box in [*picture.riser_labels] + [symbol.box for symbol in picture.symbols if symbol.box]:
        assert sum(bool(overlap(box, line.start + line.end)) for line in picture.lines) == 1, box


# The labels count up from the left, and each is on the pipe that the printed list gives its number.
def check_risers(building, picture, stretches, heading):
    boxes = sorted(picture.riser_labels, key=lambda box: (box[0], -box[1]))
    assert [picture.riser_labels[box] for box in boxes] == [f"Riser {n + 1}" for n in range(len(boxes))], "misnumbered"

    uprights = join_up([stretch for stretch in stretches if stretch[0][0] == stretch[1][0]], ())
    for box, line in zip(boxes, heading.split("\n")[1:], strict=True):
        (riser,) = [group for group in uprights if any(overlap(box, a + b) for a, b, _ in group)]
        spots = sorted(ends_of(riser), reverse=True)
        floors = [title for _, y in spots for title, band in picture.floors if band[1] < y < band[3]]
        title, _, names = line.partition(": ")
        assert title == f"{picture.riser_labels[box]} ({floors[0]} to {floors[-1]})", line

        # An apartment or a supply is drawn beside its riser.
        drawn = [symbol.name for at in spots for symbol in picture.symbols if symbol.at == at]
        assert drawn == [name for name in names.split(", ") if name in building.named(*FITTINGS)], line


MEANINGS = {"dry": "loses water", "unvalved": "no working valve", "unsupplied": "no recorded supply"}


# Lets water into the drawn lines at the drawn supplies, and compares where it gets to with the
# colors. `route` has the parts on the way to an apartment that can't be shut off.
def check_colors(building, picture, stretches, targets=(), closed=(), route=(), to_free=()):
    name_at = {symbol.at: symbol.name for symbol in picture.symbols}
    supplies = {symbol.at for symbol in picture.symbols if symbol.kind == "supply"}

    def fed(shut):
        groups = join_up(stretches, {at for at, name in name_at.items() if name in shut})
        return {stretch for group in groups if ends_of(group) & supplies for stretch in group}

    def color(thing, before, after):
        return "wet" if thing in after else "dry" if thing in before else "unsupplied"

    before, after = fed(()), fed(closed)
    marked = [stretch for stretch in stretches if picture.states[stretch[2]] == "unvalved"]
    for stretch in set(stretches) - set(marked):
        assert picture.states[stretch[2]] == color(stretch, before, after), stretch
    assert {name_at[at] for at in ends_of(marked) if at in name_at} == set(route), route
    assert len(join_up(marked, ())) == (1 if route else 0), route

    # A dot has the color of its lines. Where a marked route meets others, it has the route's.
    colors_at = defaultdict(set)
    for a, b, line in stretches:
        colors_at[a].add(picture.states[line])
        colors_at[b].add(picture.states[line])
    for at in picture.dots:
        assert colors_at[at] == {picture.states[at]} or picture.states[at] == "unvalved" in colors_at[at], at

    before, after = building.wet(), building.wet(closed)
    for name, kind in building.kinds.items():
        is_chosen = name in targets or name in closed
        state = "chosen" if is_chosen else "unvalved" if name in route else color(name, before, after)
        usual_remarks = ["stuck"] if kind == "stuck_valve" else []
        remarks = ["CLOSE"] if name in closed else ["FREE"] if name in to_free else usual_remarks
        assert (picture.states[name], picture.remarks[name]) == (state, remarks), name

    # Each color that's used has a stroke of its own, and the legend says what it means.
    used = {picture.states[line] for line in picture.lines} - {"wet"}
    rules = [".pipe"] + [f".pipe.{state}" for state in used]
    strokes = {re.search(re.escape(rule) + r" \{[^}]*stroke: (#\w+)", picture.style)[1] for rule in rules}
    assert len(strokes) == len(rules)
    assert all(picture.legend[MEANINGS[state]] == f"pipe {state}" for state in used)


# Returns the lines that the notice should have under its title. The valves are read from the picture.
def check_shutoff(building, job, picture, stretches):
    targets = set(building.targets(job))
    closed = {name for name, remarks in picture.remarks.items() if remarks == ["CLOSE"]}
    check_colors(building, picture, stretches, targets, closed)
    working = building.named("valve")
    zone = building.reached(targets, working)
    assert closed <= working and not targets & building.wet(closed), closed
    for valve in closed:
        assert zone & set(building.neighbors[valve]), f"{valve} isn't a nearest valve"
        assert targets & building.wet(closed - {valve}), f"{valve} could stay open"

    valves = ", ".join(map(building.located, building.in_order(closed)))
    return [f"Close {counted(closed, 'valve', 'valves')}: {valves}"] + find_losses(building, job, closed)


# Like check_shutoff, where there's no shutoff. The route is read from the picture.
def check_open_way(building, targets, picture, stretches):
    marked = {name for name in building.kinds if picture.states[name] == "unvalved"}
    working, supplies = building.named("valve"), building.named("supply")
    marked_ends = ends_of(stretch for stretch in stretches if picture.states[stretch[2]] == "unvalved")
    (start,) = targets & {symbol.name for symbol in picture.symbols if symbol.at in marked_ends}
    route, nearby = [start], set(targets)
    while not nearby & supplies:
        (step,) = marked & set(building.neighbors[route[-1]]) - set(route)
        route.append(step)
        nearby |= {other for name in nearby for other in building.neighbors[name]} - working
    assert route[-1] in supplies and not working & set(route), f"{route} isn't a shortest open route"
    to_free, last_line = find_remedy(building, targets)
    check_colors(building, picture, stretches, targets, route=route, to_free=to_free)

    stuck = [building.located(name) for name in route if building.kinds[name] == "stuck_valve"]
    return [
        f"Water gets in from {building.located(route[-1])} without passing a working valve.",
    ] + ([f"Stuck on the way: {', '.join(stuck)}"] if stuck else []) + [last_line]


# Checks the notice for an apartment or a feed, and its picture. Returns whether it has a shutoff.
def check_notice(building, job, notice, folder, overview, stretches):
    picture = Picture(f"{folder}/{file_for(building, job)}", building.all_names())
    check_parts(building, picture)
    assert picture.shapes() == overview.shapes(), f"{job}'s picture has other pipework"

    targets = set(building.targets(job))
    if unsupplied := building.in_order(targets - building.wet()):
        check_colors(building, picture, stretches, targets)
        first = "it" if targets == {job} else unsupplied[0]
        verdict, lines = "NO SHUTOFF", [f"The records show no pipe from a supply to {first}. Don't assume that it's dry."]
    elif targets & building.wet(building.named("valve")):
        verdict, lines = "NO SHUTOFF", check_open_way(building, targets, picture, stretches)
    else:
        verdict, lines = "Shutoff", check_shutoff(building, job, picture, stretches)

    floor = building.floor_title(building.floors[min(targets)])
    title = f"{verdict} for {'feed' if job in building.feeds else 'apartment'} {job} ({floor})"
    assert notice == "\n  ".join([title] + lines), (notice, title, lines)
    assert picture.notice.split() == notice.split(), notice
    return verdict == "Shutoff"
