# Works out from the rules what the program should say and call its files. It shares nothing with
# the program.
import re
from functools import cache
from unicodedata import category, normalize

from buildings import FITTINGS


def counted(names, one, many):
    return f"{len(names)} {one if len(names) == 1 else many}"


# Returns the lines of a notice that say who else loses water.
def find_losses(building, job, closed):
    kept = building.wet(closed)
    lost = building.wet() - kept - set(building.targets(job))
    lines, others = [], {"water": [], "some water": []}
    for apartment, feeds in building.apartments.items():
        dry = [name for name in feeds if name in lost]
        if dry and apartment == building.apartment_of(job):
            lines.append(f"Also off in apartment {apartment}: {', '.join(building.short_names(dry))}")
        elif dry and kept.isdisjoint(feeds):
            others["water"].append(apartment)
        elif dry:
            others["some water"].append(f"{apartment} ({', '.join(building.short_names(dry))})")
    for what, names in others.items():
        if names:
            lines.append(f"{counted(names, 'other apartment loses', 'other apartments lose')} {what}: {', '.join(names)}")
    return lines if any(others.values()) else lines + ["No other apartment loses water."]


# Returns the valves to free, and the last line of a notice that has no shutoff.
def find_remedy(building, targets):
    working, stuck = building.named("valve"), building.named("stuck_valve")
    valveless = [s for s in building.named("supply") if targets & building.reached([s], working | stuck)]
    if valveless:
        sources = ", ".join(map(building.located, building.in_order(valveless)))
        return set(), f"Freeing valves won't do. Water gets in past no valve at all from: {sources}"

    nearest = {valve for valve in stuck if valve in building.reached(targets, working | stuck - {valve})}
    needed = {valve for valve in nearest if targets & building.wet(working | nearest - {valve})}
    valves = ", ".join(map(building.located, building.in_order(needed)))
    return needed, f"To get a shutoff, free {counted(needed, 'valve', 'valves')}: {valves}"


@cache
def plain(job):
    kinds = "".join(category(c)[0] for c in job)
    kept = {at for run in re.finditer("LM*|N", kinds) for at in range(*run.span())}
    return "".join(c if at in kept or c in "._~" else "-" for at, c in enumerate(job))


def folded(name):
    return normalize("NFD", name).casefold()


# The jobs whose plain names are the same as this one's, which is among them.
def namesakes(building, job):
    return [name for name in building.jobs() if folded(plain(name)) == folded(plain(job))]


def find_clashes(building):
    return [names for job in building.jobs() if len(names := namesakes(building, job)) > 1 and names[0] == job]


def file_for(building, job):
    clashing, stem = namesakes(building, job), plain(job)
    spelled_so = [name for name in clashing if plain(name) == name]
    apartments = [name for name in clashing if name not in building.feeds]
    if (spelled_so or apartments or clashing) != [job]:
        stem += "~" + "".join(c for c, shown in zip(job, stem) if shown == "-").encode().hex()
        while folded(stem) in {folded(plain(name)) for name in building.jobs()}:
            stem += "~"
    return f"shutoff-{stem}.svg"


def find_loose_ends(building):
    return [name for name in building.in_order(building.named(*FITTINGS)) if len(building.neighbors[name]) == 1]


def find_warnings(building):
    for name in find_loose_ends(building):
        yield f"a pipe may be missing at {building.located(name)}, which has only one"
    for names in find_clashes(building):
        files = ", ".join(f"{name} has {file_for(building, name)}" for name in names)
        yield f"file names clash, so check old links: {files}"
