# A building for the scripts to try, and how it's written as records.
FITTINGS = "valve", "stuck_valve", "junction"


class Building:
    def __init__(self):
        self.kinds, self.floors, self.pipes, self.neighbors = {}, {}, [], {}
        self.name, self.floor_names = "Building", {}
        self.feeds = {}  # For each feed's full name, its apartment and its short name.

    def add(self, kind, name, floor):
        self.kinds[name], self.floors[name], self.neighbors[name] = kind, floor, []
        return name

    def add_feed(self, apartment, feed, floor):
        self.feeds[f"{apartment}:{feed}"] = apartment, feed
        return self.add("apartment", f"{apartment}:{feed}", floor)

    def apartment_of(self, name):
        return self.feeds[name][0] if name in self.feeds else name

    def join(self, *names):
        for a, b in zip(names, names[1:]):
            self.pipes.append((a, b))
            self.neighbors[a].append(b)
            self.neighbors[b].append(a)

    def named(self, *kinds):
        return {name for name, kind in self.kinds.items() if kind in kinds}

    def reached(self, starts, closed):
        found, pending = set(), list(starts)
        while pending:
            name = pending.pop()
            if name not in found and name not in closed:
                found.add(name)
                pending += self.neighbors[name]
        return found

    def wet(self, closed=()):
        return self.reached(self.named("supply"), closed)

    def floor_title(self, floor):
        return self.floor_names.get(floor, f"Floor {floor}")

    def located(self, name):
        return f"{name} ({self.floor_title(self.floors[name])})"

    # In the order of the records, once they've been written.
    def in_order(self, names):
        return [name for name in self.listed if name in names]

    def jobs(self):
        return [*self.apartments, *self.feeds]

    # The parts that a notice for this apartment or feed has to cut off.
    def targets(self, job):
        return self.apartments.get(job, [job])

    def short_names(self, feeds):
        return [self.feeds[name][1] for name in feeds]

    def all_names(self):
        return {self.name, *self.floor_names.values(), *self.kinds, *self.apartments, *self.short_names(self.feeds)}

    # The floors are listed in a random order, some pipes are listed twice, and the `feeds` lines go anywhere.
    def write(self, path, rng):
        floors = sorted(set(self.floors.values()))
        rng.shuffle(floors)
        self.listed = sorted(self.kinds, key=lambda name: floors.index(self.floors[name]))
        self.apartments = {}
        for name in self.in_order(self.named("apartment")):
            self.apartments.setdefault(self.apartment_of(name), []).append(name)

        lines = [("building", self.name)]
        for floor in floors:
            lines.append(("floor", floor, self.floor_names.get(floor, "")))
            here = [name for name in self.listed if self.floors[name] == floor]
            lines += dict.fromkeys((self.kinds[name].removeprefix("stuck_"), self.apartment_of(name)) for name in here)
        lines += [("pipe", *pipe) for pipe in self.pipes]
        lines += [("pipe", b, a) for a, b in self.pipes[::3]]
        lines += [("stuck", name) for name in sorted(self.named("stuck_valve"))]
        for apartment, feeds in self.apartments.items():
            if feeds != [apartment]:
                lines.insert(rng.randint(0, len(lines)), ("feeds", apartment, *self.short_names(feeds)))
        with open(path, "w", encoding="utf-8") as records:
            for line in lines:
                print(*line, file=records)
