# A building for the scripts to try, and how it's written as records.
FITTINGS = "valve", "stuck_valve", "junction"


class Building:
    def __init__(self):
        self.kinds, self.floors, self.pipes, self.neighbors = {}, {}, [], {}
        self.name, self.floor_names = "Building", {}
        self.feeds = {}  # For each feed's full name, its apartment and its short name.
        self.parts_on = {}  # For each floor, its parts. Both are in the order of the records.

    def add(self, kind, name, floor):
        self.kinds[name], self.floors[name], self.neighbors[name] = kind, floor, []
        self.parts_on.setdefault(floor, []).append(name)
        return name

    def add_feed(self, apartment, feed, floor):
        self.feeds[f"{apartment}:{feed}"] = apartment, feed
        return self.add("apartment", f"{apartment}:{feed}", floor)

    def apartment_of(self, name):
        return self.feeds[name][0] if name in self.feeds else name

    def join(self, *names):
        for a, b in zip(names, names[1:]):
            self.pipes.append((a, b))
            self.neighbors[a].append(b)
            self.neighbors[b].append(a)

    def shuffle_floors(self, rng):
        floors = sorted(self.parts_on)
        rng.shuffle(floors)
        self.parts_on = {floor: self.parts_on[floor] for floor in floors}

    def named(self, *kinds):
        return {name for name, kind in self.kinds.items() if kind in kinds}

    def reached(self, starts, closed):
        found, pending = set(), list(starts)
        while pending:
            name = pending.pop()
            if name not in found and name not in closed:
                found.add(name)
                pending += self.neighbors[name]
        return found

    def wet(self, closed=()):
        return self.reached(self.named("supply"), closed)

    def floor_title(self, floor):
        return self.floor_names.get(floor, f"Floor {floor}")

    def located(self, name):
        return f"{name} ({self.floor_title(self.floors[name])})"

    def in_order(self, names):
        return [name for here in self.parts_on.values() for name in here if name in names]

    # For each apartment, its feeds or else just itself.
    @property
    def apartments(self):
        apartments = {}
        for name in self.in_order(self.named("apartment")):
            apartments.setdefault(self.apartment_of(name), []).append(name)
        return apartments

    def jobs(self):
        return [*self.apartments, *self.feeds]

    # The parts that a notice for this apartment or feed has to cut off.
    def targets(self, job):
        return self.apartments.get(job, [job])

    def short_names(self, feeds):
        return [self.feeds[name][1] for name in feeds]

    def all_names(self):
        return {self.name, *self.floor_names.values(), *self.kinds, *self.apartments, *self.short_names(self.feeds)}

    # Some pipes are listed twice, and the `feeds` lines go anywhere.
    def write(self, path, rng):
        lines = [("building", self.name)]
        for floor, here in self.parts_on.items():
            lines.append(("floor", floor, self.floor_names.get(floor, "")))
            lines += dict.fromkeys((self.kinds[name].removeprefix("stuck_"), self.apartment_of(name)) for name in here)
        lines += [("pipe", *pipe) for pipe in self.pipes]
        lines += [("pipe", b, a) for a, b in self.pipes[::3]]
        lines += [("stuck", name) for name in sorted(self.named("stuck_valve"))]
        for apartment, feeds in self.apartments.items():
            if feeds != [apartment]:
                lines.insert(rng.randint(0, len(lines)), ("feeds", apartment, *self.short_names(feeds)))
        with open(path, "w", encoding="utf-8") as records:
            for line in lines:
                print(*line, file=records)
