# Reads a saved SVG as a plumber would, from where its shapes are on the page.
import re
import unicodedata
import xml.etree.ElementTree as xml
from collections import defaultdict, namedtuple

SVG = "{http://www.w3.org/2000/svg}"

# `box` is (left, top, right, bottom), and `is_upright` says which way a valve points. Each is None
# for a symbol that has no such thing.
Symbol = namedtuple("Symbol", "name kind at box is_upright")
Line = namedtuple("Line", "start end hops")


# Returns the words of a row as a reader gets them. A viewer reverses right-to-left text along with
# whatever numbers and punctuation are near it, as far as the marks that Unicode calls isolates. So
# all such text has to be between those, in the same row, and with no more than one of `names`.
def as_read(row, names):
    pieces = re.split("\u2068([^\u2068\u2069]*)\u2069", row.replace("\xa0", " "))
    directions = {unicodedata.bidirectional(c) for c in "".join(pieces[::2])}
    assert not directions & {"R", "AL", "AN", "FSI", "PDI"}, f"a viewer may reorder {row!r}"
    assert all(piece in names for piece in pieces[1::2]), f"names run together in {row!r}"
    return "".join(pieces)


def moved(origin, element):
    x, y = re.fullmatch(r"translate\((\d+) (\d+)\)", element.get("transform", "translate(0 0)")).groups()
    return origin[0] + int(x), origin[1] + int(y)


def box_of(origin, rect):
    left, top = origin[0] + int(rect.get("x", 0)), origin[1] + int(rect.get("y", 0))
    return left, top, left + int(rect.get("width")), top + int(rect.get("height"))


def center_of(origin, circle):
    return origin[0] + int(circle.get("cx")), origin[1] + int(circle.get("cy"))


# A pipe's path is a straight line, with a half circle for each hop.
def trace(origin, path):
    hop = r"H(\d+)a(\d+) \2 0 0 1 (\d+) 0"
    x, y, middle, end_x, end_y = re.fullmatch(r"M(\d+) (\d+)(.*)L(\d+) (\d+)", path).groups()
    assert re.sub(hop, "", middle) == "", path
    pen, hops = int(x), []
    for take_off, radius, span in (map(int, numbers) for numbers in re.findall(hop, middle)):
        assert pen < take_off and 0 < span == 2 * radius and y == end_y, path
        hops.append((origin[0] + take_off + radius, origin[1] + int(y)))
        pen = take_off + span
    assert (pen < int(end_x) and y == end_y) or (x == end_x and int(y) < int(end_y)), path
    start = origin[0] + int(x), origin[1] + int(y)
    return Line(start, (origin[0] + int(end_x), origin[1] + int(end_y)), tuple(hops))


class Picture:
    def __init__(self, path, names):
        root = xml.parse(path).getroot()
        for row in [root.find(SVG + "title"), *root.iter(SVG + "text")]:
            row.text = as_read(row.text, names)

        self.page = (0, 0, int(root.get("width")), int(root.get("height")))
        assert root.get("viewBox") == "%d %d %d %d" % self.page
        self.notice = " ".join(row.text for row in root.findall(f"*[@id='notice']/{SVG}text"))

        self.style = root.find(SVG + "style").text
        self.legend = {
            entry[-1].text: entry[0].get("class") for entry in root.find("*[@id='legend']")
        }

        # Places are measured from the corner of the floors, which a notice moves down the page.
        body = root.find("*/*[@id='pipework']/..")
        self.corner = moved((0, 0), body)
        self.floors = [
            (group[1].text, box_of(moved((0, 0), group), group[0]))
            for group in body
            if group.get("class", "").startswith("floor")
        ]

        self.symbols, self.lines, self.dots, self.riser_labels = [], [], [], {}
        self.states = {}  # The class that colors each part, line and dot.
        self.remarks = {}  # What's written under each part's name.
        pipework = body.find("*[@id='pipework']")
        for element in pipework:
            self.read_shape(moved(moved((0, 0), pipework), element), element)

    def read_shape(self, origin, element):
        kind, _, state = element.get("class").partition(" ")
        rect = element.find(SVG + "rect")
        box = None if rect is None else box_of(origin, rect)
        if kind == "pipe":
            self.lines.append(trace(origin, element.get("d")))
            self.states[self.lines[-1]] = state
        elif kind == "dot":
            self.dots.append(center_of(origin, element))
            self.states[self.dots[-1]] = state
        elif kind == "riser":
            assert box not in self.riser_labels, "two labels are in one place"
            self.riser_labels[box] = element.find(SVG + "text").text
        else:
            name, *remarks = (text.text for text in element.findall(SVG + "text"))
            bow_tie = element.find(SVG + "path")
            is_upright = None if bow_tie is None else "H" in bow_tie.get("d")
            self.symbols.append(Symbol(name, kind, origin, box, is_upright))
            self.states[name], self.remarks[name] = state, remarks

    def shapes(self):
        floors = [(title, top, bottom) for title, (_, top, _, bottom) in self.floors]
        return floors, self.symbols, self.lines, self.dots, self.riser_labels


# What two boxes have in common, if anything. A line is a box with no width or no height.
def overlap(a, b):
    left, top, right, bottom = max(a[0], b[0]), max(a[1], b[1]), min(a[2], b[2]), min(a[3], b[3])
    return (left, top, right, bottom) if left <= right and top <= bottom else None


def is_inside(inner, outer):
    return overlap(inner, outer) == inner


# Cuts the lines into stretches, wherever one meets another or a symbol.
def find_stretches(picture):
    cuts = {line: {line.start, line.end} for line in picture.lines}
    assert len(cuts) == len(picture.lines), "a line is drawn twice"
    hopped = set()
    for index, line in enumerate(picture.lines):
        span = line.start + line.end
        cuts[line].update(symbol.at for symbol in picture.symbols if is_inside(symbol.at * 2, span))
        for other in picture.lines[:index]:
            if shared := overlap(span, other.start + other.end):
                at = shared[:2]
                assert at == shared[2:], f"{line} runs along {other}"
                if at in line.hops + other.hops:
                    assert at not in (line.start, line.end, other.start, other.end), f"a hop at {at} hides a joint"
                    hopped.add(at)
                else:
                    cuts[line].add(at)
                    cuts[other].add(at)
    assert hopped == {at for line in picture.lines for at in line.hops}, "a hop goes over nothing"
    return [(a, b, line) for line, spots in cuts.items() for a, b in zip(sorted(spots), sorted(spots)[1:])]


# Groups links that are joined, other than at one of `stops`. A link begins with its two ends.
def join_up(links, stops):
    links_at = defaultdict(list)
    for link in links:
        for end in link[:2]:
            if end not in stops:
                links_at[end].append(link)
    groups, seen = [], set()
    for first in links:
        group, pending = [], [first]
        while pending:
            link = pending.pop()
            if link not in seen:
                seen.add(link)
                group.append(link)
                pending += links_at.pop(link[0], []) + links_at.pop(link[1], [])
        if group:
            groups.append(group)
    return groups


def ends_of(links):
    return {end for link in links for end in link[:2]}
