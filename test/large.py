#!/usr/bin/env python3
"""Runs two million cells through the built program, and checks the map against the spec's rules."""
import json
import math
import os
import random
import subprocess
from pathlib import Path

SIZE = 1000  # Squares along each side, of two cells each.
LIMITS = [0.1, 0.5, 1, 2]
rng = random.Random(1)

# Survey coordinates in millimeters, whose products don't fit in 64 bits.
points = [
    (4_400_000_000 + 1000 * x + rng.randrange(300), 5_600_000_000 + 1000 * y + rng.randrange(300))
    for y in range(SIZE + 1)
    for x in range(SIZE + 1)
]


def sides(ring):
    return zip(ring, ring[1:] + ring[:1])


def twice_area(ring):
    return sum(x * v - u * y for (x, y), (u, v) in sides(ring))


def cells():
    """Rolling ground, with enough noise for many islands and regions that touch at a corner."""
    for y in range(SIZE):
        for x in range(SIZE):
            a = y * (SIZE + 1) + x
            level = 0.8 + math.sin(x / 90 + math.sin(y / 70)) + 0.7 * math.cos(y / 130)
            for corners in (a, a + 1, a + SIZE + 2), (a, a + SIZE + 2, a + SIZE + 1):
                yield corners, round(level + 0.06 * rng.random(), 3)


class Band:
    """What the map should show for one band."""

    def __init__(self):
        self.twice_area = 0
        self.open_edges = {}  # The cell that each belongs to.
        self.peak = 0
        self.parents = []  # Cells that share an edge have the same root.

    def root(self, cell):
        while self.parents[cell] != cell:
            self.parents[cell] = self.parents[self.parents[cell]]
            cell = self.parents[cell]
        return cell

    def add(self, corners):
        cell = len(self.parents)
        self.parents.append(cell)
        self.twice_area += twice_area([points[corner] for corner in corners])
        for start, end in sides(corners):
            if (end, start) in self.open_edges:
                self.parents[self.root(cell)] = self.root(self.open_edges.pop((end, start)))
            else:
                self.open_edges[start, end] = cell
                self.peak = max(self.peak, len(self.open_edges))

    def regions(self):
        found = {}
        for (start, end), cell in self.open_edges.items():
            found.setdefault(self.root(cell), []).append((points[start], points[end]))
        return sorted(sorted(edges) for edges in found.values())


def checked_edges(feature):
    closed = feature["geometry"]["coordinates"]
    assert all(ring[0] == ring[-1] for ring in closed)
    rings = [[tuple(point) for point in ring[:-1]] for ring in closed]
    assert all(len(set(ring)) == len(ring) for ring in rings)

    shell, *holes = map(twice_area, rings)
    stated = feature["properties"]
    assert shell > 0 and all(hole < 0 for hole in holes)
    assert 2 * stated["outer_area"] == shell
    assert [-2 * area for area in stated["hole_areas"]] == holes
    assert 2 * stated["area"] == shell + sum(holes)
    return sorted(edge for ring in rings for edge in sides(ring))


bands = [Band() for _ in LIMITS]
with open("large.mesh", "w") as mesh:
    mesh.write("#" + "a line that's longer than a batch " * 100_000 + "\n")
    mesh.writelines(f"corner {number} {x} {y}\n" for number, (x, y) in enumerate(points))
    for (a, b, c), depth in cells():
        mesh.write(f"cell {a} {b} {c} {depth}\n")
        if reached := sum(limit <= depth for limit in LIMITS):
            bands[reached - 1].add((a, b, c))
    mesh.write("end\n")


def dissolve(*arguments, **options):
    command = [os.environ["PROGRAM"], "--bands", ",".join(map(str, LIMITS)), *arguments]
    return subprocess.run(command, capture_output=True, text=True, timeout=60, **options)


run = dissolve("large.mesh", "--stats", check=True)
flood_map = json.loads(run.stdout)

for index, band in enumerate(bands):
    features = [f for f in flood_map["features"] if f["properties"]["band"] == index + 1]
    assert any(feature["properties"]["hole_areas"] for feature in features)
    assert sorted(map(checked_edges, features)) == band.regions()
    assert 2 * sum(feature["properties"]["area"] for feature in features) == band.twice_area
    assert 2 * flood_map["bands"][index]["area"] == band.twice_area
    stats = f"band {index + 1}: {len(band.parents)} cells, at most {band.peak} edges held"
    assert run.stderr.splitlines()[index] == stats

# That run took the cells in order. All cores share out a file without --stats, but not a pipe.
text = Path("large.mesh").read_text()
assert dissolve("large.mesh", check=True).stdout == run.stdout
assert dissolve(input=text, check=True).stdout == run.stdout
with open("large.mesh") as mesh:
    dissolve("--out", "large.geojson", stdin=mesh, check=True)
assert Path("large.geojson").read_text() == run.stdout

# A corner may come after other cells.
body = text.removesuffix("end\n")
Path("late.mesh").write_text(body + "corner 2000000 0 0\ncell 0 1 2000000 0\nend\n")
assert dissolve("late.mesh", check=True).stdout == run.stdout

# The first mistake is the one reported, whichever core meets one first, and the old map stays.
next_line = body.count("\n") + 1
twice = "cell 2000000 2000001 2000002 1\n" * 2
island = "corner 2000000 0 0\ncorner 2000001 9 0\ncorner 2000002 0 9\n"
for bad, message in [
    (body, "the mesh has no end line"),
    (body + "cell 0 1 2000000 1\ncell 0\nend\n", f"line {next_line}: corner 2000000 hasn't been"),
    (island + body + twice + "end\n", f"line {next_line + 4}: two cells of one band overlap"),
]:
    Path("bad.mesh").write_text(bad)
    refused = dissolve("bad.mesh", "--out", "large.geojson")
    assert refused.returncode == 1 and refused.stderr.startswith(f"dissolve: {message}")
    assert Path("large.geojson").read_text() == run.stdout
