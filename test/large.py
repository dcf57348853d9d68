#!/usr/bin/env python3
"""Runs two million cells through the built program, and checks the map against the spec's rules."""
import random
from pathlib import Path

from map_model import check_map, model_bands
from meshes import renumbered, rolling_cells, save_mesh
from program import map_of, run_program

SIZE = 1000  # Squares along each side, of two cells each.
rng = random.Random(1)

# Survey coordinates in millimeters, whose products don't fit in 64 bits.
points = [
    (4_400_000_000 + 1000 * x + rng.randrange(300), 5_600_000_000 + 1000 * y + rng.randrange(300))
    for y in range(SIZE + 1)
    for x in range(SIZE + 1)
]
cells = list(rolling_cells(SIZE, 0.06, rng))
bands = model_bands(points, cells)

long_comment = "#" + "a line that's longer than a batch " * 100_000 + "\n"
save_mesh("large.mesh", enumerate(points), cells, heading=long_comment)

run = run_program("large.mesh", "--stats", check=True)
check_map(run.stdout, bands)
assert run.stderr.splitlines() == [
    f"band {index + 1}: {len(band.parents)} cells, at most {band.peak} edges held"
    for index, band in enumerate(bands)
]

# That run took the cells in order. All cores share out a file without --stats, but not a pipe.
text = Path("large.mesh").read_text()
assert map_of("large.mesh") == run.stdout
assert map_of(input=text) == run.stdout
with open("large.mesh") as mesh:
    map_of("--out", "large.geojson", stdin=mesh)
assert Path("large.geojson").read_text() == run.stdout

# With this many corners in no order, most edges span too many of them to be held as short ones.
numbering = list(enumerate(rng.sample(range(len(points)), len(points)), start=7))
rng.shuffle(cells)
save_mesh("shuffled.mesh", *renumbered(points, cells, numbering, rng))
assert map_of("shuffled.mesh") == run.stdout

# A corner may come after other cells.
body = text.removesuffix("end\n")
Path("late.mesh").write_text(body + "corner 2000000 0 0\ncell 0 1 2000000 0\nend\n")
assert map_of("late.mesh") == run.stdout

# The first mistake is the one reported, whichever core meets one first, and the old map stays.
next_line = body.count("\n") + 1
twice = "cell 2000000 2000001 2000002 1\n" * 2
island = "corner 2000000 0 0\ncorner 2000001 9 0\ncorner 2000002 0 9\n"
for bad, message in [
    (body, "the mesh has no end line"),
    (body + "cell 0 1 2000000 1\ncell 0\nend\n", f"line {next_line}: corner 2000000 hasn't been"),
    (island + body + twice + "end\n", f"line {next_line + 4}: two cells of one band overlap"),
]:
    Path("bad.mesh").write_text(bad)
    refused = run_program("bad.mesh", "--out", "large.geojson")
    assert refused.returncode == 1 and refused.stderr.startswith(f"dissolve: {message}")
    assert Path("large.geojson").read_text() == run.stdout
