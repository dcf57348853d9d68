#!/usr/bin/env python3
"""Runs meshes of several megabytes through all cores, written in ways that take other paths."""
import random
import re
from pathlib import Path

from map_model import check_map, model_bands
from meshes import LIMITS, renumbered, rolling_cells, save_mesh
from program import map_of, run_program

SIZE = 200
PLACES = (SIZE + 1) ** 2
BETWEEN_BANDS = r"dissolve: two cells of different bands overlap, near \((-?\d+), (-?\d+)\)\n"
rng = random.Random(2)


def grid(origin, step):
    jitter = step // 4
    return [
        (origin + step * x + rng.randrange(jitter), origin + step * y + rng.randrange(jitter))
        for y in range(SIZE + 1)
        for x in range(SIZE + 1)
    ]


GROUNDS = {
    "on both sides of 0": grid(-100_000, 1000),
    "with some corners too far apart to pack": grid(4_400_000_000, 4330),
    "across the whole range": grid(-(10**14), 2 * 10**14 // (SIZE + 1)),
}

# Each gives the corners' lines in order, as pairs of a number and a place.
NUMBERINGS = {
    "counting up from far above 0": [(10**12 - 20_000 + at, at) for at in range(PLACES)],
    "counting down": [(PLACES - at, at) for at in range(PLACES)],
    "with a gap halfway": [(1 + at + 5 * (at > PLACES // 2), at) for at in range(PLACES)],
    "scattered": list(zip(rng.sample(range(2**62), PLACES), rng.sample(range(PLACES), PLACES))),
    "with two numbers for each place": [(at, at // 2) for at in range(2 * PLACES)],
}


def plain_line(a, b, c, depth):
    return f"cell {a} {b} {c} {depth:.3f}\n"


def odd_line(a, b, c, depth):
    """Sometimes a cell with no area follows it."""
    flat = f"cell {a} {b} {a} 1\r\n"
    spelled = rng.choice([f"{depth}", f"{depth:+.3f}", f"{depth:.3e}"])
    return f"cell\t{a} {b}  {c} {spelled}" + rng.choice(["\r\n", " # 1\n\n", "\n" + flat])


def padded_line(a, b, c, depth):
    return f"cell {a} {b} {c} {depth:014.3f}\n"


def in_shuffled_runs(cells):
    runs = [cells[start : start + 150] for start in range(0, len(cells), 150)]
    return [cell for run in rng.sample(runs, len(runs)) for cell in run]


def save_large(points, numbering, cells, cell_line):
    """The file has to be large enough for all cores to read it."""
    save_mesh("mesh", *renumbered(points, cells, numbering, rng), cell_line)
    assert Path("mesh").stat().st_size > 2_000_000


def refusal_of_mesh():
    """It has to be the same from the file and through a pipe."""
    named, piped = run_program("mesh"), run_program(input=Path("mesh").read_text())
    assert (named.returncode, named.stdout) == (piped.returncode, piped.stdout) == (1, "")
    assert named.stderr == piped.stderr
    return named.stderr


cells = list(rolling_cells(SIZE, 0.4, rng))
assert all(any(depth == limit for _, depth in cells) for limit in LIMITS)

for ground, points in GROUNDS.items():
    expected = None
    for name, numbering in NUMBERINGS.items():
        print(f"corners {ground}, {name}", flush=True)
        for order, line in [(in_shuffled_runs(cells), plain_line), (cells[::-1], odd_line)]:
            save_large(points, numbering, order, line)
            if expected is None:
                expected = map_of("mesh")
                check_map(expected, model_bands(points, cells))
            assert map_of("mesh") == expected

    # The first repeats a cell, and the second crosses it without sharing a side.
    (a, b, c), depth = next(cell for cell in cells[len(cells) // 2 :] if cell[1] > 0.1)
    for extra in (a, b, c), (a, a + 2, a + 2 * SIZE + 3):
        numbering = NUMBERINGS["counting up from far above 0"]
        save_large(points, numbering, [(extra, depth)] + cells, plain_line)
        assert "two cells of one band overlap" in refusal_of_mesh()

    # Deep water over one shallow cell, or over many, is only wrong when the bands are taken together.
    shallow = [corners for corners, depth in cells if 0.1 <= depth < 2]
    for extras in rng.sample(shallow, 1), shallow[::50]:
        for name in "counting down", "with two numbers for each place":
            deep = [(corners, 2.5) for corners in extras]
            save_large(points, NUMBERINGS[name], in_shuffled_runs(cells + deep), plain_line)
            near = re.fullmatch(BETWEEN_BANDS, refusal_of_mesh()).groups()
            assert tuple(map(int, near)) in {points[place] for extra in extras for place in extra}

# Where depths are padded, a line with a mark for "no data" differs from the others only in digits.
numbering = NUMBERINGS["counting up from far above 0"]
save_large(points, numbering, cells, padded_line)
assert map_of("mesh") == expected
for marks in [0], [len(cells) - 1], *(sorted(rng.sample(range(len(cells)), 2)) for _ in range(3)):
    marked = [(corners, 1e9 if at in marks else depth) for at, (corners, depth) in enumerate(cells)]
    save_large(points, numbering, marked, padded_line)
    message = refusal_of_mesh()
    assert message.startswith(f"dissolve: line {PLACES + 1 + marks[0]}: ") and "no data" in message
