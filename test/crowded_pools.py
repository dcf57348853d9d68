#!/usr/bin/env python3
"""Checks that --keep-pools takes at most a few times as long, however the pools are crowded."""
import random

from meshes import save_mesh, sides
from program import check_time


def check_pools(name, points, cells, options):
    """Returns the maps with and without the option."""
    save_mesh(name, enumerate(points), cells)
    plain, kept = f"{name} {options}", f"{name} {options} --keep-pools 2"
    return check_time((kept, [1, 2]), at_most=4, times_as_long_as=(plain, [1, 2]))


# 100,000 pools meet at one corner.
kept, plain = check_pools(
    "fan.mesh",
    [(0, 0)] + [(10, y) for y in range(1, 200_002)],
    [((0, at, at + 1), 3 * (at % 2)) for at in range(1, 200_001)],
    "--drop-puddles 1",
)
assert kept.replace('"keep_pools":2,', "") == plain

COUNT = 60_000  # Cells in each of the meshes below.
rng = random.Random(1)


def fan():
    return [((0, 0), (10, y), (10, y + 1)) for y in range(COUNT)]


def wheel():
    """The cells go all the way around their corner."""
    r = COUNT // 8
    rim = [(r, t) for t in range(-r, r)] + [(-t, r) for t in range(-r, r)]
    rim += [(-x, -y) for x, y in rim]
    return [((0, 0), *side) for side in sides(rim)]


def fan_on_a_long_edge():
    return [((0, -5), (0, 5), (-5, 0))] + fan()


def comb():
    """Long cells begin side by side on one line, and only their neighbors share a corner."""
    return [
        cell
        for y in range(COUNT // 2)
        for cell in [((0, y), (COUNT, y), (0, y + 1)), ((0, y + 1), (COUNT, y), (COUNT, y + 1))]
    ]


def two_fans():
    return [((x, 0), (x + 10, y), (x + 10, y + 1)) for x in (0, 20) for y in range(COUNT // 2)]


# Each shape faces all four ways, and has pools beside dry ground and beside shallow water.
for shape in fan, wheel, fan_on_a_long_edge, comb, two_fans:
    cells = shape()
    for turns in range(4):
        cells = [[(-y, x) for x, y in cell] for cell in cells]
        numbers = {point: at for at, point in enumerate({p for cell in cells for p in cell})}
        depths = [0, 1, 3] + [rng.choice([0, 1, 3])]
        check_pools(
            f"{shape.__name__}_{turns}.mesh",
            numbers,
            [([numbers[point] for point in cell], rng.choice(depths)) for cell in cells],
            f"--fill-islands {rng.choice([0, 50])} --drop-puddles 1",
        )
