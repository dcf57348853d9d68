#!/usr/bin/env python3
"""Cleans a rough map of 320,000 cells, and compares it with a model that works on the cells."""
import json
import random
from fractions import Fraction
from pathlib import Path

from meshes import LIMITS, renumbered, rolling_cells, save_mesh, sides, twice_area
from program import map_of

SIZE = 400  # Squares along each side, of two cells each.
STEP = 10**11  # The areas need more than 64 bits, and more digits than a float has.
FILL, DROP = 40 * STEP**2, 25 * STEP**2
rng = random.Random(1)

points = [
    (STEP * x + rng.randrange(STEP // 4), STEP * y + rng.randrange(STEP // 4))
    for y in range(SIZE + 1)
    for x in range(SIZE + 1)
]
cells, depths = zip(*rolling_cells(SIZE, 0.5, rng))
depths = [3 if rng.random() < 0.005 else depth for depth in depths]  # Small, deep pits.
levels = [sum(limit <= depth for limit in LIMITS) for depth in depths]
areas = [twice_area([points[corner] for corner in cell]) for cell in cells]

OUTSIDE = -1
owners = {side: at for at, cell in enumerate(cells) for side in sides(cell)}
neighbors = [[owners.get((end, start), OUTSIDE) for start, end in sides(cell)] for cell in cells]


def spread(start, may_enter, twice_limit=None):
    """Returns the cells that are connected to this one, or none if they reach the limit."""
    found, pending, size = {start}, [start], 0
    while pending:
        cell = pending.pop()
        if cell == OUTSIDE:
            return set()
        size += areas[cell]
        if twice_limit is not None and size >= twice_limit:
            return set()
        beside = [other for other in neighbors[cell] if other not in found and may_enter(other)]
        found.update(beside)
        pending += beside
    return found


def outlines_of(extent):
    left = set(extent)
    while left:
        outline = spread(left.pop(), extent.__contains__)
        left -= outline
        yield outline


def twice_area_of(ground):
    return sum(areas[cell] for cell in ground)


cleaned_levels = [0] * len(cells)
totals, puddles = [], []
for band in range(1, len(LIMITS) + 1):
    extent = {cell for cell, level in enumerate(levels) if level >= band}
    holes = set()
    for outline in outlines_of(extent):
        for beside in {other for cell in outline for other in neighbors[cell]} - outline:
            if beside not in holes:
                holes |= spread(beside, lambda cell: cell not in outline, 2 * FILL)
    assert holes & extent, "some holes should have ponds"

    dropped = []
    for outline in outlines_of(extent | holes):
        if twice_area_of(outline) < 2 * DROP:
            dropped.append(outline)
        else:
            for cell in outline:
                cleaned_levels[cell] = band

    puddles.append(dropped)
    own = [cell for cell in extent if levels[cell] == band]
    totals.append({
        "cells": len(own),
        "cell_area": Fraction(twice_area_of(own), 2),
        "extent_filled": Fraction(twice_area_of(holes - extent), 2),
        "extent_dropped": Fraction(sum(map(twice_area_of, dropped)), 2),
    })


def save_shuffled(name, depths, numbers):
    numbering = sorted((number, place) for place, number in enumerate(numbers))
    shuffled = rng.sample(list(zip(cells, depths)), len(cells))
    save_mesh(name, *renumbered(points, shuffled, numbering, rng))


def parsed(text):
    return json.loads(text, parse_float=Fraction)


def expected_map(new_levels):
    save_shuffled("cleaned.mesh", [([0] + LIMITS)[level] for level in new_levels], in_order)
    expected = parsed(map_of("cleaned.mesh"))
    expected.update(fill_islands=FILL, drop_puddles=DROP)
    for band, own in zip(expected["bands"], totals):
        band.update(own)
    return expected


in_order = range(len(points))
save_shuffled("rough.mesh", depths, in_order)
save_shuffled("renumbered.mesh", depths, rng.sample(in_order, len(points)))

options = ["--fill-islands", str(FILL), "--drop-puddles", str(DROP)]
text = map_of("rough.mesh", *options)
assert parsed(text) == expected_map(cleaned_levels)

assert map_of("renumbered.mesh", *options) == text
assert map_of(*options, input=Path("rough.mesh").read_text()) == text
assert parsed(map_of("rough.mesh", "--drop-puddles", "0"))["features"] == (
    parsed(map_of("rough.mesh"))["features"]
)

for pool_level in 3, 4:
    depth = LIMITS[pool_level - 1]
    pools = {cell for cell, level in enumerate(levels) if level >= pool_level}
    kept_levels, kept = list(cleaned_levels), []
    for band, own in enumerate(puddles, 1):
        kept.append({cell for puddle in own if puddle & pools for cell in puddle})
        for cell in kept[-1]:
            kept_levels[cell] = max(kept_levels[cell], band)
    assert kept[0] - pools, "some pools should keep a puddle on dry ground"
    assert kept[1] - kept[0] - pools, "and some a puddle in shallow water"

    expected = expected_map(kept_levels)
    expected["keep_pools"] = depth
    for band, own in zip(expected["bands"], kept):
        band["extent_dropped"] -= Fraction(twice_area_of(own), 2)
    assert parsed(map_of("rough.mesh", *options, "--keep-pools", str(depth))) == expected
