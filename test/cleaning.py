#!/usr/bin/env python3
"""Cleans a rough map of 320,000 cells, and compares it with a model that works on the cells."""
import json
import random
from fractions import Fraction
from pathlib import Path

from cleaning_model import Ground
from meshes import LIMITS, renumbered, rolling_cells, save_mesh
from program import map_of

SIZE = 400  # Squares along each side, of two cells each.
STEP = 10**11  # The areas need more than 64 bits, and more digits than a float has.
FILL, DROP = 40 * STEP**2, 25 * STEP**2
BANDS = range(1, len(LIMITS) + 1)
rng = random.Random(1)

points = [
    (STEP * x + rng.randrange(STEP // 4), STEP * y + rng.randrange(STEP // 4))
    for y in range(SIZE + 1)
    for x in range(SIZE + 1)
]
cells, depths = zip(*rolling_cells(SIZE, 0.5, rng))
depths = [3 if rng.random() < 0.005 else depth for depth in depths]  # Small, deep pits.
levels = [sum(limit <= depth for limit in LIMITS) for depth in depths]
in_order = range(len(points))

ground = Ground(points, cells, levels)
filled_extents = [ground.fill(band, FILL) for band in BANDS]
assert all(filled.holes & filled.cells for filled in filled_extents), "some holes should have ponds"


def save_shuffled(name, depths, numbers):
    numbering = sorted((number, place) for place, number in enumerate(numbers))
    shuffled = rng.sample(list(zip(cells, depths)), len(cells))
    save_mesh(name, *renumbered(points, shuffled, numbering, rng))


def parsed(text):
    return json.loads(text, parse_float=Fraction)


def dropped_cells(pools):
    return [ground.drop(filled, DROP, pools) for filled in filled_extents]


def area_of(cells):
    return Fraction(ground.twice_area_of(cells), 2)


def expected_map(dropped):
    """Its rings are those of the program's uncleaned map of the model's cleaned cells."""
    new_levels = ground.cleaned_levels(filled_extents, dropped)
    save_shuffled("cleaned.mesh", [([0] + LIMITS)[level] for level in new_levels], in_order)
    expected = parsed(map_of("cleaned.mesh"))
    expected.update(fill_islands=FILL, drop_puddles=DROP)
    for band, filled, gone in zip(BANDS, filled_extents, dropped):
        own = [cell for cell in filled.cells if levels[cell] == band]
        expected["bands"][band - 1].update(
            cells=len(own),
            cell_area=area_of(own),
            extent_filled=area_of(filled.holes - filled.cells),
            extent_dropped=area_of(gone),
        )
    return expected


save_shuffled("rough.mesh", depths, in_order)
save_shuffled("renumbered.mesh", depths, rng.sample(in_order, len(points)))

options = ["--fill-islands", str(FILL), "--drop-puddles", str(DROP)]
puddles = dropped_cells(pools=set())
text = map_of("rough.mesh", *options)
assert parsed(text) == expected_map(puddles)

assert map_of("renumbered.mesh", *options) == text
assert map_of(*options, input=Path("rough.mesh").read_text()) == text
assert parsed(map_of("rough.mesh", "--drop-puddles", "0"))["features"] == (
    parsed(map_of("rough.mesh"))["features"]
)

for pool_band in 3, 4:
    depth, pools = LIMITS[pool_band - 1], ground.extent(pool_band)
    dropped = dropped_cells(pools)
    kept = [usual - gone for usual, gone in zip(puddles, dropped)]
    assert kept[0] - pools, "some pools should keep a puddle on dry ground"
    assert kept[1] - kept[0] - pools, "and some a puddle in shallow water"

    expected = {**expected_map(dropped), "keep_pools": depth}
    assert parsed(map_of("rough.mesh", *options, "--keep-pools", str(depth))) == expected
