#!/usr/bin/env python3
"""Checks that a band with no cells adds almost nothing to the time that cleaning takes."""
import random

from meshes import save_mesh
from program import check_time

rng = random.Random(1)


def random_squares(size, depths):
    """Returns the corners and cells of this many squares each way."""
    points = [(2 * x, 2 * y) for y in range(size + 1) for x in range(size + 1)]
    cells = []
    for y in range(size):
        for x in range(size):
            a, depth = y * (size + 1) + x, rng.choice(depths)
            cells += [((a, a + 1, a + size + 2), depth), ((a, a + size + 2, a + size + 1), depth)]
    return enumerate(points), cells


def check_bands(many, few, options):
    """Returns the maps with many limits and with few."""
    return check_time((options, many), at_most=2, times_as_long_as=(options, few))


MANY_LIMITS = [step / 100 for step in range(1, 501)]

save_mesh("squares.mesh", *random_squares(550, [0, 0.2, 1, 3]))
for pools in "", "--keep-pools 2":
    options = f"squares.mesh --fill-islands 50 --drop-puddles 50 {pools}"
    check_bands(MANY_LIMITS, [0.1, 0.5, 2], options)

# The empty bands are all above the water, all below it, between its depths, or wherever they fall.
# The pools begin in a band that has cells, or in any band.
for depths in [0.01, 0.02, 0.03], [4.98, 4.99, 5], [0.01, 5], sorted(rng.sample(MANY_LIMITS, 4)):
    save_mesh("drawn.mesh", *random_squares(300, [0] + depths))
    for pool_depths in [], [rng.choice(depths)], [rng.choice(MANY_LIMITS)]:
        sizes = f"--fill-islands {rng.choice([0, 50])} --drop-puddles {rng.choice([0, 50])}"
        pools = "".join(f" --keep-pools {depth}" for depth in pool_depths)
        check_bands(MANY_LIMITS, sorted({*depths, *pool_depths}), f"drawn.mesh {sizes}{pools}")
