#!/usr/bin/env python3
"""Checks that --keep-pools takes at most a few times as long, however the pools are crowded."""
from timing import check_time, save_mesh


def check_pools(name, points, cells, options):
    """Returns the maps with and without the option."""
    save_mesh(name, points, cells)
    command = f"{name} {options}"
    return check_time(f"{command} --keep-pools 2", at_most=4, times_as_long_as=command)


# 100,000 pools meet at one corner.
kept, plain = check_pools(
    "fan.mesh",
    [(0, 0)] + [(10, y) for y in range(1, 200_002)],
    [(0, at, at + 1, 3 * (at % 2)) for at in range(1, 200_001)],
    "--bands 1,2 --drop-puddles 1",
)
assert kept.replace('"keep_pools":2,', "") == plain
