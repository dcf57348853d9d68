"""Prints a river valley's mesh, to time the program on.

    python3 slow/valley.py strips > valley.mesh

By default it has 30 million cells and 15 million corners. The cells come in shuffled runs of a few
hundred neighbors, which are either `strips` of one row or square `tiles`. A second argument scales
the sides, as in 0.1.
"""
import math
import random
import sys

shape = sys.argv[1]
scale = float(sys.argv[2]) if len(sys.argv) > 2 else 1
WIDTH, HEIGHT = int(6000 * scale), int(2500 * scale)  # In squares of two cells.
RUN_WIDTH, RUN_HEIGHT = {"strips": (150, 1), "tiles": (12, 12)}[shape]
rng = random.Random(1)
random_share = rng.random
write = sys.stdout.write

for y in range(HEIGHT + 1):
    first, north = y * (WIDTH + 1) + 1, 5_600_000_000 + 2000 * y
    write("".join(
        f"corner {first + x} {412_000_000 + 2000 * x + int(900 * random_share())}"
        f" {north + int(900 * random_share())}\n"
        for x in range(WIDTH + 1)
    ))

buildings = set()
for _ in range(int(60_000 * scale * scale)):
    left, bottom = rng.randrange(WIDTH), rng.randrange(HEIGHT)
    width, height = rng.choices(range(3, 9), k=2)
    buildings.update((left + x) * HEIGHT + bottom + y for x in range(width) for y in range(height))

river = [HEIGHT * (0.5 + 0.1 * math.sin(x / (400 * scale))) for x in range(WIDTH)]


def water_level(x, y):
    across = abs(y - river[x]) / (0.37 * HEIGHT)
    return 3.9 * (1 - across) + 0.25 * math.sin(x / 61) * math.cos(y / 47)


runs = [(x, y) for y in range(0, HEIGHT, RUN_HEIGHT) for x in range(0, WIDTH, RUN_WIDTH)]
rng.shuffle(runs)
for left, bottom in runs:
    lines = []
    for y in range(bottom, min(bottom + RUN_HEIGHT, HEIGHT)):
        for x in range(left, min(left + RUN_WIDTH, WIDTH)):
            a = y * (WIDTH + 1) + x + 1
            b, c, d = a + 1, a + WIDTH + 2, a + WIDTH + 1
            level = -1 if x * HEIGHT + y in buildings else water_level(x, y)
            halves = ((a, b, c), (a, c, d)) if random_share() < 0.5 else ((a, b, d), (b, c, d))
            for p, q, r in halves:
                depth = max(0, level + 0.16 * (random_share() - 0.5))
                lines.append(f"cell {p} {q} {r} {depth:.3f}\n")
    write("".join(lines))

write("end\n")
