"""Makes up meshes for the other scripts, and saves them. A cell is three corners and a depth."""
import math

LIMITS = [0.1, 0.5, 1, 2]


def rolling_cells(size, noise, rng):
    """A grid of this many squares each way, with islands and regions that touch at a corner."""
    for y in range(size):
        for x in range(size):
            a = y * (size + 1) + x
            u, v = 1000 * x / size, 1000 * y / size
            level = 0.8 + math.sin(u / 90 + math.sin(v / 70)) + 0.7 * math.cos(v / 130)
            for corners in (a, a + 1, a + size + 2), (a, a + size + 2, a + size + 1):
                yield corners, round(level + noise * rng.random(), 3)


def sides(ring):
    return zip(ring, ring[1:] + ring[:1])


def twice_area(ring):
    return sum(x * v - u * y for (x, y), (u, v) in sides(ring))


def renumbered(points, cells, numbering, rng):
    """Returns the corners and cells for `save_mesh`, with each cell turned or flipped at random.

    The numbering has a number and a place among the points for each corner, in the order of their
    lines. If a place has several numbers, its cells use any of them.
    """
    numbers = [[] for _ in points]
    for number, place in numbering:
        numbers[place].append(number)

    def turned(a, b, c):
        places = rng.choice([(a, b, c), (b, c, a), (c, a, b), (a, c, b), (c, b, a), (b, a, c)])
        return [rng.choice(numbers[place]) for place in places]

    corners = [(number, points[place]) for number, place in numbering]
    return corners, ((turned(*places), depth) for places, depth in cells)


def usual_line(a, b, c, depth):
    return f"cell {a} {b} {c} {depth}\n"


def save_mesh(name, corners, cells, cell_line=usual_line, heading=""):
    """A corner is a number and a point."""
    with open(name, "w", newline="") as mesh:
        mesh.write(heading)
        mesh.writelines(f"corner {number} {x} {y}\n" for number, (x, y) in corners)
        mesh.writelines(cell_line(*numbers, depth) for numbers, depth in cells)
        mesh.write("end\n")
