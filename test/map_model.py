"""A plain model of a map that isn't cleaned, and a check of the program's map against it."""
import json
from fractions import Fraction

from meshes import LIMITS, sides, twice_area


class Band:
    """What the map should show for one band."""

    def __init__(self, points):
        self.points = points
        self.twice_area = 0
        self.open_edges = {}  # The cell that each belongs to.
        self.peak = 0
        self.parents = []  # Cells that share an edge have the same root.

    def root(self, cell):
        while self.parents[cell] != cell:
            self.parents[cell] = self.parents[self.parents[cell]]
            cell = self.parents[cell]
        return cell

    def add(self, corners):
        cell = len(self.parents)
        self.parents.append(cell)
        self.twice_area += twice_area([self.points[corner] for corner in corners])
        for start, end in sides(corners):
            if (end, start) in self.open_edges:
                self.parents[self.root(cell)] = self.root(self.open_edges.pop((end, start)))
            else:
                self.open_edges[start, end] = cell
                self.peak = max(self.peak, len(self.open_edges))

    def regions(self):
        found = {}
        for (start, end), cell in self.open_edges.items():
            edge = (self.points[start], self.points[end])
            found.setdefault(self.root(cell), []).append(edge)
        return sorted(sorted(edges) for edges in found.values())


def checked_edges(feature):
    closed = feature["geometry"]["coordinates"]
    assert all(ring[0] == ring[-1] for ring in closed)
    rings = [[tuple(point) for point in ring[:-1]] for ring in closed]
    assert all(len(set(ring)) == len(ring) for ring in rings)

    shell, *holes = map(twice_area, rings)
    stated = feature["properties"]
    assert shell > 0 and all(hole < 0 for hole in holes)
    assert 2 * stated["outer_area"] == shell
    assert [-2 * area for area in stated["hole_areas"]] == holes
    assert 2 * stated["area"] == shell + sum(holes)
    return sorted(edge for ring in rings for edge in sides(ring))


def model_bands(points, cells):
    """The cells have to run counterclockwise."""
    bands = [Band(points) for _ in LIMITS]
    for corners, depth in cells:
        if reached := sum(limit <= depth for limit in LIMITS):
            bands[reached - 1].add(corners)
    return bands


def check_map(text, bands):
    flood_map = json.loads(text, parse_float=Fraction)
    for index, band in enumerate(bands):
        features = [f for f in flood_map["features"] if f["properties"]["band"] == index + 1]
        assert any(feature["properties"]["hole_areas"] for feature in features)
        assert sorted(map(checked_edges, features)) == band.regions()
        assert 2 * sum(feature["properties"]["area"] for feature in features) == band.twice_area
        assert 2 * flood_map["bands"][index]["area"] == band.twice_area
        assert flood_map["bands"][index]["cells"] == len(band.parents)
