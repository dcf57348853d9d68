"""A plain model of cleaning, which fills and drops cells and knows nothing of rings.

A cell's level is 0 if it's dry, and otherwise the number of its band.
"""
from collections import namedtuple

from meshes import sides, twice_area

OUTSIDE = -1

# Sets of cells: those of a band and all deeper ones, those in its small holes, and those of each
# of its outlines after filling.
FilledExtent = namedtuple("FilledExtent", "cells holes outlines")


class Ground:
    """The cells have to run counterclockwise, and cover the ground with no gaps."""

    def __init__(self, points, cells, levels):
        self.levels = levels
        self.twice_areas = [twice_area([points[corner] for corner in cell]) for cell in cells]
        owners = {side: at for at, cell in enumerate(cells) for side in sides(cell)}
        self.neighbors = [
            [owners.get((end, start), OUTSIDE) for start, end in sides(cell)] for cell in cells
        ]

    def twice_area_of(self, cells):
        return sum(self.twice_areas[cell] for cell in cells)

    def extent(self, band):
        return {cell for cell, level in enumerate(self.levels) if level >= band}

    def spread(self, start, may_enter, twice_limit=None):
        """Returns the cells joined to this one, or none if they reach the outside or the limit."""
        found, pending, size = {start}, [start], 0
        while pending:
            cell = pending.pop()
            if cell == OUTSIDE:
                return set()
            size += self.twice_areas[cell]
            if twice_limit is not None and size >= twice_limit:
                return set()
            beside = [at for at in self.neighbors[cell] if at not in found and may_enter(at)]
            found.update(beside)
            pending += beside
        return found

    def outlines_of(self, cells):
        left = set(cells)
        while left:
            outline = self.spread(left.pop(), cells.__contains__)
            left -= outline
            yield outline

    def fill(self, band, fill_islands):
        """Step 1, which returns a FilledExtent."""
        cells, holes = self.extent(band), set()
        for outline in self.outlines_of(cells):
            for beside in {other for cell in outline for other in self.neighbors[cell]} - outline:
                if beside not in holes:
                    holes |= self.spread(beside, lambda cell: cell not in outline, 2 * fill_islands)
        return FilledExtent(cells, holes, list(self.outlines_of(cells | holes)))

    def drop(self, filled, drop_puddles, pools):
        """Step 2, which returns the cells that it takes from the extent."""
        return {
            cell
            for outline in filled.outlines
            if self.twice_area_of(outline) < 2 * drop_puddles and not outline & pools
            for cell in outline
        }

    def cleaned_levels(self, filled_extents, dropped):
        """Puts each cell in the deepest band whose cleaned extent holds it."""
        levels = [0] * len(self.levels)
        for band, (filled, gone) in enumerate(zip(filled_extents, dropped), 1):
            for cell in (filled.cells | filled.holes) - gone:
                levels[cell] = band
        return levels
