import random { Rng }
import ./model { Spot }
import ./patches {
  GridSize, NumberScheme, Patch, Shear, all_outlines, dissolve, overlaps_any, paint_nested,
  random_grid, random_packing, random_patch, regions_of,
}
import ./sweep { Overlap }

fn expect_model(patches: [Patch], map: FloodMap) {
  expect map.zones.size == 2
  regions = regions_of(map)
  for band, zone in map.zones {
    cells = patches.filter(patch => patch.level == band + 1).map(patch => patch.spots)
    expect regions[band] == model.regions(cells)
    expect zone.cells.twice_area == cells.sum(cell => model.twice_area(cell).abs())
    expect zone.cells.cell_count == cells.size
  }
}

test "a grid's zones match the model" (
  seed: u64,
  size: GridSize,
  shear: Shear,
  scheme: NumberScheme,
) {
  var rng = random.new(seed)
  patches = random_grid(size, shear, edit rng)
  expect_model(patches, dissolve(patches, scheme, edit rng))
}

test "cells that meet in any way match the model" (seed: u64, scheme: NumberScheme) {
  var rng = random.new(seed)
  patches = random_packing(150, edit rng)
  expect_model(patches, dissolve(patches, scheme, edit rng))
}

test "one more cell is refused exactly if it overlaps another" (seed: u64, scheme: NumberScheme) {
  var rng = random.new(seed)
  tries = rng.below(30)
  packing = random_packing(tries, edit rng)
  for _ in 0..10 {
    extra = random_patch(edit rng)
    patches = packing + [extra]
    if overlaps_any(extra, packing) {
      expect dissolve(patches, scheme, edit rng) fails Overlap { .. }
    } else {
      expect_model(patches, dissolve(patches, scheme, edit rng))
    }
  }
}

// A mesh is refused exactly if two wet cells share ground, and then at a point of such a cell.
fn expect_no_ground_twice(patches: [Patch], scheme: NumberScheme, edit rng: Rng) {
  wet = patches.filter(patch => patch.level > 0)
  var at_fault = List<Patch>()
  for at, patch in wet {
    for other in wet[..at] {
      if model.overlap(patch.spots, other.spots) { at_fault.extend([patch, other]) }
    }
  }

  map = dissolve(patches, scheme, edit rng) catch Overlap(overlap) {
    expect at_fault.any(patch => model.covers(patch.spots, (overlap.near.x, overlap.near.y)))
    return
  }

  expect at_fault.is_empty()
  expect_model(patches, map)
}

test "no ground is mapped twice, whatever the depths of the cells on it" (
  seed: u64,
  scheme: NumberScheme,
) {
  var rng = random.new(seed)
  (size, tries) = (1 + rng.below(5), rng.below(60))
  ground = if rng.below(2) == 0 {
    random_grid(size, 0, edit rng)
  } else {
    random_packing(tries, edit rng).map(patch => Patch { ..patch, level: rng.below(3) })
  }

  for extra_count in [0, 1, 1, 1, 2, 4] {
    var patches = copy ground
    for _ in 0..extra_count {
      like = ground.get(rng.below(3 * ground.size + 1)) else random_patch(edit rng)
      patches.push(Patch { ..like, level: rng.below(3) })
    }

    rng.shuffle(edit patches)
    expect_no_ground_twice(patches, scheme, edit rng)
  }
}

test "the outlines don't depend on the cells' order or numbers" (seed: u64, size: GridSize) {
  var rng = random.new(seed), patches = random_grid(size, 0, edit rng)
  before = all_outlines(dissolve(patches, :shared, edit rng))
  rng.shuffle(edit patches)
  expect all_outlines(dissolve(patches, :mixed, edit rng)) == before
}

test "a cell with no area doesn't part its neighbors" {
  var rng = random.new(0)
  wet: List<Patch> = [
    Patch { spots: [(0, 0), (4, 0), (2, 2)], level: 1 },
    Patch { spots: [(0, 0), (2, 0), (2, -2)], level: 1 },
    Patch { spots: [(2, 0), (4, 0), (2, -2)], level: 1 },
  ]
  flat = Patch { spots: [(0, 0), each((2, 0), (0, 0)), (4, 0)], level: each(0..3) }
  expect_model(wet, dissolve(wet + [flat], :shared, edit rng))
}

test "even a dry cell needs corners that exist" {
  var dissolver = Dissolver(Bands.whole_flood())
  dissolver.add_corner(1, Point { x: 0, y: 0 })
  cell = Cell { corners: [1, 1, 7], depth: each(0.0, 1.0) }
  expect dissolver.add_cell(cell, 1) fails CornerError.unknown(7)
}

// Returns every cell that has its corners on a lattice of three points each way.
fn all_small_patches() -> List<Patch> {
  var patches = List<Patch>()
  for c in 0..9 {
    for b in 0..c {
      for a in 0..b {
        spots: List<Spot> = [a, b, c].map(at => (at % 3, at / 3))
        if model.twice_area(spots) != 0 { patches.push(Patch { spots, level: 1 }) }
      }
    }
  }

  patches
}

test "any two small cells are refused if they overlap, and otherwise match the model" {
  var rng = random.new(0)
  patches = all_small_patches()
  first = each(0..patches.size)
  for second in patches[..=first] {
    pair: List<Patch> = [patches[first], second]
    if overlaps_any(second, pair[..1]) {
      expect dissolve(pair, :mixed, edit rng) fails Overlap { .. }
    } else {
      expect_model(pair, dissolve(pair, :mixed, edit rng))
    }
  }
}

test "any two small cells at different depths are refused just if both are wet and overlap" {
  var rng = random.new(0)
  patches = all_small_patches()
  (first, level) = (patches[each(0..patches.size)], each(0, 2))
  for second in patches {
    for scheme in NumberScheme.all {
      expect_no_ground_twice([first, Patch { ..second, level }], scheme, edit rng)
    }
  }
}

test "every way of flooding the eight cells around a corner matches the model" {
  var rng = random.new(0)
  around: List<Spot> = [(1, 0), (1, 1), (0, 1), (-1, 1), (-1, 0), (-1, -1), (0, -1), (1, -1)]
  (flooded, is_in_lake) = (each(0..256), each(false, true))
  var patches = List<Patch>()
  for at, (x, y) in around {
    (u, v) = around[(at + 1) % 8]
    if (flooded >> at) & 1 == 1 {
      patches.push(Patch { spots: [(0, 0), (x, y), (u, v)], level: 1 })
    }

    // In a lake, the dry ones are islands that touch at the corner.
    if is_in_lake {
      patches.push(Patch { spots: [(x, y), (2 * x, 2 * y), (2 * u, 2 * v)], level: 1 })
      patches.push(Patch { spots: [(x, y), (2 * u, 2 * v), (u, v)], level: 1 })
    }
  }

  expect_model(patches, dissolve(patches, :shared, edit rng))
}

test "islands in ponds on islands each belong to the outline right around them" (
  seed: u64,
  shear: Shear,
) {
  var rng = random.new(seed), levels = Map<Spot, Int>(), patches = List<Patch>()
  paint_nested(edit levels, (0, 0), (11, 13), 1, edit rng)
  for (x, y), level in levels {
    around = [(x, y), (x + 1, y), (x + 1, y + 1), (x, y + 1)].map(((u, v)) => (u + shear * v, v))
    for first in [0, 2] {
      patches.push(Patch { spots: List.filled_by(3, at => around[(first + at) % 4]), level })
    }
  }

  expect_model(patches, dissolve(patches, :shared, edit rng))
}
