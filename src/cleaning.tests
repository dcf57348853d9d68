import random { Rng }
import ./area { Area }
import ./model { Region, Spot }
import ./patches {
  NumberScheme, Patch, Shear, all_outlines, as_region, dissolve, paint_nested, random_packing,
}

import ./shapes { Outline, Ring }

type BandCount = Int where 1 <= it <= 4

fn request_of(fill: Int, drop: Int, pool_band: Size? = none) -> CleaningRequest {
  CleaningRequest {
    fill_islands: Area { units: fill },
    drop_puddles: Area { units: drop },
    pool_band,
  }
}

// A quarter of a square has an area of 1, so these are often exactly the size of a ring.
fn random_size(edit rng: Rng) -> Int { rng.below([1, 3, 10, 40, 400][rng.below(5)]) }

// Returns squares in a dry border, each as its four quarters. Boxes or diamonds lie inside each
// other, and some cells have a level of their own.
fn random_ground(band_count: Int, shear: Shear, edit rng: Rng) -> List<Patch> {
  (width, height) = (3 + rng.below(7), 3 + rng.below(7))
  (has_boxes, noise_percent) = (rng.below(2) == 0, [0, 3, 15, 100][rng.below(4)])
  rings = List.filled_by(2 * (width + height), _ => rng.below(band_count + 1))
  var boxes = Map<Spot, Int>(), ground = List<Patch>()
  paint_nested(edit boxes, (0, 0), (width, height), 1, edit rng)
  for y in -1..=height {
    for x in -1..=width {
      around = [(x, y), (x + 1, y), (x + 1, y + 1), (x, y + 1)].map(((u, v)) => (2 * u, 2 * v))
      for side in 0..4 {
        spots: List<Spot> = [around[side], around[(side + 1) % 4], (2 * x + 1, 2 * y + 1)]
        ring = spots.map(((u, v)) => (u - width / 2 * 2).abs() + (v - height / 2 * 2).abs()).max()
        level = match boxes.get((x, y)) {
          none => 0
          some(_) if rng.below(100) < noise_percent => rng.below(band_count + 1)
          some(box) if has_boxes => [0, band_count, band_count / 2][box]
          some(_) => rings[(ring else 0) / 2]
        }

        ground.push(Patch { spots: spots.map(((u, v)) => (u + shear * v, v)), level })
      }
    }
  }

  ground
}

// Returns the same ground in other cells. Some quarters are joined into halves, whose long edges
// face short ones, and some dry cells are left out.
fn recut(ground: [Patch], edit rng: Rng) -> List<Patch> {
  var cells = List<Patch>()
  for quarters in ground.chunks(4) {
    diagonal = rng.below(2)
    for first in [diagonal, diagonal + 2] {
      (a, b) = (quarters[first], quarters[(first + 1) % 4])
      if a.level == b.level and rng.below(2) == 0 {
        cells.push(Patch { spots: [a.spots[0], a.spots[1], b.spots[1]], level: a.level })
      } else {
        cells.extend([a, b])
      }
    }
  }

  cells.retain(cell => cell.level > 0 or rng.below(2) == 0)
  rng.shuffle(edit cells)
  cells
}

fn regions_of(map: FloodMap) -> List<List<Region>> {
  all_outlines(map).map(outlines => outlines.map(as_region).sorted_by(region => region.boundary[0]))
}

// Returns the ground at its new levels, and the change to each extent.
fn modeled(
  ground: [Patch],
  band_count: Int,
  fill: Int,
  drop: Int,
  pool_level: Int? = none,
) -> (List<Patch>, List<Change>) {
  (cells, levels) = (ground.map(patch => patch.spots), ground.map(patch => patch.level))
  found = model.cleaned(cells, levels, band_count, fill, drop, pool_level)
  changes = List.filled_by(band_count, band => {
    Change { twice_filled: found.twice_filled[band], twice_dropped: found.twice_dropped[band] }
  })

  (List.filled_by(cells.size, at => Patch { spots: cells[at], level: found.levels[at] }), changes)
}

test "a cleaned map is the map of the model's cleaned cells, corner for corner" (
  seed: u64,
  band_count: BandCount,
  shear: Shear,
  scheme: NumberScheme,
) {
  var rng = random.new(seed)
  ground = random_ground(band_count, shear, edit rng)
  (fill, drop) = (random_size(edit rng), random_size(edit rng))
  (expected, changes) = modeled(ground, band_count, fill, drop)
  before = dissolve(ground, scheme, edit rng, band_count)
  map = clean(before, request_of(fill, drop))
  expect all_outlines(map) == all_outlines(dissolve(expected, :shared, edit rng, band_count))
  expect map.cleaning == CleaningRecord { request: request_of(fill, drop), changes }
  expect map.zones.map(zone => zone.cells) == before.zones.map(zone => zone.cells)
}

test "where long edges face short ones, it has the model's regions" (
  seed: u64,
  band_count: BandCount,
  shear: Shear,
  scheme: NumberScheme,
) {
  var rng = random.new(seed)
  ground = random_ground(band_count, shear, edit rng)
  (fill, drop) = (random_size(edit rng), random_size(edit rng))
  (expected, changes) = modeled(ground, band_count, fill, drop)
  cells = recut(ground, edit rng)
  map = clean(dissolve(cells, scheme, edit rng, band_count), request_of(fill, drop))
  for band, regions in regions_of(map) {
    own = expected.filter(patch => patch.level == band + 1)
    expect regions == model.regions(own.map(patch => patch.spots))
  }

  expect map.cleaning?.changes == changes
}

// Returns the level at which the map has each cell. None may be in two outlines.
fn mapped_levels(map: FloodMap, ground: [Patch]) -> List<Int> {
  outlines = all_outlines(map)
  ground.map(patch => {
    var level = 0
    for band, own in outlines {
      for outline in own {
        if covers(outline, patch) {
          expect level == 0
          level = band + 1
        }
      }
    }

    level
  })
}

fn covers(outline: Outline, cell: Patch) -> Bool {
  center = (cell.spots.sum(spot => spot.0), cell.spots.sum(spot => spot.1))
  encloses(outline.shell, center) and not outline.holes.any(hole => encloses(hole, center))
}

// The spot is given in thirds.
fn encloses(ring: Ring, spot: Spot) -> Bool {
  var is_inside = false
  for at, from in ring.points {
    to = ring.points[(at + 1) % ring.points.size]
    if (3 * from.y > spot.1) == (3 * to.y > spot.1) { continue }
    turn = (to.x - from.x) * (spot.1 - 3 * from.y) - (to.y - from.y) * (spot.0 - 3 * from.x)
    if (turn > 0) == (to.y > from.y) { is_inside = not is_inside }
  }

  is_inside
}

test "filling never makes ground shallower, dropping never deeper, and nothing is left to clean" (
  seed: u64,
  band_count: BandCount,
) {
  var rng = random.new(seed)
  ground = random_ground(band_count, 0, edit rng)
  request = request_of(random_size(edit rng), random_size(edit rng))
  before = dissolve(recut(ground, edit rng), :mixed, edit rng, band_count)
  filled =
    mapped_levels(clean(before, CleaningRequest { fill_islands: request.fill_islands }), ground)
  dropped =
    mapped_levels(clean(before, CleaningRequest { drop_puddles: request.drop_puddles }), ground)
  for at, patch in ground { expect dropped[at] <= patch.level <= filled[at] }

  levels = mapped_levels(clean(before, request), ground)
  after = List.filled_by(ground.size, at => Patch { ..ground[at], level: levels[at] })
  again = clean(dissolve(after, :shared, edit rng, band_count), request)
  expect again.cleaning?.changes == List.filled(band_count, Change {})
}

test "however cells meet, their order and numbers don't matter, and 0 changes no region" (
  seed: u64,
  band_count: BandCount,
) {
  var rng = random.new(seed)
  var cells =
    random_packing(150, edit rng).map(patch => Patch { ..patch, level: rng.below(band_count + 1) })
  first = dissolve(cells, :shared, edit rng, band_count)
  rng.shuffle(edit cells)
  second = dissolve(cells, :mixed, edit rng, band_count)
  for request in [CleaningRequest {}, request_of(rng.below(6), rng.below(6))] {
    expect all_outlines(clean(first, request)) == all_outlines(clean(second, request))
  }

  expect regions_of(clean(second, CleaningRequest {})) == regions_of(first)
}

test "a map that keeps its pools is the model's, however its cells are cut" (
  seed: u64,
  band_count: BandCount,
  shear: Shear,
  scheme: NumberScheme,
) {
  var rng = random.new(seed)
  ground = random_ground(band_count, shear, edit rng)
  (fill, drop, pool_band) = (random_size(edit rng), random_size(edit rng), rng.below(band_count))
  (expected, changes) = modeled(ground, band_count, fill, drop, pool_band + 1)
  expected_map = dissolve(expected, :shared, edit rng, band_count)
  request = request_of(fill, drop, pool_band)

  map = clean(dissolve(ground, scheme, edit rng, band_count), request)
  expect all_outlines(map) == all_outlines(expected_map)
  expect map.cleaning == CleaningRecord { request, changes }

  cells = recut(ground, edit rng)
  recut_map = clean(dissolve(cells, scheme, edit rng, band_count), request)
  expect regions_of(recut_map) == regions_of(expected_map)
  expect recut_map.cleaning == map.cleaning
}

// Returns a grid, or loose cells that have gaps between them and meet along parts of their edges.
fn random_cells(band_count: Int, is_grid: Bool, edit rng: Rng) -> List<Patch> {
  if is_grid { return random_ground(band_count, 0, edit rng) }
  random_packing(150, edit rng).map(patch => Patch { ..patch, level: rng.below(band_count + 1) })
}

test "a kept pool, and the water beside it, is never shown as shallower or dry" (
  seed: u64,
  band_count: BandCount,
  is_grid: Bool,
) {
  var rng = random.new(seed)
  cells = random_cells(band_count, is_grid, edit rng)
  (request, pool_band) =
    (request_of(random_size(edit rng), random_size(edit rng)), rng.below(band_count))
  before = dissolve(cells, :mixed, edit rng, band_count)
  shown = mapped_levels(clean(before, CleaningRequest { ..request, pool_band }), cells)
  for pool, neighbors in model.neighbors_of(cells.map(cell => cell.spots)) {
    if cells[pool].level <= pool_band { continue }
    for at in neighbors + [pool] { expect shown[at] >= cells[at].level }
  }
}

test "keeping pools saves just the outlines that hold one after filling" (
  seed: u64,
  band_count: BandCount,
  is_grid: Bool,
) {
  var rng = random.new(seed)
  cells = random_cells(band_count, is_grid, edit rng)
  (request, pool_band) =
    (request_of(random_size(edit rng), random_size(edit rng)), rng.below(band_count))
  before = dissolve(cells, :mixed, edit rng, band_count)
  var expected = mapped_levels(clean(before, request), cells)
  for level in 1..=band_count {
    extent = cells.map(cell => Patch { ..cell, level: Int(cell.level >= level) })
    filled = clean(dissolve(extent, :shared, edit rng, 1), CleaningRequest {
      fill_islands: request.fill_islands,
    })

    for outline in all_outlines(filled)[0] {
      own = List.filled_by(cells.size, at => at).filter(at => covers(outline, cells[at]))
      if own.any(at => cells[at].level > pool_band) {
        for at in own { expected[at] = max(expected[at], level) }
      }
    }
  }

  expect mapped_levels(clean(before, CleaningRequest { ..request, pool_band }), cells) == expected
}

test "bands with no cells change no outline, and report the next deeper extent's change" (
  seed: u64,
  band_count: BandCount,
  is_grid: Bool,
  keeps_pools: Bool,
) {
  var rng = random.new(seed)
  cells = random_cells(band_count, is_grid, edit rng)
  request = request_of(random_size(edit rng), random_size(edit rng))

  // Each band gets two empty ones before it, and there are two more at the end.
  spread_count = 3 * band_count + 2
  spread_cells = cells.map(cell => Patch { ..cell, level: 3 * cell.level })
  pool_band: Size? = if keeps_pools { rng.below(spread_count) } else { none }
  spread = clean(dissolve(spread_cells, :mixed, edit rng, spread_count), CleaningRequest {
    ..request,
    pool_band,
  })

  map = clean(dissolve(cells, :mixed, edit rng, band_count + 1), CleaningRequest {
    ..request,
    pool_band: pool_band.map(band => band / 3),
  })

  outlines = all_outlines(map)
  for band, own in all_outlines(spread) {
    expect own == if band % 3 == 2 { outlines[band / 3] } else { [] }
    expect spread.cleaning?.changes.get(band) == map.cleaning?.changes.get(band / 3)
  }
}
