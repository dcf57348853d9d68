import random { Rng }
import ./area { Area }
import ./model { Spot }
import ./patches {
  NumberScheme, Patch, Shear, all_outlines, dissolve, paint_nested, random_packing, regions_of,
}

import ./shapes { Outline, Ring }

type BandCount = Int where 1 <= it <= 4

// A quarter of a square has an area of 1, so these are often exactly the size of a ring.
fn random_size(edit rng: Rng) -> Int { rng.below([1, 3, 10, 40, 400][rng.below(5)]) }

// Returns squares in a dry border, each as its four quarters. Boxes or diamonds lie inside each
// other, and some cells have a level of their own.
fn random_ground(band_count: Int, shear: Shear, edit rng: Rng) -> List<Patch> {
  (width, height) = (3 + rng.below(7), 3 + rng.below(7))
  (has_boxes, noise_percent) = (rng.below(2) == 0, [0, 3, 15, 100][rng.below(4)])
  rings = List.filled_by(2 * (width + height), _ => rng.below(band_count + 1))
  var boxes = Map<Spot, Int>(), ground = List<Patch>()
  paint_nested(edit boxes, (0, 0), (width, height), 1, edit rng)
  for y in -1..=height {
    for x in -1..=width {
      around = [(x, y), (x + 1, y), (x + 1, y + 1), (x, y + 1)].map(((u, v)) => (2 * u, 2 * v))
      for side in 0..4 {
        spots: List<Spot> = [around[side], around[(side + 1) % 4], (2 * x + 1, 2 * y + 1)]
        ring = spots.map(((u, v)) => (u - width / 2 * 2).abs() + (v - height / 2 * 2).abs()).max()
        level = match boxes.get((x, y)) {
          none => 0
          some(_) if rng.below(100) < noise_percent => rng.below(band_count + 1)
          some(box) if has_boxes => [0, band_count, band_count / 2][box]
          some(_) => rings[(ring else 0) / 2]
        }

        ground.push(Patch { spots: spots.map(((u, v)) => (u + shear * v, v)), level })
      }
    }
  }

  ground
}

// Returns the same ground in other cells. Some quarters are joined into halves, whose long edges
// face short ones, and some dry cells are left out.
fn recut(ground: [Patch], edit rng: Rng) -> List<Patch> {
  var cells = List<Patch>()
  for quarters in ground.chunks(4) {
    diagonal = rng.below(2)
    for first in [diagonal, diagonal + 2] {
      (a, b) = (quarters[first], quarters[(first + 1) % 4])
      if a.level == b.level and rng.below(2) == 0 {
        cells.push(Patch { spots: [a.spots[0], a.spots[1], b.spots[1]], level: a.level })
      } else {
        cells.extend([a, b])
      }
    }
  }

  cells.retain(cell => cell.level > 0 or rng.below(2) == 0)
  rng.shuffle(edit cells)
  cells
}

// Returns a grid, or loose cells that have gaps between them and meet along parts of their edges.
fn random_cells(band_count: Int, is_grid: Bool, shear: Shear, edit rng: Rng) -> List<Patch> {
  if is_grid { return random_ground(band_count, shear, edit rng) }
  random_packing(150, edit rng).map(patch => Patch { ..patch, level: rng.below(band_count + 1) })
}

// Drawn cells, a drawn request to clean them, and the source of whatever else a test draws.
data Trial { band_count: BandCount, cells: List<Patch>, request: CleaningRequest, rng: Rng }

fn draw_trial(
  seed: u64,
  band_count: BandCount,
  is_grid: Bool = true,
  shear: Shear = 0,
  keeps_pools: Bool = false,
) -> Trial {
  var rng = random.new(seed)
  cells = random_cells(band_count, is_grid, shear, edit rng)
  request = CleaningRequest {
    fill_islands: Area { units: random_size(edit rng) },
    drop_puddles: Area { units: random_size(edit rng) },
    pool_band: if keeps_pools { rng.below(band_count) } else { none },
  }

  Trial { band_count, cells, request, rng }
}

// Returns the map of these cells in the trial's bands, before any cleaning.
fn Trial.map_of(edit self, cells: [Patch], scheme: NumberScheme) -> FloodMap {
  dissolve(cells, scheme, edit @rng, @band_count)
}

// Returns the map of the same ground in other cells. The trial has to be on a grid.
fn Trial.recut_map(edit self, scheme: NumberScheme) -> FloodMap {
  cells = recut(@cells, edit @rng)
  @map_of(cells, scheme)
}

// Returns the cells at the levels that the model gives them, and what it did to each extent. The
// trial has to be on a grid.
fn Trial.modeled(self) -> (List<Patch>, CleaningRecord) {
  found = model.cleaned(
    @cells.map(cell => cell.spots),
    @cells.map(cell => cell.level),
    @band_count,
    Int(@request.fill_islands.units),
    Int(@request.drop_puddles.units),
    @request.pool_band.map(band => band + 1),
  )
  changes = List.filled_by(@band_count, band => {
    Change { twice_filled: found.twice_filled[band], twice_dropped: found.twice_dropped[band] }
  })

  (at_levels(@cells, found.levels), CleaningRecord { request: @request, changes })
}

// Whether the cell is water that the request keeps.
fn Trial.is_pool(self, cell: Int) -> Bool {
  @request.pool_band is some(band) and @cells[cell].level > band
}

fn at_levels(cells: [Patch], levels: [Int]) -> List<Patch> {
  List.filled_by(cells.size, at => Patch { ..cells[at], level: levels[at] })
}

// Returns the level at which the map has each cell. None may be in two outlines.
fn mapped_levels(map: FloodMap, ground: [Patch]) -> List<Int> {
  outlines = all_outlines(map)
  ground.map(patch => {
    var level = 0
    for band, own in outlines {
      for outline in own {
        if covers(outline, patch) {
          expect level == 0
          level = band + 1
        }
      }
    }

    level
  })
}

fn covers(outline: Outline, cell: Patch) -> Bool {
  center = (cell.spots.sum(spot => spot.0), cell.spots.sum(spot => spot.1))
  encloses(outline.shell, center) and not outline.holes.any(hole => encloses(hole, center))
}

// The spot is given in thirds.
fn encloses(ring: Ring, spot: Spot) -> Bool {
  var is_inside = false
  for at, from in ring.points {
    to = ring.points[(at + 1) % ring.points.size]
    if (3 * from.y > spot.1) == (3 * to.y > spot.1) { continue }
    turn = (to.x - from.x) * (spot.1 - 3 * from.y) - (to.y - from.y) * (spot.0 - 3 * from.x)
    if (turn > 0) == (to.y > from.y) { is_inside = not is_inside }
  }

  is_inside
}

test "a cleaned map is the map of the model's cleaned cells, corner for corner" (
  seed: u64,
  band_count: BandCount,
  shear: Shear,
  scheme: NumberScheme,
) {
  var trial = draw_trial(seed, band_count, shear: shear)
  (expected, record) = trial.modeled()
  before = trial.map_of(trial.cells, scheme)
  map = clean(before, trial.request)
  expect all_outlines(map) == all_outlines(trial.map_of(expected, :shared))
  expect map.cleaning == record
  expect map.zones.map(zone => zone.cells) == before.zones.map(zone => zone.cells)
}

test "where long edges face short ones, it has the model's regions" (
  seed: u64,
  band_count: BandCount,
  shear: Shear,
  scheme: NumberScheme,
) {
  var trial = draw_trial(seed, band_count, shear: shear)
  (expected, record) = trial.modeled()
  map = clean(trial.recut_map(scheme), trial.request)
  for band, regions in regions_of(map) {
    own = expected.filter(patch => patch.level == band + 1)
    expect regions == model.regions(own.map(patch => patch.spots))
  }

  expect map.cleaning == record
}

test "filling never makes ground shallower, dropping never deeper, and nothing is left to clean" (
  seed: u64,
  band_count: BandCount,
) {
  var trial = draw_trial(seed, band_count)
  (cells, request) = (copy trial.cells, trial.request)
  before = trial.recut_map(:mixed)
  filled = mapped_levels(clean(before, CleaningRequest { ..request, drop_puddles: Area {} }), cells)
  dropped =
    mapped_levels(clean(before, CleaningRequest { ..request, fill_islands: Area {} }), cells)
  for at, cell in cells { expect dropped[at] <= cell.level <= filled[at] }

  after = at_levels(cells, mapped_levels(clean(before, request), cells))
  again = clean(trial.map_of(after, :shared), request)
  expect again.cleaning?.changes == List.filled(band_count, Change {})
}

test "however cells meet, their order and numbers don't matter, and 0 changes no region" (
  seed: u64,
  band_count: BandCount,
) {
  var trial = draw_trial(seed, band_count, is_grid: false)
  first = trial.map_of(trial.cells, :shared)
  trial.rng.shuffle(edit trial.cells)
  second = trial.map_of(trial.cells, :mixed)
  small_sizes = CleaningRequest {
    fill_islands: Area { units: trial.rng.below(6) },
    drop_puddles: Area { units: trial.rng.below(6) },
  }

  for request in [CleaningRequest {}, small_sizes] {
    expect all_outlines(clean(first, request)) == all_outlines(clean(second, request))
  }

  expect regions_of(clean(second, CleaningRequest {})) == regions_of(first)
}

test "a map that keeps its pools is the model's, however its cells are cut" (
  seed: u64,
  band_count: BandCount,
  shear: Shear,
  scheme: NumberScheme,
) {
  var trial = draw_trial(seed, band_count, shear: shear, keeps_pools: true)
  (expected, record) = trial.modeled()
  expected_map = trial.map_of(expected, :shared)

  map = clean(trial.map_of(trial.cells, scheme), trial.request)
  expect all_outlines(map) == all_outlines(expected_map)
  expect map.cleaning == record

  recut_map = clean(trial.recut_map(scheme), trial.request)
  expect regions_of(recut_map) == regions_of(expected_map)
  expect recut_map.cleaning == record
}

test "a kept pool, and the water beside it, is never shown as shallower or dry" (
  seed: u64,
  band_count: BandCount,
  is_grid: Bool,
) {
  var trial = draw_trial(seed, band_count, is_grid, keeps_pools: true)
  (cells, request) = (copy trial.cells, trial.request)
  shown = mapped_levels(clean(trial.map_of(cells, :mixed), request), cells)
  for pool, neighbors in model.neighbors_of(cells.map(cell => cell.spots)) {
    if not trial.is_pool(pool) { continue }
    for at in neighbors + [pool] { expect shown[at] >= cells[at].level }
  }
}

test "keeping pools saves just the outlines that hold one after filling" (
  seed: u64,
  band_count: BandCount,
  is_grid: Bool,
) {
  var trial = draw_trial(seed, band_count, is_grid, keeps_pools: true)
  (cells, request) = (copy trial.cells, trial.request)
  before = trial.map_of(cells, :mixed)
  var expected = mapped_levels(clean(before, CleaningRequest { ..request, pool_band: none }), cells)
  for level in 1..=band_count {
    extent = cells.map(cell => Patch { ..cell, level: Int(cell.level >= level) })
    only_filling = CleaningRequest { fill_islands: request.fill_islands }
    filled = clean(dissolve(extent, :shared, edit trial.rng, 1), only_filling)
    for outline in all_outlines(filled)[0] {
      own = List.filled_by(cells.size, at => at).filter(at => covers(outline, cells[at]))
      if own.any(at => trial.is_pool(at)) {
        for at in own { expected[at] = max(expected[at], level) }
      }
    }
  }

  expect mapped_levels(clean(before, request), cells) == expected
}

test "bands with no cells change no outline, and report the next deeper extent's change" (
  seed: u64,
  band_count: BandCount,
  is_grid: Bool,
  keeps_pools: Bool,
) {
  var Trial { cells, request, rng, .. } = draw_trial(seed, band_count, is_grid)

  // Each band gets two empty ones before it, and there are two more at the end.
  spread_count = 3 * band_count + 2
  spread_cells = cells.map(cell => Patch { ..cell, level: 3 * cell.level })
  request.pool_band = if keeps_pools { rng.below(spread_count) } else { none }
  spread = clean(dissolve(spread_cells, :mixed, edit rng, spread_count), request)

  request.pool_band = request.pool_band.map(band => band / 3)
  map = clean(dissolve(cells, :mixed, edit rng, band_count + 1), request)

  outlines = all_outlines(map)
  for band, own in all_outlines(spread) {
    expect own == if band % 3 == 2 { outlines[band / 3] } else { [] }
    expect spread.cleaning?.changes.get(band) == map.cleaning?.changes.get(band / 3)
  }
}
