// Makes up cells for the tests that compare a map with the model, and dissolves them.
import random { Rng }
import ./bands { Bands, Depth }
import ./dissolver { Cell, Dissolver }
import ./geometry { Point }
import ./model { Region, Spot }
import ./numbering { CornerNumber }
import ./shapes { Outline, Ring, spell_out }
import ./sweep { Overlap }
import ./zones { FloodMap }

// A level is a depth. Level 0 is dry, and the bands begin at levels 1, 2 and so on.
pub data Patch { spots: List<Spot>, level: Int }

// With `shared`, a place has one number. With `mixed`, it has two, and each cell picks either.
pub type NumberScheme = shared | mixed

pub fn dissolve(
  patches: [Patch],
  scheme: NumberScheme,
  edit rng: Rng,
  band_count: Size = 2,
) -> FloodMap {
  limits = List<Depth>.filled_by(band_count, band => F64(band + 1))
  var dissolver = Dissolver(Bands.of(limits) else panic("the limits rise"))
  var numbers = Map<(Spot, Int), CornerNumber>()
  for patch in patches {
    var cell = Cell { corners: [0; 3], depth: F64(patch.level) }
    for at, spot in patch.spots {
      key = (spot, if scheme is :mixed { rng.below(2) } else { 0 })
      if not numbers.has(key) {
        dissolver.add_corner(numbers.size, Point { x: spot.0, y: spot.1 })
        numbers[key] = numbers.size
      }

      cell.corners[at] = numbers.get(key) else panic("it has a number by now")
    }

    dissolver.add_cell(cell, 1)
  }

  dissolver.cancel_edges() catch repeated { fail Overlap { near: repeated.near } }
  dissolver.finish()
}

// Checks that the ring is simple, and has its stated area and this direction.
fn checked_steps(ring: Ring, direction: Int) -> List<model.Step> {
  spots: List<Spot> = ring.points.map(point => (Int(point.x), Int(point.y)))
  expect ring.twice_area > 0 and ring.twice_area == direction * model.twice_area(spots)
  steps = model.steps(spots)
  expect Set.of(steps.map(step => step.0)).size == steps.size
  steps
}

fn as_region(outline: Outline) -> Region {
  steps = checked_steps(outline.shell, 1) + outline.holes.flat_map(hole => checked_steps(hole, -1))
  Region { boundary: steps.sorted(), twice_area: Int(outline.twice_net_area) }
}

pub fn all_outlines(map: FloodMap) -> List<List<Outline>> {
  map.zones.map(zone => spell_out(zone.outlines, map.points))
}

// Each band's regions come in the order that the model gives them.
pub fn regions_of(map: FloodMap) -> List<List<Region>> {
  all_outlines(map).map(outlines => outlines.map(as_region).sorted_by(region => region.boundary[0]))
}

pub type GridSize = Int where 1 <= it <= 8
pub type Shear = Int where -2 <= it <= 2

// Cuts each square of a grid along either diagonal, and shuffles the cells and their corners. Often
// most cells are at level 1, so that there are islands.
pub fn random_grid(size: GridSize, shear: Shear, edit rng: Rng) -> List<Patch> {
  noise_percent = 10 + rng.below(91)
  var patches = List<Patch>()
  for square in 0..size * size {
    (x, y) = (square % size - 3, square / size - 3)
    around = [(x, y), (x + 1, y), (x + 1, y + 1), (x, y + 1)].map(((u, v)) => (u + shear * v, v))
    diagonal = rng.below(2)
    for first in [diagonal, diagonal + 2] {
      var spots = List.filled_by(3, at => around[(first + at) % 4])
      rng.shuffle(edit spots)
      level = if rng.below(100) < noise_percent { rng.below(3) } else { 1 }
      patches.push(Patch { spots, level })
    }
  }

  rng.shuffle(edit patches)
  patches
}

// Returns a small cell somewhere on a small lattice, so that cells often meet along part of an
// edge.
pub fn random_patch(edit rng: Rng) -> Patch {
  (x, y, reach) = (rng.below(4), rng.below(4), 2 + rng.below(3))
  loop {
    spots = List.filled_by(3, _ => (x + rng.below(reach), y + rng.below(reach)))
    if model.twice_area(spots) != 0 { return Patch { spots, level: 1 } }
  }
}

pub fn overlaps_any(patch: Patch, others: [Patch]) -> Bool {
  others.any(other => model.overlap(patch.spots, other.spots))
}

pub fn random_packing(tries: Int, edit rng: Rng) -> List<Patch> {
  var patches = List<Patch>()
  for _ in 0..tries {
    patch = random_patch(edit rng)
    if not overlaps_any(patch, patches) { patches.push(patch) }
  }

  patches
}

// Paints a box at one level, and then boxes at other levels inside it, which may touch its sides.
pub fn paint_nested(edit levels: Map<Spot, Int>, low: Spot, high: Spot, level: Int, edit rng: Rng) {
  for x in low.0..high.0 {
    for y in low.1..high.1 { levels[(x, y)] = level }
  }

  if min(high.0 - low.0, high.1 - low.1) < 3 { return }

  inner = if level == 1 { 2 * rng.below(2) } else { 1 }
  from = (low.0 + min(rng.below(8), 1), low.1 + 1)
  to = (high.0 - 1, high.1 - min(rng.below(8), 1))
  cut = from.1 + rng.below(to.1 - from.1)
  if rng.below(3) == 0 {
    paint_nested(edit levels, from, (to.0, cut), inner, edit rng)
    paint_nested(edit levels, (from.0, cut + 1), to, inner, edit rng)
  } else {
    paint_nested(edit levels, from, to, inner, edit rng)
  }
}
