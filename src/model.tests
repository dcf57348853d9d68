// A slow, plain version of the spec, which calls none of the program's code.
//
// It cuts every edge into steps between neighboring lattice points. Two cells share an edge if one
// has a step that the other takes backward, however their corners are numbered.

pub type Spot = (Int, Int)
pub type Step = (Spot, Spot)
pub data Region { boundary: List<Step>, twice_area: Int }

pub fn sides(ring: [Spot]) -> List<Step> {
  List.filled_by(ring.size, at => (ring[at], ring[(at + 1) % ring.size]))
}

// Adds up the trapezoids under the sides. It's positive for a counterclockwise ring.
pub fn twice_area(ring: [Spot]) -> Int {
  sides(ring).sum(((from, to)) => (from.0 - to.0) * (from.1 + to.1))
}

pub fn steps(ring: [Spot]) -> List<Step> {
  sides(ring).flat_map((((x, y), to)) => {
    count = (to.0 - x).abs().gcd((to.1 - y).abs())
    (dx, dy) = ((to.0 - x) / count, (to.1 - y) / count)
    List.filled_by(count, i => ((x + i * dx, y + i * dy), (x + (i + 1) * dx, y + (i + 1) * dy)))
  })
}

fn turned_left(ring: [Spot]) -> List<Spot> {
  if twice_area(ring) < 0 { ring.reversed() } else { copy ring }
}

// Two triangles are apart if and only if a side of one has all of the other outside it.
pub fn overlap(a: [Spot], b: [Spot]) -> Bool { not shuts_out(a, b) and not shuts_out(b, a) }

fn shuts_out(cell: [Spot], other: [Spot]) -> Bool {
  sides(turned_left(cell)).any(((from, to)) => {
    other.all(((x, y)) => (to.0 - from.0) * (y - from.1) <= (to.1 - from.1) * (x - from.0))
  })
}

// Whether the spot is inside the triangle, or on its rim.
pub fn covers(cell: [Spot], spot: Spot) -> Bool {
  sides(turned_left(cell)).all(((from, to)) => twice_area([from, to, spot]) >= 0)
}

// Floods from cell to cell across shared edges. The regions and their steps come sorted.
pub fn regions(cells: [List<Spot>]) -> List<Region> {
  var owner = Map<Step, Int>()
  for index, cell in cells {
    for step in steps(turned_left(cell)) { owner[step] = index }
  }

  var reached = Set<Int>(), found = List<Region>()
  for start in 0..cells.size {
    var region = Region { boundary: [], twice_area: 0 }, pending: List<Int> = [start]
    while pending.pop() is some(index) {
      if reached.has(index) { continue }
      reached.add(index)
      region.twice_area += twice_area(cells[index]).abs()
      for (from, to) in steps(turned_left(cells[index])) {
        match owner.get((to, from)) {
          some(neighbor) => pending.push(neighbor)
          none => region.boundary.push((from, to))
        }
      }
    }

    region.boundary.sort()
    if region.twice_area > 0 { found.push(region) }
  }

  found.sorted_by(region => region.boundary[0])
}

// What cleaning makes of cells that cover a patch of ground with no gaps, and whose first cell is
// on a dry border around it. A level is 0 for dry ground, and otherwise the number of a band.
pub data Cleaned { levels: List<Int>, twice_filled: List<Int>, twice_dropped: List<Int> }

pub fn cleaned(
  cells: [List<Spot>],
  levels: [Int],
  band_count: Int,
  fill_islands: Int,
  drop_puddles: Int,
  pool_level: Int?,
) -> Cleaned {
  neighbors = neighbors_of(cells)
  areas = cells.map(cell => twice_area(cell).abs())
  var found = Cleaned { levels: levels.map(_ => 0), twice_filled: [], twice_dropped: [] }
  for band in 1..=band_count {
    var extent = levels.map(level => level >= band), filled = 0, dropped = 0
    for outline in pieces(extent, neighbors) {
      var others = levels.map(_ => true)
      for cell in outline { others[cell] = false }

      // The first piece is outside the outline, and the rest are its holes.
      for hole in pieces(others, neighbors)[1..] {
        if hole.sum(cell => areas[cell]) >= 2 * fill_islands { continue }
        for cell in hole {
          if not extent[cell] { filled += areas[cell] }
          extent[cell] = true
        }
      }
    }

    for outline in pieces(extent, neighbors) {
      size = outline.sum(cell => areas[cell])
      has_pool = pool_level is some(level) and outline.any(cell => levels[cell] >= level)
      if size < 2 * drop_puddles and not has_pool {
        dropped += size
      } else {
        for cell in outline { found.levels[cell] = band }
      }
    }

    found.twice_filled.push(filled)
    found.twice_dropped.push(dropped)
  }

  found
}

// Returns, for each cell, those that share a length of edge with it.
pub fn neighbors_of(cells: [List<Spot>]) -> List<List<Int>> {
  var owner = Map<Step, Int>()
  for index, cell in cells {
    for step in steps(turned_left(cell)) { owner[step] = index }
  }

  cells.map(cell => steps(turned_left(cell)).filter_map(((from, to)) => owner.get((to, from))))
}

// Groups the chosen cells that are connected by their edges, in the order of their first cells.
fn pieces(chosen: [Bool], neighbors: [List<Int>]) -> List<List<Int>> {
  var is_left = copy chosen, found = List<List<Int>>()
  for start in 0..chosen.size {
    if not is_left[start] { continue }
    var piece = List<Int>(), pending: List<Int> = [start]
    while pending.pop() is some(cell) {
      if not is_left[cell] { continue }
      is_left[cell] = false
      piece.push(cell)
      pending.extend(neighbors[cell])
    }

    found.push(piece)
  }

  found
}
