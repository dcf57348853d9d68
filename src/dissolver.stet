// Takes a mesh one corner or cell at a time, and merges its cells into a zone for each depth band.
// It keeps the corners and each band's unfinished boundary, but no cells.
import parallel
import ./bands { Bands, Depth }
import ./corners { CornerError, CornerNumber, Corners }
import ./edge_table { Edge, EdgeTable }
import ./geometry { Point, turn }
import ./outlines { Outline, trace_outlines }
import ./point_list { PointList }
import ./sweep { join_edges }

// Its corners may run in either direction.
pub data Cell { corners: [CornerNumber; 3], depth: Depth }

// The cell on this line has a side that an earlier one has too, with both of them on its left.
pub data RepeatedSide { line_number: Int, near: Point }

// All the ground in one band.
pub data Zone {
  outlines: List<Outline>,
  twice_area: i128,  // Of its cells.
  cell_count: Int,
  peak_edges: Size,  // The most that its table held at once.
}

pub type Dissolver { bands: Bands, corners: Corners, zones: List<UnfinishedZone> }

pub fn Dissolver.new(bands: Bands) -> Dissolver {
  Dissolver { bands, corners: Corners(), zones: bands.limits.map(_ => UnfinishedZone {}) }
}

pub fn Dissolver.add_corner(edit self, number: CornerNumber, point: Point) {
  @corners.add(number, point)
}

// The cell's edges wait for `cancel_edges`, which names this line if it refuses them.
pub fn Dissolver.add_cell(edit self, cell: Cell, line_number: Int) {
  a = @index_of(cell.corners[0])
  b = @index_of(cell.corners[1])
  c = @index_of(cell.corners[2])
  band = @bands.band_of(cell.depth) else return
  points = @corners.points
  triangle = counterclockwise(a, b, c, [points.at(a), points.at(b), points.at(c)]) else return
  @zones[band].add(triangle, line_number)
}

// Passes the waiting edges through their tables, which is much faster for many than for three.
pub fn Dissolver.cancel_edges(edit self) {
  points = @corners.points
  edit zones = @zones[..]
  var refusals = List<RepeatedSide?>.filled(zones.size, none)
  parallel.each_index(zones.size, band => { refusals[band] = zones[band].cancel_edges(points) })
  if refusals.filter_map(refusal => refusal).min_by(refusal => refusal.line_number) is some(first) {
    fail first
  }
}

fn Dissolver.index_of(self, number: CornerNumber) -> u32 {
  @corners.index_of(number) else fail CornerError.unknown(number)
}

// Returns the zones in the order of their bands. No edges may be waiting.
pub fn Dissolver.finish(self) -> List<Zone> {
  parallel.map(@zones, zone => zone.finish(@corners.points))
}

data Triangle { a: u32, b: u32, c: u32, twice_area: i128 }

// Neighbors only run their shared edge in opposite directions if they turn the same way. Returns
// none for corners that are in line, since such a cell covers no ground.
fn counterclockwise(a: u32, b: u32, c: u32, places: [Point; 3]) -> Triangle? {
  claim (result is none) == (turn(places[0], places[1], places[2]) == 0)
  claim if result is some(turned) {
    turned.twice_area > 0
      and (turned == Triangle { a, b, c, twice_area: turn(places[0], places[1], places[2]) }
        or turned == Triangle { a, b: c, c: b, twice_area: turn(places[0], places[2], places[1]) })
  }

  area = turn(places[0], places[1], places[2])
  if area > 0 { return Triangle { a, b, c, twice_area: area } }
  if area < 0 { return Triangle { a, b: c, c: b, twice_area: -area } }
  none
}

type UnfinishedZone {
  boundary: EdgeTable = EdgeTable(),
  waiting: List<Edge> = [],
  line_numbers: List<Int> = [],  // One for every three waiting edges.
  twice_area: i128 = 0,
  cell_count: Int = 0,
}

fn UnfinishedZone.add(edit self, triangle: Triangle, line_number: Int) {
  Triangle { a, b, c, .. } = triangle
  for (from, to) in [(a, b), (b, c), (c, a)] { @waiting.push(Edge { from, to }) }
  @line_numbers.push(line_number)
  @twice_area += triangle.twice_area
  @cell_count += 1
}

fn UnfinishedZone.cancel_edges(edit self, points: PointList) -> RepeatedSide? {
  @boundary.add_or_cancel(@waiting) catch repeated {
    near = points.at(@waiting[repeated.at].from)
    return RepeatedSide { line_number: @line_numbers[repeated.at / 3], near }
  }

  @waiting.clear()
  @line_numbers.clear()
  none
}

fn UnfinishedZone.finish(self, points: PointList) -> Zone {
  require @waiting.is_empty()

  outlines = trace_outlines(join_edges(@boundary.edges(), points))
  var twice_area = i128(0)
  for outline in outlines { twice_area += outline.twice_net_area() }
  if twice_area != @twice_area { panic("a band's outlines have the area of its cells") }

  Zone { outlines, twice_area, cell_count: @cell_count, peak_edges: @boundary.peak_size }
}
