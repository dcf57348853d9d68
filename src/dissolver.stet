// Takes a mesh one corner or cell at a time, and merges its cells into a zone for each depth band.
// It keeps the corners and each band's unfinished boundary, but no cells.
import parallel
import ./bands { Bands, CellDepth, Depth }
import ./corners { Corners }
import ./edge_table { EdgeTable, LongTable }
import ./edges { Edge, an_edge_joins_two_corners, edge_between, is_edge, start_of }
import ./geometry { Point }
import ./numbering { CornerError, CornerNumber }
import ./point_list { PointList }
import ./tracing { DissolvedBand, trace_zones }
import ./triangles { Triangle, counterclockwise }
import ./zones { FloodMap, Measure, Totals, weight }

// Its corners may run in either direction.
pub data Cell { corners: [CornerNumber; 3], depth: CellDepth }

// What a cell should add to a band's totals, which is nothing unless its depth is in that band.
pub spec fn share(
  bands: Bands,
  corners: Corners,
  numbers: [Int],
  depth: F64,
  band: Int,
  measure: Measure,
) -> Int {
  if Depth.of(depth) is some(finite) and bands.band_of(finite) is some(own) and own == band {
    weight(corners.turn_of(numbers) else 0, measure)
  } else {
    0
  }
}

// The cell on this line has a side that an earlier one has too, with both of them on its left.
pub data RepeatedSide { line_number: Int, near: Point }

pub type Dissolver { bands: Bands, corners: Corners, zones: List<UnfinishedZone> }

pub fn Dissolver.new(bands: Bands) -> Dissolver {
  Dissolver { bands, corners: Corners(), zones: bands.limits.map(_ => UnfinishedZone {}) }
}

pub fn Dissolver.add_corner(edit self, number: CornerNumber, point: Point) {
  @corners.add(number, point)
}

// The cell's edges wait for `cancel_edges`, which names this line if it refuses them.
pub fn Dissolver.add_cell(edit self, cell: Cell, line_number: Int) {
  claim fails == (@corners.turn_of(cell.corners) is none)
  claim @zones.size == old @zones.size
  claim if succeeds {
    every band, zone in @zones {
      every measure: Measure {
        zone.cells.amount(measure)
          == (old @zones)[band].cells.amount(measure)
            + share(@bands, @corners, cell.corners, cell.depth, band, measure)
      }
    }
  }

  a = @index_of(cell.corners[0])
  b = @index_of(cell.corners[1])
  c = @index_of(cell.corners[2])
  band = @bands.band_of(cell.depth) else return
  points = @corners.points
  triangle = counterclockwise(a, b, c, [points.at(a), points.at(b), points.at(c)]) else return
  @zones[band].add(triangle, line_number)
}

// Passes the waiting edges through their tables, which is much faster for many than for three.
pub fn Dissolver.cancel_edges(edit self) {
  points = @corners.points
  edit zones = @zones[..]
  var refusals = List<RepeatedSide?>.filled(zones.size, none)
  parallel.each_index(zones.size, band => { refusals[band] = zones[band].cancel_edges(points) })
  if refusals.filter_map(refusal => refusal).min_by(refusal => refusal.line_number) is some(first) {
    fail first
  }
}

fn Dissolver.index_of(self, number: CornerNumber) -> u32 {
  @corners.index_of(number) else fail CornerError.unknown(number)
}

// No edges may be waiting.
pub fn Dissolver.finish(take self) -> FloodMap {
  dissolved = parallel.map(@zones, zone => zone.finish())
  @zones.clear()
  trace_zones(dissolved, (take @corners).into_points())
}

// Returns the most edges that each band's table has held at once.
pub fn Dissolver.peak_edges(self) -> List<Size> { @zones.map(zone => zone.boundary.peak_size) }

type UnfinishedZone {
  boundary: LongTable = EdgeTable(),
  waiting: List<Edge> = [],
  line_numbers: List<Int> = [],  // One for every three waiting edges.
  cells: Totals = Totals {},
}
  claim every edge in @waiting { is_edge(edge) }
  claim @waiting.size == 3 * @line_numbers.size

fn UnfinishedZone.add(edit self, triangle: Triangle, line_number: Int) {
  proved require triangle.a != triangle.b, triangle.b != triangle.c, triangle.c != triangle.a

  Triangle { a, b, c, .. } = triangle
  proof {
    an_edge_joins_two_corners(a, b)
    an_edge_joins_two_corners(b, c)
    an_edge_joins_two_corners(c, a)
  }

  for (from, to) in [(a, b), (b, c), (c, a)] { @waiting.push(edge_between(from, to)) }
  @line_numbers.push(line_number)
  @cells.add(Totals { cell_count: 1, twice_area: triangle.twice_area })
}

fn UnfinishedZone.cancel_edges(edit self, points: PointList) -> RepeatedSide? {
  @boundary.add_or_cancel(@waiting) catch repeated {
    near = points.at(start_of(@waiting[repeated.at]))
    return RepeatedSide { line_number: @line_numbers[repeated.at / 3], near }
  }

  @waiting.clear()
  @line_numbers.clear()
  none
}

fn UnfinishedZone.finish(self) -> DissolvedBand {
  require @waiting.is_empty()

  DissolvedBand { edges: [@boundary.edges()], cells: @cells }
}
