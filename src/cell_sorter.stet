// One core's share of the cells. It sorts them into a batch for each band, and passes the edges of
// each full batch to the shared tables.
import ./bands { Bands }
import ./corners { Corners }
import ./dissolver { Cell }
import ./edge_table { Edge }
import ./mesh_file { Declined }
import ./point_list { PointList }
import ./stripes { Boundaries, stripe_count, stripe_of }
import ./triangles { counterclockwise }
import ./zones { Totals }

const batch_size = 4096

// How many cells ahead the corners are fetched from memory.
const lookahead = 48

data Indexes { a: u32, b: u32, c: u32 }

pub type CellSorter {
  bands: read Bands,
  corners: read Corners,
  batches: List<List<Indexes>>,
  totals: List<Totals>,
  edges: List<Edge> = [],
  by_stripe: List<List<Edge>> = List.filled(stripe_count, []),
}

pub fn CellSorter.new(bands: read Bands, corners: read Corners) -> CellSorter {
  count = bands.limits.size
  CellSorter {
    bands,
    corners,
    batches: List.filled(count, []),
    totals: List.filled(count, Totals {}),
  }
}

pub inline fn CellSorter.add(edit self, cell: Cell) {
  a = @corners.index_of(cell.corners[0]) else fail Declined {}
  b = @corners.index_of(cell.corners[1]) else fail Declined {}
  c = @corners.index_of(cell.corners[2]) else fail Declined {}
  band = @bands.band_of(cell.depth) else return
  @batches[band].push(Indexes { a, b, c })
  if @batches[band].size == batch_size { @dissolve_batch(band) }
}

// Returns what this core's cells add up to in each band.
pub fn CellSorter.finish(take self) -> List<Totals> {
  for band in 0..@batches.size {
    if not @batches[band].is_empty() { @dissolve_batch(band) }
  }

  @totals
}

fn CellSorter.dissolve_batch(edit self, band: Size) {
  @totals[band].add(list_edges(@batches[band], @corners.points, edit @edges))
  @batches[band].clear()
  for edge in @edges { @by_stripe[stripe_of(edge)].push(edge) }
  for stripe, edit edges in @by_stripe {
    if edges.is_empty() { continue }
    if not Boundaries.add_or_cancel(stripe, band, edges) { fail Declined {} }
    edges.clear()
  }
}

fn list_edges(cells: [Indexes], points: PointList, edit edges: List<Edge>) -> Totals {
  var totals = Totals {}
  edges.clear()
  for at, cell in cells {
    if cells.get(at + lookahead) is some(later) {
      points.prefetch(later.a)
      points.prefetch(later.c)
    }

    places = [points.at(cell.a), points.at(cell.b), points.at(cell.c)]
    turned = counterclockwise(cell.a, cell.b, cell.c, places) else continue
    edges.push(Edge { from: turned.a, to: turned.b })
    edges.push(Edge { from: turned.b, to: turned.c })
    edges.push(Edge { from: turned.c, to: turned.a })
    totals.add(Totals { cell_count: 1, twice_area: turned.twice_area })
  }

  totals
}
