// One core's share of the cells. It sorts them into a batch for each band, and passes the edges
// that survive each batch to the shared tables.
import hint
import ./bands { Bands }
import ./corners { Corners }
import ./edge_table { Edge }
import ./layouts { Run, max_run }
import ./dissolver { Cell }
import ./mesh_file { Declined }
import ./nearby_twins { Indexes, cancel_nearby_twins }
import ./stripes { Boundaries, stripe_count, stripe_of }
import ./zones { Totals }

const batch_size = 4096

// A shorter run isn't worth starting vector loops for.
const min_vector_run = 8

pub type CellSorter {
  bands: read Bands,
  corners: read Corners,
  batches: List<List<Indexes>>,  // The dry cells, and then each band's.
  totals: List<Totals>,
  // The rest is scratch space.
  depths: List<F64> = List.filled(max_run, 0.0),
  levels: List<Size> = List.filled(max_run, 0),
  survivors: List<Edge> = [],
  by_stripe: List<List<Edge>> = List.filled(stripe_count, []),
}

pub fn CellSorter.new(bands: read Bands, corners: read Corners) -> CellSorter {
  count = bands.limits.size
  CellSorter {
    bands,
    corners,
    batches: List.filled(count + 1, []),
    totals: List.filled(count, Totals {}),
  }
}

pub fn CellSorter.add(edit self, cell: Cell) {
  a = @corners.index_of(cell.corners[0]) else fail Declined {}
  b = @corners.index_of(cell.corners[1]) else fail Declined {}
  c = @corners.index_of(cell.corners[2]) else fail Declined {}
  band = @bands.band_of(cell.depth) else return
  @batches[band + 1].push([a, b, c, 0])
}

pub fn CellSorter.add_run(edit self, run: Run) {
  count = run.rows.size
  if count >= min_vector_run
      and read_depths(run, @corners.first_number, @corners.counted, edit @depths[..count]) {
    @bands.find_levels(@depths[..count], edit @levels[..count])
    push_cells(run, @corners.first_number, @levels[..count], edit @batches)
    @batches[0].clear()
  } else {
    for at in 0..count { @add(run.cell(at)) }
  }
}

// Returns whether all of the cells' corners are among those that count up from the first.
simd fn read_depths(run: Run, first_number: Int, counted: Size, edit depths: [F64]) -> Bool {
  require depths.size == run.rows.size

  rows = run.rows
  var lowest = Int.max_value(), highest = 0
  for at in 0..rows.size {
    lowest = min(lowest, min(rows[at][0], min(rows[at][1], rows[at][2])))
    highest = max(highest, max(rows[at][0], max(rows[at][1], rows[at][2])))
    depths[at] = run.depth(rows[at])
  }

  lowest >= first_number and highest - first_number < counted
}

// Dry cells are pushed too, which is quicker than a branch.
simd fn push_cells(run: Run, first_number: Int, levels: [Size], edit batches: [List<Indexes>]) {
  require levels.size == run.rows.size

  for at, row in run.rows {
    var indexes = [u32(0); 4]
    for k in 0..4 { indexes[k] = u32.wrap(row[k] -% first_number) }
    batches[levels[at]].push(indexes)
  }
}

pub fn CellSorter.dissolve_full_batches(edit self) { @dissolve_batches(batch_size) }

// Returns what this core's cells add up to in each band.
pub fn CellSorter.finish(take self) -> List<Totals> {
  @dissolve_batches(1)
  @totals
}

fn CellSorter.dissolve_batches(edit self, min_size: Size) {
  for band in 0..@totals.size {
    if @batches[band + 1].size >= min_size { @dissolve_batch(band) }
  }
}

fn CellSorter.dissolve_batch(edit self, band: Size) {
  edit cells = @batches[band + 1]
  @survivors.grow_to(3 * cells.size + 1, Edge.blank())
  (totals, count) = cancel_nearby_twins(cells, @corners.points, edit @survivors)
  @totals[band].add(totals)
  cells.clear()

  sort_into_stripes(@survivors[..count], edit @by_stripe)
  for stripe, edit edges in @by_stripe {
    if edges.is_empty() { continue }
    if not Boundaries.add_or_cancel(stripe, band, edges) { fail Declined {} }
    edges.clear()
  }
}

fn sort_into_stripes(edges: [Edge], edit by_stripe: [List<Edge>]) {
  require by_stripe.size == stripe_count

  hint.no_inline()
  for edge in edges { by_stripe[stripe_of(edge)].push(edge) }
}
