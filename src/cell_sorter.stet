// One core's share of the cells. It sorts them into a batch for each band, and passes the edges
// that survive each batch to the shared tables.
import ./bands { Bands }
import ./corners { Corners }
import ./edges { Edge, blank }
import ./lanes { mask_of }
import ./layouts { Field, Run }
import ./dissolver { Cell }
import ./mesh_file { Declined }
import ./nearby_twins { Indexes, cancel_nearby_twins, group_size }
import ./stripes { Boundaries, GapBits, Parcel, has_only_edges, sort_into_parcels, stripe_count }
import ./zones { Totals }

const batch_size = 4096

pub type CellSorter {
  bands: read Bands,
  corners: read Corners,
  gap_bits: GapBits,
  batches: List<List<Indexes>>,  // The dry cells, and then each band's.
  totals: List<Totals>,
  waiting: List<List<Parcel>>,  // By band, and by stripe once the band has cells.
  survivors: List<Edge> = [],   // Scratch space.
}
  claim every parcels in @waiting {
    every parcel in parcels { has_only_edges(parcel) }
  }

pub fn CellSorter.new(bands: read Bands, corners: read Corners, gap_bits: GapBits) -> CellSorter {
  count = bands.limits.size
  CellSorter {
    bands,
    corners,
    gap_bits,
    batches: List.filled(count + 1, []),
    totals: List.filled(count, Totals {}),
    waiting: List.filled(count, []),
  }
}

pub fn CellSorter.add(edit self, cell: Cell) {
  a = @corners.index_of(cell.corners[0]) else fail Declined {}
  b = @corners.index_of(cell.corners[1]) else fail Declined {}
  c = @corners.index_of(cell.corners[2]) else fail Declined {}
  band = @bands.band_of(cell.depth) else return
  @batches[band + 1].push([a, b, c, 0])
}

pub fn CellSorter.add_run(edit self, run: Run) {
  sorted = if run.rows.size < 8 { 0 } else { sort_by_eights(run, @bands, @corners, edit @batches) }
  @batches[0].clear()
  for at in sorted..run.rows.size { @add(run.cell(at)) }
}

// Stops at a corner that isn't among those that count up, and returns how many cells it has sorted.
simd fn sort_by_eights(
  run: Run,
  bands: Bands,
  corners: Corners,
  edit batches: [List<Indexes>],
) -> Size {
  (rows, first_number) = (run.rows, corners.numbering.first_number)
  last_number: Int = Size.of(first_number - 1 + corners.numbering.counted) else return 0
  corner_lanes: u16 = 0b0111_0111
  var done: Size = 0, indexes = [[u32(0); 4]; 8]
  while done + 8 <= rows.size {
    var fields: [Field; 32] = [0; 32], margins = [0; 8], depths = [0.0; 8]
    for k in 0..32 { fields[k] = rows[done + k / 4][k % 4] }
    for pair in 0..4 {
      for k in 0..8 {
        margins[k] |= (fields[8 * pair + k] - first_number) | (last_number - fields[8 * pair + k])
      }
    }

    if mask_of<8>(k => margins[k] < 0) & corner_lanes != 0 { break }
    for k in 0..8 { depths[k] = run.depth(fields[4 * k + 3]) }

    // Only the padding, which comes from the depth, can wrap.
    var flat = [u32(0); 32]
    for k in 0..32 { flat[k] = u32.wrap(fields[k] - first_number) }
    for k in 0..32 { indexes[k / 4][k % 4] = flat[k] }

    // Usually all eight have the same level. If not, pushing the dry ones too avoids a branch.
    levels = bands.levels_of(depths)
    if mask_of<8>(k => levels[k] != levels[0]) != 0 {
      push_each(indexes, levels, edit batches)
    } else if levels[0] != 0 {
      batches[levels[0]].extend(indexes)
    }

    done += 8
  }

  done
}

fn push_each(cells: [Indexes; 8], levels: [Int; 8], edit batches: [List<Indexes>]) {
  for k in 0..8 { batches[levels[k]].push(cells[k]) }
}

// Passes on the batches and the lists of edges that have become long enough.
pub fn CellSorter.pass_on_full(edit self) { @pass_on(min_cells: batch_size, min_edges: 512) }

// Returns what this core's cells add up to in each band.
pub fn CellSorter.finish(take self) -> List<Totals> {
  @pass_on(min_cells: 0, min_edges: 1)
  @totals
}

fn CellSorter.pass_on(edit self, min_cells: Size, min_edges: Size) {
  for band in 0..@totals.size {
    if @batches[band + 1].size < min_cells { continue }
    if not @batches[band + 1].is_empty() { @list_edges(band) }
    for stripe, edit parcel in @waiting[band] {
      if parcel.short.size + parcel.long.size < min_edges { continue }
      if not Boundaries.add_or_cancel(stripe, band, parcel) { fail Declined {} }
      parcel.short.clear()
      parcel.long.clear()
    }
  }
}

fn CellSorter.list_edges(edit self, band: Size) {
  edit cells = @batches[band + 1]
  cells.grow_to(cells.size.round_up(group_size), [0; 4])  // These have no area.
  @survivors.grow_to(3 * cells.size + 8, blank)
  (totals, count) = cancel_nearby_twins(cells, @corners.points, edit @survivors)
  @totals[band].add(totals)
  cells.clear()
  @waiting[band].grow_to(stripe_count, Parcel {})
  sort_into_parcels(@survivors[..count], @gap_bits, edit @waiting[band])
}
