// One core's share of the cells. It sorts them into a batch for each band, and passes the edges
// that survive each batch to the shared tables.
part proofs/cell_sorter

import ./bands { Bands, Depth, least_no_data_mark }
import ./corners { Corners }
import ./edges { Edge, blank }
import ./lanes { mask_of }
import ./layouts { Field, Fields, Run }
import ./dissolver { Cell, share }
import ./mesh_file { Declined }
import ./nearby_twins { Indexes, add_up_to, cancel_nearby_twins, group_size, turn_of }
import ./numbering { CornerNumber }
import ./point_list { PointList }
import ./stripes { Boundaries, GapBits, Parcel, has_only_edges, sort_into_parcels, stripe_count }
import ./zones { Measure, Totals, weight }

const batch_size = 4096

pub type CellSorter {
  bands: read Bands,
  corners: read Corners,
  gap_bits: GapBits,
  batches: List<List<Indexes>>,  // The dry cells, and then each band's.
  totals: List<Totals>,
  waiting: List<List<Parcel>>,  // By band, and by stripe once the band has cells.
  survivors: List<Edge> = [],   // Scratch space.
}
  claim every parcels in @waiting {
    every parcel in parcels { has_only_edges(parcel) }
  }
  claim @batches.size == @totals.size + 1 and @totals.size == @bands.limits.size

// What the cells that it has been given add up to in this band, whether or not they're measured
// yet.
pub spec fn CellSorter.total(self, band: Int, measure: Measure) -> Int {
  if not (0 <= band < @totals.size and band + 1 < @batches.size) { return 0 }
  @totals[band].amount(measure) + batch_total(@batches[band + 1], @corners.points, measure)
}

spec fn batch_total(cells: [Indexes], points: PointList, measure: Measure) -> Int {
  cells.sum(cell => weight(turn_of(cell, points), measure))
}

spec fn row_share(
  bands: Bands,
  corners: Corners,
  run: Run,
  row: Fields,
  band: Int,
  measure: Measure,
) -> Int {
  opaque

  share(bands, corners, row[..3], run.depth(row[3]), band, measure)
}

// What the run's first cells should add to a band's totals.
spec fn run_share(
  bands: Bands,
  corners: Corners,
  run: Run,
  count: Int,
  band: Int,
  measure: Measure,
) -> Int {
  require 0 <= count <= run.rows.size

  if count == 0 { return 0 }
  run_share(bands, corners, run, count - 1, band, measure)
    + row_share(bands, corners, run, run.rows[count - 1], band, measure)
}

pub fn CellSorter.new(bands: read Bands, corners: read Corners, gap_bits: GapBits) -> CellSorter {
  claim every band: Int {
    every measure: Measure { result.total(band, measure) == 0 }
  }

  count = bands.limits.size
  CellSorter {
    bands,
    corners,
    gap_bits,
    batches: List.filled(count + 1, []),
    totals: List.filled(count, Totals {}),
    waiting: List.filled(count, []),
  }
}

pub fn CellSorter.add(edit self, cell: Cell) {
  claim fails == (@corners.turn_of(cell.corners) is none)
  claim if succeeds {
    every band: Int {
      every measure: Measure {
        @total(band, measure)
          == (old self).total(band, measure)
            + share(@bands, @corners, cell.corners, cell.depth, band, measure)
      }
    }
  }

  a = @corners.index_of(cell.corners[0]) else fail Declined {}
  b = @corners.index_of(cell.corners[1]) else fail Declined {}
  c = @corners.index_of(cell.corners[2]) else fail Declined {}
  band = @bands.band_of(cell.depth) else return
  @batches[band + 1].push([a, b, c, 0])
}

pub fn CellSorter.add_run(edit self, run: Run) {
  claim @batches[0].is_empty()
  claim succeeds == every row in run.rows {
    @corners.turn_of(row[..3]) is not none and run.depth(row[3]) < 1_000_000_000.0
  }

  claim if succeeds {
    every band in 0..@bands.limits.size {
      every measure: Measure {
        @total(band, measure)
          == (old self).total(band, measure)
            + run_share(@bands, @corners, run, run.rows.size, band, measure)
      }
    }
  }

  sorted = if run.rows.size < 8 { 0 } else { sort_by_eights(run, @bands, @corners, edit @batches) }
  @batches[0].clear()
  for at in sorted..run.rows.size {
    cell = run.cell(at) else fail Declined {}
    prove every band: Int {
      every measure: Measure {
        row_share(@bands, @corners, run, run.rows[at], band, measure)
          == share(@bands, @corners, cell.corners, cell.depth, band, measure)
      }
    }

    @add(cell)
  }
}

// Stops at a corner that isn't among those that count up, or a depth that's too large. Returns how
// many cells it has sorted.
simd fn sort_by_eights(
  run: Run,
  bands: Bands,
  corners: Corners,
  edit batches: [List<Indexes>],
) -> Size {
  proved require batches.size == bands.limits.size + 1
  claim result <= run.rows.size and have_gained(batches, old batches, bands, corners, run, result)
  claim every row in run.rows[..result] { corners.turn_of(row[..3]) is not none }
  claim every row in run.rows[..result] { run.depth(row[3]) < least_no_data_mark }

  (rows, first_number) = (run.rows, corners.numbering.first_number)
  last_number = Size.of(first_number - 1 + corners.numbering.counted) else return 0
  var done: Size = 0, indexes = [[u32(0); 4]; 8]
  while done + 8 <= rows.size {
    fields = eight_rows(rows, done)
    if not are_counted(fields, first_number, last_number) { break }

    var depths = [0.0; 8]
    for k in 0..8 { depths[k] = run.depth(fields[4 * k + 3]) }
    if mask_of<8>(k => depths[k] >= least_no_data_mark) != 0 { break }

    find_indexes(fields, first_number, edit indexes)
    levels = bands.levels_of(depths)
    prove every k in 0..8 {
      is_sorted_row(bands, corners, run, rows[done + k], indexes[k], levels[k])
    } by {
      counted_rows_are_sorted(bands, corners, run, rows[done + k], indexes[k], levels[k])
    }

    spec earlier = batches
    push_all(indexes, levels, edit batches)
    prove have_gained(batches, old batches, bands, corners, run, done + 8) by {
      eight_more_are_sorted(
        batches,
        earlier,
        old batches,
        bands,
        corners,
        run,
        done,
        indexes,
        levels,
      )
    }

    done += 8
  }

  done
}

inline fn eight_rows(rows: [Fields], start: Size) -> [Field; 32] {
  require start + 8 <= rows.size
  claim every k in 0..8 {
    every c in 0..4 { result[4 * k + c] == rows[start + k][c] }
  }

  var fields: [Field; 32] = [0; 32]
  for k in 0..32 { fields[k] = rows[start + k / 4][k % 4] }
  fields
}

inline fn find_indexes(
  fields: [Field; 32],
  first_number: CornerNumber,
  edit indexes: [Indexes; 8],
) {
  claim every k in 0..8 {
    every c in 0..3 { indexes[k][c] == u32.wrap(fields[4 * k + c] - first_number) }
  }

  // Only the padding, which comes from the depth, can wrap.
  var flat = [u32(0); 32]
  for k in 0..32 { flat[k] = u32.wrap(fields[k] - first_number) }
  for k in 0..32 { indexes[k / 4][k % 4] = flat[k] }
}

// Returns whether all the corners of eight cells are in this range.
inline fn are_counted(fields: [Field; 32], first_number: CornerNumber, last_number: Size) -> Bool {
  claim result == every k in 0..32 { k % 4 == 3 or first_number <= fields[k] <= last_number }

  corner_lanes: u16 = 0b0111_0111
  var margins = [0; 8]
  for pair in 0..4 {
    invariant every k in 0..8 {
      (margins[k] >= 0) == every p in 0..pair { first_number <= fields[8 * p + k] <= last_number }
    }

    for k in 0..8 {
      margins[k] = add_margins(
        margins[k],
        fields[8 * pair + k] - first_number,
        last_number - fields[8 * pair + k],
      )
    }
  }

  mask_of<8>(k => margins[k] < 0) & corner_lanes == 0
}

inline fn add_margins(a: Int, b: Int, c: Int) -> Int {
  claim (result >= 0) == (a >= 0 and b >= 0 and c >= 0) by bits

  a | b | c
}

// Usually all eight have the same level. If not, pushing the dry ones too avoids a branch.
inline fn push_all(cells: [Indexes; 8], levels: [Int; 8], edit batches: [List<Indexes>]) {
  claim batches.size == old batches.size
  claim every level in 1..batches.size {
    batches[level] == (old batches)[level] + at_level(cells, levels, 8, level)
  }

  if mask_of<8>(k => levels[k] != levels[0]) != 0 {
    push_each(cells, levels, edit batches)
  } else {
    prove every level: Int {
      at_level(cells, levels, 8, level) == if level == levels[0] { cells[..] } else { [] }
    } by {
      one_level_has_all(cells, levels, 8, level)
    }

    if levels[0] != 0 { batches[levels[0]].extend(cells) }
  }
}

fn push_each(cells: [Indexes; 8], levels: [Int; 8], edit batches: [List<Indexes>]) {
  claim every level, batch in batches {
    batch == (old batches)[level] + at_level(cells, levels, 8, level)
  }

  for k in 0..8 { batches[levels[k]].push(cells[k]) }
}

// Passes on the batches and the lists of edges that have become long enough.
pub fn CellSorter.pass_on_full(edit self) {
  // Cells don't pile up, so memory depends on the boundary and not on how many there are.
  claim if succeeds {
    every band in 0..@totals.size { @batches[band + 1].size < batch_size }
  }

  claim if succeeds { @has_totals_of(old self) }

  @pass_on(min_cells: batch_size, min_edges: 512)
}

pub spec fn CellSorter.has_totals_of(self, other: CellSorter) -> Bool {
  every band: Int {
    every measure: Measure { @total(band, measure) == other.total(band, measure) }
  }
}

// Returns what this core's cells add up to in each band.
pub fn CellSorter.finish(take self) -> List<Totals> {
  claim if succeeds {
    result.size == @bands.limits.size and every band, totals in result {
      every measure: Measure { totals.amount(measure) == @total(band, measure) }
    }
  }

  @pass_on(min_cells: 0, min_edges: 1)
  @totals
}

fn CellSorter.pass_on(edit self, min_cells: Size, min_edges: Size) {
  claim if succeeds { @has_totals_of(old self) }
  claim if succeeds {
    every band in 0..@totals.size { @batches[band + 1].size < max(min_cells, 1) }
  }

  // No edge is left waiting at the end.
  claim if succeeds and min_cells == 0 and min_edges == 1 {
    every band in 0..min(@totals.size, @waiting.size) { are_empty(@waiting[band]) }
  }

  for band in 0..@totals.size {
    if @batches[band + 1].size < min_cells { continue }
    if not @batches[band + 1].is_empty() { @list_edges(band) }
    send(edit @waiting[band], band, min_edges)
  }
}

spec fn are_empty(parcels: [Parcel]) -> Bool {
  every parcel in parcels { parcel.short.is_empty() and parcel.long.is_empty() }
}

fn send(edit parcels: [Parcel], band: Size, min_edges: Size) {
  proved require every parcel in parcels { has_only_edges(parcel) }
  claim every parcel in parcels { has_only_edges(parcel) }
  claim if succeeds and min_edges == 1 { are_empty(parcels) }

  for stripe, edit parcel in parcels {
    if parcel.short.size + parcel.long.size < min_edges { continue }
    if not Boundaries.add_or_cancel(stripe, band, parcel) { fail Declined {} }
    parcel.short.clear()
    parcel.long.clear()
  }
}

fn CellSorter.list_edges(edit self, band: Size) {
  claim @has_totals_of(old self)
  claim @batches == (old @batches).with_item_at(band + 1, [])
  claim @waiting.size == old @waiting.size
    and every other, parcels in @waiting { other == band or parcels == (old @waiting)[other] }

  edit cells = @batches[band + 1]
  spec given = cells
  cells.grow_to(cells.size.round_up(group_size), [0; 4])  // These have no area.
  @survivors.grow_to(3 * cells.size + 8, blank)
  (totals, count) = cancel_nearby_twins(cells, @corners.points, edit @survivors)
  proof padding_adds_nothing(totals, cells, given, @corners.points)
  @totals[band].add(totals)
  cells.clear()
  @waiting[band].grow_to(stripe_count, Parcel {})
  sort_into_parcels(@survivors[..count], @gap_bits, edit @waiting[band])
}
