// Why sorting cells eight at a time gives each band's totals just the cells that are its own.
part of cell_sorter

// Whether each band's batch has gained its share of the run's first cells.
spec fn have_gained(
  batches: [List<Indexes>],
  earlier: [List<Indexes>],
  bands: Bands,
  corners: Corners,
  run: Run,
  count: Int,
) -> Bool {
  0 <= count <= run.rows.size
    and batches.size == earlier.size
    and every band in 0..batches.size - 1 {
      every measure: Measure {
        batch_total(batches[band + 1], corners.points, measure)
          == batch_total(earlier[band + 1], corners.points, measure)
            + run_share(bands, corners, run, count, band, measure)
      }
    }
}

// Whether a line's cell has known corners, and counts for the same as these at this level.
spec fn is_sorted_row(
  bands: Bands,
  corners: Corners,
  run: Run,
  row: Fields,
  cell: Indexes,
  level: Int,
) -> Bool {
  opaque

  corners.turn_of(row[..3]) is not none and every band: Size {
    every measure: Measure {
      row_share(bands, corners, run, row, band, measure)
        == if level == band + 1 { weight(turn_of(cell, corners.points), measure) } else { 0 }
    }
  }
}

proof fn counted_rows_are_sorted(
  bands: Bands,
  corners: Corners,
  run: Run,
  row: Fields,
  cell: Indexes,
  level: Int,
) {
  require every c in 0..3 {
    cell[c] == row[c] - corners.numbering.first_number and cell[c] < corners.numbering.counted
  }

  require Depth.of(run.depth(row[3])) is some(depth)
    and level == if bands.band_of(depth) is some(band) { band + 1 } else { 0 }
  claim is_sorted_row(bands, corners, run, row, cell, level)
}

// Those of the first cells that are at this level.
spec fn at_level(cells: [Indexes; 8], levels: [Int; 8], count: Int, level: Int) -> [Indexes] {
  require 0 <= count <= 8

  if count == 0 { return [] }
  at_level(cells, levels, count - 1, level)
    + if levels[count - 1] == level { [cells[count - 1]] } else { [] }
}

proof fn one_level_has_all(cells: [Indexes; 8], levels: [Int; 8], count: Int, level: Int) {
  require 0 <= count <= 8, every k in 0..8 { levels[k] == levels[0] }
  claim at_level(cells, levels, count, level)
    == if level == levels[0] { cells[..count] } else { [] }
}

proof fn a_level_gets_its_share(
  bands: Bands,
  corners: Corners,
  run: Run,
  done: Size,
  cells: [Indexes; 8],
  levels: [Int; 8],
  count: Int,
  band: Size,
  measure: Measure,
) {
  require done + 8 <= run.rows.size, 0 <= count <= 8
  require every k in 0..8 {
    is_sorted_row(bands, corners, run, run.rows[done + k], cells[k], levels[k])
  }

  decreases count
  claim run_share(bands, corners, run, done + count, band, measure)
    == run_share(bands, corners, run, done, band, measure)
      + batch_total(at_level(cells, levels, count, band + 1), corners.points, measure)

  if count > 0 {
    a_level_gets_its_share(bands, corners, run, done, cells, levels, count - 1, band, measure)
  }
}

proof fn eight_more_are_sorted(
  batches: [List<Indexes>],
  earlier: [List<Indexes>],
  first: [List<Indexes>],
  bands: Bands,
  corners: Corners,
  run: Run,
  done: Size,
  cells: [Indexes; 8],
  levels: [Int; 8],
) {
  require done + 8 <= run.rows.size,
    have_gained(earlier, first, bands, corners, run, done),
    batches.size == earlier.size,
    batches.size == bands.limits.size + 1
  require every k in 0..8 {
    is_sorted_row(bands, corners, run, run.rows[done + k], cells[k], levels[k])
  }

  require every level in 1..batches.size {
    batches[level] == earlier[level] + at_level(cells, levels, 8, level)
  }

  claim have_gained(batches, first, bands, corners, run, done + 8)

  prove every band in 0..batches.size - 1 {
    every measure: Measure {
      batch_total(batches[band + 1], corners.points, measure)
        == batch_total(first[band + 1], corners.points, measure)
          + run_share(bands, corners, run, done + 8, band, measure)
    }
  } by {
    a_level_gets_its_share(bands, corners, run, done, cells, levels, 8, band, measure)
  }
}

proof fn padding_adds_nothing(
  totals: Totals,
  padded: [Indexes],
  cells: [Indexes],
  points: PointList,
) {
  require add_up_to(totals, padded, points),
    cells.size <= padded.size,
    padded[..cells.size] == cells
  require every at in cells.size..padded.size { padded[at] == [0; 4] }
  claim every measure: Measure {
    totals.amount(measure) == batch_total(cells, points, measure)
  }

  padding = padded[cells.size..]
  prove padded == cells + padding
  prove every cell in padding { turn_of(cell, points) == 0 }
  prove totals.twice_area == cells.sum(cell => turn_of(cell, points).abs())
  prove totals.cell_count == cells.count(cell => turn_of(cell, points) != 0)
}
