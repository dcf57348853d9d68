// The unfinished boundary of one band: the directed edges whose twins haven't arrived.
//
// It's a flat hash table with linear probing. An edge and its twin have the same home slot, so one
// probe either finds the twin or ends where the edge belongs. Deleting shifts later entries back
// and leaves no tombstone, so the table's size depends only on the most edges that it held at once.
//
// Every home is the first slot of a row, which is as long as a cache line. Unless that row is full,
// a probe and its shift stay inside it, and take a few vector instructions with no branch.
import hint
import masks
import ./lanes { mask_of }

// Runs between two corners, with its cell on the left. Its twin runs the other way. It's one word,
// so that vectors can hold edges.
pub type Edge = u64

pub fn edge_between(from: u32, to: u32) -> Edge { u64(from) | (u64(to) << 32) }
pub fn start_of(edge: Edge) -> u32 { u32.wrap(edge) }
pub fn end_of(edge: Edge) -> u32 { u32(edge >> 32) }
pub fn twin_of(edge: Edge) -> Edge { edge.rotate_left(32) }

// Fills a place that has no edge. No edge joins a corner to itself, so none is 0.
pub const blank: Edge = 0

// The edge at this position arrived again in the same direction, so two cells lie on one side of
// it.
pub data RepeatedEdge { at: Int }

const row_size = 8
type Row = [Edge; row_size]

// The table grows when its rows average more than this, since a full row is slow.
const max_edges_per_row = 4

const batch_size = 512

// How many edges ahead the rows are fetched from memory.
const lookahead = 40

pub type EdgeTable {
  rows: List<Row>,
  pub readonly size: Size = 0,
  pub readonly peak_size: Size = 0,
}

pub fn EdgeTable.new(row_count: Size = 2) -> EdgeTable {
  require row_count >= 1

  EdgeTable { rows: List.filled(row_count, [blank; row_size]) }
}

// For each edge in turn, deletes its twin if that's here, and otherwise keeps the edge.
pub fn EdgeTable.add_or_cancel(edit self, edges: [Edge]) {
  var done = 0
  while done < edges.size {
    if @size >= @rows.size * max_edges_per_row { @rows = doubled(@rows) }

    // Even if none of these cancel, an eighth of the slots stay empty.
    batch = edges[done..].first_items(min(batch_size, @rows.size * (row_size - 1) - @size))
    (growth, peak_growth) = add_or_cancel_batch(edit @rows, batch) catch repeated {
      fail RepeatedEdge { at: done + repeated.at }
    }

    @peak_size = max(@peak_size, @size + peak_growth)
    @size += growth
    done += batch.size
  }
}

// Returns the surviving edges, in no particular order.
pub fn EdgeTable.edges(self) -> List<Edge> {
  var edges = List.filled(@size + row_size, blank)
  count = gather_edges(@rows, edit edges)
  edges.truncate(count)
  edges
}

// Returns how many there are. It may write a row's worth of blanks after them.
simd fn gather_edges(rows: [Row], edit edges: [Edge]) -> Size {
  var count: Size = 0
  for row in rows {
    edit out = edges[count..count + row_size]
    for k in 0..row_size { out[k] = row[k] }
    count += mask_of(k => row[k] != blank).count_ones()
  }

  count
}

// Returns the row where the search for an edge, or for its twin, begins.
inline fn home_row(edge: Edge, row_count: u32) -> u32 {
  golden_ratio: u64 = 0x9e37_79b9_7f4a_7c15
  mixed = min(edge, twin_of(edge)) *% golden_ratio
  hash = u32(((mixed ^ (mixed >> 32)) *% golden_ratio) >> 32)
  u32((u64(hash) * u64(row_count)) >> 32)
}

simd fn find_homes(edges: [Edge], row_count: u32, edit homes: [u32]) {
  require homes.size >= edges.size

  var start: Size = 0
  while start + 8 <= edges.size {
    var row = [blank; 8]
    for k in 0..8 { row[k] = edges[start + k] }
    for k in 0..8 { homes[start + k] = home_row(row[k], row_count) }
    start += 8
  }

  for at in start..edges.size { homes[at] = home_row(edges[at], row_count) }
}

// Returns how many more edges the rows hold afterward, and how many more they held at most.
simd fn add_or_cancel_batch(edit rows: [Row], edges: [Edge]) -> (Int, Int) {
  require edges.size <= batch_size

  var homes = [u32(0); batch_size + lookahead], growth = 0, peak_growth = 0
  find_homes(edges, u32(rows.size), edit homes)
  for home in homes[..min(lookahead, edges.size)] { rows.prefetch(home) }
  for at, edge in edges {
    rows.prefetch(homes[at + lookahead])
    growth += add_or_cancel_in_row(edit rows[homes[at]], edge)
      else add_or_cancel_one(edit rows, edge)
      else fail RepeatedEdge { at }
    peak_growth = max(peak_growth, growth)
  }

  (growth, peak_growth)
}

// Does what `add_or_cancel_one` would. Returns none if the row is full or has the edge already.
inline fn add_or_cancel_in_row(edit slots: Row, edge: Edge) -> Int? {
  var row = [blank; row_size], shifted = [blank; row_size]
  for k in 0..row_size { row[k] = slots[k] }
  twin = twin_of(edge)
  twins = mask_of(k => row[k] == twin)
  blanks = mask_of(k => row[k] == blank)
  if blanks == 0 or mask_of(k => row[k] == edge) != 0 {
    hint.cold_path()
    return none
  }

  found = masks.first_set_bit(twins | blanks)
  for k in 0..row_size {
    shifted[k] = if k + 1 < row_size { row[k + 1] } else { blank }
  }

  for k in 0..row_size {
    shifted[k] = if (k == found) & (row[k] == blank) { edge } else { shifted[k] }
  }

  for k in 0..row_size {
    row[k] = if k < found { row[k] } else { shifted[k] }
  }

  for k in 0..row_size { slots[k] = row[k] }
  1 - 2 * Int(twins != 0)
}

// Returns 1 if the edge was added, -1 if its twin was deleted, and none if it was there already.
simd fn add_or_cancel_one(edit rows: [Row], edge: Edge) -> Int? {
  require edge != twin_of(edge)

  hint.no_inline()
  (row, slot) = probe(rows, edge)
  if rows[row][slot] == edge { return none }
  if rows[row][slot] == blank {
    rows[row][slot] = edge
    return 1
  }

  delete(edit rows, row, slot)
  -1
}

fn next_row(row: Int, row_count: Size) -> Int {
  if row + 1 == row_count { 0 } else { row + 1 }
}

// Returns the row and slot that hold the edge or its twin, or else the empty one where it belongs.
inline fn probe(rows: [Row], edge: Edge) -> (Int, Int) {
  twin = twin_of(edge)
  var at: Int = home_row(edge, u32(rows.size))
  loop {
    row = rows[at]
    stops = mask_of(k => (row[k] == blank) | (row[k] == twin) | (row[k] == edge))
    if stops != 0 { return (at, masks.first_set_bit(stops)) }
    at = next_row(at, rows.size)
  }
}

// Deletes an entry, and moves back each later one of its run that the gap would hide from a probe.
inline fn delete(edit rows: [Row], deleted_row: Int, deleted_slot: Int) {
  var gap = deleted_row, was_full = close_gap(edit rows[gap], deleted_slot), at = gap
  while was_full {
    at = next_row(at, rows.size)
    row = rows[at]
    var homes = [0; row_size]
    for k in 0..row_size { homes[k] = home_row(row[k], u32(rows.size)) }

    // An entry stays if its home is after the gap's row, counting around from there to here.
    (after_gap, to_here) = (mask_of(k => homes[k] > gap), mask_of(k => homes[k] <= at))
    staying = if gap < at { after_gap & to_here } else { after_gap | to_here }
    moving = mask_of(k => row[k] != blank) & ~staying
    was_full = row[row_size - 1] != blank
    if moving != 0 {
      slot = masks.first_set_bit(moving)
      rows[gap][row_size - 1] = rows[at][slot]
      _ = close_gap(edit rows[at], slot)
      gap = at
    }
  }
}

// Shifts the entries after this slot back over it, and returns whether the row was full.
inline fn close_gap(edit slots: Row, gap: Int) -> Bool {
  var row = [blank; row_size], shifted = [blank; row_size]
  for k in 0..row_size { row[k] = slots[k] }
  for k in 0..row_size {
    shifted[k] = if k + 1 < row_size { row[k + 1] } else { blank }
  }

  for k in 0..row_size {
    slots[k] = if k < gap { row[k] } else { shifted[k] }
  }

  row[row_size - 1] != blank
}

// Homes keep their order as the table grows, so this goes through both lists from start to end.
fn doubled(rows: [Row]) -> List<Row> {
  var larger = List.filled(2 * rows.size, [blank; row_size])
  var fills = List.filled(larger.size, u8(0))
  var edges = [blank; batch_size + row_size], homes = [u32(0); batch_size]
  for part in rows.chunks(batch_size / row_size) {
    count = gather_edges(part, edit edges)
    find_homes(edges[..count], u32(larger.size), edit homes)
    for at, edge in edges[..count] {
      var row: Int = homes[at]
      while fills[row] == row_size { row = next_row(row, larger.size) }
      larger[row][fills[row]] = edge
      fills[row] += 1
    }
  }

  larger
}
