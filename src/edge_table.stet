// The unfinished boundary of one band: the directed edges whose twins haven't arrived.
//
// It's a flat hash table with linear probing. An edge and its twin have the same home slot, so one
// probe either finds the twin or ends where the edge belongs. Deleting shifts later entries back
// and leaves no tombstone, so the table's size depends only on the most edges that it held at once.
//
// Every home is the first slot of a row, which is as long as a cache line. Unless that row is full,
// a probe and its shift stay inside it, and take a few vector instructions with no branch.
import masks
import ./edges { Edge, EdgeKey, ShortEdge }
import ./lanes { mask_of }

// The edge at this position arrived again in the same direction, so two cells lie on one side of
// it.
pub data RepeatedEdge { at: Int }

const batch_size = 1024

// How many edges ahead the rows are fetched from memory.
const lookahead = 64

pub type EdgeTable<K: EdgeKey + Plain + Equal, n> {
  rows: List<[K; n]>,
  pub readonly size: Size = 0,
  pub readonly peak_size: Size = 0,
}

pub type LongTable = EdgeTable<Edge, 8>
pub type ShortTable = EdgeTable<ShortEdge, 16>

pub fn EdgeTable.new<K: EdgeKey + Plain + Equal, n>(row_count: Size = 2) -> EdgeTable<K, n> {
  require row_count >= 1

  EdgeTable { rows: List.filled(row_count, [K.blank(); n]) }
}

// For each edge in turn, deletes its twin if that's here, and otherwise keeps the edge. If one
// is refused, the table has taken those before it, and can still be used.
pub fn EdgeTable.add_or_cancel(edit self, edges: [K]) {
  var done = 0
  while done < edges.size {
    // A full row is slow, so the table grows once it's half full.
    if 2 * @size >= @rows.size * n { @rows = doubled(@rows) }

    // Even if none of these cancel, a slot for each row stays empty.
    batch = edges[done..].first_items(min(batch_size, @rows.size * (n - 1) - @size))
    progress = add_or_cancel_batch(edit @rows, batch)
    @peak_size = max(@peak_size, @size + progress.peak_growth)
    @size += progress.growth
    done += progress.done
    if progress.done < batch.size { fail RepeatedEdge { at: done } }
  }
}

// Returns the surviving edges, in no particular order.
pub fn EdgeTable.edges(self) -> List<K> {
  var edges = List.filled(@size + n, K.blank())
  count = gather_edges(@rows, edit edges)
  edges.truncate(count)
  edges
}

// Returns how many there are. It may write a row's worth of blanks after them.
simd fn gather_edges<K: EdgeKey + Plain + Equal, n>(rows: [[K; n]], edit edges: [K]) -> Size {
  var count: Size = 0
  for row in rows {
    edit out = edges[count..count + n]
    for k in 0..n { out[k] = row[k] }
    count += mask_of<n>(k => row[k] != K.blank()).count_ones()
  }

  count
}

// Returns the row where the search for an edge, or for its twin, begins.
inline fn home_row<K: EdgeKey>(edge: K, row_count: u32) -> u32 {
  u32((u64(edge.hash()) * u64(row_count)) >> 32)
}

simd fn find_homes<K: EdgeKey + Plain>(edges: [K], row_count: u32, edit homes: [u32]) {
  require homes.size >= edges.size

  var start: Size = 0
  while start + 16 <= edges.size {
    var row = [K.blank(); 16]
    for k in 0..16 { row[k] = edges[start + k] }
    for k in 0..16 { homes[start + k] = home_row(row[k], row_count) }
    start += 16
  }

  for at in start..edges.size { homes[at] = home_row(edges[at], row_count) }
}

// How many edges were taken, how many more the rows hold now, and how many more they held at most.
data Progress { done: Size, growth: Int, peak_growth: Int }

// Stops at an edge that's there already.
simd fn add_or_cancel_batch<K: EdgeKey + Plain + Equal, n>(
  edit rows: [[K; n]],
  edges: [K],
) -> Progress {
  require edges.size <= batch_size

  var homes = [u32(0); batch_size + lookahead], growth = 0, peak_growth = 0
  find_homes(edges, u32(rows.size), edit homes)
  for home in homes[..min(lookahead, edges.size)] { rows.prefetch(home) }
  for at, edge in edges {
    rows.prefetch(homes[at + lookahead])
    growth += add_or_cancel_in_row(edit rows[homes[at]], edge)
      else add_or_cancel_one(edit rows, edge)
      else return Progress { done: at, growth, peak_growth }
    peak_growth = max(peak_growth, growth)
  }

  Progress { done: edges.size, growth, peak_growth }
}

// Does what `add_or_cancel_one` would. Returns none if the row is full or has the edge already.
inline fn add_or_cancel_in_row<K: EdgeKey + Plain + Equal, n>(edit slots: [K; n], edge: K) -> Int? {
  var row = [K.blank(); n], shifted = [K.blank(); n]
  for k in 0..n { row[k] = slots[k] }
  twin = edge.twin()
  twins = mask_of<n>(k => row[k] == twin)
  blanks = mask_of<n>(k => row[k] == K.blank())
  if blanks == 0 or mask_of<n>(k => row[k] == edge) != 0 { return none }

  found = masks.first_set_bit(twins | blanks)
  for k in 0..n {
    shifted[k] = if k + 1 < n { row[k + 1] } else { K.blank() }
  }

  for k in 0..n {
    shifted[k] = if (k == found) & (row[k] == K.blank()) { edge } else { shifted[k] }
  }

  for k in 0..n {
    row[k] = if k < found { row[k] } else { shifted[k] }
  }

  for k in 0..n { slots[k] = row[k] }
  1 - 2 * Int(twins != 0)
}

// Returns 1 if the edge was added, -1 if its twin was deleted, and none if it was there already.
simd fn add_or_cancel_one<K: EdgeKey + Plain + Equal, n>(edit rows: [[K; n]], edge: K) -> Int? {
  require edge != edge.twin()

  (row, slot) = probe(rows, edge)
  if rows[row][slot] == edge { return none }
  if rows[row][slot] == K.blank() {
    rows[row][slot] = edge
    return 1
  }

  delete(edit rows, row, slot)
  -1
}

fn next_row(row: Int, row_count: Size) -> Int {
  if row + 1 == row_count { 0 } else { row + 1 }
}

// Returns the row and slot that hold the edge or its twin, or else the empty one where it belongs.
inline fn probe<K: EdgeKey + Plain + Equal, n>(rows: [[K; n]], edge: K) -> (Int, Int) {
  twin = edge.twin()
  var at: Int = home_row(edge, u32(rows.size))
  loop {
    row = rows[at]
    stops = mask_of<n>(k => (row[k] == K.blank()) | (row[k] == twin) | (row[k] == edge))
    if stops != 0 { return (at, masks.first_set_bit(stops)) }
    at = next_row(at, rows.size)
  }
}

// Deletes an entry, and moves back each later one of its run that the gap would hide from a probe.
inline fn delete<K: EdgeKey + Plain + Equal, n>(
  edit rows: [[K; n]],
  deleted_row: Int,
  deleted_slot: Int,
) {
  var gap = deleted_row, was_full = close_gap(edit rows[gap], deleted_slot), at = gap
  while was_full {
    at = next_row(at, rows.size)
    row = rows[at]
    var homes = [0; n]
    for k in 0..n { homes[k] = home_row(row[k], u32(rows.size)) }

    // An entry stays if its home is after the gap's row, counting around from there to here.
    (after_gap, to_here) = (mask_of<n>(k => homes[k] > gap), mask_of<n>(k => homes[k] <= at))
    staying = if gap < at { after_gap & to_here } else { after_gap | to_here }
    moving = mask_of<n>(k => row[k] != K.blank()) & ~staying
    was_full = row[n - 1] != K.blank()
    if moving != 0 {
      slot = masks.first_set_bit(moving)
      rows[gap][n - 1] = rows[at][slot]
      _ = close_gap(edit rows[at], slot)
      gap = at
    }
  }
}

// Shifts the entries after this slot back over it, and returns whether the row was full.
inline fn close_gap<K: EdgeKey + Plain + Equal, n>(edit slots: [K; n], gap: Int) -> Bool {
  var row = [K.blank(); n], shifted = [K.blank(); n]
  for k in 0..n { row[k] = slots[k] }
  for k in 0..n {
    shifted[k] = if k + 1 < n { row[k + 1] } else { K.blank() }
  }

  for k in 0..n {
    slots[k] = if k < gap { row[k] } else { shifted[k] }
  }

  row[n - 1] != K.blank()
}

// Homes keep their order as the table grows, so this goes through both lists from start to end.
fn doubled<K: EdgeKey + Plain + Equal, n>(rows: [[K; n]]) -> List<[K; n]> {
  var larger = List.filled(2 * rows.size, [K.blank(); n])
  var fills = List.filled(larger.size, u8(0))
  var edges = [K.blank(); batch_size + 16], homes = [u32(0); batch_size]
  for part in rows.chunks(batch_size / n) {
    count = gather_edges(part, edit edges)
    find_homes(edges[..count], u32(larger.size), edit homes)
    for at, edge in edges[..count] {
      var row: Int = homes[at]
      while fills[row] == n { row = next_row(row, larger.size) }
      larger[row][fills[row]] = edge
      fills[row] += 1
    }
  }

  larger
}
