// The unfinished boundary of one band: the directed edges whose twins haven't arrived.
//
// It's a flat hash table with linear probing. An edge and its twin have the same home slot, so one
// probe either finds the twin or ends where the edge belongs. Deleting shifts later entries back
// and leaves no tombstone, so the table's size depends only on the most edges that it held at once.
//
// Every home is the first slot of a row, which is as long as a cache line. Unless that row is full,
// a probe and its shift stay inside it, and take a few vector instructions with no branch.
part proofs/edge_table

import masks
import ./edges { Edge, EdgeKey, ShortEdge, flow, is_edge, net, twins_come_in_pairs }
import ./lanes { mask_of }

// The edge at this position arrived again in the same direction, so two cells lie on one side of
// it.
pub data RepeatedEdge { at: Int }

const batch_size = 1024

// How many edges ahead the rows are fetched from memory.
const lookahead = 64

pub type EdgeTable<K: EdgeKey + Plain + Equal, n> {
  rows: List<[K; n]>,
  pub readonly size: Size = 0,
  pub readonly peak_size: Size = 0,
}
  // Only edges whose twins haven't come are held, each once, and a probe can find them all.
  claim has_no_pairs(@rows) and is_in_order(@rows)
  // Every other slot is blank, so a deleted edge leaves nothing behind.
  claim @size + copies_in(@rows, K.blank()) == n * @rows.size
  claim @size <= min(@peak_size, (n - 1) * @rows.size)

// Is 1 if the table holds this edge, -1 if it holds its twin, and otherwise 0.
pub spec fn EdgeTable.net(self, edge: K) -> Int { net_in(@rows, edge) }

spec fn net_in<K: EdgeKey + Plain + Equal, n>(rows: [[K; n]], edge: K) -> Int {
  copies_in(rows, edge) - copies_in(rows, edge.twin())
}

pub type LongTable = EdgeTable<Edge, 8>
pub type ShortTable = EdgeTable<ShortEdge, 16>

pub fn EdgeTable.new<K: EdgeKey + Plain + Equal, n>(row_count: Size = 2) -> EdgeTable<K, n> {
  require row_count >= 1
  claim every edge: K {
    if is_edge(edge) { result.net(edge) == 0 }
  }

  EdgeTable { rows: blank_rows(row_count) }
}

fn blank_rows<K: EdgeKey + Plain + Equal, n>(count: Size) -> List<[K; n]> {
  proved require count >= 1
  claim result.size == count and is_in_order(result)
  claim every row in result { row == [K.blank(); n] }
  claim every key: K {
    copies_in(result, key) == if key == K.blank() { n * count } else { 0 }
  }

  List.filled(count, [K.blank(); n])
}

// Whether the table is an earlier one with these edges added, less any pairs of twins.
pub spec fn EdgeTable.has_gained(self, earlier: EdgeTable<K, n>, edges: [K]) -> Bool {
  have_gained(@rows, earlier.rows, edges)
}

spec fn have_gained<K: EdgeKey + Plain + Equal, n>(
  rows: [[K; n]],
  earlier: [[K; n]],
  edges: [K],
) -> Bool {
  every edge: K {
    if is_edge(edge) {
      net_in(rows, edge) == net_in(earlier, edge) + net(edges, edge)
    }
  }
}

// For each edge in turn, deletes its twin if that's here, and otherwise keeps the edge. If one
// is refused, the table has taken those before it, and can still be used.
pub fn EdgeTable.add_or_cancel(edit self, edges: [K]) {
  proved require every edge in edges { is_edge(edge) }
  claim if succeeds { @has_gained(old self, edges) }
  claim if fails RepeatedEdge { at } {
    0 <= at < edges.size and @has_gained(old self, edges[..at]) and @net(edges[at]) == 1
  }

  // Turnover never grows it. If it grows, it has at most four slots for each edge that it held.
  claim @rows.size == old @rows.size
    or n * @rows.size <= 4 * min(@peak_size, old @size + edges.size)

  // A probe would go round forever in a table that was full.
  claim terminates

  var done = 0
  while done < edges.size {
    invariant 0 <= done <= edges.size and has_no_pairs(@rows) and is_in_order(@rows)
    invariant @size + copies_in(@rows, K.blank()) == n * @rows.size
    invariant @size <= min(@peak_size, (n - 1) * @rows.size)
    invariant have_gained(@rows, old @rows, edges[..done])
    invariant @size <= old @size + done
    invariant @rows.size == old @rows.size
      or n * @rows.size <= 4 * min(@peak_size, old @size + done)
    decreases edges.size - done

    // A full row is slow, so the table grows once it's half full.
    if 2 * @size >= @rows.size * n { @rows = doubled(@rows) }

    // Even if none of these cancel, a slot for each row stays empty.
    batch = edges[done..].first_items(min(batch_size, @rows.size * (n - 1) - @size))
    progress = add_or_cancel_batch(edit @rows, batch)
    prove edges[..done + progress.done] == edges[..done] + batch[..progress.done]
    @peak_size = max(@peak_size, @size + progress.peak_growth)
    @size += progress.growth
    done += progress.done
    if progress.done < batch.size { fail RepeatedEdge { at: done } }
  }
}

// Returns the surviving edges, in no particular order.
pub fn EdgeTable.edges(self) -> List<K> {
  claim result.size == @size
  claim every key: K { result.count_of(key) == Int(is_edge(key) and @net(key) == 1) }

  var edges = List.filled(@size + n, K.blank())
  count = gather_edges(@rows, edit edges)
  edges.truncate(count)
  edges
}

// Returns how many there are. It may write a row's worth of blanks after them.
simd fn gather_edges<K: EdgeKey + Plain + Equal, n>(rows: [[K; n]], edit edges: [K]) -> Size {
  proved require every row in rows { is_packed(row) }
  claim result <= edges.size and are_edges_of(edges[..result], rows)

  var count: Size = 0
  for row in rows {
    spec earlier = edges[..count]
    edit out = edges[count..count + n]
    for k in 0..n { out[k] = row[k] }
    filled = fill_of(row)
    prove edges[..count + filled] == earlier + row[..filled]
    count += filled
  }

  count
}

// Returns how many edges the row holds.
inline fn fill_of<K: EdgeKey + Plain + Equal, n>(row: [K; n]) -> Int {
  proved require is_packed(row)
  claim 0 <= result <= n and result + row.count_of(K.blank()) == n
  claim every key: K {
    row[..result].count_of(key) == if key == K.blank() { 0 } else { row.count_of(key) }
  }

  fill = mask_of<n>(k => row[k] != K.blank()).count_ones()
  spec end = row.find(K.blank()) else n
  prove has_fill(row, end)
  prove fill == end
  proof blanks_follow_the_fill(row, fill)
  fill
}

// Returns the row where the search for an edge, or for its twin, begins.
inline fn home_row<K: EdgeKey + Plain + Equal>(edge: K, row_count: u32) -> u32 {
  claim result == home(edge, row_count)

  u32((u64(edge.hash()) * u64(row_count)) >> 32)
}

simd fn find_homes<K: EdgeKey + Plain + Equal>(edges: [K], row_count: u32, edit homes: [u32]) {
  require homes.size >= edges.size
  claim every at, edge in edges { homes[at] == home(edge, row_count) }

  var start: Size = 0
  while start + 16 <= edges.size {
    var row = [K.blank(); 16]
    for k in 0..16 { row[k] = edges[start + k] }
    for k in 0..16 { homes[start + k] = home_row(row[k], row_count) }
    start += 16
  }

  for at in start..edges.size { homes[at] = home_row(edges[at], row_count) }
}

// How many edges were taken, how many more the rows hold now, and how many more they held at most.
data Progress { done: Size, growth: Int, peak_growth: Int }

// Stops at an edge that's there already.
simd fn add_or_cancel_batch<K: EdgeKey + Plain + Equal, n>(
  edit rows: [[K; n]],
  edges: [K],
) -> Progress {
  require edges.size <= batch_size
  proved require edges.size <= copies_in(rows, K.blank())
  proved require has_no_pairs(rows), is_in_order(rows), every edge in edges { is_edge(edge) }
  claim has_no_pairs(rows) and is_in_order(rows) and rows.size == old rows.size
  claim result.done <= edges.size and have_gained(rows, old rows, edges[..result.done])
  claim result.done == edges.size or copies_in(rows, edges[result.done]) > 0
  claim copies_in(rows, K.blank()) == copies_in(old rows, K.blank()) - result.growth
  claim result.growth <= result.peak_growth <= result.done

  var homes = [u32(0); batch_size + lookahead], growth = 0, peak_growth = 0
  find_homes(edges, u32(rows.size), edit homes)
  for home in homes[..min(lookahead, edges.size)] { rows.prefetch(home) }
  for at, edge in edges {
    invariant growth <= peak_growth <= at

    rows.prefetch(homes[at + lookahead])
    spec earlier = rows
    change = add_or_cancel_at_home(edit rows, homes[at], edge)
      else add_or_cancel_one(edit rows, edge)
      else return Progress { done: at, growth, peak_growth }
    proof taking_leaves_no_pairs(rows, earlier, edge, change)
    growth += change
    peak_growth = max(peak_growth, growth)
  }

  Progress { done: edges.size, growth, peak_growth }
}

// Does what `add_or_cancel_one` would. Returns none if the row is full or has the edge already.
inline fn add_or_cancel_at_home<K: EdgeKey + Plain + Equal, n>(
  edit rows: [[K; n]],
  row: u32,
  edge: K,
) -> Int? {
  proved require is_in_order(rows), is_edge(edge), row == home(edge, rows.size)
  claim is_in_order(rows)
  claim if result is some(growth) {
    have_taken(rows, old rows, edge, growth)
  } else {
    rows == old rows
  }

  growth = try add_or_cancel_in_row(edit rows[row], edge)
  proof {
    twins_share_a_home(edge, rows.size)
    a_blank_ends_the_search(old rows, edge, row)
    a_blank_ends_the_search(old rows, edge.twin(), row)
  }

  growth
}

inline fn add_or_cancel_in_row<K: EdgeKey + Plain + Equal, n>(edit slots: [K; n], edge: K) -> Int? {
  proved require is_packed(slots), is_edge(edge)
  claim is_packed(slots)
  claim if result is some(growth) {
    (old slots).count_of(K.blank()) > 0
      and (old slots).count_of(edge) == 0
      and if (old slots).count_of(edge.twin()) > 0 {
        growth == -1 and has_exchanged(slots, old slots, edge.twin(), K.blank())
      } else {
        growth == 1 and has_exchanged(slots, old slots, K.blank(), edge)
      }
  } else {
    slots == old slots
  }

  var row = [K.blank(); n], shifted = [K.blank(); n]
  for k in 0..n { row[k] = slots[k] }
  twin = edge.twin()
  twins = mask_of<n>(k => row[k] == twin)
  blanks = mask_of<n>(k => row[k] == K.blank())
  if blanks == 0 or mask_of<n>(k => row[k] == edge) != 0 { return none }

  found = masks.first_set_bit(twins | blanks)
  prove 0 <= found < n and (slots[found] == twin or slots[found] == K.blank())
  prove every k in 0..found { slots[k] != twin and slots[k] != K.blank() }
  prove (twins != 0) == (slots[found] == twin)
  for k in 0..n {
    shifted[k] = if k + 1 < n { row[k + 1] } else { K.blank() }
  }

  for k in 0..n {
    shifted[k] = if (k == found) & (row[k] == K.blank()) { edge } else { shifted[k] }
  }

  for k in 0..n {
    row[k] = if k < found { row[k] } else { shifted[k] }
  }

  for k in 0..n { slots[k] = row[k] }
  prove if twins != 0 {
    is_shifted(slots, old slots, found)
  } else {
    is_filled(slots, old slots, found, edge)
  }

  proof if twins != 0 {
    shifting_removes_one(slots, old slots, found)
  } else {
    filling_adds_one(slots, old slots, found, edge)
  }

  1 - 2 * Int(twins != 0)
}

// Returns 1 if the edge was added, -1 if its twin was deleted, and none if it was there already.
simd fn add_or_cancel_one<K: EdgeKey + Plain + Equal, n>(edit rows: [[K; n]], edge: K) -> Int? {
  require edge != edge.twin()
  proved require is_in_order(rows), is_edge(edge), copies_in(rows, K.blank()) > 0
  claim is_in_order(rows)
  claim if result is some(growth) {
    have_taken(rows, old rows, edge, growth)
  } else {
    rows == old rows and copies_in(rows, edge) > 0
  }

  (row, slot) = probe(rows, edge)
  if rows[row][slot] == edge { return none }
  if rows[row][slot] == K.blank() {
    // Neither the edge nor its twin can be further on.
    proof {
      prove rows[row].count_of(edge) == 0 and rows[row].count_of(edge.twin()) == 0
      a_blank_ends_the_search(rows, edge, row)
      a_blank_ends_the_search(rows, edge.twin(), row)
    }

    rows[row][slot] = edge
    return 1
  }

  delete(edit rows, row, slot)
  -1
}

fn next_row(row: Int, row_count: Size) -> Int {
  if row + 1 == row_count { 0 } else { row + 1 }
}

// Returns the row and slot that hold the edge or its twin, or else the empty one where it belongs.
inline fn probe<K: EdgeKey + Plain + Equal, n>(rows: [[K; n]], edge: K) -> (Int, Int) {
  proved require copies_in(rows, K.blank()) > 0
  claim gets_to(rows, edge, result.0) and gets_to(rows, edge.twin(), result.0)
  claim 0 <= result.1 < n and ends_probe(rows[result.0][result.1], edge)
  claim every k in 0..result.1 { not ends_probe(rows[result.0][k], edge) }

  twin = edge.twin()
  proof twins_share_a_home(edge, rows.size)
  var at: Int = home_row(edge, u32(rows.size))
  loop {
    invariant gets_to(rows, edge, at) and gets_to(rows, twin, at)
    decreases distance(at, open_row(rows), rows.size)

    row = rows[at]
    stops = mask_of<n>(k => (row[k] == K.blank()) | (row[k] == twin) | (row[k] == edge))
    if stops != 0 { return (at, masks.first_set_bit(stops)) }

    // A probe only passes a row that's full, and has neither the edge nor its twin.
    prove row.count_of(K.blank()) == 0 and row.count_of(edge) == 0 and row.count_of(twin) == 0
    at = next_row(at, rows.size)
  }
}

// Deletes an entry, and moves back each later one of its run that the gap would hide from a probe.
inline fn delete<K: EdgeKey + Plain + Equal, n>(
  edit rows: [[K; n]],
  deleted_row: Int,
  deleted_slot: Int,
) {
  proved require is_in_order(rows), 0 <= deleted_row < rows.size, 0 <= deleted_slot < n
  proved require rows[deleted_row][deleted_slot] != K.blank(), copies_in(rows, K.blank()) > 0
  spec deleted = (old rows)[deleted_row][deleted_slot]
  claim is_in_order(rows) and have_exchanged(rows, old rows, deleted, K.blank())

  var gap = deleted_row, was_full = close_gap(edit rows[gap], deleted_slot), at = gap
  spec open = open_row(old rows)
  while was_full {
    invariant not was_full or (open != gap and open != at and rows[open] == (old rows)[open])

    // Only the gap can hide an entry from a probe, and each pass rules out another row.
    invariant is_mended_up_to(rows, gap, at, was_full)
      and have_exchanged(rows, old rows, deleted, K.blank())
    decreases if was_full { 1 + distance(at, open, rows.size) } else { 0 }

    spec previous = at
    at = next_row(at, rows.size)
    moving = hidden_by_gap(rows[at], at, gap, u32(rows.size))
    was_full = rows[at][n - 1] != K.blank()
    prove was_full == (rows[at].count_of(K.blank()) == 0)
    if moving != 0 {
      slot = masks.first_set_bit(moving)
      spec earlier = rows
      spec moved = rows[at][slot]
      rows[gap][n - 1] = rows[at][slot]
      spec filled = rows
      proof {
        prove moved != K.blank() and is_passed(gap, home(moved, rows.size), at)
        the_only_blank_is_last(earlier[gap])
        filling_adds_one(rows[gap], earlier[gap], n - 1, moved)
      }

      _ = close_gap(edit rows[at], slot)
      proof moving_passes_the_gap_on(rows, filled, earlier, gap, previous, at, moved)
      gap = at
    } else {
      proof a_row_may_stay(rows, gap, previous, at)
    }
  }
}

// Returns a mask of the row's entries whose probes pass the row that has the gap.
inline fn hidden_by_gap<K: EdgeKey + Plain + Equal, n>(
  row: [K; n],
  at: Int,
  gap: Int,
  row_count: u32,
) -> u16 {
  claim result < 1 << n
  claim every k in 0..n {
    has_bit(result, k) == (row[k] != K.blank() and is_passed(gap, home(row[k], row_count), at))
  }

  var homes = [0; n]
  for k in 0..n { homes[k] = home_row(row[k], row_count) }

  // An entry stays if its home is after the gap's row, counting around from there to here.
  (after_gap, to_here) = (mask_of<n>(k => homes[k] > gap), mask_of<n>(k => homes[k] <= at))
  staying = if gap < at { after_gap & to_here } else { after_gap | to_here }
  mask_of<n>(k => row[k] != K.blank()) & ~staying
}

// Shifts the entries after this slot back over it, and returns whether the row was full.
inline fn close_gap<K: EdgeKey + Plain + Equal, n>(edit slots: [K; n], gap: Int) -> Bool {
  proved require 0 <= gap < n, is_packed(slots)
  claim is_packed(slots) and has_exchanged(slots, old slots, (old slots)[gap], K.blank())
  claim slots[n - 1] == K.blank() and result == ((old slots).count_of(K.blank()) == 0)

  var row = [K.blank(); n], shifted = [K.blank(); n]
  for k in 0..n { row[k] = slots[k] }
  for k in 0..n {
    shifted[k] = if k + 1 < n { row[k + 1] } else { K.blank() }
  }

  for k in 0..n {
    slots[k] = if k < gap { row[k] } else { shifted[k] }
  }

  proof shifting_removes_one(slots, old slots, gap)
  row[n - 1] != K.blank()
}

// Homes keep their order as the table grows, so this goes through both lists from start to end.
fn doubled<K: EdgeKey + Plain + Equal, n>(rows: [[K; n]]) -> List<[K; n]> {
  proved require is_in_order(rows)
  claim result.size == 2 * rows.size and is_in_order(result)
  claim every key: K {
    copies_in(result, key)
      == copies_in(rows, key) + if key == K.blank() { n * rows.size } else { 0 }
  }

  var larger = blank_rows<K, n>(2 * rows.size)
  var fills = List.filled(larger.size, u8(0))
  var edges = [K.blank(); batch_size + 16], homes = [u32(0); batch_size], done: Size = 0
  while done < rows.size {
    invariant done <= rows.size
      and larger.size == 2 * rows.size
      and is_in_order(larger)
      and have_fills(larger, fills)
    invariant every key: K {
      copies_in(larger, key)
        == copies_in(rows[..done], key)
          + if key == K.blank() { n * (larger.size - done) } else { 0 }
    }

    part = rows[done..].first_items(batch_size / n)
    count = gather_edges(part, edit edges)
    find_homes(edges[..count], u32(larger.size), edit homes)
    put_all(edges[..count], homes, edit larger, edit fills)
    done += part.size
  }

  larger
}

// Puts each edge after the others in the first row from its home on that isn't full.
inline fn put_all<K: EdgeKey + Plain + Equal, n>(
  edges: [K],
  homes: [u32],
  edit rows: [[K; n]],
  edit fills: [u8],
) {
  proved require is_in_order(rows), have_fills(rows, fills), edges.count_of(K.blank()) == 0
  proved require edges.size <= copies_in(rows, K.blank())
  proved require edges.size <= homes.size,
    every at, edge in edges { homes[at] == home(edge, rows.size) }
  claim is_in_order(rows) and have_fills(rows, fills) and rows.size == old rows.size
  claim every key: K {
    copies_in(rows, key)
      == copies_in(old rows, key) + if key == K.blank() { -edges.size } else { edges.count_of(key) }
  }

  for at, edge in edges { put(edge, homes[at], edit rows, edit fills) }
}

inline fn put<K: EdgeKey + Plain + Equal, n>(
  edge: K,
  first_row: u32,
  edit rows: [[K; n]],
  edit fills: [u8],
) {
  proved require is_in_order(rows),
    have_fills(rows, fills),
    edge != K.blank(),
    first_row == home(edge, rows.size)
  proved require copies_in(rows, K.blank()) > 0
  claim is_in_order(rows)
    and have_fills(rows, fills)
    and have_exchanged(rows, old rows, K.blank(), edge)

  var row: Int = first_row
  while fills[row] == n {
    invariant 0 <= row < rows.size
    invariant every q in 0..rows.size {
      if is_passed(q, first_row, row) { rows[q].count_of(K.blank()) == 0 }
    }

    decreases distance(row, open_row(rows), rows.size)

    proof blanks_follow_the_fill(rows[row], n)
    row = next_row(row, rows.size)
  }

  rows[row][fills[row]] = edge
  proof {
    filling_adds_one(rows[row], (old rows)[row], fills[row], edge)
    adding_keeps_order(rows, old rows, row, edge)
  }

  fills[row] += 1
}
