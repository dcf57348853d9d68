// The unfinished boundary of one band: the directed edges whose twins haven't arrived.
//
// It's a flat hash table with linear probing. An edge and its twin have the same home slot, so one
// probe either finds the twin or ends where the edge belongs. Deleting shifts later entries back
// and leaves no tombstone, so the table's size depends only on the most edges that it held at once.
//
// Every home is the first slot of a row, which is as long as a cache line. Unless that row is full,
// a probe and its shift stay inside it, and take a few vector instructions with no branch.
import hint
import masks

// Runs between two corners, with its cell on the left. Its twin runs the other way.
pub type Edge { key: u64 }

pub inline fn Edge.new(from: u32, to: u32) -> Edge { Edge { key: u64(from) | (u64(to) << 32) } }
pub inline fn Edge.from(self) -> u32 { u32.wrap(@key) }
pub inline fn Edge.to(self) -> u32 { u32(@key >> 32) }

// Fills a place that has no edge.
pub inline fn Edge.blank() -> Edge { Edge { key: empty } }

// The edge at this position arrived again in the same direction, so two cells lie on one side of
// it.
pub data RepeatedEdge { at: Int }

// No edge joins a corner to itself, so none packs to 0.
const empty: u64 = 0
const row_size = 8

// The table grows when its rows average more than this, since a full row is slow.
const max_edges_per_row = 5

// How many edges ahead the rows are fetched from memory.
const lookahead = 32

pub type EdgeTable {
  slots: List<u64>,
  pub readonly size: Size = 0,
  pub readonly peak_size: Size = 0,
}

pub fn EdgeTable.new(rows: Size = 2) -> EdgeTable {
  require rows >= 1

  EdgeTable { slots: List.filled(rows * row_size, empty) }
}

// For each edge in turn, deletes its twin if that's here, and otherwise keeps the edge.
pub fn EdgeTable.add_or_cancel(edit self, edges: [Edge]) {
  var done = 0
  while done < edges.size {
    rows = @slots.size / row_size
    if @size >= rows * max_edges_per_row { @move_to(2 * rows) }

    // Even if none of these cancel, an eighth of the slots stay empty.
    batch = edges[done..].first_items(@slots.size / row_size * (row_size - 1) - @size)
    (growth, peak_growth) = add_or_cancel_all(edit @slots, batch) catch repeated {
      fail RepeatedEdge { at: done + repeated.at }
    }

    @peak_size = max(@peak_size, @size + peak_growth)
    @size += growth
    done += batch.size
  }
}

fn EdgeTable.move_to(edit self, rows: Size) {
  edges = @edges()
  @slots = List.filled(rows * row_size, empty)
  _ = add_or_cancel_all(edit @slots, edges) catch _ { panic("a table holds each edge once") }
}

// Returns the surviving edges, in no particular order.
pub fn EdgeTable.edges(self) -> List<Edge> {
  var edges = List.filled(@size + 1, Edge.blank()), count = 0
  for key in @slots {
    edges[count] = Edge { key }
    count += Int(key != empty)
  }

  edges.truncate(count)
  edges
}

fn twin_of(key: u64) -> u64 { key.rotate_left(32) }

// Returns the slot where the search for an edge, or for its twin, begins.
inline fn home_slot(key: u64, capacity: Size) -> Int {
  // Folding the whole product mixes both corners into every bit.
  golden_ratio: u64 = 0x9e37_79b9_7f4a_7c15
  undirected = min(key, twin_of(key))
  hash = undirected.mul_high(golden_ratio).rotate_left(32) ^ (undirected *% golden_ratio)
  Int(hash.mul_high(u64(capacity / row_size))) * row_size
}

// Returns how many more edges the slots hold afterward, and how many more they held at most.
simd fn add_or_cancel_all(edit slots: [u64], edges: [Edge]) -> (Int, Int) {
  var homes = [0; lookahead], growth = 0, peak_growth = 0
  for at, edge in edges.first_items(lookahead) {
    homes[at] = home_slot(edge.key, slots.size)
    slots.prefetch(homes[at])
  }

  for at, edge in edges {
    home = homes[at % lookahead]
    if edges.get(at + lookahead) is some(later) {
      homes[at % lookahead] = home_slot(later.key, slots.size)
      slots.prefetch(homes[at % lookahead])
    }

    growth += add_or_cancel_in_row(edit slots[home..home + row_size], edge.key)
      else add_or_cancel_one(edit slots, edge.key)
      else fail RepeatedEdge { at }
    peak_growth = max(peak_growth, growth)
  }

  (growth, peak_growth)
}

// Does what `add_or_cancel_one` would. Returns none if the row is full or has the key already.
inline fn add_or_cancel_in_row(edit slots: [u64], key: u64) -> Int? {
  require slots.size == row_size

  twin = twin_of(key)
  var row = [empty; row_size], twins: u64 = 0, empties: u64 = 0, repeats: u64 = 0
  for k in 0..row_size { row[k] = slots[k] }
  for k in 0..row_size {
    twins |= if row[k] == twin { u64(1) << k } else { 0 }
  }

  for k in 0..row_size {
    empties |= if row[k] == empty { u64(1) << k } else { 0 }
  }

  for k in 0..row_size {
    repeats |= if row[k] == key { u64(1) << k } else { 0 }
  }

  if empties == 0 or repeats != 0 {
    hint.cold_path()
    return none
  }

  found = masks.first_set_bit(twins | empties)
  var shifted = [empty; row_size]
  for k in 0..row_size {
    shifted[k] = if k + 1 < row_size { row[k + 1] } else { empty }
  }

  for k in 0..row_size {
    shifted[k] = if (k == found) & (row[k] == empty) { key } else { shifted[k] }
  }

  for k in 0..row_size {
    row[k] = if k < found { row[k] } else { shifted[k] }
  }

  for k in 0..row_size { slots[k] = row[k] }
  1 - 2 * Int(twins != 0)
}

// Returns 1 if the edge was added, -1 if its twin was deleted, and none if it was there already.
fn add_or_cancel_one(edit slots: [u64], key: u64) -> Int? {
  require key != twin_of(key)

  hint.no_inline()
  at = probe(slots, key)
  if slots[at] == key { return none }
  if slots[at] == empty {
    slots[at] = key
    return 1
  }

  delete(edit slots, at)
  -1
}

fn next_slot(at: Int, capacity: Size) -> Int {
  if at + 1 == capacity { 0 } else { at + 1 }
}

fn steps_between(from: Int, to: Int, capacity: Size) -> Int {
  if from <= to { to - from } else { to + capacity - from }
}

// Returns the slot that holds the key or its twin, or else the empty slot where the key belongs.
fn probe(slots: [u64], key: u64) -> Int {
  twin = twin_of(key)
  var at = home_slot(key, slots.size)
  while slots[at] != empty and slots[at] != twin and slots[at] != key {
    at = next_slot(at, slots.size)
  }

  at
}

// Deletes an entry, and moves back each later one of its run that the gap would hide from a probe.
fn delete(edit slots: [u64], deleted: Int) {
  require 0 <= deleted < slots.size

  var gap = deleted, at = next_slot(deleted, slots.size)
  while slots[at] != empty {
    // A home is never in the middle of a row, so there's no need to look for one in the gap's own.
    if at == gap + 1 and at % row_size != 0
        or steps_between(home_slot(slots[at], slots.size), at, slots.size)
          >= steps_between(gap, at, slots.size) {
      slots[gap] = slots[at]
      gap = at
    }

    at = next_slot(at, slots.size)
  }

  slots[gap] = empty
}
