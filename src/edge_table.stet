// The unfinished boundary of one band: the directed edges whose twins haven't arrived.
//
// It's a flat hash table with linear probing. An edge and its twin have the same home slot, so one
// probe either finds the twin or ends where the edge belongs. Deleting shifts later entries back
// and leaves no tombstone, so the table's size depends only on the most edges that it held at once.

// Runs between two corners, with its cell on the left. Its twin runs the other way.
pub data Edge { from: u32, to: u32 }

// The same edge arrived twice in the same direction, so two cells lie on one side of it.
pub data RepeatedEdge { edge: Edge }

// No edge joins a corner to itself, so none packs to 0.
const empty: u64 = 0
const first_capacity = 16

// The table stays at most a quarter full. Most runs are then one entry long, which makes the
// branches of a probe and a deletion predictable.
const slots_per_edge = 4

pub type EdgeTable {
  slots: List<u64>,
  pub readonly size: Size = 0,
  pub readonly peak_size: Size = 0,
} where slots.size.is_power_of_two()

pub fn EdgeTable.new() -> EdgeTable { EdgeTable { slots: List.filled(first_capacity, empty) } }

// Deletes the edge's twin if that's here, and otherwise keeps the edge.
pub fn EdgeTable.add_or_cancel(edit self, edge: Edge) {
  require edge.from != edge.to

  key = pack(edge)
  at = probe(@slots, key)
  if @slots[at] == twin_of(key) {
    delete(edit @slots, at)
    @size -= 1
    return
  }

  if @slots[at] == key { fail RepeatedEdge { edge } }
  @slots[at] = key
  @size += 1
  @peak_size = max(@peak_size, @size)
  if @size * slots_per_edge > @slots.size { @slots = doubled(@slots) }
}

// Returns the surviving edges, in no particular order.
pub fn EdgeTable.edges(self) -> List<Edge> {
  @slots.filter_map(key => if key == empty { none } else { unpack(key) })
}

fn pack(edge: Edge) -> u64 { (u64(edge.from) << 32) | u64(edge.to) }
fn unpack(key: u64) -> Edge { Edge { from: u32(key >> 32), to: u32.wrap(key) } }
fn twin_of(key: u64) -> u64 { key.rotate_left(32) }

// Returns the slot where the search for an edge, or for its twin, begins.
fn home_slot(key: u64, capacity: Size) -> Int {
  require capacity.is_power_of_two()

  // Folding the whole product lets both corners reach the low bits.
  golden_ratio: u64 = 0x9e37_79b9_7f4a_7c15
  undirected = min(key, twin_of(key))
  hash = undirected.mul_high(golden_ratio) ^ (undirected *% golden_ratio)
  Int(hash & u64(capacity - 1))
}

// Returns the slot that holds the key or its twin, or else the empty slot where the key belongs.
fn probe(slots: [u64], key: u64) -> Int {
  require slots.size.is_power_of_two()

  twin = twin_of(key)
  var at = home_slot(key, slots.size)
  while slots[at] != empty and slots[at] != twin and slots[at] != key {
    at = (at + 1) & (slots.size - 1)
  }

  at
}

// Deletes an entry, and moves back each later one of its run that the gap would hide from a probe.
fn delete(edit slots: [u64], deleted: Int) {
  require slots.size.is_power_of_two(), 0 <= deleted < slots.size

  mask = slots.size - 1
  var gap = deleted, at = (deleted + 1) & mask
  while slots[at] != empty {
    from_home = (at - home_slot(slots[at], slots.size)) & mask
    from_gap = (at - gap) & mask
    if from_home >= from_gap {
      slots[gap] = slots[at]
      gap = at
    }

    at = (at + 1) & mask
  }

  slots[gap] = empty
}

fn doubled(slots: [u64]) -> List<u64> {
  var larger = List.filled(2 * slots.size, empty)
  for key in slots {
    if key != empty { larger[probe(larger, key)] = key }
  }

  larger
}
