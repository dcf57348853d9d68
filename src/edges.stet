// Directed edges, and the two forms in which a table holds them.

// Runs between two corners, with its cell on the left. Its twin runs the other way. It's one word,
// so that vectors can hold edges.
pub type Edge = u64

pub fn edge_between(from: u32, to: u32) -> Edge { u64(from) | (u64(to) << 32) }
pub fn start_of(edge: Edge) -> u32 { u32.wrap(edge) }
pub fn end_of(edge: Edge) -> u32 { u32(edge >> 32) }
pub fn twin_of(edge: Edge) -> Edge { edge.rotate_left(32) }

// Counts 1 for the edge itself, and -1 for its twin.
pub spec fn flow<K: EdgeKey + Plain + Equal>(held: K, edge: K) -> Int {
  Int(held == edge) - Int(held == edge.twin())
}

// How many more times the edge is among these than its twin is. Canceling twins never changes it.
pub spec fn net<K: EdgeKey + Plain + Equal>(edges: [K], edge: K) -> Int {
  edges.sum(held => flow(held, edge))
}

pub proof fn a_twin_undoes_its_edge(held: Edge, edge: Edge) {
  claim flow(twin_of(held), edge) == -flow(held, edge)
  claim flow(blank, edge) == 0
  claim twin_of(twin_of(held)) == held
}

// Fills a place that has no edge. No edge joins a corner to itself, so none is 0.
pub const blank: Edge = 0

pub proof fn an_edge_keeps_its_ends(from: u32, to: u32) {
  claim start_of(edge_between(from, to)) == from and end_of(edge_between(from, to)) == to
  claim twin_of(edge_between(from, to)) == edge_between(to, from)
}

// An edge in half the space, which stripes.stet makes. Its lowest bit is its direction.
pub type ShortEdge = u32

pub trait EdgeKey {
  blank() -> Self
  twin(self) -> Self
  hash(self) -> u32  // It's the same for its twin.
}

// Whether the key can stand for an edge between two different corners.
pub spec fn is_edge<K: EdgeKey + Plain + Equal>(key: K) -> Bool {
  key != K.blank() and key.twin() != K.blank() and key != key.twin()
}

pub proof fn an_edge_joins_two_corners(from: u32, to: u32) {
  claim is_edge(edge_between(from, to)) == (from != to)
}

pub proof fn twins_come_in_pairs<K: EdgeKey + Plain + Equal>(key: K) {
  claim key.twin().twin() == key
  claim key.twin().hash() == key.hash()
}

pub u64 is EdgeKey {
  fn blank() -> u64 { blank }
  fn twin(self) -> u64 { twin_of(self) }

  fn hash(self) -> u32 {
    golden_ratio: u64 = 0x9e37_79b9_7f4a_7c15
    mixed = min(self, twin_of(self)) *% golden_ratio
    u32(((mixed ^ (mixed >> 32)) *% golden_ratio) >> 32)
  }
}

pub u32 is EdgeKey {
  fn blank() -> u32 { 0 }
  fn twin(self) -> u32 { self ^ 1 }

  fn hash(self) -> u32 {
    golden_ratio: u32 = 0x9e37_79b1
    mixed = (self >> 1) *% golden_ratio
    (mixed ^ (mixed >> 15)) *% golden_ratio
  }
}
