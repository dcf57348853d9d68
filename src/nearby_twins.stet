// Cancels the edges whose twins come soon after them, as most do, before they reach a shared table.
import ./edge_table { Edge }
import ./point_list { PointList }
import ./triangles { counterclockwise }
import ./zones { Totals }

// A cell's three corners. The fourth number only pads it to the size of a vector.
pub type Indexes = [u32; 4]

// The recent edges fit in a core's fastest cache. An edge and its twin have the same slot.
const slot_bits = 11
const slot_count = 1 << slot_bits
type Slot = Int where 0 <= it < slot_count

// How many cells ahead the corners are fetched from memory.
const lookahead = 64

// Puts the edges of one band's cells in `survivors`, less some pairs of twins. It also returns how
// many edges those are.
pub simd fn cancel_nearby_twins(
  cells: [Indexes],
  points: PointList,
  edit survivors: [Edge],
) -> (Totals, Size) {
  require survivors.size > 3 * cells.size

  var recent = [Edge.blank(); slot_count], count: Size = 0, totals = Totals {}
  for at, cell in cells {
    if cells.get(at + lookahead) is some(later) {
      points.prefetch(later[0])
      points.prefetch(later[2])
    }

    places = [points.at(cell[0]), points.at(cell[1]), points.at(cell[2])]
    turned = counterclockwise(cell[0], cell[1], cell[2], places) else continue
    totals.add(Totals { cell_count: 1, twice_area: turned.twice_area })
    pass_edge(turned.a, turned.b, edit recent, edit survivors, edit count)
    pass_edge(turned.b, turned.c, edit recent, edit survivors, edit count)
    pass_edge(turned.c, turned.a, edit recent, edit survivors, edit count)
  }

  for edge in recent {
    survivors[count] = edge
    count += Int(edge != Edge.blank())
  }

  (totals, count)
}

// An edge deletes its twin, or else takes its slot, and the edge that was there survives.
inline fn pass_edge(
  from: u32,
  to: u32,
  edit recent: [Edge; slot_count],
  edit survivors: [Edge],
  edit count: Size,
) {
  slot = slot_of(from, to)
  held = recent[slot]
  is_twin = held == Edge(to, from)
  recent[slot] = if is_twin { Edge.blank() } else { Edge(from, to) }
  survivors[count] = held
  count += Int(not is_twin) & Int(held != Edge.blank())
}

inline fn slot_of(from: u32, to: u32) -> Slot {
  golden_ratio: u32 = 0x9e37_79b1
  Int(((from *% golden_ratio) ^ (to *% golden_ratio)) >> (32 - slot_bits))
}
