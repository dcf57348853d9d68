// Cancels the edges whose twins come soon after them, as most do, before they reach a shared table.
//
// The cells are taken a group at a time, in several passes, so that most of the work is in vectors.
part proofs/nearby_twins

import ./edges {
  Edge, a_twin_undoes_its_edge, an_edge_joins_two_corners, is_edge, an_edge_keeps_its_ends, blank,
  edge_between, flow, net, twin_of,
}
import ./geometry { max_coordinate, turn }
import ./lanes { mask_of }
import ./point_list { Place, PointList }
import ./triangles { counterclockwise }
import ./zones { Totals }

// A cell's three corners. The fourth number only pads it to the size of a vector.
pub type Indexes = [u32; 4]

pub const group_size = 128

// The recent edges fit in a core's fastest cache. An edge and its twin have the same slot.
const slot_bits = 11
const slot_count = 1 << slot_bits
type Slot = u64 where it < slot_count

// These have a column for each of a cell's corners or sides.
type Places = [[Place; group_size]; 3]
type Edges = [[Edge; group_size]; 3]
type Slots = [[Slot; group_size]; 3]

// Positive for each cell that runs counterclockwise, and 0 for one with no area.
type Turns = [Int; group_size]

// Twice a cell's area, which is negative if its corners run clockwise.
pub spec fn turn_of(cell: Indexes, points: PointList) -> Int {
  turn(points.point(cell[0]), points.point(cell[1]), points.point(cell[2]))
}

// Whether these are the cells' exact area, and the number of them that have any.
pub spec fn add_up_to(totals: Totals, cells: [Indexes], points: PointList) -> Bool {
  totals.twice_area == cells.sum(cell => turn_of(cell, points).abs())
    and totals.cell_count == cells.count(cell => turn_of(cell, points) != 0)
}

// One of a cell's sides, with the cell on its left, or a blank if the cell has no area.
spec fn side_of(cell: Indexes, direction: Int, side: Int) -> Edge {
  require 0 <= side < 3

  (from, to) = (cell[side], cell[(side + 1) % 3])
  if direction > 0 {
    edge_between(from, to)
  } else if direction < 0 {
    edge_between(to, from)
  } else {
    blank
  }
}

// How many more of the cells have this edge as a side than have its twin.
pub spec fn net_sides(cells: [Indexes], points: PointList, edge: Edge) -> Int {
  cells.sum(cell => cell_flow(cell, turn_of(cell, points), edge))
}

spec fn cell_flow(cell: Indexes, direction: Int, edge: Edge) -> Int {
  flow(side_of(cell, direction, 0), edge)
    + flow(side_of(cell, direction, 1), edge)
    + flow(side_of(cell, direction, 2), edge)
}

// Puts the edges of one band's cells in `survivors`, less some pairs of twins. It also returns how
// many edges those are.
pub fn cancel_nearby_twins(
  cells: [Indexes],
  points: PointList,
  edit survivors: [Edge],
) -> (Totals, Size) {
  require cells.size % group_size == 0, survivors.size >= 3 * cells.size + 8
  claim add_up_to(result.0, cells, points)
  claim result.1 <= survivors.size and every edge in survivors[..result.1] { is_edge(edge) }
  claim every edge: Edge {
    net(survivors[..result.1], edge) == net_sides(cells, points, edge)
  }

  var places: Places = [[[0; 2]; group_size]; 3], turns: Turns = [0; group_size]
  var edges: Edges = [[blank; group_size]; 3]
  var taken = copy edges
  var slots: Slots = [[0; group_size]; 3]
  var recent = [blank; slot_count], totals = Totals {}, count: Size = 0
  proof blanks_count_for_nothing(recent)
  var start: Size = 0
  while start < cells.size {
    invariant start <= cells.size and start % group_size == 0 and count <= survivors.size
    invariant add_up_to(totals, cells[..start], points)
    invariant every edge: Edge {
      net(survivors[..count], edge) + net(recent, edge) == net_sides(cells[..start], points, edge)
    }

    group = cells[start..start + group_size]
    prefetch_corners(cells[start + group_size..].first_items(group_size), points)
    totals.add(measure(group, points, edit places, edit turns))
    list_sides(group, turns, edit edges, edit slots)
    prove every edge: Edge {
      net(edges[0], edge) + net(edges[1], edge) + net(edges[2], edge)
        == net_sides(group, points, edge)
    } by {
      columns_hold_the_sides(edges, group, turns, points, edge, group_size)
    }

    prove every side in 0..3 {
      every at in 0..group_size { edges[side][at] == blank or is_edge(edges[side][at]) }
    } by {
      sides_join_two_corners(group[at], turns[at], side, points)
    }

    swap_with_recent(edges, slots, edit recent, edit taken)
    for side in 0..3 {
      count = keep_survivors(taken[side], edges[side], edit survivors, count)
    }

    start += group_size
  }

  (totals, keep_survivors(recent, no_takers, edit survivors, count))
}

const no_takers = [blank; slot_count]

// Neighbors share most of their blocks of corners, so a sample of the cells is enough.
fn prefetch_corners(cells: [Indexes], points: PointList) {
  for at in 0..cells.size by 4 {
    for k in 0..3 { points.prefetch(cells[at][k]) }
  }
}

// Whether each turn says which way its cell runs.
spec fn are_directions(turns: Turns, cells: [Indexes], points: PointList) -> Bool {
  cells.size <= group_size
    and every at, cell in cells { turns[at].sign() == turn_of(cell, points).sign() }
}

inline fn measure(
  group: [Indexes],
  points: PointList,
  edit places: Places,
  edit turns: Turns,
) -> Totals {
  require group.size == group_size
  claim add_up_to(result, group, points) and are_directions(turns, group, points)

  fetch_places(group, points, edit places)
  totals =
    measure_small_cells(places, edit turns) else return measure_cells(group, points, edit turns)
  prove every at in 0..group_size { turns[at] == turn_of(group[at], points) }

  totals
}

spec fn is_place_of(place: Place, corner: u32, points: PointList) -> Bool {
  place[0] > max_coordinate
    or (place[0] == points.point(corner).x and place[1] == points.point(corner).y)
}

simd fn fetch_places(group: [Indexes], points: PointList, edit places: Places) {
  require group.size == group_size
  claim every at in 0..group_size {
    every k in 0..3 { is_place_of(places[k][at], group[at][k], points) }
  }

  for at in 0..group_size {
    for k in 0..3 { places[k][at] = points.packed_place(group[at][k]) }
  }
}

// A group's areas add up in an Int if no side is longer than this in x or y.
const small = 1 << 26
type SmallLength = Int where -small <= it <= small

// Whether a cell's corners were all packed, and this is twice the signed area between them.
spec fn is_measured(places: Places, at: Int, area: Int) -> Bool {
  opaque

  require 0 <= at < group_size

  (a, b, c) = (places[0][at], places[1][at], places[2][at])
  max(a[0], max(b[0], c[0])) <= max_coordinate
    and area == (b[0] - a[0]) * (c[1] - a[1]) - (b[1] - a[1]) * (c[0] - a[0])
}

// Returns none if a cell isn't small, or one of its corners wasn't packed.
simd fn measure_small_cells(places: Places, edit turns: Turns) -> Totals? {
  claim if result is some(totals) {
    (every at in 0..group_size { is_measured(places, at, turns[at]) })
      and totals.twice_area == turns.sum(area => area.abs())
      and totals.cell_count == turns.count(area => area != 0)
  }

  var twice_areas = [0; 8], cell_count = 0, start = 0
  while start + 8 <= group_size {
    invariant 0 <= start <= group_size and start % 8 == 0
    invariant twice_areas.sum() == turns[..start].sum(area => area.abs())
    invariant cell_count == turns[..start].count(area => area != 0)

    var xs = [[0; 8]; 3], ys = [[0; 8]; 3], is_unusual = [0; 8]
    for corner in 0..3 {
      var row = [0; 16]
      for k in 0..16 { row[k] = places[corner][start + k / 2][k % 2] }
      for k in 0..8 { xs[corner][k] = row[2 * k] }
      for k in 0..8 { ys[corner][k] = row[2 * k + 1] }
      for k in 0..8 {
        width = max((xs[corner][k] - xs[0][k]).abs(), (ys[corner][k] - ys[0][k]).abs())
        is_unusual[k] |= Int((width > small) | (xs[corner][k] > max_coordinate))
      }
    }

    if mask_of<8>(k => is_unusual[k] != 0) != 0 { return none }

    prove every corner in 0..3 {
      every k in 0..8 {
        xs[corner][k] == places[corner][start + k][0]
          and ys[corner][k] == places[corner][start + k][1]
          and xs[corner][k] <= max_coordinate
      }
    }

    var areas = [0; 8]
    for k in 0..8 {
      areas[k] = cross_product(
        xs[1][k] - xs[0][k],
        ys[1][k] - ys[0][k],
        xs[2][k] - xs[0][k],
        ys[2][k] - ys[0][k],
      )
    }

    prove every k in 0..8 { is_measured(places, start + k, areas[k]) }
    spec earlier = turns[..start]
    for k in 0..8 { turns[start + k] = areas[k] }
    prove turns[..start + 8] == earlier + areas

    cell_count += add_areas(areas, edit twice_areas)
    start += 8
  }

  Totals { cell_count, twice_area: twice_areas.sum() }
}

// Returns how many of them aren't 0.
inline fn add_areas(areas: [Int; 8], edit sums: [Int; 8]) -> Int {
  claim sums.sum() == (old sums).sum() + areas.sum(area => area.abs())
  claim result == areas.count(area => area != 0)

  for k in 0..8 { sums[k] += areas[k].abs() }
  mask_of<8>(k => areas[k] != 0).count_ones()
}

inline fn cross_product(bx: SmallLength, by: SmallLength, cx: SmallLength, cy: SmallLength) -> Int {
  bx * cy - by * cx
}

fn measure_cells(group: [Indexes], points: PointList, edit turns: Turns) -> Totals {
  require group.size == group_size
  claim add_up_to(result, group, points) and are_directions(turns, group, points)

  var totals = Totals {}
  for at, [a, b, c, _] in group {
    invariant add_up_to(totals, group[..at], points) and are_directions(turns, group[..at], points)

    turns[at] = 0
    turned = counterclockwise(a, b, c, [points.at(a), points.at(b), points.at(c)]) else continue
    turns[at] = if turned.b == b { 1 } else { -1 }
    totals.add(Totals { cell_count: 1, twice_area: turned.twice_area })
  }

  totals
}

// Each edge gets its cell on the left. A cell with no area gets blanks.
simd fn list_sides(group: [Indexes], turns: Turns, edit edges: Edges, edit slots: Slots) {
  require group.size == group_size
  claim every side in 0..3 {
    every at in 0..group_size { edges[side][at] == side_of(group[at], turns[at], side) }
  }

  var start = 0
  while start + 8 <= group_size {
    invariant 0 <= start <= group_size and start % 8 == 0
    invariant every side in 0..3 {
      every at in 0..start { edges[side][at] == side_of(group[at], turns[at], side) }
    }

    var row = [u32(0); 32], corners = [[u32(0); 8]; 3], direction = [0; 8]
    for k in 0..32 { row[k] = group[start + k / 4][k % 4] }
    for k in 0..8 { direction[k] = turns[start + k] }
    for side in 0..3 {
      for k in 0..8 { corners[side][k] = row[4 * k + side] }
    }

    prove every side in 0..3 {
      every k in 0..8 { corners[side][k] == group[start + k][side] }
    }

    for side in 0..3 {
      (from, to) = (corners[side], corners[(side + 1) % 3])
      var listed = [blank; 8]
      for k in 0..8 { listed[k] = edge_between(from[k], to[k]) }
      for k in 0..8 { slots[side][start + k] = slot_of(listed[k]) }
      for k in 0..8 {
        listed[k] = if direction[k] < 0 { twin_of(listed[k]) } else { listed[k] }
      }

      prove every k in 0..8 {
        direction[k] == 0 or listed[k] == side_of(group[start + k], turns[start + k], side)
      } by {
        an_edge_keeps_its_ends(from[k], to[k])
      }

      for k in 0..8 {
        edges[side][start + k] = if direction[k] == 0 { blank } else { listed[k] }
      }
    }

    start += 8
  }
}

// The halves of the factor are the fractions that spread a grid of pairs most evenly. With the
// golden ratio's bits, neighboring edges evict each other.
inline fn slot_of(edge: Edge) -> Slot {
  factor: u64 = 0xc13f_a9a9_91e1_0da5
  (min(edge, twin_of(edge)) *% factor) >> (64 - slot_bits)
}

// Each edge takes out whatever is in its slot, and stays there unless that's its twin.
simd fn swap_with_recent(
  edges: Edges,
  slots: Slots,
  edit recent: [Edge; slot_count],
  edit taken: Edges,
) {
  proved require are_edges_or_blank(recent), every side in 0..3 { are_edges_or_blank(edges[side]) }
  claim are_edges_or_blank(recent) and every side in 0..3 { are_edges_or_blank(taken[side]) }
  claim every edge: Edge {
    is_balanced(old recent, edges, recent, taken, group_size, edge)
  }

  var at = 0
  while at < group_size {
    invariant every side in 0..3 {
      every i in 0..at { taken[side][i] == blank or is_edge(taken[side][i]) }
    }

    spec earlier = taken
    for side in 0..3 {
      taken[side][at] = swap_one(edges[side][at], slots[side][at], edit recent)
    }

    // In each column, what the earlier cells took out is as it was.
    prove every edge: Edge { is_balanced(old recent, edges, recent, taken, at + 1, edge) } by {
      later_edges_do_not_count(earlier[0], taken[0], edges[0], at, edge)
      later_edges_do_not_count(earlier[1], taken[1], edges[1], at, edge)
      later_edges_do_not_count(earlier[2], taken[2], edges[2], at, edge)
    }

    at += 1
  }
}

inline fn swap_one(taker: Edge, slot: Slot, edit recent: [Edge; slot_count]) -> Edge {
  proved require are_edges_or_blank(recent), taker == blank or is_edge(taker)
  claim are_edges_or_blank(recent) and (result == blank or is_edge(result))
  claim every edge: Edge {
    net(recent, edge) + (if result == twin_of(taker) { 0 } else { flow(result, edge) })
      == net(old recent, edge) + flow(taker, edge)
  } by {
    a_twin_undoes_its_edge(taker, edge)
  }

  held = recent[slot]
  recent[slot] = if held == twin_of(taker) { blank } else { taker }
  held
}

// For each mask, the lanes that are set in it come first.
type LaneTable = List<[u8; 8]>
  where it.size == 256 and every mask in 0..256 { lists_lanes(it[mask], u16(mask)) }

fn lists_lanes(lanes: [u8; 8], mask: u16) -> Bool {
  every k in 0..8 { (mask >> k) & 1 == 0 or lanes.get(rank(mask, k)) == u8(k) }
}

const set_lanes: LaneTable = List.filled_by(256, mask => {
  var lanes = [u8(0); 8], count = 0
  for k in 0..8 {
    lanes[count] = u8(k)
    count += (mask >> k) & 1
  }

  lanes
})

// How many of the lanes before this one are set.
fn rank(mask: u16, lane: Lane) -> Int { (mask & ((u16(1) << lane) - 1)).count_ones() }
type Lane = Int where 0 <= it <= 8

// Adds each edge that was taken out, unless it's blank or the twin of the one that took it.
simd fn keep_survivors(taken: [Edge], takers: [Edge], edit survivors: [Edge], from: Size) -> Size {
  require takers.size == taken.size
  proved require taken.size % 8 == 0, from <= survivors.size
  proved require are_edges_or_blank(taken), every edge in survivors[..from] { is_edge(edge) }
  claim result <= survivors.size and every edge in survivors[..result] { is_edge(edge) }
  claim every edge: Edge {
    net(survivors[..result], edge)
      == net((old survivors)[..from], edge) + net_kept(taken, takers, taken.size, edge)
  }

  var count = from, start: Size = 0
  while start + 8 <= taken.size {
    invariant start <= taken.size and start % 8 == 0 and count <= survivors.size
    invariant every edge: Edge {
      net(survivors[..count], edge)
        == net((old survivors)[..from], edge) + net_kept(taken, takers, start, edge)
    }

    var row = [blank; 8], twins = [blank; 8]
    for k in 0..8 { row[k] = taken[start + k] }
    for k in 0..8 { twins[k] = twin_of(takers[start + k]) }
    mask = mask_of<8>(k => (row[k] != blank) & (row[k] != twins[k]))
    kept = pack_lanes(row, mask)
    prove every edge: Edge {
      net_kept(taken, takers, start + 8, edge)
        == net_kept(taken, takers, start, edge) + net(kept[..mask.count_ones()], edge)
    } by {
      kept_lanes_add_up(taken, takers, start, mask, kept, 8, edge)
    }

    proof kept_lanes_are_edges(row, mask, kept, 8)
    spec earlier = survivors[..count]
    edit out = survivors[count..count + 8]
    for k in 0..8 { out[k] = kept[k] }
    prove survivors[..count + mask.count_ones()] == earlier + kept[..mask.count_ones()]
    count += mask.count_ones()
    start += 8
  }

  count
}

// Moves the lanes that are set in the mask to the front.
inline fn pack_lanes(row: [Edge; 8], mask: u16) -> [Edge; 8] {
  proved require mask < 256
  claim every k in 0..8 {
    if has_bit(mask, k) { result.get(rank(mask, k)) == row[k] }
  }

  lanes = set_lanes[mask]
  prove lists_lanes(lanes, mask)

  var kept = [blank; 8]
  for k in 0..8 { kept[k] = row[Int(lanes[k]) % 8] }
  kept
}
