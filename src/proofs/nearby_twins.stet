// Why canceling nearby twins leaves the net count of every edge as it was.
part of nearby_twins

// What's left, in `net`'s terms, of the first edges that were taken out. One that was taken out by
// its twin is gone.
spec fn net_kept(taken: [Edge], takers: [Edge], count: Int, edge: Edge) -> Int {
  require 0 <= count <= taken.size, count <= takers.size

  if count == 0 { return 0 }
  (held, taker) = (taken[count - 1], takers[count - 1])
  net_kept(taken, takers, count - 1, edge)
    + if held == twin_of(taker) { 0 } else { flow(held, edge) }
}

// Whether what was recent before, and what the first cells brought, is now recent or was kept.
spec fn is_balanced(
  before: [Edge],
  edges: Edges,
  after: [Edge],
  taken: Edges,
  count: Int,
  edge: Edge,
) -> Bool {
  require 0 <= count <= group_size

  brought =
    net(edges[0][..count], edge) + net(edges[1][..count], edge) + net(edges[2][..count], edge)
  kept = net_kept(taken[0], edges[0], count, edge)
    + net_kept(taken[1], edges[1], count, edge)
    + net_kept(taken[2], edges[2], count, edge)
  net(before, edge) + brought == net(after, edge) + kept
}

proof fn ranks_count_up(mask: u16, k: Int) {
  require mask < 256, 0 <= k < 8
  claim rank(mask, k + 1) == rank(mask, k) + Int(has_bit(mask, k)) by bits
  claim rank(mask, 0) == 0 and rank(mask, 8) == mask.count_ones() by bits
  claim rank(mask, k) <= k by bits
}

proof fn kept_lanes_add_up(
  taken: [Edge],
  takers: [Edge],
  start: Int,
  mask: u16,
  kept: [Edge; 8],
  lanes: Int,
  edge: Edge,
) {
  require 0 <= start,
    start + 8 <= taken.size,
    takers.size == taken.size,
    mask < 256,
    0 <= lanes <= 8
  require every k in 0..8 {
    has_bit(mask, k)
      == (taken[start + k] != blank and taken[start + k] != twin_of(takers[start + k]))
  }

  require every k in 0..8 {
    if has_bit(mask, k) { kept.get(rank(mask, k)) == taken[start + k] }
  }

  decreases lanes
  claim rank(mask, lanes) <= lanes and rank(mask, 8) == mask.count_ones()
  claim net_kept(taken, takers, start + lanes, edge)
    == net_kept(taken, takers, start, edge) + net(kept[..rank(mask, lanes)], edge)

  ranks_count_up(mask, max(lanes - 1, 0))
  a_twin_undoes_its_edge(blank, edge)
  if lanes > 0 {
    kept_lanes_add_up(taken, takers, start, mask, kept, lanes - 1, edge)
  }
}

proof fn later_edges_do_not_count(a: [Edge], b: [Edge], takers: [Edge], count: Int, edge: Edge) {
  require 0 <= count <= a.size,
    count <= b.size,
    count <= takers.size,
    every i in 0..count { a[i] == b[i] }
  claim net_kept(a, takers, count, edge) == net_kept(b, takers, count, edge)
}

proof fn blanks_count_for_nothing(edges: [Edge]) {
  require every held in edges { held == blank }
  claim every edge: Edge { net(edges, edge) == 0 }
}

proof fn columns_hold_the_sides(
  edges: Edges,
  group: [Indexes],
  turns: Turns,
  points: PointList,
  edge: Edge,
  count: Int,
) {
  require group.size == group_size, 0 <= count <= group_size, are_directions(turns, group, points)
  require every side in 0..3 {
    every at in 0..group_size { edges[side][at] == side_of(group[at], turns[at], side) }
  }

  decreases count
  claim net(edges[0][..count], edge) + net(edges[1][..count], edge) + net(edges[2][..count], edge)
    == net_sides(group[..count], points, edge)

  if count > 0 {
    columns_hold_the_sides(edges, group, turns, points, edge, count - 1)
  }
}

spec fn are_edges_or_blank(edges: [Edge]) -> Bool {
  every edge in edges { edge == blank or is_edge(edge) }
}

proof fn sides_join_two_corners(cell: Indexes, direction: Int, side: Int, points: PointList) {
  require 0 <= side < 3, direction.sign() == turn_of(cell, points).sign()
  claim direction == 0 or is_edge(side_of(cell, direction, side))

  (from, to) = (cell[side], cell[(side + 1) % 3])
  prove direction == 0 or from != to
}

proof fn kept_lanes_are_edges(row: [Edge; 8], mask: u16, kept: [Edge; 8], lanes: Int) {
  require mask < 256, 0 <= lanes <= 8
  require every k in 0..8 {
    if has_bit(mask, k) { is_edge(row[k]) and kept.get(rank(mask, k)) == row[k] }
  }

  decreases lanes
  claim rank(mask, lanes) <= lanes and rank(mask, 8) == mask.count_ones()
  claim every at in 0..rank(mask, lanes) { is_edge(kept[at]) }

  if lanes > 0 { kept_lanes_are_edges(row, mask, kept, lanes - 1) }
}
