import random
import ./edges { end_of, start_of }
import ./geometry { Point }

// Returns how many more times each edge runs from its lesser corner than toward it.
fn net_edges(edges: [Edge]) -> Map<(u32, u32), Int> {
  var net = Map<(u32, u32), Int>()
  for edge in edges {
    (from, to) = (start_of(edge), end_of(edge))
    net.get_or_insert((min(from, to), max(from, to)), 0) += if from < to { 1 } else { -1 }
  }

  net.retain((_, count) => count != 0)
  net
}

test "only twins are dropped, even from cells that overlap" (seed: u64) {
  var rng = random.new(seed), points = PointList(), edges = List<Edge>(), expected = Totals {}

  // The corners may be packed or not, and the cells small or not.
  corner_count = [3 + rng.below(40), 16, 48][rng.below(3)]
  step = [1, 8000, small / 7, small / 3, max_coordinate / 8][rng.below(5)]
  for block in 0..corner_count.ceil_div(16) {
    (x, y) = (step * rng.below(8), step * rng.below(8))
    spread = if block == 0 and rng.below(4) == 0 { step } else { 9 }
    for _ in 0..16 {
      points.push(Point { x: x + rng.below(spread), y: y - rng.below(spread) })
    }
  }

  var cells = List.filled(2 * group_size, [u32(0); 4])
  for edit cell in cells {
    for k in 0..4 { cell[k] = u32(rng.below(corner_count)) }
  }

  for [a, b, c, _] in cells {
    turned = counterclockwise(a, b, c, [points.at(a), points.at(b), points.at(c)]) else continue
    edges.extend([
      edge_between(turned.a, turned.b),
      edge_between(turned.b, turned.c),
      edge_between(turned.c, turned.a),
    ])
    expected.add(Totals { cell_count: 1, twice_area: turned.twice_area })
  }

  var survivors = List.filled(3 * cells.size + 8, blank)
  (totals, count) = cancel_nearby_twins(cells, points, edit survivors)
  expect totals == expected
  expect net_edges(survivors[..count]) == net_edges(edges)
}

test "the edges inside a strip don't survive" {
  var points = PointList(), cells = List<Indexes>()
  for at in 0..2 * group_size { points.push(Point { x: at / 2, y: at % 2 }) }
  for at in 0..group_size { cells.push([u32(at), u32(at + 1), u32(at + 2), 0]) }
  var survivors = List.filled(3 * group_size + 8, blank)
  expect cancel_nearby_twins(cells, points, edit survivors).1 == group_size + 2
}

test "the vector code measures ordinary cells itself" {
  var points = PointList()
  for at in 0..16 {
    points.push(Point { x: 412_000_000 + 2000 * (at / 2), y: -2000 * (at % 2) })
  }

  cells: List<Indexes> =
    List.filled_by(group_size, at => [u32(at % 14), u32(at % 14 + 1), u32(at % 14 + 2), 0])
  var places: Places = [[[0; 2]; group_size]; 3], turns: Turns = [0; group_size]
  fetch_places(cells, points, edit places)
  expect measure_small_cells(places, edit turns)
    == Totals { cell_count: group_size, twice_area: 4_000_000 * group_size }
}
