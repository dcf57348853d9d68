import arrays
import random
import ./geometry { Point }

// Returns how many more times each edge runs from its lesser corner than toward it.
fn net_edges(edges: [Edge]) -> Map<(u32, u32), Int> {
  var net = Map<(u32, u32), Int>()
  for edge in edges {
    (from, to) = (edge.from(), edge.to())
    net.get_or_insert((min(from, to), max(from, to)), 0) += if from < to { 1 } else { -1 }
  }

  net.retain((_, count) => count != 0)
  net
}

test "only twins are dropped, even from cells that overlap" (seed: u64, cell_count: u8) {
  var rng = random.new(seed), points = PointList(), edges = List<Edge>(), expected = Totals {}
  corner_count = 3 + rng.below(40)
  for _ in 0..corner_count { points.push(Point { x: rng.below(9), y: rng.below(9) }) }
  cells = List.filled_by(cell_count, _ => arrays.map([0; 4], _ => u32(rng.below(corner_count))))
  for [a, b, c, _] in cells {
    turned = counterclockwise(a, b, c, [points.at(a), points.at(b), points.at(c)]) else continue
    edges.extend([Edge(turned.a, turned.b), Edge(turned.b, turned.c), Edge(turned.c, turned.a)])
    expected.add(Totals { cell_count: 1, twice_area: turned.twice_area })
  }

  var survivors = List.filled(3 * cells.size + 1, Edge.blank())
  (totals, count) = cancel_nearby_twins(cells, points, edit survivors)
  expect totals == expected
  expect net_edges(survivors[..count]) == net_edges(edges)
}

test "the edges inside a strip don't survive" {
  var points = PointList(), cells = List<Indexes>()
  for at in 0..102 { points.push(Point { x: at / 2, y: at % 2 }) }
  for at in 0..100 { cells.push([u32(at), u32(at + 1), u32(at + 2), 0]) }
  var survivors = List.filled(301, Edge.blank())
  expect cancel_nearby_twins(cells, points, edit survivors).1 == 102
}
