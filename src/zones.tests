import ./edges { edge_between }
import ./geometry { Point }
import ./shapes { spell_out }

const triangle_count = 400

// Returns the corners of a row of triangles that don't touch.
fn row_of_triangles() -> PointList {
  var points = PointList()
  for at in 0..triangle_count {
    for (x, y) in [(0, 0), (2, 0), (0, 1)] { points.push(Point { x: 3 * at + x, y }) }
  }

  points
}

fn band_of(triangles: [Int]) -> DissolvedBand {
  edges = triangles.map(at => {
    List.filled_by(3, k => edge_between(u32(3 * at + k), u32(3 * at + (k + 1) % 3)))
  })

  DissolvedBand { edges, cells: Totals { cell_count: edges.size, twice_area: 2 * edges.size } }
}

fn first_triangles(count: Size) -> List<Int> { List.filled_by(count, at => at) }

test "bands that take turns come back whole and in order" {
  counts = [3, triangle_count, 0, 250]
  bands = counts.map(count => band_of(first_triangles(count)))
  map = trace_zones(bands, row_of_triangles(), turn_size: each(1, 100, 10_000))
  for band, zone in map.zones {
    lefts = spell_out(zone.outlines, map.points).map(outline => Int(outline.shell.points[0].x) / 3)
    expect lefts == first_triangles(counts[band])
  }
}

test "the first band's overlap is reported, even if another's is found sooner" {
  bands: List<DissolvedBand> = [band_of([7, 7]), band_of(first_triangles(100) + [0])]
  expect trace_zones(bands, row_of_triangles()) fails Overlap { near: Point { x: 21, y: 0 } }
}
