import ./edges { edge_between }
import ./geometry { Point }
import ./shapes { spell_out }

const triangle_count = 700

// Returns the corners of a row of triangles that don't touch.
fn row_of_triangles() -> PointList {
  var points = PointList()
  for at in 0..triangle_count {
    for (x, y) in [(0, 0), (2, 0), (0, 1)] { points.push(Point { x: 3 * at + x, y }) }
  }

  points
}

fn band_of(triangles: [Int]) -> DissolvedBand {
  edges = triangles.map(at => {
    List.filled_by(3, k => edge_between(u32(3 * at + k), u32(3 * at + (k + 1) % 3)))
  })

  DissolvedBand { edges, cells: Totals { cell_count: edges.size, twice_area: 2 * edges.size } }
}

fn triangles_from(first: Size, count: Size) -> List<Int> { List.filled_by(count, at => first + at) }

test "bands that take turns come back whole and in order" {
  triangles =
    [(0, 3), (3, 400), (403, 0), (403, 250)].map(((first, count)) => triangles_from(first, count))
  bands = triangles.map(own => band_of(own))
  map = trace_zones(bands, row_of_triangles(), turn_size: each(1, 100, 10_000))
  expect map.zones.size == triangles.size
  for band, zone in map.zones {
    lefts = spell_out(zone.outlines, map.points).map(outline => Int(outline.shell.points[0].x) / 3)
    expect lefts == triangles[band]
  }
}

test "the first band's overlap is reported, even if another's is found sooner" {
  bands: List<DissolvedBand> = [band_of([7, 7]), band_of(triangles_from(0, 100) + [0])]
  expect trace_zones(bands, row_of_triangles()) fails Overlap {
    near: Point { x: 21, y: 0 },
    is_between_bands: false,
  }
}

test "an overlap between bands is found, even if their twins aren't in matching lists" {
  bands: List<DissolvedBand> = [band_of([3, 7]), band_of([]), band_of([7, 9])]
  expect trace_zones(bands, row_of_triangles()) fails Overlap {
    near: Point { x: 21, y: 0 },
    is_between_bands: true,
  }
}
