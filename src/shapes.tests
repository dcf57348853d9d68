// Helpers that let a test write rings as text, such as "0,0 2,0 0,2".
import ./edge_table { Edge, edge_between }
import ./geometry { Point }
import ./outlines { Outline, trace_outlines }
import ./point_list { PointList }
import ./sweep { Boundary }

pub fn ring_text(ring: [Point]) -> Text { ring.map(point => "{point.x},{point.y}").join(" ") }

fn read_point(text: Str) -> Point {
  numbers = text.split(',').map(part => part.to_int() else panic("a coordinate is a number"))
  Point { x: numbers[0], y: numbers[1] }
}

// Sweeps the edges of these rings. Every corner of every ring gets a number of its own.
pub fn boundary_of(rings: [Str]) -> (Boundary, PointList) {
  var corners = PointList(), edges = List<Edge>()
  for text in rings {
    ring = text.words().map(read_point)
    first = corners.size
    for at in 0..ring.size {
      edges.push(edge_between(u32(first + at), u32(first + (at + 1) % ring.size)))
    }

    for point in ring { corners.push(point) }
  }

  (sweep.join_edges([edges], corners), corners)
}

pub fn outlines_of(rings: [Str]) -> List<Outline> {
  (boundary, corners) = boundary_of(rings)
  trace_outlines(boundary, corners)
}
