// Helpers that let a test write rings as text, such as "0,0 2,0 0,2".
import ./bands { Bands }
import ./edges { Edge, edge_between }
import ./geojson
import ./geometry { Point }
import ./outlines { Outlines, Walker }
import ./point_list { PointList }
import ./sweep { Boundary, Sweep }
import ./zones { FloodMap }

pub fn ring_text(ring: [Point]) -> Text { ring.map(point => "{point.x},{point.y}").join(" ") }

fn read_point(text: Str) -> Point {
  numbers = text.split(',').map(part => part.to_int() else panic("a coordinate is a number"))
  Point { x: numbers[0], y: numbers[1] }
}

// Every corner of every ring gets a number of its own.
pub fn read_rings(rings: [Str]) -> (List<Edge>, PointList) {
  var points = PointList(), edges = List<Edge>()
  for text in rings {
    ring = text.words().map(read_point)
    first = points.size
    for at in 0..ring.size {
      edges.push(edge_between(u32(first + at), u32(first + (at + 1) % ring.size)))
    }

    for point in ring { points.push(point) }
  }

  (edges, points)
}

// Returns the rings' edges and the probes, each of which is written as its two ends.
pub fn read_rings_and_probes(rings: [Str], probes: [Str]) -> (List<Edge>, List<Edge>, PointList) {
  var (edges, points) = read_rings(copy rings + copy probes)
  both_ways = edges.split_off(edges.size - 2 * probes.size)
  (edges, both_ways.chunks(2).map(pair => pair[0]), points)
}

// Sweeps the edges of these rings.
pub fn boundary_of(rings: [Str]) -> (Boundary, PointList) {
  (edges, points) = read_rings(rings)
  var sweep = Sweep([edges], points)
  while sweep.advance(1, points) {}
  (sweep.into_boundary(), points)
}

pub fn trace_outlines(take boundary: Boundary, points: PointList) -> Outlines {
  var walker = Walker(boundary)
  while walker.advance(3, points) {}
  walker.into_outlines()
}

// An outline with its points spelled out.
pub data Outline { shell: Ring, holes: List<Ring>, twice_net_area: i128 }
pub data Ring { points: List<Point>, twice_area: i128 }

pub fn spell_out(outlines: Outlines, points: PointList) -> List<Outline> {
  rings = List.filled_by(outlines.ring_count(), ring => {
    Ring { points: points.at_each(outlines.corners(ring)), twice_area: outlines.twice_area(ring) }
  })

  List.filled_by(outlines.count(), outline => {
    Outline {
      shell: rings[outlines.shell_of(outline)],
      holes: List.filled_by(
        outlines.hole_count(outline),
        at => rings[outlines.hole_of(outline, at)],
      ),
      twice_net_area: outlines.twice_net_area(outline),
    }
  })
}

pub fn outlines_of(rings: [Str]) -> List<Outline> {
  (boundary, points) = boundary_of(rings)
  spell_out(trace_outlines(boundary, points), points)
}

pub fn map_text(bands: Bands, map: FloodMap, piece_points: Size = 1000) -> Text {
  var out = List<u8>()
  geojson.write_map(bands, map, piece_points, piece => out.extend(piece))
  out.utf8_lossy()
}
