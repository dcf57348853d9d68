import ./shapes { boundary_of, ring_text }

// Returns the closed walks that the links form.
fn walks(rings: [Str]) -> List<Text> {
  (boundary, points) = boundary_of(rings)
  var seen = Set<u32>(), found = List<Text>()
  for first in 0..boundary.starts.size {
    var link = u32(first), walk = List<Point>()
    while not seen.has(link) {
      seen.add(link)
      walk.push(points.at(boundary.corners[boundary.starts[link]]))
      link = boundary.next_links[link]
    }

    if not walk.is_empty() { found.push(ring_text(walk)) }
  }

  found
}

test "cells that touch at a corner aren't joined" {
  expect walks(["0,0 2,1 0,2", "4,0 4,2 2,1"]) == ["0,0 2,1 0,2", "2,1 4,0 4,2"]
}

test "a corner that touches the middle of an edge cuts it, but isn't joined to it" {
  expect walks(["0,0 2,1 0,2", "2,0 4,1 2,2"]) == ["0,0 2,1 0,2", "2,0 4,1 2,2 2,1"]
}

test "an edge cancels against one with other numbers for the same places" {
  expect walks(["0,0 2,0 2,2", "0,0 2,2 0,2"]) == ["0,0 2,0 2,2 0,2"]
}

test "a long edge cancels against two short ones" {
  expect walks(["0,2 2,0 2,4", "2,0 4,2 2,2", "2,2 4,2 2,4"]) == ["0,2 2,0 4,2 2,4"]
}

test "of two staggered edges, only the shared part cancels" {
  expect walks(["0,0 4,0 2,2", "2,0 4,-2 6,0"]) == ["0,0 2,0 4,-2 6,0 4,0 2,2"]
}

test "overlapping cells are refused" {
  same = "0,0 9,0 0,9"
  inside = "1,1 2,1 1,2"
  inside_at_a_corner = "0,0 2,1 1,2"
  crossing = "-1,4 4,-1 6,6"
  other = each(same, inside, inside_at_a_corner, crossing)
  expect walks(["0,0 9,0 0,9", other]) fails Overlap { .. }
}

test "a point is found far from any edge that ends at its height" {
  // Long slivers climb steeply side by side, and small cells lie in the gaps between them.
  var rings = List<Text>()
  for step in 0..60 {
    y = 1000 * (step * 37 % 60)
    rings.push("{step},{y + 100 * step} 1000,{y + 100_000} 1000,{y + 100_010}")
    (x, gap) = (400 + step, y + 100 * (400 + step) + 300)
    rings.push("{x},{gap} {x + 1},{gap + 100} {x},{gap + 1}")
  }

  expect walks(rings.map(ring => ring[..])).sorted() == rings.sorted()
}

test "points that differ only in their last bits are visited in order, across the whole range" {
  far = geometry.max_coordinate
  rings: List<Text> = [
    "{-far},{-far} {1 - far},{-far} {-far},{1 - far}",
    "{-far},3 {1 - far},2 {1 - far},3",
    "{1 - far},1 {far},{far} {2 - far},3",
  ]
  expect walks(rings.reversed().map(ring => ring[..])) == rings
}
