import ./shapes { read_rings, read_rings_and_probes, ring_text }

// Returns the shell of each outline that's in a hole, and that hole.
fn ponds(rings: [Str]) -> List<(Text, Text)> {
  (edges, points) = read_rings(rings)
  Nesting { outlines, holes_around, .. } = Nesting(edges, points)
  var found = List<(Text, Text)>()
  for outline, around in holes_around {
    hole = around else continue
    found.push(
      (
        ring_text(points.at_each(outlines.corners(outlines.shell_of(outline)))),
        ring_text(points.at_each(outlines.corners(hole))),
      )
    )
  }

  found
}

const lake = "0,0 20,0 20,20 0,20"
const island = "2,2 2,18 18,18 18,2"

test "an outline above another, or in its bay, isn't a pond" {
  expect ponds([]).is_empty()
  expect ponds([lake, island, "5,21 7,21 5,23"]).is_empty()
  expect ponds(["0,0 9,0 1,1 1,8 9,9 0,9", "3,3 5,3 3,5"]).is_empty()
}

test "ponds that lie above each other are in the same hole" {
  (low, high) = ("4,4 9,4 4,6", "5,8 7,8 5,9")
  expect ponds([high, lake, low, island]) == [(low, island), (high, island)]
}

test "a pond is in the smallest hole around it" {
  (pond, islet) = ("4,4 16,4 16,13 4,13", "6,6 6,11 14,11 14,6")
  (puddle, above) = ("7,7 9,7 7,9", "7,15 9,15 7,16")
  expect ponds([puddle, above, islet, pond, island, lake])
    == [(pond, island), (puddle, islet), (above, island)]
}

test "ponds may begin at the same corner as their hole" {
  (low, high) = ("2,2 8,3 8,5", "2,2 5,8 3,8")
  expect ponds([lake, island, high, low]) == [(low, island), (high, island)]
}

test "a hole that touches its shell is told from the ground outside" {
  (hole, pond, outside) = ("0,0 4,12 12,4", "4,4 6,4 4,6", "0,0 -1,5 -3,5")
  expect ponds([lake, hole, pond, outside, "1,21 3,21 1,22"]) == [(pond, hole)]
}

test "ground that's closed in by outlines that touch at corners isn't a hole" {
  expect ponds(["0,0 20,0 20,20 12,8", "0,0 8,12 20,20 0,20", "9,9 11,9 9,11"]).is_empty()
}

test "a probe is in the outline around it, above a hole, in a pond or at a shared corner" {
  rings = [lake, island, "4,4 9,4 4,6", "20,20 30,21 30,22", "20,20 30,25 30,26"]
  probes = ["0,0 5,0", "5,5 6,4", "5,19 6,19", "20,20 30,21", "20,20 22,21"]
  (edges, probe_edges, points) = read_rings_and_probes(rings, probes)
  expect Nesting(edges, points, probe_edges).probed == [0, 1, 0, 2, 3]
}
