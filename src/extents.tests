import ./area { Area, Units }
import ./shapes { read_rings, ring_text }

// Returns the rings that are left, and twice the ground that was filled and dropped. One outline
// may hold a pool.
fn cleaned(
  rings: [Str],
  fill: Units,
  drop: Units,
  with_pool: Int? = none,
) -> (List<Text>, i128, i128) {
  (edges, points) = read_rings(rings)
  extent = Nesting(edges, points)
  request = CleaningRequest {
    fill_islands: Area { units: fill },
    drop_puddles: Area { units: drop },
  }

  has_pool = List.filled_by(extent.outlines.count(), outline => with_pool == outline)
  CleanedExtent { rings: left, change } = clean_extent(extent, request, has_pool)
  texts = left.map(ring => ring_text(points.at_each(extent.outlines.corners(ring))))
  (texts, change.twice_filled, change.twice_dropped)
}

// Each is inside the one before. They enclose 100, 64, 36, 16 and 4.
const lake = "0,0 10,0 10,10 0,10"
const island = "1,1 1,9 9,9 9,1"
const pond = "2,2 8,2 8,8 2,8"
const islet = "3,3 3,7 7,7 7,3"
const puddle = "4,4 6,4 6,6 4,6"

test "a hole or an outline that's exactly the size given stays" {
  expect cleaned([lake, island], 64, 36) == ([lake, island], 0, 0)
  expect cleaned([lake, island], 65, 0) == ([lake], 2 * 64, 0)
  expect cleaned([lake, island], 0, 37) == ([], 0, 2 * 36)
}

test "a hole's size includes its ponds, but they don't count as filled" {
  nest = [lake, island, pond, islet, puddle]
  expect cleaned(nest, 64, 0) == ([lake, island, pond], 2 * 12, 0)
  expect cleaned(nest, 65, 0) == ([lake], 2 * (28 + 12), 0)
}

test "an outline is measured after filling, and what was filled is dropped with it" {
  expect cleaned([lake, island, pond], 65, 100) == ([lake], 2 * 28, 0)
  expect cleaned([lake, island, pond], 65, 101) == ([], 2 * 28, 2 * 100)
}

test "a pond is judged apart from the outline around it" {
  expect cleaned([lake, island, puddle], 0, 5) == ([lake, island], 0, 2 * 4)

  (large_pond, thin_island) = ("2,2 98,2 98,98 2,98", "1,1 1,99 99,99 99,1")
  expect cleaned(["0,0 100,0 100,100 0,100", thin_island, large_pond], 0, 400)
    == ([large_pond], 0, 2 * 396)
}

test "a pool keeps the outline that it's in after filling, and no other" {
  nest = [lake, island, pond, islet, puddle]
  expect cleaned(nest, 0, 101, with_pool: 0) == ([lake, island], 0, 2 * (20 + 4))
  expect cleaned(nest, 0, 101, with_pool: 2) == ([puddle], 0, 2 * (36 + 20))
  expect cleaned(nest, 17, 101, with_pool: 2) == ([pond], 2 * 12, 2 * 36)
  expect cleaned(nest, 65, 101, with_pool: 2) == ([lake], 2 * (28 + 12), 0)
}
