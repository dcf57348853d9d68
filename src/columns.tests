import random
import ./geometry { max_coordinate }

test "stops are sorted by their points, even where their keys have no room for the last bits" (
  seed: u64,
) {
  var rng = random.new(seed)
  far = [9, 1 << 30, max_coordinate - 3][rng.below(3)]
  ends = List.filled_by(1 + rng.below(64), at => {
    x = far * (rng.below(3) - 1) + rng.below(3)
    y = far * (rng.below(3) - 1) + rng.below(3)
    End { point: Point { x, y }, corner: u32(at), is_start: false }
  })

  var stops = List.filled_by(ends.size, at => u64(at))
  index_mask = sort_stops(ends, edit stops)
  found = stops.map(stop => ends[Int(stop & index_mask)])
  expect found == ends.sorted_by(end => (end.point.x, end.point.y))
}
