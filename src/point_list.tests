import random

// Returns points in clusters that are just too wide to pack, or just narrow enough.
fn random_points(count: Int, edit rng: random.Rng) -> List<Point> {
  far = max_coordinate
  lows = [-far, -far + 1, -7, 412_000_000, far - max_offset - 1, far - max_offset + 1]
  var points = List<Point>()
  while points.size < count {
    (x, y) = (lows[rng.below(lows.size)], lows[rng.below(lows.size)])
    offsets = [0, 1, max_offset - 1 + rng.below(3)]
    for _ in 0..min(rng.below(100), count - points.size) {
      (right, up) = (offsets[rng.below(3)], offsets[rng.below(3)])
      points.push(Point { x: min(x + right, far), y: min(y + up, far) })
    }
  }

  points
}

fn PointList.list(self) -> List<Point> { List.filled_by(@size, index => @at(u32(index))) }

test "a PointList gives back its points, even at the limits" (seed: u64, count: u8) {
  var rng = random.new(seed), list = PointList()
  points = random_points(count, edit rng)
  for index, point in points {
    list.push(point)
    expect list.at(u32(index)) == point
  }

  expect list.list() == points
}

test "extending is the same as pushing" (seed: u64, count: u8) {
  var rng = random.new(seed), list = PointList()
  points = random_points(count, edit rng)
  for part in points.chunks(1 + rng.below(100)) { list.extend(part) }
  expect list.list() == points
}

test "points that are near each other are packed" {
  var list = PointList()
  for index in 0..100 {
    list.push(Point { x: 412_000_000 + 2000 * index, y: -5_600_000_000 })
  }

  expect list.unpacked.size == 100 % block_size
}

test "appending is the same as pushing" (seed: u64, count: u8) {
  var rng = random.new(seed), list = PointList(), more = PointList()
  points = random_points(count, edit rng)
  step = each(1, block_size)
  cut = rng.below(points.size + 1) / step * step
  for point in points[..cut] { list.push(point) }
  for point in points[cut..] { more.push(point) }
  list.append(more)
  expect list.list() == points
}
