// Exact geometry on integer points. Areas are kept doubled, which makes them whole numbers.

// With this limit an i128 holds the sum of billions of areas, and a reader that parses JSON numbers
// as floats still gets every coordinate exactly. It spans the Earth in micrometers.
pub const max_coordinate = 100_000_000_000_000

pub type Coordinate = Int where -max_coordinate <= it <= max_coordinate
pub data Point { x: Coordinate, y: Coordinate }

// Returns twice the area of a triangle. It's positive if the corners run counterclockwise, so that
// c is to the left of the line from a to b, negative if they run clockwise, and 0 if they're in
// line.
pub fn turn(a: Point, b: Point, c: Point) -> i128 {
  // It agrees with the shoelace formula, which is what measures an outline.
  claim result == shoelace_term(a, b) + shoelace_term(b, c) + shoelace_term(c, a)
  claim never panics

  i128(b.x - a.x) * (c.y - a.y) - i128(b.y - a.y) * (c.x - a.x)
}

// Returns `turn` much more quickly, unless its products need more than an Int.
inline fn small_turn(a: Point, b: Point, c: Point) -> Int? {
  claim if result is some(area) { area == turn(a, b, c) }

  first = try (b.x - a.x).checked_mul(c.y - a.y)
  first.checked_sub(try (b.y - a.y).checked_mul(c.x - a.x))
}

// Returns a number with the sign of `turn`.
pub inline fn side(a: Point, b: Point, c: Point) -> Int {
  claim result.sign() == turn(a, b, c).sign()

  if small_turn(a, b, c) is some(area) { return area }
  Int(turn(a, b, c).sign())
}

// Points are ordered by x, and then by y.
pub inline fn is_before(a: Point, b: Point) -> Bool {
  claim result == (a.x < b.x or (a.x == b.x and a.y < b.y))

  a.x < b.x + Int(a.y < b.y)
}

// Returns what one edge adds to the doubled area of a ring.
fn shoelace_term(from: Point, to: Point) -> i128 { i128(from.x) * to.y - i128(to.x) * from.y }

// Deleting an edge together with its twin doesn't change the enclosed area.
pub proof fn twins_cancel(a: Point, b: Point) {
  claim shoelace_term(a, b) + shoelace_term(b, a) == 0
}

// What the edges between a path's first points add to the doubled area of a ring.
pub spec fn shoelace_sum(count: Int, point_at: fn(Int) -> Point) -> Int {
  range_list(1, count).sum(at => shoelace_term(point_at(at - 1), point_at(at)))
}

// Returns twice the area of a ring, whose last point joins its first. It's negative if the ring
// runs clockwise.
pub inline fn twice_signed_area(size: Size, point_at: fn(Int) -> Point) -> i128 {
  require size >= 3
  claim result == shoelace_sum(size, point_at) + shoelace_term(point_at(size - 1), point_at(0))

  first = point_at(0)
  var previous = point_at(1), total = i128(0)
  for at in 2..size {
    invariant previous == point_at(at - 1)
    invariant total == shoelace_sum(at, point_at) + shoelace_term(previous, first)

    point = point_at(at)
    total += if small_turn(first, previous, point) is some(area) {
      area
    } else {
      turn(first, previous, point)
    }

    previous = point
  }

  total
}
