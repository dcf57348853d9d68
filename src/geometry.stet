// Exact geometry on integer points. Areas are kept doubled, which makes them whole numbers.
import hint

// With this limit an i128 holds the sum of billions of areas, and a reader that parses JSON numbers
// as floats still gets every coordinate exactly. It spans the Earth in micrometers.
pub const max_coordinate = 100_000_000_000_000

pub type Coordinate = Int where -max_coordinate <= it <= max_coordinate
pub data Point { x: Coordinate, y: Coordinate }

// Returns twice the area of a triangle. It's positive if the corners run counterclockwise, so that
// c is to the left of the line from a to b, negative if they run clockwise, and 0 if they're in
// line.
pub fn turn(a: Point, b: Point, c: Point) -> i128 {
  // It agrees with the shoelace formula, which is what measures an outline.
  claim result == shoelace_term(a, b) + shoelace_term(b, c) + shoelace_term(c, a)
  claim never panics

  i128(b.x - a.x) * (c.y - a.y) - i128(b.y - a.y) * (c.x - a.x)
}

// Returns a number with the sign of `turn`, and is quicker.
pub inline fn side(a: Point, b: Point, c: Point) -> Int {
  claim result.sign() == turn(a, b, c).sign()

  if (b.x - a.x).checked_mul(c.y - a.y) is some(first)
      and (b.y - a.y).checked_mul(c.x - a.x) is some(second)
      and first.checked_sub(second) is some(area) {
    return area
  }

  hint.cold_path()
  Int(turn(a, b, c).sign())
}

// Points are ordered by x, and then by y.
pub inline fn is_before(a: Point, b: Point) -> Bool {
  claim result == (a.x < b.x or (a.x == b.x and a.y < b.y))

  a.x < b.x + Int(a.y < b.y)
}

// Returns what one edge adds to the doubled area of a ring.
fn shoelace_term(from: Point, to: Point) -> i128 { i128(from.x) * to.y - i128(to.x) * from.y }

// Deleting an edge together with its twin doesn't change the enclosed area.
pub proof fn twins_cancel(a: Point, b: Point) {
  claim shoelace_term(a, b) + shoelace_term(b, a) == 0
}

// Returns twice the area of a ring, whose last point joins its first. It's negative if the ring
// runs clockwise.
pub fn twice_signed_area(ring: [Point]) -> i128 {
  var previous = ring.last() else return 0
  var total = i128(0)
  for point in ring {
    total += shoelace_term(previous, point)
    previous = point
  }

  total
}

// Returns true if the segments ab and cd pass through each other. Touching doesn't count.
pub fn crosses(a: Point, b: Point, c: Point, d: Point) -> Bool {
  separates(a, b, c, d) and separates(c, d, a, b)
}

// Returns true if c and d are on opposite sides of the line through a and b.
fn separates(a: Point, b: Point, c: Point, d: Point) -> Bool {
  turn(a, b, c).sign() * turn(a, b, d).sign() < 0
}
