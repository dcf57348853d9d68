// The mesh's corners. The model may number them as it likes, and each gets a dense index here, so
// that an edge packs into one word.
import ./geometry { Point }

pub type CornerNumber = Int where it >= 0
pub type CornerError = repeated(CornerNumber) | unknown(CornerNumber) | too_many

const absent = u32.max_value()

pub type Corners {
  pub readonly points: List<Point> = [],  // By index.
  // Most meshes count up with few gaps, so the numbers that follow the first are looked up in a
  // list. Those that would leave that list mostly empty go in a map.
  first_number: CornerNumber = 0,
  nearby: List<u32> = [],
  scattered: Map<Int, u32> = Map(),
}

pub fn Corners.new() -> Corners { Corners {} }

pub fn Corners.add(edit self, number: CornerNumber, point: Point) {
  if @index_of(number) is not none { fail CornerError.repeated(number) }
  if @points.size >= absent { fail CornerError.too_many }
  if @points.is_empty() { @first_number = number }

  index = u32(@points.size)
  @points.push(point)
  offset = number - @first_number
  if 0 <= offset < max_nearby(@points.size) {
    @nearby.grow_to(offset + 1, absent)
    @nearby[offset] = index
  } else {
    @scattered[number] = index
  }
}

// Keeps the list to about the memory that a map of these corners would take.
fn max_nearby(corner_count: Size) -> Int { 1024 + 8 * corner_count }

pub fn Corners.index_of(self, number: CornerNumber) -> u32? {
  if @nearby.get(number - @first_number) is some(index) and index != absent { return index }
  @scattered.get(number)
}
