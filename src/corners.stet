// The mesh's corners. The model may number them as it likes, and each gets a dense index here, so
// that an edge packs into one word.
import ./geometry { Point }
import ./point_list { PointList }

pub type CornerNumber = Int where it >= 0
pub type CornerError = repeated(CornerNumber) | unknown(CornerNumber) | too_many

const absent = u32.max_value()

pub type Corners {
  pub readonly points: PointList = PointList(),  // By index.
  // Most meshes count up, and this many corners did so from the first, so they need no lookup.
  first_number: CornerNumber = 0,
  counted: Size = 0,
  // The numbers that follow those are looked up in a list. Any that would leave that list mostly
  // empty go in a map.
  nearby: List<u32> = [],
  scattered: Map<Int, u32> = Map(),
}

pub fn Corners.new() -> Corners { Corners {} }

pub fn Corners.add(edit self, number: CornerNumber, point: Point) {
  if @index_of(number) is not none { fail CornerError.repeated(number) }
  if @points.size() >= absent { fail CornerError.too_many }
  if @points.size() == 0 { @first_number = number }

  index = u32(@points.size())
  @points.push(point)
  offset = number - @first_number
  if offset == @counted and index == @counted {
    @counted += 1
  } else if @counted <= offset < @counted + max_nearby(@points.size()) {
    @nearby.grow_to(offset - @counted + 1, absent)
    @nearby[offset - @counted] = index
  } else {
    @scattered[number] = index
  }
}

// Keeps the list to about the memory that a map of these corners would take.
fn max_nearby(corner_count: Size) -> Int { 1024 + 8 * corner_count }

pub inline fn Corners.index_of(self, number: CornerNumber) -> u32? {
  offset = number - @first_number
  if 0 <= offset < @counted { u32(offset) } else { @look_up(number) }
}

fn Corners.look_up(self, number: CornerNumber) -> u32? {
  offset = number - @first_number
  if offset >= @counted and @nearby.get(offset - @counted) is some(index) and index != absent {
    return index
  }

  @scattered.get(number)
}
