// The mesh's corners. The model may number them as it likes, and each gets a dense index here, so
// that an edge packs into one word.
import ./geometry { Coordinate, Point }
import ./lanes { mask_of }
import ./layouts { Field, Run }
import ./point_list { PointList, block_size }

pub type CornerNumber = Int where it >= 0
pub type CornerError = repeated(CornerNumber) | unknown(CornerNumber) | too_many

const absent = u32.max_value()

pub type Corners {
  pub readonly points: PointList = PointList(),  // By index.
  // Most meshes count up, and this many corners did so from the first, so they need no lookup.
  pub readonly first_number: CornerNumber = 0,
  pub readonly counted: Size = 0,
  // The numbers that follow those are looked up in a list. Any that would leave that list mostly
  // empty go in a map.
  nearby: List<u32> = [],
  scattered: Map<Int, u32> = Map(),
}

pub fn Corners.new() -> Corners { Corners {} }

pub fn Corners.into_points(take self) -> PointList { take @points }

pub fn Corners.add(edit self, number: CornerNumber, point: Point) {
  @add_number(number, @points.size)
  @points.push(point)
}

// After a failure, the corners are no longer of any use.
pub fn Corners.add_batch(edit self, batch: CornerBatch) {
  var index = @points.size
  for run in batch.runs {
    if 0 < index
        and index == @counted
        and run.first - @first_number == index
        and index + run.size <= absent {
      @counted += run.size
    } else {
      for step in 0..run.size { @add_number(run.first + step, index + step) }
    }

    index += run.size
  }

  for point in batch.lead { @points.push(point) }
  @points.append(batch.rest)
}

fn Corners.add_number(edit self, number: CornerNumber, index: Size) {
  if @index_of(number) is not none { fail CornerError.repeated(number) }
  if index >= absent { fail CornerError.too_many }
  if index == 0 { @first_number = number }

  offset = number - @first_number
  if offset == @counted and index == @counted {
    @counted += 1
  } else if @counted <= offset < @counted + max_nearby(index + 1) {
    @nearby.grow_to(offset - @counted + 1, absent)
    @nearby[offset - @counted] = u32(index)
  } else {
    @scattered[number] = u32(index)
  }
}

// Keeps the list to about the memory that a map of these corners would take.
fn max_nearby(corner_count: Size) -> Int { 1024 + 8 * corner_count }

pub inline fn Corners.index_of(self, number: CornerNumber) -> u32? {
  offset = number - @first_number
  if 0 <= offset < @counted { u32(offset) } else { @look_up(number) }
}

fn Corners.look_up(self, number: CornerNumber) -> u32? {
  offset = number - @first_number
  if offset >= @counted and @nearby.get(offset - @counted) is some(index) and index != absent {
    return index
  }

  @scattered.get(number)
}

// Corners that another core has read and packed. If they count up from the mesh's first number,
// then `rest` begins where a block will, and can be copied as it is.
pub type CornerBatch {
  first_number: CornerNumber,
  runs: List<NumberRun> = [],
  lead: List<Point> = [],
  rest: PointList = PointList(),
  run_points: List<Point> = [],  // Scratch space.
}

// Numbers that count up by one.
data NumberRun { first: CornerNumber, size: Size }

pub fn CornerBatch.new(first_number: CornerNumber) -> CornerBatch { CornerBatch { first_number } }

pub fn CornerBatch.add_run(edit self, run: Run) {
  @run_points.grow_to(run.rows.size, Point { x: 0, y: 0 })
  edit points = @run_points[..run.rows.size]
  if not read_counted_points(run, edit points) {
    for row in run.rows { @add(row[0], run.point(row)) }
    return
  }

  first = run.rows[0][0]
  to_next_block = (@first_number - first).floor_mod(block_size)
  lead = points.first_items(if @rest.size == 0 { to_next_block } else { 0 })
  @lead.extend(lead)
  @rest.extend(points[lead.size..])
  @add_numbers(first, run.rows.size)
}

// Returns whether the corners' numbers count up.
simd fn read_counted_points(run: Run, edit points: [Point]) -> Bool {
  require points.size == run.rows.size

  first = run.rows[0][0]
  var start: Size = 0
  while start + 8 <= points.size {
    var fields: [Field; 32] = [0; 32], numbers = [0; 8], signed = [0; 16]
    for k in 0..32 { fields[k] = run.rows[start + k / 4][k % 4] }
    for k in 0..8 { numbers[k] = fields[4 * k] }
    if mask_of<8>(k => numbers[k] - k != first + start) != 0 { return false }
    for k in 0..16 {
      signed[k] = fields[4 * (k / 2) + 1 + k % 2] * run.signs[1 + k % 2]
    }

    var checked: [Coordinate; 16] = [0; 16]
    for k in 0..16 { checked[k] = signed[k] }
    for k in 0..8 {
      points[start + k] = Point { x: checked[2 * k], y: checked[2 * k + 1] }
    }

    start += 8
  }

  for at in start..points.size {
    if run.rows[at][0] != first + at { return false }
    points[at] = run.point(run.rows[at])
  }

  true
}

fn CornerBatch.add_numbers(edit self, first: CornerNumber, count: Size) {
  if edit @runs.last() is some(run) and first - run.first == run.size {
    run.size += count
  } else {
    @runs.push(NumberRun { first, size: count })
  }
}

pub fn CornerBatch.add(edit self, number: CornerNumber, point: Point) {
  @add_numbers(number, 1)
  is_lead = @rest.size == 0 and (number - @first_number) % block_size != 0
  if is_lead { @lead.push(point) } else { @rest.push(point) }
}
