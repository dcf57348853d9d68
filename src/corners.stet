// The mesh's corners, which the model may number as it likes.
part proofs/corners

import ./geometry { Coordinate, Point, turn }
import ./lanes { mask_of }
import ./layouts { Field, Run }
import ./numbering { CornerNumber, Numbering }
import ./point_list { PointList, block_size }

pub type Corners {
  pub readonly numbering: Numbering = Numbering(),
  pub readonly points: PointList = PointList(),
}
  claim @numbering.size == @points.size

// Where the corner with this number is, if one has been given.
pub spec fn Corners.point_of(self, number: CornerNumber) -> Point? {
  if @numbering.index_of(number) is some(index) { @points.point(index) } else { none }
}

// Twice the signed area between the corners that have these numbers, if they've all been given.
pub spec fn Corners.turn_of(self, numbers: [Int]) -> Int? {
  [a, b, c] = numbers else return none
  (some(p), some(q), some(r)) = (
    @point_of(try CornerNumber.of(a)),
    @point_of(try CornerNumber.of(b)),
    @point_of(try CornerNumber.of(c)),
  ) else return none
  turn(p, q, r)
}

pub fn Corners.new() -> Corners {
  claim every number: CornerNumber { result.point_of(number) is none }

  Corners {}
}

pub fn Corners.into_points(take self) -> PointList { take @points }

pub inline fn Corners.index_of(self, number: CornerNumber) -> u32? { @numbering.index_of(number) }

pub fn Corners.add(edit self, number: CornerNumber, point: Point) {
  claim fails == ((old self).point_of(number) is not none or old @points.size == u32.max_value())
  claim every other: CornerNumber {
    @point_of(other)
      == if succeeds and other == number { some(point) } else { (old self).point_of(other) }
  }

  @numbering.add(number)
  @points.push(point)
}

// After a failure, no corners are left.
pub fn Corners.add_batch(edit self, batch: CornerBatch) {
  claim if succeeds {
    (every at, number in batch.numbers {
      (old self).point_of(number) is none and @point_of(number) == batch.point(at)
    })
      and every number: CornerNumber {
        batch.numbers.has(number) or @point_of(number) == (old self).point_of(number)
      }
  }

  var numbering = replace(edit @numbering, Numbering()), points = replace(edit @points, PointList())
  for _at, run in batch.runs {
    invariant has_numbered(numbering, old @numbering, numbers_in(batch.runs[.._at]))

    spec before = numbering
    numbering.add_run(run.first, run.size)
    proof a_run_is_numbered(numbering, before, old @numbering, numbers_in(batch.runs[.._at]), run)
  }

  points.extend(batch.lead)
  points.append(batch.rest)
  self = Corners { numbering, points }
}

// Corners that another core has read and packed. If they count up from the mesh's first number,
// then `rest` begins where a block will, and can be copied as it is.
pub type CornerBatch {
  first_number: CornerNumber,
  runs: List<NumberRun> = [],
  lead: List<Point> = [],
  rest: PointList = PointList(),
  run_points: List<Point> = [],  // Scratch space.
  pub readonly numbers: ProofOnly<List<CornerNumber>> = proof_only([]),
}
  claim @numbers == numbers_in(@runs) and @numbers.size == @lead.size + @rest.size

// The point of the corner that came at this position.
pub spec fn CornerBatch.point(self, at: Int) -> Point {
  @lead.get(at) else @rest.point(at - @lead.size)
}

// Whether this batch is an earlier one with more corners at its end.
pub spec fn CornerBatch.has_gained(self, earlier: CornerBatch, numbers: [Int]) -> Bool {
  @numbers == earlier.numbers + numbers
    and every at in 0..earlier.numbers.size { @point(at) == earlier.point(at) }
}

spec fn numbers_in(runs: [NumberRun]) -> [Int] {
  last = runs.last() else return []
  numbers_in(runs[..runs.size - 1]) + range_list(last.first, last.first + last.size)
}

// Whether this is the point on a corner's line.
pub spec fn is_point_of(point: Point, run: Run, at: Int) -> Bool {
  0 <= at < run.rows.size
    and point.x == run.rows[at][1] * run.signs[1]
    and point.y == run.rows[at][2] * run.signs[2]
}

// Numbers that count up by one.
data NumberRun { first: CornerNumber, size: Size }

pub fn CornerBatch.new(first_number: CornerNumber) -> CornerBatch {
  claim result.numbers.is_empty()

  CornerBatch { first_number }
}

pub fn CornerBatch.add_run(edit self, run: Run) {
  claim @has_gained(old self, run.rows.map(row => row[0]))
  claim every at in 0..run.rows.size { is_point_of(@point(old @numbers.size + at), run, at) }

  @run_points.grow_to(run.rows.size, Point { x: 0, y: 0 })
  edit points = @run_points[..run.rows.size]
  if not read_counted_points(run, edit points) {
    for _done, row in run.rows {
      invariant @has_gained(old self, run.rows[.._done].map(each => each[0]))

      @add(row[0], run.point(row))
    }

    return
  }

  first = run.rows[0][0]
  to_next_block = (@first_number - first).floor_mod(block_size)
  lead = points.first_items(if @rest.size == 0 { to_next_block } else { 0 })
  @lead.extend(lead)
  @rest.extend(points[lead.size..])
  add_numbers(edit @runs, first, run.rows.size)
  @numbers = proof_only(@numbers + run.rows.map(row => row[0]))
}

// Returns whether the corners' numbers count up.
simd fn read_counted_points(run: Run, edit points: [Point]) -> Bool {
  require points.size == run.rows.size
  claim if result {
    every at, point in points {
      is_point_of(point, run, at) and run.rows[at][0] == run.rows[0][0] + at
    }
  }

  first = run.rows[0][0]
  var start: Size = 0
  while start + 8 <= points.size {
    var fields: [Field; 32] = [0; 32], numbers = [0; 8], signed = [0; 16]
    for k in 0..32 { fields[k] = run.rows[start + k / 4][k % 4] }
    for k in 0..8 { numbers[k] = fields[4 * k] }
    if mask_of<8>(k => numbers[k] - k != first + start) != 0 { return false }
    for k in 0..16 {
      signed[k] = fields[4 * (k / 2) + 1 + k % 2] * run.signs[1 + k % 2]
    }

    var checked: [Coordinate; 16] = [0; 16]
    for k in 0..16 { checked[k] = signed[k] }
    prove every k in 0..8 {
      is_point_of(Point { x: checked[2 * k], y: checked[2 * k + 1] }, run, start + k)
        and run.rows[start + k][0] == first + start + k
    }

    for k in 0..8 {
      points[start + k] = Point { x: checked[2 * k], y: checked[2 * k + 1] }
    }

    start += 8
  }

  for at in start..points.size {
    if run.rows[at][0] != first + at { return false }
    points[at] = run.point(run.rows[at])
  }

  true
}

fn add_numbers(edit runs: List<NumberRun>, first: CornerNumber, count: Size) {
  claim numbers_in(runs) == numbers_in(old runs) + range_list(first, first + count)

  if edit runs.last() is some(run) and first - run.first == run.size {
    run.size += count
  } else {
    runs.push(NumberRun { first, size: count })
  }
}

pub fn CornerBatch.add(edit self, number: CornerNumber, point: Point) {
  claim @has_gained(old self, [number]) and @point(old @numbers.size) == point

  add_numbers(edit @runs, number, 1)
  @numbers = proof_only(@numbers + [number])
  is_lead = @rest.size == 0 and (number - @first_number) % block_size != 0
  if is_lead { @lead.push(point) } else { @rest.push(point) }
}
