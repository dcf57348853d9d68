// Puts a band's edges in the order that the sweep meets them.
//
// The edges are first dealt into narrow columns by their left ends. Each column is then sorted just
// before it's swept, while it fits in a core's cache, and is dropped afterward.
import sorted/numbers { sort_u64s }
import ./edges { Edge, edge_between, end_of, start_of }
import ./geometry { Point, is_before }
import ./point_list { PointList }
import ./scale { Scale }

pub type Columns { scale: Scale, edges: List<List<Edge>>, loaded: Size = 0 }

pub fn Columns.new(take parts: List<List<Edge>>, points: PointList, scale: Scale) -> Columns {
  var edges = List.filled(scale.size, List<Edge>())
  for part in take parts { deal(part, points, scale, edit edges) }
  Columns { scale, edges }
}

fn deal(edges: [Edge], points: PointList, scale: Scale, edit columns: [List<Edge>]) {
  for at, edge in edges {
    if edges.get(at + 16) is some(later) {
      points.prefetch(start_of(later))
      points.prefetch(end_of(later))
    }

    left_x = min(points.at(start_of(edge)).x, points.at(end_of(edge)).x)
    columns[scale.step_of(left_x)].push(edge)
  }
}

// One end of an edge.
pub data End { point: Point, corner: u32, is_start: Bool }

// `ends` has the left and then the right end of each edge in a column. `order` lists the ones that
// the sweep has to stop at: every left end, and a right end if its edge runs leftward from it. That
// covers every point, since some edge starts at each.
pub type Column { pub readonly ends: List<End> = [], order: List<u64> = [], index_mask: u64 = 0 }

pub fn Column.new() -> Column { Column {} }
pub inline fn Column.stop_count(self) -> Size { @order.size }

// Returns a position in `ends`, which is even for a left end.
pub inline fn Column.stop(self, at: Int) -> Int { Int(@order[at] & @index_mask) }

// Returns false if there are no more.
pub fn Columns.load_next(edit self, points: PointList, edit column: Column) -> Bool {
  number = @loaded
  if number == @edges.size { return false }

  @loaded += 1
  edges = @edges[number].take()
  column.ends.grow_to(2 * edges.size, End {
    point: Point { x: 0, y: 0 },
    corner: 0,
    is_start: false,
  })

  column.order.grow_to(2 * edges.size, 0)
  edit ends = column.ends[..2 * edges.size]
  fetch_ends(edges, points, edit ends)
  count = @list_stops(number, ends, edit column.order)
  column.order.truncate(count)
  column.index_mask = sort_stops(ends, edit column.order)
  true
}

fn fetch_ends(edges: [Edge], points: PointList, edit ends: [End]) {
  require ends.size == 2 * edges.size

  for at, edge in edges {
    if edges.get(at + 32) is some(later) { points.prefetch(start_of(later)) }
    (from, to) = (points.at(start_of(edge)), points.at(end_of(edge)))
    runs_right = Int(is_before(from, to))
    ends[2 * at + 1 - runs_right] = End { point: from, corner: start_of(edge), is_start: true }
    ends[2 * at + runs_right] = End { point: to, corner: end_of(edge), is_start: false }
  }
}

// A stop that's in a later column goes there, as an edge from its corner to itself. Such an edge
// has only a right end.
fn Columns.list_stops(edit self, number: Int, ends: [End], edit stops: [u64]) -> Size {
  var count: Size = 0
  for at in 0..ends.size / 2 {
    (left, right) = (ends[2 * at], ends[2 * at + 1])
    stops[count] = u64(2 * at)
    count += Int(left.corner != right.corner)

    right_column = @scale.step_of(right.point.x)
    stops[count] = u64(2 * at + 1)
    count += Int(right.is_start & (right_column == number))
    if right.is_start & (right_column != number) {
      @edges[right_column].push(edge_between(right.corner, right.corner))
    }
  }

  count
}

// Puts as much of each stop's point as fits in the bits above its index, and sorts by that. Returns
// the mask of the index.
fn sort_stops(ends: [End], edit stops: [u64]) -> u64 {
  first = ends.first() else return 0
  var low_x: Int = first.point.x, low_y: Int = first.point.y, high_x = low_x, high_y = low_y
  for end in ends {
    (low_x, high_x) = (min(low_x, end.point.x), max(high_x, end.point.x))
    (low_y, high_y) = (min(low_y, end.point.y), max(high_y, end.point.y))
  }

  index_bits = u64(ends.size).bit_width()
  (x_bits, y_bits) = (u64(high_x - low_x).bit_width(), u64(high_y - low_y).bit_width())
  kept_x_bits = min(x_bits, 63 - index_bits)
  kept_y_bits = min(y_bits, 63 - index_bits - kept_x_bits)
  for edit stop in stops {
    point = ends[Int(stop)].point
    x = u64(point.x - low_x) >> (x_bits - kept_x_bits)
    y = u64(point.y - low_y) >> (y_bits - kept_y_bits)
    stop |= ((x << kept_y_bits) | y) << index_bits
  }

  sort_u64s(edit stops)
  index_mask = (u64(1) << index_bits) - 1
  if kept_x_bits + kept_y_bits < x_bits + y_bits { sort_ties(ends, index_mask, edit stops) }
  index_mask
}

fn sort_ties(ends: [End], index_mask: u64, edit stops: [u64]) {
  var start = 0
  for end in 1..=stops.size {
    if stops.get(end) is some(stop) and stop ^ stops[start] <= index_mask { continue }
    stops[start..end].sort_with((a, b) => {
      is_before(ends[Int(a & index_mask)].point, ends[Int(b & index_mask)].point)
    })

    start = end
  }
}
