// Joins a band's surviving edges end to end, by sweeping a line over them from left to right.
//
// The edge table only knows corners by number, and the sweep knows where they are. So it also
// cancels the shared edges that numbers can't reveal: those between corners with two numbers for
// one place, and those where a long edge faces several short ones.
//
// Corners are visited in order of x and then y, as if the line were tilted very slightly. So the
// "left" end of a vertical edge is its lower end, and "above" it is the side with smaller x.
import ./cursor_list { CursorList }
import ./edge_table { Edge, end_of, start_of }
import ./geometry { Point, crosses, turn }
import ./point_list { PointList }

// Two cells of one band cover the same ground.
pub data Overlap { near: Point }

// The points are in the order of the sweep. The links are in the order of their left ends, and
// from bottom to top where they share one.
pub data Boundary { points: List<Point>, links: List<Link> }

// An edge of the finished boundary, which has the band on its left.
pub data Link {
  from: u32,    // The point where it starts.
  next: u32,    // The link that follows it around the same region.
  floor: u32?,  // If the band is below this link, the earlier link that's across the water from it.
}

// The part of an edge that the line hasn't passed yet. A floor has the band above it.
data Span { right: u32, is_floor: Bool }

// An edge that the line is on.
data Active { left: u32, span: Span, link: u32 }

// One of the links that meet at a point.
data Spoke { link: u32, is_outgoing: Bool }

pub fn join_edges(edges: [Edge], corners: PointList) -> Boundary {
  (points, rank_of) = rank_corners(edges, corners)
  var waiting = WaitingSpans(points.size)
  for edge in edges {
    (from, to) = (rank_of[start_of(edge)], rank_of[end_of(edge)])
    waiting.add(min(from, to), Span { right: max(from, to), is_floor: from < to })
  }

  var sweep = Sweep { points, waiting, line: CursorList<Active>() }
  for point in 0..sweep.points.size { sweep.visit(u32(point)) }
  Boundary { points: take sweep.points, links: take sweep.links }
}

// Returns the boundary's distinct points in the sweep's order, and each corner's place among them.
fn rank_corners(edges: [Edge], corners: PointList) -> (List<Point>, List<u32>) {
  // The edges form loops, so each one's end is another's start.
  var starts = edges.map(edge => (corners.at(start_of(edge)), start_of(edge)))
  starts.sort_by_int(((point, _)) => point.y)
  starts.sort_by_int(((point, _)) => point.x)

  var points = List<Point>(), rank_of = List.filled(corners.size, u32(0))
  for (point, corner) in starts {
    if points.last() != point { points.push(point) }
    rank_of[corner] = u32(points.size - 1)
  }

  (points, rank_of)
}

// The spans that the line hasn't reached, in a linked list for each left end.
type WaitingSpans { first: List<u32?>, entries: List<(Span, u32?)> = [] }

fn WaitingSpans.new(point_count: Size) -> WaitingSpans {
  WaitingSpans { first: List.filled(point_count, none) }
}

fn WaitingSpans.add(edit self, left: u32, span: Span) {
  @entries.push((span, @first[left]))
  @first[left] = u32(@entries.size - 1)
}

fn WaitingSpans.collect(self, left: u32, edit spans: List<Span>) {
  var entry = @first[left]
  while entry is some(at) {
    (span, next) = @entries[at]
    spans.push(span)
    entry = next
  }
}

type Sweep {
  points: List<Point>,
  waiting: WaitingSpans,
  line: CursorList<Active>,  // From bottom to top.
  links: List<Link> = [],
  // These describe the point that's being visited.
  starting: List<Span> = [],
  spokes: List<Spoke> = [],  // Counterclockwise.
}

fn Sweep.visit(edit self, point: u32) {
  @starting.clear()
  @spokes.clear()
  @waiting.collect(point, edit @starting)
  @end_links(point)
  @cancel_facing_spans(point)
  @start_links(point)
  @join_spokes(point)
}

// Takes the edges that touch the point off the line, and leaves the cursor where they were. An edge
// that passes through the point is cut there.
fn Sweep.end_links(edit self, point: u32) {
  @line.seek(edge => side_of(@points, edge, point) > 0)
  while @line.after_cursor() is some(edge) and side_of(@points, edge, point) == 0 {
    if edge.span.right != point { @starting.push(edge.span) }
    @spokes.push(Spoke { link: edge.link, is_outgoing: not edge.span.is_floor })
    @line.remove_after_cursor()
  }

  @spokes.reverse()
}

// Returns a positive number if the point is above the edge, and 0 if it's on it.
fn side_of(points: [Point], edge: Active, point: u32) -> i128 {
  turn(points[edge.left], points[edge.span.right], points[point])
}

// Sorts the starting spans from bottom to top. Where two run together with the band on both sides,
// it drops the part that they share, and leaves the rest of the longer one for later.
fn Sweep.cancel_facing_spans(edit self, point: u32) {
  here = @points[point]
  @starting.sort_with((a, b) => turn(here, @points[a.right], @points[b.right]) > 0)

  var kept = 0
  for at in 0..@starting.size {
    span = @starting[at]
    if @starting.get(kept - 1) is some(other)
        and turn(here, @points[other.right], @points[span.right]) == 0 {
      if other.is_floor == span.is_floor { fail Overlap { near: here } }
      if other.right < span.right { @waiting.add(other.right, span) }
      if span.right < other.right { @waiting.add(span.right, other) }
      kept -= 1
    } else {
      @starting[kept] = span
      kept += 1
    }
  }

  @starting.truncate(kept)
}

fn Sweep.start_links(edit self, point: u32) {
  var below = @line.before_cursor()
  for span in @starting {
    edge = Active { left: point, span, link: u32(@links.size) }
    check_neighbors(@points, below, edge, point)

    // `join_spokes` sets `from` and `next` when the line is at the link's two ends.
    @links.push(Link { from: 0, next: 0, floor: if span.is_floor { none } else { below?.link } })
    @spokes.push(Spoke { link: edge.link, is_outgoing: span.is_floor })
    @line.insert_before_cursor(edge)
    below = edge
  }

  check_neighbors(@points, below, @line.after_cursor(), point)
}

// Checks two edges that have just become neighbors on the line. Unless cells overlap, floors and
// ceilings take turns along it, and no two edges cross.
fn check_neighbors(points: [Point], lower: Active?, upper: Active?, point: u32) {
  has_floor = lower is some(edge) and edge.span.is_floor
  has_ceiling = upper is some(edge) and not edge.span.is_floor
  if has_floor != has_ceiling { fail Overlap { near: points[point] } }

  (some(a), some(b)) = (lower, upper) else return
  if crosses(points[a.left], points[a.span.right], points[b.left], points[b.span.right]) {
    fail Overlap { near: points[max(a.left, b.left)] }
  }
}

// Joins the two sides of each wedge of water at the point. A boundary therefore never passes from
// one wedge to another, which keeps apart the regions that touch only here.
fn Sweep.join_spokes(edit self, point: u32) {
  var previous = @spokes.last() else return
  for spoke in @spokes {
    if previous.is_outgoing {
      @links[previous.link].from = point
      @links[spoke.link].next = previous.link
    }

    previous = spoke
  }
}
