// Joins a band's surviving edges end to end, by sweeping a line over them from left to right.
//
// The edge table only knows corners by number, and the sweep knows where they are. So it also
// cancels the shared edges that numbers can't reveal: those between corners with two numbers for
// one place, and those where a long edge faces several short ones.
//
// Corners are visited in order of x and then y, as if the line were tilted very slightly. So the
// "left" end of a vertical edge is its lower end, and "above" it is the side with smaller x.
part proofs/sweep

import ./columns { Column, Columns }
import ./edges { Edge, edge_between, start_of }
import ./geometry { Point, is_before, side, turn }
import ./point_list { PointList }
import ./scale { Scale }
import ./sweep_line { Span, SweepLine, bottom, top }

// Two cells cover the same ground.
pub data Overlap { near: Point, is_between_bands: Bool = false }

// A *link* is an edge of the finished boundary, which has the band on its left. The points are
// numbered in the order of the sweep. The links are numbered in the order of their left ends, and
// from bottom to top where they share one.
pub data Boundary {
  corners: List<u32> = [],     // For each point, its corner's index in the PointList.
  starts: List<u32> = [],      // For each link, the point where it starts.
  next_links: List<u32> = [],  // For each link, the one that follows it around the same region.
  tips: List<Tip> = [],        // In the order of their links.
}

pub fn Boundary.edge_of(self, link: u32) -> Edge {
  edge_between(@corners[@starts[link]], @corners[@starts[@next_links[link]]])
}

// The lowest link at a point that has water all around its left side, as an island's tip does, and
// the earlier link that's across the water below it.
pub data Tip { link: u32, floor: u32 }

// Whoever wants to know more than the boundary can look at the line as the sweep goes by.
pub trait Watcher {
  // The line has passed every point before this one. It's edited only by searching it.
  before_point(edit self, edit line: SweepLine, next: Point)

  // This many links have just started at a point. They're the next nodes above `below`.
  after_point(edit self, line: SweepLine, below: u32, link_count: Size)
}

data Unwatched {}

Unwatched is Watcher {
  fn before_point(edit self, edit _line: SweepLine, _next: Point) {}
  fn after_point(edit self, _line: SweepLine, _below: u32, _link_count: Size) {}
}

const edges_per_column = 512
const edges_per_height = 32
const sample_size = 256

// A sweep can pause between columns, so that the cores can share out the bands.
pub type Sweep {
  columns: Columns,
  line: SweepLine,
  boundary: Boundary = Boundary {},
  remainders: Heap<Remainder> = Heap(),
  last_visited: Point? = none,
  // These describe the point that's being visited.
  starting: List<Span> = [],
  spokes: List<u32> = [],  // The links that meet there, clockwise from straight down.
}

pub fn Sweep.new(take edges: List<List<Edge>>, points: PointList) -> Sweep {
  edge_count = edges.sum(part => part.size)
  var sample = List<Point>()
  for part in edges {
    for at in 0..part.size by edge_count / sample_size + 1 {
      sample.push(points.at(start_of(part[at])))
    }
  }

  widths = Scale(sample.map(point => point.x), edge_count / edges_per_column + 1)
  heights = Scale(sample.map(point => point.y), edge_count / edges_per_height + 1)
  var sweep = Sweep { columns: Columns(edges, points, widths), line: SweepLine(heights) }
  sweep.boundary.starts.reserve(edge_count)
  sweep.boundary.next_links.reserve(edge_count)
  sweep.boundary.corners.reserve(edge_count)
  sweep
}

// Passes at least this many edges, and returns false if there weren't enough.
pub fn Sweep.advance(edit self, edge_count: Size, points: PointList) -> Bool {
  var nobody = Unwatched {}
  @pass_columns(edge_count, points, edit nobody)
}

pub fn Sweep.into_boundary(take self) -> Boundary { take @boundary }

const max_links = u32.max_value()

// Passes all the edges that are left.
pub fn Sweep.finish(take self, points: PointList) -> Boundary {
  while @advance(max_links, points) {}
  take @boundary
}

pub fn Sweep.finish_watched(take self, points: PointList, edit watcher: any Watcher) -> Boundary {
  while @pass_columns(max_links, points, edit watcher) {}
  take @boundary
}

fn Sweep.pass_columns(
  edit self,
  edge_count: Size,
  points: PointList,
  edit watcher: any Watcher,
) -> Bool {
  goal = @boundary.starts.size + edge_count
  var column = Column()
  while @boundary.starts.size < goal {
    if not @columns.load_next(points, edit column) { return false }
    @pass(column, edit watcher)
  }

  true
}

// What's left of an edge after a shorter one has canceled its start.
data Remainder { left: Point, span: Span }

fn starts_before(a: Remainder, b: Remainder) -> Bool { is_before(a.left, b.left) }

fn Sweep.pass(edit self, column: Column, edit watcher: any Watcher) {
  ends = column.ends[..]
  var at = 0
  while at < column.stop_count() {
    first = ends[column.stop(at)]
    @starting.clear()
    while at < column.stop_count() and ends[column.stop(at)].point == first.point {
      stop = column.stop(at)
      right = ends[stop | 1]

      // Only a left end starts a span. Left and right ends come in no pattern, so it's quicker to
      // push a span for each, and take a right end's back, than to branch.
      kept = @starting.size + Int(stop % 2 == 0)
      @starting.push(Span { right: right.point, is_floor: not right.is_start })
      @starting.truncate(kept)
      at += 1
    }

    @visit(first.point, first.corner, edit watcher)
  }
}

inline fn Sweep.visit(edit self, here: Point, corner: u32, edit watcher: any Watcher) {
  // A place that was visited twice would count as two points, so a ring could touch itself there.
  if @last_visited is some(last) and not is_before(last, here) {
    panic("the sweep visits each point once, in order")
  }

  @last_visited = here
  watcher.before_point(edit @line, here)

  while @remainders.peek() is some(remainder) and remainder.left == here {
    @starting.push(remainder.span)
    _ = @remainders.pop(starts_before)
  }

  @spokes.clear()
  (below, is_on_edge) = @line.find_below(here)
  var above = @line.nodes[below].above
  if is_on_edge { above = @end_links(here, above) }
  @order_starting_spans(here)
  @start_links(here, below, above)
  watcher.after_point(@line, below, @starting.size)
  @join_spokes(@line.nodes[below].is_floor)
  @boundary.corners.push(corner)
}

// Takes the edges that touch the point off the line, and returns the one above them. An edge that
// passes through the point is cut there.
inline fn Sweep.end_links(edit self, here: Point, lowest: u32) -> u32 {
  var at = lowest
  loop {
    node = @line.nodes[at]
    if node.right != here {
      @starting.push(Span { right: node.right, is_floor: node.is_floor })
    }

    @spokes.push(node.link)
    at = @line.remove(at, here)
    if @line.side_of(at, here) != 0 { return at }
  }
}

spec fn lead_on(spans: [Span], here: Point) -> Bool {
  every span in spans { is_before(here, span.right) }
}

// Whether each span is above the one before it, so that no two of them run together.
spec fn fan_out(spans: [Span], here: Point) -> Bool {
  every at in 1..spans.size { turn(here, spans[at - 1].right, spans[at].right) > 0 }
}

// Sorts the starting spans from bottom to top.
inline fn Sweep.order_starting_spans(edit self, here: Point) {
  claim if succeeds and lead_on(old @starting, here) { fan_out(@starting, here) }

  if @starting.size < 2 { return }
  if @starting.size == 2 {
    order = side(here, @starting[0].right, @starting[1].right)
    @starting.swap(0, Int(order < 0))
    if order != 0 { return }
  }

  @cancel_facing_spans(here)
}

inline fn is_below(a: Span, b: Span, here: Point) -> Bool { side(here, a.right, b.right) > 0 }

// Sorts them too. Where two run together with the band on both sides, it drops the part that they
// share, and leaves the rest of the longer one for later.
fn Sweep.cancel_facing_spans(edit self, here: Point) {
  claim if succeeds and lead_on(old @starting, here) { fan_out(@starting, here) }

  proof if lead_on(@starting, here) { spans_can_be_sorted(@starting, here) }
  @starting.sort_with((a, b) => is_below(a, b, here))
  spec sorted = @starting

  var kept = 0
  for at in 0..@starting.size {
    invariant 0 <= kept <= at
      and @starting.size == sorted.size
      and every i in at..sorted.size { @starting[i] == sorted[i] }
    invariant if lead_on(old @starting, here) {
      fan_out(@starting[..kept], here) and every i in 0..kept {
        every j in at..sorted.size { not is_below(sorted[j], @starting[i], here) }
      }
    }

    span = @starting[at]
    if @starting.get(kept - 1) is some(other) and side(here, other.right, span.right) == 0 {
      if other.is_floor == span.is_floor { fail Overlap { near: here } }
      (shorter, longer) = if is_before(span.right, other.right) {
        (span, other)
      } else {
        (other, span)
      }

      if shorter.right != longer.right {
        @remainders.push(Remainder { left: shorter.right, span: longer }, starts_before)
      }

      kept -= 1
    } else {
      @starting[kept] = span
      kept += 1
    }
  }

  @starting.truncate(kept)
}

// Whether there's water after crossing this many edges.
spec fn is_wet(starts_wet: Bool, crossed: Int) -> Bool { starts_wet == (crossed % 2 == 0) }

// Unless cells overlap, floors and ceilings take turns along the line, and no two edges cross.
inline fn Sweep.start_links(edit self, here: Point, below: u32, above: u32) {
  spec starts_wet = (old @line.nodes)[below].is_floor
  claim if succeeds {
    (every at, span in @starting { span.is_floor == is_wet(starts_wet, at + 1) })
      and @line.nodes[above].is_floor == is_wet(starts_wet, @starting.size + 1)
  }

  first_link = @boundary.starts.size
  var last = below, is_over_water = @line.nodes[below].is_floor
  if is_over_water & @spokes.is_empty() & (@starting.size > 0) {
    @boundary.tips.push(Tip { link: u32(first_link), floor: @line.nodes[below].link })
  }

  for count, span in @starting {
    // Each span that starts here has changed water to dry ground, or back.
    invariant is_over_water == is_wet(starts_wet, count)

    if span.is_floor == is_over_water { fail Overlap { near: here } }

    // `join_spokes` sets these when the line is at the link's two ends.
    @boundary.starts.push(0)
    @boundary.next_links.push(0)
    @spokes.push(u32(first_link + @starting.size - 1 - count))  // From the top down.
    last = @line.insert(last, here, span, u32(first_link + count))
    is_over_water = span.is_floor
  }

  if @line.nodes[above].is_floor == is_over_water { fail Overlap { near: here } }
  @line.join(last, above)
  check_crossing(@line, last, above)
  if last != below { check_crossing(@line, below, @line.nodes[below].above) }
}

// Two neighbors cross if the one that ends first does so on the wrong side of the other.
inline fn check_crossing(line: SweepLine, lower: u32, upper: u32) {
  if lower == bottom or upper == top { return }

  lower_ends_first = is_before(line.nodes[lower].right, line.nodes[upper].right)
  longer = line.nodes[if lower_ends_first { upper } else { lower }]
  shorter = line.nodes[if lower_ends_first { lower } else { upper }]
  found = side(longer.left, longer.right, shorter.right)
  if (found != 0) & ((found > 0) == lower_ends_first) {
    fail Overlap {
      near: if is_before(longer.left, shorter.left) { shorter.left } else { longer.left },
    }
  }
}

// Joins the two sides of each wedge of water at the point. A boundary therefore never passes from
// one wedge to another, which keeps apart the regions that touch only here.
inline fn Sweep.join_spokes(edit self, has_water_below: Bool) {
  point = u32(@boundary.corners.size)
  @spokes.push(@spokes.first() else return)
  for wedge in 0..@spokes.size / 2 {
    at = 2 * wedge + Int(has_water_below)
    (incoming, outgoing) = (@spokes[at], @spokes[at + 1])
    @boundary.next_links[incoming] = outgoing
    @boundary.starts[outgoing] = point
  }
}
