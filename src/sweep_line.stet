// The edges that the sweep's line is on, in a linked list from bottom to top.
//
// A search starts from a *finger*, which is an edge that ends at about the right height, and is
// usually over in a step or two. If it isn't, it uses a sorted index of some of the edges. Edges
// are added to that when a search has to pass them, so long searches don't recur.
import masks
import ./cursor_list { CursorList }
import ./geometry { Point, side }
import ./scale { Scale }

// The part of an edge that the line hasn't passed yet. A floor has the band above it.
pub data Span { right: Point, is_floor: Bool }

pub type Node {
  pub readonly left: Point,
  pub readonly right: Point,
  pub readonly link: u32,
  pub readonly is_floor: Bool,
  is_indexed: Bool = false,
  below: u32,
  pub readonly above: u32,
}

// These two nodes aren't edges. There's dry ground above the first and below the second.
pub const bottom: u32 = 0
pub const top: u32 = 1

const max_walk = 8

pub type SweepLine {
  pub readonly nodes: List<Node>,
  free: u32 = bottom,  // Unused nodes are chained by `below`.
  heights: Scale,
  fingers: List<u32>,     // For each height.
  has_finger: List<u64>,  // A bit for each height.
  index: CursorList<u32> = CursorList(),
}

pub fn SweepLine.new(heights: Scale) -> SweepLine {
  origin = Point { x: 0, y: 0 }
  end = Node { left: origin, right: origin, link: 0, is_floor: false, below: bottom, above: top }
  SweepLine {
    nodes: [end, Node { ..end, is_floor: true }],
    heights,
    fingers: List.filled(heights.size, bottom),
    has_finger: List.filled(heights.size.ceil_div(64), 0),
  }
}

// Returns a positive number if the point is above the node, and 0 if it's on it.
pub inline fn SweepLine.side_of(self, node: u32, point: Point) -> Int {
  if node <= top {
    return if node == bottom { 1 } else { -1 }
  }

  side(@nodes[node].left, @nodes[node].right, point)
}

// Returns the highest node that the point is above, and whether the point is on the next one.
pub inline fn SweepLine.find_below(edit self, point: Point) -> (u32, Bool) {
  var node = @finger_near(point), found = @side_of(node, point)
  if found > 0 {
    for _ in 0..max_walk {
      next = @nodes[node].above
      found = @side_of(next, point)
      if found <= 0 { return (node, found == 0) }
      node = next
    }
  } else {
    for _ in 0..max_walk {
      is_on = found == 0
      node = @nodes[node].below
      found = @side_of(node, point)
      if found > 0 { return (node, is_on) }
    }
  }

  below = @find_by_index(point)
  (below, @side_of(@nodes[below].above, point) == 0)
}

// Returns the highest node that's below the start of an edge, or along it. Its left end is on the
// line. It climbs from the highest node below that end, or from one that passes through it.
pub fn SweepLine.climb_to_edge(self, start: u32, left: Point, right: Point) -> u32 {
  require @side_of(start, left) > 0 or @side_of(start, right) >= 0

  var below = start
  loop {
    next = @nodes[below].above
    if @side_of(next, left) != 0 or @side_of(next, right) < 0 { return below }
    below = next
  }
}

inline fn SweepLine.finger_near(self, point: Point) -> u32 {
  height = @heights.step_of(point.y)
  var word = height / 64, candidates = @has_finger[word] <<% (63 - height % 64)
  if candidates != 0 { return @fingers[height - candidates.leading_zeros()] }
  if @has_finger[word] != 0 {
    return @fingers[64 * word + masks.first_set_bit(@has_finger[word])]
  }

  for lower in reverse max(word - 16, 0)..word {
    if @has_finger[lower] != 0 {
      return @fingers[64 * lower + 63 - @has_finger[lower].leading_zeros()]
    }
  }

  bottom
}

fn SweepLine.find_by_index(edit self, point: Point) -> u32 {
  @seek_index(point)
  var node = @index.before_cursor() else bottom, steps = 0
  while @side_of(@nodes[node].above, point) > 0 {
    node = @nodes[node].above
    steps += 1
    if steps % max_walk == 0 {
      @nodes[node].is_indexed = true
      @index.insert_before_cursor(node)
    }
  }

  node
}

fn SweepLine.seek_index(edit self, point: Point) {
  nodes = @nodes[..]
  @index.seek(node => side(nodes[node].left, nodes[node].right, point) > 0)
}

// Takes off the lowest of the nodes that the point is on, and returns the one above it. The list
// has a gap there until `join` is called.
pub inline fn SweepLine.remove(edit self, node: u32, point: Point) -> u32 {
  if @nodes[node].is_indexed { @remove_from_index(point) }

  height = @heights.step_of(@nodes[node].right.y)
  @has_finger[height / 64] &= ~(u64(Int(@fingers[height] == node)) << (height % 64))
  @nodes[node].below = @free
  @free = node
  @nodes[node].above
}

fn SweepLine.remove_from_index(edit self, point: Point) {
  @seek_index(point)
  @index.remove_after_cursor()
}

// Returns the new node. The list has a gap above it until `join` is called.
pub inline fn SweepLine.insert(edit self, below: u32, left: Point, span: Span, link: u32) -> u32 {
  if @free == bottom {
    @free = u32(@nodes.size)
    @nodes.push(@nodes[bottom])
  }

  node = @free
  @free = @nodes[node].below
  @nodes[node] = Node { left, right: span.right, link, is_floor: span.is_floor, below, above: top }
  @nodes[below].above = node

  height = @heights.step_of(span.right.y)
  @fingers[height] = node
  @has_finger[height / 64] |= u64(1) << (height % 64)
  node
}

pub inline fn SweepLine.join(edit self, lower: u32, upper: u32) {
  @nodes[lower].above = upper
  @nodes[upper].below = lower
}
