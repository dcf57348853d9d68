// Watches a sweep, and notes what lies below the outlines and the probes, which nesting.stet needs.
import ./edges { Edge, end_of, start_of }
import ./geometry { Point, is_before }
import ./point_list { PointList }
import ./sweep { Watcher }
import ./sweep_line { SweepLine, bottom }

// A floor that could be an outline's first link, and the earlier link that's across the dry ground
// below it, if there is one.
pub data Gap { link: u32, ceiling: u32? }

pub type Survey {
  points: read PointList,
  probes: [Edge],
  pub readonly gaps: List<Gap> = [],  // In the order of their links.
  floors: List<u32?> = [],            // One for each probe that the line has passed.
}

// A *probe* is an edge that asks what's just above its start. It runs from its left end to its
// right, and they're in the order of the sweep, so those from one point go from bottom to top.
pub fn Survey.new(probes: [Edge], points: read PointList) -> Survey { Survey { points, probes } }

// Returns the link that's the floor of the water at each probe, or none if it's dry there. The
// sweep has to be over, so that any probe that it hasn't passed is beyond the last edge.
pub fn Survey.into_floors(take self) -> List<u32?> {
  @floors.grow_to(@probes.size, none)
  take @floors
}

pub Survey is Watcher {
  // Finds the floors of the probes that start before the point.
  fn before_point(edit self, edit line: SweepLine, next: Point) {
    var last_left: Point? = none, below = bottom
    while @probes.get(@floors.size) is some(probe)
        and is_before(@points.at(start_of(probe)), next) {
      (left, right) = (@points.at(start_of(probe)), @points.at(end_of(probe)))

      // Probes from one point share one climb, since any number of links may start there.
      if last_left != left { (last_left, below) = (left, line.find_below(left).0) }
      below = line.climb_to_edge(below, left, right)
      @floors.push(if line.nodes[below].is_floor { line.nodes[below].link } else { none })
    }
  }

  // Notes the gaps. An outline begins with two links from one point, so the highest is left out.
  fn after_point(edit self, line: SweepLine, below: u32, link_count: Size) {
    var lower = below
    for _ in 1..link_count {
      upper = line.nodes[lower].above
      if line.nodes[upper].is_floor {
        ceiling = if lower == bottom { none } else { some(line.nodes[lower].link) }
        @gaps.push(Gap { link: line.nodes[upper].link, ceiling })
      }

      lower = upper
    }
  }
}
