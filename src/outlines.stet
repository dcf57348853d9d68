// Traces a band's boundary into outlines and their holes.
import ./geometry { Point, twice_signed_area }
import ./point_list { PointList }
import ./sweep { Boundary }

// A ring begins at its least point, and visits no point twice.
pub data Ring { points: List<Point>, twice_area: i128 }

// One region, whose cells are connected by their edges. Its shell runs counterclockwise, and its
// holes run clockwise.
pub data Outline { shell: Ring, holes: List<Ring> }

pub fn Outline.twice_net_area(self) -> i128 {
  var area = @shell.twice_area
  for hole in @holes { area -= hole.twice_area }
  area
}

// Walks start at the first link that hasn't been followed, which is the lowest at the walk's least
// point. If the band is above that link, the walk goes around a new region. If it's below, the walk
// goes around islands, in the same region as the floor across the water.
pub fn trace_outlines(boundary: Boundary, corners: PointList) -> List<Outline> {
  points = boundary.corners.map(corner => corners.at(corner))
  var outlines = List<Outline>(), walker = Walker(boundary)
  for first, link in boundary.links {
    if walker.region_of[first] is not none { continue }
    region = if link.floor == first {
      u32(outlines.size)
    } else {
      walker.region_of[link.floor] else panic("a floor comes before its ceiling")
    }

    Walk { shell, holes } = walker.walk(boundary, points, u32(first), region)
    if take shell is some(ring) { outlines.push(Outline { shell: ring, holes: [] }) }
    outlines[region].holes.append(holes)
  }

  outlines
}

// The rings of one closed walk. A walk comes back to a point where an island touches the shell or
// another island, and is cut into separate rings there.
data Walk { shell: Ring? = none, holes: List<Ring> = [] }

fn Walk.add_ring(edit self, path: [u32], all_points: [Point]) {
  least = path.find_min_by(point => point) else panic("a ring has points")
  points = List.filled_by(path.size, at => all_points[path[(least + at) % path.size]])
  area = twice_signed_area(points)
  ring = Ring { points, twice_area: area.abs() }
  if area > 0 { @shell = ring } else { @holes.push(ring) }
}

type Walker {
  region_of: List<u32?>,      // For each link that's been followed.
  path: List<u32> = [],       // The walk's points that aren't in a ring yet.
  place_on_path: List<u32?>,  // For each point.
}

fn Walker.new(boundary: Boundary) -> Walker {
  Walker {
    region_of: List.filled(boundary.links.size, none),
    place_on_path: List.filled(boundary.corners.size, none),
  }
}

fn Walker.walk(edit self, boundary: Boundary, points: [Point], first: u32, region: u32) -> Walk {
  var walk = Walk {}, at = first
  while @region_of[at] is none {
    @region_of[at] = region
    link = boundary.links[at]
    if @place_on_path[link.from] is some(place) { @cut_ring(place, points, edit walk) }
    @place_on_path[link.from] = u32(@path.size)
    @path.push(link.from)
    at = link.next
  }

  @cut_ring(0, points, edit walk)
  walk
}

// Turns the end of the path, from this place on, into a ring.
fn Walker.cut_ring(edit self, place: u32, points: [Point], edit walk: Walk) {
  walk.add_ring(@path[place..], points)
  for point in @path[place..] { @place_on_path[point] = none }
  @path.truncate(place)
}
