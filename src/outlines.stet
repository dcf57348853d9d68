// Traces a band's boundary into outlines and their holes.
import hint
import ./geometry { twice_signed_area }
import ./point_list { PointList }
import ./sweep { Boundary }

// An outline is one region, whose cells are connected by their edges. Its first ring is its shell,
// which runs counterclockwise, and the rest are its holes, which run clockwise.
pub type Outlines {
  rings: Rings,
  order: List<u32>,  // The rings, outline by outline.
  // Where each outline's rings begin in that order, and then where the last one's end.
  pub readonly first_rings: List<u32>,
}

// These are in the order that they were traced.
type Rings { corners: List<u32> = [], starts: List<u32> = [0], twice_signed_areas: List<i128> = [] }

pub fn Outlines.count(self) -> Size { @first_rings.size - 1 }
pub fn Outlines.ring_count(self) -> Size { @order.size }

// A ring begins at its least point, and visits no point twice.
pub inline fn Outlines.corners(self, ring: Int) -> [u32] {
  @rings.corners[@rings.starts[@order[ring]]..@rings.starts[Int(@order[ring]) + 1]]
}

pub inline fn Outlines.twice_area(self, ring: Int) -> i128 {
  @rings.twice_signed_areas[@order[ring]].abs()
}

// Returns twice the area of an outline's shell, less its holes.
pub fn Outlines.twice_net_area(self, outline: Int) -> i128 {
  shell: Int = @first_rings[outline]
  var area = @twice_area(shell)
  for hole in shell + 1..@first_rings[outline + 1] { area -= @twice_area(hole) }
  area
}

const lookahead = 4096

// Once a link has been followed, its `next` is itself, and its `floor` is its region.
pub type Walker {
  boundary: Boundary,
  first_unseen: Size = 0,
  path: List<u32> = [],      // The walk's points that aren't in a ring yet.
  place_on_path: List<u32>,  // For each point. It's out of date unless the path agrees.
  rings: Rings = Rings {},
  region_of_ring: List<u32> = [],
  region_count: u32 = 0,
}

pub fn Walker.new(take boundary: Boundary) -> Walker {
  var walker = Walker { place_on_path: List.filled(boundary.corners.size, 0), boundary }
  walker.rings.corners.reserve(walker.boundary.links.size)
  walker
}

// Follows the walks that start among this many links, and returns false if no links are left.
//
// Walks start at the first link that hasn't been followed, which is the lowest at the walk's least
// point. If the band is above that link, the walk goes around a new region. If it's below, the walk
// goes around islands, in the same region as the floor across the water.
pub fn Walker.advance(edit self, link_count: Size, points: PointList) -> Bool {
  end = min(@first_unseen + link_count, @boundary.links.size)
  for first in @first_unseen..end {
    @boundary.links.prefetch(first + lookahead)
    if @boundary.links[first].next != first { @walk(u32(first)) }
  }

  @rings.measure_new(points)
  @first_unseen = end
  end < @boundary.links.size
}

pub fn Walker.into_outlines(take self) -> Outlines {
  Walker { rings, region_of_ring, region_count, .. } = take self
  group_rings(rings, region_of_ring, region_count)
}

// A walk comes back to a point where an island touches the shell or another island, and is cut into
// separate rings there.
inline fn Walker.walk(edit self, first: u32) {
  floor = @boundary.links[first].floor
  region = if floor == first { @region_count } else { @boundary.links[floor].floor }
  @region_count += u32(Int(floor == first))

  var at = first
  loop {
    link = @boundary.links[at]
    @boundary.links[at].next = at
    @boundary.links[at].floor = region
    place = @place_on_path[link.from]
    if place < @path.size and @path[place] == link.from { @cut_ring(place, region) }
    @place_on_path[link.from] = u32(@path.size)
    @path.push(link.from)
    at = link.next
    if at == first { break }
  }

  @cut_ring(0, region)
}

// Turns the end of the path, from this place on, into a ring.
fn Walker.cut_ring(edit self, place: u32, region: u32) {
  path = @path[place..]
  var least = 0
  for at, point in path {
    if point < path[least] { least = at }
  }

  for point in path[least..] { @rings.corners.push(@boundary.corners[point]) }
  for point in path[..least] { @rings.corners.push(@boundary.corners[point]) }
  @rings.starts.push(u32(@rings.corners.size))
  @region_of_ring.push(region)
  @path.truncate(place)
}

fn Rings.measure_new(edit self, points: PointList) {
  hint.no_inline()
  corners = @corners[..]
  for ring in @twice_signed_areas.size..@starts.size - 1 {
    start: Int = @starts[ring]
    area = twice_signed_area(@starts[ring + 1] - start, at => {
      if corners.get(start + at + 64) is some(later) { points.prefetch(later) }
      points.at(corners[start + at])
    })

    @twice_signed_areas.push(area)
  }
}

// Puts each region's shell first, and then its holes in the order that they were traced.
fn group_rings(take rings: Rings, region_of_ring: [u32], region_count: u32) -> Outlines {
  var first_rings = List.filled(Int(region_count) + 1, u32(0))
  for region in region_of_ring { first_rings[Int(region) + 1] += 1 }
  for region in 0..region_count { first_rings[region + 1] += first_rings[region] }

  var order = List.filled(region_of_ring.size, u32(0)), last_holes = copy first_rings
  for ring, region in region_of_ring {
    is_hole = rings.twice_signed_areas[ring] < 0
    last_holes[region] += u32(Int(is_hole))
    order[if is_hole { last_holes[region] } else { first_rings[region] }] = u32(ring)
  }

  Outlines { rings, order, first_rings }
}
