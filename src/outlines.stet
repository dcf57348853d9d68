// Traces a band's boundary into outlines and their holes.
import ./edges { Edge, edge_between }
import ./geometry { twice_signed_area }
import ./point_list { PointList }
import ./sweep { Boundary }
import ./trail { Trail }

// An outline is one region, whose cells are connected by their edges. Its first ring is its shell,
// which runs counterclockwise, and the rest are its holes, which run clockwise.
pub type Outlines {
  rings: Rings,
  order: List<u32>,  // The rings, outline by outline.
  // Where each outline's rings begin in that order, and then where the last one's end.
  first_rings: List<u32>,
}

// These are in the order that they were traced.
type Rings { corners: List<u32> = [], starts: List<u32> = [0], twice_signed_areas: List<i128> = [] }

pub fn Outlines.count(self) -> Size { @first_rings.size - 1 }
pub fn Outlines.ring_count(self) -> Size { @order.size }

// Rings are numbered outline by outline, so an outline's run from its shell to its last ring.
pub inline fn Outlines.shell_of(self, outline: Int) -> Size { @first_rings[outline] }

pub inline fn Outlines.last_ring_of(self, outline: Int) -> Size {
  Int(@first_rings[outline + 1]) - 1
}

pub inline fn Outlines.hole_count(self, outline: Int) -> Size {
  @last_ring_of(outline) - @shell_of(outline)
}

// Returns the ring of the hole that's at this position among the outline's holes.
pub inline fn Outlines.hole_of(self, outline: Int, at: Size) -> Size { @shell_of(outline) + 1 + at }

pub fn Outlines.outline_of(self, ring: Int) -> Size {
  @first_rings.partition_point(first => first <= ring) - 1
}

// A ring begins at its least point, and visits no point twice.
pub inline fn Outlines.corners(self, ring: Int) -> [u32] {
  @rings.corners[@rings.starts[@order[ring]]..@rings.starts[Int(@order[ring]) + 1]]
}

// It runs from the outline's least point, and has the outline above it. The outlines are in the
// order that the sweep meets these edges.
pub fn Outlines.first_edge(self, outline: Int) -> Edge {
  shell = @corners(@shell_of(outline))
  edge_between(shell[0], shell[1])
}

// Passes on a ring's edges in order. They have the region on their left.
pub inline fn Outlines.each_edge(self, ring: Int, handle: fn(Edge)) {
  corners = @corners(ring)
  for at in 1..corners.size { handle(edge_between(corners[at - 1], corners[at])) }
  handle(edge_between(corners[corners.size - 1], corners[0]))
}

// It's negative for a hole.
pub inline fn Outlines.twice_signed_area(self, ring: Int) -> i128 {
  @rings.twice_signed_areas[@order[ring]]
}

pub inline fn Outlines.twice_area(self, ring: Int) -> i128 { @twice_signed_area(ring).abs() }

// Returns twice the area of an outline's shell, less its holes.
pub fn Outlines.twice_net_area(self, outline: Int) -> i128 {
  var area = @twice_area(@shell_of(outline))
  for at in 0..@hole_count(outline) { area -= @twice_area(@hole_of(outline, at)) }
  area
}

// Returns twice the area of all the outlines, less their holes.
pub fn Outlines.twice_total_area(self) -> i128 {
  var total = i128(0)
  for outline in 0..@count() {
    area = @twice_net_area(outline)
    if area <= 0 { panic("an outline is larger than its holes") }
    total += area
  }

  total
}

pub fn Outlines.new(take boundary: Boundary, points: PointList) -> Outlines {
  var walker = Walker(boundary)
  walker.follow_all(points)
  walker.into_outlines()
}

// Their rings are measured while they're still in the cache.
const links_per_pass = 32 * 1024
const lookahead = 4096
const long_walk = 64

// Once a link has been followed, its next link is itself, and its region has replaced its start.
pub type Walker {
  boundary: Boundary,
  first_unseen: Size = 0,
  next_tip: Size = 0,
  steps: List<u32> = [],  // The walk's points.
  path: Trail,            // Those that aren't in a ring yet.
  rings: Rings = Rings {},
  region_of_ring: List<u32> = [],
  region_count: u32 = 0,
}

pub fn Walker.new(take boundary: Boundary) -> Walker {
  var walker = Walker { path: Trail(boundary.corners.size), boundary }
  walker.rings.corners.reserve(walker.boundary.starts.size)
  walker
}

// Follows the walks that start among this many links, and returns false if no links are left.
pub fn Walker.advance(edit self, link_count: Size, points: PointList) -> Bool {
  end = min(@first_unseen + link_count, @boundary.starts.size)
  for first in @first_unseen..end {
    @boundary.starts.prefetch(first + lookahead)
    @boundary.next_links.prefetch(first + lookahead)
    if @boundary.next_links[first] == first { continue }

    region = @region_at(u32(first))
    @follow(u32(first), region)
    @cut_rings(region)
  }

  @rings.measure_new(points)
  @first_unseen = end
  end < @boundary.starts.size
}

// Follows all the walks that are left, without a pause.
pub fn Walker.follow_all(edit self, points: PointList) {
  while @advance(links_per_pass, points) {}
}

pub fn Walker.outline_beside(self, followed_link: u32) -> Size {
  require @boundary.next_links[followed_link] == followed_link

  @boundary.starts[followed_link]
}

pub fn Walker.into_outlines(take self) -> Outlines {
  Walker { rings, region_of_ring, region_count, .. } = take self
  group_rings(rings, region_of_ring, region_count)
}

// Walks start at the first link that hasn't been followed, which is the lowest at the walk's least
// point. If that's a tip, the walk goes around islands, in the same region as the floor across the
// water. Otherwise it goes around a new region.
inline fn Walker.region_at(edit self, first: u32) -> u32 {
  while @boundary.tips.get(@next_tip) is some(tip) and tip.link <= first {
    @next_tip += 1
    if tip.link == first { return @boundary.starts[tip.floor] }
  }

  @region_count += 1
  @region_count - 1
}

inline fn Walker.follow(edit self, first: u32, region: u32) {
  var at = first
  @steps.clear()
  loop {
    point = replace(edit @boundary.starts[at], region)
    @boundary.corners.prefetch(point)
    @steps.push(point)
    if @steps.size > long_walk { prefetch_around(@boundary.next_links, at) }
    at = replace(edit @boundary.next_links[at], at)
    if at == first { break }
  }
}

// Each step waits for the one before it. The links that follow are somewhere near, so a walk that
// keeps guessing on both sides finds most of them in the cache.
inline fn prefetch_around(next_links: [u32], at: Int) {
  for distance in [-1040, -1024, -512, 512, 1024, 1040] { next_links.prefetch(at + distance) }
}

// A walk comes back to a point where an island touches the shell or another island, and is cut into
// separate rings there.
inline fn Walker.cut_rings(edit self, region: u32) {
  for step in 0..@steps.size {
    point = @steps[step]
    if @path.find(point) is some(place) { @cut_ring(place, region) }
    @path.push(point)
  }

  @cut_ring(0, region)
}

// Turns the end of the path, from this place on, into a ring.
fn Walker.cut_ring(edit self, place: Size, region: u32) {
  claim @path.points == (old @path.points)[..place]

  @rings.add(@path.points[place..], @boundary.corners)
  @region_of_ring.push(region)
  @path.truncate(place)
}

// The ring has each of the path's points once, in the same order around, from the least one on.
inline fn Rings.add(edit self, path: [u32], corners: [u32]) {
  spec start = old @corners.size
  claim @corners.size == start + path.size and @corners[..start] == old @corners
  claim @starts == old @starts + [u32(@corners.size)]
  claim every step in 0..path.size {
    corners.get(around(path, least_place(path) + step)) == @corners[start + step]
  }

  least = least_place(path)
  for step in 0..path.size {
    @corners.push(
      corners[path[least + step - if least + step < path.size { 0 } else { path.size }]]
    )
  }

  @starts.push(u32(@corners.size))
}

spec fn around(path: [u32], at: Int) -> Int { path.get(at) else path.get(at - path.size) else -1 }

inline fn least_place(path: [u32]) -> Size {
  claim path.is_empty() or (result < path.size and every point in path { path[result] <= point })

  var least = 0, least_point = u32.max_value()
  for at, point in path {
    invariant if at == 0 {
      least == 0 and least_point == u32.max_value()
    } else {
      0 <= least < at and path[least] == least_point
    }

    invariant every i in 0..at { least_point <= path[i] }

    least = if point < least_point { at } else { least }
    least_point = min(least_point, point)
  }

  least
}

fn Rings.measure_new(edit self, points: PointList) {
  corners = @corners[..]
  for ring in @twice_signed_areas.size..@starts.size - 1 {
    start: Int = @starts[ring]
    area = twice_signed_area(@starts[ring + 1] - start, at => {
      if corners.get(start + at + 64) is some(later) { points.prefetch(later) }
      points.at(corners[start + at])
    })

    @twice_signed_areas.push(area)
  }
}

// Puts each region's shell first, and then its holes in the order that they were traced.
fn group_rings(take rings: Rings, region_of_ring: [u32], region_count: u32) -> Outlines {
  var first_rings = List.filled(Int(region_count) + 1, u32(0))
  for region in region_of_ring { first_rings[Int(region) + 1] += 1 }
  for region in 0..region_count { first_rings[region + 1] += first_rings[region] }

  var order = List.filled(region_of_ring.size, u32(0)), last_holes = copy first_rings
  for ring, region in region_of_ring {
    is_hole = rings.twice_signed_areas[ring] < 0
    last_holes[region] += u32(Int(is_hole))
    order[if is_hole { last_holes[region] } else { first_rings[region] }] = u32(ring)
  }

  // Regions that touch at a corner would have a shell each if they were taken for one.
  for region in 0..region_count {
    if last_holes[region] + 1 != first_rings[region + 1] { panic("a region has exactly one shell") }
  }

  Outlines { rings, order, first_rings }
}
