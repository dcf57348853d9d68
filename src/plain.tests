// The whole command in its plain form: one cell at a time, on one core, with ordinary lists and
// maps. The tuned program has to give the same bytes, and the same message for a bad mesh.
import ./bands { Bands }
import ./geometry { Point, turn }
import ./mesh_lines { parse_lines }

pub type Answer = mapped(map: Text, peak_edges: List<Int>) | refused(Text)

data Refusal { message: Text }
type Side = (Int, Int)  // From one corner number to another.
data Zone { open: Set<Side> = Set(), peak: Int = 0, cells: Int = 0, twice_area: i128 = 0 }

pub fn plain_answer(mesh: [u8], bands: Bands) -> Answer {
  (corners, zones) = read_mesh(mesh, bands) catch e { return :refused(e.message) }
  outlines = zones.map(zone => trace(sweep(zone.open.keys(), corners))) catch e {
    return :refused(e.message)
  }

  // If all the water were one band, it still wouldn't cover any ground twice.
  _ = sweep(without_twins(zones.flat_map(zone => zone.open.keys())), corners) catch e {
    return :refused(e.message.replace("one band", "different bands"))
  }

  :mapped(map_text(bands, zones, outlines), zones.map(zone => zone.peak))
}

fn overlap(near: Point) -> Text { "two cells of one band overlap, near ({near.x}, {near.y})" }

fn read_mesh(mesh: [u8], bands: Bands) -> (Map<Int, Point>, List<Zone>) {
  var corners = Map<Int, Point>(), zones = bands.limits.map(_ => Zone {}), has_ended = false
  for index, line in parse_lines(mesh) {
    {
      if has_ended and line is not :blank { fail Refusal { message: "the mesh has already ended" } }
      match line {
        :corner(number, point) => {
          if corners.has(number) {
            fail Refusal { message: "corner {number} was already given" }
          }

          corners[number] = point
        }
        :cell(cell) => {
          numbers = cell.corners.map(number => Int(number))
          points = numbers.map(number => point_of(corners, number))
          if bands.band_of(cell.depth) is some(band) { zones[band].add(numbers, points) }
        }
        :end => has_ended = true
        :blank => {}
        :malformed(reason) => fail Refusal { message: reason.message }
      }
    } catch e {
      fail Refusal { message: "line {index + 1}: {e.message}" }
    }
  }

  if has_ended { return (corners, zones) }
  fail Refusal { message: "the mesh has no end line, so it may have been cut short" }
}

fn point_of(corners: Map<Int, Point>, number: Int) -> Point {
  corners.get(number) else fail Refusal { message: "corner {number} hasn't been given yet" }
}

fn Zone.add(edit self, numbers: [Int], points: [Point]) {
  area = turn(points[0], points[1], points[2])
  if area == 0 { return }
  for (from, to) in if area > 0 { [(0, 1), (1, 2), (2, 0)] } else { [(0, 2), (2, 1), (1, 0)] } {
    side = (numbers[from], numbers[to])
    if @open.has(side) { fail Refusal { message: overlap(points[from]) } }
    if not @open.swap_remove((side.1, side.0)) { @open.add(side) }
    @peak = max(@peak, @open.size)
  }

  @cells += 1
  @twice_area += area.abs()
}

fn without_twins(sides: [Side]) -> List<Side> {
  var kept = List<Side>()
  for side in sides {
    if kept.find((side.1, side.0)) is some(twin) { _ = kept.remove(twin) } else { kept.push(side) }
  }

  kept
}

data Span { left: Point, right: Point, is_floor: Bool, link: Int = 0 }
data Link { from: Point, next: Int, floor: Int? }

fn place(point: Point) -> (Int, Int) { (point.x, point.y) }

fn sweep(sides: [Side], corners: Map<Int, Point>) -> List<Link> {
  var waiting = List<Span>(), points = List<Point>()
  for side in sides {
    (from, to) = (point_of(corners, side.0), point_of(corners, side.1))
    is_floor = place(from) < place(to)
    (left, right) = if is_floor { (from, to) } else { (to, from) }
    waiting.push(Span { left, right, is_floor })
    points.push_unique(from)
  }

  var line = List<Span>(), links = List<Link>()
  for here in points.sorted_by(place) {
    var at = line.count(span => turn(span.left, span.right, here) > 0)
    var spokes = List<(Int, Bool)>(), starting = waiting.filter(span => span.left == here)
    while at < line.size and turn(line[at].left, line[at].right, here) == 0 {
      ended = line.remove(at)
      if ended.right != here { starting.push(Span { ..ended, left: here }) }
      spokes.insert(0, (ended.link, not ended.is_floor))
    }

    for span in cancel_facing(starting, here, edit waiting) {
      below = line.get(at - 1).map(other => other.link)
      line.insert(at, Span { ..span, link: links.size })
      check_neighbors(line, at, here)
      spokes.push((links.size, span.is_floor))
      links.push(Link { from: here, next: 0, floor: if span.is_floor { none } else { below } })
      at += 1
    }

    check_neighbors(line, at, here)
    for index, (link, is_outgoing) in spokes {
      if not is_outgoing { continue }
      links[link].from = here
      links[spokes[(index + 1) % spokes.size].0].next = link
    }
  }

  links
}

fn cancel_facing(take starting: List<Span>, here: Point, edit waiting: List<Span>) -> List<Span> {
  starting.sort_with((a, b) => turn(here, a.right, b.right) > 0)
  var kept = List<Span>()
  for span in starting {
    if kept.last() is some(other) and turn(here, other.right, span.right) == 0 {
      if other.is_floor == span.is_floor { fail Refusal { message: overlap(here) } }
      if place(other.right) < place(span.right) { waiting.push(Span { ..span, left: other.right }) }
      if place(span.right) < place(other.right) { waiting.push(Span { ..other, left: span.right }) }
      _ = kept.pop()
    } else {
      kept.push(span)
    }
  }

  kept
}

fn check_neighbors(line: [Span], upper: Int, here: Point) {
  has_floor = line.get(upper - 1) is some(span) and span.is_floor
  has_ceiling = line.get(upper) is some(span) and not span.is_floor
  if has_floor != has_ceiling { fail Refusal { message: overlap(here) } }

  (some(a), some(b)) = (line.get(upper - 1), line.get(upper)) else return
  if crosses(a.left, a.right, b.left, b.right) {
    fail Refusal { message: overlap(if place(a.left) < place(b.left) { b.left } else { a.left }) }
  }
}

// Returns true if the segments ab and cd pass through each other. Touching doesn't count.
fn crosses(a: Point, b: Point, c: Point, d: Point) -> Bool {
  separates(a, b, c, d) and separates(c, d, a, b)
}

// Returns true if c and d are on opposite sides of the line through a and b.
fn separates(a: Point, b: Point, c: Point, d: Point) -> Bool {
  turn(a, b, c).sign() * turn(a, b, d).sign() < 0
}

fn spot(x: Int, y: Int) -> Point { Point { x, y } }

test "segments that only touch don't cross" {
  expect crosses(spot(0, 0), spot(2, 2), spot(0, 2), spot(2, 0))
  expect not crosses(spot(0, 0), spot(2, 2), spot(1, 1), spot(2, 0))
  expect not crosses(spot(0, 0), spot(2, 2), spot(1, 1), spot(3, 3))
  expect not crosses(spot(0, 0), spot(1, 1), spot(0, 5), spot(5, 0))
}

type Ring = List<Point>

// Returns each outline's shell, and then its holes.
fn trace(links: [Link]) -> List<List<Ring>> {
  var outlines = List<List<Ring>>(), region_of = Map<Int, Int>()
  for first, link in links {
    if region_of.has(first) { continue }
    if link.floor is none { outlines.push([]) }
    region = link.floor.map(floor => region_of.get(floor) else panic("a floor is traced first"))
      else (outlines.size - 1)

    var rings = List<Ring>(), path = List<Point>(), at = first
    while not region_of.has(at) {
      region_of[at] = region
      if path.find(links[at].from) is some(start) { rings.push(path.split_off(start)) }
      path.push(links[at].from)
      at = links[at].next
    }

    rings.push(path)
    for edit ring in rings {
      ring.rotate_left(ring.find_min_by(place) else 0)
      outlines[region].insert(if twice_area(ring) > 0 { 0 } else { outlines[region].size }, ring)
    }
  }

  outlines
}

fn twice_area(ring: [Point]) -> i128 {
  var total = i128(0)
  for at in 2..ring.size { total += turn(ring[0], ring[at - 1], ring[at]) }
  total
}

fn area_text(twice: i128) -> Text { "{twice / 2}{if twice % 2 == 0 { "" } else { ".5" }}" }

fn map_text(bands: Bands, zones: [Zone], outlines: [List<List<Ring>>]) -> Text {
  var totals = List<Text>(), features = List<Text>()
  for band, zone in zones {
    max_depth = bands.limits.get(band + 1).map(limit => "{limit}") else "null"
    members = "\"band\":{band + 1},\"min_depth\":{bands.limits[band]},\"max_depth\":{max_depth}"
    counts = "\"cells\":{zone.cells},\"outlines\":{outlines[band].size}"
    totals.push("\n\{{members},{counts},\"area\":{area_text(zone.twice_area)}}")
    for rings in outlines[band] { features.push(feature_text(members, rings)) }
  }

  `{"type":"FeatureCollection","bands":[`
    + "{totals.join(",")}\n],\"features\":[{features.join(",")}\n]}\n"
}

fn feature_text(members: Str, rings: [Ring]) -> Text {
  areas = rings.map(ring => area_text(twice_area(ring).abs()))
  paths = rings.map(ring => (ring + [ring[0]]).map(point => "[{point.x},{point.y}]").join(","))
  "\n\{\"type\":\"Feature\",\"properties\":\{{members},"
    + "\"area\":{area_text(rings.sum(ring => twice_area(ring)))},"
    + "\"outer_area\":{areas[0]},\"hole_areas\":[{areas[1..].join(",")}]},"
    + "\"geometry\":\{\"type\":\"Polygon\",\"coordinates\":[[{paths.join("],[")}]]}}"
}
