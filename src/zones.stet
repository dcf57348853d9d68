// Turns each band's finished boundary into a zone, and checks the zone's area.
import ./edge_table { Edge }
import ./outlines { Outlines, trace_outlines }
import ./point_list { PointList }
import ./sweep { join_edges }

// What a band's cells add up to.
pub data Totals { cell_count: Int = 0, twice_area: i128 = 0 }

pub fn Totals.add(edit self, more: Totals) {
  @cell_count += more.cell_count
  @twice_area += more.twice_area
}

// A band after its last cell. The edges that survived may be in several lists.
pub data DissolvedBand { edges: List<List<Edge>>, cells: Totals }

// All the ground in one band.
pub data Zone { outlines: Outlines, cells: Totals }

// The zones are in the order of their bands, and their outlines' corners are among the points.
pub data FloodMap { zones: List<Zone>, points: PointList }

pub fn trace_zones(take bands: List<DissolvedBand>, take points: PointList) -> FloodMap {
  var jobs = List<(DissolvedBand, Zone?)>()
  for band in take bands { jobs.push((band, none)) }
  jobs.parallel_each((_, edit job) => {
    job.1 = trace_zone(job.0.edges.take(), job.0.cells, points)
  })

  var zones = List<Zone>()
  for (_, zone) in take jobs { zones.push(zone else panic("every band has been traced")) }
  FloodMap { zones, points }
}

fn trace_zone(take edges: List<List<Edge>>, cells: Totals, points: PointList) -> Zone {
  outlines = trace_outlines(join_edges(edges, points), points)
  var twice_area = i128(0)
  for outline in 0..outlines.count() { twice_area += outlines.twice_net_area(outline) }
  if twice_area != cells.twice_area { panic("a band's outlines have the area of its cells") }

  Zone { outlines, cells }
}
