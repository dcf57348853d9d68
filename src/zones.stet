// Turns each band's finished boundary into a zone, and checks the zone's area.
import parallel
import ./edge_table { Edge }
import ./outlines { Outline, trace_outlines }
import ./point_list { PointList }
import ./sweep { join_edges }

// What a band's cells add up to.
pub data Totals { cell_count: Int = 0, twice_area: i128 = 0 }

pub fn Totals.add(edit self, more: Totals) {
  @cell_count += more.cell_count
  @twice_area += more.twice_area
}

// A band after its last cell. The edges that survived may be in several lists.
pub data DissolvedBand { edges: List<List<Edge>>, cells: Totals }

// All the ground in one band.
pub data Zone { outlines: List<Outline>, cells: Totals }

pub fn trace_zones(bands: [DissolvedBand], corners: PointList) -> List<Zone> {
  parallel.map(bands, band => trace_zone(band, corners))
}

fn trace_zone(band: DissolvedBand, corners: PointList) -> Zone {
  outlines = trace_outlines(join_edges(band.edges, corners), corners)
  var twice_area = i128(0)
  for outline in outlines { twice_area += outline.twice_net_area() }
  if twice_area != band.cells.twice_area { panic("a band's outlines have the area of its cells") }

  Zone { outlines, cells: band.cells }
}
