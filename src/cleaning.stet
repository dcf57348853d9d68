// Cleans a finished map of small islands and puddles.
//
// Each band's extent is traced and cleaned by itself. A cleaned extent still holds the deeper ones,
// since their holes, outlines and pools lie within its own. So a band's ground is what's between
// the rings of its extent and those of the next.
import ./cleaning_record { Change, CleaningRecord, CleaningRequest }
import ./edges { Edge, twin_of }
import ./extents { clean_extent }
import ./outlines { Outlines }
import ./point_list { PointList }
import ./pools { probes_of, trace_with_pools }
import ./shore { shore_of }
import ./sweep { Sweep }
import ./zones { FloodMap, Zone }

pub fn clean(take map: FloodMap, request: CleaningRequest) -> FloodMap {
  require map.cleaning is none

  spec given = (old map).zones
  claim result.cleaning?.request == request
  claim result.zones.size == given.size
  claim every band, zone in result.zones { zone.cells == given[band].cells }

  var (uncleaned, points) = map.into_parts()
  var zones = List<Zone>(), changes = List<Change>(), extent = Extent {}
  while uncleaned.pop() is some(zone) {
    invariant zones.size + uncleaned.size == given.size
    invariant every at, done in zones { done.cells == given[given.size - 1 - at].cells }

    if zone.cells.cell_count == 0 {
      zones.push(zone)  // It has no ground, and the same extent as the next deeper band.
    } else {
      outlines = extent.add_band(uncleaned.size, zone.outlines, request, points)
      zones.push(Zone(outlines, zone.cells))
    }

    changes.push(extent.change)
  }

  zones.reverse()
  changes.reverse()
  FloodMap(zones, points, CleaningRecord { request, changes })
}

// The extent of the bands that have been cleaned so far, from the deepest up.
data Extent {
  edges: List<Edge> = [],          // Its rings before cleaning.
  cleaned_edges: List<Edge> = [],  // The rings that cleaning left.
  probes: List<Edge> = [],         // An edge of each outline that held a pool before cleaning.
  change: Change = Change {},
}

// Grows the extent by the next shallower band that has cells, and returns that band's outlines in
// the cleaned map.
fn Extent.add_band(
  edit self,
  band: Size,
  outlines: Outlines,
  request: CleaningRequest,
  points: PointList,
) -> Outlines {
  shore = shore_of([all_edges(outlines)[..], @edges[..]])
  (traced, has_pool) = trace_with_pools(shore, points, @probes, band, request.pool_band)
  @edges = all_edges(traced.outlines)
  @probes = probes_of(traced.outlines, has_pool)

  cleaned = clean_extent(traced, request, has_pool)
  @change = cleaned.change
  deeper_edges = replace(edit @cleaned_edges, edges_of_rings(traced.outlines, cleaned.rings))
  between(@cleaned_edges, deeper_edges, points)
}

fn between(outer: [Edge], inner: [Edge], points: PointList) -> Outlines {
  edges = shore_of([outer, inner.map(twin_of)[..]])
  boundary = Sweep([edges], points).finish(points) catch _ {
    panic("a cleaned extent holds the deeper ones")
  }

  Outlines(boundary, points)
}

fn all_edges(outlines: Outlines) -> List<Edge> {
  edges_of_rings(outlines, List.filled_by(outlines.ring_count(), ring => ring))
}

fn edges_of_rings(outlines: Outlines, rings: [Size]) -> List<Edge> {
  var edges = List<Edge>()
  for ring in rings { outlines.each_edge(ring, edge => edges.push(edge)) }
  edges
}
