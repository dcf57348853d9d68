// Cleans a finished map of small islands and puddles.
//
// Each band's extent is traced and cleaned by itself. A cleaned extent still holds the deeper ones,
// since their holes, outlines and pools lie within its own. So a band's ground is what's between
// the rings of its extent and those of the next.
import ./cleaning_record { Change, CleaningRecord, CleaningRequest }
import ./edges { Edge, twin_of }
import ./extents { clean_extent }
import ./nesting { Nesting }
import ./outlines { Outlines }
import ./point_list { PointList }
import ./pools { find_pools, is_all_pools, probes_of }
import ./shore { shore_of }
import ./sweep { Sweep }
import ./zones { FloodMap, Zone }

pub fn clean(take map: FloodMap, request: CleaningRequest) -> FloodMap {
  require map.cleaning is none

  spec given = (old map).zones
  claim result.cleaning?.request == request
  claim result.zones.size == given.size
  claim every band, zone in result.zones { zone.cells == given[band].cells }

  var (uncleaned, points) = map.into_parts()
  var zones = List<Zone>(), changes = List<Change>()
  var deeper = List<Edge>(), deeper_cleaned = List<Edge>(), probes = List<Edge>()
  while uncleaned.pop() is some(zone) {
    invariant every at, done in zones { done.cells == given[given.size - 1 - at].cells }

    // With no cells, it has the same extent and pools as the next deeper band, and no ground.
    if zone.cells.cell_count == 0 {
      zones.push(zone)
      changes.push(changes.last() else Change {})
      continue
    }

    band = uncleaned.size
    if is_all_pools(band, request.pool_band) { probes.clear() }  // There's nothing to look for.
    shore = shore_of([all_edges(zone.outlines)[..], deeper[..]])
    extent = Nesting(shore, points, probes) catch _ { panic("the zones of a map don't overlap") }
    has_pool = find_pools(extent.outlines.count(), extent.probed, band, request.pool_band)
    (deeper, probes) = (all_edges(extent.outlines), probes_of(extent.outlines, has_pool))

    cleaned = clean_extent(extent, request, has_pool)
    edges = edges_of(extent.outlines, cleaned.rings)
    zones.push(Zone(between(edges, deeper_cleaned, points), zone.cells))
    changes.push(cleaned.change)
    deeper_cleaned = edges
  }

  zones.reverse()
  changes.reverse()
  FloodMap(zones, points, CleaningRecord { request, changes })
}

fn between(outer: [Edge], inner: [Edge], points: PointList) -> Outlines {
  edges = shore_of([outer, inner.map(twin_of)[..]])
  boundary = Sweep([edges], points).finish(points) catch _ {
    panic("a cleaned extent holds the deeper ones")
  }

  Outlines(boundary, points)
}

fn all_edges(outlines: Outlines) -> List<Edge> {
  edges_of(outlines, List.filled_by(outlines.ring_count(), ring => ring))
}

fn edges_of(outlines: Outlines, rings: [Size]) -> List<Edge> {
  var edges = List<Edge>()
  for ring in rings { outlines.each_edge(ring, edge => edges.push(edge)) }
  edges
}
