// Cleans a finished map of small islands and puddles.
//
// Each band's extent is traced and cleaned by itself. A cleaned extent still holds the deeper ones,
// since their holes and outlines lie within its own. So a band's ground is what's between the rings
// of its extent and those of the next. The exception is a kept pool in a puddle that's dropped, so
// such a pool is put back in that extent, and doesn't count as dropped from it.
import ./edges { Edge, twin_of }
import ./extents { Change, Sizes, clean_extent }
import ./nesting { Nesting }
import ./outlines { Outlines }
import ./point_list { PointList }
import ./pools { Pools }
import ./shore { shore_of }
import ./sweep { Sweep }
import ./zones { Cleaning, FloodMap, Zone }

// Pools are kept in `pool_band` and all deeper bands.
pub fn clean(take map: FloodMap, sizes: Sizes, pool_band: Size? = none) -> FloodMap {
  require map.cleaning is none

  spec given = (old map).zones
  claim result.cleaning?.sizes == sizes
  claim result.cleaning is some(cleaning) and cleaning.pool_band == pool_band
  claim result.zones.size == given.size
  claim every band, zone in result.zones { zone.cells == given[band].cells }

  var (uncleaned, points) = map.into_parts()
  var zones = List<Zone>(), changes = List<Change>()
  var deeper = List<Edge>(), deeper_cleaned = List<Edge>(), pools: Pools? = none
  while uncleaned.pop() is some(zone) {
    invariant every at, done in zones { done.cells == given[given.size - 1 - at].cells }

    extent = Nesting(shore_of([all_edges(zone.outlines)[..], deeper[..]]), points) catch _ {
      panic("the zones of a map don't overlap")
    }

    deeper = all_edges(extent.outlines)
    band = uncleaned.size
    var cleaned = clean_extent(extent, sizes.for_band(band, pool_band))
    var edges = edges_of(extent.outlines, cleaned.rings)
    if edit pools is some(stranded) {
      stranded.retain_stranded(edges, points)
      edges.append(edges_of(stranded.outlines, stranded.rings))
      cleaned.change.twice_dropped -= stranded.twice_area()
    } else if pool_band == band {
      pools = Pools(extent.outlines, cleaned.rings, points)
    }

    zones.push(Zone(between(edges, deeper_cleaned, points), zone.cells))
    changes.push(cleaned.change)
    deeper_cleaned = edges
  }

  zones.reverse()
  changes.reverse()
  FloodMap(zones, points, Cleaning { sizes, pool_band, changes })
}

fn between(outer: [Edge], inner: [Edge], points: PointList) -> Outlines {
  edges = shore_of([outer, inner.map(twin_of)[..]])
  boundary = Sweep([edges], points).finish(points) catch _ {
    panic("a cleaned extent holds the deeper ones")
  }

  Outlines(boundary, points)
}

fn all_edges(outlines: Outlines) -> List<Edge> {
  edges_of(outlines, List.filled_by(outlines.ring_count(), ring => ring))
}

fn edges_of(outlines: Outlines, rings: [Size]) -> List<Edge> {
  var edges = List<Edge>()
  for ring in rings { outlines.each_edge(ring, edge => edges.push(edge)) }
  edges
}
