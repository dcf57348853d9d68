// Finds which outlines of an extent hold a *pool*, which is water that --keep-pools keeps.
//
// Each outline of a deeper extent lies within one outline of this one. So one probe is enough for
// each of those that held a pool, however many it held.
import ./edges { Edge }
import ./nesting { Nesting }
import ./outlines { Outlines }
import ./point_list { PointList }

// Traces a band's extent, and returns whether each of its outlines holds a pool. The probes are
// those of the next deeper extent.
pub fn trace_with_pools(
  take shore: List<Edge>,
  points: PointList,
  probes: [Edge],
  band: Size,
  pool_band: Size?,
) -> (Nesting, List<Bool>) {
  claim result.1.size == result.0.outlines.count()
  claim every outline, has_pool in result.1 {
    has_pool == (result.0.probed.has(outline) or (pool_band is some(first) and band >= first))
  }

  // If the whole extent is pools, there's nothing to look for.
  is_all_pools = pool_band is some(first) and band >= first
  extent = Nesting(shore, points, if is_all_pools { probes[..0] } else { probes }) catch _ {
    panic("the zones of a map don't overlap")
  }

  var has_pool = List.filled(extent.outlines.count(), is_all_pools)
  for outline in extent.probed { has_pool[outline] = true }
  (extent, has_pool)
}

// Returns the probes for the next shallower extent.
pub fn probes_of(outlines: Outlines, has_pool: [Bool]) -> List<Edge> {
  var probes = List<Edge>()
  for outline in 0..outlines.count() {
    if has_pool[outline] { probes.push(outlines.first_edge(outline)) }
  }

  probes
}
