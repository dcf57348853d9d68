// Finds which outlines of an extent hold a *pool*, which is water that --keep-pools keeps.
//
// Each outline of a deeper extent lies within one outline of this one. So one probe is enough for
// each of those that held a pool, however many it held.
import ./edges { Edge }
import ./outlines { Outlines }

// Whether all of this band's extent is pools.
pub fn is_all_pools(band: Size, pool_band: Size?) -> Bool {
  pool_band is some(first) and band >= first
}

// Returns whether each of an extent's outlines holds a pool, given those that the probes are in.
pub fn find_pools(outline_count: Size, probed: [Size], band: Size, pool_band: Size?) -> List<Bool> {
  claim result.size == outline_count
  claim every outline, has_pool in result {
    has_pool == (probed.has(outline) or (pool_band is some(first) and band >= first))
  }

  var has_pool = List.filled(outline_count, is_all_pools(band, pool_band))
  for outline in probed { has_pool[outline] = true }
  has_pool
}

// Returns the probes for the next shallower extent.
pub fn probes_of(outlines: Outlines, has_pool: [Bool]) -> List<Edge> {
  var probes = List<Edge>()
  for outline in 0..outlines.count() {
    if has_pool[outline] { probes.push(outlines.first_edge(outline)) }
  }

  probes
}
