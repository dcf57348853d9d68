// Follows the pools that --keep-pools keeps through the shallower extents.
//
// A pool is *stranded* in an extent that drops the puddle around it. All of a pool lies in one of
// that extent's outlines, so the ground beside any of its edges tells for the whole pool. An extent
// holds whatever a deeper one held, so only the pools that are still stranded are looked at again.
import ./edges { Edge, edge_between }
import ./outlines { Outlines }
import ./point_list { PointList }
import ./sweep { are_wet }

// The rings are in the order of the sweep.
pub type Pools { pub readonly outlines: Outlines, pub readonly rings: List<Size> }

pub fn Pools.new(take outlines: Outlines, take rings: List<Size>, points: PointList) -> Pools {
  rings.sort_by(ring => {
    least = points.at(outlines.corners(ring)[0])
    (least.x, least.y)
  })

  Pools { outlines, rings }
}

// Takes the edges of a shallower extent, after cleaning.
pub fn Pools.retain_stranded(edit self, extent: [Edge], points: PointList) {
  // A ring begins at its least point, so its first edge has the pool above it, even around a hole.
  probes = @rings.map(ring => edge_between(@outlines.corners(ring)[0], @outlines.corners(ring)[1]))
  are_held = are_wet(extent, probes, points) catch _ { panic("an extent's outlines don't overlap") }
  var stranded = List<Size>()
  for at, is_held in are_held {
    if not is_held { stranded.push(@rings[at]) }
  }

  @rings = stranded
}

pub fn Pools.twice_area(self) -> i128 { @rings.sum(ring => @outlines.twice_signed_area(ring)) }
