// Traces outlines, and finds which of them are ponds in the holes of others.
//
// It looks down from where an outline begins, across the dry ground. If it meets a hole's ring, the
// outline is in that hole. If it meets a shell, the two outlines lie side by side.
import ./edges { Edge }
import ./outlines { Outlines, Walker }
import ./point_list { PointList }
import ./survey { Survey }
import ./sweep { Sweep }

pub data Nesting {
  outlines: Outlines,
  holes_around: List<Size?>,  // For each outline, the ring of the smallest hole that it's in.
  probed: List<Size>,         // For each probe, the outline that it's in.
}

// The probes are as `Survey.new` takes them, and each has water above it.
pub fn Nesting.new(take edges: List<Edge>, points: PointList, probes: [Edge] = []) -> Nesting {
  var survey = Survey(probes, points)
  boundary = Sweep([edges], points).finish_watched(points, edit survey)
  gaps = survey.gaps.map(gap => {
    (boundary.edge_of(gap.link), gap.ceiling.map(link => boundary.edge_of(link)))
  })

  floors = survey.into_floors()
  var walker = Walker(boundary)
  walker.follow_all(points)
  probed = floors.map(floor => walker.outline_beside(floor else panic("a probe is in the water")))
  outlines = walker.into_outlines()
  Nesting { holes_around: holes_around(outlines, ceilings_below(outlines, gaps)), outlines, probed }
}

// Picks the gap below each outline's first edge. Both are in the order of the sweep.
fn ceilings_below(outlines: Outlines, gaps: [(Edge, Edge?)]) -> List<Edge?> {
  var ceilings = List<Edge?>(), at = 0
  for outline in 0..outlines.count() {
    first = outlines.first_edge(outline)
    while gaps[at].0 != first { at += 1 }
    ceilings.push(gaps[at].1)
  }

  ceilings
}

// An outline's ceiling belongs to an earlier outline, so one pass is enough.
fn holes_around(outlines: Outlines, ceilings: [Edge?]) -> List<Size?> {
  var hole_above = Map<Edge, Size?>(), around = List<Size?>()
  wanted = Set.of(ceilings.filter_map(ceiling => ceiling))
  for outline, ceiling in ceilings {
    own: Size? = if ceiling is some(edge) {
      hole_above.get(edge) else panic("a ceiling is traced before what's above it")
    } else {
      none
    }

    around.push(own)
    shell = outlines.shell_of(outline)
    for ring in shell..=outlines.last_ring_of(outline) {
      outlines.each_edge(ring, edge => {
        if wanted.has(edge) {
          hole_above[edge] = if ring == shell { own } else { ring }
        }
      })
    }
  }

  around
}
