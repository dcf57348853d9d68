// Shares the bands among the cores, which trace each one's surviving edges into a zone, and check
// that no ground is in two zones.
import parallel
import ./edges { Edge }
import ./outlines { Walker }
import ./point_list { PointList }
import ./shore { shore_of }
import ./sweep { Overlap, Sweep }
import ./zones { FloodMap, Totals, Zone, check_area }

// A band after its last cell. The edges that survived may be in several lists. If another band has
// an edge's twin, that should be in its list at the same position.
pub data DissolvedBand { edges: List<List<Edge>>, cells: Totals }

// A core works on a band for about this many edges, and then takes whichever has the most left to
// do. So five bands on four cores finish together.
const default_turn_size = 32 * 1024

// If cells overlap in several bands, it fails for the first. An overlap between bands comes last.
pub fn trace_zones(
  take bands: List<DissolvedBand>,
  take points: PointList,
  turn_size: Size = default_turn_size,
) -> FloodMap {
  require turn_size > 0

  // Bands overlap exactly if their cells would as one band. So that's traced too, and then dropped.
  band_count = bands.size
  if bands.count(band => band.cells.cell_count > 0) > 1 { bands.push(as_one_band(bands)) }

  job_count = bands.size
  var agenda = Agenda {}
  for band, dissolved in take bands {
    edge_count = dissolved.edges.sum(part => part.size)
    agenda.add(Job {
      band,
      cells: dissolved.cells,
      work_left: edge_count * (sweep_cost + walk_cost),
      stage: :new(take dissolved.edges),
    })
  }

  var finished = parallel.work_through(
    agenda,
    at_once: max(job_count, 1),
    next: left => left.waiting.pop(has_more_left),
    run: job => take_turn(job, turn_size, points),
    finish: (left, job) => left.add(job),
  ).finished
  finished.sort_by(((band, _)) => band)

  var zones = List<Zone>()
  for (band, outcome) in take finished {
    match take outcome {
      :traced(zone) => if band < band_count { zones.push(zone) } else { check_area(zone) }
      :refused(overlap) => fail Overlap { ..overlap, is_between_bands: band == band_count }
    }
  }

  FloodMap(zones, points)
}

fn as_one_band(bands: [DissolvedBand]) -> DissolvedBand {
  var cells = Totals {}, list_count = 0
  for band in bands {
    cells.add(band.cells)
    list_count = max(list_count, band.edges.size)
  }

  edges = parallel.filled_by(list_count, at => {
    shore_of(bands.filter_map(band => (try band.edges.get(at))[..]))
  })

  DissolvedBand { edges, cells }
}

// The relative times for an edge.
const sweep_cost = 5
const walk_cost = 2

data Job { band: Size, cells: Totals, work_left: Int, stage: Stage }
type Stage = new(List<List<Edge>>) | sweeping(Sweep) | walking(Walker) | done(Outcome)
type Outcome = traced(Zone) | refused(Overlap)

data Agenda { waiting: Heap<Job> = Heap(), finished: List<(Size, Outcome)> = [] }

fn has_more_left(a: Job, b: Job) -> Bool { a.work_left > b.work_left }

fn Agenda.add(edit self, take job: Job) {
  match take job.stage {
    :done(outcome) => @finished.push((job.band, outcome))
    stage => @waiting.push(
      Job { band: job.band, cells: job.cells, work_left: job.work_left, stage },
      has_more_left,
    )
  }
}

fn take_turn(take job: Job, size: Size, points: PointList) -> Job {
  work = size * if job.stage is :walking(_) { walk_cost } else { sweep_cost }
  stage: Stage = match take job.stage {
    :new(edges) => sweep_on(Sweep(edges, points), size, points)
    :sweeping(sweep) => sweep_on(sweep, size, points)
    :walking(walker) => walk_on(walker, size, job.cells, points)
    :done(outcome) => :done(outcome)
  }

  Job { band: job.band, cells: job.cells, work_left: job.work_left - work, stage }
}

fn sweep_on(take sweep: Sweep, size: Size, points: PointList) -> Stage {
  has_more = sweep.advance(size, points) catch overlap { return :done(:refused(overlap)) }
  if has_more { :sweeping(sweep) } else { :walking(Walker(sweep.into_boundary())) }
}

fn walk_on(take walker: Walker, size: Size, cells: Totals, points: PointList) -> Stage {
  if walker.advance(size, points) { return :walking(walker) }

  :done(:traced(Zone(walker.into_outlines(), cells)))
}
