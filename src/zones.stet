// Turns each band's finished boundary into a zone, and checks that no ground is in two zones. A map
// can only be made of zones whose areas are right.
import parallel
import ./edges { Edge }
import ./extents { Change, Sizes }
import ./outlines { Outlines, Walker }
import ./point_list { PointList }
import ./shore { shore_of }
import ./sweep { Overlap, Sweep }

// What a band's cells add up to.
pub data Totals { cell_count: Int = 0, twice_area: i128 = 0 }

pub fn Totals.add(edit self, more: Totals) {
  @cell_count += more.cell_count
  @twice_area += more.twice_area
}

pub spec type Measure = cell_count | twice_area

pub spec fn Totals.amount(self, measure: Measure) -> Int {
  if measure is :cell_count { @cell_count } else { @twice_area }
}

// What a cell adds to its band's totals, if `turn` gives this for it.
pub spec fn weight(turn: Int, measure: Measure) -> Int {
  if measure is :cell_count { Int(turn != 0) } else { turn.abs() }
}

// A band after its last cell. The edges that survived may be in several lists. If another band has
// an edge's twin, that should be in its list at the same position.
pub data DissolvedBand { edges: List<List<Edge>>, cells: Totals }

// All the ground in one band.
pub type Zone {
  pub readonly outlines: Outlines,
  pub readonly twice_area: i128,
  pub readonly cells: Totals,
}
  claim @outlines.twice_total_area() == @twice_area

pub fn Zone.new(take outlines: Outlines, cells: Totals) -> Zone {
  Zone { twice_area: outlines.twice_total_area(), outlines, cells }
}

// What was done to a map, with a change for each band's extent.
pub data Cleaning {
  sizes: Sizes,
  pool_band: Size? = none,  // The shallowest band whose pools were kept.
  changes: List<Change>,
}

// The zones are in the order of their bands, and their outlines' corners are among the points.
pub type FloodMap {
  pub readonly zones: List<Zone>,
  pub readonly points: PointList,
  pub readonly cleaning: Cleaning?,
}
  claim if @cleaning is none {
    every zone in @zones { zone.twice_area == zone.cells.twice_area }
  }
  claim if @cleaning is some(cleaning) {
    cleaning.changes.size == @zones.size
      and every band, change in cleaning.changes { balances(@zones[band..], change) }
  }

// Whether an extent's zones have the area of their cells, plus what was filled, less what was
// dropped.
spec fn balances(extent: [Zone], change: Change) -> Bool {
  extent.sum(zone => zone.twice_area)
    == extent.sum(zone => zone.cells.twice_area) + change.twice_filled - change.twice_dropped
}

pub fn FloodMap.new(
  take zones: List<Zone>,
  take points: PointList,
  take cleaning: Cleaning? = none,
) -> FloodMap {
  if cleaning is some(done) {
    check_balance(zones, done.changes)
  } else {
    for zone in zones { check_area(zone) }
  }

  FloodMap { zones, points, cleaning }
}

pub fn FloodMap.into_parts(take self) -> (List<Zone>, PointList) { (take @zones, take @points) }

fn check_area(zone: Zone) {
  if zone.twice_area != zone.cells.twice_area {
    panic("a band's outlines have the area of its cells")
  }
}

fn check_balance(zones: [Zone], changes: [Change]) {
  require changes.size == zones.size
  claim every band, change in changes { balances(zones[band..], change) }

  var twice_mapped = i128(0), twice_in_cells = i128(0)
  for band, change in reverse changes {
    invariant twice_mapped == zones[band..].sum(zone => zone.twice_area)
    invariant twice_in_cells == zones[band..].sum(zone => zone.cells.twice_area)
    invariant every deeper in band..zones.size { balances(zones[deeper..], changes[deeper]) }

    twice_mapped += zones[band].twice_area
    twice_in_cells += zones[band].cells.twice_area
    if twice_mapped != twice_in_cells + change.twice_filled - change.twice_dropped {
      panic("an extent has the area of its cells, and of what was filled and not dropped")
    }
  }
}

// A core works on a band for about this many edges, and then takes whichever has the most left to
// do. So five bands on four cores finish together.
const default_turn_size = 32 * 1024

// If cells overlap in several bands, it fails for the first. An overlap between bands comes last.
pub fn trace_zones(
  take bands: List<DissolvedBand>,
  take points: PointList,
  turn_size: Size = default_turn_size,
) -> FloodMap {
  require turn_size > 0

  // Bands overlap exactly if their cells would as one band. So that's traced too, and then dropped.
  band_count = bands.size
  if bands.count(band => band.cells.cell_count > 0) > 1 { bands.push(as_one_band(bands)) }

  job_count = bands.size
  var agenda = Agenda {}
  for band, dissolved in take bands {
    edge_count = dissolved.edges.sum(part => part.size)
    agenda.add(Job {
      band,
      cells: dissolved.cells,
      work_left: edge_count * (sweep_cost + walk_cost),
      stage: :new(take dissolved.edges),
    })
  }

  var finished = parallel.work_through(
    agenda,
    at_once: max(job_count, 1),
    next: left => left.waiting.pop(has_more_left),
    run: job => take_turn(job, turn_size, points),
    finish: (left, job) => left.add(job),
  ).finished
  finished.sort_by(((band, _)) => band)

  var zones = List<Zone>()
  for (band, outcome) in take finished {
    match take outcome {
      :traced(zone) => if band < band_count { zones.push(zone) } else { check_area(zone) }
      :refused(overlap) => fail Overlap { ..overlap, is_between_bands: band == band_count }
    }
  }

  FloodMap(zones, points)
}

fn as_one_band(bands: [DissolvedBand]) -> DissolvedBand {
  var cells = Totals {}, list_count = 0
  for band in bands {
    cells.add(band.cells)
    list_count = max(list_count, band.edges.size)
  }

  edges = parallel.filled_by(list_count, at => {
    shore_of(bands.filter_map(band => (try band.edges.get(at))[..]))
  })

  DissolvedBand { edges, cells }
}

// The relative times for an edge.
const sweep_cost = 5
const walk_cost = 2

data Job { band: Size, cells: Totals, work_left: Int, stage: Stage }
type Stage = new(List<List<Edge>>) | sweeping(Sweep) | walking(Walker) | done(Outcome)
type Outcome = traced(Zone) | refused(Overlap)

data Agenda { waiting: Heap<Job> = Heap(), finished: List<(Size, Outcome)> = [] }

fn has_more_left(a: Job, b: Job) -> Bool { a.work_left > b.work_left }

fn Agenda.add(edit self, take job: Job) {
  match take job.stage {
    :done(outcome) => @finished.push((job.band, outcome))
    stage => @waiting.push(
      Job { band: job.band, cells: job.cells, work_left: job.work_left, stage },
      has_more_left,
    )
  }
}

fn take_turn(take job: Job, size: Size, points: PointList) -> Job {
  work = size * if job.stage is :walking(_) { walk_cost } else { sweep_cost }
  stage: Stage = match take job.stage {
    :new(edges) => sweep_on(Sweep(edges, points), size, points)
    :sweeping(sweep) => sweep_on(sweep, size, points)
    :walking(walker) => walk_on(walker, size, job.cells, points)
    :done(outcome) => :done(outcome)
  }

  Job { band: job.band, cells: job.cells, work_left: job.work_left - work, stage }
}

fn sweep_on(take sweep: Sweep, size: Size, points: PointList) -> Stage {
  has_more = sweep.advance(size, points) catch overlap { return :done(:refused(overlap)) }
  if has_more { :sweeping(sweep) } else { :walking(Walker(sweep.into_boundary())) }
}

fn walk_on(take walker: Walker, size: Size, cells: Totals, points: PointList) -> Stage {
  if walker.advance(size, points) { return :walking(walker) }

  :done(:traced(Zone(walker.into_outlines(), cells)))
}
