// The finished map, which has a zone for each band. It can only be made of zones whose areas are
// right.
import ./cleaning_record { Change, CleaningRecord }
import ./outlines { Outlines }
import ./point_list { PointList }

// What a band's cells add up to.
pub data Totals { cell_count: Int = 0, twice_area: i128 = 0 }

pub fn Totals.add(edit self, more: Totals) {
  @cell_count += more.cell_count
  @twice_area += more.twice_area
}

pub spec type Measure = cell_count | twice_area

pub spec fn Totals.amount(self, measure: Measure) -> Int {
  if measure is :cell_count { @cell_count } else { @twice_area }
}

// What a cell adds to its band's totals, if `turn` gives this for it.
pub spec fn weight(turn: Int, measure: Measure) -> Int {
  if measure is :cell_count { Int(turn != 0) } else { turn.abs() }
}

// All the ground in one band.
pub type Zone {
  pub readonly outlines: Outlines,
  pub readonly twice_area: i128,
  pub readonly cells: Totals,
}
  claim @outlines.twice_total_area() == @twice_area

pub fn Zone.new(take outlines: Outlines, cells: Totals) -> Zone {
  claim result.cells == cells

  Zone { twice_area: outlines.twice_total_area(), outlines, cells }
}

// The zones are in the order of their bands, and their outlines' corners are among the points.
pub type FloodMap {
  pub readonly zones: List<Zone>,
  pub readonly points: PointList,
  pub readonly cleaning: CleaningRecord?,
}
  claim if @cleaning is none {
    every zone in @zones { zone.twice_area == zone.cells.twice_area }
  }
  claim if @cleaning is some(cleaning) {
    cleaning.changes.size == @zones.size
      and every band, change in cleaning.changes { balances(@zones[band..], change) }
  }

// Whether an extent's zones have the area of their cells, plus what was filled, less what was
// dropped.
spec fn balances(extent: [Zone], change: Change) -> Bool {
  extent.sum(zone => zone.twice_area)
    == extent.sum(zone => zone.cells.twice_area) + change.twice_filled - change.twice_dropped
}

pub fn FloodMap.new(
  take zones: List<Zone>,
  take points: PointList,
  take cleaning: CleaningRecord? = none,
) -> FloodMap {
  if cleaning is some(done) {
    check_balance(zones, done.changes)
  } else {
    for zone in zones { check_area(zone) }
  }

  FloodMap { zones, points, cleaning }
}

pub fn FloodMap.into_parts(take self) -> (List<Zone>, PointList) { (take @zones, take @points) }

pub fn check_area(zone: Zone) {
  if zone.twice_area != zone.cells.twice_area {
    panic("a band's outlines have the area of its cells")
  }
}

fn check_balance(zones: [Zone], changes: [Change]) {
  require changes.size == zones.size
  claim every band, change in changes { balances(zones[band..], change) }

  var twice_mapped = i128(0), twice_in_cells = i128(0)
  for band, change in reverse changes {
    invariant twice_mapped == zones[band..].sum(zone => zone.twice_area)
    invariant twice_in_cells == zones[band..].sum(zone => zone.cells.twice_area)
    invariant every deeper in band..zones.size { balances(zones[deeper..], changes[deeper]) }

    twice_mapped += zones[band].twice_area
    twice_in_cells += zones[band].cells.twice_area
    if twice_mapped != twice_in_cells + change.twice_filled - change.twice_dropped {
      panic("an extent has the area of its cells, and of what was filled and not dropped")
    }
  }
}
