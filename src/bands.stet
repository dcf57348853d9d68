// Depth bands, and the rule that says which of them a cell belongs to.

pub type Depth = F64 where it.is_finite()

// No water is this deep, in any unit, but models write such numbers where they have no data.
pub const least_no_data_mark = 1_000_000_000.0
pub type CellDepth = Depth where it < least_no_data_mark

// Each band runs from its own limit up to the next one's. The last has no upper end.
pub type Bands { pub readonly limits: List<Depth> }
  claim every i in 0..@limits.size {
    every j in 0..i { @limits[j] < @limits[i] }
  }

// Returns a single band that holds all the water.
pub fn Bands.whole_flood() -> Bands { Bands { limits: [0.0] } }

// Returns none unless there are limits, none is negative, and each is above the one before.
pub fn Bands.of(take limits: List<Depth>) -> Bands? {
  claim if result is some(bands) { bands.limits == old limits }

  if (try limits.first()) < 0.0 { return none }
  for i in 1..limits.size {
    if limits[i] <= limits[i - 1] { return none }
  }

  Bands { limits }
}

// Returns the position of the band that holds this depth, or none if the cell is dry.
pub fn Bands.band_of(self, depth: Depth) -> Size? {
  claim (result is none) == (depth <= 0.0 or @limits.all(limit => depth < limit))
  claim if result is some(band) {
    band < @limits.size and every i in 0..@limits.size { (@limits[i] <= depth) == (i <= band) }
  }

  if depth <= 0.0 { return none }
  Size.of(@limits.partition_point(limit => limit <= depth) - 1)
}

// Returns each depth's level, which is 0 if it's dry, and otherwise one more than its band.
pub inline fn Bands.levels_of(self, depths: [F64; 8]) -> [Int; 8] {
  claim every k in 0..8 {
    if Depth.of(depths[k]) is some(depth) {
      result[k] == if @band_of(depth) is some(band) { band + 1 } else { 0 }
    }
  }

  var levels = [0; 8]
  for count, limit in @limits {
    for k in 0..8 {
      levels[k] = if limit <= depths[k] { count + 1 } else { levels[k] }
    }
  }

  for k in 0..8 {
    levels[k] = if depths[k] <= 0.0 { 0 } else { levels[k] }
  }

  levels
}

pub proof fn deeper_water_is_never_shown_as_shallower(bands: Bands, shallow: Depth, deep: Depth) {
  claim if shallow <= deep and bands.band_of(shallow) is some(shallow_band) {
    bands.band_of(deep) is some(deep_band) and shallow_band <= deep_band
  }
}

pub fn parse_depth(text: [u8]) -> Depth? { Depth.of(try text.to_float()) }

// Bands are written as their limits, as in "0.1,0.5,2".
pub Bands is Shown {
  fn text(self) -> Text { @limits.map(limit => "{limit}").join(",") }
}

pub Bands is FromText {
  misfit = "must be rising depths of 0 or more, such as 0.1,0.5,2"

  fn read(text: Str) -> Bands? {
    var limits = List<Depth>()
    for part in text.split(',') { limits.push(try parse_depth(part.trim())) }
    Bands.of(limits)
  }
}
