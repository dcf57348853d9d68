// What cleaning was asked to do, and what it did.
import ./area { Area }

// Holes and outlines that are smaller than these sizes go, except for outlines that hold a pool.
pub data CleaningRequest {
  fill_islands: Area = Area {},
  drop_puddles: Area = Area {},
  pool_band: Size? = none,  // The water in this band and all deeper ones counts as pools.
}

// The ground that filling added to an extent, and that dropping then took from it.
pub data Change { twice_filled: i128 = 0, twice_dropped: i128 = 0 }

// There's a change for each band's extent.
pub data CleaningRecord { request: CleaningRequest, changes: List<Change> }
