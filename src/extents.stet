// Cleans one *extent*, which is all the ground in a band or a deeper one.
//
// The ring of a hole has only its own outline outside it. So filling the hole joins that outline to
// the ponds inside and to nothing else, and both steps of cleaning only ever remove whole rings.
import ./area { Area }
import ./nesting { Nesting }
import ./outlines { Outlines }

// Holes and outlines that are smaller than these go.
pub data Sizes { fill_islands: Area = Area {}, drop_puddles: Area = Area {} }

// The ground that filling added to an extent, and that dropping then took from it.
pub data Change { twice_filled: i128 = 0, twice_dropped: i128 = 0 }

// The rings that are left, of the extent's outlines.
pub data CleanedExtent { rings: List<Size> = [], change: Change = Change {} }

pub fn clean_extent(extent: Nesting, sizes: Sizes) -> CleanedExtent {
  var cleaned = CleanedExtent {}
  outlines = extent.outlines
  for outline, around in extent.holes_around {
    if around is some(hole) and sizes.fill_islands.exceeds(outlines.twice_area(hole)) {
      // All of that hole was counted as filled, but this pond was in the extent already.
      cleaned.change.twice_filled -= outlines.twice_net_area(outline)
    } else {
      cleaned.add_outline(outlines, outline, sizes)
    }
  }

  cleaned
}

fn CleanedExtent.add_outline(edit self, outlines: Outlines, outline: Int, sizes: Sizes) {
  shell: Size = outlines.first_rings[outline]
  first = @rings.size
  var twice_size = outlines.twice_area(shell)
  @rings.push(shell)
  for hole in shell + 1..outlines.first_rings[outline + 1] {
    twice_area = outlines.twice_area(hole)
    if sizes.fill_islands.exceeds(twice_area) {
      @change.twice_filled += twice_area
    } else {
      twice_size -= twice_area
      @rings.push(hole)
    }
  }

  if sizes.drop_puddles.exceeds(twice_size) {
    @change.twice_dropped += twice_size
    @rings.truncate(first)
  }
}
