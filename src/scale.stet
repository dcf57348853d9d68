// Divides an axis into equal steps. Coordinates beyond either end belong to the step at that end.
import ./geometry { Coordinate }

pub type Scale { low: Coordinate, shift: Int where 0 <= it < 64, pub readonly size: Size }
  where size >= 1

// It covers the sample, in no more than this many steps.
pub fn Scale.new(sample: [Coordinate], max_size: Size) -> Scale {
  require max_size >= 1

  (low, high) = (sample.min() else 0, sample.max() else 0)
  shift = u64((high - low) / max_size).bit_width()
  Scale { low, shift, size: ((high - low) >> shift) + 1 }
}

pub inline fn Scale.step_of(self, coordinate: Coordinate) -> Size {
  min(max(coordinate - @low, 0) >> @shift, @size - 1)
}
