// A size of ground that the user gives, in the mesh's square units.

const max_units: i128 = 1_000_000_000_000_000_000_000_000_000_000
pub type Units = i128 where 0 <= it <= max_units
pub data Area { units: Units = 0 }

// Ground that's exactly this size isn't smaller.
pub fn Area.exceeds(self, twice_area: i128) -> Bool { twice_area < 2 * @units }

pub Area is Shown {
  fn text(self) -> Text { "{@units}" }
}

pub Area is FromText {
  misfit = "must be an area in plain digits, from 0 to 10^30"

  fn read(text: Str) -> Area? {
    claim (result is not none)
      == (text.size > 0
        and text.bytes.all(byte => byte.is_digit())
        and value_of_digits(text.bytes, 10) <= max_units)
    claim if result is some(area) { area.units == value_of_digits(text.bytes, 10) }

    if text.is_empty() { return none }

    var units: Units = 0
    for byte in text.bytes { units = try Units.of(10 * units + try byte.to_digit(10)) }
    Area { units }
  }
}
