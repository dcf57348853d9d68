// Gives a cell its direction and its area.
import ./geometry { Point, turn }

pub data Triangle { a: u32, b: u32, c: u32, twice_area: i128 }

// Neighbors only run their shared edge in opposite directions if they turn the same way. Returns
// none for corners that are in line, since such a cell covers no ground.
pub inline fn counterclockwise(a: u32, b: u32, c: u32, places: [Point; 3]) -> Triangle? {
  claim (result is none) == (turn(places[0], places[1], places[2]) == 0)
  claim if result is some(turned) {
    turned.twice_area > 0
      and (turned == Triangle { a, b, c, twice_area: turn(places[0], places[1], places[2]) }
        or turned == Triangle { a, b: c, c: b, twice_area: turn(places[0], places[2], places[1]) })
  }

  area = turn(places[0], places[1], places[2])
  if area > 0 { return Triangle { a, b, c, twice_area: area } }
  if area < 0 { return Triangle { a, b: c, c: b, twice_area: -area } }
  none
}
