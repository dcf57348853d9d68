// Spells out the exact text of a map that a test expects. It calls none of the program's code.
//
// Depths and areas are given as the map writes them, since a float can't hold every area.
import server/scenarios { CommandResult }

// It runs from its own limit up to the next band's.
pub data Band {
  from: Text,
  cells: Int = 0,
  area: Text = "0",
  // Only a cleaned map shows these three.
  cell_area: Text = "0",
  filled: Text = "0",
  dropped: Text = "0",
  features: List<Feature> = [],
}

// A ring is its area and then its points, as in ("2", "0,0 2,0 0,2").
pub data Feature { area: Text, shell: (Text, Text), holes: List<(Text, Text)> }

// Returns an outline with no holes.
pub fn solid(area: Str, points: Str) -> Feature {
  Feature { area, shell: (area, points), holes: [] }
}

// These go around the squares of 6 by 6 and 2 by 2 whose center is at 3,3.
pub const outer_shell = "0,0 2,0 4,0 6,0 6,2 6,4 6,6 4,6 2,6 0,6 0,4 0,2"
pub const middle_hole = "2,2 2,4 4,4 4,2"
pub const middle_shell = "2,2 4,2 4,4 2,4"

// What a cleaned map's first line says of --fill-islands, --drop-puddles and --keep-pools.
pub data Header { fill: Text = "0", drop: Text = "0", keep: Text? = none }

// Returns the result of a run that prints this map. It's a cleaned one if it has a header.
pub fn printed(bands: [Band], header: Header? = none) -> CommandResult {
  var totals = List<Text>(), features = List<Text>()
  for at, band in bands {
    max_depth = bands.get(at + 1)?.from else "null"
    label = "\"band\":{at + 1},\"min_depth\":{band.from},\"max_depth\":{max_depth}"
    totals.push("\n\{{label},{band.totals(is_cleaned: header is not none)}}")
    for feature in band.features { features.push("\n{feature.line(label)}") }
  }

  options = header.map(given => given.members()) else ""
  stdout = "\{\"type\":\"FeatureCollection\",{options}\"bands\":[{totals.join(",")}\n],"
    + "\"features\":[{features.join(",")}\n]}\n"
  CommandResult { stdout }
}

fn Header.members(self) -> Text {
  keep = @keep.map(depth => "\"keep_pools\":{depth},") else ""
  "\"fill_islands\":{@fill},\"drop_puddles\":{@drop},{keep}"
}

fn Band.totals(self, is_cleaned: Bool) -> Text {
  usual = "\"cells\":{@cells},\"outlines\":{@features.size},\"area\":{@area}"
  if not is_cleaned { return usual }
  "{usual},\"cell_area\":{@cell_area},\"extent_filled\":{@filled},\"extent_dropped\":{@dropped}"
}

fn Feature.line(self, label: Str) -> Text {
  hole_areas = @holes.map(hole => hole.0).join(",")
  paths = ([@shell] + @holes).map(ring => closed_path(ring.1)).join(",")
  "\{\"type\":\"Feature\",\"properties\":\{{label},\"area\":{@area},\"outer_area\":{@shell.0},"
    + "\"hole_areas\":[{hole_areas}]},"
    + "\"geometry\":\{\"type\":\"Polygon\",\"coordinates\":[{paths}]}}"
}

fn closed_path(points: Str) -> Text { "[[{points.replace(" ", "],[")}],[{points.cut(' ').0}]]" }
