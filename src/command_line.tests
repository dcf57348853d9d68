// Helpers for the tests that run the real main on a simulated machine.
import server/scenarios { CommandResult }
import ./expected_maps { Band, printed, solid }
import ./main
import ./mesh_input { max_small_file_bytes }

pub const square = "corner 1 0 0\ncorner 2 3 0\ncorner 3 3 3\ncorner 4 0 3\n"
pub const mesh = square + "cell 1 2 3 0.2\ncell 1 4 3 0.7\nend\n"

// That mesh's only band without --bands.
pub fn square_band() -> Band {
  Band { from: "0", cells: 2, area: "9", cell_area: "9", features: [solid("9", "0,0 3,0 3,3 0,3")] }
}

pub fn square_map() -> CommandResult { printed([square_band()]) }

pub fn with_tool(scene: fn()) {
  scenarios.run(main.main, autostart: false, files: [("mesh", mesh), ("map", "an old map")], scene)
}

pub fn refusal(exit_code: u8, message: Str) -> CommandResult {
  CommandResult { exit_code, stderr: "dissolve: {message}\n" }
}

// Pads a mesh with a comment, so that all cores read it.
pub fn large(text: Str) -> Text { "#" + " ".repeat(max_small_file_bytes) + "\n" + text }

pub table BadMesh | tail: Str                    | message: Str {
  repeated_corner | "corner 2 5 5\nend"          | "line 5: corner 2 was already given"
  unknown_corner  | "\ncell 1 2 9 1\nend"        | "line 6: corner 9 hasn't been given yet"
  repeated_cell   | "cell 1 2 3 1\ncell 3 2 1 1" | "line 6: two cells of one band overlap, near (3, 3)"
  after_the_end   | "end\ncell 1 2 3 1"          | "line 6: the mesh has already ended"
  cut_short       | "cell 1 2 3 1"               | "the mesh has no end line, so it may have been cut short"
}

// Numbers the corners from 1. The lists have commas between their items.
pub fn mesh_of(corners: Str, cells: Str) -> Text {
  var text = ""
  for at, place in corners.split_text(", ").list() { text.add("corner {at + 1} {place}\n") }
  for cell in cells.split_text(", ") { text.add("cell {cell}\n") }
  text + "end\n"
}

// Each mark is a square of two cells, with sides of 2. A dash has no cells, a dot is dry, and the
// digits are ever deeper water. A tilde is 1.9 deep. The last row is at y = 0.
pub fn mesh_of_picture(picture: Str) -> Text {
  var corners = List<Text>(), cells = List<Text>()
  for y, row in picture.lines().reversed() {
    for x, mark in row.bytes {
      depth = ["0", "0.2", "0.7", "1.9", "3"][".12~3".find(mark) else continue]
      numbers = [(x, y), (x + 1, y), (x + 1, y + 1), (x, y + 1)].map(((u, v)) => {
        place = "{2 * u} {2 * v}"
        corners.push_unique(place)
        1 + (corners.find(place) else panic("it was just added"))
      })

      cells.push("{numbers[0]} {numbers[1]} {numbers[2]} {depth}")
      cells.push("{numbers[0]} {numbers[2]} {numbers[3]} {depth}")
    }
  }

  mesh_of(corners.join(", "), cells.join(", "))
}
