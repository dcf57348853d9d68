// Feeds a mesh file's lines to a Dissolver, and says which line is wrong if one is.
import ./bands { Bands }
import ./corners { CornerError }
import ./dissolver { Dissolver, Zone }
import ./mesh_lines { Line }
import ./sweep { Overlap }

pub data InvalidMesh { message: Text }

pub type MeshReader { dissolver: Dissolver, line_number: Int = 0, has_ended: Bool = false }

pub fn MeshReader.new(bands: Bands) -> MeshReader { MeshReader { dissolver: Dissolver(bands) } }

pub fn MeshReader.add_line(edit self, line: Line) {
  @line_number += 1
  if @has_ended and line is not :blank { fail @invalid_line("the mesh has already ended") }

  match line {
    :corner(number, point) => @dissolver.add_corner(number, point) catch e {
      fail @invalid_line(corner_message(e))
    }
    :cell(cell) => @dissolver.add_cell(cell) catch e {
      fail @invalid_line(match e {
        CornerError(error) => corner_message(error)
        Overlap(overlap) => overlap_message(overlap)
      })
    }
    :end => @has_ended = true
    :blank => {}
    :malformed(reason) => fail @invalid_line(reason.message)
  }
}

// A file that was cut short would otherwise pass for a smaller flood, so the end line is required.
pub fn MeshReader.finish(self) -> List<Zone> {
  if not @has_ended {
    fail InvalidMesh { message: "the mesh has no end line, so it may have been cut short" }
  }

  @dissolver.finish() catch overlap { fail InvalidMesh { message: overlap_message(overlap) } }
}

fn MeshReader.invalid_line(self, problem: Str) -> InvalidMesh {
  InvalidMesh { message: "line {@line_number}: {problem}" }
}

fn corner_message(error: CornerError) -> Text {
  match error {
    :repeated(number) => "corner {number} was already given"
    :unknown(number) => "corner {number} hasn't been given yet"
    :too_many => "there are more than {u32.max_value()} corners"
  }
}

fn overlap_message(overlap: Overlap) -> Text {
  "two cells of one band overlap, near ({overlap.near.x}, {overlap.near.y})"
}
