// Feeds a mesh file's lines to a Dissolver, and says which line is wrong if one is.
import parallel
import ./bands { Bands }
import ./dissolver { Dissolver }
import ./mesh_lines { Line, parse_lines }
import ./numbering { CornerError }
import ./sweep { Overlap }
import ./zones { FloodMap }

pub data InvalidMesh { message: Text }

const piece_bytes = 32 * 1024

// While one core dissolves a batch of lines, the others parse the next batch, a piece each.
pub type MeshReader { mesh: Mesh, parsed: List<List<Line>> = [] }

pub fn MeshReader.new(bands: Bands) -> MeshReader {
  MeshReader { mesh: Mesh { dissolver: Dissolver(bands) } }
}

// The text has to end where a line does. A mistake in it is reported by the next call.
pub fn MeshReader.add_batch(edit self, text: [u8]) {
  pieces = cut_into_pieces(text, piece_bytes)
  (_, parsed) =
    parallel.both_complete(() => @mesh.add_lines(@parsed), () => parallel.map(pieces, parse_lines))
  @parsed = parsed
}

// What only shows when a mesh is read in order.
pub data Findings {
  peak_edges: List<Size>,  // The most edges that each band's table held.
  has_corner_after_cell: Bool,
}

pub fn MeshReader.finish(take self) -> (FloodMap, Findings) {
  @mesh.add_lines(@parsed)
  findings = Findings {
    peak_edges: @mesh.dissolver.peak_edges(),
    has_corner_after_cell: @mesh.has_corner_after_cell,
  }

  ((take @mesh).finish(), findings)
}

// Each piece runs to the end of the first line that takes it past this size.
fn cut_into_pieces(text: [u8], size: Size) -> List<[u8]> {
  var pieces = List<[u8]>(), rest = text
  while rest.size > size and rest[size..].find('\n') is some(newline) {
    pieces.push(rest[..size + newline + 1])
    rest = rest[size + newline + 1..]
  }

  pieces.push(rest)
  pieces
}

type Mesh {
  dissolver: Dissolver,
  line_number: Int = 0,
  has_cell: Bool = false,
  has_corner_after_cell: Bool = false,
  has_ended: Bool = false,
}

fn Mesh.add_lines(edit self, pieces: [List<Line>]) {
  for lines in pieces {
    for line in lines {
      @add_line(line) catch invalid {
        @cancel_edges()  // An earlier line's mistake comes first.
        fail invalid
      }
    }
  }

  @cancel_edges()
}

fn Mesh.cancel_edges(edit self) {
  @dissolver.cancel_edges() catch repeated {
    problem = overlap_message(Overlap { near: repeated.near })
    fail InvalidMesh { message: "line {repeated.line_number}: {problem}" }
  }
}

fn Mesh.add_line(edit self, line: Line) {
  @line_number += 1
  if @has_ended and line is not :blank { fail @invalid_line("the mesh has already ended") }

  match line {
    :corner(number, point) => {
      @dissolver.add_corner(number, point) catch e { fail @invalid_line(corner_message(e)) }
      if @has_cell { @has_corner_after_cell = true }
    }
    :cell(cell) => {
      @dissolver.add_cell(cell, @line_number) catch e { fail @invalid_line(corner_message(e)) }
      @has_cell = true
    }
    :end => @has_ended = true
    :blank => {}
    :malformed(reason) => fail @invalid_line(reason.message)
  }
}

// A file that was cut short would otherwise pass for a smaller flood, so the end line is required.
fn Mesh.finish(take self) -> FloodMap {
  if not @has_ended {
    fail InvalidMesh { message: "the mesh has no end line, so it may have been cut short" }
  }

  (take @dissolver).finish() catch overlap {
    fail InvalidMesh { message: overlap_message(overlap) }
  }
}

fn Mesh.invalid_line(self, problem: Str) -> InvalidMesh {
  InvalidMesh { message: "line {@line_number}: {problem}" }
}

fn corner_message(error: CornerError) -> Text {
  match error {
    :repeated(number) => "corner {number} was already given"
    :unknown(number) => "corner {number} hasn't been given yet"
    :too_many => "there are more than {u32.max_value()} corners"
  }
}

fn overlap_message(overlap: Overlap) -> Text {
  bands = if overlap.is_between_bands { "different bands" } else { "one band" }
  "two cells of {bands} overlap, near ({overlap.near.x}, {overlap.near.y})"
}
