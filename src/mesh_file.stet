// Reads any part of a mesh file, so that several cores can each take their own.
import io
import ./mesh_lines { Line, byte_order_mark, parse_lines }

// The mesh isn't valid, or it has to be read in order.
pub data Declined {}

// The lines that begin from `start` up to `end`. Neither has to be where a line does.
pub data Stretch { start: Size, end: Size }

// Whether each part begins where the one before it ends, and together they make up the whole.
pub spec fn Stretch.is_made_of(self, parts: [Stretch]) -> Bool {
  (every part in parts { part.start < part.end })
    and (every at in 1..parts.size { parts[at].start == parts[at - 1].end })
    and if parts.is_empty() {
      @start >= @end
    } else {
      parts[0].start == @start and parts[parts.size - 1].end == @end
    }
}

pub fn Stretch.split(self, bytes: Size) -> List<Stretch> {
  require bytes > 0
  claim @is_made_of(result)

  List.filled_by((@end - @start).ceil_div(bytes), number => {
    Stretch { start: @start + number * bytes, end: min(@start + (number + 1) * bytes, @end) }
  })
}

// Returns a few long stretches, and then ever shorter ones, so that the cores finish together.
pub fn Stretch.split_tapering(self, min_bytes: Size) -> List<Stretch> {
  require min_bytes > 0
  claim @is_made_of(result)

  var parts = List<Stretch>(), start = @start
  while start < @end {
    end = min(start + max(min_bytes, (@end - start) / 16), @end)
    parts.push(Stretch { start, end })
    start = end
  }

  parts
}

pub type MeshFile { file: read io.File, text: Stretch }

pub fn MeshFile.new(file: read io.File) -> MeshFile {
  has_mark = file.read_exact(0, byte_order_mark.size) is some(head) and head == byte_order_mark
  start = if has_mark { byte_order_mark.size } else { 0 }
  MeshFile { file, text: Stretch { start, end: max(start, file.size()) } }
}

const peek_bytes = 1024

// Passes the stretch on in whole lines. The buffer grows if a line doesn't fit.
pub fn MeshFile.each_batch<E>(
  self,
  stretch: Stretch,
  edit buffer: List<u8>,
  handle: fn([u8]) fails E,
) {
  var at = @line_start(stretch.start, stretch.end)
  if at == stretch.end { return }

  end = @line_start(stretch.end, @text.end)
  while end - at > buffer.size {
    @fill(at, edit buffer)
    if buffer.find_last('\n') is some(newline) {
      handle(buffer[..newline + 1])
      at += newline + 1
    } else {
      buffer.grow_by(max(buffer.size, peek_bytes), 0)
    }
  }

  @fill(at, edit buffer[..end - at])
  handle(buffer[..end - at])
}

fn MeshFile.fill(self, at: Size, edit bytes: [u8]) {
  if @file.read_at(at, edit bytes) < bytes.size { fail @file.error(:busy) }
}

// Returns where the first line from this offset on begins, or the limit if none does before that.
fn MeshFile.line_start(self, from: Size, limit: Size) -> Size {
  if from == @text.start { return from }

  var buffer = [u8(0); peek_bytes]
  for at in from - 1..limit - 1 by peek_bytes {
    edit bytes = buffer.first_items(limit - 1 - at)
    @fill(at, edit bytes)
    if bytes.find('\n') is some(newline) { return at + newline + 1 }
  }

  limit
}

// The lines of both stretches have this many bytes between them.
pub data Sections { corners: Stretch, cells: Stretch, line_bytes: Size }

// Finds the corners and the cells by bisection, as if all of the corners came first, and checks
// that just the end line follows. Whoever reads a section has to check that it holds nothing else.
pub fn MeshFile.sections(self) -> Sections {
  cells_start = @run_end(@text, line => line is :corner(_, _))
  cells_end = @run_end(Stretch { ..@text, start: cells_start }, line => line is :cell(_))

  var buffer = List.filled(peek_bytes, u8(0)), has_ended = false
  var line_bytes = @text.end - @text.start
  @each_batch(Stretch { ..@text, start: cells_end }, edit buffer, text => {
    line_bytes -= text.size
    for line in parse_lines(text) {
      if line is :blank { continue }
      if has_ended or line is not :end { fail Declined {} }
      has_ended = true
    }
  })

  if not has_ended { fail Declined {} }
  Sections {
    corners: Stretch { start: @text.start, end: cells_start },
    cells: Stretch { start: cells_start, end: cells_end },
    line_bytes,
  }
}

// Returns where the lines that pass the test end, if they come before those that don't.
fn MeshFile.run_end(self, within: Stretch, is_in_run: fn(Line) -> Bool) -> Size {
  var low = within.start, high = within.end
  while low < high {
    middle = low + (high - low) / 2
    if @first_line(Stretch { start: middle, end: high }) is some(line) and is_in_run(line) {
      low = middle + 1
    } else {
      high = middle
    }
  }

  low
}

// Returns the first line that isn't blank.
pub fn MeshFile.first_line(self, stretch: Stretch) -> Line? {
  var buffer = List.filled(2 * peek_bytes, u8(0)), found: Line? = none
  for start in stretch.start..stretch.end by peek_bytes {
    @each_batch(Stretch { start, end: min(start + peek_bytes, stretch.end) }, edit buffer, text => {
      found = found else parse_lines(text).first_where(line => line is not :blank)
    })

    if found is not none { break }
  }

  found
}
