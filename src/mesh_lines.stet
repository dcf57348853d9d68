// The lines of a mesh file, which README.md describes.
import ./bands { CellDepth, parse_depth }
import ./dissolver { Cell }
import ./geometry { Coordinate, Point }
import ./numbering { CornerNumber }

pub const byte_order_mark = "\u{feff}"

pub type Line = corner(CornerNumber, Point) | cell(Cell) | end | blank | malformed(Malformed)

pub table Malformed | message: Str {
  unknown_word      | "expected a line that begins with corner or cell, or just the word end"
  bad_corner        | "expected corner NUMBER X Y, in whole numbers, with X and Y from -10^14 to 10^14"
  bad_cell          | "expected cell A B C DEPTH, with three corner numbers and a finite depth"
  no_data           | `the depth is 1,000,000,000 or more, so it may be a mark for "no data"`
}

pub fn parse_lines(text: [u8]) -> List<Line> {
  var lines = List<Line>(), scanner = Scanner { text }
  while scanner.at < text.size {
    lines.push(scanner.line())
    scanner.skip_rest_of_line()
  }

  lines
}

// Also returns the line's size, with its newline.
pub fn parse_first_line(text: [u8]) -> (Line, Size) {
  var scanner = Scanner { text }
  line = scanner.line()
  scanner.skip_rest_of_line()
  (line, scanner.at)
}

// Reads the fields where they lie, in one pass. It only passes a newline in `skip_rest_of_line`.
type Scanner { text: [u8], at: Size = 0 }

pub const blanks = ascii_set(" \t\r")
const word_ends = ascii_set_where(byte => blanks.has(byte) or byte is '\n' | '#')

fn Scanner.line(edit self) -> Line {
  keyword = @word()
  if keyword == "cell" { return @cell() else :malformed(:bad_cell) }
  if keyword == "corner" { return @corner() else :malformed(:bad_corner) }
  if keyword.is_empty() { return :blank }
  if keyword == "end" and @is_at_line_end() { :end } else { :malformed(:unknown_word) }
}

inline fn Scanner.corner(edit self) -> Line? {
  number = try @corner_number()
  x = try @coordinate()
  y = try @coordinate()
  if @is_at_line_end() { :corner(number, Point { x, y }) } else { none }
}

inline fn Scanner.cell(edit self) -> Line? {
  a = try @corner_number()
  b = try @corner_number()
  c = try @corner_number()
  word = @word()
  if not @is_at_line_end() { return none }

  number = parse_depth(word)
    else return if is_above_all_floats(word) { :malformed(:no_data) } else { none }
  depth = CellDepth.of(number) else return :malformed(:no_data)
  :cell(Cell { corners: [a, b, c], depth })
}

// As 1e999 is.
fn is_above_all_floats(word: [u8]) -> Bool {
  _ = word.utf8_lossy().parse_float() catch e { return e is :too_large and word[0] != '-' }
  false
}

inline fn Scanner.corner_number(edit self) -> CornerNumber? {
  CornerNumber.of(try @word().parse_digits(10))
}

inline fn Scanner.coordinate(edit self) -> Coordinate? { Coordinate.of(try @word().to_int()) }
inline fn Scanner.is_at_line_end(edit self) -> Bool { @word().is_empty() }

// Returns an empty word at a comment or the end of the line.
inline fn Scanner.word(edit self) -> [u8] {
  while @at < @text.size and blanks.has(@text[@at]) { @at += 1 }
  start = @at
  @at += @text[start..].find_in(word_ends) else (@text.size - start)
  @text[start..@at]
}

fn Scanner.skip_rest_of_line(edit self) {
  while @at < @text.size {
    @at += 1
    if @text[@at - 1] == '\n' { return }
  }
}
