// The lines of a mesh file, which README.md describes.
import ./bands { parse_depth }
import ./corners { CornerNumber }
import ./dissolver { Cell }
import ./geometry { Coordinate, Point }

pub type Line = corner(CornerNumber, Point) | cell(Cell) | end | blank | malformed(Malformed)

pub table Malformed | message: Str {
  unknown_word      | "expected a line that begins with corner or cell, or just the word end"
  bad_corner        | "expected corner NUMBER X Y, in whole numbers, with X and Y from -10^14 to 10^14"
  bad_cell          | "expected cell A B C DEPTH, with three corner numbers and a finite depth"
}

pub fn parse_line(text: [u8]) -> Line {
  (content, _) = text.cut('#')
  words = content.words().list()
  keyword = words.first() else return :blank
  if keyword == "corner" { return parse_corner(words[1..]) else :malformed(:bad_corner) }
  if keyword == "cell" { return parse_cell(words[1..]) else :malformed(:bad_cell) }
  if keyword == "end" and words.size == 1 { :end } else { :malformed(:unknown_word) }
}

fn parse_corner(fields: [[u8]]) -> Line? {
  [number, x, y] = fields else return none
  point = Point { x: try parse_coordinate(x), y: try parse_coordinate(y) }
  :corner(try parse_number(number), point)
}

fn parse_cell(fields: [[u8]]) -> Line? {
  [a, b, c, depth] = fields else return none
  numbers = [try parse_number(a), try parse_number(b), try parse_number(c)]
  :cell(Cell { corners: numbers, depth: try parse_depth(depth) })
}

fn parse_number(word: [u8]) -> CornerNumber? { CornerNumber.of(try word.parse_digits(10)) }
fn parse_coordinate(word: [u8]) -> Coordinate? { Coordinate.of(try word.to_int()) }
