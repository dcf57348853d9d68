import random

fn parse_line(text: Str) -> Line {
  [line] = parse_lines("{text}\n") else panic("the text is one line")
  line
}

test "each kind of line is read" {
  expect parse_line("corner 7 -3 +4") == :corner(7, Point { x: -3, y: 4 })
  expect parse_line("cell 1 2 3 0.25") == :cell(Cell { corners: [1, 2, 3], depth: 0.25 })
  expect parse_line(" cell\t1  2 3 2.5E-1 # wet\r") == parse_line("cell 1 2 3 0.25")
  expect parse_line("end") == :end
  expect parse_line(each("", " \t\r", "# corner 1 2 3")) == :blank
}

test "a coordinate is checked against its limit" {
  far = geometry.max_coordinate
  expect parse_line("corner 0 {far} {-far}") == :corner(0, Point { x: far, y: -far })
  expect parse_line("corner 0 {far + 1} 0") == :malformed(:bad_corner)
  expect parse_line("corner 0 0 {-far - 1}") == :malformed(:bad_corner)
}

test "a corner needs a number and two whole coordinates" {
  fields = each("", "1 2", "1 2 3 4", "-1 2 3", "1 2.5 3", "99999999999999999999 2 3")
  expect parse_line("corner {fields}") == :malformed(:bad_corner)
}

test "a cell needs three numbers and a finite depth" {
  fields = each(
    "",
    "1 2 3",
    "1 2 3 4 5",
    "1 -2 3 4",
    "1 2 3 nan",
    "1 2 3 inf",
    "1 2 3 -1e999",
    "1 2 3 1e9 5",
  )
  expect parse_line("cell {fields}") == :malformed(:bad_cell)
}

test "a depth of 10^9 or more may be a mark, even if no float can hold it" {
  depth =
    each("1000000000", "+01000000000.0", "1E9", ".1e10", "9.96921e36", "1e999", "9".repeat(400))
  expect parse_line("cell 1 2 3 {depth}") == :malformed(:no_data)
}

test "smaller and negative marks are taken for depths" {
  expect parse_line("cell 1 2 3 {each("9999", "999999999.999999", "-2147483648", "0e999")}")
    is :cell(_)
}

test "other lines are refused" {
  expect parse_line(each("1 2 3 4", "cells 1 2 3 4", "end 5")) == :malformed(:unknown_word)
}

test "a byte outside ASCII doesn't end a word" {
  expect parse_line(each("é", "corneré")) == :malformed(:unknown_word)
  expect parse_line("cell 1 2 3 4é") == :malformed(:bad_cell)
  expect parse_line("end # é") == :end
}

// The plain version, which splits a line into words first.
fn plain_line(text: [u8]) -> Line {
  (content, _) = text.cut('#')
  words = content.words().list()
  keyword = words.first() else return :blank
  if keyword == "corner" { return plain_corner(words[1..]) else :malformed(:bad_corner) }
  if keyword == "cell" { return plain_cell(words[1..]) else :malformed(:bad_cell) }
  if keyword == "end" and words.size == 1 { :end } else { :malformed(:unknown_word) }
}

fn plain_corner(fields: [[u8]]) -> Line? {
  [number, x, y] = fields else return none
  point = Point { x: try plain_coordinate(x), y: try plain_coordinate(y) }
  :corner(try plain_number(number), point)
}

fn plain_cell(fields: [[u8]]) -> Line? {
  [a, b, c, depth] = fields else return none
  numbers = [try plain_number(a), try plain_number(b), try plain_number(c)]
  number = (try depth.utf8()).parse_float() catch e {
    if e is :malformed or depth.starts_with("-") { return none }
    F64.infinity()
  }

  if number >= 1e9 { :malformed(:no_data) } else { :cell(Cell { corners: numbers, depth: number }) }
}

fn plain_number(word: [u8]) -> CornerNumber? { CornerNumber.of(try word.parse_digits(10)) }
fn plain_coordinate(word: [u8]) -> Coordinate? { Coordinate.of(try word.to_int()) }

fn random_line(edit rng: random.Rng) -> Text {
  keywords = ["cell", "cell", "corner", "corner", " end", ""]
  gaps = [" ", " ", " ", "\t", "  ", "\r", ""]
  odd_fields = ["-7", "+1", "0.5", "1e3", "#", "x", "é", "123456789012345678", ""]
  var line: Text = keywords[rng.below(keywords.size)]
  for _ in 0..rng.below(6) {
    line.add(gaps[rng.below(gaps.size)])
    if rng.below(5) == 0 {
      line.add(odd_fields[rng.below(odd_fields.size)])
    } else {
      digits = rng.below(12)
      line.add_int(rng.below(Int(10).pow(digits)))
    }
  }

  line
}

test "the scanner agrees with the plain version" (seed: u64) {
  var rng = random.new(seed), lines = List.filled_by(50, _ => random_line(edit rng))
  text = lines.join("\n")
  if text.ends_with("\n") { _ = lines.pop() }
  expect parse_lines(text) == lines.map(line => plain_line(line))
}
