test "each kind of line is read" {
  expect parse_line("corner 7 -3 +4") == :corner(7, Point { x: -3, y: 4 })
  expect parse_line("cell 1 2 3 0.25") == :cell(Cell { corners: [1, 2, 3], depth: 0.25 })
  expect parse_line(" cell\t1  2 3 2.5E-1 # wet\r") == parse_line("cell 1 2 3 0.25")
  expect parse_line("end") == :end
  expect parse_line(each("", " \t\r", "# corner 1 2 3")) == :blank
}

test "a coordinate is checked against its limit" {
  far = geometry.max_coordinate
  expect parse_line("corner 0 {far} {-far}") == :corner(0, Point { x: far, y: -far })
  expect parse_line("corner 0 {far + 1} 0") == :malformed(:bad_corner)
  expect parse_line("corner 0 0 {-far - 1}") == :malformed(:bad_corner)
}

test "a corner needs a number and two whole coordinates" {
  fields = each("", "1 2", "1 2 3 4", "-1 2 3", "1 2.5 3", "99999999999999999999 2 3")
  expect parse_line("corner {fields}") == :malformed(:bad_corner)
}

test "a cell needs three numbers and a finite depth" {
  fields = each("", "1 2 3", "1 2 3 4 5", "1 -2 3 4", "1 2 3 nan", "1 2 3 inf", "1 2 3 1e999")
  expect parse_line("cell {fields}") == :malformed(:bad_cell)
}

test "other lines are refused" {
  expect parse_line(each("1 2 3 4", "cells 1 2 3 4", "end 5")) == :malformed(:unknown_word)
}
