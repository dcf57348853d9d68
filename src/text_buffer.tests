fn area_text(twice_area: i128) -> Text {
  var buffer = TextBuffer(expected_size: 0)
  buffer.add_area(twice_area)
  buffer.into_bytes().utf8_lossy()
}

test "an area keeps its half, and every digit" {
  expect area_text(0) == "0"
  expect area_text(1) == "0.5"
  expect area_text(8) == "4"
  expect area_text(79_999_999_999_999_999_999_999_999_999) == "39999999999999999999999999999.5"
}

test "an area of any length is written as the library would" {
  whole = i128(Int(10).pow(each(0..19))) + each(-1, 0, 7)
  expect area_text(2 * whole) == "{whole}" and area_text(2 * whole + 1) == "{whole}.5"
}

test "points are written as the library would" (points: List<Point>) {
  power = Int(10).pow(each(0..15))
  tried = points + [Point { x: power, y: 1 - power }, Point { x: -power, y: power - 1 }]
  var buffer = TextBuffer(expected_size: 0)
  buffer.add_points(tried)
  expect buffer.into_bytes().utf8_lossy() == tried.map(point => "[{point.x},{point.y}],").join("")
}
