import ./layouts { LineReader }
import ./numbering { CornerError }

test "corners agree with a plain list" (numbers: List<CornerNumber>) {
  var corners = Corners(), model = List<CornerNumber>()
  for number in numbers {
    point = Point { x: model.size, y: 0 }
    if model.has(number) {
      expect corners.add(number, point) fails CornerError.repeated(_)
    } else {
      expect corners.index_of(number) is none
      corners.add(number, point)
      model.push(number)
    }
  }

  for index, number in model {
    expect corners.index_of(number) == u32(index) and corners.points.at(u32(index)).x == index
  }
}

test "the vector code reads corners itself if their numbers count up" {
  expected = List.filled_by(11, at => Point { x: 100 + at, y: -200 - at })
  text = List.filled_by(11, at => "corner {10 + at} {100 + at} {-200 - at}\n").join("")
  var reader = LineReader(), points = List.filled(11, Point { x: 0, y: 0 })
  reader.scan(text + "#".repeat(64), piece => if piece is :corners(run) {
    expect read_counted_points(run, edit points)
  })

  expect points == expected
}
