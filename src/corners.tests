import ./numbering { CornerError }

test "corners agree with a plain list" (numbers: List<CornerNumber>) {
  var corners = Corners(), model = List<CornerNumber>()
  for number in numbers {
    point = Point { x: model.size, y: 0 }
    if model.has(number) {
      expect corners.add(number, point) fails CornerError.repeated(_)
    } else {
      expect corners.index_of(number) is none
      corners.add(number, point)
      model.push(number)
    }
  }

  for index, number in model {
    expect corners.index_of(number) == u32(index) and corners.points.at(u32(index)).x == index
  }
}
