test "corners agree with a plain list" (numbers: List<CornerNumber>) {
  var corners = Corners(), model = List<CornerNumber>()
  for number in numbers {
    point = Point { x: model.size, y: 0 }
    if model.has(number) {
      expect corners.add(number, point) fails CornerError.repeated(_)
    } else {
      expect corners.index_of(number) is none
      corners.add(number, point)
      model.push(number)
    }
  }

  for index, number in model {
    expect corners.index_of(number) == u32(index) and corners.points.at(u32(index)).x == index
  }
}

test "a far number is still known after the list has grown past it" {
  var corners = Corners()
  origin = Point { x: 0, y: 0 }
  corners.add(1, origin)
  corners.add(5000, origin)
  for number in 2..6000 {
    if number != 5000 { corners.add(number, origin) }
  }

  expect corners.scattered.size == 1
  expect corners.index_of(5000) == 1
  expect corners.add(5000, origin) fails CornerError.repeated(5000)
}
