test "a far number is still known after the list has grown past it" {
  var numbering = Numbering()
  numbering.add(1)
  numbering.add(5000)
  for number in 2..6000 {
    if number != 5000 { numbering.add(number) }
  }

  expect numbering.scattered.size == 1
  expect numbering.index_of(5000) == 1
  expect numbering.add(5000) fails CornerError.repeated(5000)
}
