import ./geometry { Point }
import ./layouts { LineReader }
import ./meshes { three_bands }

test "the vector code sorts cells itself, until it meets a corner that doesn't count up" {
  var corners = Corners(), reader = LineReader(), sorted = List<Size>()
  for number in [11, 12, 13, 20] { corners.add(number, Point { x: number, y: 0 }) }
  var batches = List.filled(4, List<Indexes>())
  text = "cell 11 12 13 0.1\ncell 13 12 11 2.0\n".repeat(8) + "cell 11 12 20 0.1\n".repeat(8)
  reader.scan(text + "#".repeat(64), piece => if piece is :cells(run) {
    sorted.push(sort_by_eights(run, three_bands(), corners, edit batches))
  })

  expect sorted == [16]
  expect batches.map(batch => batch.size) == [0, 8, 0, 8]
}
