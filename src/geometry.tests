fn at(x: Coordinate, y: Coordinate) -> Point { Point { x, y } }

fn twice_area(ring: [Point]) -> i128 { twice_signed_area(ring.size, index => ring[index]) }

test "the sign of an area gives the direction of its ring" {
  expect turn(at(0, 0), at(3, 0), at(0, 1)) == 3
  expect turn(at(0, 0), at(0, 1), at(3, 0)) == -3
  expect turn(at(0, 0), at(1, 1), at(5, 5)) == 0
  expect twice_area([at(1, 1), at(4, 1), at(4, 3), at(1, 3)]) == 12
  expect twice_area([at(1, 3), at(4, 3), at(4, 1), at(1, 1)]) == -12
}

test "a sliver between the farthest coordinates is measured exactly" {
  far = max_coordinate
  sliver = [at(-far, -far), at(far, far - 1), at(far - 1, far - 2)]
  expect turn(sliver[0], sliver[1], sliver[2]) == -1
  expect twice_area(sliver) == -1
  expect side(sliver[0], sliver[1], sliver[2]) < 0
}
