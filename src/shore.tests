import ./edges { edge_between }

fn ring(corners: [u32]) -> List<Edge> {
  List.filled_by(corners.size, at => edge_between(corners[at], corners[(at + 1) % corners.size]))
}

test "an edge between two bands isn't on the shore" {
  shore = shore_of([ring([1, 2, 3])[..], ring([3, 4, 1])[..], ring([5, 4, 3])[..]])
  expect shore.sorted() == ring([1, 2, 3, 5, 4]).sorted()
}

test "an edge that two bands have stays twice, less once for each twin" {
  (cell, turned) = (ring([1, 2, 3]), ring([3, 2, 1]))
  expect shore_of([cell[..], cell[..]]).sorted() == (cell + cell).sorted()
  expect shore_of([cell[..], cell[..], turned[..]]).sorted() == cell.sorted()
}
