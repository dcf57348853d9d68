import ./shapes { outlines_of, ring_text }

// Returns each outline as its shell and then its holes.
fn traced(rings: [Str]) -> List<List<Text>> {
  outlines_of(rings).map(outline => {
    ([outline.shell] + outline.holes).map(ring => ring_text(ring.points))
  })
}

const lake = "0,0 20,0 20,20 0,20"

test "no edges make no outlines" { expect traced([]).is_empty() }

test "an island is taken off its outline's area" {
  [outline] = outlines_of([lake, "1,1 1,4 4,1"]) else panic("one outline")
  expect outline.shell.twice_area == 800
  expect outline.holes.map(hole => hole.twice_area) == [9]
  expect outline.twice_net_area == 791
}

test "an islet in a pond on an island belongs to the pond" {
  island = "2,2 2,15 18,15 18,2"
  pond = "4,4 16,4 16,13 4,13"
  islet = "6,6 6,8 8,6"
  above_them_all = "7,17 7,19 9,17"
  expect traced([islet, above_them_all, pond, lake, island])
    == [[lake, island, above_them_all], [pond, islet]]
}

test "an island that touches the shore at a corner is still a hole" {
  expect traced([lake, "0,0 2,5 5,2"]) == [[lake, "0,0 2,5 5,2"]]
  expect traced([lake, "15,18 20,20 18,15"]) == [[lake, "15,18 20,20 18,15"]]
}

test "islands that touch at a corner are separate holes" {
  (left, right) = ("2,2 2,6 5,4", "5,4 8,6 8,2")
  expect traced([lake, left, right]) == [[lake, left, right]]
}

test "an island that touches the shore twice splits the lake" {
  expect traced([lake, "0,0 8,12 20,20 12,8"]) == [["0,0 20,0 20,20 12,8"], ["0,0 8,12 20,20 0,20"]]
}
