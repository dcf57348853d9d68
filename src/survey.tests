import ./shapes { read_rings_and_probes }
import ./sweep { Sweep }

// Returns whether each probe is wet.
fn probed(rings: [Str], probes: [Str]) -> List<Bool> {
  (edges, probe_edges, points) = read_rings_and_probes(rings, probes)
  var survey = Survey(probe_edges, points)
  _ = Sweep([edges], points).finish_watched(points, edit survey)
  survey.into_floors().map(floor => floor is not none)
}

test "a probe is wet in an outline, and dry before it, in its hole or past it" {
  lake = ["0,0 9,0 9,9 0,9", "3,3 3,6 6,6 6,3"]
  expect probed(lake, ["-2,4 -1,4", "1,1 2,1", "4,4 5,4", "4,7 5,7", "4,10 5,10", "10,4 11,4"])
    == [false, true, false, true, false, false]
  expect probed(lake, []).is_empty()
  expect probed([], ["0,0 1,0"]) == [false]
}

test "a probe that starts on an edge goes by its direction" {
  lake = ["0,0 9,0 9,9 0,9"]
  expect probed(lake, [each("0,0 9,0", "0,4 1,3", "4,0 5,0", "4,0 4,1", "4,9 5,8")]) == [true]
  expect probed(lake, [each("0,4 0,5", "4,0 5,-1", "4,9 5,9", "9,4 10,4", "9,9 10,9")]) == [false]
}

test "a probe finds its own wedge where outlines touch at a corner" {
  wedges = ["0,0 8,0 8,2", "0,0 8,4 8,6"]
  expect probed(wedges, ["0,0 8,-1", "0,0 8,1", "0,0 4,1", "0,0 8,3", "0,0 4,2", "0,0 8,7"])
    == [false, true, false, false, true, false]
}
