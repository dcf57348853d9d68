import random
import system { FakeDisk }
import ./mesh_lines { parse_lines }
import ./meshes { mesh_with_marks, random_mesh_text, three_bands }
import ./plain { plain_answer }
import ./shapes { map_text }

with Fs, Disk, FileInfo, FileControl = FakeDisk.new()

fn map_of(mesh: Str, stretch_bytes: Size) -> Text? {
  io.save("mesh", mesh)
  map_text(three_bands(), try dissolve_file(io.open("mesh"), three_bands(), stretch_bytes))
}

fn has_corners_first(mesh: Str) -> Bool {
  lines = parse_lines(mesh)
  first_cell = lines.find_where(line => line is :cell(_)) else lines.size
  not lines[first_cell..].any(line => line is :corner(_, _))
}

fn expected_map(mesh: Str) -> Text? {
  :mapped(map, _) = plain_answer(mesh, three_bands()) else return none
  if has_corners_first(mesh) { map } else { none }
}

test "a valid mesh with its corners first gets the plain map, and others are declined" (seed: u64) {
  var rng = random.new(seed)
  mesh = random_mesh_text(9, edit rng)
  expect map_of(mesh, 100 + rng.below(2000)) == expected_map(mesh)
}

test "a mesh is declined exactly if a depth is 10^9 or more, however it's written" (seed: u64) {
  var rng = random.new(seed)
  (mesh, first_mark) = mesh_with_marks(edit rng)
  expect map_of(mesh, 500 + rng.below(5000))
    == if first_mark is none { expected_map(mesh) } else { none }
}

test "a mesh is declined if no core reads one of its cells" {
  corners = "corner 1 0 0\ncorner 2 3 0\ncorner 3 3 3\ncorner 4 0 3\n"
  io.save("mesh", corners + "cell 1 2 3 1\ncell 1 3 4 1\nend\n")
  file = io.open("mesh")
  mesh = MeshFile(file)
  whole = mesh.sections()
  expect dissolve_sections(mesh, whole, three_bands(), 10) succeeds

  short = Sections { ..whole, cells: Stretch { ..whole.cells, end: whole.cells.end - 1 } }
  expect dissolve_sections(mesh, short, three_bands(), 10) fails Declined {}
}
