import random
import ./command_line
import ./meshes { mesh_with_marks, random_mesh_text, three_bands }
import ./plain { Answer, plain_answer }
import ./shapes { map_text }

fn answer(mesh: [u8], bands: Bands) -> Answer {
  var reader = MeshReader(bands)
  reader.add_batch(mesh) catch e { return :refused(e.message) }
  (map, findings) = reader.finish() catch e { return :refused(e.message) }
  :mapped(map_text(bands, map, piece_points: 50), findings.peak_edges.map(peak => Int(peak)))
}

test "a mesh gets the plain version's map or message" (seed: u64) {
  var rng = random.new(seed)
  mesh = random_mesh_text(9, edit rng)
  expect answer(mesh, three_bands()) == plain_answer(mesh, three_bands())
}

test "the first depth of 10^9 or more is reported, however it's written" (seed: u64) {
  var rng = random.new(seed)
  (mesh, first_mark) = mesh_with_marks(edit rng)
  found = answer(mesh, three_bands())
  if first_mark is some(line) {
    expect found is :refused(message)
      and message.starts_with("line {line}: ")
      and message.contains(`"no data"`)
  } else {
    expect found is :mapped(_, _)
  }
}

test "cutting text into pieces keeps its lines" {
  text = "corner 1 2 3\n\n\n# note\r\ncell 1 2 3 4\nend" + each("", "\n")
  expect cut_into_pieces(text, each(0..45)).flat_map(parse_lines) == parse_lines(text)
}

test "the first mistake is reported, with its line counted across batches and pieces" {
  var reader = MeshReader(Bands.whole_flood())
  comments = "# a comment\n".repeat(10_000)
  reader.add_batch(comments)
  reader.add_batch(comments + "cell 1 2 3 4\n" + comments + "nonsense\n")
  expect reader.finish() fails InvalidMesh { message: "line 20001: corner 1 hasn't been given yet" }
}

test "a repeated cell in a later batch is reported at its own line" {
  var reader = MeshReader(Bands.whole_flood())
  reader.add_batch("corner 1 0 0\ncorner 2 3 0\ncorner 3 3 3\ncell 1 2 3 1\n")
  reader.add_batch("\ncell 1 2 3 1\nend\n")
  expect reader.finish() fails InvalidMesh {
    message: "line 6: two cells of one band overlap, near (0, 0)",
  }
}

test "a damaged mesh is mapped or refused, without a crash" (position: u16, new_byte: u8) {
  var damaged = copy command_line.mesh.bytes
  damaged[Int(position) % damaged.size] = new_byte
  var reader = MeshReader(Bands.whole_flood())
  reader.add_batch(damaged)
  _ = reader.finish() catch _ { return }
}
