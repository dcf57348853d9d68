test "cutting text into pieces keeps its lines" {
  text = "corner 1 2 3\n\n\n# note\r\ncell 1 2 3 4\nend" + each("", "\n")
  expect cut_into_pieces(text, each(0..45)).flat_map(parse_lines) == parse_lines(text)
}

test "the first mistake is reported, with its line counted across batches and pieces" {
  var reader = MeshReader(Bands.whole_flood())
  comments = "# a comment\n".repeat(10_000)
  reader.add_batch(comments)
  reader.add_batch(comments + "cell 1 2 3 4\n" + comments + "nonsense\n")
  expect reader.finish() fails InvalidMesh { message: "line 20001: corner 1 hasn't been given yet" }
}
