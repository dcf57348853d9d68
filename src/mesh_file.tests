import system { FakeDisk }

with Fs, Disk, FileInfo, FileControl = FakeDisk.new()

fn file_of(text: Str) -> io.File {
  io.save("mesh", text)
  io.open("mesh")
}

fn text_of(mesh: MeshFile, stretches: [Stretch]) -> Text {
  var found = List<u8>(), buffer = List.filled(8, u8(0))
  for stretch in stretches {
    mesh.each_batch(stretch, edit buffer, text => {
      expect found.is_empty() or found.ends_with("\n")
      found.extend(text)
    })
  }

  found.utf8_lossy()
}

test "each line is in exactly one stretch" {
  text = "one\n\n\ntwo\r\n{"long ".repeat(each(1, 250))}\nlast" + each("", "\n")
  file = file_of(each("", byte_order_mark) + text)
  mesh = MeshFile(file)
  bytes = each(1, 2, 3, 7, 1024, 5000)
  expect text_of(mesh, mesh.text.split(bytes)) == text
  expect text_of(mesh, mesh.text.split_tapering(bytes)) == text
}

test "the sections are found, however many comments lie between them" {
  corners = "corner 1 0 0\n".repeat(each(0, 1, 9))
  cells = "cell 1 1 1 0\n".repeat(each(0, 1, 9))
  gap = "# a comment\n".repeat(each(0, 200))
  file = file_of("{corners}{gap}{cells}{gap}end\n{gap}")
  mesh = MeshFile(file)
  sections = mesh.sections()
  expect text_of(mesh, [sections.corners]) == corners
  expect text_of(mesh, [sections.cells]).replace("# a comment\n", "") == cells
}

test "a mesh that doesn't finish with one end line is declined" {
  file = file_of("corner 1 0 0\ncell 1 1 1 0\n" + each("", "end\nend", "end\nnonsense", "ending"))
  expect MeshFile(file).sections() fails Declined {}
}
