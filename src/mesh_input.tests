import system
import server/scenarios { CommandResult, run_command, write_file }
import ./command_line { large, mesh, square_map, with_tool }

test "a large file is read on all cores, unless --stats needs its order"
    with Fs, Disk, FileInfo, FileControl = system.FakeDisk.new() {
  (is_large, stats) = (each(false, true), each(false, true))
  io.save("mesh", if is_large { large(mesh) } else { mesh })
  (_, findings) = dissolve("mesh", Bands.whole_flood(), needs_findings: stats)
  expect (findings is none) == (is_large and not stats)
}

test "a second reading is reported, unless a late corner called for it" with scenarios {
  with_tool(() => {
    write_file("late", large(mesh.replace("end", "corner 5 9 9\nend")))
    expect run_command("late") == square_map()

    write_file("large", large(mesh))
    Disk.read_at.answer_next(:failed(:busy))
    expect run_command("large") == CommandResult {
      ..square_map(),
      stderr: "dissolve: the mesh couldn't be read on all cores, so it was read again in order\n",
    }
  })
}
