// These tests run the real main on a simulated machine.
import sim
import server/scenarios { CommandResult, check_all_or_nothing, read_file, run_command, write_file }
import ./expected_maps {
  Band, Feature, Header, middle_hole, middle_shell, outer_shell, printed, solid,
}

const square = "corner 1 0 0\ncorner 2 3 0\ncorner 3 3 3\ncorner 4 0 3\n"
const mesh = square + "cell 1 2 3 0.2\ncell 1 4 3 0.7\nend\n"

// That mesh's only band without --bands.
fn square_band() -> Band {
  Band { from: "0", cells: 2, area: "9", cell_area: "9", features: [solid("9", "0,0 3,0 3,3 0,3")] }
}

fn square_map() -> CommandResult { printed([square_band()]) }

fn with_tool(scene: fn()) {
  scenarios.run(main, autostart: false, files: [("mesh", mesh), ("map", "an old map")], scene)
}

fn refusal(exit_code: u8, message: Str) -> CommandResult {
  CommandResult { exit_code, stderr: "dissolve: {message}\n" }
}

test "a mesh comes from a file or standard input" with scenarios {
  with_tool(() => {
    mapped = square_map()
    expect run_command("mesh") == mapped
    expect run_command("", input: mesh) == mapped
    expect run_command("-", input: mesh.trim_end()) == mapped
    expect run_command("", input: "\u{feff}" + mesh.replace("\n", "\r\n") + "\n# done\n") == mapped
  })
}

test "the bands decide which cells merge, and which are dry" with scenarios {
  with_tool(() => {
    (shallow, deep) = ("[[[0,0],[3,0],[3,3],[0,0]]]", "[[[0,0],[3,3],[0,3],[0,0]]]")
    both = run_command("mesh --bands 0.1,0.5").stdout
    expect both.contains(shallow) and both.contains(deep) and both.count(`"area":4.5`) == 4
    only_deep = run_command("mesh -b 0.7").stdout
    expect only_deep.contains(deep) and not only_deep.contains(shallow)
    expect run_command("mesh -b 5").stdout.ends_with("\"features\":[\n]}\n")
  })
}

test "--stats goes to standard error" with scenarios {
  with_tool(() => {
    expect run_command("mesh --stats") == CommandResult {
      stdout: square_map().stdout,
      stderr: "band 1: 2 cells, at most 4 edges held\n",
    }
  })
}

table BadMesh     | tail: Str                    | message: Str {
  repeated_corner | "corner 2 5 5\nend"          | "line 5: corner 2 was already given"
  unknown_corner  | "\ncell 1 2 9 1\nend"        | "line 6: corner 9 hasn't been given yet"
  repeated_cell   | "cell 1 2 3 1\ncell 3 2 1 1" | "line 6: two cells of one band overlap, near (3, 3)"
  after_the_end   | "end\ncell 1 2 3 1"          | "line 6: the mesh has already ended"
  cut_short       | "cell 1 2 3 1"               | "the mesh has no end line, so it may have been cut short"
}

test "a bad mesh is refused, and the old map stays" with scenarios {
  with_tool(() => {
    for bad in BadMesh.all {
      expect run_command("-o map", input: square + bad.tail) == refusal(1, bad.message)
    }

    expect run_command("-o map", input: square + "cell 1 2 3\nend") == refusal(
      1,
      "line 5: expected cell A B C DEPTH, with three corner numbers and a finite depth",
    )
    expect run_command("-o map", input: square + "corner 5 9 9\ncell 1 2 3 1\ncell 2 4 5 1\nend")
      == refusal(1, "two cells of one band overlap, near (0, 3)")
    expect read_file("map") == "an old map"
  })
}

// Numbers the corners from 1. The lists have commas between their items.
fn mesh_of(corners: Str, cells: Str) -> Text {
  var text = ""
  for at, place in corners.split_text(", ").list() { text.add("corner {at + 1} {place}\n") }
  for cell in cells.split_text(", ") { text.add("cell {cell}\n") }
  text + "end\n"
}

table TwoDepths | corners: Str                       | cells: Str             | near: Str {
  same_cell     | "0 0, 4 0, 0 4"                    | "1 2 3 0.2, 1 2 3 0.7" | "0, 0"
  one_inside    | "0 0, 12 0, 0 12, 2 2, 5 2, 2 5"   | "1 2 3 0.2, 4 5 6 0.7" | "2, 2"
  crossing      | "0 2, 12 2, 6 11, 0 8, 6 -1, 12 8" | "1 2 3 0.2, 4 5 6 3"   | "0, 8"
}

test "ground that's in two bands is refused, and the old map stays" with scenarios {
  with_tool(() => {
    bad = each(TwoDepths.all)
    text = mesh_of(bad.corners, bad.cells)
    refused = refusal(1, "two cells of different bands overlap, near ({bad.near})")
    expect run_command("-b 0.1,0.5,2", input: text) == refused
    write_file("mesh", each(text, large(text)))
    expect run_command("mesh -b 0.1,0.5,2 -o map") == refused
    expect read_file("map") == "an old map"
  })
}

test "cells of different bands may touch, even along part of an edge" with scenarios {
  with_tool(() => {
    text = mesh_of(
      "0 0, 4 0, 0 4, 4 4, 2 2, 2 0, 0 -2, 4 -2",
      "1 2 3 0.2, 2 4 5 0.7, 5 4 3 0.7, 6 7 8 3",
    )
    bands: List<Band> = [
      Band { from: "0.1", cells: 1, area: "8", features: [solid("8", "0,0 4,0 0,4")] },
      Band { from: "0.5", cells: 2, area: "8", features: [solid("8", "0,4 2,2 4,0 4,4")] },
      Band { from: "2", cells: 1, area: "4", features: [solid("4", "0,-2 4,-2 2,0")] },
    ]
    expect run_command("-b 0.1,0.5,2", input: text) == printed(bands)
  })
}

fn map_of_one_deep_cell() -> CommandResult {
  printed([
    Band { from: "0.1" },
    Band { from: "0.5", cells: 1, area: "8", features: [solid("8", "0,0 4,0 0,4")] },
  ])
}

test "ground that's listed as wet and as dry is mapped as wet" with scenarios {
  with_tool(() => {
    text = mesh_of("0 0, 4 0, 0 4", "1 2 3 0, 1 2 3 0.05, 1 2 3 0.7")
    expect run_command("-b 0.1,0.5", input: text) == map_of_one_deep_cell()
  })
}

const four_corners = "0 0, 4 0, 0 4, 4 4"
const no_data = `the depth is 1,000,000,000 or more, so it may be a mark for "no data"`

table MarkedMesh    | cells: Str                                      | line: Int {
  netcdf            | "1 2 3 0.2, 2 4 3 9.96921e36"                   | 6
  first_has_no_area | "1 2 2 1000000000, 1 2 3 0.2, 2 4 3 2147483647" | 5
}

test "a depth that can't be real is refused, and the old map stays" with scenarios {
  with_tool(() => {
    bad = each(MarkedMesh.all)
    expect run_command("-b 0.1,0.5 -o map", input: mesh_of(four_corners, bad.cells))
      == refusal(1, "line {bad.line}: {no_data}")
    expect read_file("map") == "an old map"
  })
}

test "a depth just under the limit is mapped, and a negative mark is dry" with scenarios {
  with_tool(() => {
    text = mesh_of(four_corners, "1 2 3 999999999.9, 2 4 3 -9.96921e36")
    expect run_command("-b 0.1,0.5", input: text) == map_of_one_deep_cell()
  })
}

test "a mistake in the command exits with 2, and lost output with 3" with scenarios {
  with_tool(() => {
    expect run_command("x") == refusal(2, "\"x\": no such file or folder")
    expect run_command("mesh -o mesh") == refusal(2, "--out would overwrite the mesh")
    expect read_file("mesh") == mesh
    falling = run_command("mesh --bands 2,1")
    expect falling.exit_code == 2 and falling.stderr.contains("must be rising depths")
    expect run_command("mesh -o nowhere/map").exit_code == 3
  })
}

test "--out saves the map" with scenarios {
  with_tool(() => {
    expect run_command("mesh --out map") == CommandResult {}
    expect read_file("map") == square_map().stdout
  })
}

test "whatever fails, the saved map is the old one or the new one" with scenarios {
  with_tool(() => check_all_or_nothing("mesh --out map"))
}

test "a damaged mesh is mapped or refused, without a crash" (position: u16, new_byte: u8) {
  var damaged = copy mesh.bytes
  damaged[Int(position) % mesh.size] = new_byte
  var reader = MeshReader(Bands.whole_flood())
  reader.add_batch(damaged)
  _ = reader.finish() catch _ { return }
}

fn large(text: Str) -> Text { "#" + " ".repeat(batch_bytes) + "\n" + text }

test "a large file is read on all cores, unless --stats needs its order"
    with Fs, Disk, FileInfo, FileControl = system.FakeDisk.new() {
  (is_large, stats) = (each(false, true), each(false, true))
  io.save("mesh", if is_large { large(mesh) } else { mesh })
  (_, findings) = dissolve("mesh", Options { mesh: none, out: none, stats })
  expect (findings is none) == (is_large and not stats)
}

test "a second reading is reported, unless a late corner called for it" with scenarios {
  with_tool(() => {
    write_file("late", large(mesh.replace("end", "corner 5 9 9\nend")))
    expect run_command("late") == square_map()

    write_file("large", large(mesh))
    Disk.read_at.answer_next(:failed(:busy))
    expect run_command("large") == CommandResult {
      stdout: square_map().stdout,
      stderr: "dissolve: the mesh couldn't be read on all cores, so it was read again in order\n",
    }
  })
}

// Returns the square, with this many bytes of cells that have no area between its two halves.
fn spread_out(first_depth: Str, last_depth: Str, gap_bytes: Size) -> Text {
  gap = ("cell 1 1 1 0".pad_end(499) + "\n").repeat(gap_bytes / 500)
  "{square}cell 1 2 3 {first_depth}\n{gap}cell 1 4 3 {last_depth}\nend\n"
}

// Two cores take turns, and the second comes to the last cell several reads after the first cell.
const long_gap = 2 * batch_bytes
const changed = "\"mesh\": it has changed since it was read"

// Also returns whether the command got as far as that file operation.
fn run_with_rewrite(command: Str, operation: Int, new_mesh: Str) -> (CommandResult, Bool) {
  scenarios.wait(1s)  // The mesh wasn't saved in the same instant as it's rewritten.
  (outcome, rewrite) = sim.pause_at_file_operation(
    operation,
    1m,
    () => run_command(command),
    _ => write_file("mesh", new_mesh),
  )
  (outcome, rewrite is not none)
}

test "a mesh that's rewritten between its two cells is refused" with scenarios {
  with_tool(() => {
    write_file("mesh", spread_out("0", "1", long_gap))
    expect run_with_rewrite("mesh --stats", 7, spread_out("1", "0", long_gap))
      == (refusal(2, changed), true)
  })
}

// It makes fewer file operations than this.
table Reading | command: Str   | gap_bytes: Size | operations: Int {
  small       | "mesh"         | 0               | 12
  in_order    | "mesh --stats" | long_gap        | 50
  all_cores   | "mesh"         | long_gap        | 160
}

test "whenever a mesh is rewritten, it's refused or one whole version is mapped" with scenarios {
  set_time_limit(120s)
  with_tool(() => {
    reading = each(Reading.all)
    new_mesh = spread_out(each("1.5", "1.25", "1"), "0", reading.gap_bytes)
    write_file("mesh", new_mesh)
    new_map = run_command(reading.command)
    write_file("mesh", spread_out("0.0", "1", reading.gap_bytes))
    old_map = run_command(reading.command)
    expect old_map.exit_code == 0 and new_map.exit_code == 0

    operation = each(1..=reading.operations)
    (outcome, was_rewritten) = run_with_rewrite(reading.command, operation, new_mesh)
    if was_rewritten {
      expect operation < reading.operations
      if outcome != new_map { expect outcome == refusal(2, changed) }
    } else {
      expect outcome == old_map
    }
  })
}

test "batches hold all of the input, in whole lines"
    with Fs, Disk, FileInfo, FileControl = system.FakeDisk.new() {
  text = "one\n\n\n{"long ".repeat(20_000)}\ntwo\r\n\nlast" + each("", "\n")
  io.save("mesh", each("", byte_order_mark) + text)
  var found = List<u8>()
  each_batch(io.open("mesh").into_reader(), each(1, 4, 1000), batch => {
    expect found.is_empty() or found.ends_with("\n")
    found.extend(batch)
  })

  expect found == text.bytes
}

// Each mark is a square of two cells, with sides of 2. A dash has no cells, a dot is dry, and the
// digits are ever deeper water. A tilde is 1.9 deep. The last row is at y = 0.
fn mesh_of_picture(picture: Str) -> Text {
  var corners = List<Text>(), cells = List<Text>()
  for y, row in picture.lines().reversed() {
    for x, mark in row.bytes {
      depth = ["0", "0.2", "0.7", "1.9", "3"][".12~3".find(mark) else continue]
      numbers = [(x, y), (x + 1, y), (x + 1, y + 1), (x, y + 1)].map(((u, v)) => {
        place = "{2 * u} {2 * v}"
        corners.push_unique(place)
        1 + (corners.find(place) else panic("it was just added"))
      })

      cells.push("{numbers[0]} {numbers[1]} {numbers[2]} {depth}")
      cells.push("{numbers[0]} {numbers[2]} {numbers[3]} {depth}")
    }
  }

  mesh_of(corners.join(", "), cells.join(", "))
}

test "an island that's smaller than --fill-islands is filled" with scenarios {
  with_tool(() => {
    text = mesh_of(
      "0 0, 12 0, 5 2, 2 2, 0 12, 2 5",
      "1 2 3 0.3, 1 3 4 0.25, 2 5 6 0.4, 2 6 3 0.35, 5 1 4 0.2, 5 4 6 0.15, 4 3 6 0",
    )
    bands: List<Band> = [
      Band {
        from: "0.1",
        cells: 6,
        area: "72",
        cell_area: "67.5",
        filled: "4.5",
        features: [solid("72", "0,0 12,0 0,12")],
      },
      Band { from: "0.5" },
    ]
    expect run_command("--bands 0.1,0.5 --fill-islands 5", input: text)
      == printed(bands, Header { fill: "5" })
  })
}

test "what's exactly the size given stays, and so does a bay" with scenarios {
  with_tool(() => {
    text = mesh_of_picture("""
      111111-1
      1-1..1--
      111111-1
      1.1111-1
      """)
    bands: List<Band> = [
      Band {
        from: "0.1",
        cells: 46,
        area: "92",
        cell_area: "92",
        filled: "4",
        dropped: "4",
        features: [
          Feature {
            area: "84",
            shell: (
              "92",
              "0,0 2,0 2,2 4,2 4,0 6,0 8,0 10,0 12,0 12,2 12,4 12,6 12,8 10,8 8,8 6,8 4,8 2,8 0,8 0,6 0,4 0,2",
            ),
            holes: [("8", "6,4 6,6 8,6 10,6 10,4 8,4")],
          },
          solid("8", "14,0 16,0 16,2 16,4 14,4 14,2"),
        ],
      },
    ]
    expect run_command("--bands 0.1 --fill-islands 8 --drop-puddles 8", input: text)
      == printed(bands, Header { fill: "8", drop: "8" })
  })
}

test "a deep speck joins the water around it, and a building in deep water becomes deep"
    with scenarios {
  with_tool(() => {
    text = mesh_of_picture("""
      1111222222
      131.212.22
      1111222222
      """)
    bands: List<Band> = [
      Band {
        from: "0.1",
        cells: 22,
        area: "48",
        cell_area: "44",
        filled: "8",
        features: [solid("48", "0,0 2,0 4,0 6,0 8,0 8,2 8,4 8,6 6,6 4,6 2,6 0,6 0,4 0,2")],
      },
      Band {
        from: "0.5",
        cells: 32,
        area: "72",
        cell_area: "64",
        filled: "8",
        dropped: "4",
        features: [
          solid(
            "72",
            "8,0 10,0 12,0 14,0 16,0 18,0 20,0 20,2 20,4 20,6 18,6 16,6 14,6 12,6 10,6 8,6 8,4 8,2",
          ),
        ],
      },
      Band { from: "2", cells: 2, cell_area: "4", dropped: "4" },
    ]
    expect run_command("--bands 0.1,0.5,2 --fill-islands 5 --drop-puddles 5", input: text)
      == printed(bands, Header { fill: "5", drop: "5" })
  })
}

test "an outline is measured after filling, and a pond is judged by itself" with scenarios {
  with_tool(() => {
    text = mesh_of_picture("""
      111-11111
      1.1-1...1
      111-1.2.1
      ----1...1
      ----11111
      """)
    bands: List<Band> = [
      Band {
        from: "0.1",
        cells: 48,
        area: "100",
        cell_area: "96",
        filled: "4",
        dropped: "4",
        features: [
          solid("36", "0,4 2,4 4,4 6,4 6,6 6,8 6,10 4,10 2,10 0,10 0,8 0,6"),
          Feature {
            area: "64",
            shell: (
              "100",
              "8,0 10,0 12,0 14,0 16,0 18,0 18,2 18,4 18,6 18,8 18,10 16,10 14,10 12,10 10,10 8,10 8,8 8,6 8,4 8,2",
            ),
            holes: [("36", "10,2 10,4 10,6 10,8 12,8 14,8 16,8 16,6 16,4 16,2 14,2 12,2")],
          },
        ],
      },
      Band { from: "0.5", cells: 2, cell_area: "4", dropped: "4" },
    ]
    expect run_command("--bands 0.1,0.5 --drop-puddles 36 --fill-islands 33", input: text)
      == printed(bands, Header { fill: "33", drop: "36" })
  })
}

test "a small rim on a large pool stays, and puddles that touch at a corner are dropped"
    with scenarios {
  with_tool(() => {
    text = mesh_of_picture("""
      122-3-.1
      .22---1.
      """)
    bands: List<Band> = [
      Band {
        from: "0.1",
        cells: 6,
        area: "4",
        cell_area: "12",
        dropped: "12",
        features: [solid("4", "0,2 2,2 2,4 0,4")],
      },
      Band {
        from: "0.5",
        cells: 8,
        area: "16",
        cell_area: "16",
        dropped: "4",
        features: [solid("16", "2,0 4,0 6,0 6,2 6,4 4,4 2,4 2,2")],
      },
      Band { from: "2", cells: 2, cell_area: "4", dropped: "4" },
    ]
    expect run_command("--bands 0.1,0.5,2 --drop-puddles 5", input: text)
      == printed(bands, Header { drop: "5" })
  })
}

test "a pond doesn't count as filled, and ground between outlines isn't a hole" with scenarios {
  with_tool(() => {
    text = mesh_of_picture("""
      .1.-11111
      1.1-1...1
      .1.-1.2.1
      ----1...1
      ----1111.
      """)
    bands: List<Band> = [
      Band {
        from: "0.1",
        cells: 38,
        area: "108",
        cell_area: "76",
        filled: "32",
        features: [
          solid("4", "0,6 2,6 2,8 0,8"),
          solid("4", "2,4 4,4 4,6 2,6"),
          solid("4", "2,8 4,8 4,10 2,10"),
          solid("4", "4,6 6,6 6,8 4,8"),
          Feature {
            area: "92",
            shell: (
              "96",
              "8,0 10,0 12,0 14,0 16,0 16,2 18,2 18,4 18,6 18,8 18,10 16,10 14,10 12,10 10,10 8,10 8,8 8,6 8,4 8,2",
            ),
            holes: [("4", "12,4 12,6 14,6 14,4")],
          },
        ],
      },
      Band {
        from: "0.5",
        cells: 2,
        area: "4",
        cell_area: "4",
        features: [solid("4", "12,4 14,4 14,6 12,6")],
      },
    ]
    expect run_command("--bands 0.1,0.5 --fill-islands 37", input: text)
      == printed(bands, Header { fill: "37" })
  })
}

test "a band with no cells reports what was done to its extent" with scenarios {
  with_tool(() => {
    text = mesh_of_picture("""
      ~~~111..
      ~.~131..
      ~~~111.1
      """)
    bands: List<Band> = [
      Band { from: "0.05", filled: "4", dropped: "4" },
      Band {
        from: "0.1",
        cells: 18,
        area: "36",
        cell_area: "36",
        filled: "4",
        dropped: "4",
        features: [solid("36", "6,0 8,0 10,0 12,0 12,2 12,4 12,6 10,6 8,6 6,6 6,4 6,2")],
      },
      Band { from: "0.5", filled: "4", dropped: "4" },
      Band {
        from: "1",
        cells: 16,
        area: "36",
        cell_area: "32",
        filled: "4",
        dropped: "4",
        features: [solid("36", outer_shell)],
      },
      Band { from: "2", dropped: "4" },
      Band { from: "2.5", cells: 2, cell_area: "4", dropped: "4" },
      Band { from: "5" },
    ]
    command = "--bands 0.05,0.1,0.5,1,2,2.5,5 --fill-islands 5 --drop-puddles 5"
    expect run_command(command, input: text) == printed(bands, Header { fill: "5", drop: "5" })
  })
}

test "a cleaned map says what was done, even at 0, and the last of each size counts"
    with scenarios {
  with_tool(() => {
    expect run_command("mesh {each("--fill-islands", "--drop-puddles")} 0")
      == printed([square_band()], Header {})
    expect run_command(
      "mesh --drop-puddles 10 --fill-islands 1 --drop-puddles 009 --fill-islands 2"
    ) == printed([square_band()], Header { fill: "2", drop: "9" })

    most = "1" + "0".repeat(30)
    expect run_command("mesh --fill-islands {most} --drop-puddles {most} -o map")
      == CommandResult {}
    dropped = Band { from: "0", cells: 2, cell_area: "9", dropped: "9" }
    expect read_file("map") == printed([dropped], Header { fill: most, drop: most }).stdout
  })
}

test "a size that isn't plain digits up to 10^30 exits with 2" with scenarios {
  with_tool(() => {
    option = each("--fill-islands", "--drop-puddles")
    size = each("4.5", "-1", "+1", "1e3", "1{"0".repeat(29)}1")
    expect run_command("mesh {option} {size}")
      == refusal(2, "{option} must be an area in plain digits, from 0 to 10^30 (see --help)")
  })
}

test "a mistake is refused even in a puddle that would be dropped" with scenarios {
  with_tool(() => {
    expect run_command(
      "--bands 0.1,0.5 --drop-puddles 100",
      input: mesh_of("0 0, 4 0, 0 4", "1 2 3 0.2, 1 2 3 0.7"),
    ) == refusal(1, "two cells of different bands overlap, near (0, 0)")
    bad = each(BadMesh.all)
    expect run_command("--drop-puddles 100 -o map", input: square + bad.tail)
      == refusal(1, bad.message)
    expect read_file("map") == "an old map"
  })
}

test "--keep-pools keeps a deep pool, and shallower puddles still go" with scenarios {
  with_tool(() => {
    text = mesh_of_picture("""
      222111..
      232121..
      222111.1
      """)
    bands: List<Band> = [
      Band {
        from: "0.1",
        cells: 18,
        area: "36",
        cell_area: "36",
        dropped: "4",
        features: [solid("36", "6,0 8,0 10,0 12,0 12,2 12,4 12,6 10,6 8,6 6,6 6,4 6,2")],
      },
      Band {
        from: "0.5",
        cells: 18,
        area: "32",
        cell_area: "36",
        dropped: "4",
        features: [Feature { area: "32", shell: ("36", outer_shell), holes: [("4", middle_hole)] }],
      },
      Band { from: "2", cells: 2, area: "4", cell_area: "4", features: [solid("4", middle_shell)] },
    ]
    expect run_command("--bands 0.1,0.5,2 --drop-puddles 10 --keep-pools 2", input: text)
      == printed(bands, Header { drop: "10", keep: "2" })
  })
}

test "the last --keep-pools counts, and covers the deeper bands too" with scenarios {
  with_tool(() => {
    text = mesh_of_picture("""
      11111..
      13121..
      11111.1
      """)
    bands: List<Band> = [
      Band {
        from: "0.1",
        cells: 28,
        area: "52",
        cell_area: "56",
        dropped: "4",
        features: [
          Feature {
            area: "52",
            shell: ("60", "0,0 2,0 4,0 6,0 8,0 10,0 10,2 10,4 10,6 8,6 6,6 4,6 2,6 0,6 0,4 0,2"),
            holes: [("4", middle_hole), ("4", "6,2 6,4 8,4 8,2")],
          },
        ],
      },
      Band {
        from: "0.5",
        cells: 2,
        area: "4",
        cell_area: "4",
        features: [solid("4", "6,2 8,2 8,4 6,4")],
      },
      Band { from: "2", cells: 2, area: "4", cell_area: "4", features: [solid("4", middle_shell)] },
    ]
    command = "--bands 0.1,0.5,2 --keep-pools 2 --drop-puddles 10 --keep-pools 0.50"
    expect run_command(command, input: text) == printed(bands, Header { drop: "10", keep: "0.5" })
  })
}

test "a kept pool's small holes are still filled" with scenarios {
  with_tool(() => {
    text = mesh_of_picture("""
      33322
      3.323
      33322
      """)
    bands: List<Band> = [
      Band { from: "0.1", filled: "4" },
      Band {
        from: "0.5",
        cells: 10,
        area: "20",
        cell_area: "20",
        filled: "4",
        features: [solid("20", "6,0 8,0 10,0 10,2 8,2 8,4 10,4 10,6 8,6 6,6 6,4 6,2")],
      },
      Band {
        from: "2",
        cells: 18,
        area: "40",
        cell_area: "36",
        filled: "4",
        features: [solid("36", outer_shell), solid("4", "8,2 10,2 10,4 8,4")],
      },
    ]
    command = "--bands 0.1,0.5,2 --fill-islands 5 --drop-puddles 40 --keep-pools 2.0"
    exactly_on_the_limit = text.replace(" 3\n", " 2\n")
    expect run_command(command, input: each(text, exactly_on_the_limit))
      == printed(bands, Header { fill: "5", drop: "40", keep: "2" })
  })
}

test "keeping the first band's pools drops nothing" with scenarios {
  with_tool(() => {
    bands: List<Band> = [
      Band {
        from: "0.1",
        cells: 2,
        area: "4",
        cell_area: "4",
        features: [solid("4", "0,0 2,0 2,2 0,2")],
      },
      Band {
        from: "0.5",
        cells: 2,
        area: "4",
        cell_area: "4",
        features: [solid("4", "4,0 6,0 6,2 4,2")],
      },
      Band { from: "2" },
    ]
    command = "--bands 0.1,0.5,2 --drop-puddles 100 --keep-pools 0.1"
    expect run_command(command, input: mesh_of_picture("1.2"))
      == printed(bands, Header { drop: "100", keep: "0.1" })
  })
}

test "the shallower middle of a kept pool isn't shown as a dry island" with scenarios {
  with_tool(() => {
    text = mesh_of_picture("""
      333
      3~3
      333
      """)
    bands: List<Band> = [
      Band {
        from: "0.1",
        cells: 2,
        area: "4",
        cell_area: "4",
        features: [solid("4", middle_shell)],
      },
      Band {
        from: "2",
        cells: 16,
        area: "32",
        cell_area: "32",
        features: [Feature { area: "32", shell: ("36", outer_shell), holes: [("4", middle_hole)] }],
      },
    ]
    expect run_command("--bands 0.1,2 --drop-puddles 50 --keep-pools 2", input: text)
      == printed(bands, Header { drop: "50", keep: "2" })
  })
}

test "a puddle that holds a kept pool stays whole, and one at its corner goes" with scenarios {
  with_tool(() => {
    text = mesh_of_picture("""
      ...1.
      111..
      131..
      111.1
      """)
    bands: List<Band> = [
      Band {
        from: "0.1",
        cells: 20,
        area: "32",
        cell_area: "40",
        dropped: "8",
        features: [Feature { area: "32", shell: ("36", outer_shell), holes: [("4", middle_hole)] }],
      },
      Band { from: "2", cells: 2, area: "4", cell_area: "4", features: [solid("4", middle_shell)] },
    ]
    expect run_command("--bands 0.1,2 --drop-puddles 50 --keep-pools 2", input: text)
      == printed(bands, Header { drop: "50", keep: "2" })
  })
}

test "a pool keeps its puddle in every shallower extent" with scenarios {
  with_tool(() => {
    text = mesh_of_picture("""
      111..
      132.3
      111..
      """)
    bands: List<Band> = [
      Band {
        from: "0.1",
        cells: 14,
        area: "28",
        cell_area: "28",
        features: [solid("28", "0,0 2,0 4,0 6,0 6,2 4,2 2,2 2,4 4,4 6,4 6,6 4,6 2,6 0,6 0,4 0,2")],
      },
      Band {
        from: "0.5",
        cells: 2,
        area: "4",
        cell_area: "4",
        features: [solid("4", "4,2 6,2 6,4 4,4")],
      },
      Band {
        from: "2",
        cells: 4,
        area: "8",
        cell_area: "8",
        features: [solid("4", middle_shell), solid("4", "8,2 10,2 10,4 8,4")],
      },
    ]
    expect run_command("--bands 0.1,0.5,2 --drop-puddles 50 --keep-pools 2", input: text)
      == printed(bands, Header { drop: "50", keep: "2" })
  })
}

test "each extent is judged separately for the pools that it holds" with scenarios {
  with_tool(() => {
    text = mesh_of_picture("""
      1111111
      1333111
      13~31~1
      1333111
      1111111
      """)
    bands: List<Band> = [
      Band {
        from: "0.1",
        cells: 50,
        area: "104",
        cell_area: "100",
        features: [
          Feature {
            area: "104",
            shell: (
              "140",
              "0,0 2,0 4,0 6,0 8,0 10,0 12,0 14,0 14,2 14,4 14,6 14,8 14,10 "
                + "12,10 10,10 8,10 6,10 4,10 2,10 0,10 0,8 0,6 0,4 0,2",
            ),
            holes: [("36", "2,2 2,4 2,6 2,8 4,8 6,8 8,8 8,6 8,4 8,2 6,2 4,2")],
          },
        ],
      },
      Band {
        from: "0.5",
        cells: 4,
        area: "4",
        cell_area: "8",
        dropped: "4",
        features: [solid("4", "4,4 6,4 6,6 4,6")],
      },
      Band {
        from: "2",
        cells: 16,
        area: "32",
        cell_area: "32",
        features: [
          Feature {
            area: "32",
            shell: ("36", "2,2 4,2 6,2 8,2 8,4 8,6 8,8 6,8 4,8 2,8 2,6 2,4"),
            holes: [("4", "4,4 4,6 6,6 6,4")],
          },
        ],
      },
    ]
    expect run_command("--bands 0.1,0.5,2 --drop-puddles 50 --keep-pools 2", input: text)
      == printed(bands, Header { drop: "50", keep: "2" })
  })
}

test "a pool in a puddle's hole keeps the puddle only if the hole is filled" with scenarios {
  with_tool(() => {
    text = mesh_of_picture("""
      11111
      1...1
      1.3.1
      1...1
      11111
      """)
    command = "--bands 0.1,2 --drop-puddles 200 --keep-pools 2"
    header = Header { drop: "200", keep: "2" }
    pool = Band {
      from: "2",
      cells: 2,
      area: "4",
      cell_area: "4",
      features: [solid("4", "4,4 6,4 6,6 4,6")],
    }

    dropped = Band { from: "0.1", cells: 32, cell_area: "64", dropped: "64" }
    expect run_command(command, input: text) == printed([dropped, pool], header)

    shell =
      "0,0 2,0 4,0 6,0 8,0 10,0 10,2 10,4 10,6 10,8 10,10 8,10 6,10 4,10 2,10 0,10 0,8 0,6 0,4 0,2"
    puddle = Feature { area: "96", shell: ("100", shell), holes: [("4", "4,4 4,6 6,6 6,4")] }
    kept = Band {
      from: "0.1",
      cells: 32,
      area: "96",
      cell_area: "64",
      filled: "32",
      features: [puddle],
    }

    expect run_command("{command} --fill-islands 37", input: text)
      == printed([kept, pool], Header { ..header, fill: "37" })
  })
}

test "pools that meet at one corner are kept as separate outlines" with scenarios {
  with_tool(() => {
    text = mesh_of(
      "0 0, 10 1, 10 2, 10 3, 10 4, 10 5, 10 6, 10 7",
      "1 2 3 3, 1 3 4 0, 1 4 5 3, 1 5 6 0, 1 6 7 3, 1 7 8 0",
    )
    features = [1, 3, 5].map(y => solid("5", "0,0 10,{y} 10,{y + 1}"))
    bands: List<Band> = [
      Band { from: "1" },
      Band { from: "2", cells: 3, area: "15", cell_area: "15", features },
    ]
    expect run_command("--bands 1,2 --drop-puddles 1 --keep-pools 2", input: text)
      == printed(bands, Header { drop: "1", keep: "2" })
  })
}

test "a diagonal ditch is dropped cell by cell, unless it's as deep as --keep-pools"
    with scenarios {
  with_tool(() => {
    text = mesh_of(
      "0 0, 4 0, 4 4, 0 4, 8 4, 8 8, 4 8, 12 8, 12 12, 8 12, 16 12, 16 16, 12 16",
      "1 2 3 1.9, 1 3 4 1.9, 3 5 6 1.9, 3 6 7 1.9, 6 8 9 1.9, 6 9 10 1.9, 9 11 12 1.9, 9 12 13 1.9",
    )
    command = "--bands 0.1,2 --drop-puddles 50 --keep-pools 2"
    header = Header { drop: "50", keep: "2" }
    dropped = Band { from: "0.1", cells: 8, cell_area: "64", dropped: "64" }
    expect run_command(command, input: text) == printed([dropped, Band { from: "2" }], header)

    squares = [0, 4, 8, 12].map(low => {
      high = low + 4
      solid("16", "{low},{low} {high},{low} {high},{high} {low},{high}")
    })

    kept = Band { from: "2", cells: 8, area: "64", cell_area: "64", features: squares }
    expect run_command(command, input: text.replace(" 1.9\n", " 2\n"))
      == printed([Band { from: "0.1" }, kept], header)
  })
}

test "without --bands, --keep-pools can only be 0" with scenarios {
  with_tool(() => {
    (drop, zero) = (each("0", "10"), each("0", "0.0", ".0", "+0", "-0", "0e3"))
    expect run_command("mesh --drop-puddles {drop} --keep-pools {zero}")
      == printed([square_band()], Header { drop, keep: "0" })
    expect run_command("mesh --drop-puddles 10 --keep-pools 2")
      == refusal(2, "--keep-pools must be one of the bands' limits: 0")
  })
}

test "a wrong --keep-pools exits with 2 before the mesh is read, and the old map stays"
    with scenarios {
  with_tool(() => {
    start = "{each("mesh", "mesh -o map", "missing")} --bands 0.1,0.5,2"
    expect run_command("{start} --drop-puddles 10 --keep-pools {each("1", "0", "-2", "3")}")
      == refusal(2, "--keep-pools must be one of the bands' limits: 0.1,0.5,2")
    expect run_command("{start} {each("", "--fill-islands 5 ")}--keep-pools 2")
      == refusal(2, "--keep-pools needs --drop-puddles")
    expect read_file("map") == "an old map"
  })
}

test "a --keep-pools that isn't a depth exits with 2" with scenarios {
  with_tool(() => {
    depth = each("deep", "0,1", "nan", "inf", "1e999")
    expect run_command("mesh --drop-puddles 10 --keep-pools {depth}")
      == refusal(2, "--keep-pools has to be a number, such as 0.5 or 1e-8 (see --help)")
  })
}
