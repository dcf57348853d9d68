// These tests run the real main on a simulated machine.
import sim
import server/scenarios { CommandResult, check_all_or_nothing, read_file, run_command, write_file }

const square = "corner 1 0 0\ncorner 2 3 0\ncorner 3 3 3\ncorner 4 0 3\n"
const mesh = square + "cell 1 2 3 0.2\ncell 1 4 3 0.7\nend\n"

const whole_flood_map = `{"type":"FeatureCollection","bands":[`
  + "\n"
  + `{"band":1,"min_depth":0,"max_depth":null,"cells":2,"outlines":1,"area":9}`
  + "\n"
  + `],"features":[`
  + "\n"
  + `{"type":"Feature","properties":{"band":1,"min_depth":0,"max_depth":null,"area":9,`
  + `"outer_area":9,"hole_areas":[]},"geometry":{"type":"Polygon","coordinates":`
  + `[[[0,0],[3,0],[3,3],[0,3],[0,0]]]}}`
  + "\n]}\n"

fn with_tool(scene: fn()) {
  scenarios.run(main, autostart: false, files: [("mesh", mesh), ("map", "an old map")], scene)
}

fn refusal(exit_code: u8, message: Str) -> CommandResult {
  CommandResult { exit_code, stderr: "dissolve: {message}\n" }
}

test "a mesh comes from a file or standard input" with scenarios {
  with_tool(() => {
    mapped = CommandResult { stdout: whole_flood_map }
    expect run_command("mesh") == mapped
    expect run_command("", input: mesh) == mapped
    expect run_command("-", input: mesh.trim_end()) == mapped
    expect run_command("", input: "\u{feff}" + mesh.replace("\n", "\r\n") + "\n# done\n") == mapped
  })
}

test "the bands decide which cells merge, and which are dry" with scenarios {
  with_tool(() => {
    (shallow, deep) = ("[[[0,0],[3,0],[3,3],[0,0]]]", "[[[0,0],[3,3],[0,3],[0,0]]]")
    both = run_command("mesh --bands 0.1,0.5").stdout
    expect both.contains(shallow) and both.contains(deep) and both.count(`"area":4.5`) == 4
    only_deep = run_command("mesh -b 0.7").stdout
    expect only_deep.contains(deep) and not only_deep.contains(shallow)
    expect run_command("mesh -b 5").stdout.ends_with("\"features\":[\n]}\n")
  })
}

test "--stats goes to standard error" with scenarios {
  with_tool(() => {
    expect run_command("mesh --stats") == CommandResult {
      stdout: whole_flood_map,
      stderr: "band 1: 2 cells, at most 4 edges held\n",
    }
  })
}

table BadMesh     | tail: Str                    | message: Str {
  repeated_corner | "corner 2 5 5\nend"          | "line 5: corner 2 was already given"
  unknown_corner  | "\ncell 1 2 9 1\nend"        | "line 6: corner 9 hasn't been given yet"
  repeated_cell   | "cell 1 2 3 1\ncell 3 2 1 1" | "line 6: two cells of one band overlap, near (3, 3)"
  after_the_end   | "end\ncell 1 2 3 1"          | "line 6: the mesh has already ended"
  cut_short       | "cell 1 2 3 1"               | "the mesh has no end line, so it may have been cut short"
}

test "a bad mesh is refused, and the old map stays" with scenarios {
  with_tool(() => {
    for bad in BadMesh.all {
      expect run_command("-o map", input: square + bad.tail) == refusal(1, bad.message)
    }

    expect run_command("-o map", input: square + "cell 1 2 3\nend") == refusal(
      1,
      "line 5: expected cell A B C DEPTH, with three corner numbers and a finite depth",
    )
    expect run_command("-o map", input: square + "corner 5 9 9\ncell 1 2 3 1\ncell 2 4 5 1\nend")
      == refusal(1, "two cells of one band overlap, near (0, 3)")
    expect read_file("map") == "an old map"
  })
}

// Numbers the corners from 1. The lists have commas between their items.
fn mesh_of(corners: Str, cells: Str) -> Text {
  var text = ""
  for at, place in corners.split_text(", ").list() { text.add("corner {at + 1} {place}\n") }
  for cell in cells.split_text(", ") { text.add("cell {cell}\n") }
  text + "end\n"
}

table TwoDepths | corners: Str                       | cells: Str             | near: Str {
  same_cell     | "0 0, 4 0, 0 4"                    | "1 2 3 0.2, 1 2 3 0.7" | "0, 0"
  one_inside    | "0 0, 12 0, 0 12, 2 2, 5 2, 2 5"   | "1 2 3 0.2, 4 5 6 0.7" | "2, 2"
  crossing      | "0 2, 12 2, 6 11, 0 8, 6 -1, 12 8" | "1 2 3 0.2, 4 5 6 3"   | "0, 8"
}

test "ground that's in two bands is refused, and the old map stays" with scenarios {
  with_tool(() => {
    bad = each(TwoDepths.all)
    text = mesh_of(bad.corners, bad.cells)
    refused = refusal(1, "two cells of different bands overlap, near ({bad.near})")
    expect run_command("-b 0.1,0.5,2", input: text) == refused
    write_file("mesh", each(text, large(text)))
    expect run_command("mesh -b 0.1,0.5,2 -o map") == refused
    expect read_file("map") == "an old map"
  })
}

test "cells of different bands may touch, even along part of an edge" with scenarios {
  with_tool(() => {
    text = mesh_of(
      "0 0, 4 0, 0 4, 4 4, 2 2, 2 0, 0 -2, 4 -2",
      "1 2 3 0.2, 2 4 5 0.7, 5 4 3 0.7, 6 7 8 3",
    )
    lines = [
      `{"type":"FeatureCollection","bands":[`,
      `{"band":1,"min_depth":0.1,"max_depth":0.5,"cells":1,"outlines":1,"area":8},`,
      `{"band":2,"min_depth":0.5,"max_depth":2,"cells":2,"outlines":1,"area":8},`,
      `{"band":3,"min_depth":2,"max_depth":null,"cells":1,"outlines":1,"area":4}`,
      `],"features":[`,
      feature(`"band":1,"min_depth":0.1,"max_depth":0.5`, 8, "[0,0],[4,0],[0,4],[0,0]") + ",",
      feature(`"band":2,"min_depth":0.5,"max_depth":2`, 8, "[0,4],[2,2],[4,0],[4,4],[0,4]") + ",",
      feature(`"band":3,"min_depth":2,"max_depth":null`, 4, "[0,-2],[4,-2],[2,0],[0,-2]"),
      "]}\n",
    ]
    expect run_command("-b 0.1,0.5,2", input: text) == CommandResult { stdout: lines.join("\n") }
  })
}

fn feature(band: Str, area: Int, ring: Str) -> Text {
  "\{\"type\":\"Feature\",\"properties\":\{{band},\"area\":{area},\"outer_area\":{area},"
    + "\"hole_areas\":[]},\"geometry\":\{\"type\":\"Polygon\",\"coordinates\":[[{ring}]]}}"
}

fn map_of_one_deep_cell() -> Text {
  lines = [
    `{"type":"FeatureCollection","bands":[`,
    `{"band":1,"min_depth":0.1,"max_depth":0.5,"cells":0,"outlines":0,"area":0},`,
    `{"band":2,"min_depth":0.5,"max_depth":null,"cells":1,"outlines":1,"area":8}`,
    `],"features":[`,
    feature(`"band":2,"min_depth":0.5,"max_depth":null`, 8, "[0,0],[4,0],[0,4],[0,0]"),
    "]}\n",
  ]
  lines.join("\n")
}

test "ground that's listed as wet and as dry is mapped as wet" with scenarios {
  with_tool(() => {
    text = mesh_of("0 0, 4 0, 0 4", "1 2 3 0, 1 2 3 0.05, 1 2 3 0.7")
    expect run_command("-b 0.1,0.5", input: text)
      == CommandResult { stdout: map_of_one_deep_cell() }
  })
}

const four_corners = "0 0, 4 0, 0 4, 4 4"
const no_data = `the depth is 1,000,000,000 or more, so it may be a mark for "no data"`

table MarkedMesh    | cells: Str                                      | line: Int {
  netcdf            | "1 2 3 0.2, 2 4 3 9.96921e36"                   | 6
  first_has_no_area | "1 2 2 1000000000, 1 2 3 0.2, 2 4 3 2147483647" | 5
}

test "a depth that can't be real is refused, and the old map stays" with scenarios {
  with_tool(() => {
    bad = each(MarkedMesh.all)
    expect run_command("-b 0.1,0.5 -o map", input: mesh_of(four_corners, bad.cells))
      == refusal(1, "line {bad.line}: {no_data}")
    expect read_file("map") == "an old map"
  })
}

test "a depth just under the limit is mapped, and a negative mark is dry" with scenarios {
  with_tool(() => {
    text = mesh_of(four_corners, "1 2 3 999999999.9, 2 4 3 -9.96921e36")
    expect run_command("-b 0.1,0.5", input: text)
      == CommandResult { stdout: map_of_one_deep_cell() }
  })
}

test "a mistake in the command exits with 2, and lost output with 3" with scenarios {
  with_tool(() => {
    expect run_command("x") == refusal(2, "\"x\": no such file or folder")
    expect run_command("mesh -o mesh") == refusal(2, "--out would overwrite the mesh")
    expect read_file("mesh") == mesh
    falling = run_command("mesh --bands 2,1")
    expect falling.exit_code == 2 and falling.stderr.contains("must be rising depths")
    expect run_command("mesh -o nowhere/map").exit_code == 3
  })
}

test "--out saves the map" with scenarios {
  with_tool(() => {
    expect run_command("mesh --out map") == CommandResult {}
    expect read_file("map") == whole_flood_map
  })
}

test "whatever fails, the saved map is the old one or the new one" with scenarios {
  with_tool(() => check_all_or_nothing("mesh --out map"))
}

test "a damaged mesh is mapped or refused, without a crash" (position: u16, new_byte: u8) {
  var damaged = copy mesh.bytes
  damaged[Int(position) % mesh.size] = new_byte
  var reader = MeshReader(Bands.whole_flood())
  reader.add_batch(damaged)
  _ = reader.finish() catch _ { return }
}

fn large(text: Str) -> Text { "#" + " ".repeat(batch_bytes) + "\n" + text }

test "a large file is read on all cores, unless --stats needs its order"
    with Fs, Disk, FileInfo, FileControl = system.FakeDisk.new() {
  (is_large, stats) = (each(false, true), each(false, true))
  io.save("mesh", if is_large { large(mesh) } else { mesh })
  (_, findings) = dissolve("mesh", Options { mesh: none, out: none, stats })
  expect (findings is none) == (is_large and not stats)
}

test "a second reading is reported, unless a late corner called for it" with scenarios {
  with_tool(() => {
    write_file("late", large(mesh.replace("end", "corner 5 9 9\nend")))
    expect run_command("late") == CommandResult { stdout: whole_flood_map }

    write_file("large", large(mesh))
    Disk.read_at.answer_next(:failed(:busy))
    expect run_command("large") == CommandResult {
      stdout: whole_flood_map,
      stderr: "dissolve: the mesh couldn't be read on all cores, so it was read again in order\n",
    }
  })
}

// Returns the square, with this many bytes of cells that have no area between its two halves.
fn spread_out(first_depth: Str, last_depth: Str, gap_bytes: Size) -> Text {
  gap = ("cell 1 1 1 0".pad_end(499) + "\n").repeat(gap_bytes / 500)
  "{square}cell 1 2 3 {first_depth}\n{gap}cell 1 4 3 {last_depth}\nend\n"
}

// Two cores take turns, and the second comes to the last cell several reads after the first cell.
const long_gap = 2 * batch_bytes
const changed = "\"mesh\": it has changed since it was read"

// Also returns whether the command got as far as that file operation.
fn run_with_rewrite(command: Str, operation: Int, new_mesh: Str) -> (CommandResult, Bool) {
  scenarios.wait(1s)  // The mesh wasn't saved in the same instant as it's rewritten.
  (outcome, rewrite) = sim.pause_at_file_operation(
    operation,
    1m,
    () => run_command(command),
    _ => write_file("mesh", new_mesh),
  )
  (outcome, rewrite is not none)
}

test "a mesh that's rewritten between its two cells is refused" with scenarios {
  with_tool(() => {
    write_file("mesh", spread_out("0", "1", long_gap))
    expect run_with_rewrite("mesh --stats", 7, spread_out("1", "0", long_gap))
      == (refusal(2, changed), true)
  })
}

// It makes fewer file operations than this.
table Reading | command: Str   | gap_bytes: Size | operations: Int {
  small       | "mesh"         | 0               | 12
  in_order    | "mesh --stats" | long_gap        | 50
  all_cores   | "mesh"         | long_gap        | 160
}

test "whenever a mesh is rewritten, it's refused or one whole version is mapped" with scenarios {
  set_time_limit(120s)
  with_tool(() => {
    reading = each(Reading.all)
    new_mesh = spread_out(each("1.5", "1.25", "1"), "0", reading.gap_bytes)
    write_file("mesh", new_mesh)
    new_map = run_command(reading.command)
    write_file("mesh", spread_out("0.0", "1", reading.gap_bytes))
    old_map = run_command(reading.command)
    expect old_map.exit_code == 0 and new_map.exit_code == 0

    operation = each(1..=reading.operations)
    (outcome, was_rewritten) = run_with_rewrite(reading.command, operation, new_mesh)
    if was_rewritten {
      expect operation < reading.operations
      if outcome != new_map { expect outcome == refusal(2, changed) }
    } else {
      expect outcome == old_map
    }
  })
}

test "batches hold all of the input, in whole lines"
    with Fs, Disk, FileInfo, FileControl = system.FakeDisk.new() {
  text = "one\n\n\n{"long ".repeat(20_000)}\ntwo\r\n\nlast" + each("", "\n")
  io.save("mesh", each("", byte_order_mark) + text)
  var found = List<u8>()
  each_batch(io.open("mesh").into_reader(), each(1, 4, 1000), batch => {
    expect found.is_empty() or found.ends_with("\n")
    found.extend(batch)
  })

  expect found == text.bytes
}

// Each mark is a square of two cells, with sides of 2. A dash has no cells, a dot is dry, and the
// digits are ever deeper water. A tilde is 1.9 deep. The last row is at y = 0.
fn mesh_of_picture(picture: Str) -> Text {
  var corners = List<Text>(), cells = List<Text>()
  for y, row in picture.lines().reversed() {
    for x, mark in row.bytes {
      depth = ["0", "0.2", "0.7", "1.9", "3"][".12~3".find(mark) else continue]
      numbers = [(x, y), (x + 1, y), (x + 1, y + 1), (x, y + 1)].map(((u, v)) => {
        place = "{2 * u} {2 * v}"
        corners.push_unique(place)
        1 + (corners.find(place) else panic("it was just added"))
      })

      cells.push("{numbers[0]} {numbers[1]} {numbers[2]} {depth}")
      cells.push("{numbers[0]} {numbers[2]} {numbers[3]} {depth}")
    }
  }

  mesh_of(corners.join(", "), cells.join(", "))
}

fn cleaned_map(
  fill: Str,
  drop: Str,
  totals: [Text],
  features: [Text],
  keep: Str? = none,
) -> CommandResult {
  var sizes = "\"fill_islands\":{fill},\"drop_puddles\":{drop}"
  if keep is some(depth) { sizes.add(",\"keep_pools\":{depth}") }
  stdout = "\{\"type\":\"FeatureCollection\",{sizes},\"bands\":[\n{totals.join(",\n")}\n],"
    + "\"features\":[{features.map(line => "\n{line}").join(",")}\n]}\n"
  CommandResult { stdout }
}

// The areas are `area`, `cell_area`, `extent_filled` and `extent_dropped`.
fn total(band: Str, cells: Int, outlines: Int, areas: [F64; 4]) -> Text {
  "\{{band},\"cells\":{cells},\"outlines\":{outlines},\"area\":{areas[0]},\"cell_area\":{areas[1]},"
    + "\"extent_filled\":{areas[2]},\"extent_dropped\":{areas[3]}}"
}

// The rings are written as in "0,0 2,0 0,2", and each has its area before it.
fn outline(band: Str, area: Int, rings: [(Int, Str)]) -> Text {
  holes = rings[1..].map(ring => "{ring.0}").join(",")
  paths = rings.map(((_, ring)) => "[[{ring.replace(" ", "],[")}],[{ring.cut(' ').0}]]").join(",")
  "\{\"type\":\"Feature\",\"properties\":\{{band},\"area\":{area},\"outer_area\":{rings[0].0},"
    + "\"hole_areas\":[{holes}]},\"geometry\":\{\"type\":\"Polygon\",\"coordinates\":[{paths}]}}"
}

const only_band = `"band":1,"min_depth":0.1,"max_depth":null`
const first_band = `"band":1,"min_depth":0.1,"max_depth":0.5`
const second_of_two = `"band":2,"min_depth":0.5,"max_depth":null`
const second_of_three = `"band":2,"min_depth":0.5,"max_depth":2`
const third_band = `"band":3,"min_depth":2,"max_depth":null`
const shallow_band = `"band":1,"min_depth":0.1,"max_depth":2`
const deep_band = `"band":2,"min_depth":2,"max_depth":null`

test "an island that's smaller than --fill-islands is filled" with scenarios {
  with_tool(() => {
    text = mesh_of(
      "0 0, 12 0, 5 2, 2 2, 0 12, 2 5",
      "1 2 3 0.3, 1 3 4 0.25, 2 5 6 0.4, 2 6 3 0.35, 5 1 4 0.2, 5 4 6 0.15, 4 3 6 0",
    )
    totals: List<Text> = [
      total(first_band, 6, 1, [72.0, 67.5, 4.5, 0.0]),
      total(second_of_two, 0, 0, [0.0, 0.0, 0.0, 0.0]),
    ]
    features: List<Text> = [outline(first_band, 72, [(72, "0,0 12,0 0,12")])]
    expect run_command("--bands 0.1,0.5 --fill-islands 5", input: text)
      == cleaned_map("5", "0", totals, features)
  })
}

test "what's exactly the size given stays, and so does a bay" with scenarios {
  with_tool(() => {
    text = mesh_of_picture("""
      111111-1
      1-1..1--
      111111-1
      1.1111-1
      """)
    totals: List<Text> = [total(only_band, 46, 2, [92.0, 92.0, 4.0, 4.0])]
    features: List<Text> = [
      outline(only_band, 84, [
        (
          92,
          "0,0 2,0 2,2 4,2 4,0 6,0 8,0 10,0 12,0 12,2 12,4 12,6 12,8 10,8 8,8 6,8 4,8 2,8 0,8 0,6 0,4 0,2",
        ),
        (8, "6,4 6,6 8,6 10,6 10,4 8,4"),
      ]),
      outline(only_band, 8, [(8, "14,0 16,0 16,2 16,4 14,4 14,2")]),
    ]
    expect run_command("--bands 0.1 --fill-islands 8 --drop-puddles 8", input: text)
      == cleaned_map("8", "8", totals, features)
  })
}

test "a deep speck joins the water around it, and a building in deep water becomes deep"
    with scenarios {
  with_tool(() => {
    text = mesh_of_picture("""
      1111222222
      131.212.22
      1111222222
      """)
    totals: List<Text> = [
      total(first_band, 22, 1, [48.0, 44.0, 8.0, 0.0]),
      total(second_of_three, 32, 1, [72.0, 64.0, 8.0, 4.0]),
      total(third_band, 2, 0, [0.0, 4.0, 0.0, 4.0]),
    ]
    features: List<Text> = [
      outline(first_band, 48, [(48, "0,0 2,0 4,0 6,0 8,0 8,2 8,4 8,6 6,6 4,6 2,6 0,6 0,4 0,2")]),
      outline(second_of_three, 72, [
        (
          72,
          "8,0 10,0 12,0 14,0 16,0 18,0 20,0 20,2 20,4 20,6 18,6 16,6 14,6 12,6 10,6 8,6 8,4 8,2",
        ),
      ]),
    ]
    expect run_command("--bands 0.1,0.5,2 --fill-islands 5 --drop-puddles 5", input: text)
      == cleaned_map("5", "5", totals, features)
  })
}

test "an outline is measured after filling, and a pond is judged by itself" with scenarios {
  with_tool(() => {
    text = mesh_of_picture("""
      111-11111
      1.1-1...1
      111-1.2.1
      ----1...1
      ----11111
      """)
    totals: List<Text> = [
      total(first_band, 48, 2, [100.0, 96.0, 4.0, 4.0]),
      total(second_of_two, 2, 0, [0.0, 4.0, 0.0, 4.0]),
    ]
    features: List<Text> = [
      outline(first_band, 36, [(36, "0,4 2,4 4,4 6,4 6,6 6,8 6,10 4,10 2,10 0,10 0,8 0,6")]),
      outline(first_band, 64, [
        (
          100,
          "8,0 10,0 12,0 14,0 16,0 18,0 18,2 18,4 18,6 18,8 18,10 16,10 14,10 12,10 10,10 8,10 8,8 8,6 8,4 8,2",
        ),
        (36, "10,2 10,4 10,6 10,8 12,8 14,8 16,8 16,6 16,4 16,2 14,2 12,2"),
      ]),
    ]
    expect run_command("--bands 0.1,0.5 --drop-puddles 36 --fill-islands 33", input: text)
      == cleaned_map("33", "36", totals, features)
  })
}

test "a small rim on a large pool stays, and puddles that touch at a corner are dropped"
    with scenarios {
  with_tool(() => {
    text = mesh_of_picture("""
      122-3-.1
      .22---1.
      """)
    totals: List<Text> = [
      total(first_band, 6, 1, [4.0, 12.0, 0.0, 12.0]),
      total(second_of_three, 8, 1, [16.0, 16.0, 0.0, 4.0]),
      total(third_band, 2, 0, [0.0, 4.0, 0.0, 4.0]),
    ]
    features: List<Text> = [
      outline(first_band, 4, [(4, "0,2 2,2 2,4 0,4")]),
      outline(second_of_three, 16, [(16, "2,0 4,0 6,0 6,2 6,4 4,4 2,4 2,2")]),
    ]
    expect run_command("--bands 0.1,0.5,2 --drop-puddles 5", input: text)
      == cleaned_map("0", "5", totals, features)
  })
}

test "a pond doesn't count as filled, and ground between outlines isn't a hole" with scenarios {
  with_tool(() => {
    text = mesh_of_picture("""
      .1.-11111
      1.1-1...1
      .1.-1.2.1
      ----1...1
      ----1111.
      """)
    totals: List<Text> = [
      total(first_band, 38, 5, [108.0, 76.0, 32.0, 0.0]),
      total(second_of_two, 2, 1, [4.0, 4.0, 0.0, 0.0]),
    ]
    features: List<Text> = [
      outline(first_band, 4, [(4, "0,6 2,6 2,8 0,8")]),
      outline(first_band, 4, [(4, "2,4 4,4 4,6 2,6")]),
      outline(first_band, 4, [(4, "2,8 4,8 4,10 2,10")]),
      outline(first_band, 4, [(4, "4,6 6,6 6,8 4,8")]),
      outline(first_band, 92, [
        (
          96,
          "8,0 10,0 12,0 14,0 16,0 16,2 18,2 18,4 18,6 18,8 18,10 16,10 14,10 12,10 10,10 8,10 8,8 8,6 8,4 8,2",
        ),
        (4, "12,4 12,6 14,6 14,4"),
      ]),
      outline(second_of_two, 4, [(4, "12,4 14,4 14,6 12,6")]),
    ]
    expect run_command("--bands 0.1,0.5 --fill-islands 37", input: text)
      == cleaned_map("37", "0", totals, features)
  })
}

test "a band with no cells reports what was done to its extent" with scenarios {
  with_tool(() => {
    text = mesh_of_picture("""
      ~~~111..
      ~.~131..
      ~~~111.1
      """)
    limits = ["0.05", "0.1", "0.5", "1", "2", "2.5", "5", "null"]
    bands = List.filled_by(7, at => {
      "\"band\":{at + 1},\"min_depth\":{limits[at]},\"max_depth\":{limits[at + 1]}"
    })

    totals: List<Text> = [
      total(bands[0], 0, 0, [0.0, 0.0, 4.0, 4.0]),
      total(bands[1], 18, 1, [36.0, 36.0, 4.0, 4.0]),
      total(bands[2], 0, 0, [0.0, 0.0, 4.0, 4.0]),
      total(bands[3], 16, 1, [36.0, 32.0, 4.0, 4.0]),
      total(bands[4], 0, 0, [0.0, 0.0, 0.0, 4.0]),
      total(bands[5], 2, 0, [0.0, 4.0, 0.0, 4.0]),
      total(bands[6], 0, 0, [0.0, 0.0, 0.0, 0.0]),
    ]
    features: List<Text> = [
      outline(bands[1], 36, [(36, "6,0 8,0 10,0 12,0 12,2 12,4 12,6 10,6 8,6 6,6 6,4 6,2")]),
      outline(bands[3], 36, [(36, outer_shell)]),
    ]
    command = "--bands 0.05,0.1,0.5,1,2,2.5,5 --fill-islands 5 --drop-puddles 5"
    expect run_command(command, input: text) == cleaned_map("5", "5", totals, features)
  })
}

test "a cleaned map says what was done, even at 0, and the last of each size counts"
    with scenarios {
  with_tool(() => {
    whole = `"band":1,"min_depth":0,"max_depth":null`
    kept: List<Text> = [total(whole, 2, 1, [9.0, 9.0, 0.0, 0.0])]
    features: List<Text> = [outline(whole, 9, [(9, "0,0 3,0 3,3 0,3")])]
    expect run_command("mesh {each("--fill-islands", "--drop-puddles")} 0")
      == cleaned_map("0", "0", kept, features)
    expect run_command(
      "mesh --drop-puddles 10 --fill-islands 1 --drop-puddles 009 --fill-islands 2"
    ) == cleaned_map("2", "9", kept, features)

    most = "1" + "0".repeat(30)
    expect run_command("mesh --fill-islands {most} --drop-puddles {most} -o map")
      == CommandResult {}
    expect read_file("map")
      == cleaned_map(most, most, [total(whole, 2, 0, [0.0, 9.0, 0.0, 9.0])], []).stdout
  })
}

test "a size that isn't plain digits up to 10^30 exits with 2" with scenarios {
  with_tool(() => {
    option = each("--fill-islands", "--drop-puddles")
    size = each("4.5", "-1", "+1", "1e3", "1{"0".repeat(29)}1")
    expect run_command("mesh {option} {size}")
      == refusal(2, "{option} must be an area in plain digits, from 0 to 10^30 (see --help)")
  })
}

test "a mistake is refused even in a puddle that would be dropped" with scenarios {
  with_tool(() => {
    expect run_command(
      "--bands 0.1,0.5 --drop-puddles 100",
      input: mesh_of("0 0, 4 0, 0 4", "1 2 3 0.2, 1 2 3 0.7"),
    ) == refusal(1, "two cells of different bands overlap, near (0, 0)")
    bad = each(BadMesh.all)
    expect run_command("--drop-puddles 100 -o map", input: square + bad.tail)
      == refusal(1, bad.message)
    expect read_file("map") == "an old map"
  })
}

test "--keep-pools keeps a deep pool, and shallower puddles still go" with scenarios {
  with_tool(() => {
    text = mesh_of_picture("""
      222111..
      232121..
      222111.1
      """)
    totals: List<Text> = [
      total(first_band, 18, 1, [36.0, 36.0, 0.0, 4.0]),
      total(second_of_three, 18, 1, [32.0, 36.0, 0.0, 4.0]),
      total(third_band, 2, 1, [4.0, 4.0, 0.0, 0.0]),
    ]
    features: List<Text> = [
      outline(first_band, 36, [(36, "6,0 8,0 10,0 12,0 12,2 12,4 12,6 10,6 8,6 6,6 6,4 6,2")]),
      outline(second_of_three, 32, [
        (36, "0,0 2,0 4,0 6,0 6,2 6,4 6,6 4,6 2,6 0,6 0,4 0,2"),
        (4, "2,2 2,4 4,4 4,2"),
      ]),
      outline(third_band, 4, [(4, "2,2 4,2 4,4 2,4")]),
    ]
    expect run_command("--bands 0.1,0.5,2 --drop-puddles 10 --keep-pools 2", input: text)
      == cleaned_map("0", "10", totals, features, keep: "2")
  })
}

test "the last --keep-pools counts, and covers the deeper bands too" with scenarios {
  with_tool(() => {
    text = mesh_of_picture("""
      11111..
      13121..
      11111.1
      """)
    totals: List<Text> = [
      total(first_band, 28, 1, [52.0, 56.0, 0.0, 4.0]),
      total(second_of_three, 2, 1, [4.0, 4.0, 0.0, 0.0]),
      total(third_band, 2, 1, [4.0, 4.0, 0.0, 0.0]),
    ]
    features: List<Text> = [
      outline(first_band, 52, [
        (60, "0,0 2,0 4,0 6,0 8,0 10,0 10,2 10,4 10,6 8,6 6,6 4,6 2,6 0,6 0,4 0,2"),
        (4, "2,2 2,4 4,4 4,2"),
        (4, "6,2 6,4 8,4 8,2"),
      ]),
      outline(second_of_three, 4, [(4, "6,2 8,2 8,4 6,4")]),
      outline(third_band, 4, [(4, "2,2 4,2 4,4 2,4")]),
    ]
    command = "--bands 0.1,0.5,2 --keep-pools 2 --drop-puddles 10 --keep-pools 0.50"
    expect run_command(command, input: text)
      == cleaned_map("0", "10", totals, features, keep: "0.5")
  })
}

test "a kept pool's small holes are still filled" with scenarios {
  with_tool(() => {
    text = mesh_of_picture("""
      33322
      3.323
      33322
      """)
    totals: List<Text> = [
      total(first_band, 0, 0, [0.0, 0.0, 4.0, 0.0]),
      total(second_of_three, 10, 1, [20.0, 20.0, 4.0, 0.0]),
      total(third_band, 18, 2, [40.0, 36.0, 4.0, 0.0]),
    ]
    features: List<Text> = [
      outline(second_of_three, 20, [(20, "6,0 8,0 10,0 10,2 8,2 8,4 10,4 10,6 8,6 6,6 6,4 6,2")]),
      outline(third_band, 36, [(36, "0,0 2,0 4,0 6,0 6,2 6,4 6,6 4,6 2,6 0,6 0,4 0,2")]),
      outline(third_band, 4, [(4, "8,2 10,2 10,4 8,4")]),
    ]
    command = "--bands 0.1,0.5,2 --fill-islands 5 --drop-puddles 40 --keep-pools 2.0"
    exactly_on_the_limit = text.replace(" 3\n", " 2\n")
    expect run_command(command, input: each(text, exactly_on_the_limit))
      == cleaned_map("5", "40", totals, features, keep: "2")
  })
}

test "keeping the first band's pools drops nothing" with scenarios {
  with_tool(() => {
    totals: List<Text> = [
      total(first_band, 2, 1, [4.0, 4.0, 0.0, 0.0]),
      total(second_of_three, 2, 1, [4.0, 4.0, 0.0, 0.0]),
      total(third_band, 0, 0, [0.0, 0.0, 0.0, 0.0]),
    ]
    features: List<Text> = [
      outline(first_band, 4, [(4, "0,0 2,0 2,2 0,2")]),
      outline(second_of_three, 4, [(4, "4,0 6,0 6,2 4,2")]),
    ]
    command = "--bands 0.1,0.5,2 --drop-puddles 100 --keep-pools 0.1"
    expect run_command(command, input: mesh_of_picture("1.2"))
      == cleaned_map("0", "100", totals, features, keep: "0.1")
  })
}

// These go around the squares of 6 by 6 and 2 by 2 whose center is at 3,3.
const outer_shell = "0,0 2,0 4,0 6,0 6,2 6,4 6,6 4,6 2,6 0,6 0,4 0,2"
const middle_hole = "2,2 2,4 4,4 4,2"
const middle_shell = "2,2 4,2 4,4 2,4"

test "the shallower middle of a kept pool isn't shown as a dry island" with scenarios {
  with_tool(() => {
    text = mesh_of_picture("""
      333
      3~3
      333
      """)
    totals: List<Text> = [
      total(shallow_band, 2, 1, [4.0, 4.0, 0.0, 0.0]),
      total(deep_band, 16, 1, [32.0, 32.0, 0.0, 0.0]),
    ]
    features: List<Text> = [
      outline(shallow_band, 4, [(4, middle_shell)]),
      outline(deep_band, 32, [(36, outer_shell), (4, middle_hole)]),
    ]
    expect run_command("--bands 0.1,2 --drop-puddles 50 --keep-pools 2", input: text)
      == cleaned_map("0", "50", totals, features, keep: "2")
  })
}

test "a puddle that holds a kept pool stays whole, and one at its corner goes" with scenarios {
  with_tool(() => {
    text = mesh_of_picture("""
      ...1.
      111..
      131..
      111.1
      """)
    totals: List<Text> = [
      total(shallow_band, 20, 1, [32.0, 40.0, 0.0, 8.0]),
      total(deep_band, 2, 1, [4.0, 4.0, 0.0, 0.0]),
    ]
    features: List<Text> = [
      outline(shallow_band, 32, [(36, outer_shell), (4, middle_hole)]),
      outline(deep_band, 4, [(4, middle_shell)]),
    ]
    expect run_command("--bands 0.1,2 --drop-puddles 50 --keep-pools 2", input: text)
      == cleaned_map("0", "50", totals, features, keep: "2")
  })
}

test "a pool keeps its puddle in every shallower extent" with scenarios {
  with_tool(() => {
    text = mesh_of_picture("""
      111..
      132.3
      111..
      """)
    totals: List<Text> = [
      total(first_band, 14, 1, [28.0, 28.0, 0.0, 0.0]),
      total(second_of_three, 2, 1, [4.0, 4.0, 0.0, 0.0]),
      total(third_band, 4, 2, [8.0, 8.0, 0.0, 0.0]),
    ]
    features: List<Text> = [
      outline(first_band, 28, [
        (28, "0,0 2,0 4,0 6,0 6,2 4,2 2,2 2,4 4,4 6,4 6,6 4,6 2,6 0,6 0,4 0,2"),
      ]),
      outline(second_of_three, 4, [(4, "4,2 6,2 6,4 4,4")]),
      outline(third_band, 4, [(4, middle_shell)]),
      outline(third_band, 4, [(4, "8,2 10,2 10,4 8,4")]),
    ]
    expect run_command("--bands 0.1,0.5,2 --drop-puddles 50 --keep-pools 2", input: text)
      == cleaned_map("0", "50", totals, features, keep: "2")
  })
}

test "each extent is judged separately for the pools that it holds" with scenarios {
  with_tool(() => {
    text = mesh_of_picture("""
      1111111
      1333111
      13~31~1
      1333111
      1111111
      """)
    totals: List<Text> = [
      total(first_band, 50, 1, [104.0, 100.0, 0.0, 0.0]),
      total(second_of_three, 4, 1, [4.0, 8.0, 0.0, 4.0]),
      total(third_band, 16, 1, [32.0, 32.0, 0.0, 0.0]),
    ]
    features: List<Text> = [
      outline(first_band, 104, [
        (
          140,
          "0,0 2,0 4,0 6,0 8,0 10,0 12,0 14,0 14,2 14,4 14,6 14,8 14,10 "
            + "12,10 10,10 8,10 6,10 4,10 2,10 0,10 0,8 0,6 0,4 0,2",
        ),
        (36, "2,2 2,4 2,6 2,8 4,8 6,8 8,8 8,6 8,4 8,2 6,2 4,2"),
      ]),
      outline(second_of_three, 4, [(4, "4,4 6,4 6,6 4,6")]),
      outline(third_band, 32, [
        (36, "2,2 4,2 6,2 8,2 8,4 8,6 8,8 6,8 4,8 2,8 2,6 2,4"),
        (4, "4,4 4,6 6,6 6,4"),
      ]),
    ]
    expect run_command("--bands 0.1,0.5,2 --drop-puddles 50 --keep-pools 2", input: text)
      == cleaned_map("0", "50", totals, features, keep: "2")
  })
}

test "a pool in a puddle's hole keeps the puddle only if the hole is filled" with scenarios {
  with_tool(() => {
    text = mesh_of_picture("""
      11111
      1...1
      1.3.1
      1...1
      11111
      """)
    command = "--bands 0.1,2 --drop-puddles 200 --keep-pools 2"
    pool_total = total(deep_band, 2, 1, [4.0, 4.0, 0.0, 0.0])
    pool = outline(deep_band, 4, [(4, "4,4 6,4 6,6 4,6")])
    dropped: List<Text> = [total(shallow_band, 32, 0, [0.0, 64.0, 0.0, 64.0]), pool_total]
    expect run_command(command, input: text) == cleaned_map("0", "200", dropped, [pool], keep: "2")

    kept: List<Text> = [total(shallow_band, 32, 1, [96.0, 64.0, 32.0, 0.0]), pool_total]
    puddle = outline(shallow_band, 96, [
      (
        100,
        "0,0 2,0 4,0 6,0 8,0 10,0 10,2 10,4 10,6 10,8 10,10 8,10 6,10 4,10 2,10 0,10 0,8 0,6 0,4 0,2",
      ),
      (4, "4,4 4,6 6,6 6,4"),
    ])
    expect run_command("{command} --fill-islands 37", input: text)
      == cleaned_map("37", "200", kept, [puddle, pool], keep: "2")
  })
}

test "pools that meet at one corner are kept as separate outlines" with scenarios {
  with_tool(() => {
    text = mesh_of(
      "0 0, 10 1, 10 2, 10 3, 10 4, 10 5, 10 6, 10 7",
      "1 2 3 3, 1 3 4 0, 1 4 5 3, 1 5 6 0, 1 6 7 3, 1 7 8 0",
    )
    totals: List<Text> = [
      total(`"band":1,"min_depth":1,"max_depth":2`, 0, 0, [0.0, 0.0, 0.0, 0.0]),
      total(deep_band, 3, 3, [15.0, 15.0, 0.0, 0.0]),
    ]
    features = [1, 3, 5].map(y => outline(deep_band, 5, [(5, "0,0 10,{y} 10,{y + 1}")]))
    expect run_command("--bands 1,2 --drop-puddles 1 --keep-pools 2", input: text)
      == cleaned_map("0", "1", totals, features, keep: "2")
  })
}

test "a diagonal ditch is dropped cell by cell, unless it's as deep as --keep-pools"
    with scenarios {
  with_tool(() => {
    text = mesh_of(
      "0 0, 4 0, 4 4, 0 4, 8 4, 8 8, 4 8, 12 8, 12 12, 8 12, 16 12, 16 16, 12 16",
      "1 2 3 1.9, 1 3 4 1.9, 3 5 6 1.9, 3 6 7 1.9, 6 8 9 1.9, 6 9 10 1.9, 9 11 12 1.9, 9 12 13 1.9",
    )
    command = "--bands 0.1,2 --drop-puddles 50 --keep-pools 2"
    dropped: List<Text> = [
      total(shallow_band, 8, 0, [0.0, 64.0, 0.0, 64.0]),
      total(deep_band, 0, 0, [0.0, 0.0, 0.0, 0.0]),
    ]
    expect run_command(command, input: text) == cleaned_map("0", "50", dropped, [], keep: "2")

    kept: List<Text> = [
      total(shallow_band, 0, 0, [0.0, 0.0, 0.0, 0.0]),
      total(deep_band, 8, 4, [64.0, 64.0, 0.0, 0.0]),
    ]
    squares = [0, 4, 8, 12].map(low => {
      high = low + 4
      outline(deep_band, 16, [(16, "{low},{low} {high},{low} {high},{high} {low},{high}")])
    })

    expect run_command(command, input: text.replace(" 1.9\n", " 2\n"))
      == cleaned_map("0", "50", kept, squares, keep: "2")
  })
}

test "without --bands, --keep-pools can only be 0" with scenarios {
  with_tool(() => {
    whole = `"band":1,"min_depth":0,"max_depth":null`
    totals: List<Text> = [total(whole, 2, 1, [9.0, 9.0, 0.0, 0.0])]
    features: List<Text> = [outline(whole, 9, [(9, "0,0 3,0 3,3 0,3")])]
    (drop, zero) = (each("0", "10"), each("0", "0.0", ".0", "+0", "-0", "0e3"))
    expect run_command("mesh --drop-puddles {drop} --keep-pools {zero}")
      == cleaned_map("0", drop, totals, features, keep: "0")
    expect run_command("mesh --drop-puddles 10 --keep-pools 2")
      == refusal(2, "--keep-pools must be one of the bands' limits: 0")
  })
}

test "a wrong --keep-pools exits with 2 before the mesh is read, and the old map stays"
    with scenarios {
  with_tool(() => {
    start = "{each("mesh", "mesh -o map", "missing")} --bands 0.1,0.5,2"
    expect run_command("{start} --drop-puddles 10 --keep-pools {each("1", "0", "-2", "3")}")
      == refusal(2, "--keep-pools must be one of the bands' limits: 0.1,0.5,2")
    expect run_command("{start} {each("", "--fill-islands 5 ")}--keep-pools 2")
      == refusal(2, "--keep-pools needs --drop-puddles")
    expect read_file("map") == "an old map"
  })
}

test "a --keep-pools that isn't a depth exits with 2" with scenarios {
  with_tool(() => {
    depth = each("deep", "0,1", "nan", "inf", "1e999")
    expect run_command("mesh --drop-puddles 10 --keep-pools {depth}")
      == refusal(2, "--keep-pools has to be a number, such as 0.5 or 1e-8 (see --help)")
  })
}
