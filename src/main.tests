// These tests run the real main on a simulated machine.
import server/scenarios { CommandResult, check_all_or_nothing, read_file, run_command, write_file }
import ./command_line {
  BadMesh, large, mesh, mesh_of, mesh_of_picture, refusal, square, square_map, with_tool,
}
import ./expected_maps { Band, Feature, printed, solid }

test "a mesh comes from a file or standard input" with scenarios {
  with_tool(() => {
    mapped = square_map()
    expect run_command("mesh") == mapped
    expect run_command("", input: mesh) == mapped
    expect run_command("-", input: mesh.trim_end()) == mapped
    expect run_command("", input: "\u{feff}" + mesh.replace("\n", "\r\n") + "\n# done\n") == mapped
  })
}

test "a mesh may have tabs, comments, corners in any order and a corner after a cell"
    with scenarios {
  with_tool(() => {
    lines = [
      "\u{feff}# A square.",
      "corner 900 0 0",
      "corner\t7\t3\t0",
      "corner 0 3 3",
      "cell 900 7 0 1e-3  # barely wet",
      "",
      "corner 12 0 3",
      "cell 900 12 0 4",
      "end",
      "# done",
    ]
    write_file("mesh", lines.join("\r\n") + "\r\n")
    expect run_command("mesh") == square_map()
  })
}

test "a depth on a limit is in the deeper band, and rings that touch at a corner are separate"
    with scenarios {
  with_tool(() => {
    text = mesh_of_picture("""
      ----------1
      1111111111
      1...111111
      1.2.11.111
      1...111.11
      1111111111
      """)
    on_the_limits = text.replace(" 0.2\n", " 0.1\n").replace(" 0.7\n", " 0.5\n")
    lake = Feature {
      area: "156",
      shell: (
        "200",
        "0,0 2,0 4,0 6,0 8,0 10,0 12,0 14,0 16,0 18,0 20,0 20,2 20,4 20,6 20,8 20,10 "
          + "18,10 16,10 14,10 12,10 10,10 8,10 6,10 4,10 2,10 0,10 0,8 0,6 0,4 0,2",
      ),
      holes: [
        ("36", "2,2 2,4 2,6 2,8 4,8 6,8 8,8 8,6 8,4 8,2 6,2 4,2"),
        ("4", "12,4 12,6 14,6 14,4"),
        ("4", "14,2 14,4 16,4 16,2"),
      ],
    }

    puddle = solid("4", "20,10 22,10 22,12 20,12")
    bands: List<Band> = [
      Band { from: "0.1", cells: 80, area: "160", features: [lake, puddle] },
      Band { from: "0.5", cells: 2, area: "4", features: [solid("4", "4,4 6,4 6,6 4,6")] },
    ]
    expect run_command("- -b 0.1,0.5", input: on_the_limits) == printed(bands)
  })
}

test "a long edge merges with short ones, and a cell with no area isn't counted" with scenarios {
  with_tool(() => {
    text =
      mesh_of("0 0, 4 0, 2 2, 0 0, 2 0, 2 -3, 4 0", "1 2 3 0.3, 4 5 6 0.3, 5 7 6 0.3, 1 5 2 0.7")
    bands: List<Band> = [
      Band { from: "0.1", cells: 3, area: "10", features: [solid("10", "0,0 2,-3 4,0 2,2")] },
      Band { from: "0.5" },
    ]
    expect run_command("--bands 0.1,0.5", input: text) == printed(bands)
  })
}

test "areas are exact across the whole range of coordinates" with scenarios {
  with_tool(() => {
    (far, near) = (100_000_000_000_000, 99_999_999_999_999)
    text = mesh_of(
      "-{far} -{far}, {near} -{far}, -{far} {near}, {far} {far}, {near} {far}, {far} {near}",
      "1 2 3 1, 4 5 6 1",
    )
    features: List<Feature> = [
      solid("19999999999999800000000000000.5", "-{far},-{far} {near},-{far} -{far},{near}"),
      solid("0.5", "{near},{far} {far},{near} {far},{far}"),
    ]
    expect run_command("", input: text)
      == printed([Band { from: "0", cells: 2, area: "19999999999999800000000000001", features }])
  })
}

test "the bands decide which cells merge, and which are dry" with scenarios {
  with_tool(() => {
    (shallow, deep) = ("[[[0,0],[3,0],[3,3],[0,0]]]", "[[[0,0],[3,3],[0,3],[0,0]]]")
    both = run_command("mesh --bands 0.1,0.5").stdout
    expect both.contains(shallow) and both.contains(deep) and both.count(`"area":4.5`) == 4
    only_deep = run_command("mesh -b 0.7").stdout
    expect only_deep.contains(deep) and not only_deep.contains(shallow)
    expect run_command("mesh -b 5").stdout.ends_with("\"features\":[\n]}\n")
  })
}

test "--stats goes to standard error" with scenarios {
  with_tool(() => {
    reported = CommandResult { ..square_map(), stderr: "band 1: 2 cells, at most 4 edges held\n" }
    write_file("mesh", each(mesh, large(mesh)))
    expect run_command("mesh --stats") == reported
    expect run_command("--stats", input: square + "cell 1 2 3 0.2\ncell 1 3 4 0.2\nend\n")
      == reported
  })
}

test "a bad mesh is refused, and the old map stays" with scenarios {
  with_tool(() => {
    for bad in BadMesh.all {
      expect run_command("-o map", input: square + bad.tail) == refusal(1, bad.message)
    }

    expect run_command("-o map", input: square + "cell 1 2 3\nend") == refusal(
      1,
      "line 5: expected cell A B C DEPTH, with three corner numbers and a finite depth",
    )
    expect run_command("-o map", input: square + "corner 5 9 9\ncell 1 2 3 1\ncell 2 4 5 1\nend")
      == refusal(1, "two cells of one band overlap, near (0, 3)")
    expect read_file("map") == "an old map"
  })
}

test "a mesh file that's cut short after a whole cell leaves the old map" with scenarios {
  with_tool(() => {
    write_file("mesh", square + "cell 1 2 3 0.2\ncell 1 3 4 0.2\n")
    expect run_command("mesh --out map") == refusal(1, BadMesh.cut_short.message)
    expect read_file("map") == "an old map"
  })
}

table TwoDepths | corners: Str                       | cells: Str             | near: Str {
  same_cell     | "0 0, 4 0, 0 4"                    | "1 2 3 0.2, 1 2 3 0.7" | "0, 0"
  one_inside    | "0 0, 12 0, 0 12, 2 2, 5 2, 2 5"   | "1 2 3 0.2, 4 5 6 0.7" | "2, 2"
  crossing      | "0 2, 12 2, 6 11, 0 8, 6 -1, 12 8" | "1 2 3 0.2, 4 5 6 3"   | "0, 8"
}

test "ground that's in two bands is refused, and the old map stays" with scenarios {
  with_tool(() => {
    bad = each(TwoDepths.all)
    text = mesh_of(bad.corners, bad.cells)
    refused = refusal(1, "two cells of different bands overlap, near ({bad.near})")
    expect run_command("-b 0.1,0.5,2", input: text) == refused
    write_file("mesh", each(text, large(text)))
    expect run_command("mesh -b 0.1,0.5,2 -o map") == refused
    expect read_file("map") == "an old map"
  })
}

test "cells of different bands may touch, even along part of an edge" with scenarios {
  with_tool(() => {
    text = mesh_of(
      "0 0, 4 0, 0 4, 4 4, 2 2, 2 0, 0 -2, 4 -2",
      "1 2 3 0.2, 2 4 5 0.7, 5 4 3 0.7, 6 7 8 3",
    )
    bands: List<Band> = [
      Band { from: "0.1", cells: 1, area: "8", features: [solid("8", "0,0 4,0 0,4")] },
      Band { from: "0.5", cells: 2, area: "8", features: [solid("8", "0,4 2,2 4,0 4,4")] },
      Band { from: "2", cells: 1, area: "4", features: [solid("4", "0,-2 4,-2 2,0")] },
    ]
    expect run_command("-b 0.1,0.5,2", input: text) == printed(bands)
  })
}

fn map_of_one_deep_cell() -> CommandResult {
  printed([
    Band { from: "0.1" },
    Band { from: "0.5", cells: 1, area: "8", features: [solid("8", "0,0 4,0 0,4")] },
  ])
}

test "ground that's listed as wet and as dry is mapped as wet" with scenarios {
  with_tool(() => {
    text = mesh_of("0 0, 4 0, 0 4", "1 2 3 0, 1 2 3 0.05, 1 2 3 0.7")
    expect run_command("-b 0.1,0.5", input: text) == map_of_one_deep_cell()
  })
}

const four_corners = "0 0, 4 0, 0 4, 4 4"
const no_data = `the depth is 1,000,000,000 or more, so it may be a mark for "no data"`

table MarkedMesh    | cells: Str                                      | line: Int {
  netcdf            | "1 2 3 0.2, 2 4 3 9.96921e36"                   | 6
  first_has_no_area | "1 2 2 1000000000, 1 2 3 0.2, 2 4 3 2147483647" | 5
}

test "a depth that can't be real is refused, and the old map stays" with scenarios {
  with_tool(() => {
    bad = each(MarkedMesh.all)
    expect run_command("-b 0.1,0.5 -o map", input: mesh_of(four_corners, bad.cells))
      == refusal(1, "line {bad.line}: {no_data}")
    expect read_file("map") == "an old map"
  })
}

test "a depth just under the limit is mapped, and a negative mark is dry" with scenarios {
  with_tool(() => {
    text = mesh_of(four_corners, "1 2 3 999999999.9, 2 4 3 -9.96921e36")
    expect run_command("-b 0.1,0.5", input: text) == map_of_one_deep_cell()
  })
}

test "a mistake in the command exits with 2, and lost output with 3" with scenarios {
  with_tool(() => {
    expect run_command("x") == refusal(2, "\"x\": no such file or folder")
    expect run_command("mesh -o mesh") == refusal(2, "--out would overwrite the mesh")
    expect run_command("mesh --out ./mesh") == refusal(2, "--out would overwrite the mesh")
    expect read_file("mesh") == mesh
    falling = run_command("mesh --bands 2,1")
    expect falling.exit_code == 2 and falling.stderr.contains("must be rising depths")
    expect run_command("mesh -o nowhere/map").exit_code == 3
    unsaved = run_command("--out nowhere/map", input: mesh)
    expect unsaved.exit_code == 3 and unsaved.stdout.is_empty()
    expect unsaved.stderr.starts_with("dissolve: the map couldn't be written: ")
  })
}

test "--out saves the map" with scenarios {
  with_tool(() => {
    expect run_command("mesh --out map") == CommandResult {}
    expect read_file("map") == square_map().stdout
  })
}

test "whatever fails, the saved map is the old one or the new one" with scenarios {
  with_tool(() => check_all_or_nothing("mesh --out map"))
}
