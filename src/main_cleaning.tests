// These tests run the real main with --fill-islands and --drop-puddles.
import server/scenarios { CommandResult, read_file, run_command }
import ./command_line { BadMesh, mesh_of, mesh_of_picture, refusal, square, square_band, with_tool }
import ./expected_maps { Band, Feature, Header, outer_shell, printed, solid }

test "an island that's smaller than --fill-islands is filled" with scenarios {
  with_tool(() => {
    text = mesh_of(
      "0 0, 12 0, 5 2, 2 2, 0 12, 2 5",
      "1 2 3 0.3, 1 3 4 0.25, 2 5 6 0.4, 2 6 3 0.35, 5 1 4 0.2, 5 4 6 0.15, 4 3 6 0",
    )
    bands: List<Band> = [
      Band {
        from: "0.1",
        cells: 6,
        area: "72",
        cell_area: "67.5",
        filled: "4.5",
        features: [solid("72", "0,0 12,0 0,12")],
      },
      Band { from: "0.5" },
    ]
    expect run_command("--bands 0.1,0.5 --fill-islands 5", input: text)
      == printed(bands, Header { fill: "5" })
  })
}

test "what's exactly the size given stays, and so does a bay" with scenarios {
  with_tool(() => {
    text = mesh_of_picture("""
      111111-1
      1-1..1--
      111111-1
      1.1111-1
      """)
    bands: List<Band> = [
      Band {
        from: "0.1",
        cells: 46,
        area: "92",
        cell_area: "92",
        filled: "4",
        dropped: "4",
        features: [
          Feature {
            area: "84",
            shell: (
              "92",
              "0,0 2,0 2,2 4,2 4,0 6,0 8,0 10,0 12,0 12,2 12,4 12,6 12,8 10,8 8,8 6,8 4,8 2,8 0,8 0,6 0,4 0,2",
            ),
            holes: [("8", "6,4 6,6 8,6 10,6 10,4 8,4")],
          },
          solid("8", "14,0 16,0 16,2 16,4 14,4 14,2"),
        ],
      },
    ]
    expect run_command("--bands 0.1 --fill-islands 8 --drop-puddles 8", input: text)
      == printed(bands, Header { fill: "8", drop: "8" })
  })
}

test "a deep speck joins the water around it, and a building in deep water becomes deep"
    with scenarios {
  with_tool(() => {
    text = mesh_of_picture("""
      1111222222
      131.212.22
      1111222222
      """)
    bands: List<Band> = [
      Band {
        from: "0.1",
        cells: 22,
        area: "48",
        cell_area: "44",
        filled: "8",
        features: [solid("48", "0,0 2,0 4,0 6,0 8,0 8,2 8,4 8,6 6,6 4,6 2,6 0,6 0,4 0,2")],
      },
      Band {
        from: "0.5",
        cells: 32,
        area: "72",
        cell_area: "64",
        filled: "8",
        dropped: "4",
        features: [
          solid(
            "72",
            "8,0 10,0 12,0 14,0 16,0 18,0 20,0 20,2 20,4 20,6 18,6 16,6 14,6 12,6 10,6 8,6 8,4 8,2",
          ),
        ],
      },
      Band { from: "2", cells: 2, cell_area: "4", dropped: "4" },
    ]
    expect run_command("--bands 0.1,0.5,2 --fill-islands 5 --drop-puddles 5", input: text)
      == printed(bands, Header { fill: "5", drop: "5" })
  })
}

test "an outline is measured after filling, and a pond is judged by itself" with scenarios {
  with_tool(() => {
    text = mesh_of_picture("""
      111-11111
      1.1-1...1
      111-1.2.1
      ----1...1
      ----11111
      """)
    bands: List<Band> = [
      Band {
        from: "0.1",
        cells: 48,
        area: "100",
        cell_area: "96",
        filled: "4",
        dropped: "4",
        features: [
          solid("36", "0,4 2,4 4,4 6,4 6,6 6,8 6,10 4,10 2,10 0,10 0,8 0,6"),
          Feature {
            area: "64",
            shell: (
              "100",
              "8,0 10,0 12,0 14,0 16,0 18,0 18,2 18,4 18,6 18,8 18,10 16,10 14,10 12,10 10,10 8,10 8,8 8,6 8,4 8,2",
            ),
            holes: [("36", "10,2 10,4 10,6 10,8 12,8 14,8 16,8 16,6 16,4 16,2 14,2 12,2")],
          },
        ],
      },
      Band { from: "0.5", cells: 2, cell_area: "4", dropped: "4" },
    ]
    expect run_command("--bands 0.1,0.5 --drop-puddles 36 --fill-islands 33", input: text)
      == printed(bands, Header { fill: "33", drop: "36" })
  })
}

test "a small rim on a large pool stays, and puddles that touch at a corner are dropped"
    with scenarios {
  with_tool(() => {
    text = mesh_of_picture("""
      122-3-.1
      .22---1.
      """)
    bands: List<Band> = [
      Band {
        from: "0.1",
        cells: 6,
        area: "4",
        cell_area: "12",
        dropped: "12",
        features: [solid("4", "0,2 2,2 2,4 0,4")],
      },
      Band {
        from: "0.5",
        cells: 8,
        area: "16",
        cell_area: "16",
        dropped: "4",
        features: [solid("16", "2,0 4,0 6,0 6,2 6,4 4,4 2,4 2,2")],
      },
      Band { from: "2", cells: 2, cell_area: "4", dropped: "4" },
    ]
    expect run_command("--bands 0.1,0.5,2 --drop-puddles 5", input: text)
      == printed(bands, Header { drop: "5" })
  })
}

test "a pond doesn't count as filled, and ground between outlines isn't a hole" with scenarios {
  with_tool(() => {
    text = mesh_of_picture("""
      .1.-11111
      1.1-1...1
      .1.-1.2.1
      ----1...1
      ----1111.
      """)
    bands: List<Band> = [
      Band {
        from: "0.1",
        cells: 38,
        area: "108",
        cell_area: "76",
        filled: "32",
        features: [
          solid("4", "0,6 2,6 2,8 0,8"),
          solid("4", "2,4 4,4 4,6 2,6"),
          solid("4", "2,8 4,8 4,10 2,10"),
          solid("4", "4,6 6,6 6,8 4,8"),
          Feature {
            area: "92",
            shell: (
              "96",
              "8,0 10,0 12,0 14,0 16,0 16,2 18,2 18,4 18,6 18,8 18,10 16,10 14,10 12,10 10,10 8,10 8,8 8,6 8,4 8,2",
            ),
            holes: [("4", "12,4 12,6 14,6 14,4")],
          },
        ],
      },
      Band {
        from: "0.5",
        cells: 2,
        area: "4",
        cell_area: "4",
        features: [solid("4", "12,4 14,4 14,6 12,6")],
      },
    ]
    expect run_command("--bands 0.1,0.5 --fill-islands 37", input: text)
      == printed(bands, Header { fill: "37" })
  })
}

test "a band with no cells reports what was done to its extent" with scenarios {
  with_tool(() => {
    text = mesh_of_picture("""
      ~~~111..
      ~.~131..
      ~~~111.1
      """)
    bands: List<Band> = [
      Band { from: "0.05", filled: "4", dropped: "4" },
      Band {
        from: "0.1",
        cells: 18,
        area: "36",
        cell_area: "36",
        filled: "4",
        dropped: "4",
        features: [solid("36", "6,0 8,0 10,0 12,0 12,2 12,4 12,6 10,6 8,6 6,6 6,4 6,2")],
      },
      Band { from: "0.5", filled: "4", dropped: "4" },
      Band {
        from: "1",
        cells: 16,
        area: "36",
        cell_area: "32",
        filled: "4",
        dropped: "4",
        features: [solid("36", outer_shell)],
      },
      Band { from: "2", dropped: "4" },
      Band { from: "2.5", cells: 2, cell_area: "4", dropped: "4" },
      Band { from: "5" },
    ]
    command = "--bands 0.05,0.1,0.5,1,2,2.5,5 --fill-islands 5 --drop-puddles 5"
    expect run_command(command, input: text) == printed(bands, Header { fill: "5", drop: "5" })
  })
}

test "a cleaned map says what was done, even at 0, and the last of each size counts"
    with scenarios {
  with_tool(() => {
    expect run_command("mesh {each("--fill-islands", "--drop-puddles")} 0")
      == printed([square_band()], Header {})
    expect run_command(
      "mesh --drop-puddles 10 --fill-islands 1 --drop-puddles 009 --fill-islands 2"
    ) == printed([square_band()], Header { fill: "2", drop: "9" })

    most = "1" + "0".repeat(30)
    expect run_command("mesh --fill-islands {most} --drop-puddles {most} -o map")
      == CommandResult {}
    dropped = Band { from: "0", cells: 2, cell_area: "9", dropped: "9" }
    expect read_file("map") == printed([dropped], Header { fill: most, drop: most }).stdout
  })
}

test "a size that isn't plain digits up to 10^30 exits with 2" with scenarios {
  with_tool(() => {
    option = each("--fill-islands", "--drop-puddles")
    size = each("4.5", "-1", "+1", "1e3", "1{"0".repeat(29)}1")
    expect run_command("mesh {option} {size}")
      == refusal(2, "{option} must be an area in plain digits, from 0 to 10^30 (see --help)")
  })
}

test "a mistake is refused even in a puddle that would be dropped" with scenarios {
  with_tool(() => {
    expect run_command(
      "--bands 0.1,0.5 --drop-puddles 100",
      input: mesh_of("0 0, 4 0, 0 4", "1 2 3 0.2, 1 2 3 0.7"),
    ) == refusal(1, "two cells of different bands overlap, near (0, 0)")
    bad = each(BadMesh.all)
    expect run_command("--drop-puddles 100 -o map", input: square + bad.tail)
      == refusal(1, bad.message)
    expect read_file("map") == "an old map"
  })
}
