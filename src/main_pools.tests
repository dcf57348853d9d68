// These tests run the real main with --keep-pools.
import server/scenarios { read_file, run_command }
import ./command_line { mesh_of, mesh_of_picture, refusal, square_band, with_tool }
import ./expected_maps {
  Band, Feature, Header, middle_hole, middle_shell, outer_shell, printed, solid,
}

test "--keep-pools keeps a deep pool, and shallower puddles still go" with scenarios {
  with_tool(() => {
    text = mesh_of_picture("""
      222111..
      232121..
      222111.1
      """)
    bands: List<Band> = [
      Band {
        from: "0.1",
        cells: 18,
        area: "36",
        cell_area: "36",
        dropped: "4",
        features: [solid("36", "6,0 8,0 10,0 12,0 12,2 12,4 12,6 10,6 8,6 6,6 6,4 6,2")],
      },
      Band {
        from: "0.5",
        cells: 18,
        area: "32",
        cell_area: "36",
        dropped: "4",
        features: [Feature { area: "32", shell: ("36", outer_shell), holes: [("4", middle_hole)] }],
      },
      Band { from: "2", cells: 2, area: "4", cell_area: "4", features: [solid("4", middle_shell)] },
    ]
    expect run_command("--bands 0.1,0.5,2 --drop-puddles 10 --keep-pools 2", input: text)
      == printed(bands, Header { drop: "10", keep: "2" })
  })
}

test "the last --keep-pools counts, and covers the deeper bands too" with scenarios {
  with_tool(() => {
    text = mesh_of_picture("""
      11111..
      13121..
      11111.1
      """)
    bands: List<Band> = [
      Band {
        from: "0.1",
        cells: 28,
        area: "52",
        cell_area: "56",
        dropped: "4",
        features: [
          Feature {
            area: "52",
            shell: ("60", "0,0 2,0 4,0 6,0 8,0 10,0 10,2 10,4 10,6 8,6 6,6 4,6 2,6 0,6 0,4 0,2"),
            holes: [("4", middle_hole), ("4", "6,2 6,4 8,4 8,2")],
          },
        ],
      },
      Band {
        from: "0.5",
        cells: 2,
        area: "4",
        cell_area: "4",
        features: [solid("4", "6,2 8,2 8,4 6,4")],
      },
      Band { from: "2", cells: 2, area: "4", cell_area: "4", features: [solid("4", middle_shell)] },
    ]
    command = "--bands 0.1,0.5,2 --keep-pools 2 --drop-puddles 10 --keep-pools 0.50"
    expect run_command(command, input: text) == printed(bands, Header { drop: "10", keep: "0.5" })
  })
}

test "a kept pool's small holes are still filled" with scenarios {
  with_tool(() => {
    text = mesh_of_picture("""
      33322
      3.323
      33322
      """)
    bands: List<Band> = [
      Band { from: "0.1", filled: "4" },
      Band {
        from: "0.5",
        cells: 10,
        area: "20",
        cell_area: "20",
        filled: "4",
        features: [solid("20", "6,0 8,0 10,0 10,2 8,2 8,4 10,4 10,6 8,6 6,6 6,4 6,2")],
      },
      Band {
        from: "2",
        cells: 18,
        area: "40",
        cell_area: "36",
        filled: "4",
        features: [solid("36", outer_shell), solid("4", "8,2 10,2 10,4 8,4")],
      },
    ]
    command = "--bands 0.1,0.5,2 --fill-islands 5 --drop-puddles 40 --keep-pools 2.0"
    exactly_on_the_limit = text.replace(" 3\n", " 2\n")
    expect run_command(command, input: each(text, exactly_on_the_limit))
      == printed(bands, Header { fill: "5", drop: "40", keep: "2" })
  })
}

test "keeping the first band's pools drops nothing" with scenarios {
  with_tool(() => {
    bands: List<Band> = [
      Band {
        from: "0.1",
        cells: 2,
        area: "4",
        cell_area: "4",
        features: [solid("4", "0,0 2,0 2,2 0,2")],
      },
      Band {
        from: "0.5",
        cells: 2,
        area: "4",
        cell_area: "4",
        features: [solid("4", "4,0 6,0 6,2 4,2")],
      },
      Band { from: "2" },
    ]
    command = "--bands 0.1,0.5,2 --drop-puddles 100 --keep-pools 0.1"
    expect run_command(command, input: mesh_of_picture("1.2"))
      == printed(bands, Header { drop: "100", keep: "0.1" })
  })
}

test "the shallower middle of a kept pool isn't shown as a dry island" with scenarios {
  with_tool(() => {
    text = mesh_of_picture("""
      333
      3~3
      333
      """)
    bands: List<Band> = [
      Band {
        from: "0.1",
        cells: 2,
        area: "4",
        cell_area: "4",
        features: [solid("4", middle_shell)],
      },
      Band {
        from: "2",
        cells: 16,
        area: "32",
        cell_area: "32",
        features: [Feature { area: "32", shell: ("36", outer_shell), holes: [("4", middle_hole)] }],
      },
    ]
    expect run_command("--bands 0.1,2 --drop-puddles 50 --keep-pools 2", input: text)
      == printed(bands, Header { drop: "50", keep: "2" })
  })
}

test "a puddle that holds a kept pool stays whole, and one at its corner goes" with scenarios {
  with_tool(() => {
    text = mesh_of_picture("""
      ...1.
      111..
      131..
      111.1
      """)
    bands: List<Band> = [
      Band {
        from: "0.1",
        cells: 20,
        area: "32",
        cell_area: "40",
        dropped: "8",
        features: [Feature { area: "32", shell: ("36", outer_shell), holes: [("4", middle_hole)] }],
      },
      Band { from: "2", cells: 2, area: "4", cell_area: "4", features: [solid("4", middle_shell)] },
    ]
    expect run_command("--bands 0.1,2 --drop-puddles 50 --keep-pools 2", input: text)
      == printed(bands, Header { drop: "50", keep: "2" })
  })
}

test "a pool keeps its puddle in every shallower extent" with scenarios {
  with_tool(() => {
    text = mesh_of_picture("""
      111..
      132.3
      111..
      """)
    bands: List<Band> = [
      Band {
        from: "0.1",
        cells: 14,
        area: "28",
        cell_area: "28",
        features: [solid("28", "0,0 2,0 4,0 6,0 6,2 4,2 2,2 2,4 4,4 6,4 6,6 4,6 2,6 0,6 0,4 0,2")],
      },
      Band {
        from: "0.5",
        cells: 2,
        area: "4",
        cell_area: "4",
        features: [solid("4", "4,2 6,2 6,4 4,4")],
      },
      Band {
        from: "2",
        cells: 4,
        area: "8",
        cell_area: "8",
        features: [solid("4", middle_shell), solid("4", "8,2 10,2 10,4 8,4")],
      },
    ]
    expect run_command("--bands 0.1,0.5,2 --drop-puddles 50 --keep-pools 2", input: text)
      == printed(bands, Header { drop: "50", keep: "2" })
  })
}

test "each extent is judged separately for the pools that it holds" with scenarios {
  with_tool(() => {
    text = mesh_of_picture("""
      1111111
      1333111
      13~31~1
      1333111
      1111111
      """)
    bands: List<Band> = [
      Band {
        from: "0.1",
        cells: 50,
        area: "104",
        cell_area: "100",
        features: [
          Feature {
            area: "104",
            shell: (
              "140",
              "0,0 2,0 4,0 6,0 8,0 10,0 12,0 14,0 14,2 14,4 14,6 14,8 14,10 "
                + "12,10 10,10 8,10 6,10 4,10 2,10 0,10 0,8 0,6 0,4 0,2",
            ),
            holes: [("36", "2,2 2,4 2,6 2,8 4,8 6,8 8,8 8,6 8,4 8,2 6,2 4,2")],
          },
        ],
      },
      Band {
        from: "0.5",
        cells: 4,
        area: "4",
        cell_area: "8",
        dropped: "4",
        features: [solid("4", "4,4 6,4 6,6 4,6")],
      },
      Band {
        from: "2",
        cells: 16,
        area: "32",
        cell_area: "32",
        features: [
          Feature {
            area: "32",
            shell: ("36", "2,2 4,2 6,2 8,2 8,4 8,6 8,8 6,8 4,8 2,8 2,6 2,4"),
            holes: [("4", "4,4 4,6 6,6 6,4")],
          },
        ],
      },
    ]
    expect run_command("--bands 0.1,0.5,2 --drop-puddles 50 --keep-pools 2", input: text)
      == printed(bands, Header { drop: "50", keep: "2" })
  })
}

test "a pool in a puddle's hole keeps the puddle only if the hole is filled" with scenarios {
  with_tool(() => {
    text = mesh_of_picture("""
      11111
      1...1
      1.3.1
      1...1
      11111
      """)
    command = "--bands 0.1,2 --drop-puddles 200 --keep-pools 2"
    header = Header { drop: "200", keep: "2" }
    pool = Band {
      from: "2",
      cells: 2,
      area: "4",
      cell_area: "4",
      features: [solid("4", "4,4 6,4 6,6 4,6")],
    }

    dropped = Band { from: "0.1", cells: 32, cell_area: "64", dropped: "64" }
    expect run_command(command, input: text) == printed([dropped, pool], header)

    shell =
      "0,0 2,0 4,0 6,0 8,0 10,0 10,2 10,4 10,6 10,8 10,10 8,10 6,10 4,10 2,10 0,10 0,8 0,6 0,4 0,2"
    puddle = Feature { area: "96", shell: ("100", shell), holes: [("4", "4,4 4,6 6,6 6,4")] }
    kept = Band {
      from: "0.1",
      cells: 32,
      area: "96",
      cell_area: "64",
      filled: "32",
      features: [puddle],
    }

    expect run_command("{command} --fill-islands 37", input: text)
      == printed([kept, pool], Header { ..header, fill: "37" })
  })
}

test "pools that meet at one corner are kept as separate outlines" with scenarios {
  with_tool(() => {
    text = mesh_of(
      "0 0, 10 1, 10 2, 10 3, 10 4, 10 5, 10 6, 10 7",
      "1 2 3 3, 1 3 4 0, 1 4 5 3, 1 5 6 0, 1 6 7 3, 1 7 8 0",
    )
    features = [1, 3, 5].map(y => solid("5", "0,0 10,{y} 10,{y + 1}"))
    bands: List<Band> = [
      Band { from: "1" },
      Band { from: "2", cells: 3, area: "15", cell_area: "15", features },
    ]
    expect run_command("--bands 1,2 --drop-puddles 1 --keep-pools 2", input: text)
      == printed(bands, Header { drop: "1", keep: "2" })
  })
}

test "a diagonal ditch is dropped cell by cell, unless it's as deep as --keep-pools"
    with scenarios {
  with_tool(() => {
    text = mesh_of(
      "0 0, 4 0, 4 4, 0 4, 8 4, 8 8, 4 8, 12 8, 12 12, 8 12, 16 12, 16 16, 12 16",
      "1 2 3 1.9, 1 3 4 1.9, 3 5 6 1.9, 3 6 7 1.9, 6 8 9 1.9, 6 9 10 1.9, 9 11 12 1.9, 9 12 13 1.9",
    )
    command = "--bands 0.1,2 --drop-puddles 50 --keep-pools 2"
    header = Header { drop: "50", keep: "2" }
    dropped = Band { from: "0.1", cells: 8, cell_area: "64", dropped: "64" }
    expect run_command(command, input: text) == printed([dropped, Band { from: "2" }], header)

    squares = [0, 4, 8, 12].map(low => {
      high = low + 4
      solid("16", "{low},{low} {high},{low} {high},{high} {low},{high}")
    })

    kept = Band { from: "2", cells: 8, area: "64", cell_area: "64", features: squares }
    expect run_command(command, input: text.replace(" 1.9\n", " 2\n"))
      == printed([Band { from: "0.1" }, kept], header)
  })
}

test "without --bands, --keep-pools can only be 0" with scenarios {
  with_tool(() => {
    (drop, zero) = (each("0", "10"), each("0", "0.0", ".0", "+0", "-0", "0e3"))
    expect run_command("mesh --drop-puddles {drop} --keep-pools {zero}")
      == printed([square_band()], Header { drop, keep: "0" })
    expect run_command("mesh --drop-puddles 10 --keep-pools 2")
      == refusal(2, "--keep-pools must be one of the bands' limits: 0")
  })
}

test "a wrong --keep-pools exits with 2 before the mesh is read, and the old map stays"
    with scenarios {
  with_tool(() => {
    start = "{each("mesh", "mesh -o map", "missing")} --bands 0.1,0.5,2"
    expect run_command("{start} --drop-puddles 10 --keep-pools {each("1", "0", "-2", "3")}")
      == refusal(2, "--keep-pools must be one of the bands' limits: 0.1,0.5,2")
    expect run_command("{start} {each("", "--fill-islands 5 ")}--keep-pools 2")
      == refusal(2, "--keep-pools needs --drop-puddles")
    expect read_file("map") == "an old map"
  })
}

test "a --keep-pools that isn't a depth exits with 2" with scenarios {
  with_tool(() => {
    depth = each("deep", "0,1", "nan", "inf", "1e999")
    expect run_command("mesh --drop-puddles 10 --keep-pools {depth}")
      == refusal(2, "--keep-pools has to be a number, such as 0.5 or 1e-8 (see --help)")
  })
}
