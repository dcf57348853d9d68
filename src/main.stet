// The command: reads a mesh, dissolves its cells, and writes the map.
import cli
import io
import system
import ./bands { Bands }
import ./dissolver { Zone }
import ./geojson
import ./mesh_lines { byte_order_mark }
import ./mesh_reader { InvalidMesh, MeshReader }

const batch_bytes = 1024 * 1024

// Merges a flood model's triangles into outlines for each depth band, and writes them as GeoJSON.
//
// The mesh has the lines "corner NUMBER X Y" and "cell A B C DEPTH", and last the line "end".
data Options {
  mesh: cli.FileOrDash?,               // the mesh file, or standard input if it's left out
  bands: Bands = Bands.whole_flood(),  // the depth at which each band begins, as in 0.1,0.5,2
  out: cli.File?,                      // save the map here instead of printing it
  stats: Bool,                         // report the most edges that each band's table held
}

Options is cli.Cli {
  mesh as "MESH", bands as "-b --bands DEPTHS", out as "-o --out FILE"
}

fn main() -> u8 {
  options = cli.read<Options>("dissolve") catch e { return cli.report(e) }
  run(options) catch failure {
    return io.report(failure.exit_code, "dissolve: {system.unquoted_line(failure.message)}")
  }

  0
}

data Failure { exit_code: u8, message: Text }

fn run(options: Options) {
  // Nothing is written unless the whole mesh was accepted.
  claim before io.save_or_print(_, _) { dissolve returned _ }

  (mesh, out) = (options.mesh?.path(), options.out?.path())
  refuse_to_overwrite(mesh, out)
  zones = dissolve(io.reader_or_stdin(mesh), options.bands) catch e {
    fail match e {
      InvalidMesh(invalid) => Failure { exit_code: 1, message: invalid.message }
      io.Error(error) => Failure { exit_code: 2, message: "{error}" }
    }
  }

  io.save_or_print(out, add => geojson.write_map(options.bands, zones, add)) catch e {
    fail Failure { exit_code: 3, message: "the map couldn't be written: {e}" }
  }

  if options.stats { report_stats(zones) }
}

fn refuse_to_overwrite(mesh: Path?, out: Path?) {
  (some(input), some(output)) = (mesh, out) else return
  is_same = io.is_same_file(input, output) catch e { fail Failure { exit_code: 2, message: "{e}" } }
  if is_same {
    fail Failure { exit_code: 2, message: "--out would overwrite the mesh" }
  }
}

fn dissolve(take input: io.Reader, bands: Bands) -> List<Zone> {
  var mesh = MeshReader(bands)
  each_batch(input, batch_bytes, text => mesh.add_batch(text))
  mesh.finish()
}

// Passes the input on in whole lines, about `size` bytes at a time.
fn each_batch<E>(take input: io.Reader, size: Size, handle: fn([u8]) fails E) {
  _ = input.fill(byte_order_mark.size)
  if input.buffered().starts_with(byte_order_mark) { input.skip(byte_order_mark.size) }

  var wanted: Int = size
  while input.fill(wanted) >= wanted {
    if input.buffered().find_last('\n') is some(newline) {
      handle(input.buffered()[..newline + 1])
      input.skip(newline + 1)
      wanted = size
    } else {
      wanted *= 2
    }
  }

  handle(input.buffered())
}

fn report_stats(zones: [Zone]) {
  for band, zone in zones {
    io.print_error("band {band + 1}: {zone.cell_count} cells, at most {zone.peak_edges} edges held")
  }
}
