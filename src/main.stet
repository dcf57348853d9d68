// The command: reads a mesh, dissolves its cells, and writes the map, cleaned or as it is.
import cli
import cores
import file_changes
import io
import system
import ./area { Area }
import ./bands { Bands, Depth }
import ./cleaning { clean }
import ./cleaning_record { CleaningRequest }
import ./file_guards { is_mesh_file }
import ./geojson
import ./mesh_input { dissolve }
import ./mesh_reader { InvalidMesh }
import ./zones { FloodMap, Zone }

// Merges a flood model's triangles into outlines for each depth band, and writes them as GeoJSON.
//
// The mesh has the lines "corner NUMBER X Y" and "cell A B C DEPTH", and last the line "end".
// A band's extent is all the ground in it or a deeper band. Areas are in the mesh's square units.
// --drop-puddles can drop a small deep pool, or a long ditch whose cells touch only at corners.
// --keep-pools needs --drop-puddles, and its DEPTH has to be one of the bands' limits.
// It keeps a puddle whole if, after filling, any of the puddle's own ground is that deep.
data Options {
  mesh: cli.FileOrDash?,               // the mesh file, or standard input if it's left out
  bands: Bands = Bands.whole_flood(),  // the depth at which each band begins, as in 0.1,0.5,2
  fill_islands: Area? = none,          // fill each extent's holes that are smaller than this
  drop_puddles: Area? = none,          // then drop its outlines that are smaller than this
  keep_pools: Depth? = none,           // but keep those that hold water this deep or deeper
  out: cli.File?,                      // save the map here instead of printing it
  stats: Bool,                         // report the most edges that each band's table held
}

Options is cli.Cli {
  mesh as "MESH",
  bands as "-b --bands DEPTHS",
  fill_islands as "--fill-islands AREA",
  drop_puddles as "--drop-puddles AREA",
  keep_pools as "--keep-pools DEPTH",
  out as "-o --out FILE"
}

// Returns none if the map isn't to be cleaned.
fn Options.cleaning_request(self) -> CleaningRequest? {
  pool_band = @pool_band()  // This comes first, to refuse a --keep-pools that's given alone.
  if @fill_islands is none and @drop_puddles is none { return none }
  CleaningRequest {
    fill_islands: @fill_islands else Area {},
    drop_puddles: @drop_puddles else Area {},
    pool_band,
  }
}

// Returns the band that begins at --keep-pools, or none if that isn't given.
fn Options.pool_band(self) -> Size? {
  claim fails
    == (@keep_pools is some(given)
      and (@drop_puddles is none or @bands.limits.all(limit => limit != given)))
  claim if succeeds { (result is none) == (@keep_pools is none) }

  // Water is in that band or a deeper one just if it's at least as deep as was asked.
  claim if succeeds and result is some(first) and @keep_pools is some(given) {
    every water: Depth {
      if water > 0.0 {
        (@bands.band_of(water) is some(own) and own >= first) == (water >= given)
      }
    }
  }

  depth = try @keep_pools
  if @drop_puddles is none {
    fail Failure { exit_code: 2, message: "--keep-pools needs --drop-puddles" }
  }

  band = @bands.limits.find_where(limit => limit == depth) else fail Failure {
    exit_code: 2,
    message: "--keep-pools must be one of the bands' limits: {@bands}",
  }

  band
}

fn main() -> u8 {
  cores.use_huge_pages()
  options = cli.read<Options>("dissolve") catch e { return cli.report(e) }
  run(options) catch failure {
    return io.report(failure.exit_code, "dissolve: {system.unquoted_line(failure.message)}")
  }

  0
}

data Failure { exit_code: u8, message: Text }

fn run(options: Options) {
  // Nothing is written unless the whole mesh was accepted.
  claim before io.save_or_print(_, _) { dissolve returned _ }
  claim before file_changes.save_by_writer(_, _, _) { dissolve returned _ }

  cleaning_request = options.cleaning_request()
  (mesh, out) = (options.mesh?.path(), options.out?.path())
  refuse_to_overwrite(mesh, out)
  var (map, findings) = dissolve(mesh, options.bands, needs_findings: options.stats) catch e {
    fail match e {
      InvalidMesh(invalid) => Failure { exit_code: 1, message: invalid.message }
      io.Error(error) => Failure { exit_code: 2, message: "{error}" }
    }
  }

  if cleaning_request is some(request) { map = clean(map, request) }
  write(options.bands, map, out) catch e {
    fail Failure { exit_code: 3, message: "the map couldn't be written: {e}" }
  }

  if options.stats and findings is some(found) { report_stats(map.zones, found.peak_edges) }
}

fn write(bands: Bands, map: FloodMap, out: Path?) {
  if out is some(path) and is_plain_file_or_missing(path) {
    file_changes.save_by_writer(path, file => geojson.save_map(bands, map, edit file))
  } else {
    io.save_or_print(out, add => geojson.write_map(bands, map, add: add))
  }
}

// If it can't be looked at, `save_or_print` says why.
fn is_plain_file_or_missing(path: Path) -> Bool {
  stat = io.stat_no_follow(path) catch _ { return false }
  stat is none or stat?.kind is some(:file)
}

fn refuse_to_overwrite(mesh: Path?, out: Path?) {
  output = out else return
  is_same = is_mesh_file(output, mesh) catch e { fail Failure { exit_code: 2, message: "{e}" } }
  if is_same {
    fail Failure { exit_code: 2, message: "--out would overwrite the mesh" }
  }
}

fn report_stats(zones: [Zone], peak_edges: [Size]) {
  for band, peak in peak_edges {
    cell_count = zones[band].cells.cell_count
    io.print_error("band {band + 1}: {cell_count} cells, at most {peak} edges held")
  }
}
