// Opens a mesh, and chooses whether to read it on all cores or in order.
import io
import ./bands { Bands }
import ./batches { batch_bytes, each_batch }
import ./file_guards { unless_changed }
import ./file_reader { dissolve_file }
import ./mesh_reader { Findings, MeshReader }
import ./zones { FloodMap }

// A file of up to this size is read in order, and all cores read a larger one.
pub const max_small_file_bytes = 1024 * 1024

// Reads standard input if there's no path. There are findings just if the mesh was read in order.
pub fn dissolve(mesh: Path?, bands: Bands, needs_findings: Bool) -> (FloodMap, Findings?) {
  opened = if mesh is some(path) { io.open(path) } else { io.open_stdin() }
  file = take opened else return dissolve_in_order(io.stdin(), bands)
  stat = file.stat()
  if stat.kind is not :file { return dissolve_in_order(file.into_reader(), bands) }

  tries_all_cores = stat.size > max_small_file_bytes and not needs_findings
  (map, findings) = unless_changed(file, () => {
    if tries_all_cores and take dissolve_file(file, bands) is some(whole) { return (whole, none) }

    dissolve_in_order(file.reader(), bands)
  })

  // Nothing in such a mesh is a reason to decline it, and otherwise only the time would show it.
  if tries_all_cores and findings is some(found) and not found.has_corner_after_cell {
    io.print_error(
      "dissolve: the mesh couldn't be read on all cores, so it was read again in order"
    )
  }

  (map, findings)
}

fn dissolve_in_order(take input: io.Reader, bands: Bands) -> (FloodMap, Findings?) {
  var mesh = MeshReader(bands)
  each_batch(input, batch_bytes, text => mesh.add_batch(text))
  (map, findings) = mesh.finish()
  (map, findings)
}
