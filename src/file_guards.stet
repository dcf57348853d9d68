// Guards against saving the map over the mesh, and against a mesh that changes while it's read.
import io

// The mesh is standard input if it has no path.
pub fn is_mesh_file(path: Path, mesh: Path?) -> Bool {
  if mesh is some(named) { return io.is_same_file(named, path) }

  // `io.open_stdin` would miss a file that's partly read, or open for writing too.
  input: Path = "/dev/stdin"
  io.stat(input)?.kind is some(:file) and io.is_same_file(input, path)
}

// Parts of two meshes may pass for one, or seem to have a mistake that neither has. So unlike
// `File.fail_if_changed`, this reports a change even if the work fails.
pub fn unless_changed<T: Owned, E>(file: io.File, work: fn() -> T fails E) -> T {
  before = file.stat()
  outcome = work() catch e {
    if file.stat() != before { fail file.error(:changed) }
    fail e
  }

  if file.stat() != before { fail file.error(:changed) }
  outcome
}
