// Dissolves a mesh file on all cores, each of which reads its own stretches of it.
//
// That takes the cells out of order. So it only suits a mesh whose corners all come first, and it
// can't tell which mistake is the first. It declines any other mesh, and any mesh with a mistake,
// and mesh_reader.stet then reads that from the start.
import cores
import io
import ./bands { Bands }
import ./cell_sorter { CellSorter }
import ./corners { CornerBatch, Corners }
import ./layouts { LineReader }
import ./mesh_file { Declined, MeshFile, Sections, Stretch }
import ./stripes { Boundaries, gap_bits_for, new_stripes, stripe_count }
import ./tracing { DissolvedBand, trace_zones }
import ./zones { FloodMap, Totals }

// A read fits in a core's cache, and a stretch is a few reads.
const read_bytes = 256 * 1024
const default_stretch_bytes = 1024 * 1024

// Returns none if the mesh is declined.
pub fn dissolve_file(
  file: io.File,
  bands: Bands,
  stretch_bytes: Size = default_stretch_bytes,
) -> FloodMap? {
  {
    mesh = MeshFile(file)
    dissolve_sections(mesh, mesh.sections(), bands, stretch_bytes)
  } catch _ {
    none
  }
}

fn dissolve_sections(
  mesh: MeshFile,
  sections: Sections,
  bands: Bands,
  stretch_bytes: Size,
) -> FloodMap {
  (corners, corner_bytes) = read_corners(mesh, sections.corners, stretch_bytes)
  (dissolved, cell_bytes) =
    read_cells(mesh, sections.cells.split_tapering(stretch_bytes), bands, corners)

  // A cell that no core read would be missing from the totals too, so the areas would still agree.
  // That can also happen if the file changes while it's read.
  if corner_bytes + cell_bytes != sections.line_bytes { fail Declined {} }
  trace_zones(dissolved, corners.into_points())
}

// This and the next two also return the size of the lines that they read.
fn read_corners(mesh: MeshFile, section: Stretch, stretch_bytes: Size) -> (Corners, Int) {
  first_number = if mesh.first_line(section) is some(:corner(number, _)) { number } else { 0 }
  cores.fold(
    section.split(stretch_bytes),
    :in_order,
    (Corners(), 0),
    stretch => {
      var batch = CornerBatch(first_number), lines = LineReader(), buffer = new_buffer(stretch)
      mesh.each_batch(stretch, edit buffer, text => {
        lines.scan(text, piece => match piece {
          :corners(run) => batch.add_run(run)
          :line(:corner(number, point)) => batch.add(number, point)
          :line(:blank) => {}
          else => fail Declined {}
        })
      })

      (batch, lines.passed_bytes)
    },
    (edit so_far, take more) => {
      so_far.0.add_batch(more.0)
      so_far.1 += more.1
    },
  )
}

fn read_cells(
  mesh: MeshFile,
  stretches: [Stretch],
  bands: Bands,
  corners: Corners,
) -> (List<DissolvedBand>, Int) {
  var stripes = new_stripes(gap_bits_for(u32(corners.points.size)))
  var dissolved = bands.limits.map(_ => DissolvedBand { edges: [], cells: Totals {} })
  var line_bytes = 0
  with Boundaries = edit stripes {
    for (totals, bytes) in cores.map(
      stretches,
      stretch => dissolve_stretch(mesh, stretch, bands, corners),
    ) {
      for band, cells in totals { dissolved[band].cells.add(cells) }
      line_bytes += bytes
    }

    numbers = List.filled_by(stripe_count, stripe => stripe)
    for stripe, lists in take cores.map(numbers, stripe => Boundaries.take_edges(stripe)) {
      for (band, edges) in take lists {
        dissolved[band].edges.grow_to(stripe, [])  // Each list's position is its stripe.
        dissolved[band].edges.push(edges)
      }
    }
  }

  (dissolved, line_bytes)
}

fn dissolve_stretch(
  mesh: MeshFile,
  stretch: Stretch,
  bands: Bands,
  corners: Corners,
) -> (List<Totals>, Size) {
  var sorter = CellSorter(bands, corners, gap_bits_for(u32(corners.points.size)))
  var lines = LineReader()
  var buffer = new_buffer(stretch)
  mesh.each_batch(stretch, edit buffer, text => {
    claim if succeeds { CellSorter.pass_on_full called }

    lines.scan(text, piece => match piece {
      :cells(run) => sorter.add_run(run)
      :line(:cell(cell)) => sorter.add(cell)
      :line(:blank) => {}
      else => fail Declined {}
    })

    sorter.pass_on_full()
  })

  (sorter.finish(), lines.passed_bytes)
}

fn new_buffer(stretch: Stretch) -> List<u8> {
  List.filled(min(stretch.end - stretch.start, read_bytes), 0)
}
