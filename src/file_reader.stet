// Dissolves a mesh file on all cores, each of which reads its own stretches of it.
//
// That takes the cells out of order. So it only suits a mesh whose corners all come first, and it
// can't tell which mistake is the first. It declines any other mesh, and any mesh with a mistake,
// and mesh_reader.stet then reads that from the start.
import cores
import io
import ./bands { Bands }
import ./cell_sorter { CellSorter }
import ./corners { CornerBatch, Corners }
import ./layouts { LineReader }
import ./mesh_file { Declined, MeshFile, Stretch }
import ./stripes { Boundaries, gap_bits_for, new_stripes, stripe_count }
import ./zones { DissolvedBand, FloodMap, Totals, trace_zones }

// A read fits in a core's cache, and a stretch is a few reads.
const read_bytes = 256 * 1024
const default_stretch_bytes = 1024 * 1024

// Returns none if the mesh is declined.
pub fn dissolve_file(
  file: io.File,
  bands: Bands,
  stretch_bytes: Size = default_stretch_bytes,
) -> FloodMap? {
  {
    mesh = MeshFile(file)
    sections = mesh.sections()
    corners = read_corners(mesh, sections.corners, stretch_bytes)
    dissolved = read_cells(mesh, sections.cells.split_tapering(stretch_bytes), bands, corners)
    trace_zones(dissolved, corners.into_points())
  } catch _ {
    none
  }
}

fn read_corners(mesh: MeshFile, section: Stretch, stretch_bytes: Size) -> Corners {
  first_number = if mesh.first_line(section) is some(:corner(number, _)) { number } else { 0 }
  cores.fold(
    section.split(stretch_bytes),
    :in_order,
    Corners(),
    stretch => {
      var batch = CornerBatch(first_number), lines = LineReader(), buffer = new_buffer(stretch)
      mesh.each_batch(stretch, edit buffer, text => {
        lines.scan(text, piece => match piece {
          :corners(run) => batch.add_run(run)
          :line(:corner(number, point)) => batch.add(number, point)
          :line(:blank) => {}
          else => fail Declined {}
        })
      })

      batch
    },
    (edit corners, take batch) => corners.add_batch(batch),
  )
}

fn read_cells(
  mesh: MeshFile,
  stretches: [Stretch],
  bands: Bands,
  corners: Corners,
) -> List<DissolvedBand> {
  var stripes = new_stripes(gap_bits_for(u32(corners.points.size)))
  var dissolved = bands.limits.map(_ => DissolvedBand { edges: [], cells: Totals {} })
  with Boundaries = edit stripes {
    for totals in cores.map(stretches, stretch => dissolve_stretch(mesh, stretch, bands, corners)) {
      for band, cells in totals { dissolved[band].cells.add(cells) }
    }

    numbers = List.filled_by(stripe_count, stripe => stripe)
    for lists in take cores.map(numbers, stripe => Boundaries.take_edges(stripe)) {
      for (band, edges) in take lists { dissolved[band].edges.push(edges) }
    }
  }

  dissolved
}

fn dissolve_stretch(
  mesh: MeshFile,
  stretch: Stretch,
  bands: Bands,
  corners: Corners,
) -> List<Totals> {
  var sorter = CellSorter(bands, corners, gap_bits_for(u32(corners.points.size)))
  var lines = LineReader()
  var buffer = new_buffer(stretch)
  mesh.each_batch(stretch, edit buffer, text => {
    lines.scan(text, piece => match piece {
      :cells(run) => sorter.add_run(run)
      :line(:cell(cell)) => sorter.add(cell)
      :line(:blank) => {}
      else => fail Declined {}
    })

    sorter.pass_on_full()
  })

  sorter.finish()
}

fn new_buffer(stretch: Stretch) -> List<u8> {
  List.filled(min(stretch.end - stretch.start, read_bytes), 0)
}
