// Writes zones as a GeoJSON FeatureCollection, with a Polygon for each outline on its own line.
import cores
import file_changes { Writer }
import parallel
import ./bands { Bands }
import ./geometry { Point }
import ./outlines { Outlines }
import ./text_buffer { TextBuffer }
import ./zones { FloodMap }

// A piece is some of the points of one band. It may begin or end in the middle of a ring.
data Piece { band: Size, start: Position, end: Position }
data Position { ring: Size, point: Size }
const default_piece_points = 8000

const footer = "\n]}\n"

// Passes the text to `add` a piece at a time. All cores write the pieces, and then wait for `add`.
pub fn write_map<E>(
  bands: Bands,
  map: FloodMap,
  piece_points: Size = default_piece_points,
  add: fn([u8]) fails E,
) {
  pieces = pieces_of(map, piece_points)
  add(header(bands, map))
  for round in pieces.chunks(32) {
    for text in parallel.map(round, piece => piece_text(bands, map, piece, piece == pieces[0])) {
      add(text)
    }
  }

  add(footer)
}

// It's quicker than `write_map`, since one core saves a piece while the others write the next ones.
pub fn save_map(bands: Bands, map: FloodMap, edit file: Writer) {
  pieces = pieces_of(map, default_piece_points)
  file.add(header(bands, map))
  file = cores.fold(
    pieces,
    :in_order,
    file.take(),
    piece => piece_text(bands, map, piece, piece == pieces[0]),
    (edit writer, take text) => writer.add(text),
  )
  file.add(footer)
}

fn header(bands: Bands, map: FloodMap) -> Text {
  totals = List.filled_by(map.zones.size, band => zone_total(bands, band, map))
  var text = `{"type":"FeatureCollection",`
  if map.cleaning?.request is some(request) {
    text.add("\"fill_islands\":{request.fill_islands},\"drop_puddles\":{request.drop_puddles},")
    if request.pool_band is some(band) { text.add("\"keep_pools\":{bands.limits[band]},") }
  }

  text + "\"bands\":[\n{totals.join(",\n")}\n],\"features\":["
}

fn pieces_of(map: FloodMap, piece_points: Size) -> List<Piece> {
  parallel
    .filled_by(
      map.zones.size,
      band => cut_into_pieces(band, map.zones[band].outlines, piece_points),
    )
    .flatten()
}

// GeoJSON closes a ring by repeating its first point, so a ring has one more than it has corners.
fn cut_into_pieces(band: Size, outlines: Outlines, piece_points: Size) -> List<Piece> {
  var pieces = List<Piece>(), start = Position { ring: 0, point: 0 }, room: Int = piece_points
  for ring in 0..outlines.ring_count() {
    size = outlines.corners(ring).size + 1
    while room < size {
      end = Position { ring, point: room }
      pieces.push(Piece { band, start, end })
      (start, room) = (end, room + piece_points)
    }

    room -= size
  }

  end = Position { ring: outlines.ring_count(), point: 0 }
  if start != end { pieces.push(Piece { band, start, end }) }
  pieces
}

// Passes on the range of points that the piece has in each of its rings, and the ring's corners.
inline fn Piece.each_ring(self, outlines: Outlines, handle: fn(Int, [u32], Size, Size)) {
  for ring in @start.ring..@end.ring + Int(@end.point > 0) {
    corners = outlines.corners(ring)
    from = if ring == @start.ring { @start.point } else { 0 }
    to = if ring == @end.ring { @end.point } else { corners.size + 1 }
    handle(ring, corners, from, to)
  }
}

fn zone_total(bands: Bands, band: Size, map: FloodMap) -> Text {
  zone = map.zones[band]
  counts = "\"cells\":{zone.cells.cell_count},\"outlines\":{zone.outlines.count()}"
  var areas = area_member("area", zone.twice_area)
  if map.cleaning is some(cleaning) {
    areas.add(area_member("cell_area", zone.cells.twice_area))
    areas.add(area_member("extent_filled", cleaning.changes[band].twice_filled))
    areas.add(area_member("extent_dropped", cleaning.changes[band].twice_dropped))
  }

  "\{{band_members(bands, band)},{counts}{areas}}"
}

fn area_member(name: Str, twice_area: i128) -> Text {
  var area = TextBuffer(expected_size: 0)
  area.add_area(twice_area)
  ",\"{name}\":{area.into_bytes().utf8_lossy()}"
}

fn band_members(bands: Bands, band: Size) -> Text {
  max_depth = bands.limits.get(band + 1).map(limit => "{limit}") else "null"
  "\"band\":{band + 1},\"min_depth\":{bands.limits[band]},\"max_depth\":{max_depth}"
}

fn points_of(piece: Piece, map: FloodMap) -> List<Point> {
  var corners = List<u32>()
  piece.each_ring(map.zones[piece.band].outlines, (_, ring, from, to) => {
    corners.extend(ring[from..min(to, ring.size)])
    if to > ring.size { corners.push(ring[0]) }
  })

  map.points.at_each(corners)
}

fn piece_text(bands: Bands, map: FloodMap, piece: Piece, is_first_piece: Bool) -> List<u8> {
  outlines = map.zones[piece.band].outlines
  points = points_of(piece, map)
  opening = "\n" + `{"type":"Feature","properties":{` + band_members(bands, piece.band)
  var outline = outlines.outline_of(piece.start.ring)
  var out = TextBuffer(expected_size: 32 * points.size), done: Size = 0
  piece.each_ring(outlines, (ring, corners, from, to) => {
    if from == 0 and ring == outlines.shell_of(outline) {
      is_first_feature = is_first_piece and outline == 0
      if not is_first_feature { out.add(",") }
      out.add(opening)
      write_areas(outlines, outline, edit out)
    }

    if from == 0 { out.add("[") }
    out.add_points(points[done..done + to - from])
    done += to - from
    if to > corners.size {
      out.replace_last(']')
      is_last = ring == outlines.last_ring_of(outline)
      if is_last { out.add("]}}") } else { out.add(",") }
      outline += Int(is_last)
    }
  })

  out.into_bytes()
}

// Writes the rest of a feature's properties, and the start of its geometry.
fn write_areas(outlines: Outlines, outline: Int, edit out: TextBuffer) {
  out.add(`,"area":`)
  out.add_area(outlines.twice_net_area(outline))
  out.add(`,"outer_area":`)
  out.add_area(outlines.twice_area(outlines.shell_of(outline)))
  out.add(`,"hole_areas":[`)
  for at in 0..outlines.hole_count(outline) {
    if at > 0 { out.add(",") }
    out.add_area(outlines.twice_area(outlines.hole_of(outline, at)))
  }

  out.add(`]},"geometry":{"type":"Polygon","coordinates":[`)
}
