// Writes zones as a GeoJSON FeatureCollection, with a Polygon for each outline on its own line.
import ./bands { Bands }
import ./geometry { Point }
import ./outlines { Outline, Ring }
import ./zones { Zone }

// Passes the text to `add` a piece at a time.
pub fn write_map<E>(bands: Bands, zones: [Zone], add: fn([u8]) fails E) {
  totals = List.filled_by(zones.size, band => zone_total(bands, band, zones[band]))
  add(`{"type":"FeatureCollection","bands":[` + "\n{totals.join(",\n")}\n" + `],"features":[`)

  var feature = List<u8>(), separator: Str = "\n"
  for band, zone in zones {
    members = band_members(bands, band)
    for outline in zone.outlines {
      feature.clear()
      feature.extend(separator)
      write_feature(members, outline, edit feature)
      add(feature)
      separator = ",\n"
    }
  }

  add("\n]}\n")
}

fn zone_total(bands: Bands, band: Size, zone: Zone) -> Text {
  counts = "\"cells\":{zone.cells.cell_count},\"outlines\":{zone.outlines.size}"
  "\{{band_members(bands, band)},{counts},\"area\":{area_text(zone.cells.twice_area)}}"
}

fn band_members(bands: Bands, band: Size) -> Text {
  max_depth = bands.limits.get(band + 1).map(limit => "{limit}") else "null"
  "\"band\":{band + 1},\"min_depth\":{bands.limits[band]},\"max_depth\":{max_depth}"
}

fn write_feature(band: Str, outline: Outline, edit out: List<u8>) {
  out.extend(`{"type":"Feature","properties":{`)
  out.extend(band)
  out.extend(",\"area\":{area_text(outline.twice_net_area())}")
  out.extend(",\"outer_area\":{area_text(outline.shell.twice_area)}")
  out.extend(",\"hole_areas\":[{outline.holes.map(hole => area_text(hole.twice_area)).join(",")}]")
  out.extend(`},"geometry":{"type":"Polygon","coordinates":[`)
  write_ring(outline.shell, edit out)
  for hole in outline.holes {
    out.push(',')
    write_ring(hole, edit out)
  }

  out.extend("]}}")
}

// GeoJSON closes a ring by repeating its first point.
fn write_ring(ring: Ring, edit out: List<u8>) {
  out.push('[')
  for point in ring.points {
    write_point(point, edit out)
    out.push(',')
  }

  write_point(ring.points[0], edit out)
  out.push(']')
}

fn write_point(point: Point, edit out: List<u8>) {
  out.push('[')
  out.extend_number(point.x, 10)
  out.push(',')
  out.extend_number(point.y, 10)
  out.push(']')
}

// An area is written with all of its digits, which a float might not hold.
fn area_text(twice_area: i128) -> Text {
  require twice_area >= 0

  if twice_area % 2 == 0 { "{twice_area / 2}" } else { "{twice_area / 2}.5" }
}
