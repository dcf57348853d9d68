import ./shapes { outlines_of }
import ./zones { Totals }

fn map_text(bands: Bands, zones: [Zone]) -> Text {
  var out = List<u8>()
  write_map(bands, zones, piece => out.extend(piece))
  out.utf8_lossy()
}

test "an area keeps its half, and every digit" {
  expect area_text(0) == "0"
  expect area_text(1) == "0.5"
  expect area_text(8) == "4"
  expect area_text(79_999_999_999_999_999_999_999_999_999) == "39999999999999999999999999999.5"
}

test "a map lists every band, and each outline with its holes" {
  bands = Bands.of([0.1, 2.0]) else panic("the limits rise")
  lake = outlines_of(["-1,0 9,0 -1,9", "1,1 1,2 2,1", "3,1 3,3 4,1"])
  zones = [
    Zone { outlines: [], cells: Totals {} },
    Zone { outlines: lake, cells: Totals { cell_count: 11, twice_area: 87 } },
  ]
  expect map_text(bands, zones).lines() == [
    `{"type":"FeatureCollection","bands":[`,
    `{"band":1,"min_depth":0.1,"max_depth":2,"cells":0,"outlines":0,"area":0},`,
    `{"band":2,"min_depth":2,"max_depth":null,"cells":11,"outlines":1,"area":43.5}`,
    `],"features":[`,
    `{"type":"Feature","properties":{"band":2,"min_depth":2,"max_depth":null,"area":43.5,`
      + `"outer_area":45,"hole_areas":[0.5,1]},"geometry":{"type":"Polygon","coordinates":[`
      + `[[-1,0],[9,0],[-1,9],[-1,0]],[[1,1],[1,2],[2,1],[1,1]],[[3,1],[3,3],[4,1],[3,1]]]}}`,
    `]}`,
  ]
}
