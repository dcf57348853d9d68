import ./shapes { boundary_of, map_text, trace_outlines }
import ./zones { Totals, Zone }

test "a map lists every band, and each outline with its holes, wherever its pieces end" {
  bands = Bands.of([0.1, 2.0]) else panic("the limits rise")
  (boundary, points) = boundary_of(["-1,0 9,0 -1,9", "1,1 1,2 2,1", "3,1 3,3 4,1"])
  (nothing, lake) = (trace_outlines(boundary_of([]).0, points), trace_outlines(boundary, points))
  zones: List<Zone> = [
    Zone(nothing, Totals {}),
    Zone(lake, Totals { cell_count: 11, twice_area: 87 }),
  ]
  expect map_text(bands, FloodMap(zones, points), each(1..14)).lines() == [
    `{"type":"FeatureCollection","bands":[`,
    `{"band":1,"min_depth":0.1,"max_depth":2,"cells":0,"outlines":0,"area":0},`,
    `{"band":2,"min_depth":2,"max_depth":null,"cells":11,"outlines":1,"area":43.5}`,
    `],"features":[`,
    `{"type":"Feature","properties":{"band":2,"min_depth":2,"max_depth":null,"area":43.5,`
      + `"outer_area":45,"hole_areas":[0.5,1]},"geometry":{"type":"Polygon","coordinates":[`
      + `[[-1,0],[9,0],[-1,9],[-1,0]],[[1,1],[1,2],[2,1],[1,1]],[[3,1],[3,3],[4,1],[3,1]]]}}`,
    `]}`,
  ]
}
