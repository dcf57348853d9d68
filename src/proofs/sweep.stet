// Why the spans that leave a point can be sorted by which side of each other they are on.
part of sweep

proof fn spans_can_be_sorted(spans: [Span], here: Point) {
  require lead_on(spans, here)
  claim is_strict_weak_order(spans, (a, b) => is_below(a, b, here))

  prove every a in spans {
    every b in spans {
      every c in spans {
        if is_below(a, c, here) { is_below(a, b, here) or is_below(b, c, here) }
      }
    }
  } by {
    turns_are_transitive(
      a.right.x - here.x,
      a.right.y - here.y,
      b.right.x - here.x,
      b.right.y - here.y,
      c.right.x - here.x,
      c.right.y - here.y,
    )
  }
}

spec fn points_on(x: Int, y: Int) -> Bool { x > 0 or (x == 0 and y > 0) }

proof fn turns_are_transitive(ax: Int, ay: Int, bx: Int, by: Int, cx: Int, cy: Int) {
  require points_on(ax, ay), points_on(bx, by), points_on(cx, cy)
  claim if ax * cy > ay * cx { ax * by > ay * bx or bx * cy > by * cx }
}
